// Plays a script, and puts what happens into words.
import printf
import ./answer { Answer, Term }
import ./audit { Audit }
import ./cluster { Cluster }
import ./events { Cause, Event, Owed }
import ./index { Repair }
import ./messages { NodeId }
import ./records { Record, ShowVersion, Version }
import ./script { Script, Step }

// Passes each line to `print`. If the script leaves work under way, it's followed by a `settle`.
pub fn play<E>(script: Script, seed: Int, print: fn(Str) fails E) fails E {
  narrator = Narrator { regions: script.regions }
  var cluster = Cluster(script.regions.size, seed)
  for step in script.steps { narrator.play_step(step, edit cluster, print) }
  if not cluster.is_idle() {
    narrator.play_step(Step { line: "settle", command: :settle }, edit cluster, print)
  }
}

type Narrator { regions: List<Text> }

fn Narrator.play_step<E>(self, step: Step, edit cluster: Cluster, print: fn(Str) fails E) fails E {
  print(at_tick(cluster.now(), "> {step.line.replace("\t", " ")}"))
  for happening in cluster.run(step.command) {
    for line in @describe(happening.event) { print(at_tick(happening.tick, "  {line}")) }
  }
}

fn at_tick(tick: Int, line: Str) -> Text {
  "{"{tick}".pad_start(5)} {printf.replace_control_chars(line)}\n"
}

fn Narrator.describe(self, event: Event) -> List<Text> {
  match event {
    :saved(ShowVersion { show, version }) => [
      "{@regions[version.author]}: saved {@show(show, version)}",
    ]
    :crashed(node) => ["{@node(node)}: crashed"]
    :refused(node) => ["{@node(node)}: is down, so it didn't take the command"]
    :answered(id, answer) => {
      found = "{@regions[id]}: {term(answer.term)} -> {@shows(answer.shows)}"
      [found] + @added(answer) + @left_out(answer)
    }
    :lookup_failed(id, asked, why) => ["{@regions[id]}: {term(asked)} failed, as {why.message}"]
    :cleared(field, update, cause) => {
      reason = @why_stray(cause, update.entry.version) else return []
      ["{field.index_name}: cleared stray {update.value} / {update.show}, {reason}"]
    }
    :cleanup_ignored(field, update, kept) => {
      late = "a late cleanup from {@version(update.entry.version)}"
      ["{field.index_name}: kept {update.value} / {@show(update.show, kept)}, despite {late}"]
    }
    :swept(field, repairs) =>
      ["{field.index_name}: sweep finished, and repaired {tally(repairs)}"] + @entries(repairs)
    :caught_up(field, ShowVersion { show, version }, repairs) => {
      summary = "caught up with {@show(show, version)}, and repaired {tally(repairs)}"
      ["{field.index_name}: {summary}"] + @entries(repairs)
    }
    :audited(audit) => @audit(audit)
    :backlog(backlog) => @backlog(backlog)
  }
}

// An edit clears its old entries as a matter of course, so those aren't reported.
fn Narrator.why_stray(self, cause: Cause, winner: Version) -> Text? {
  match cause {
    :new_edit => none
    :lost_write => "left by a write that {@version(winner)} replaced"
    :lookup => "found by a lookup"
  }
}

fn Narrator.shows(self, records: [Record]) -> Text {
  if records.is_empty() { return "no shows" }
  sorted = records.sorted_by(record => record.show[..])
  sorted.map(record => @show(record.show, record.version)).join(", ")
}

fn Narrator.added(self, answer: Answer) -> List<Text> {
  sorted = answer.added.sorted_by(record => record.show[..])
  sorted.map(record => "  added {@show(record.show, record.version)}, which the index didn't list")
}

fn Narrator.left_out(self, answer: Answer) -> List<Text> {
  strays = answer.strays.map(
    record => "  left out {@show(record.show, record.version)}, which doesn't match"
  )
  unchecked = answer.unchecked.map(
    hit => "  left out {@show(hit.show, hit.version)}, which couldn't be checked"
  )
  (strays + unchecked).sorted()
}

fn Narrator.audit(self, audit: Audit) -> List<Text> {
  var lines = audit.lagging.map(id => "{@regions[id]}: lacks some winning records")
  if lines.is_empty() { lines.push("every region has the winning records") }
  for (field, verdict) in audit.verdicts {
    name = field.index_name
    match verdict {
      :exact => lines.push("{name}: equals a rebuilt index")
      :outdated => lines.push("{name}: lists the right shows, but has old versions or tombstones")
      :wrong(faults) => lines += ["{name}: has {tally(faults)}"] + @entries(faults)
    }
  }

  lines
}

fn Narrator.backlog(self, backlog: [Owed]) -> List<Text> {
  if backlog.is_empty() { return ["nothing is owed"] }
  backlog.map(
    owed => "{@regions[owed.region]}: owes {owed.field.index_name} -> {@shows(owed.records)}"
  )
}

fn Narrator.entries(self, repairs: [Repair]) -> List<Text> {
  lines = repairs.map(repair => {
    Repair { fault, value, show, version } = repair
    "  {fault.name} {value} / {show}, since {@version(version)} won"
  })

  lines.sorted()
}

fn tally(repairs: [Repair]) -> Text {
  strays = repairs.count(repair => repair.fault == :stray)
  "{strays} stray and {repairs.size - strays} missing"
}

fn term(asked: Term) -> Text { "{asked.field.name} {asked.value}" }

fn Narrator.show(self, title: Str, version: Version) -> Text { "{title} ({@version(version)})" }

fn Narrator.version(self, version: Version) -> Text { "{version.edits}@{@regions[version.author]}" }

fn Narrator.node(self, node: NodeId) -> Str {
  match node {
    :region(id) => @regions[id]
    :index(field) => field.index_name
  }
}
