// Runs stormy days on the whole cluster, and checks the rules after every tick against a plain list
// of all the edits that were ever saved. That model calls none of the nodes' code.
import ./answer { Answer }
import ./cluster { Cluster, Happening }
import ./events { Event }
import ./network { Delay, Percent }
import ./records { ShowVersion, Version }

// A version, as (edits, author).
type Stamp = (Int, Int)

fn stamp_of(version: Version) -> Stamp { (version.edits, Int(version.author)) }

data Edit { show: Text, stamp: Stamp, pairs: Set<(Field, Text)> }

// A lookup, as (region, field, value).
type Asked = (Int, Field, Text)

// Lookups of one name from one region, and how many edits had been saved when the first began.
data Waiting { count: Int, edits_before: Int }

// An index's entry, as (field, value, show).
type Place = (Field, Text, Text)

// A debt, as (region, index, show).
type Debt = (Int, Field, Text)

type Watcher {
  cluster: Cluster,
  edits: List<Edit> = [],
  // For each index, how many edits had been saved when its latest sweep was asked for.
  edits_before_sweep: [Int; 2] = [0, 0],
  is_catchup_on: Bool = false,
  with_catchup: Set<(Text, Stamp)> = Set(),  // The edits that were saved while it was on.
  waiting: Map<Asked, Waiting> = Map(),
  debts: Map<Debt, Version> = Map(),
  listed: Map<Place, Stamp> = Map(),
  removed: Map<Place, Stamp> = Map(),  // The last stamp of each entry that has gone.
  seen: Set<Text> = Set(),             // The kinds of thing that have happened.
}

fn terms() -> List<(Field, Text)> {
  performers.map(name => (Field.performer, copy name))
    + genres.map(name => (Field.genre, copy name))
}

fn pairs_of(page: Page) -> Set<(Field, Text)> {
  Set.of(
    page.performers.map(name => (Field.performer, copy name))
      + page.genres.map(name => (Field.genre, copy name))
  )
}

fn Watcher.winners(self) -> Map<Text, Edit> {
  var winners = Map<Text, Edit>()
  for each_edit in @edits.sorted_by(saved => saved.stamp) { winners[each_edit.show] = each_edit }
  winners
}

fn Watcher.run(edit self, command: Command) {
  if command is :wait(ticks) and ticks > 1 {
    for _ in 0..ticks { @run(:wait(1)) }
    return
  }

  happenings = @cluster.run(command)
  if command is :sweep {
    for field in Field.all {
      refused = happenings.any(happening => happening.event == :refused(:index(field)))
      if not refused { @edits_before_sweep[Int(field)] = @edits.size }
    }
  }

  if command is :catchup(is_on) { @is_catchup_on = is_on }
  if command is :look_up(id, term)
      and not happenings.any(happening => happening.event is :refused(_)) {
    first = Waiting { count: 0, edits_before: @edits.size }
    @waiting.get_or_insert((id, term.field, term.value), first).count += 1
  }

  for happening in happenings { @check_event(command, happening.event) }
  @check_entries()
  @check_debts()
  if command is :settle { @check_caught_up() }
}

fn Watcher.check_event(edit self, command: Command, event: Event) {
  match event {
    :saved(ShowVersion { show, version }) => {
      :write(write) = command else panic("only a write saves a record")
      stamp = stamp_of(version)
      expect not @edits.any(saved => saved.show == show and saved.stamp == stamp)
      @edits.push(Edit { show, stamp, pairs: pairs_of(write.page) })
      if @is_catchup_on { @with_catchup.add((show, stamp)) }
    }
    :answered(id, found) => {
      @check_own_edits(id, found)
      @end_lookup(id, found.term)
      for record in found.shows {
        stamp = stamp_of(record.version)
        expect @edits.any(
          saved => saved.show == record.show
            and saved.stamp == stamp
            and saved.pairs.has((found.term.field, found.term.value))
        )
      }

      if not found.shows.is_empty() { @seen.add("show returned") }
      if not found.added.is_empty() { @seen.add("show added") }
      if not found.unchecked.is_empty() { @seen.add("hit unchecked") }
    }
    :swept(field, repairs) => {
      @check_swept(field)
      for repair in repairs { @seen.add("{repair.fault} repaired") }
    }
    :cleared(_, _, cause) => { @seen.add("cleared by {cause}") }
    :caught_up(_, _, repairs) => for repair in repairs { @seen.add("{repair.fault} caught up") }
    :lookup_failed(id, term, why) => {
      @end_lookup(id, term)
      @seen.add("lookup failed: {why}")
    }
    :cleanup_ignored(_, _, _) => { @seen.add("late cleanup") }
    else => {}
  }
}

fn Watcher.end_lookup(edit self, id: RegionId, term: Term) {
  asked: Asked = (id, term.field, term.value)
  @waiting[asked].count -= 1
  if @waiting[asked].count == 0 { @waiting.swap_remove(asked) }
}

// A region finds each show that it gave the name with catch-up on, unless a newer edit dropped it.
fn Watcher.check_own_edits(self, id: RegionId, found: Answer) {
  pair = (found.term.field, copy found.term.value)
  for own in @edits[..@waiting[(id, pair.0, pair.1)].edits_before] {
    if own.stamp.1 == id and own.pairs.has(pair) and @with_catchup.has((own.show, own.stamp)) {
      expect found.shows.any(record => record.show == own.show)
        or found.unchecked.any(hit => hit.show == own.show)
        or @edits.any(
          saved => saved.show == own.show and saved.stamp > own.stamp and not saved.pairs.has(pair)
        )
    }
  }
}

// An entry only goes if a newer edit drops its value, and only comes back with a newer version.
fn Watcher.check_entries(edit self) {
  var listed = Map<Place, Stamp>()
  for (field, value) in terms() {
    for hit in @cluster.nodes.index_nodes[Int(field)].index.hits(value) {
      listed[(field, value, hit.show)] = stamp_of(hit.version)
    }
  }

  for place, stamp in @listed {
    (field, value, show) = place
    if listed.get(place) is some(now) {
      expect now >= stamp
    } else {
      expect @edits.any(
        saved => saved.show == show and saved.stamp > stamp and not saved.pairs.has((field, value))
      )
      @removed[place] = stamp
    }
  }

  for place, stamp in listed {
    if @removed.get(place) is some(gone) { expect stamp > gone }
  }

  @listed = listed
}

// A debt only ends once its own index would refuse any update of the show that's no newer, which
// takes a repair of the whole show.
fn Watcher.check_debts(edit self) {
  var debts = Map<Debt, Version>()
  for region in @cluster.nodes.regions {
    for field in Field.all {
      for show, record in region.debts.to(field).records {
        debts[(region.id, field, show)] = record.version
      }
    }
  }

  for debt, version in @debts {
    (_, field, show) = debt
    index = @cluster.nodes.index_nodes[Int(field)].index
    expect debts.has(debt) or index.is_past("a name that no edit has", show, version)
  }

  @debts = debts
}

// Each show that hasn't been edited since the sweep was asked for has just its winner's entries.
fn Watcher.check_swept(self, field: Field) {
  later = @edits[@edits_before_sweep[Int(field)]..]
  for show, winner in @winners() {
    if not later.any(saved => saved.show == show) { @check_exact(field, winner) }
  }
}

// After a settle nothing is owed, and each winner that was saved with catch-up on is in the
// indexes.
fn Watcher.check_caught_up(edit self) {
  expect @cluster.run(:backlog) is [Happening { event: :backlog([]), .. }]
  for show, winner in @winners() {
    if not @with_catchup.has((show, winner.stamp)) { continue }
    for field in Field.all { @check_exact(field, winner) }
  }
}

fn Watcher.check_exact(self, field: Field, winner: Edit) {
  index = @cluster.nodes.index_nodes[Int(field)].index
  for term in terms().filter(term => term.0 == field) {
    found = index.entry(term.1, winner.show).map(entry => (entry.is_live, stamp_of(entry.version)))
    expect found == if winner.pairs.has(term) { some((true, winner.stamp)) } else { none }
  }
}

// Once all is quiet, every region has the winners, and every lookup returns just what they say.
fn Watcher.check_end(edit self) {
  for command in [Command.settle, :sweep, :settle, :faults(Faults {})] { @run(command) }
  winners = @winners()
  for field in Field.all { @check_swept(field) }
  expect @cluster.run(:check) is [Happening { event: :audited(audit), .. }]
    and audit.lagging.is_empty()
    and audit.verdicts.all(verdict => verdict.1 == :exact)
  for id, region in copy @cluster.nodes.regions {
    held = region.catalog.records.map(
      (show, record) => (
        copy show,
        Edit { show, stamp: stamp_of(record.version), pairs: pairs_of(record.page) },
      )
    )
    expect Map.of_pairs(held) == winners
    for (field, value) in terms() {
      @cluster.run(:look_up(id, Term { field, value }))
      matching = winners.filter((_, winner) => winner.pairs.has((field, value))).keys()
      expect @cluster.run(:wait(2)) is [Happening { event: :answered(_, found), .. }]
        and found.shows.map(record => copy record.show).sorted() == matching.sorted()
    }
  }
}

// What a day does with catch-up. `switched` turns it on and off, and settles now and then.
type Catchup = off | on | on_without_sweeps | switched | switched_without_sweeps

// Returns the kinds of thing that happened. A workload's own faults are mild, so if `weather` has
// any, the network takes those in turn instead, each time that it changes.
fn watch_day(
  seed: Int,
  region_count: Count,
  show_count: Count,
  steps: Int,
  weather: [Faults] = [],
  catchup: Catchup = :off,
) -> ignorable Set<Text> {
  var workload = Workload(seed, region_count, show_count), changes = 0
  var watcher = Watcher { cluster: Cluster(region_count, seed) }
  var rng = random.new(seed)
  if catchup != :off { watcher.run(:catchup(true)) }
  for step in 0..=steps {
    if catchup is :switched | :switched_without_sweeps {
      if rng.chance(0.1) { watcher.run(:catchup(rng.chance(0.5))) }
      if rng.chance(0.01) { watcher.run(:settle) }
    }

    var command = if step == 0 { Command.faults(workload.faults()) } else { workload.next() }
    if command is :faults(_) and not weather.is_empty() {
      command = :faults(weather[changes % weather.size])
      changes += 1
    }

    if command is :sweep and catchup is :on_without_sweeps | :switched_without_sweeps { continue }
    watcher.run(command)
  }

  watcher.check_end()
  watcher.seen
}

type OneToFour = Int where 1 <= it <= 4

test "the rules hold on any day, without catch-up and with it" (
  seed: Int,
  region_count: OneToFour,
  show_count: OneToFour,
  steps: u8,
  catchup: Catchup,
) {
  set_time_limit(120s)
  watch_day(seed, region_count, show_count, steps)
  if catchup != :off {
    watch_day(seed, region_count, show_count, steps, catchup: catchup)
  }
}

test "the rules hold under any faults that a script may ask for" (
  seed: Int,
  region_count: OneToFour,
  show_count: OneToFour,
  steps: u8,
  first: Faults,
  second: Faults,
) {
  set_time_limit(120s)
  watch_day(seed, region_count, show_count, steps, [first, second])
}

// Without catch-up they last all day. With it, they take turns with calm spells.
test "the rules hold under the worst faults" {
  set_time_limit(120s)
  catchup = each(Catchup.off, :on_without_sweeps, :switched)
  worst = Faults { loss: each(0, 99), repeats: each(0, 99), max_delay: each(1, 1000) }
  weather: List<Faults> = if catchup == :off { [worst] } else { [worst, Faults {}] }
  watch_day(1, 3, 2, 300, weather, catchup)
}

// In a calm spell, many edits and sweeps overtake what was sent in a slow one.
test "the rules hold when messages come up to 1,000 ticks late" {
  set_time_limit(120s)
  weather = [Faults { repeats: 99, max_delay: 1000 }, Faults {}, Faults { loss: 99 }, Faults {}]
  seen = watch_day(each(0..4), 3, 2, 1000, weather)
  expect seen.has("late cleanup") and seen.has("show returned") and seen.has("missing repaired")
}

test "the rules hold on long days, which reach every kind of repair" {
  set_time_limit(120s)
  catchup = each(Catchup.all)
  var seen = Set<Text>()
  for seed in 0..10 { seen.add_all(watch_day(seed, 3, 4, 1000, catchup: catchup)) }
  if catchup == :off {
    expect seen.keys().sorted() == [
      "cleared by lookup",
      "cleared by lost_write",
      "cleared by new_edit",
      "hit unchecked",
      "late cleanup",
      "lookup failed: crashed",
      "lookup failed: no_answer",
      "missing repaired",
      "show returned",
      "stray repaired",
    ]
  } else {
    expect seen.has_all(Set.of(["missing caught up", "stray caught up", "show added"]))
  }
}

fn Workload.write_without_crash(edit self) -> Command {
  :write(Write { ..@write(), crashes: false })
}

// Three regions on a bad network, which have just made several batches' worth of edits.
fn watch_rush_of_edits(edit workload: Workload, is_catchup_on: Bool) -> Watcher {
  var watcher = Watcher { cluster: Cluster(3, 1) }
  watcher.run(:faults(Faults { loss: 50, repeats: 20, max_delay: 15 }))
  watcher.run(:catchup(is_catchup_on))
  for _ in 0..=500 { watcher.run(workload.write_without_crash()) }
  watcher
}

test "the rules hold when sweeps and retries take several batches" {
  set_time_limit(120s)
  var workload = Workload(1, 3, 200)
  var watcher = watch_rush_of_edits(edit workload, is_catchup_on: false)
  watcher.run(:sweep)
  for _ in 0..99 {
    watcher.run(workload.write_without_crash())
    watcher.run(:wait(3))
  }

  expect watcher.winners().size > 128
  watcher.check_end()
}

test "the rules hold when debts take turns" {
  set_time_limit(120s)
  var workload = Workload(1, 3, 400)
  var watcher = watch_rush_of_edits(edit workload, is_catchup_on: true)
  expect watcher.cluster.run(:backlog) is [Happening { event: :backlog(backlog), .. }]
    and backlog.count(owed => owed.records.size > 64) == 6
  for _ in 0..99 {
    watcher.run(workload.write_without_crash())
    watcher.run(:look_up(workload.region(), workload.term()))
    watcher.run(:wait(3))
  }

  watcher.check_end()
}

// A day's edits, lookups and sweeps, with nothing lost or broken, and a delay that only falls.
test "if the network is only slow, every lookup is answered and checks all its hits" (
  seed: Int,
  region_count: OneToFour,
  show_count: OneToFour,
  repeats: Percent,
  first_delay: Delay,
) {
  set_time_limit(120s)
  var workload = Workload(seed, region_count, show_count), delay = first_delay
  var commands: List<Command> = [:faults(Faults { repeats, max_delay: delay })]
  for _ in 0..200 {
    match workload.next() {
      :crash(_) | :block(_, _, _) => {}
      :write(write) => commands.push(:write(Write { ..write, crashes: false }))
      :faults(_) => {
        delay -= delay / 3
        commands.push(:faults(Faults { repeats, max_delay: delay }))
      }
      command => commands.push(command)
    }
  }

  var cluster = Cluster(region_count, seed), answered = 0
  for command in commands + [:settle] {
    for happening in cluster.run(command) {
      if happening.event is :answered(_, found) {
        expect found.unchecked.is_empty()
        answered += 1
      }
    }
  }

  expect answered == commands.count(command => command is :look_up(_, _))
}

// Whatever a stormy day has left, the sweep that follows is only slowed, and edits go on during it.
test "once a sweep's news has arrived, nothing from before the sweep is owed" (
  seed: Int,
  region_count: OneToFour,
  steps: u8,
  repeats: Percent,
  delay: OneToFour,
) {
  set_time_limit(120s)
  var workload = Workload(seed, region_count, 300)
  var watcher = Watcher { cluster: Cluster(region_count, seed) }
  watcher.run(:catchup(true))
  watcher.run(:faults(Faults { loss: 90 }))
  for number in 0..steps {
    write = workload.write()
    watcher.run(:write(write))
    watcher.run(:restart(:region(write.region)))
    if number % 50 == 0 { watcher.run(:wait(7)) }
  }

  before = copy watcher.debts
  watcher.run(:faults(Faults { repeats, max_delay: delay }))
  watcher.run(:sweep)
  while not watcher.cluster.nodes.index_nodes.all(node => node.is_idle()) {
    watcher.run(workload.write_without_crash())
    watcher.run(:wait(1))
  }

  watcher.run(:wait(delay))
  expect not before.any((debt, version) => watcher.debts.get(debt) == version)
}
