import tasks
import ./helpers { cast, east, most_turns_to_wait, version, west }
import ./index { Repair }
import ./network { Delay }

fn recast(region: RegionId, name: Str, crashes: Bool = false) -> Command {
  :write(Write { region, show: "Harbor", page: cast([copy name]), crashes })
}

fn Cluster.play(edit self, commands: [Command]) -> ignorable List<Event> {
  var events = List<Event>()
  for command in commands {
    for happening in @run(command) { events.push(happening.event) }
  }

  events
}

fn Cluster.lists(self, name: Str) -> Bool { @nodes.index_nodes[0].index.lists(name, "Harbor") }

fn look_up(region: RegionId, name: Str) -> Command {
  :look_up(region, Term { field: :performer, value: name })
}

// East gives this page to that many shows, other than Harbor.
fn edit_shows(count: Size, page: Frozen<Page>) -> List<Command> {
  List.filled_by(count, number => :write(Write { region: east, show: "Show {number}", page }))
}

fn cast_of(size: Size) -> Frozen<Page> {
  cast(List.filled_by(size, number => "Performer {number}"))
}

// The test fails if playing the commands takes more memory than that.
fn play_within(megabytes: Int, commands: [Command]) {
  _ = tasks.isolated(limits: tasks.Limits { memory: megabytes << 20 }, () => {
    var cluster = Cluster(2, 1)
    cluster.play(commands)
  })
}

test "of two concurrent edits, only the winner's entry stays" {
  var cluster = Cluster(2, 1)
  cluster.play([recast(east, "Ada"), recast(west, "Ben"), :wait(1)])
  expect cluster.lists("Ada") and cluster.lists("Ben")
  expect cluster.play([:settle]) is [:cleared(:performer, _, :lost_write)]
  expect not cluster.lists("Ada") and cluster.lists("Ben")
}

test "after a crash in an edit, a lookup clears the stray entry and a sweep adds the missing one" {
  var cluster = Cluster(2, 1)
  cluster.play([recast(east, "Ada"), :settle, recast(east, "Ben", crashes: true), :settle])
  expect cluster.lists("Ada") and not cluster.lists("Ben")
  expect cluster.play([look_up(west, "Ada"), :settle])
      is [:answered(_, found), :cleared(_, _, :lookup)]
    and found.shows.is_empty()
  added = Repair { fault: :missing, value: "Ben", show: "Harbor", version: version(2) }
  expect cluster.play([:sweep, :settle]).has(:swept(:performer, [added]))
}

test "a cleanup that's held up doesn't remove the entry of a later edit" {
  var cluster = Cluster(2, 1)
  cluster.play([recast(east, "Ada"), :settle, :block(:held, :region(west), :index(:performer))])
  cluster.play([recast(west, "Ben"), :wait(5), recast(east, "Ada"), :wait(5)])
  expect cluster.play([:settle]).any(event => event is :cleanup_ignored(_, _, _))
  expect cluster.lists("Ada") and not cluster.lists("Ben")
}

test "a region that's behind fetches the record for a doubtful hit" {
  var cluster = Cluster(2, 1)
  cluster.play([:block(:cut, :region(east), :region(west)), recast(east, "Ada")])
  cluster.play([:heal(:region(east), :region(west))])
  expect cluster.play([look_up(west, "Ada"), :wait(4)]) is [:answered(_, found)]
    and found.shows.size == 1
}

test "a hold after a cut leaves the other direction cut" {
  var cluster = Cluster(2, 1)
  ends = (NodeId.region(east), NodeId.region(west))
  cluster.play([:block(:cut, ends.0, ends.1), :block(:held, ends.0, ends.1)])
  cluster.play([recast(west, "Ben"), :wait(20)])
  expect cluster.nodes.regions[east].catalog.records.is_empty()

  // It wasn't held either, so it only comes with the next retry.
  cluster.play([:heal(ends.0, ends.1), :wait(10)])
  expect cluster.nodes.regions[east].catalog.records.is_empty()
  cluster.play([:wait(1)])
  expect cluster.nodes.regions[east].catalog.has_reached("Harbor", version(1, west))
}

test "a sweep waits for a region that's down, and that region refuses commands" {
  var cluster = Cluster(2, 1)
  cluster.play([recast(east, "Ada", crashes: true)])
  expect cluster.play([:sweep, recast(east, "Ben"), :wait(500)]) == [:refused(:region(east))]
  cluster.play([:restart(:region(east)), :wait(20)])
  expect cluster.lists("Ada") and cluster.is_idle()
}

test "a sweep that waits for a held link doesn't fill the memory" {
  hold = Command.block(:held, :region(east), :index(:performer))
  play_within(50, edit_shows(64, cast_of(30)) + [:settle, hold, :sweep, :wait(20_000), :settle])
}

test "retries don't cost a page's memory each, whichever link is held and however slow it is" {
  ends: List<NodeId> = [:region(east), :region(west), :index(:performer)]
  faults = Faults { repeats: 99, max_delay: each(1, 1000) }
  storm: List<Command> = [:faults(faults), :block(:held, each(ends), each(ends))]
  play_within(50, storm + edit_shows(64, cast_of(300)) + [:sweep, :wait(2000), :settle])
}

test "the longest wait behind a held link takes next to no memory, whichever link it is" {
  ends: List<NodeId> = [:region(east), :region(west), :index(:performer)]
  hold = Command.block(:held, each(ends), each(ends))
  work: List<Command> = [recast(east, "Ada"), :wait(1), look_up(west, "Ada"), :sweep]
  play_within(1, [hold] + work + [:wait(1_000_000), :settle])
}

test "a slow network that loses nothing answers every lookup" {
  var cluster = Cluster(2, 1)
  cluster.play([:faults(Faults { max_delay: each(500, 1000) })])
  events = cluster.play(List.filled(1000, look_up(west, "Ada")) + [:settle])
  expect events.count(event => event is :answered(_, _)) == 1000
}

test "a lookup gives up at the first tenth tick after its allowance, and no sooner" (
  start: u8,
  delay: Delay,
  later_delay: Delay,
  has_hit: Bool,
) {
  // It waits either for the index, or for the author of a hit that has already come.
  silent = if has_hit { NodeId.region(east) } else { :index(:performer) }
  var cluster = Cluster(2, 1)
  cluster.play([:block(:cut, :region(west), silent), recast(east, "Ada"), :wait(1 + Int(start))])
  cluster.play([:faults(Faults { max_delay: delay }), look_up(west, "Ada")])
  cluster.play([
    :faults(Faults { max_delay: if has_hit { min(delay, later_delay) } else { later_delay } }),
  ])

  var expected = 0
  while expected <= cluster.now() + max(200, 4 * delay) { expected += 10 }
  [Happening { tick, event }] = cluster.run(:wait(5000)) else panic("it ends just once")
  expect tick == expected
  expect if has_hit {
    event is :answered(_, found) and found.unchecked.size == 1
  } else {
    event is :lookup_failed(_, _, :no_answer)
  }
}

test "after a crash in an edit with catch-up on, a settle mends the index" {
  var cluster = Cluster(2, 1)
  cluster.play([recast(east, "Ada"), :settle, :catchup(true), recast(east, "Ben", crashes: true)])
  cluster.play([:catchup(each(true, false)), :faults(Faults { loss: each(0, 90) })])
  expect cluster.play([:wait(100)]).is_empty()
  expect cluster.play([:settle]) is [:caught_up(:performer, repaired, [_, _])]
    and repaired.show == "Harbor"
  expect cluster.lists("Ben") and not cluster.lists("Ada")
}

test "catch-up applies to a region that was down, and not to the edits before it" {
  var cluster = Cluster(1, 1)
  cluster.play([recast(east, "Ada", crashes: true), :catchup(true), :restart(:region(east))])
  expect cluster.is_idle()
  cluster.play([recast(east, "Ben", crashes: true), :settle])
  expect cluster.lists("Ben")
}

test "debts that take turns behind a held link don't fill the memory" {
  hold = each(
    Command.block(:held, :region(east), :index(:performer)),
    :block(:held, :index(:performer), :region(east)),
  )
  edits = edit_shows(201, cast(["Ada"]))
  play_within(5, [hold, :catchup(true)] + edits + [:wait(20_000), :settle])
}

// Each region and index with a debt between them.
fn Cluster.debts(self) -> List<(RegionId, Field)> {
  @backlog().map(owed => (owed.region, owed.field))
}

test "a sweep's news takes its one trip even if the debts that it read were paid meanwhile" {
  var cluster = Cluster(2, 1)
  cluster.play([:catchup(true), recast(east, "Ada"), :wait(1)])
  if each(true, false) {
    cluster.play([:crash(:region(west)), :sweep, :wait(15)])
  } else {
    // The confirmations are on their way while the debts are read.
    cluster.play([:wait(9), :sweep])
  }

  last = cluster.run(:settle).last() else panic("a sweep finishes")
  expect last.event is :swept(_, _) and cluster.now() == last.tick + 1
}

test "a region whose debts all came after the sweep read it isn't told, and pays as usual" {
  var cluster = Cluster(2, 1)
  cluster.play([:catchup(true), :block(:held, :index(:performer), :region(west)), :sweep, :wait(2)])
  cluster.play([recast(east, "Ada"), :wait(1), :heal(:index(:performer), :region(west))])

  // The sweep finds east's edit in west.
  expect cluster.play([:wait(2)]) is [:swept(:performer, _)]
  expect cluster.nodes.index_nodes[0].index.is_past("Ben", "Harbor", version(1))
  cluster.play([:wait(6)])
  expect cluster.debts().has((east, :performer))
  cluster.play([:wait(1)])
  expect cluster.is_idle()
}

test "an edit that a sweep didn't see stays owed, however late the news comes" {
  var cluster = Cluster(1, 1)
  cluster.play([:catchup(true), recast(east, "Ada"), :sweep, :wait(1)])
  cluster.play([:block(:held, :index(:performer), :region(east)), :wait(each(0, 1, 5))])
  cluster.play([:catchup(each(true, false)), recast(east, "Ben", crashes: true)])
  cluster.play([:restart(:region(east)), :heal(:index(:performer), :region(east)), :wait(2)])
  expect cluster.debts().has((east, :performer))
  expect cluster.play([look_up(east, "Ben"), :settle]).first() is some(:answered(_, found))
    and found.added.size == 1
  expect cluster.lists("Ben") and not cluster.lists("Ada")
}

test "a second sweep ends the debts whose news was lost" {
  var cluster = Cluster(1, 1)
  cluster.play([:catchup(true), recast(east, "Ada"), :sweep, :wait(2), :crash(:region(east))])
  cluster.play([:wait(1), :restart(:region(east))])
  expect cluster.debts().size == 2
  cluster.play([:sweep, :wait(3)])
  expect cluster.is_idle()
}

// The ten ticks up to a retry. East first makes some edits whose messages are all lost.
data Spell {
  new_shows: u8,
  old_shows: List<u8>,
  replies: [Blockage?; 2],  // What's wrong with the link back from each other region.
}

// Three regions, of which east makes all the edits. Its shows are named by their numbers.
type EditTrial {
  cluster: Cluster = Cluster(3, 1),
  busy_count: u8,  // East edits this many shows at every tick, so their confirmations are stale.
  show_count: Int,
  lost_edits: List<(Int, ShowVersion)> = [],  // Each with the tick when it was saved.
}

fn EditTrial.play(edit self, spell: Spell) {
  for at, blockage in spell.replies {
    @cluster.run(:heal(:region(at + 1), :region(east)))
    if blockage is some(kind) { @cluster.network.block(:region(at + 1), :region(east), kind) }
  }

  old_count = @show_count
  @show_count += spell.new_shows
  for number in old_count..@show_count { @make_lost_edit(number) }
  for number in spell.old_shows {
    if number < old_count { @make_lost_edit(number) }
  }

  for _ in 0..10 {
    for number in 0..@busy_count {
      @cluster.run(:write(Write { region: east, show: "{number}", page: cast([]) }))
    }

    @cluster.run(:wait(1))
  }
}

fn EditTrial.make_lost_edit(edit self, number: Int) {
  write = Write { region: east, show: "{number}", page: cast([]), crashes: true }
  [:saved(saved), ..] =
    @cluster.play([:write(write), :restart(:region(east))]) else panic("east is up")
  @lost_edits.push((@cluster.now(), saved))
}

// The most ticks that an edit may wait to be resent.
fn EditTrial.longest_wait(self) -> Int { 10 * most_turns_to_wait(@show_count) }

fn EditTrial.expect_none_overdue(self) {
  for (saved_at, saved) in @lost_edits {
    if @cluster.now() <= saved_at + @longest_wait() { continue }
    for region in @cluster.nodes.regions {
      expect region.catalog.has_reached(saved.show, saved.version)
    }
  }
}

// After the spells, it waits with the links as they are until the last edit is due.
fn expect_edits_to_arrive(busy_count: u8, spells: [Spell]) {
  last = spells.last() else return
  quiet = Spell { ..last, new_shows: 0, old_shows: [] }
  var trial = EditTrial { busy_count, show_count: busy_count }
  while trial.cluster.now() <= 10 * spells.size + trial.longest_wait() {
    trial.play(spells.get(trial.cluster.now() / 10) else quiet)
    trial.expect_none_overdue()
  }
}

type FewSpells = List<Spell> where it.size <= 6

test "while a region's messages reach another, each of its edits gets there in its turn" (
  busy_count: u8,
  spells: FewSpells,
) {
  set_time_limit(120s)
  expect_edits_to_arrive(busy_count, spells)
}

test "an edit gets there when another's confirmation moves it to the end of the round" {
  counts: List<u8> = [205, 248, 10]
  spells = counts.map(new_shows => Spell { new_shows, old_shows: [], replies: [none, none] })
  expect_edits_to_arrive(89, spells)
}

test "lookups that find one show don't fill the memory, though many owed shows once had the name" {
  first_name = each("Cy", "Ada")
  edits = edit_shows(2000, cast([copy first_name])) + edit_shows(2000, cast(["Ben"]))
  lookups = List.filled(4000, look_up(east, "Ada"))
  play_within(25, [:catchup(true), recast(east, "Ada")] + edits + lookups + [:settle])
}
