import ./helpers { cast, east, harbor, show_at, version, west }
import ./messages { Message, ToIndex }

fn update(name: Str, version: Version, is_live: Bool) -> Update {
  Update.from_record(harbor(version, if is_live { [copy name] } else { [] }), :performer, name)
}

fn Region.reply(edit self, message: ToRegion) -> ignorable List<Message> {
  var out = Outbox {}
  @receive(message, edit out)
  out.messages
}

fn Region.retried(edit self, now: Int = 10) -> List<Message> {
  var out = Outbox {}
  @retry(now, edit out)
  out.messages
}

// The east region, after edits whose messages were all lost.
fn east_after(casts: [List<Text>]) -> Region {
  var region = Region(east, 2), lost = Outbox {}
  for names in casts { region.write("Harbor", cast(names), edit lost) }
  region
}

test "an edit renews the entries that stay, clears the rest, and goes to the other regions" {
  var region = east_after([["Ada", "Ben"]]), out = Outbox {}
  expect region.write("Harbor", cast(["Ben"]), edit out) == version(2)
  updates: List<Update> = [update("Ben", version(2), true), update("Ada", version(2), false)]
  expect out.messages == [
    :to_index(:performer, :update(:new_edit, updates)),
    :to_region(west, :replicate(east, harbor(version(2), ["Ben"]))),
  ]
}

test "a region clears what its own losing write left" {
  var region = east_after([["Ada", "Ben"]])
  winner = harbor(version(1, west), ["Ben", "Cy"])
  expect region.reply(:replicate(west, winner)) == [
    :to_index(:performer, :update(:lost_write, [update("Ada", winner.version, false)])),
    :to_region(west, :stored(east, show_at("Harbor", winner.version))),
  ]
  expect region.catalog.get("Harbor") == winner
}

test "a record that loses is confirmed, and changes nothing" {
  var region = east_after([["Ada"], ["Ben"]])
  expect region.reply(:replicate(west, harbor(version(1, west), ["Cy"])))
    == [:to_region(west, :stored(east, show_at("Harbor", version(1, west))))]
  expect region.catalog.get("Harbor") == harbor(version(2), ["Ben"])
}

test "a record is sent again until its latest version is confirmed" {
  var region = east_after([["Ada"], ["Ben"]])
  region.reply(:stored(west, show_at("Harbor", version(1))))
  expect region.retried() == [:to_region(west, :replicate(east, harbor(version(2), ["Ben"])))]
  region.reply(:stored(west, show_at("Harbor", version(2))))
  expect region.is_idle() and region.retried().is_empty()
}

test "up to 64 unconfirmed edits are all sent at every retry, in order, and never more" {
  count = each(1, 64, 65, 200)
  var region = east_after([]), first = Outbox {}
  for number in 0..count { region.write("{number}", cast([]), edit first) }
  for _ in 0..3 {
    sent = region.retried()
    expect if count <= 64 { sent == first.messages } else { sent.size == 64 }
  }
}

fn ada() -> Term { Term { field: :performer, value: "Ada" } }

// Begins lookup 1, and gives it one hit.
fn Region.look_up_ada(edit self, hit_version: Version) -> Outbox {
  var asked = Outbox {}, out = Outbox {}
  @look_up(ada(), now: 0, max_delay: 1, edit asked)
  expect asked.messages == [:to_index(:performer, :query(east, 1, "Ada"))]
  @receive(:hits(1, Hits([show_at("Harbor", hit_version)])), edit out)
  out
}

test "a lookup leaves out a stray hit, and has it cleared at the record's version" {
  var region = east_after([["Ada"], ["Ben"]])
  out = region.look_up_ada(version(1))
  expect out.events is [:answered(_, found)] and found.shows.is_empty()
  expect out.messages
    == [:to_index(:performer, :update(:lookup, [update("Ada", version(2), false)]))]
}

test "a hit that's newer than the record is checked against its author's, and answered once" {
  var region = east_after([["Ben"]])
  newer = harbor(version(2, west), ["Ada"])
  var out = region.look_up_ada(newer.version)
  expect out.events.is_empty() and out.messages == [:to_region(west, :fetch(east, 1, ["Harbor"]))]
  for _ in 0..2 { region.receive(:fetched(1, [newer]), edit out) }
  expect out.events is [:answered(_, found)] and found.shows == [newer]
}

test "a region clears its own losing write when a lookup fetches the winner" {
  var region = east_after([["Ben"]])
  winner = harbor(version(1, west), ["Ada"])
  _ = region.look_up_ada(winner.version)
  expect region.reply(:fetched(1, [winner]))
    == [:to_index(:performer, :update(:lost_write, [update("Ben", winner.version, false)]))]
}

test "a hit whose author can't be reached is neither returned nor cleared" {
  var region = east_after([["Ben"]])
  var out = region.look_up_ada(version(2, west))
  for now in 10..=210 by 10 { region.retry(now, edit out) }
  expect out.events is [:answered(_, found)]
    and found.shows.is_empty()
    and found.unchecked.size == 1
  expect not out.messages.any(message => message is :to_index(_, _))
}

test "a lookup fails if the index never answers" {
  var region = east_after([]), out = Outbox {}
  region.look_up(ada(), now: 0, max_delay: 1, edit out)
  for now in 10..=210 by 10 { region.retry(now, edit out) }
  expect out.events == [:lookup_failed(east, ada(), :no_answer)] and region.is_idle()
}

test "a lookup on a slow network asks again at every retry until it gives up" {
  var region = east_after([]), out = Outbox {}
  region.look_up(ada(), now: 2, max_delay: 500, edit out)
  for now in 10..=2000 by 10 { expect region.retried(now) == out.messages }
  expect region.retried(2010).is_empty() and region.is_idle()
}

test "hits from before a crash don't answer a later lookup" {
  var region = east_after([]), out = Outbox {}
  region.look_up(ada(), now: 0, max_delay: 1, edit out)
  region.crash(edit out)
  region.look_up(Term { field: :genre, value: "drama" }, now: 0, max_delay: 1, edit out)
  region.receive(:hits(1, Hits([])), edit out)
  expect out.events == [:lookup_failed(east, ada(), :crashed)] and region.has_lookups()
}

test "a scan gets every record once, in batches" {
  count = each(0, 1, 64, 65, 130)
  var region = east_after([]), lost = Outbox {}, shows = List<Text>()
  for number in 0..count { region.write("{number}", cast([]), edit lost) }
  loop {
    scan = Scan { field: :genre, sweep: 1, start: shows.size }
    [:to_index(:genre, :batch(batch))] = region.reply(:scan(scan)) else panic("no batch")
    expect batch.records.size <= 64
    for record in batch.records { shows.push(record.show) }
    if batch.is_last { break }
  }

  expect shows == List.filled_by(count, number => "{number}")
}

test "an edit between two batches moves no show past the scan" {
  var region = east_after([]), lost = Outbox {}
  for number in 0..66 { region.write("{number}", cast([]), edit lost) }
  first = region.read_batch(Scan { field: :genre, sweep: 1, start: 0 })
  for show in ["0", "65", "new"] { region.write(show, cast(["Ada"]), edit lost) }
  second = region.read_batch(Scan { field: :genre, sweep: 1, start: first.records.size })
  expect not first.is_last and second.is_last
  expect second.records.map(record => copy record.show) == ["64", "65", "new"]
}

// The only region, after an edit with catch-up on whose messages were all lost.
fn in_debt(take names: List<Text>) -> Region {
  var region = Region(east, 1), lost = Outbox {}
  region.write("Harbor", cast(names), edit lost, is_catchup_on: true)
  region
}

test "an edit with catch-up on sends no more at first than one without" {
  var region = east_after([["Ada"]]), with_debts = copy region, out = Outbox {}, same = Outbox {}
  region.write("Harbor", cast(["Ben"]), edit out)
  with_debts.write("Harbor", cast(["Ben"]), edit same, is_catchup_on: true)
  expect same == out
}

test "a debt survives a crash, and each index is sent the record until it confirms it" {
  var region = in_debt(["Ada"]), lost = Outbox {}
  region.crash(edit lost)
  request = ToIndex.catch_up(east, harbor(version(1), ["Ada"]))
  expect region.retried() == [:to_index(:performer, request), :to_index(:genre, request)]
  region.reply(:caught_up(:performer, show_at("Harbor", version(1))))
  expect region.retried() == [:to_index(:genre, request)] and not region.is_idle()
  region.reply(:caught_up(:genre, show_at("Harbor", version(1))))
  expect region.retried().is_empty() and region.is_idle()
}

test "a region owes its present record, however that came, unless the debt had ended" {
  var region = in_debt(["Ada"]), lost = Outbox {}
  region.reply(:caught_up(:genre, show_at("Harbor", version(1))))
  newer = harbor(version(2, each(east, west)), ["Ben"])
  if newer.version.author == east {
    region.write("Harbor", newer.page, edit lost)
  } else {
    region.reply(each(ToRegion.replicate(west, newer), :fetched(1, [newer])))
  }

  region.reply(:caught_up(:performer, show_at("Harbor", version(1))))
  expect region.retried() == [:to_index(:performer, :catch_up(east, newer))]
}

fn news_of_harbor(field: Field, version: Version) -> ToRegion {
  :news(field, Frozen.of([show_at("Orbit", version), show_at("Harbor", version)]))
}

test "a sweep's news ends the debt to that index alone, even for a write that lost" {
  var region = in_debt(["Ada"])
  (field, other) = each((Field.performer, Field.genre), (Field.genre, Field.performer))
  news = news_of_harbor(field, each(version(1), version(1, west), version(2)))
  for _ in 0..2 { expect region.reply(news).is_empty() }
  expect region.retried() == [:to_index(other, :catch_up(east, harbor(version(1), ["Ada"])))]
}

test "a sweep's news leaves a debt whose record is newer than it found, or that it never saw" {
  var region = in_debt(["Ada"]), lost = Outbox {}
  if each(true, false) {
    region.write("Harbor", cast(["Ben"]), edit lost)
  } else {
    region.reply(:replicate(west, harbor(version(1, west), ["Ben"])))
  }

  region.write("Ferry", cast([]), edit lost, is_catchup_on: true)
  region.reply(news_of_harbor(:performer, version(1)))
  expect region.debts.to(:performer).records.keys() == ["Harbor", "Ferry"]
}

test "a batch names those of its records that are owed to the index that asked" {
  var region = in_debt(["Ada"]), lost = Outbox {}
  for number in 1..=64 {
    region.write("{number}", cast([]), edit lost, is_catchup_on: number >= 63)
  }

  region.reply(:caught_up(:genre, show_at("Harbor", version(1))))
  expect region.read_batch(Scan { field: :performer, sweep: 1, start: 0 }).owed
    == [show_at("Harbor", version(1)), show_at("63", version(1))]
  expect region.read_batch(Scan { field: :genre, sweep: 1, start: 0 }).owed
    == [show_at("63", version(1))]
  expect region.read_batch(Scan { field: :genre, sweep: 1, start: 64 }).owed
    == [show_at("64", version(1))]
}

// Begins lookup 1, and returns what's reported when the index has no hits for it.
fn Region.look_up_unlisted(edit self, meanwhile: [ToRegion]) -> List<events.Event> {
  var out = Outbox {}
  @look_up(ada(), now: 0, max_delay: 1, edit out)
  for message in meanwhile { @receive(message, edit out) }
  @receive(:hits(1, Hits([])), edit out)
  out.events
}

test "a lookup adds a noted show even if its debt ends before the hits arrive" {
  var region = in_debt(["Ada"])
  paid = each(
    ToRegion.caught_up(:performer, show_at("Harbor", version(1))),
    news_of_harbor(:performer, version(1)),
  )
  expect region.look_up_unlisted([paid]) is [:answered(_, found)]
    and found.added == [harbor(version(1), ["Ada"])]
}

test "a lookup adds a show only if it matched both at the beginning and at the end" {
  (first, last) = (each("Ada", "Ben"), each("Ada", "Ben"))
  var region = in_debt([first])
  newer = harbor(version(2, west), [last])
  expect region.look_up_unlisted([:replicate(west, newer)]) is [:answered(_, found)]
    and found.shows == if first == "Ada" and last == "Ada" { [newer] } else { [] }
}

test "a lookup notes only what's owed to its own index" {
  var region = in_debt(["Ada"])
  paid = each(Field.all)
  region.reply(:caught_up(paid, show_at("Harbor", version(1))))
  expect region.look_up_unlisted([]) is [:answered(_, found)]
    and found.shows.is_empty() == (paid == :performer)
}

test "a lookup that has noted a show still fails if the index never answers" {
  var region = in_debt(["Ada"]), out = Outbox {}
  region.look_up(ada(), now: 0, max_delay: 1, edit out)
  region.retry(210, edit out)
  expect out.events == [:lookup_failed(east, ada(), :no_answer)]
}
