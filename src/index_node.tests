import ./helpers { east, harbor, show_at, version, west }
import ./index { Repair }
import ./messages { Batch, Scan }
import ./records { Record, RegionId }

fn batch(
  from: RegionId,
  sweep: Int,
  records: [Record],
  start: Size = 0,
  is_last: Bool = true,
) -> ToIndex {
  scan = Scan { field: :performer, sweep, start }
  :batch(Frozen.of(Batch { from, scan, records: copy records, is_last }))
}

fn sweeping_node() -> IndexNode {
  var node = IndexNode(:performer, 2), lost = Outbox {}
  node.begin_sweep(edit lost)
  node
}

test "a sweep waits for every region, and repairs from the winner alone" {
  var node = sweeping_node(), out = Outbox {}
  node.receive(batch(west, 1, [harbor(version(1, west), ["Ben"])]), edit out)
  expect out.events.is_empty()
  node.receive(batch(east, 1, [harbor(version(1, east), ["Ada"])]), edit out)
  added = Repair { fault: :missing, value: "Ben", show: "Harbor", version: version(1, west) }
  expect out.events == [:swept(:performer, [added])] and node.is_idle()
}

test "a batch that comes twice asks for the next one once" {
  var node = sweeping_node(), out = Outbox {}
  for _ in 0..2 {
    node.receive(batch(east, 1, [harbor(version(1), [])], is_last: false), edit out)
  }

  expect out.messages == [:to_region(east, :scan(Scan { field: :performer, sweep: 1, start: 1 }))]
}

test "a sweep that starts over doesn't use what was read for the one before" {
  var node = sweeping_node(), out = Outbox {}
  node.receive(batch(east, 1, []), edit out)
  if each(true, false) { node.crash() } else { node.begin_sweep(edit out) }
  node.receive(batch(east, 1, []), edit out)
  node.receive(batch(west, 2, []), edit out)
  expect not node.is_idle()
  node.receive(batch(east, 2, []), edit out)
  expect node.is_idle()
}

test "it reports a cleanup that comes too late, and still has the entry to give" {
  var node = IndexNode(:performer, 2), out = Outbox {}
  addition = Update.from_record(harbor(version(3), ["Ada"]), :performer, "Ada")
  cleanup = Update.from_record(harbor(version(2), []), :performer, "Ada")
  node.receive(:update(:new_edit, [addition]), edit out)
  node.receive(:update(:lookup, [cleanup]), edit out)
  node.receive(:query(west, 7, "Ada"), edit out)
  expect out.events == [:cleanup_ignored(:performer, cleanup, version(3))]
  hits = Hits([show_at("Harbor", version(3))])
  expect out.messages == [:to_region(west, :hits(7, hits))]
}

test "it catches up without waiting for a sweep, confirms each time and reports once" {
  var node = sweeping_node(), out = Outbox {}
  for _ in 0..2 {
    node.receive(:catch_up(west, harbor(version(2), ["Ada"])), edit out)
  }

  node.receive(:catch_up(east, harbor(version(1), ["Ben"])), edit out)
  added = Repair { fault: :missing, value: "Ada", show: "Harbor", version: version(2) }
  expect out.events == [:caught_up(:performer, show_at("Harbor", version(2)), [added])]
  expect out.messages == [
    :to_region(west, :caught_up(:performer, show_at("Harbor", version(2)))),
    :to_region(west, :caught_up(:performer, show_at("Harbor", version(2)))),
    :to_region(east, :caught_up(:performer, show_at("Harbor", version(1)))),
  ]
}

test "a sweep that read an older record doesn't undo a catch-up" {
  var node = sweeping_node(), out = Outbox {}
  node.receive(batch(east, 1, [harbor(version(1), ["Ada"])]), edit out)
  node.receive(:catch_up(east, harbor(version(2), ["Ben"])), edit out)
  node.receive(batch(west, 1, []), edit out)
  expect out.events.last() == :swept(:performer, [])
  expect node.index.lists("Ben", "Harbor") and not node.index.lists("Ada", "Harbor")
}

// A region's only batch, with a record that it owes.
fn owing_batch(from: RegionId, sweep: Int, record: Record) -> ToIndex {
  :batch(plain) = batch(from, sweep, [record]) else panic("it's a batch")
  :batch(Frozen.of(Batch { ..plain.value, owed: [record.show_version()] }))
}

test "a sweep tells the winners to just the regions that owe it, once, when it finishes" {
  var node = sweeping_node(), out = Outbox {}
  node.receive(owing_batch(east, 1, harbor(version(1), ["Ada"])), edit out)
  expect out.messages.is_empty()
  for _ in 0..2 {
    node.receive(batch(west, 1, [harbor(version(1, west), ["Ben"])]), edit out)
  }

  node.retry(edit out)
  expect out.messages
    == [:to_region(east, :news(:performer, Frozen.of([show_at("Harbor", version(1, west))])))]
}

test "a sweep that starts over forgets who owed it" {
  var node = sweeping_node(), out = Outbox {}, lost = Outbox {}
  stale = owing_batch(east, 1, harbor(version(1), ["Ada"]))
  node.receive(stale, edit out)
  if each(true, false) { node.crash() } else { node.begin_sweep(edit lost) }
  for message in [stale, batch(east, 2, []), batch(west, 2, [])] { node.receive(message, edit out) }
  expect node.is_idle() and out.messages.is_empty()
}
