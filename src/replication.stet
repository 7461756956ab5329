// A region copies each of its edits to the other regions, and resends it until they confirm it.
part of region

// Says whether the region will go on sending its record of the show to the peer.
pub spec fn Region.will_resend(self, peer: RegionId, show: Text) -> Bool {
  @unconfirmed.has(peer, show)
}

fn Region.replicate(edit self, record: Record, edit out: Outbox) {
  claim every peer in 0..@region_count { peer == @id or @will_resend(peer, record.show) }
  claim every peer: RegionId, show: Text {
    if (old self).will_resend(peer, show) { @will_resend(peer, show) }
  }

  claim out.keeps_updates_of(old out)
  claim out.adds_no_promise_to(old out)
  claim every history: History {
    if (old out).is_true_to(history) and history.has(record) { out.is_true_to(history) }
  }

  for peer in 0..@region_count {
    if peer == @id { continue }
    @unconfirmed.add(peer, record.show)
    out.to_region(peer, :replicate(@id, record))
  }
}

fn Region.resend_edits(edit self, edit out: Outbox) {
  @unconfirmed.take_turn((peer, show) => {
    out.to_region(peer, :replicate(@id, @catalog.records[show]))
  })
}

// A late confirmation of an earlier edit says nothing about the current one.
fn Region.receive_stored(edit self, peer: RegionId, stored: ShowVersion) {
  if stored.version >= @saved(stored.show).version { @unconfirmed.remove(peer, stored.show) }
}
