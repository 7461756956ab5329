// The shows that a region has edited, and that other regions haven't yet confirmed.
import ./records { RegionId }
import ./turns { Turns }

// The shows that one other region hasn't confirmed.
type Waiting { shows: Set<Text> = Set(), turns: Turns = Turns() }

pub type Unconfirmed { by_peer: Map<RegionId, Waiting> = Map() }  // For each peer that has any.

pub fn Unconfirmed.new() -> Unconfirmed { Unconfirmed {} }

pub spec fn Unconfirmed.has(self, peer: RegionId, show: Text) -> Bool {
  @by_peer.get(peer) is some(waiting) and waiting.shows.has(show)
}

pub fn Unconfirmed.is_empty(self) -> Bool { @by_peer.is_empty() }

pub fn Unconfirmed.add(edit self, peer: RegionId, show: Str) {
  @by_peer.get_or_insert(peer, Waiting {}).shows.add(show)
}

pub fn Unconfirmed.remove(edit self, peer: RegionId, show: Str) {
  edit waiting = @by_peer.get(peer) else return
  waiting.shows.swap_remove(show)
  if waiting.shows.is_empty() { @by_peer.swap_remove(peer) }
}

// Passes each peer's next batch of shows to `resend`, which is all of them if they fit.
pub fn Unconfirmed.take_turn(edit self, resend: fn(RegionId, Str)) {
  for peer, edit waiting in @by_peer {
    for at in waiting.turns.next(waiting.shows.size) { resend(peer, waiting.shows.key_at(at)) }
  }
}
