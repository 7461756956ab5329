// A simulated network that loses, repeats, delays and reorders messages. A seed repeats a run.
import random
import ./messages { Message, MessageKey, NodeId }

// This stops short of 100, so that a message that's sent often enough gets through.
pub type Percent = Int where 0 <= it <= 99
pub type Delay = Int where 1 <= it <= 1000

// Each copy of a message takes from one tick to `max_delay` ticks.
pub data Faults { loss: Percent = 0, repeats: Percent = 0, max_delay: Delay = 1 }

// A link that's cut loses its messages, and one that's held keeps them until it's healed.
pub type Blockage = cut | held

// One direction between two nodes, as its sender and its recipient.
type Link = (NodeId, NodeId)

// Only a link that's held has anywhere to keep packets. Nodes keep retrying into it, so it keeps
// just the first copy of each message.
type Blocked = cut | held(Map<MessageKey, Packet>)

// The number orders packets that are due at the same tick, by when they were sent.
type Packet { due: Int, number: Int, from: NodeId, message: Message }

fn is_earlier(a: Packet, b: Packet) -> Bool { (a.due, a.number) < (b.due, b.number) }

pub type Network {
  pub faults: Faults = Faults {},
  pub readonly now: Int = 0,
  rng: random.Rng,
  packet_count: Int = 0,
  in_flight: Heap<Packet> = Heap(),
  blocked: Map<Link, Blocked> = Map(),
}
  claim every link: Link {
    if @blocked.get(link) is some(:held(packets)) {
      every key, packet in packets {
        (packet.from, packet.message.recipient()) == link and key == packet.message.key()
      }
    }
  }

pub fn Network.new(seed: Int) -> Network {
  claim every message: Message { not result.carries(message) }

  Network { rng: random.new(seed) }
}

// Says whether the message is on its way, or waiting in a held link. Whatever else the network does
// to messages, it never makes one up or alters one, and that's all that the nodes count on.
pub spec fn Network.carries(self, message: Message) -> Bool {
  (any packet in @in_flight.items() { identical(packet.message, message) }) or any link: Link {
    @blocked.get(link) is some(:held(packets))
      and any _, packet in packets { identical(packet.message, message) }
  }
}

pub spec fn Network.carries_no_more_than(self, earlier: Network) -> Bool {
  every message: Message {
    if @carries(message) { earlier.carries(message) }
  }
}

pub spec fn Network.is_held(self, from: NodeId, to: NodeId) -> Bool {
  @blocked.get((from, to)) is some(:held(_))
}

// Says whether the message is waiting for its link to be healed.
pub spec fn Network.holds(self, from: NodeId, message: Message) -> Bool {
  @blocked.get((from, message.recipient())) is some(:held(packets))
    and any _, packet in packets { identical(packet.message, message) }
}

pub spec fn Network.holds_copy_of(self, from: NodeId, message: Message) -> Bool {
  any held: Message { @holds(from, held) and held.is_copy_of(message) }
}

pub spec fn Network.is_moving(self, from: NodeId, message: Message) -> Bool {
  any packet in @in_flight.items() { packet.from == from and identical(packet.message, message) }
}

pub spec fn Network.holds_all_of(self, earlier: Network) -> Bool {
  every from: NodeId, message: Message {
    if earlier.holds(from, message) { @holds(from, message) }
  }
}

// Says whether all that was on its way still is, and each held message is still there or has gone
// on because its link is open.
spec fn Network.has_only_released(self, earlier: Network) -> Bool {
  every from: NodeId, message: Message {
    (if earlier.is_moving(from, message) { @is_moving(from, message) })
      and if earlier.holds(from, message) {
        if @blocked.has((from, message.recipient())) {
          @holds(from, message)
        } else {
          @is_moving(from, message)
        }
      }
  }
}

pub fn Network.tick(edit self) { @now += 1 }

pub fn Network.is_quiet(self) -> Bool {
  @in_flight.is_empty()
    and not @blocked.any((_, blocked) => blocked is :held(packets) and not packets.is_empty())
}

pub fn Network.send(edit self, from: NodeId, take message: Message) {
  claim every carried: Message {
    if @carries(carried) {
      (old self).carries(carried) or identical(carried, old message)
    }
  }

  // A held link takes in all that `loss` spares, whatever any link is holding already.
  claim if @faults.loss == 0 and (old self).is_held(from, (old message).recipient()) {
    @holds_copy_of(from, old message)
  }

  claim @holds_all_of(old self)

  if @happens(@faults.loss) { return }
  @packet_count += 1
  packet = Packet { due: @now, number: @packet_count, from, message }
  if @happens(@faults.repeats) { @launch(packet) }
  @launch(packet)
}

// Removes and returns the next message that has arrived by now.
pub fn Network.next_arrival(edit self) -> Message? {
  claim if result is some(message) { (old self).carries(message) }
  claim @carries_no_more_than(old self)

  // It also takes in what was on its way when the hold began.
  claim every from: NodeId, message: Message {
    if (old self).is_moving(from, message) and (old self).is_held(from, message.recipient()) {
      @is_moving(from, message) or @holds_copy_of(from, message)
    }
  }

  claim @holds_all_of(old self)

  while @in_flight.peek() is some(first) and first.due <= @now {
    invariant every from: NodeId, message: Message {
      if (old self).is_moving(from, message) and (old self).is_held(from, message.recipient()) {
        @is_held(from, message.recipient())
          and (@is_moving(from, message) or @holds_copy_of(from, message))
      }
    }

    arrived = try @in_flight.pop(is_earlier)
    if @pass_link(arrived) is some(packet) { return packet.message }
  }

  none
}

// Blocks the link from one node to another, also for the messages that are already on their way.
pub fn Network.block(edit self, from: NodeId, to: NodeId, blockage: Blockage) {
  claim @carries_no_more_than(old self)
  claim @is_held(from, to) == (blockage == :held)

  // Only a cut loses a held message, and only on its own link.
  claim every sender: NodeId, message: Message {
    if (old self).holds(sender, message) {
      @holds(sender, message)
        == not (blockage == :cut and (sender, message.recipient()) == (from, to))
    }
  }

  link = (from, to)
  match blockage {
    :held => if @blocked.get(link) is not some(:held(_)) { @blocked[link] = :held(Map()) }
    :cut => @blocked[link] = :cut
  }
}

// Opens the two links between these nodes.
pub fn Network.heal(edit self, a: NodeId, b: NodeId) {
  claim @carries_no_more_than(old self)

  // All that those two held goes on, and the other links keep theirs.
  claim every from: NodeId, message: Message {
    if (old self).holds(from, message) {
      link = (from, message.recipient())
      if link == (a, b) or link == (b, a) {
        @is_moving(from, message)
      } else {
        @holds(from, message)
      }
    }
  }

  @open((a, b))
  @open((b, a))
}

pub fn Network.heal_all(edit self) {
  claim @carries_no_more_than(old self)
  claim every from: NodeId, message: Message {
    if (old self).holds(from, message) { @is_moving(from, message) }
  }

  links = @blocked.keys()
  for at, link in links {
    invariant @has_only_released(old self)
    invariant every other: Link {
      if @blocked.has(other) { links[at..].has(other) }
    }

    @open(link)
  }
}

fn Network.happens(edit self, chance: Percent) -> Bool { @rng.below(100) < chance }

fn Network.launch(edit self, take packet: Packet) {
  claim every carried: Message {
    if @carries(carried) {
      (old self).carries(carried) or identical(carried, old packet.message)
    }
  }

  claim every from: NodeId, message: Message {
    if (old self).is_moving(from, message) { @is_moving(from, message) }
  }

  claim @holds_all_of(old self)
  claim every from: NodeId, to: NodeId { @is_held(from, to) == (old self).is_held(from, to) }
  claim match (old @blocked).get((old packet.from, (old packet.message).recipient())) {
    none => @is_moving(old packet.from, old packet.message) and identical(@blocked, old @blocked)
    some(:held(_)) => @holds_copy_of(old packet.from, old packet.message)
    some(:cut) => true
  }

  packet.due = @now + 1 + @rng.below(@faults.max_delay)
  if @pass_link(packet) is some(passed) { @in_flight.push(passed, is_earlier) }
}

// Returns the packet if its link is open.
fn Network.pass_link(edit self, take packet: Packet) -> Packet? {
  claim if (old self).is_held(old packet.from, (old packet.message).recipient()) {
    @holds_copy_of(old packet.from, old packet.message)
  }

  claim @holds_all_of(old self)

  edit blocked = @blocked.get((packet.from, packet.message.recipient())) else return packet
  if edit blocked is :held(packets) {
    key = packet.message.key()
    if not packets.has(key) { packets.put(key, packet) }
  }

  none
}

// Ends a link's blockage, and sends afresh whatever it held.
fn Network.open(edit self, link: Link) {
  claim @carries_no_more_than(old self)
  claim @has_only_released(old self)
  claim every other: Link {
    @blocked.has(other) == (other != link and (old @blocked).has(other))
  }

  some(:held(packets)) = @blocked.swap_remove(link) else return
  spec before = self
  spec held = packets.values()
  for at, (_, packet) in packets.into_list() {
    invariant identical(@blocked, before.blocked)
    invariant every from: NodeId, message: Message {
      if before.is_moving(from, message) { @is_moving(from, message) }
    }

    invariant every sent in held[..at] { @is_moving(sent.from, sent.message) }

    @launch(packet)
  }
}
