// A simulated network that loses, repeats, delays and reorders messages. A seed repeats a run.
import random
import ./messages { Message, NodeId }

// This stops short of 100, so that a message that's sent often enough gets through.
pub type Percent = Int where 0 <= it <= 99
pub type Delay = Int where 1 <= it <= 1000

// Each copy of a message takes from one tick to `max_delay` ticks.
pub data Faults { loss: Percent = 0, repeats: Percent = 0, max_delay: Delay = 1 }

// A link that's cut loses its messages, and one that's held keeps them until it's healed.
pub type Blockage = cut | held

// Nodes keep retrying into a held link, so the network only has room for so many, as a real one
// does. It loses the rest.
const max_held = 100_000

// One direction between two nodes, as its sender and its recipient.
type Link = (NodeId, NodeId)

// Only a link that's held has anywhere to keep packets.
type Blocked = cut | held(List<Packet>)

// The number orders packets that are due at the same tick, by when they were sent.
type Packet { due: Int, number: Int, from: NodeId, message: Message }

fn is_earlier(a: Packet, b: Packet) -> Bool { (a.due, a.number) < (b.due, b.number) }

pub type Network {
  pub faults: Faults = Faults {},
  pub readonly now: Int = 0,
  rng: random.Rng,
  packet_count: Int = 0,
  in_flight: Heap<Packet> = Heap(),
  blocked: Map<Link, Blocked> = Map(),
  held_count: Int = 0,  // Of the packets in all held links.
}

pub fn Network.new(seed: Int) -> Network {
  claim every message: Message { not result.carries(message) }

  Network { rng: random.new(seed) }
}

// Says whether the message is on its way, or waiting in a held link. Whatever else the network does
// to messages, it never makes one up or alters one, and that's all that the nodes count on.
pub spec fn Network.carries(self, message: Message) -> Bool {
  (any packet in @in_flight.items() { identical(packet.message, message) }) or any link: Link {
    @blocked.get(link) is some(:held(packets))
      and any packet in packets { identical(packet.message, message) }
  }
}

pub spec fn Network.carries_no_more_than(self, earlier: Network) -> Bool {
  every message: Message {
    if @carries(message) { earlier.carries(message) }
  }
}

pub fn Network.tick(edit self) { @now += 1 }

pub fn Network.is_quiet(self) -> Bool { @in_flight.is_empty() and @held_count == 0 }

pub fn Network.send(edit self, from: NodeId, take message: Message) {
  claim every carried: Message {
    if @carries(carried) {
      (old self).carries(carried) or identical(carried, old message)
    }
  }

  if @happens(@faults.loss) { return }
  @packet_count += 1
  packet = Packet { due: @now, number: @packet_count, from, message }
  if @happens(@faults.repeats) { @launch(packet) }
  @launch(packet)
}

// Removes and returns the next message that has arrived by now.
pub fn Network.next_arrival(edit self) -> Message? {
  claim if result is some(message) { (old self).carries(message) }
  claim @carries_no_more_than(old self)

  while @in_flight.peek() is some(first) and first.due <= @now {
    arrived = try @in_flight.pop(is_earlier)
    if @pass_link(arrived) is some(packet) { return packet.message }
  }

  none
}

// Blocks one direction of a link, also for the messages that are already on their way.
pub fn Network.block(edit self, from: NodeId, to: NodeId, blockage: Blockage) {
  claim @carries_no_more_than(old self)

  link = (from, to)
  match blockage {
    :held => if @blocked.get(link) is not some(:held(_)) { @blocked[link] = :held([]) }
    :cut => if @blocked.put(link, :cut) is some(:held(lost)) { @held_count -= lost.size }
  }
}

// Opens both directions of a link.
pub fn Network.heal(edit self, a: NodeId, b: NodeId) {
  claim @carries_no_more_than(old self)

  @open((a, b))
  @open((b, a))
}

pub fn Network.heal_all(edit self) {
  claim @carries_no_more_than(old self)

  for link in @blocked.keys() { @open(link) }
}

fn Network.happens(edit self, chance: Percent) -> Bool { @rng.below(100) < chance }

fn Network.launch(edit self, take packet: Packet) {
  claim every carried: Message {
    if @carries(carried) {
      (old self).carries(carried) or identical(carried, old packet.message)
    }
  }

  packet.due = @now + 1 + @rng.below(@faults.max_delay)
  if @pass_link(packet) is some(passed) { @in_flight.push(passed, is_earlier) }
}

// Returns the packet if its link is open.
fn Network.pass_link(edit self, take packet: Packet) -> Packet? {
  edit blocked = @blocked.get((packet.from, packet.message.recipient())) else return packet
  if edit blocked is :held(packets) and @held_count < max_held {
    packets.push(packet)
    @held_count += 1
  }

  none
}

// Ends a link's blockage, and sends afresh whatever it held.
fn Network.open(edit self, link: Link) {
  claim @carries_no_more_than(old self)

  some(:held(packets)) = @blocked.swap_remove(link) else return
  @held_count -= packets.size
  for packet in take packets { @launch(packet) }
}
