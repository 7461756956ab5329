// Makes up a stormy day: edits, lookups and sweeps, among crashes and broken links.
must only panic explicitly

import random
import ./answer { Term }
import ./cluster { Command, Write }
import ./messages { NodeId }
import ./network { Faults }
import ./records { Field, Page, RegionId }

// No node could keep more regions or shows than a list can hold.
pub type Count = Int where 1 <= it <= Size.max_items(), "must be at least 1, and not too large"

const titles: List<Text> = [
  "Harbor Lights", "Orbit Nine", "The Long Table", "Cold Case Bakery", "Night Ferry",
]

const performers: List<Text> = [
  "Ada Voss", "Ben Okoro", "Cy Marlow", "Dina Reyes", "Eli Strand", "Faye Chen",
]

const genres: List<Text> = ["comedy", "drama", "mystery", "science fiction"]

pub type Workload { rng: random.Rng, region_count: Count, show_count: Count }

pub fn Workload.new(seed: Int, region_count: Count, show_count: Count) -> Workload {
  Workload { rng: random.new(seed), region_count, show_count }
}

// Nodes and links are mended more often than they break, so that most commands get through.
pub fn Workload.next(edit self) -> Command {
  match @rng.below(100) {
    0..=24 => :write(@write())
    25..=41 => :look_up(@region(), @term())
    42..=44 => :sweep
    45..=46 => :crash(@node())
    47..=61 => :restart(@node())
    62..=66 => {
      (from, to) = @link()
      :block(if @rng.chance(0.5) { :cut } else { :held }, from, to)
    }
    67..=78 => {
      (a, b) = @link()
      :heal(a, b)
    }
    79..=80 => :faults(@faults())
    81 => :wait(300)  // This is long enough for a lookup to give up.
    else => :wait(@rng.between(1, 15))
  }
}

pub fn Workload.faults(edit self) -> Faults {
  Faults { loss: @rng.below(40), repeats: @rng.below(30), max_delay: 1 + @rng.below(25) }
}

fn Workload.write(edit self) -> Write {
  show = title(@rng.below(@show_count))
  page = if @rng.chance(0.1) {
    Page {}
  } else {
    Page { performers: @some_of(performers), genres: @some_of(genres) }
  }

  Write { region: @region(), show, page: Frozen.of(page), crashes: @rng.chance(0.08) }
}

// The titles start again with a number after them, as sequels do.
fn title(number: Size) -> Text {
  (round, name) = (number / titles.size, titles[number % titles.size])
  if round == 0 { name } else { "{name} {round + 1}" }
}

fn Workload.some_of(edit self, names: [Text]) -> Set<Text> {
  count = 1 + @rng.below(2)
  Set.of(@rng.sample(names, count))
}

fn Workload.term(edit self) -> Term {
  (field, values) = if @rng.chance(0.5) {
    (Field.performer, performers)
  } else {
    (Field.genre, genres)
  }

  Term { field, value: values[@rng.below(values.size)] }
}

fn Workload.region(edit self) -> RegionId { @rng.below(@region_count) }

fn Workload.node(edit self) -> NodeId {
  number = @rng.below(Field.all.size + @region_count)
  if Field.all.get(number) is some(field) {
    :index(field)
  } else {
    :region(number - Field.all.size)
  }
}

fn Workload.link(edit self) -> (NodeId, NodeId) {
  loop {
    (from, to) = (@node(), @node())
    if from != to { return (from, to) }
  }
}
