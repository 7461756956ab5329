// Writes a made-up day as a script, which ends by mending everything, sweeping and checking.
must only panic explicitly

import ./cluster { Command, Write }
import ./messages { NodeId }
import ./records { RegionId }
import ./workload { Count, Workload }

pub data Day { seed: Int, regions: Count, shows: Count, steps: Size, catchup: Bool = false }

// Passes the script to `print`, a piece at a time.
pub fn write_script<E>(day: Day, print: fn(Str) fails E) fails E {
  var workload = Workload(day.seed, day.regions, day.shows)
  print("regions")
  for id in 0..day.regions { print(" {region_name(id)}") }
  if day.catchup { print("\n{line_of(:catchup(true))}") }
  print("\n{line_of(:faults(workload.faults()))}\n")
  for _ in 0..day.steps { print("{line_of(workload.next())}\n") }
  for command in [Command.settle, :check, :sweep, :settle, :check] { print("{line_of(command)}\n") }
}

fn line_of(command: Command) -> Text {
  match command {
    :write(write) => if write.crashes { "crashing {write_line(write)}" } else { write_line(write) }
    :look_up(id, term) => "lookup {region_name(id)} {term.field.name} {term.value}"
    :sweep => "sweep"
    :crash(node) => "crash {node_name(node)}"
    :restart(node) => "restart {node_name(node)}"
    :block(:cut, a, b) => "cut {node_name(a)} {node_name(b)}"
    :block(:held, from, to) => "hold {node_name(from)} {node_name(to)}"
    :heal(a, b) => "heal {node_name(a)} {node_name(b)}"
    :faults(faults) =>
      "network loss {faults.loss} repeats {faults.repeats} delay {faults.max_delay}"
    :catchup(is_on) => if is_on { "catchup on" } else { "catchup off" }
    :wait(ticks) => "wait {ticks}"
    :settle => "settle"
    :check => "check"
    :backlog => "backlog"
  }
}

fn write_line(write: Write) -> Text {
  target = "{region_name(write.region)} {write.show}"
  (performers, genres) = (write.page.performers.keys(), write.page.genres.keys())
  if performers.is_empty() and genres.is_empty() { return "delete {target}" }
  "edit {target} | {performers.join(", ")} | {genres.join(", ")}"
}

const compass: List<Text> = ["east", "west", "north", "south"]

fn region_name(id: RegionId) -> Text {
  if id < compass.size { compass[id] } else { "region{id + 1}" }
}

fn node_name(node: NodeId) -> Text {
  match node {
    :region(id) => region_name(id)
    :index(field) => field.index_name
  }
}
