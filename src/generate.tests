import ./script

type Several = Int where 1 <= it <= 12

test "a generated script reads back as the commands that it was made from" (
  seed: Int,
  regions: Several,
  shows: Several,
  steps: u8,
) {
  var text = ""
  write_script(Day { seed, regions, shows, steps }, piece => text.add(piece))
  parsed = script.parse(text)

  var workload = Workload(seed, regions, shows)
  var expected: List<Command> = [:faults(workload.faults())]
  for _ in 0..steps { expected.push(workload.next()) }
  expected += [:settle, :check, :sweep, :settle, :check]
  expect parsed.regions.size == regions
  expect parsed.steps.map(step => copy step.command) == expected
}
