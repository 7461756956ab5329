// Runs the real main on a simulated machine. This file tests the command line, and has the helpers
// for end_to_end/, where the tests of what a script prints are sorted by subject.
import server/scenarios { CommandResult, run_command }

const examples = embed "../examples/"
const transcripts = embed "../test/golden/"

pub fn with_tool(scene: fn()) {
  scenarios.run(main, autostart: false, files: [("day", "regions east\n")], scene)
}

pub fn lines(lines: [Str]) -> Text { lines.join("\n") + "\n" }

// Marks the `settle` that the program adds to a script that leaves work under way. The mark isn't
// printed, and its line isn't part of the script.
const unasked = " (unasked)"

// A transcript repeats each command after `>`, so a `story` is just the transcript, below the first
// lines of its script, which aren't printed. This plays that script and expects that transcript.
pub fn expect_transcript(story: Str) {
  var input = "", expected = ""
  for line in story.lines() {
    if line.trim_start().cut(' ') is (tick, some(rest)) and tick.to_int() is not none {
      expected.add("{line.trim_suffix(unasked)}\n")
      if rest.strip_prefix("> ") is some(command) and not command.ends_with(unasked) {
        input.add("{command}\n")
      }
    } else {
      input.add("{line}\n")
    }
  }

  with_tool(() => {
    expect run_command("run", input: input) == CommandResult { stdout: expected }
  })
}

// The lines of a transcript in which east edits new shows, numbered from 1. `describe` gives each
// one as `SHOW | PERFORMER | GENRE`.
pub fn many_edits(count: Int, tick: Int, describe: fn(Int) -> Text) -> Text {
  var printed = List<Text>()
  margin = "{tick}".pad_start(5)
  for number in 1..=count {
    description = describe(number)
    (show, _) = description.cut_text(" | ")
    printed.push("{margin} > edit east {description}")
    printed.push("{margin}   east: saved {show} (1@east)")
  }

  printed.join("\n")
}

test "each example prints its transcript" with scenarios {
  at = each(0..examples.size)
  ((name, input), (golden_name, expected)) = (examples[at], transcripts[at])
  expect name == golden_name
  with_tool(() => {
    expect run_command("run", input: input) == CommandResult { stdout: expected.utf8_lossy() }
  })
}

test "it reads the file that's named" with scenarios {
  with_tool(() => {
    expect run_command("run day") == CommandResult {}
    expect run_command("run x")
      == CommandResult { exit_code: 2, stderr: "cast-indexes: \"x\": no such file or folder\n" }
  })
}

test "it refuses more shows or regions than it can number" with scenarios {
  option = each("--shows", "--regions")
  with_tool(() => {
    expect run_command("generate {option} 100000000000000000") == CommandResult {
      exit_code: 2,
      stderr: "cast-indexes: {option}: must be at least 1, and not too large (see --help)\n",
    }
  })
}

fn expect_output(input: Str, expected: [Str]) {
  with_tool(() => {
    expect run_command("run", input: input) == CommandResult { stdout: lines(expected) }
  })
}

test "generate --catchup adds a second line, and changes no other" with scenarios {
  options = each("", " --seed 7 --regions 1", " --steps 0")
  with_tool(() => {
    (first, some(rest)) = run_command("generate{options}").stdout.cut('\n') else panic("no lines")
    expect run_command("generate --catchup{options}")
      == CommandResult { stdout: "{first}\ncatchup on\n{rest}" }
  })
}

test "a finished sweep shows in the backlog one trip later" with scenarios {
  input = lines([
    "regions east west",
    "catchup on",
    "crashing edit east Orbit Nine | Cy Marlow | comedy",
    "restart east",
    "edit west Night Ferry | Ada Voss | mystery",
    "sweep",
    "wait 2",
    "backlog",
    "wait 1",
    "backlog",
    "lookup east performer Cy Marlow",
    "settle",
    "check",
  ])
  expect_output(input, [
    "    0 > catchup on",
    "    0 > crashing edit east Orbit Nine | Cy Marlow | comedy",
    "    0   east: saved Orbit Nine (1@east)",
    "    0   east: crashed",
    "    0 > restart east",
    "    0 > edit west Night Ferry | Ada Voss | mystery",
    "    0   west: saved Night Ferry (1@west)",
    "    0 > sweep",
    "    0 > wait 2",
    "    2   performers: sweep finished, and repaired 0 stray and 1 missing",
    "    2     missing Cy Marlow / Orbit Nine, since 1@east won",
    "    2   genres: sweep finished, and repaired 0 stray and 1 missing",
    "    2     missing comedy / Orbit Nine, since 1@east won",
    "    2 > backlog",
    "    2   east: owes performers -> Orbit Nine (1@east)",
    "    2   east: owes genres -> Orbit Nine (1@east)",
    "    2   west: owes performers -> Night Ferry (1@west)",
    "    2   west: owes genres -> Night Ferry (1@west)",
    "    2 > wait 1",
    "    3 > backlog",
    "    3   nothing is owed",
    "    3 > lookup east performer Cy Marlow",
    "    3 > settle",
    "    5   east: performer Cy Marlow -> Orbit Nine (1@east)",
    "   12 > check",
    "   12   every region has the winning records",
    "   12   performers: equals a rebuilt index",
    "   12   genres: equals a rebuilt index",
  ])
}

test "a sweep ends the debt of a region whose own write lost" with scenarios {
  input = lines([
    "regions east west",
    "catchup on",
    "cut east west",
    "edit east Night Ferry | Ada Voss | mystery",
    "edit west Night Ferry | Ben Okoro | mystery",
    "sweep",
    "wait 3",
    "backlog",
    "settle",
    "check",
  ])
  expect_output(input, [
    "    0 > catchup on",
    "    0 > cut east west",
    "    0 > edit east Night Ferry | Ada Voss | mystery",
    "    0   east: saved Night Ferry (1@east)",
    "    0 > edit west Night Ferry | Ben Okoro | mystery",
    "    0   west: saved Night Ferry (1@west)",
    "    0 > sweep",
    "    0 > wait 3",
    "    2   performers: sweep finished, and repaired 1 stray and 0 missing",
    "    2     stray Ada Voss / Night Ferry, since 1@west won",
    "    2   genres: sweep finished, and repaired 0 stray and 0 missing",
    "    3 > backlog",
    "    3   nothing is owed",
    "    3 > settle",
    "   22 > check",
    "   22   every region has the winning records",
    "   22   performers: equals a rebuilt index",
    "   22   genres: equals a rebuilt index",
  ])
}

test "one index's sweep ends no debt to the other" with scenarios {
  input = lines([
    "regions east",
    "catchup on",
    "crash genres",
    "edit east Night Ferry | Ada Voss | mystery",
    "sweep",
    "wait 3",
    "backlog",
    "settle",
    "check",
  ])
  expect_output(input, [
    "    0 > catchup on",
    "    0 > crash genres",
    "    0   genres: crashed",
    "    0 > edit east Night Ferry | Ada Voss | mystery",
    "    0   east: saved Night Ferry (1@east)",
    "    0 > sweep",
    "    0   genres: is down, so it didn't take the command",
    "    0 > wait 3",
    "    2   performers: sweep finished, and repaired 0 stray and 0 missing",
    "    3 > backlog",
    "    3   east: owes genres -> Night Ferry (1@east)",
    "    3 > settle",
    "   11   genres: caught up with Night Ferry (1@east), and repaired 0 stray and 1 missing",
    "   11     missing mystery / Night Ferry, since 1@east won",
    "   12 > check",
    "   12   every region has the winning records",
    "   12   performers: equals a rebuilt index",
    "   12   genres: equals a rebuilt index",
  ])
}

test "a region that's cut off or down misses a sweep's news, and pays as usual" with scenarios {
  input = lines([
    "regions east west",
    "catchup on",
    "edit east Night Ferry | Ada Voss | mystery",
    "delete west Orbit Nine",
    "sweep",
    "wait 2",
    "cut east performers",
    "crash west",
    "wait 1",
    "heal east performers",
    "restart west",
    "wait 5",
    "backlog",
    "settle",
    "backlog",
  ])
  expect_output(input, [
    "    0 > catchup on",
    "    0 > edit east Night Ferry | Ada Voss | mystery",
    "    0   east: saved Night Ferry (1@east)",
    "    0 > delete west Orbit Nine",
    "    0   west: saved Orbit Nine (1@west)",
    "    0 > sweep",
    "    0 > wait 2",
    "    2   performers: sweep finished, and repaired 0 stray and 0 missing",
    "    2   genres: sweep finished, and repaired 0 stray and 0 missing",
    "    2 > cut east performers",
    "    2 > crash west",
    "    2   west: crashed",
    "    2 > wait 1",
    "    3 > heal east performers",
    "    3 > restart west",
    "    3 > wait 5",
    "    8 > backlog",
    "    8   east: owes performers -> Night Ferry (1@east)",
    "    8   west: owes performers -> Orbit Nine (1@west)",
    "    8   west: owes genres -> Orbit Nine (1@west)",
    "    8 > settle",
    "   12 > backlog",
    "   12   nothing is owed",
  ])
}

test "a sweep ends no debt until it has finished" with scenarios {
  input = lines([
    "regions east north",
    "catchup on",
    "crash north",
    "edit east Night Ferry | Ada Voss | mystery",
    "sweep",
    "wait 5",
    "backlog",
    "hold east performers",
    "hold east genres",
    "restart north",
    "wait 7",
    "backlog",
    "wait 1",
    "backlog",
    "settle",
    "check",
  ])
  expect_output(input, [
    "    0 > catchup on",
    "    0 > crash north",
    "    0   north: crashed",
    "    0 > edit east Night Ferry | Ada Voss | mystery",
    "    0   east: saved Night Ferry (1@east)",
    "    0 > sweep",
    "    0 > wait 5",
    "    5 > backlog",
    "    5   east: owes performers -> Night Ferry (1@east)",
    "    5   east: owes genres -> Night Ferry (1@east)",
    "    5 > hold east performers",
    "    5 > hold east genres",
    "    5 > restart north",
    "    5 > wait 7",
    "   12   performers: sweep finished, and repaired 0 stray and 0 missing",
    "   12   genres: sweep finished, and repaired 0 stray and 0 missing",
    "   12 > backlog",
    "   12   east: owes performers -> Night Ferry (1@east)",
    "   12   east: owes genres -> Night Ferry (1@east)",
    "   12 > wait 1",
    "   13 > backlog",
    "   13   nothing is owed",
    "   13 > settle",
    "   15 > check",
    "   15   every region has the winning records",
    "   15   performers: equals a rebuilt index",
    "   15   genres: equals a rebuilt index",
  ])
}

test "a sweep's news can be held, and counts with catch-up off" with scenarios {
  input = lines([
    "regions east",
    "catchup on",
    "edit east Night Ferry | Ada Voss | mystery",
    "catchup off",
    "sweep",
    "wait 1",
    "hold performers east",
    "wait 4",
    "backlog",
    "heal performers east",
    "settle",
    "backlog",
  ])
  expect_output(input, [
    "    0 > catchup on",
    "    0 > edit east Night Ferry | Ada Voss | mystery",
    "    0   east: saved Night Ferry (1@east)",
    "    0 > catchup off",
    "    0 > sweep",
    "    0 > wait 1",
    "    1 > hold performers east",
    "    1 > wait 4",
    "    2   performers: sweep finished, and repaired 0 stray and 0 missing",
    "    2   genres: sweep finished, and repaired 0 stray and 0 missing",
    "    5 > backlog",
    "    5   east: owes performers -> Night Ferry (1@east)",
    "    5 > heal performers east",
    "    5 > settle",
    "    6 > backlog",
    "    6   nothing is owed",
  ])
}

test "a sweep's news takes one trip, however many shows it covers" with scenarios {
  var input = "regions east\ncatchup on\n", expected = "    0 > catchup on\n"
  for number in 1..=130 {
    show = "Show {number.zero_pad(3)}"
    line = "edit east {show} | Ada Voss | drama"
    input.add("{line}\n")
    expected.add("    0 > {line}\n    0   east: saved {show} (1@east)\n")
  }

  input.add(lines(["sweep", "settle", "backlog", "check"]))
  expected.add(lines([
    "    0 > sweep",
    "    0 > settle",
    "    6   performers: sweep finished, and repaired 0 stray and 0 missing",
    "    6   genres: sweep finished, and repaired 0 stray and 0 missing",
    "    7 > backlog",
    "    7   nothing is owed",
    "    7 > check",
    "    7   every region has the winning records",
    "    7   performers: equals a rebuilt index",
    "    7   genres: equals a rebuilt index",
  ]))
  with_tool(() => {
    expect run_command("run", input: input) == CommandResult { stdout: expected }
  })
}

test "a sweep takes no longer when nothing is owed" with scenarios {
  input = lines([
    "regions east west",
    "catchup on",
    "edit east Night Ferry | Ada Voss | mystery",
    "settle",
    "sweep",
    "settle",
    "backlog",
  ])
  expect_output(input, [
    "    0 > catchup on",
    "    0 > edit east Night Ferry | Ada Voss | mystery",
    "    0   east: saved Night Ferry (1@east)",
    "    0 > settle",
    "   12 > sweep",
    "   12 > settle",
    "   14   performers: sweep finished, and repaired 0 stray and 0 missing",
    "   14   genres: sweep finished, and repaired 0 stray and 0 missing",
    "   14 > backlog",
    "   14   nothing is owed",
  ])
}

test "a sweep ends the debt of a region whose write is replaced as it begins" with scenarios {
  input = lines([
    "regions east west",
    "catchup on",
    "edit east Night Ferry | Ada Voss | mystery",
    "wait 10",
    "sweep",
    "edit west Night Ferry | Ben Okoro | mystery",
    "wait 3",
    "backlog",
  ])
  expect_output(input, [
    "    0 > catchup on",
    "    0 > edit east Night Ferry | Ada Voss | mystery",
    "    0   east: saved Night Ferry (1@east)",
    "    0 > wait 10",
    "   10 > sweep",
    "   10 > edit west Night Ferry | Ben Okoro | mystery",
    "   10   west: saved Night Ferry (2@west)",
    "   10 > wait 3",
    "   12   performers: sweep finished, and repaired 0 stray and 0 missing",
    "   12   genres: sweep finished, and repaired 0 stray and 0 missing",
    "   13 > backlog",
    "   13   nothing is owed",
  ])
}

test "a sweep ends the debt of a region whose write loses during it" with scenarios {
  input = lines([
    "regions east west",
    "catchup on",
    "cut east west",
    "edit east Night Ferry | Ada Voss | mystery",
    "edit west Night Ferry | Ben Okoro | mystery",
    "hold performers west",
    "sweep",
    "wait 9",
    "heal east west",
    "wait 3",
    "heal performers west",
    "wait 3",
    "backlog",
  ])
  expect_output(input, [
    "    0 > catchup on",
    "    0 > cut east west",
    "    0 > edit east Night Ferry | Ada Voss | mystery",
    "    0   east: saved Night Ferry (1@east)",
    "    0 > edit west Night Ferry | Ben Okoro | mystery",
    "    0   west: saved Night Ferry (1@west)",
    "    0 > hold performers west",
    "    0 > sweep",
    "    0 > wait 9",
    "    2   genres: sweep finished, and repaired 0 stray and 0 missing",
    "    9 > heal east west",
    "    9 > wait 3",
    "   11   performers: caught up with Night Ferry (1@west), and repaired 1 stray and 0 missing",
    "   11     stray Ada Voss / Night Ferry, since 1@west won",
    "   12 > heal performers west",
    "   12 > wait 3",
    "   14   performers: sweep finished, and repaired 0 stray and 0 missing",
    "   15 > backlog",
    "   15   nothing is owed",
    "   15 > settle",
  ])
}

test "a sweep ends a debt whose confirmation was lost during it" with scenarios {
  input = lines([
    "regions east west",
    "catchup on",
    "edit east Night Ferry | Ada Voss | mystery",
    "hold performers west",
    "sweep",
    "wait 3",
    "hold performers east",
    "wait 9",
    "cut performers east",
    "heal performers east",
    "heal performers west",
    "wait 2",
    "backlog",
    "wait 1",
    "backlog",
  ])
  expect_output(input, [
    "    0 > catchup on",
    "    0 > edit east Night Ferry | Ada Voss | mystery",
    "    0   east: saved Night Ferry (1@east)",
    "    0 > hold performers west",
    "    0 > sweep",
    "    0 > wait 3",
    "    2   genres: sweep finished, and repaired 0 stray and 0 missing",
    "    3 > hold performers east",
    "    3 > wait 9",
    "   12 > cut performers east",
    "   12 > heal performers east",
    "   12 > heal performers west",
    "   12 > wait 2",
    "   14   performers: sweep finished, and repaired 0 stray and 0 missing",
    "   14 > backlog",
    "   14   east: owes performers -> Night Ferry (1@east)",
    "   14 > wait 1",
    "   15 > backlog",
    "   15   nothing is owed",
  ])
}
