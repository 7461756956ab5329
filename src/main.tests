// Runs the real main on a simulated machine. This file tests the command line, and has the helpers
// for end_to_end/, where the tests of what a script prints are sorted by subject.
import server/scenarios { CommandResult, run_command, write_file }

const examples = embed "../examples/"
const transcripts = embed "../test/golden/"
const readme: [u8] = embed "../README.md"

pub fn with_tool(scene: fn()) {
  scenarios.run(main, autostart: false, files: [("day", "regions east\n")], scene)
}

pub fn lines(lines: [Str]) -> Text { lines.join("\n") + "\n" }

// Marks the `settle` that the program adds to a script that leaves work under way. The mark isn't
// printed, and its line isn't part of the script.
const unasked = " (unasked)"

// A transcript repeats each command after `>`, so a `story` is just the transcript, below the first
// lines of its script, which aren't printed. This plays that script from standard input and from a
// file, and expects that transcript.
pub fn expect_transcript(story: Str, command_line: Str = "run") {
  var input = "", expected = ""
  for line in story.lines() {
    if line.trim_start().cut(' ') is (tick, some(rest)) and tick.to_int() is not none {
      expected.add("{line.trim_suffix(unasked)}\n")
      if rest.strip_prefix("> ") is some(command) and not command.ends_with(unasked) {
        input.add("{command}\n")
      }
    } else {
      input.add("{line}\n")
    }
  }

  with_tool(() => {
    expect run_command(command_line, input: input) == CommandResult { stdout: expected }
    write_file("day.txt", input)
    expect run_command("{command_line} day.txt") == CommandResult { stdout: expected }
  })
}

// The lines of a transcript in which east edits new shows, numbered from 1. `describe` gives each
// one as `SHOW | PERFORMER | GENRE`.
pub fn many_edits(count: Int, tick: Int, describe: fn(Int) -> Text) -> Text {
  var printed = List<Text>()
  margin = "{tick}".pad_start(5)
  for number in 1..=count {
    description = describe(number)
    (show, _) = description.cut_text(" | ")
    printed.push("{margin} > edit east {description}")
    printed.push("{margin}   east: saved {show} (1@east)")
  }

  printed.join("\n")
}

test "each example prints its transcript" with scenarios {
  at = each(0..examples.size)
  ((name, input), (golden_name, expected)) = (examples[at], transcripts[at])
  expect name == golden_name
  with_tool(() => {
    expect run_command("run", input: input) == CommandResult { stdout: expected.utf8_lossy() }
  })
}

test "the README shows the whole of an example and of its transcript" {
  at = examples.find_where(example => example.0 == "crash.txt") else panic("it's an example")
  expect readme.contains(examples[at].1) and readme.contains(transcripts[at].1)
}

test "it reads the file that's named" with scenarios {
  with_tool(() => {
    expect run_command("run day") == CommandResult {}
    expect run_command("run absent.txt") == CommandResult {
      exit_code: 2,
      stderr: "cast-indexes: \"absent.txt\": no such file or folder\n",
    }
  })
}

test "it refuses more shows or regions than it can number" with scenarios {
  option = each("--shows", "--regions")
  with_tool(() => {
    expect run_command("generate {option} 100000000000000000") == CommandResult {
      exit_code: 2,
      stderr: "cast-indexes: {option}: must be at least 1, and not too large (see --help)\n",
    }
  })
}

test "generate --catchup adds a second line, and changes no other" with scenarios {
  options = each("", " --seed 7 --regions 1", " --steps 0")
  with_tool(() => {
    (first, some(rest)) = run_command("generate{options}").stdout.cut('\n') else panic("no lines")
    expect run_command("generate --catchup{options}")
      == CommandResult { stdout: "{first}\ncatchup on\n{rest}" }
  })
}
