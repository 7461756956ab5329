// Lines that are refused, and odd ones that are accepted.
import server/scenarios { CommandResult, run_command }
import /src/main { expect_transcript, lines, with_tool }

fn expect_mistake(input: [u8], message: Str) {
  with_tool(() => {
    expect run_command("run", input: input)
      == CommandResult { exit_code: 1, stderr: "cast-indexes: {message}\n" }
  })
}

test "a script with a mistake isn't played at all" with scenarios {
  expect_mistake("regions east\nsweep\ncrash west\n", "line 3: there's no node named west")
  expect_mistake([0xff], "the script isn't UTF-8")
}

test "catch-up is either on or off" with scenarios {
  expect_mistake(
    "regions east\ncatchup sometimes\n",
    "line 2: expected: catchup on, or catchup off",
  )
}

test "a comment at the end of a line is a mistake" with scenarios {
  input = lines([
    "regions east",
    "edit east Night Ferry | Ada Voss | mystery",
    "delete east Night Ferry # cancelled",
  ])
  expect_mistake(input, "line 3: a comment needs a line of its own")
  expect_mistake("regions east west # two regions\n", "line 1: a comment needs a line of its own")
}

test "any other # is part of a name, and a title may hold a comma" with scenarios {
  expect_transcript("""
    regions east
      # A comment on a line of its own, # and all.
        0 > edit east Apartment #9 | Sammy Davis Jr., C# | drama
        0   east: saved Apartment #9 (1@east)
        0 > lookup east performer C#
        0 > lookup east performer Sammy Davis Jr.
        0 > edit east Love, Again | Ada Voss | #1 hits
        0   east: saved Love, Again (1@east)
        0 > lookup east genre #1 hits
        0 > settle
        2   east: performer C# -> Apartment #9 (1@east)
        2   east: performer Sammy Davis Jr. -> Apartment #9 (1@east)
        2   east: genre #1 hits -> Love, Again (1@east)
    """)
}

test "a name may hold a control character, which isn't shown" with scenarios {
  expected = lines([
    "    0 > edit east A\u{fffd}B | Ada |",
    "    0   east: saved A\u{fffd}B (1@east)",
    "    0 > settle",
  ])
  with_tool(() => {
    expect run_command("run", input: "regions east\nedit east A\u{1b}B | Ada |\n")
      == CommandResult { stdout: expected }
  })
}

test "a lookup of a name with a comma is a mistake" with scenarios {
  input = lines([
    "regions east",
    "edit east Night Ferry | Sammy Davis, Jr. | mystery",
    "lookup east performer Sammy Davis, Jr.",
  ])
  expect_mistake(input, "line 3: a name can't hold ','")
}

test "a lookup of a name with a bar and a comma is refused for the first of them" with scenarios {
  input = lines([
    "regions east",
    "edit east Night Ferry | Ada Voss | mystery",
    "",
    "lookup east genre mystery | drama, comedy",
  ])
  expect_mistake(input, "line 4: a name can't hold '|'")
}
