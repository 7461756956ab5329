// What a seed gives. These are recordings, so one more message or random choice may change them.
import server/scenarios { CommandResult, run_command }
import /src/main { expect_transcript, with_tool }

const generated: [u8] = embed "../../test/seeded/generate-11.txt"
const faulty_day: [u8] = embed "../../test/seeded/run-5.txt"

test "a seed always makes up the same script" with scenarios {
  with_tool(() => {
    expect run_command("generate --seed 11 --regions 5 --shows 7 --steps 25 --catchup")
      == CommandResult { stdout: generated.utf8_lossy() }
  })
}

test "a seed's faults always fall on the same messages, with over 64 shows owed" with scenarios {
  expect_transcript(faulty_day.utf8_lossy(), command_line: "run --seed 5")
}
