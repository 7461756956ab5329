// Nodes that go down, and come back.
import server/scenarios
import /src/main { expect_transcript }

test "it says what it couldn't do" with scenarios {
  expect_transcript("""
    regions east
        0 > edit east Harbor | Ada |
        0   east: saved Harbor (1@east)
        0 > crash genres
        0   genres: crashed
        0 > lookup east genre drama
        0 > wait 250
      210   east: genre drama failed, as the index didn't answer
      250 > sweep
      250   genres: is down, so it didn't take the command
      250 > lookup east genre drama
      250 > crash east
      250   east: crashed
      250   east: genre drama failed, as the region crashed
      250 > delete east X
      250   east: is down, so it didn't take the command
      250 > settle (unasked)
      252   performers: sweep finished, and repaired 0 stray and 0 missing
    """)
}
