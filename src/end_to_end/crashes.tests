// Nodes that go down, and come back.
import server/scenarios
import /src/main { expect_transcript }

test "it says what it couldn't do" with scenarios {
  expect_transcript("""
    regions east
        0 > edit east Harbor | Ada |
        0   east: saved Harbor (1@east)
        0 > crash genres
        0   genres: crashed
        0 > lookup east genre drama
        0 > wait 250
      210   east: genre drama failed, as the index didn't answer
      250 > sweep
      250   genres: is down, so it didn't take the command
      250 > lookup east genre drama
      250 > crash east
      250   east: crashed
      250   east: genre drama failed, as the region crashed
      250 > delete east X
      250   east: is down, so it didn't take the command
      250 > settle (unasked)
      252   performers: sweep finished, and repaired 0 stray and 0 missing
    """)
}

test "a sweep mends what a crash in an edit left, even if its own node crashes" with scenarios {
  expect_transcript("""
    regions east west
        0 > edit east Orbit Nine | Ada Voss | comedy
        0   east: saved Orbit Nine (1@east)
        0 > settle
        2 > lookup east genre comedy
        2 > crashing edit east Orbit Nine | Cy Marlow | comedy
        2   east: saved Orbit Nine (2@east)
        2   east: crashed
        2   east: genre comedy failed, as the region crashed
        2 > delete east Orbit Nine
        2   east: is down, so it didn't take the command
        2 > lookup east genre comedy
        2   east: is down, so it didn't take the command
        2 > check
        2   west: lacks some winning records
        2   performers: has 1 stray and 1 missing
        2     missing Cy Marlow / Orbit Nine, since 2@east won
        2     stray Ada Voss / Orbit Nine, since 2@east won
        2   genres: lists the right shows, but has old versions or tombstones
        2 > settle
       12 > sweep
       12 > wait 1
       13 > crash performers
       13   performers: crashed
       13 > restart performers
       13 > settle
       14   genres: sweep finished, and repaired 0 stray and 0 missing
       22   performers: sweep finished, and repaired 1 stray and 1 missing
       22     missing Cy Marlow / Orbit Nine, since 2@east won
       22     stray Ada Voss / Orbit Nine, since 2@east won
       22 > check
       22   every region has the winning records
       22   performers: equals a rebuilt index
       22   genres: equals a rebuilt index
    """)
}
