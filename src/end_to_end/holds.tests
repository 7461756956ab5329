// Links that are held or cut.
import server/scenarios
import /src/main { expect_transcript }

test "a held link loses nothing after another was held for a long time" with scenarios {
  expect_transcript("""
    regions east west
        0 > hold east west
        0 > edit east Orbit Nine | Cy Marlow | comedy
        0   east: saved Orbit Nine (1@east)
        0 > wait 1000000
    1000000 > hold west performers
    1000000 > edit west Night Ferry | Ada Voss | mystery
    1000000   west: saved Night Ferry (1@west)
    1000000 > wait 5
    1000005 > heal west performers
    1000005 > wait 5
    1000010 > lookup west performer Ada Voss
    1000010 > wait 5
    1000012   west: performer Ada Voss -> Night Ferry (1@west)
    1000015 > settle (unasked)
    """)
}

test "a held link loses nothing after a long time of retries" with scenarios {
  expect_transcript("""
    regions east
        0 > hold east performers
        0 > sweep
        0 > wait 1000000
        2   genres: sweep finished, and repaired 0 stray and 0 missing
    1000000 > wait 5
    1000005 > edit east Night Ferry | Ada Voss | mystery
    1000005   east: saved Night Ferry (1@east)
    1000005 > heal east performers
    1000005 > wait 2
    1000006   performers: sweep finished, and repaired 0 stray and 0 missing
    1000007 > lookup east performer Ada Voss
    1000007 > wait 2
    1000009   east: performer Ada Voss -> Night Ferry (1@east)
    """)
}

test "a hold after a cut keeps only what came after the cut" with scenarios {
  expect_transcript("""
    regions east
        0 > hold east performers
        0 > edit east Night Ferry | Ada Voss | mystery
        0   east: saved Night Ferry (1@east)
        0 > cut east performers
        0 > hold east performers
        0 > edit east Orbit Nine | Ada Voss | comedy
        0   east: saved Orbit Nine (1@east)
        0 > heal east performers
        0 > wait 5
        5 > lookup east performer Ada Voss
        5 > wait 5
        7   east: performer Ada Voss -> Orbit Nine (1@east)
    """)
}

test "a hold after a cut keeps one direction's messages, and loses the other's" with scenarios {
  expect_transcript("""
    regions east west
        0 > cut east west
        0 > hold east west
        0 > edit east Night Ferry | Ada Voss | mystery
        0   east: saved Night Ferry (1@east)
        0 > edit west Orbit Nine | Cy Marlow | comedy
        0   west: saved Orbit Nine (1@west)
        0 > wait 15
       15 > check
       15   east: lacks some winning records
       15   west: lacks some winning records
       15   performers: equals a rebuilt index
       15   genres: equals a rebuilt index
       15 > heal east west
       15 > wait 1
       16 > check
       16   east: lacks some winning records
       16   performers: equals a rebuilt index
       16   genres: equals a rebuilt index
       16 > wait 5
       21 > check
       21   every region has the winning records
       21   performers: equals a rebuilt index
       21   genres: equals a rebuilt index
       21 > settle (unasked)
    """)
}
