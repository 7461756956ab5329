// What a region owes with catch-up on, and how the indexes catch up with it.
import server/scenarios
import /src/main { expect_transcript }

test "only an edit with catch-up on adds a debt, and a confirmation or a sweep ends one"
    with scenarios {
  expect_transcript("""
    regions east
        0 > cut east performers
        0 > edit east Harbor Lights | Dina Reyes | drama
        0   east: saved Harbor Lights (1@east)
        0 > catchup on
        0 > edit east Night Ferry | Ada Voss | mystery
        0   east: saved Night Ferry (1@east)
        0 > catchup off
        0 > edit east Night Ferry | Ben Okoro | mystery
        0   east: saved Night Ferry (2@east)
        0 > edit east Orbit Nine | Cy Marlow | comedy
        0   east: saved Orbit Nine (1@east)
        0 > backlog
        0   east: owes performers -> Night Ferry (2@east)
        0   east: owes genres -> Night Ferry (2@east)
        0 > settle
       11   performers: caught up with Night Ferry (2@east), and repaired 0 stray and 1 missing
       11     missing Ben Okoro / Night Ferry, since 2@east won
       12 > catchup on
       12 > delete east Night Ferry
       12   east: saved Night Ferry (3@east)
       12 > sweep
       12 > wait 3
       14   performers: sweep finished, and repaired 0 stray and 2 missing
       14     missing Cy Marlow / Orbit Nine, since 1@east won
       14     missing Dina Reyes / Harbor Lights, since 1@east won
       14   genres: sweep finished, and repaired 0 stray and 0 missing
       15 > backlog
       15   nothing is owed
    """)
}

test "a region owes its present record, whoever wrote it" with scenarios {
  expect_transcript("""
    regions east west
        0 > cut west performers
        0 > edit west Night Ferry | Ben Okoro | mystery
        0   west: saved Night Ferry (1@west)
        0 > catchup on
        0 > edit east Orbit Nine | Cy Marlow | comedy
        0   east: saved Orbit Nine (1@east)
        0 > edit east Night Ferry | Ada Voss | mystery
        0   east: saved Night Ferry (1@east)
        0 > edit west Harbor Lights | | drama
        0   west: saved Harbor Lights (1@west)
        0 > wait 5
        2   performers: cleared stray Ada Voss / Night Ferry, left by a write that 1@west replaced
        5 > backlog
        5   east: owes performers -> Night Ferry (1@west), Orbit Nine (1@east)
        5   east: owes genres -> Night Ferry (1@west), Orbit Nine (1@east)
        5   west: owes performers -> Harbor Lights (1@west)
        5   west: owes genres -> Harbor Lights (1@west)
        5 > wait 10
       11   performers: caught up with Night Ferry (1@west), and repaired 0 stray and 1 missing
       11     missing Ben Okoro / Night Ferry, since 1@west won
       15 > backlog
       15   west: owes performers -> Harbor Lights (1@west)
       15 > check
       15   every region has the winning records
       15   performers: equals a rebuilt index
       15   genres: equals a rebuilt index
       15 > settle (unasked)
    """)
}

test "a debt survives a crash, and a settle pays it" with scenarios {
  expect_transcript("""
    regions east west
        0 > catchup on
        0 > edit east Orbit Nine | Ada Voss | mystery
        0   east: saved Orbit Nine (1@east)
        0 > settle
       12 > crashing edit east Orbit Nine | Cy Marlow | mystery
       12   east: saved Orbit Nine (2@east)
       12   east: crashed
       12 > wait 20
       32 > backlog
       32   east: owes performers -> Orbit Nine (2@east)
       32   east: owes genres -> Orbit Nine (2@east)
       32 > settle
       41   performers: caught up with Orbit Nine (2@east), and repaired 1 stray and 1 missing
       41     missing Cy Marlow / Orbit Nine, since 2@east won
       41     stray Ada Voss / Orbit Nine, since 2@east won
       42 > backlog
       42   nothing is owed
       42 > check
       42   every region has the winning records
       42   performers: equals a rebuilt index
       42   genres: equals a rebuilt index
    """)
}

test "a late confirmation ends no debt, and a lookup doesn't add a show that's been deleted"
    with scenarios {
  expect_transcript("""
    regions east
        0 > catchup on
        0 > edit east Night Ferry | Ada Voss | mystery
        0   east: saved Night Ferry (1@east)
        0 > wait 11
       11 > cut east performers
       11 > edit east Night Ferry | Ben Okoro | mystery
       11   east: saved Night Ferry (2@east)
       11 > heal east performers
       11 > wait 1
       12 > backlog
       12   east: owes performers -> Night Ferry (2@east)
       12   east: owes genres -> Night Ferry (2@east)
       12 > lookup east performer Ben Okoro
       12 > cut east performers
       12 > delete east Night Ferry
       12   east: saved Night Ferry (3@east)
       12 > heal east performers
       12 > settle
       14   east: performer Ben Okoro -> no shows
       21   performers: caught up with Night Ferry (3@east), and repaired 1 stray and 0 missing
       21     stray Ada Voss / Night Ferry, since 3@east won
       22 > check
       22   every region has the winning records
       22   performers: equals a rebuilt index
       22   genres: equals a rebuilt index
    """)
}

test "an index catches up while a region that's down stops a sweep" with scenarios {
  expect_transcript("""
    regions east west north
        0 > crash north
        0   north: crashed
        0 > catchup on
        0 > sweep
        0 > wait 3
        3 > cut east genres
        3 > edit east Night Ferry | Ada Voss | mystery, drama
        3   east: saved Night Ferry (1@east)
        3 > wait 12
       15 > backlog
       15   east: owes genres -> Night Ferry (1@east)
       15 > heal east genres
       15 > wait 10
       21   genres: caught up with Night Ferry (1@east), and repaired 0 stray and 2 missing
       21     missing drama / Night Ferry, since 1@east won
       21     missing mystery / Night Ferry, since 1@east won
       25 > lookup west genre drama
       25 > wait 2
       27   west: genre drama -> Night Ferry (1@east)
       27 > settle
       32   performers: sweep finished, and repaired 0 stray and 0 missing
       32   genres: sweep finished, and repaired 0 stray and 0 missing
       32 > check
       32   every region has the winning records
       32   performers: equals a rebuilt index
       32   genres: equals a rebuilt index
    """)
}

test "a held record brings back nothing that a newer edit cleared" with scenarios {
  expect_transcript("""
    regions east west
        0 > catchup on
        0 > hold west performers
        0 > edit west Night Ferry | Ada Voss | mystery
        0   west: saved Night Ferry (1@west)
        0 > wait 15
       15 > crash west
       15   west: crashed
       15 > edit east Night Ferry | Ben Okoro | mystery
       15   east: saved Night Ferry (2@east)
       15 > wait 10
       25 > heal west performers
       25 > wait 2
       27 > lookup east performer Ada Voss
       27 > lookup east performer Ben Okoro
       27 > wait 2
       29   east: performer Ada Voss -> no shows
       29   east: performer Ben Okoro -> Night Ferry (2@east)
       29 > check
       29   west: lacks some winning records
       29   performers: equals a rebuilt index
       29   genres: equals a rebuilt index
       29 > backlog
       29   west: owes performers -> Night Ferry (1@west)
       29 > settle (unasked)
    """)
}
