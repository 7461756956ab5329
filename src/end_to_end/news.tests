// The news of a finished sweep, and the debts that it ends.
import server/scenarios
import /src/main { expect_transcript, many_edits }

test "a finished sweep shows in the backlog one trip later" with scenarios {
  expect_transcript("""
    regions east west
        0 > catchup on
        0 > crashing edit east Orbit Nine | Cy Marlow | comedy
        0   east: saved Orbit Nine (1@east)
        0   east: crashed
        0 > restart east
        0 > edit west Night Ferry | Ada Voss | mystery
        0   west: saved Night Ferry (1@west)
        0 > sweep
        0 > wait 2
        2   performers: sweep finished, and repaired 0 stray and 1 missing
        2     missing Cy Marlow / Orbit Nine, since 1@east won
        2   genres: sweep finished, and repaired 0 stray and 1 missing
        2     missing comedy / Orbit Nine, since 1@east won
        2 > backlog
        2   east: owes performers -> Orbit Nine (1@east)
        2   east: owes genres -> Orbit Nine (1@east)
        2   west: owes performers -> Night Ferry (1@west)
        2   west: owes genres -> Night Ferry (1@west)
        2 > wait 1
        3 > backlog
        3   nothing is owed
        3 > lookup east performer Cy Marlow
        3 > settle
        5   east: performer Cy Marlow -> Orbit Nine (1@east)
       12 > check
       12   every region has the winning records
       12   performers: equals a rebuilt index
       12   genres: equals a rebuilt index
    """)
}

test "a sweep's news takes one trip, however many shows it covers" with scenarios {
  edits = many_edits(130, tick: 0, number => "Show {number.zero_pad(3)} | Ada Voss | drama")
  expect_transcript("""
    regions east
        0 > catchup on
    {edits}
        0 > sweep
        0 > settle
        6   performers: sweep finished, and repaired 0 stray and 0 missing
        6   genres: sweep finished, and repaired 0 stray and 0 missing
        7 > backlog
        7   nothing is owed
        7 > check
        7   every region has the winning records
        7   performers: equals a rebuilt index
        7   genres: equals a rebuilt index
    """)
}

test "a sweep takes no longer when nothing is owed" with scenarios {
  expect_transcript("""
    regions east west
        0 > catchup on
        0 > edit east Night Ferry | Ada Voss | mystery
        0   east: saved Night Ferry (1@east)
        0 > settle
       12 > sweep
       12 > settle
       14   performers: sweep finished, and repaired 0 stray and 0 missing
       14   genres: sweep finished, and repaired 0 stray and 0 missing
       14 > backlog
       14   nothing is owed
    """)
}

test "a sweep ends no debt until it has finished" with scenarios {
  expect_transcript("""
    regions east north
        0 > catchup on
        0 > crash north
        0   north: crashed
        0 > edit east Night Ferry | Ada Voss | mystery
        0   east: saved Night Ferry (1@east)
        0 > sweep
        0 > wait 5
        5 > backlog
        5   east: owes performers -> Night Ferry (1@east)
        5   east: owes genres -> Night Ferry (1@east)
        5 > hold east performers
        5 > hold east genres
        5 > restart north
        5 > wait 7
       12   performers: sweep finished, and repaired 0 stray and 0 missing
       12   genres: sweep finished, and repaired 0 stray and 0 missing
       12 > backlog
       12   east: owes performers -> Night Ferry (1@east)
       12   east: owes genres -> Night Ferry (1@east)
       12 > wait 1
       13 > backlog
       13   nothing is owed
       13 > settle
       15 > check
       15   every region has the winning records
       15   performers: equals a rebuilt index
       15   genres: equals a rebuilt index
    """)
}

test "one index's sweep ends no debt to the other" with scenarios {
  expect_transcript("""
    regions east
        0 > catchup on
        0 > crash genres
        0   genres: crashed
        0 > edit east Night Ferry | Ada Voss | mystery
        0   east: saved Night Ferry (1@east)
        0 > sweep
        0   genres: is down, so it didn't take the command
        0 > wait 3
        2   performers: sweep finished, and repaired 0 stray and 0 missing
        3 > backlog
        3   east: owes genres -> Night Ferry (1@east)
        3 > settle
       11   genres: caught up with Night Ferry (1@east), and repaired 0 stray and 1 missing
       11     missing mystery / Night Ferry, since 1@east won
       12 > check
       12   every region has the winning records
       12   performers: equals a rebuilt index
       12   genres: equals a rebuilt index
    """)
}

test "a sweep ends the debt of a region whose own write lost" with scenarios {
  expect_transcript("""
    regions east west
        0 > catchup on
        0 > cut east west
        0 > edit east Night Ferry | Ada Voss | mystery
        0   east: saved Night Ferry (1@east)
        0 > edit west Night Ferry | Ben Okoro | mystery
        0   west: saved Night Ferry (1@west)
        0 > sweep
        0 > wait 3
        2   performers: sweep finished, and repaired 1 stray and 0 missing
        2     stray Ada Voss / Night Ferry, since 1@west won
        2   genres: sweep finished, and repaired 0 stray and 0 missing
        3 > backlog
        3   nothing is owed
        3 > settle
       22 > check
       22   every region has the winning records
       22   performers: equals a rebuilt index
       22   genres: equals a rebuilt index
    """)
}

test "a sweep ends the debt of a region whose write is replaced as it begins" with scenarios {
  expect_transcript("""
    regions east west
        0 > catchup on
        0 > edit east Night Ferry | Ada Voss | mystery
        0   east: saved Night Ferry (1@east)
        0 > wait 10
       10 > sweep
       10 > edit west Night Ferry | Ben Okoro | mystery
       10   west: saved Night Ferry (2@west)
       10 > wait 3
       12   performers: sweep finished, and repaired 0 stray and 0 missing
       12   genres: sweep finished, and repaired 0 stray and 0 missing
       13 > backlog
       13   nothing is owed
    """)
}

test "a sweep ends the debt of a region whose write loses during it" with scenarios {
  expect_transcript("""
    regions east west
        0 > catchup on
        0 > cut east west
        0 > edit east Night Ferry | Ada Voss | mystery
        0   east: saved Night Ferry (1@east)
        0 > edit west Night Ferry | Ben Okoro | mystery
        0   west: saved Night Ferry (1@west)
        0 > hold performers west
        0 > sweep
        0 > wait 9
        2   genres: sweep finished, and repaired 0 stray and 0 missing
        9 > heal east west
        9 > wait 3
       11   performers: caught up with Night Ferry (1@west), and repaired 1 stray and 0 missing
       11     stray Ada Voss / Night Ferry, since 1@west won
       12 > heal performers west
       12 > wait 3
       14   performers: sweep finished, and repaired 0 stray and 0 missing
       15 > backlog
       15   nothing is owed
       15 > settle (unasked)
    """)
}

test "a sweep ends a debt whose confirmation was lost during it" with scenarios {
  expect_transcript("""
    regions east west
        0 > catchup on
        0 > edit east Night Ferry | Ada Voss | mystery
        0   east: saved Night Ferry (1@east)
        0 > hold performers west
        0 > sweep
        0 > wait 3
        2   genres: sweep finished, and repaired 0 stray and 0 missing
        3 > hold performers east
        3 > wait 9
       12 > cut performers east
       12 > heal performers east
       12 > heal performers west
       12 > wait 2
       14   performers: sweep finished, and repaired 0 stray and 0 missing
       14 > backlog
       14   east: owes performers -> Night Ferry (1@east)
       14 > wait 1
       15 > backlog
       15   nothing is owed
    """)
}

test "a sweep's news can be held, and counts with catch-up off" with scenarios {
  expect_transcript("""
    regions east
        0 > catchup on
        0 > edit east Night Ferry | Ada Voss | mystery
        0   east: saved Night Ferry (1@east)
        0 > catchup off
        0 > sweep
        0 > wait 1
        1 > hold performers east
        1 > wait 4
        2   performers: sweep finished, and repaired 0 stray and 0 missing
        2   genres: sweep finished, and repaired 0 stray and 0 missing
        5 > backlog
        5   east: owes performers -> Night Ferry (1@east)
        5 > heal performers east
        5 > settle
        6 > backlog
        6   nothing is owed
    """)
}

test "a region that's cut off or down misses a sweep's news, and pays as usual" with scenarios {
  expect_transcript("""
    regions east west
        0 > catchup on
        0 > edit east Night Ferry | Ada Voss | mystery
        0   east: saved Night Ferry (1@east)
        0 > delete west Orbit Nine
        0   west: saved Orbit Nine (1@west)
        0 > sweep
        0 > wait 2
        2   performers: sweep finished, and repaired 0 stray and 0 missing
        2   genres: sweep finished, and repaired 0 stray and 0 missing
        2 > cut east performers
        2 > crash west
        2   west: crashed
        2 > wait 1
        3 > heal east performers
        3 > restart west
        3 > wait 5
        8 > backlog
        8   east: owes performers -> Night Ferry (1@east)
        8   west: owes performers -> Orbit Nine (1@west)
        8   west: owes genres -> Orbit Nine (1@west)
        8 > settle
       12 > backlog
       12   nothing is owed
    """)
}
