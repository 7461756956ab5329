// What a lookup returns, and when it gives up.
import server/scenarios
import /src/main { expect_transcript }

test "a lookup keeps its allowance when the network speeds up" with scenarios {
  expect_transcript("""
    regions east west
        0 > edit east Orbit Nine | Ada Voss | comedy
        0   east: saved Orbit Nine (1@east)
        0 > settle
        2 > hold west performers
        2 > network loss 0 repeats 0 delay 500
        2 > lookup west performer Ada Voss
        2 > network loss 0 repeats 0 delay 1
        2 > wait 1000
     1002 > heal west performers
     1002 > wait 5
     1004   west: performer Ada Voss -> Orbit Nine (1@east)
    """)
}

test "each lookup gives up by the delay that it began with" with scenarios {
  expect_transcript("""
    regions east
        0 > cut east performers
        0 > network loss 0 repeats 0 delay 52
        0 > lookup east performer Ada Voss
        0 > wait 2
        2 > lookup east performer Ben Okoro
        2 > network loss 0 repeats 0 delay 500
        2 > lookup east performer Cy Marlow
        2 > network loss 0 repeats 0 delay 1
        2 > wait 18
       20 > lookup east performer Dina Reyes
       20 > network loss 0 repeats 0 delay 1000
       20 > wait 2100
      210   east: performer Ada Voss failed, as the index didn't answer
      220   east: performer Ben Okoro failed, as the index didn't answer
      230   east: performer Dina Reyes failed, as the index didn't answer
     2010   east: performer Cy Marlow failed, as the index didn't answer
    """)
}

test "a hit is left unchecked only once the lookup's allowance is over" with scenarios {
  expect_transcript("""
    regions east west
        0 > cut east west
        0 > edit east The Long Table | Dina Reyes | drama
        0   east: saved The Long Table (1@east)
        0 > wait 5
        5 > network loss 0 repeats 0 delay 100
        5 > lookup west genre drama
        5 > wait 500
      410   west: genre drama -> no shows
      410     left out The Long Table (1@east), which couldn't be checked
      505 > settle (unasked)
    """)
}

test "a region finds its own edit before the index has it" with scenarios {
  expect_transcript("""
    regions east west
        0 > edit east Harbor Lights | Ada Voss | drama
        0   east: saved Harbor Lights (1@east)
        0 > catchup on
        0 > edit east Orbit Nine | Ada Voss | comedy
        0   east: saved Orbit Nine (1@east)
        0 > wait 1
        1 > catchup off
        1 > cut east performers
        1 > edit east Harbor Lights | | drama
        1   east: saved Harbor Lights (2@east)
        1 > catchup on
        1 > edit east Night Ferry | Ada Voss | mystery
        1   east: saved Night Ferry (1@east)
        1 > heal east performers
        1 > lookup east performer Ada Voss
        1 > wait 2
        3   east: performer Ada Voss -> Night Ferry (1@east), Orbit Nine (1@east)
        3     added Night Ferry (1@east), which the index didn't list
        3     left out Harbor Lights (2@east), which doesn't match
        3 > lookup west performer Ada Voss
        3 > wait 2
        4   performers: cleared stray Ada Voss / Harbor Lights, found by a lookup
        5   west: performer Ada Voss -> Orbit Nine (1@east)
        5 > settle (unasked)
       11   performers: caught up with Night Ferry (1@east), and repaired 0 stray and 1 missing
       11     missing Ada Voss / Night Ferry, since 1@east won
    """)
}

test "added shows are sorted by title, even when the lookup gives up on a hit" with scenarios {
  expect_transcript("""
    regions east west
        0 > cut east west
        0 > edit west Harbor Lights | | drama
        0   west: saved Harbor Lights (1@west)
        0 > catchup on
        0 > cut east genres
        0 > edit east Orbit ! | | drama
        0   east: saved Orbit ! (1@east)
        0 > edit east Orbit | | drama
        0   east: saved Orbit (1@east)
        0 > heal east genres
        0 > lookup east genre drama
        0 > wait 210
       11   genres: caught up with Orbit ! (1@east), and repaired 0 stray and 1 missing
       11     missing drama / Orbit !, since 1@east won
       11   genres: caught up with Orbit (1@east), and repaired 0 stray and 1 missing
       11     missing drama / Orbit, since 1@east won
      210   east: genre drama -> Orbit (1@east), Orbit ! (1@east)
      210     added Orbit (1@east), which the index didn't list
      210     added Orbit ! (1@east), which the index didn't list
      210     left out Harbor Lights (1@west), which couldn't be checked
      210 > settle (unasked)
    """)
}

test "a lookup matches its own field's names exactly, and fetches what it lacks" with scenarios {
  expect_transcript("""
    regions east west
        0 > cut east west
        0 > edit east The Long Table | Dina Reyes, Dina Reyes | drama
        0   east: saved The Long Table (1@east)
        0 > edit east Harbor Lights | Dina Reyes | Drama
        0   east: saved Harbor Lights (1@east)
        0 > heal east west
        0 > lookup west genre drama
        0 > lookup west performer Dina Reyes
        0 > lookup west performer drama
        0 > wait 4
        2   west: performer drama -> no shows
        4   west: genre drama -> The Long Table (1@east)
        4   west: performer Dina Reyes -> Harbor Lights (1@east), The Long Table (1@east)
        4 > check
        4   every region has the winning records
        4   performers: equals a rebuilt index
        4   genres: equals a rebuilt index
        4 > settle (unasked)
    """)
}
