// Edits that go to the other regions, and the writes that they replace there.
import server/scenarios
import /src/main { expect_transcript, many_edits }

test "a delete reaches another region from behind 64 unconfirmed edits" with scenarios {
  edits = many_edits(64, tick: 2, number => "S{number} | P{number} | drama")
  expect_transcript("""
    regions east west
        0 > edit east Night Ferry | Ada Voss | mystery
        0   east: saved Night Ferry (1@east)
        0 > settle
        2 > hold west east
    {edits}
        2 > crashing delete east Night Ferry
        2   east: saved Night Ferry (2@east)
        2   east: crashed
        2 > restart east
        2 > wait 100
      102 > lookup west performer Ada Voss
      102 > wait 2
      104   west: performer Ada Voss -> no shows
      104     left out Night Ferry (2@east), which doesn't match
      104 > settle
      105   performers: cleared stray Ada Voss / Night Ferry, found by a lookup
    """)
}

test "three batches of lost edits all arrive, though none is confirmed" with scenarios {
  edits = many_edits(130, tick: 0, number => "S{number} | P{number} | drama")
  expect_transcript("""
    regions east west
        0 > cut east west
    {edits}
        0 > wait 2
        2 > heal east west
        2 > hold west east
        2 > wait 100
      102 > check
      102   every region has the winning records
      102   performers: equals a rebuilt index
      102   genres: equals a rebuilt index
      102 > settle
    """)
}

test "a later edit from another region isn't called a conflict" with scenarios {
  expect_transcript("""
    regions east west
        0 > edit east Night Ferry | Ada Voss | mystery
        0   east: saved Night Ferry (1@east)
        0 > settle
        2 > cut west performers
        2 > edit west Night Ferry | Ben Okoro | mystery
        2   west: saved Night Ferry (2@west)
        2 > wait 5
        4   performers: cleared stray Ada Voss / Night Ferry, left by a write that 2@west replaced
    """)
}

test "a concurrent edit is reported in the same words as a later one" with scenarios {
  expect_transcript("""
    regions east west
        0 > edit east Harbor Lights | Ada Voss | drama
        0   east: saved Harbor Lights (1@east)
        0 > edit west Harbor Lights | Ben Okoro | drama
        0   west: saved Harbor Lights (1@west)
        0 > wait 5
        2   performers: cleared stray Ada Voss / Harbor Lights, left by a write that 1@west replaced
        5 > lookup east performer Ben Okoro
        5 > wait 5
        7   east: performer Ben Okoro -> Harbor Lights (1@west)
       10 > settle (unasked)
    """)
}

test "a late cleanup leaves a newer entry, and a sweep drops the tombstones" with scenarios {
  expect_transcript("""
    regions east west
        0 > edit east Night Ferry | Ada Voss | mystery
        0   east: saved Night Ferry (1@east)
        0 > settle
        2 > hold west performers
        2 > edit west Night Ferry | Ben Okoro | mystery
        2   west: saved Night Ferry (2@west)
        2 > wait 5
        4   performers: cleared stray Ada Voss / Night Ferry, left by a write that 2@west replaced
        7 > edit east Night Ferry | Ada Voss | mystery
        7   east: saved Night Ferry (3@east)
        7 > wait 5
       12 > heal west performers
       12 > wait 2
       13   performers: kept Ada Voss / Night Ferry (3@east), despite a late cleanup from 2@west
       14 > lookup west performer Ada Voss
       14 > lookup west performer Ben Okoro
       14 > wait 2
       16   west: performer Ada Voss -> Night Ferry (3@east)
       16   west: performer Ben Okoro -> no shows
       16 > check
       16   every region has the winning records
       16   performers: lists the right shows, but has old versions or tombstones
       16   genres: equals a rebuilt index
       16 > sweep
       16 > settle
       18   performers: sweep finished, and repaired 0 stray and 0 missing
       18   genres: sweep finished, and repaired 0 stray and 0 missing
       18 > check
       18   every region has the winning records
       18   performers: equals a rebuilt index
       18   genres: equals a rebuilt index
    """)
}
