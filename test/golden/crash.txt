    0 > edit east Orbit Nine | Ada Voss | comedy
    0   east: saved Orbit Nine (1@east)
    0 > settle
    2 > crashing edit east Orbit Nine | Cy Marlow | mystery
    2   east: saved Orbit Nine (2@east)
    2   east: crashed
    2 > settle
   12 > lookup west performer Ada Voss
   12 > settle
   14   west: performer Ada Voss -> no shows
   14     left out Orbit Nine (2@east), which doesn't match
   15   performers: cleared stray Ada Voss / Orbit Nine, found by a lookup
   15 > sweep
   15 > settle
   17   performers: sweep finished, and repaired 0 stray and 1 missing
   17     missing Cy Marlow / Orbit Nine, since 2@east won
   17   genres: sweep finished, and repaired 1 stray and 1 missing
   17     missing mystery / Orbit Nine, since 2@east won
   17     stray comedy / Orbit Nine, since 2@east won
   17 > lookup west performer Cy Marlow
   17 > settle
   19   west: performer Cy Marlow -> Orbit Nine (2@east)
   19 > check
   19   every region has the winning records
   19   performers: equals a rebuilt index
   19   genres: equals a rebuilt index
