    0 > cut east west
    0 > edit east Harbor Lights | Ada Voss | drama
    0   east: saved Harbor Lights (1@east)
    0 > edit west Harbor Lights | Ben Okoro | drama
    0   west: saved Harbor Lights (1@west)
    0 > wait 5
    5 > check
    5   east: lacks some winning records
    5   performers: has 1 stray and 0 missing
    5     stray Ada Voss / Harbor Lights, since 1@west won
    5   genres: equals a rebuilt index
    5 > settle
   12   performers: cleared stray Ada Voss / Harbor Lights, left by a write that 1@west replaced
   22 > lookup east performer Ada Voss
   22 > lookup east performer Ben Okoro
   22 > settle
   24   east: performer Ada Voss -> no shows
   24   east: performer Ben Okoro -> Harbor Lights (1@west)
