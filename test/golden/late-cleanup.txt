    0 > edit east Night Ferry | Ada Voss | mystery
    0   east: saved Night Ferry (1@east)
    0 > settle
    2 > hold west performers
    2 > edit west Night Ferry | Ben Okoro | mystery
    2   west: saved Night Ferry (2@west)
    2 > wait 5
    4   performers: cleared stray Ada Voss / Night Ferry, left by a write that 2@west replaced
    7 > edit east Night Ferry | Ada Voss | mystery
    7   east: saved Night Ferry (3@east)
    7 > wait 5
   12 > heal west performers
   12 > wait 5
   13   performers: kept Ada Voss / Night Ferry (3@east), despite a late cleanup from 2@west
   17 > lookup west performer Ada Voss
   17 > settle
   19   west: performer Ada Voss -> Night Ferry (3@east)
