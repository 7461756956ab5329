    0 > cut east west
    0 > edit east The Long Table | Dina Reyes | drama
    0   east: saved The Long Table (1@east)
    0 > lookup west genre drama
    0 > wait 250
  210   west: genre drama -> no shows
  210     left out The Long Table (1@east), which couldn't be checked
  250 > heal east west
  250 > lookup west genre drama
  250 > wait 5
  254   west: genre drama -> The Long Table (1@east)
  255 > settle
