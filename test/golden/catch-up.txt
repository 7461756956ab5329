    0 > catchup on
    0 > edit east Orbit Nine | Ada Voss | comedy
    0   east: saved Orbit Nine (1@east)
    0 > settle
   12 > crashing edit east Orbit Nine | Cy Marlow | comedy
   12   east: saved Orbit Nine (2@east)
   12   east: crashed
   12 > restart east
   12 > backlog
   12   east: owes performers -> Orbit Nine (2@east)
   12   east: owes genres -> Orbit Nine (2@east)
   12 > lookup east performer Cy Marlow
   12 > settle
   14   east: performer Cy Marlow -> Orbit Nine (2@east)
   14     added Orbit Nine (2@east), which the index didn't list
   21   performers: caught up with Orbit Nine (2@east), and repaired 1 stray and 1 missing
   21     missing Cy Marlow / Orbit Nine, since 2@east won
   21     stray Ada Voss / Orbit Nine, since 2@east won
   22 > backlog
   22   nothing is owed
   22 > check
   22   every region has the winning records
   22   performers: equals a rebuilt index
   22   genres: equals a rebuilt index
