regions east west north south region5
catchup on
network loss 8 repeats 2 delay 7
sweep
crashing edit region5 The Long Table | Dina Reyes, Cy Marlow | drama
lookup region5 performer Ada Voss
edit west Orbit Nine 2 | Ben Okoro, Faye Chen | drama, comedy
heal north south
wait 4
edit west Harbor Lights | Cy Marlow, Eli Strand | science fiction, mystery
restart east
heal region5 genres
restart north
heal west north
restart north
heal south east
lookup north performer Dina Reyes
hold region5 north
wait 10
restart east
lookup north performer Ben Okoro
lookup south performer Faye Chen
edit east Harbor Lights | Ada Voss, Cy Marlow | comedy, science fiction
lookup region5 genre science fiction
heal south north
heal region5 west
heal east region5
lookup south genre mystery
settle
check
sweep
settle
check
