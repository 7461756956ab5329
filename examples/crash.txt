# A crash separates a record from its index updates. A lookup and a sweep make up for it.
regions east west
edit east Orbit Nine | Ada Voss | comedy
settle
crashing edit east Orbit Nine | Cy Marlow | mystery
settle
lookup west performer Ada Voss
settle
sweep
settle
lookup west performer Cy Marlow
settle
check
