# With catch-up on, an index is mended without a sweep, and an editor finds their edit meanwhile.
regions east west
catchup on
edit east Orbit Nine | Ada Voss | comedy
settle
crashing edit east Orbit Nine | Cy Marlow | comedy
restart east
backlog
lookup east performer Cy Marlow
settle
backlog
check
