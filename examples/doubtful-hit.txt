# The index knows of an edit that west hasn't seen, so west has to check with its author.
regions east west
cut east west
edit east The Long Table | Dina Reyes | drama
lookup west genre drama
wait 250
heal east west
lookup west genre drama
wait 5
