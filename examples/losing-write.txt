# Two regions cast one show at once. The loser clears its entry when it hears that it lost.
regions east west
cut east west
edit east Harbor Lights | Ada Voss | drama
edit west Harbor Lights | Ben Okoro | drama
wait 5
check
settle
lookup east performer Ada Voss
lookup east performer Ben Okoro
