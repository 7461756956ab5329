# Ada is written out and then back in. The first edit's cleanup arrives after the second edit.
regions east west
edit east Night Ferry | Ada Voss | mystery
settle
hold west performers
edit west Night Ferry | Ben Okoro | mystery
wait 5
edit east Night Ferry | Ada Voss | mystery
wait 5
heal west performers
wait 5
lookup west performer Ada Voss
