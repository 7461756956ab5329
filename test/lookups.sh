#!/bin/sh
# Checks that 100,000 lookups of one drama take about as long if 100,000 other shows were once
# dramas as if they were mysteries. $PROGRAM is the built program.
set -eu

many() { seq 1 100000 | sed "s/.*/$1/"; }

lookup='lookup east genre drama'

# Each of these prints the lookups, and one way for the other shows to lose the genre $1.
corrected() {
  many "edit east S& | P& | $1"
  many 'edit east S& | P& | comedy'
  many "$lookup"
}

beaten_by_west() {
  many "edit east S& | P& | $1"
  many 'edit west S& | P& | comedy'
  echo 'wait 2'
  many "$lookup"
}

deleted_between_lookups() {
  many "edit east S& | P& | $1;delete east S&;$lookup" | tr ';' '\n'
}

# Plays a day, and prints how many milliseconds of processor time that took.
time_day() {
  {
    printf 'regions east west\ncatchup %s\nedit east Night Ferry | Ada Voss | drama\n' "$1"
    "$2" "$3"
  } > day
  ("$PROGRAM" run day > transcript; times) > spent
  test "$(grep -c 'east: genre drama -> Night Ferry (1@east)$' transcript)" = 100000
  awk -F '[ms ]+' 'NR == 2 { print int((($1 + $3) * 60 + $2 + $4) * 1000) }' spent
}

compare() {
  mystery=$(time_day "$1" "$2" mystery)
  drama=$(time_day "$1" "$2" drama)
  echo "catchup $1, $2: $drama ms for dramas, and $mystery ms for mysteries"
  test "$drama" -le $((2 * mystery + 500))
}

# Catch-up comes last, since a fault there may take 1 MB for each lookup.
for catchup in off on; do
  for way in corrected beaten_by_west deleted_between_lookups; do compare "$catchup" "$way"; done
done
