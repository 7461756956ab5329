#!/bin/sh
# Checks that 100,000 lookups of one drama take about as long if 100,000 other shows were once
# dramas as if they were mysteries. $PROGRAM is the built program.
set -eu

many() { seq 1 100000 | sed "s/.*/$1/"; }

# Each of these prints the part of a day in which shows lose the genre $1.
corrected() {
  many "edit east S& | P& | $1"
  many 'edit east S& | P& | comedy'
}

# Plays a day, and prints how many milliseconds of processor time that took.
time_day() {
  {
    printf 'regions east west\ncatchup %s\nedit east Night Ferry | Ada Voss | drama\n' "$1"
    "$2" "$3"
    many 'lookup east genre drama'
  } > day
  ("$PROGRAM" run day > transcript; times) > spent
  test "$(grep -c 'east: genre drama -> Night Ferry (1@east)$' transcript)" = 100000
  awk -F '[ms ]+' 'NR == 2 { print int((($1 + $3) * 60 + $2 + $4) * 1000) }' spent
}

compare() {
  mystery=$(time_day "$1" "$2" mystery)
  drama=$(time_day "$1" "$2" drama)
  echo "catchup $1, $2: $drama ms for dramas, and $mystery ms for mysteries"
  test "$drama" -le $((2 * mystery + 500))
}

compare off corrected
