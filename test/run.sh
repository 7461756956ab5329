#!/bin/sh
# Runs the built program, $PROGRAM, on generated days with sweeps or with catch-up, then compares
# what some seeds print with a checksum, and then plays large scripts of up to 110,000 edits.
set -eu

expect_all_right() {
  tail -n 3 transcript | sed 's/^ *[0-9]* *//' > ending
  diff - ending <<END
every region has the winning records
performers: equals a rebuilt index
genres: equals a rebuilt index
END
}

# play_day REPAIR FAULTS SEED [OPTION...] plays a day that `generate` makes with those options. The
# day has to end with every node right.
# - REPAIR is `sweeps`, or else `catchup`, which turns catch-up on and takes every sweep out.
# - FAULTS is `mild` for the day's own, or else what each of its `network` lines is to say.
play_day() (
  repair=$1 faults=$2 seed=$3
  shift 3
  changes=
  if [ "$faults" != mild ]; then changes="s/^network .*/network $faults/;"; fi
  if [ "$repair" = catchup ]; then
    changes="$changes/^sweep\$/d"
    set -- --catchup "$@"
  fi
  "$PROGRAM" generate --seed "$seed" "$@" | sed "$changes" > day
  "$PROGRAM" run day --seed "$seed" > transcript
  expect_all_right
)

# Days that are repaired by sweeps.
for seed in $(seq 1 30); do play_day sweeps mild "$seed" --steps 2000; done
play_day sweeps mild 1 --regions 1 --shows 1
play_day sweeps mild 1 --regions 20 --steps 5000
play_day sweeps mild 1 --regions 5 --shows 2000 --steps 30000
grep -q ' stray .* won$' transcript
grep -q ' missing .* won$' transcript

# A seed repeats a run exactly.
"$PROGRAM" run --seed 1 < day | cmp - transcript

# Days that are repaired by catching up alone.
for seed in $(seq 1 30); do play_day catchup mild "$seed" --steps 2000; done
play_day catchup mild 1 --regions 5 --shows 2000 --steps 30000
test "$(grep -c '> sweep$' transcript)" = 0
grep -q ': caught up with ' transcript
grep -q "which the index didn't list$" transcript

# The worst networks that a script may ask for, with enough shows for several batches.
play_worst_day() {
  play_day "$1" "$2 delay 1000" 1 --shows 200 --steps 1000
  grep -q "> network $2 delay 1000" transcript
}

for loss in 0 99; do
  play_worst_day sweeps "loss $loss repeats 0"
  play_worst_day sweeps "loss $loss repeats 99"
  play_worst_day catchup "loss $loss repeats 99"
done

# With no catch-up, a sweep sends no news. Any such message would move the seed's faults, and change
# the sum of what these days print.
sum=$(for seed in $(seq 1 30); do
  "$PROGRAM" generate --seed "$seed" --steps 2000 | "$PROGRAM" run --seed "$seed"
done | cksum)
test "$sum" = '2006135727 4209007'

# Held links keep every update through the longest wait, while a full batch of edits is retried.
{
  printf 'regions east west\nhold east west\nhold east performers\n'
  seq 1 110000 | sed 's/.*/edit east Show & | Performer & |/'
  printf 'wait 1000000\nsettle\ncheck\n'
} | "$PROGRAM" run | tail -n 2 | grep -q 'performers: equals a rebuilt index'

# Neither catching up nor a lookup gets slower as the index and the backlog fill. Every update is
# lost, and each editor then looks for their edit. This takes a few seconds.
{
  printf 'regions east west\ncatchup on\ncut east performers\n'
  seq 1 100000 | sed 's/.*/edit east Show & | Performer & | drama/'
  printf 'heal east performers\n'
  seq 1 100000 | sed 's/.*/lookup east performer Performer &/'
  printf 'settle\ncheck\n'
} | timeout 60 "$PROGRAM" run > transcript
expect_all_right
test "$(grep -c '   added Show ' transcript)" = 100000
test "$(grep -c 'performers: caught up with ' transcript)" = 100000

# After an outage, the whole backlog is gone one tick after the sweep finishes.
{
  printf 'regions east west\ncatchup on\ncrash performers\n'
  seq 1 100000 | sed 's/.*/edit east Show & | Performer & | drama/'
  printf 'wait 1\nrestart performers\nsweep\nwait 3127\nbacklog\ncheck\n'
} | timeout 60 "$PROGRAM" run > transcript
expect_all_right
grep -q '^ 3127   performers: sweep finished' transcript
grep -q '^ 3128   nothing is owed$' transcript

# It's gone too if the index had confirmed it all during the sweep, and those messages were lost.
{
  printf 'regions east west\ncatchup on\ncrash performers\n'
  seq 1 20000 | sed 's/.*/edit east Show & | Performer & | drama/'
  printf 'wait 4000\ncrash west\nrestart performers\nsweep\nwait 630\n'
  printf 'hold performers east\nwait 3200\ncut performers east\nheal performers east\n'
  printf 'restart west\nwait 627\nbacklog\n'
} | timeout 60 "$PROGRAM" run > transcript
grep -q '^ 8456   performers: sweep finished' transcript
grep -q '^ 8457   nothing is owed$' transcript
