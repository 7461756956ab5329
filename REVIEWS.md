# Reviews

## 2027-01-07, at 206ebd3
**Tried,** all through the built program:
- 6,000 random scripts with every kind of fault, and with catch-up on, off and switched. A separate
  model checked their transcripts for rules 1, 3, 5, 7, 8 and 9 of NOTES.md, and none broke one.
- By hand, sweeps that overlap catching up, losing writes, crashes, and held or lost confirmations.
- Odd spaces and control characters, names that look like commands or versions, an empty script, a
  transcript as a script, extreme options, unreadable files and a full disk.
- 100,000 shows (in conflict, and at `delay 1000`), a page of 200,000 performers, 3,000 regions, 99%
  loss, and the longest wait behind a hold. The slowest run that was timed took 23 s.

### Bug: a sweep doesn't end the debt of a region whose write loses during it
    regions east west
    catchup on
    cut east west
    edit east Night Ferry | Ada Voss | mystery
    edit west Night Ferry | Ben Okoro | mystery
    hold performers west
    sweep
    wait 9
    heal east west
    wait 3
    heal performers west
    wait 3
    backlog

**The right answer** is `15 nothing is owed`. The sweep of `performers` finishes at tick 14, having
found 1@west. TICKET.md says that it then tells the regions that owe it, "also for a region whose own
write lost". The open question in NOTES.md doesn't cover this: both edits came before the sweep, east
has owed the show since tick 0 ("a debt is for a show"), and no confirmation was lost.

**The program** prints `15 east: owes performers -> Night Ferry (1@west)`. The index itself is right,
and east pays at its next retry.

It also happens with no fault at all. Here both sweeps find 2@west and finish at tick 12. At tick 13
west owes nothing, but east still owes both indexes 2@west, until tick 22. With `wait 5` in place of
`wait 10`, nothing is owed.

    regions east west
    catchup on
    edit east Night Ferry | Ada Voss | mystery
    wait 10
    sweep
    edit west Night Ferry | Ben Okoro | mystery
    wait 3
    backlog

### For the owner to decide
1. **Lost confirmations can leave most of a backlog after a sweep.** This is the open question in
   NOTES.md, and it can bring back the ticket's complaint. Below, the sweep finishes at tick 8456
   with every node up and every link open. At 8470 `backlog` still lists 11,872 shows, which take
   until 10322 to pay. With `loss 5` in place of the hold and the cut, nothing was left in three runs
   when I looked some 700 ticks after the sweep.

       { printf 'regions east west\ncatchup on\ncrash performers\n'
         seq 20000 | sed 's/.*/edit east S& | P& | drama/'
         printf 'wait 4000\ncrash west\nrestart performers\nsweep\nwait 630\n'
         printf 'hold performers east\nwait 3200\ncut performers east\nheal performers east\n'
         printf 'restart west\nwait 640\nbacklog\nsettle\nbacklog\n'; } | tmp/main run

   The question's other half, news for a region that has paid meanwhile, also happens. It made a
   `settle` one tick longer at `delay 1`, though nothing was owed when the sweep finished.
2. **Many broad lookups on a slow network take gigabytes.** Give 5,000 shows the genre `drama` in one
   region, `settle`, set `network loss 0 repeats 0 delay 1000`, and begin 1,000 lookups of `drama` at
   once. That takes 7.2 GB and 8 s, against 0.4 GB at `delay 1`. Half as many lookups took half the
   memory. No document sets a limit, and I didn't run the machine out of memory.
3. **A region that's cut off returns out-of-date shows without a warning,** as NOTES.md allows. With
   west cut from east and from `performers`, east still returned a show 500 ticks after west had
   deleted it.
4. **A comma splits a name without a warning.** NOTES.md says that a name can't hold one, but
   `edit east A | Sammy Davis, Jr. | drama` saves two performers, and a lookup of `Sammy Davis, Jr.`
   is accepted and says `no shows`.

## 2027-01-07, second review, at 354fc8c
The code hasn't changed since the review above, so its findings stand.

**Tried,** all through the built program:
- 3,000 random scripts with `check` and `backlog` after every command and tick. I compared the
  printed repairs with how the indexes changed, and checked when lookups give up, what a node that's
  down refuses, and when debts come and go. Nothing was wrong. Without those two lines, the release
  build printed the same. The 1,000 without catch-up printed what they did at b141258 (rule 12).
- Two large things at once: tombstones or a backlog with many lookups, large casts with long waits or
  loss, 100,000 edits of one show, many sweeps, and doubtful hits from 49 regions.
- More than 64 shows waiting behind a fault in one direction, for an index and for a region.
- Scripts that are cut short, doubled, in UTF-16, with other line endings, reached by a link or a
  pipe, or appended to by their own run. Closed input and output, and joiners and accents in names.

### Bug 1: lookups that find one show can fill the memory, if many owed shows once had that name
With catch-up on, 100,000 shows are saved as `drama` and then corrected to `comedy`, which leaves one
drama. There's no fault, and the delay is 1.

    { printf 'regions east west\ncatchup on\nedit east Night Ferry | Ada Voss | drama\n'
      seq 100000 | sed 's/.*/edit east S& | P& | drama/'
      seq 100000 | sed 's/.*/edit east S& | P& | comedy/'
      yes 'lookup east genre drama' | head -n 5000; } | tmp/main run > /dev/null

**The right answer** is `Night Ferry (1@east)` for each lookup, in about 0.4 GB. That's what it takes
with `mystery` in place of `drama` on the second line, even for 100,000 lookups, which then take
1.4 s. It takes 0.3 GB without `catchup on`. test/run.sh also begins 100,000 lookups at once, and
says that a lookup doesn't get slower as the backlog fills.

**The program** takes 1 MB more for each lookup that's under way: 1.3 GB for 1,000, and 5.3 GB for the
5,000 above. A like script with 100,000 lookups, and `genres` down, was killed at 23 GB, so **take care
with larger counts.** This isn't point 2 of the first review, where the answers were large and the
network slow.

### Bug 2: a region never resends an edit that's behind 64 unconfirmed ones
    { printf 'regions east west\nedit east Night Ferry | Ada Voss | mystery\nsettle\nhold west east\n'
      seq 64 | sed 's/.*/edit east S& | P& | drama/'
      printf 'crashing delete east Night Ferry\nrestart east\nwait 100000\n'
      printf 'lookup west performer Ada Voss\nwait 2\ncheck\n'; } | tmp/main run

**The right answer** is `no shows`, and `every region has the winning records`, as it is with `seq 63`.
Both regions are up, and everything that east sends reaches west. README.md says that a region sends
an edit "to the others until they confirm it", and NOTES.md that "nodes send unanswered requests again
every 10 ticks". The only limit of 64 that they give is for debts to an index, where "shows that stay
unconfirmed hold up no others".

**The program** prints `100004 west: performer Ada Voss -> Night Ferry (1@east)`, with no warning,
and `west: lacks some winning records`. The delete only arrives once the hold ends, so rule 5 holds.

It needs no blocked link. Without the hold, and with the 64 shows edited again at every tick, west
still returned the deleted show after 2,000 ticks. With 63 it didn't.

### For the owner to decide
1. **The longest wait can take minutes when confirmations are held.** After `catchup on` and
   `hold performers east`, edit 64 shows in east and `wait 1000000`. That takes 55 s with 50 performers
   each and 161 s with 150, though nothing changes after the first ticks. With `hold east performers`
   in its place, the 50 take 0.4 s.
2. **A hold only replaces half of a cut.** After `cut east performers` and `hold east performers`,
   what `performers` sends east is still lost. NOTES.md says that a hold "replaces the one before it on
   that link", and doesn't say whether a link is one direction or both.
3. **A comment at the end of a line becomes data without a warning.** README.md only promises comments
   on lines of their own. `edit east A | Ada | drama # first` saves the genre `drama # first`, so a
   lookup of `drama` says `no shows`. `regions east west # two regions` is accepted too, with its last
   three words as regions.
