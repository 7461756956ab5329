# Reviews

## 2027-01-07, at 206ebd3
**Tried,** all through the built program:
- 6,000 random scripts with every kind of fault, and with catch-up on, off and switched. A separate
  model checked their transcripts for rules 1, 3, 5, 7, 8 and 9 of NOTES.md, and none broke one.
- By hand, sweeps that overlap catching up, losing writes, crashes, and held or lost confirmations.
- Odd spaces and control characters, names that look like commands or versions, an empty script, a
  transcript as a script, extreme options, unreadable files and a full disk.
- 100,000 shows (in conflict, and at `delay 1000`), a page of 200,000 performers, 3,000 regions, 99%
  loss, and the longest wait behind a hold. The slowest run that was timed took 23 s.

### Bug: a sweep doesn't end the debt of a region whose write loses during it
    regions east west
    catchup on
    cut east west
    edit east Night Ferry | Ada Voss | mystery
    edit west Night Ferry | Ben Okoro | mystery
    hold performers west
    sweep
    wait 9
    heal east west
    wait 3
    heal performers west
    wait 3
    backlog

**The right answer** is `15 nothing is owed`. The sweep of `performers` finishes at tick 14, having
found 1@west. TICKET.md says that it then tells the regions that owe it, "also for a region whose own
write lost". The open question in NOTES.md doesn't cover this: both edits came before the sweep, east
has owed the show since tick 0 ("a debt is for a show"), and no confirmation was lost.

**The program** prints `15 east: owes performers -> Night Ferry (1@west)`. The index itself is right,
and east pays at its next retry.

It also happens with no fault at all. Here both sweeps find 2@west and finish at tick 12. At tick 13
west owes nothing, but east still owes both indexes 2@west, until tick 22. With `wait 5` in place of
`wait 10`, nothing is owed.

    regions east west
    catchup on
    edit east Night Ferry | Ada Voss | mystery
    wait 10
    sweep
    edit west Night Ferry | Ben Okoro | mystery
    wait 3
    backlog

### For the owner to decide
1. **Lost confirmations can leave most of a backlog after a sweep.** This is the open question in
   NOTES.md, and it can bring back the ticket's complaint. Below, the sweep finishes at tick 8456
   with every node up and every link open. At 8470 `backlog` still lists 11,872 shows, which take
   until 10322 to pay. With `loss 5` in place of the hold and the cut, nothing was left in three runs
   when I looked some 700 ticks after the sweep.

       { printf 'regions east west\ncatchup on\ncrash performers\n'
         seq 20000 | sed 's/.*/edit east S& | P& | drama/'
         printf 'wait 4000\ncrash west\nrestart performers\nsweep\nwait 630\n'
         printf 'hold performers east\nwait 3200\ncut performers east\nheal performers east\n'
         printf 'restart west\nwait 640\nbacklog\nsettle\nbacklog\n'; } | tmp/main run

   The question's other half, news for a region that has paid meanwhile, also happens. It made a
   `settle` one tick longer at `delay 1`, though nothing was owed when the sweep finished.
2. **Many broad lookups on a slow network take gigabytes.** Give 5,000 shows the genre `drama` in one
   region, `settle`, set `network loss 0 repeats 0 delay 1000`, and begin 1,000 lookups of `drama` at
   once. That takes 7.2 GB and 8 s, against 0.4 GB at `delay 1`. Half as many lookups took half the
   memory. No document sets a limit, and I didn't run the machine out of memory.
3. **A region that's cut off returns out-of-date shows without a warning,** as NOTES.md allows. With
   west cut from east and from `performers`, east still returned a show 500 ticks after west had
   deleted it.
4. **A comma splits a name without a warning.** NOTES.md says that a name can't hold one, but
   `edit east A | Sammy Davis, Jr. | drama` saves two performers, and a lookup of `Sammy Davis, Jr.`
   is accepted and says `no shows`.
