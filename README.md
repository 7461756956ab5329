# cast-indexes
A television network's show pages can be edited in any region, while its two indexes, by performer
and by genre, live on nodes of their own. This program simulates those nodes on a network that
loses, repeats and delays messages. You give it a script of edits, lookups and faults, and it prints
what each lookup finds and how the indexes get repaired.

A **record** is a show's page as one edit saved it. An **entry** is an index's listing of one show
under one name, which is a performer or a genre. An entry is a **stray** if the show's record lacks
that name. A **sweep** reads every region's records, removes the strays and adds the entries that
are missing. Time passes in **ticks**, and a message takes at least one.

## An example
This script is examples/crash.txt:

```
# A crash separates a record from its index updates. A lookup and a sweep make up for it.
regions east west
edit east Orbit Nine | Ada Voss | comedy
settle
crashing edit east Orbit Nine | Cy Marlow | mystery
settle
lookup west performer Ada Voss
settle
sweep
settle
lookup west performer Cy Marlow
settle
check
```

These commands build the program and play the script:

```
stet build -o out/cast-indexes
out/cast-indexes run examples/crash.txt
```

This is all that it prints. Each line begins with its tick, and `>` marks a line of the script.

```
    0 > edit east Orbit Nine | Ada Voss | comedy
    0   east: saved Orbit Nine (1@east)
    0 > settle
    2 > crashing edit east Orbit Nine | Cy Marlow | mystery
    2   east: saved Orbit Nine (2@east)
    2   east: crashed
    2 > settle
   12 > lookup west performer Ada Voss
   12 > settle
   14   west: performer Ada Voss -> no shows
   14     left out Orbit Nine (2@east), which doesn't match
   15   performers: cleared stray Ada Voss / Orbit Nine, found by a lookup
   15 > sweep
   15 > settle
   17   performers: sweep finished, and repaired 0 stray and 1 missing
   17     missing Cy Marlow / Orbit Nine, since 2@east won
   17   genres: sweep finished, and repaired 1 stray and 1 missing
   17     missing mystery / Orbit Nine, since 2@east won
   17     stray comedy / Orbit Nine, since 2@east won
   17 > lookup west performer Cy Marlow
   17 > settle
   19   west: performer Cy Marlow -> Orbit Nine (2@east)
   19 > check
   19   every region has the winning records
   19   performers: equals a rebuilt index
   19   genres: equals a rebuilt index
```

East crashes before it can tell the indexes about its second edit. The first lookup checks the
index's answer against the record, so it leaves the show out and has that stray cleared. The sweep
then repairs the rest.

`2@east` is a **version**: the show's second edit, made in east. Of two records of one show, the one
with more edits **wins** as a whole, and a tie goes to the region that's listed later.

## Running it
`run` plays a script from a file or standard input, and its `--seed` decides the network's faults.
There are five short scripts in examples/. `generate` makes up a longer one:

```
out/cast-indexes generate --seed 7 --steps 200 | out/cast-indexes run --seed 7
```

It also takes `--regions`, `--shows` and `--catchup`, which makes `catchup on` its second line.

The program exits with 1 for a mistake in the script, with 2 for a wrong option or an unreadable
file, and with 3 if its output couldn't all be written.

## Scripts
A **node** is a region, `performers` or `genres`, and a **link** is one direction between two nodes.
Only `wait` and `settle` take time, and a script that leaves work under way is followed by a
`settle`.

| Line | What it does |
|-|-|
| `regions NAME...` | Names the regions. It comes first. |
| `edit REGION SHOW \| PERFORMER, ... \| GENRE, ...` | Replaces a show's page. Either list may be empty. |
| `delete REGION SHOW` | Empties a show's page. |
| `crashing edit ...`, `crashing delete ...` | The same, but the region crashes between saving and sending. |
| `lookup REGION performer NAME`, `lookup REGION genre NAME` | Begins a lookup. |
| `sweep` | Begins a repair sweep on both index nodes. |
| `catchup on`, `catchup off` | Turns catching up (see below) on or off in every region, up or down. It starts off, and turning it off cancels nothing that's owed. |
| `backlog` | Prints the shows that each region, up or down, owes each index. |
| `crash NODE`, `restart NODE` | Takes a node down, and brings it back with what it had saved. |
| `cut NODE NODE` | Loses the messages on both links between two nodes. |
| `hold FROM TO` | Keeps the messages on one link waiting, one copy of each, however many and for however long. |
| `heal NODE NODE` | Ends a cut or a hold on both links. |
| `network loss 20 repeats 10 delay 5` | Sets the percentages of messages lost and repeated (0 to 99), and the longest delay (1 to 1000 ticks). They start as 0, 0 and 1. |
| `wait TICKS` | Lets up to 1000000 ticks pass. |
| `settle` | Restarts every node, heals every link and runs until nothing is left to do or owed. |
| `check` | Compares each region with the winning records, and each index with a rebuilt one. |

A line that begins with `#` is a comment. **A comment needs a line of its own:** on any other line,
a `#` that stands as a word by itself is a mistake, so you can't write a name such as
`Apartment # 9`. Any other `#` is part of a name, as in `Apartment #9` or `C#`.

**A performer or a genre can't hold `,` or `|`.** In an edit, a comma separates names, so
`Sammy Davis, Jr.` is saved as two performers, with no warning. Write him as `Sammy Davis Jr.`. A
lookup of a name with either character is a mistake. A title may hold a comma.

## Catching up
An index is told about an edit once, and that message may be lost. After `catchup on`, a region that
saves an edit also **owes** the show to both indexes, which is a **debt** to each. It sends them its
present record every tenth tick until each confirms it, and they repair that one show without
waiting for any other region. Meanwhile the region's own lookups add the matching shows that it
owes, though another region's can still miss them. To see this, run examples/catch-up.txt.

**A sweep pays debts too.** In the tick that an index finishes one, it sends one message, the
sweep's **news**, to each region that owed it any show when the sweep read that show there. The
region then stops owing that index each show that was swept at the version that it has, or a newer
one. So at `delay 1`, a sweep that finishes at tick 2 shows in `backlog` at tick 3. A region that
has paid meanwhile gets the news too, and a `settle` may take one trip longer for it. No other
region is told, so one whose debts all came later pays as usual. So does one that misses the news,
which isn't sent again.

**A sweep is still needed** for any show whose winning edit was saved with catch-up off, since
turning it on adds no debts for earlier edits. Such a show may not have the entries of a rebuilt
index, even if an edit that it beat was saved with catch-up on.

## Limits
- **Broad lookups on a slow network take much memory.** 250 at once, each of which finds 5,000
  shows, take 1.8 GB at `delay 1000`, and 0.1 GB at `delay 1`.
- **Waiting is slow while an index's confirmations are held.** 100,000 ticks take about 7 seconds,
  with 64 owed shows of 50 performers each.

## How it works
- **Regions** (src/region.stet) each keep every record. One saves an edit, sends it to the others
  until they confirm it, and sends each index its updates once. If an edit from elsewhere replaces
  its write, it sends a **cleanup** for each entry that only that write had. The line that's printed
  says "left by a write that 2@west replaced" whether or not the two edits were concurrent, since a
  region can't always tell.
- **Index entries** (src/index.stet) carry their record's version, and only a newer update changes
  one. A cleanup leaves a **tombstone**, which keeps an older update from bringing the entry back.
- **A lookup** (src/lookups.stet, src/answer.stet) gets a **hit** for each entry under its name, and
  checks it against the region's record. If the hit is newer than that record, it first fetches the
  record from the edit's author. It has strays cleared, but it can't see that an entry is missing,
  unless its own region owes that show.
- **A sweep** (src/sweep.stet, src/repair.stet) reads every region in batches, picks the winners and
  repairs the index, leaving what newer edits have put there. One version per show then replaces the
  tombstones.
- **Debts** (src/debts.stet) are saved with the records, so they survive a crash. The index repairs
  each owed show with the same code as a sweep.

## What's proved
`stet prove --thorough` checks the proofs, which start at src/rules.stet. They hold for any commands
and any number of regions, whatever the network loses, repeats, delays or reorders.

**The three rules of SPEC.md are proved.**
1. A lookup returns a show only if the record that it checked really matches. That record was really
   saved, though it needn't be the latest.
2. A late cleanup never removes a newer valid entry. Whatever the cause, an index only stops listing
   a show under a name if a newer edit lacks that name.
3. After changes arrive and a sweep finishes, each index equals exactly one rebuilt from the winning
   records. That holds after `settle`, `sweep` and `settle`, from any state. If edits go on, it
   holds for each show whose winning record was saved before the sweep was asked for.

**So are these.**
- A region that's up saves an edit as it was given, at a version of its own. It makes an update for
  each name that the page has or had, and if the write loses, a cleanup for each that only it had.
- When a `settle` ends, every region has the winning record of every show, and nothing else.
- A cleared entry only comes back by a newer edit that has the name.
- A lookup's answer accounts for each hit once, and has no show twice.
- A repair lists exactly the entries that came or went, once each.
- When a `settle` ends, a show whose winning edit was saved with catch-up on has exactly that
  record's entries in both indexes, with no sweep.
- If a region gave a show a name with catch-up on, and no newer edit lacks that name, its later
  lookups, when answered, return the show or name it as unchecked. This takes it that a lookup
  remembers what was owed when it began, and uses the hits that were sent for it.
- A debt only ends once its own index has been repaired from the record that was owed, or from a
  newer one.
- A sweep that finishes sends its news to exactly the regions where it read a debt.
- A held message waits until its own link is cut or healed, or until a `settle`. A `heal` puts it on
  its way again.

**The proofs have limits.** They don't say that anything finishes, so nodes that never got a message
would keep these rules. They cover the steps that don't panic: positions in lists, counters that
could overflow, and that a region has each record that it's asked for are checked at run time. There
is no real disk, so a crash comes between two steps, or between saving an edit and sending it.

## What's only tested
`stet test --thorough --scripts` runs the tests. They check these things, which aren't proved:
- A `settle` ends and a sweep finishes. On a network that's only slow, every lookup is answered and
  checks all its hits.
- Versions are ordered by their edits, and then by region. The proofs take that order as given.
- A lookup asks the right index for the right name, remembers what was owed when it began, uses the
  hits that were sent for it, fetches the records that it lacks, gives up when it should and has its
  strays cleared.
- A lookup takes about the same memory and time however many shows once had its name, if its region
  and its index have heard that they lost it.
- The updates and cleanups that a region makes are put on the network. Each edit gets to a region
  that its author's messages reach, however many stay unconfirmed.
- An edit adds no debt while catch-up is off. A region sends what it owes every tenth tick, no show
  misses its turn, and 100,000 edits catch up in seconds.
- A sweep's news is sent to a region only once, and clears the backlog when it arrives.
- A `hold` blocks its link, a `settle` heals it, what was held then arrives, and a longer wait
  behind it takes no more memory. Faults happen as asked, each on its own link.
- Scripts are read and made up correctly, `check` and `backlog` tell the truth, and each answer,
  clearing and repair is printed in the right words.

src/workload.tests plays generated days of edits, crashes and network faults, and checks the nodes
against a plain list of all edits as the ticks pass. Its faults go up to the worst that a script may
ask for, though `generate` keeps to milder ones. src/end_to_end/ has whole transcripts, sorted by
subject, and the scripts in test/ play large inputs through the built program.
