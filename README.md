# cast-indexes
A television network's show pages can be edited in any region, while the lookups by performer and by
genre live on nodes of their own. This program has the rules that those nodes follow, a simulated
network that loses, repeats and delays their messages, and a command that drives them. It prints
each lookup, and the stray or missing index entries that get repaired.

    stet release -o out/cast-indexes
    out/cast-indexes run examples/crash.txt
    out/cast-indexes generate --seed 7 --steps 200 | out/cast-indexes run --seed 7

`run` plays a script from a file or standard input, and its seed decides the network's faults.
`generate` makes up a script, and also takes `--regions`, `--shows` and `--catchup`, which makes
`catchup on` its second line. examples/ has five short ones. This is from crash.txt, where each line
begins with its tick, and `2@east` is a version: the show's second edit, made in east.

     2 > crashing edit east Orbit Nine | Cy Marlow | mystery
     2   east: saved Orbit Nine (2@east)
     2   east: crashed
     2 > settle
    12 > lookup west performer Ada Voss
    12 > settle
    14   west: performer Ada Voss -> no shows
    14     left out Orbit Nine (2@east), which doesn't match
    15   performers: cleared stray Ada Voss / Orbit Nine, found by a lookup
    15 > sweep
    15 > settle
    17   performers: sweep finished, and repaired 0 stray and 1 missing
    17     missing Cy Marlow / Orbit Nine, since 2@east won

When an edit from elsewhere replaces a region's own write, that region clears the entries that only
its write had. The line names the version that replaced it, and doesn't tell whether the two edits
were concurrent, since a region can't always tell a conflict from a later edit.

     4   performers: cleared stray Ada Voss / Night Ferry, left by a write that 2@west replaced

It exits with 1 for a mistake in the script, with 2 for a wrong option or an unreadable file, and
with 3 if its output couldn't all be written.

## Catching up
An index is told about an edit once, and that message may be lost. After `catchup on`, a region that
saves an edit also **owes** the show to both indexes. It sends them its present record every tenth
tick until each confirms it, and they repair that one show without waiting for any other region.
Meanwhile the region's own lookups add the matching shows that it owes. This is from
examples/catch-up.txt, which has no sweep.

    12 > crashing edit east Orbit Nine | Cy Marlow | comedy
    12   east: saved Orbit Nine (2@east)
    12   east: crashed
    12 > restart east
    12 > backlog
    12   east: owes performers -> Orbit Nine (2@east)
    12   east: owes genres -> Orbit Nine (2@east)
    12 > lookup east performer Cy Marlow
    12 > settle
    14   east: performer Cy Marlow -> Orbit Nine (2@east)
    14     added Orbit Nine (2@east), which the index didn't list
    21   performers: caught up with Orbit Nine (2@east), and repaired 1 stray and 1 missing
    21     missing Cy Marlow / Orbit Nine, since 2@east won
    21     stray Ada Voss / Orbit Nine, since 2@east won
    22 > backlog
    22   nothing is owed

Another region's lookups can still miss the show until the index has caught up.

**A sweep pays debts too.** In the tick that an index finishes one, it sends one message to each
region that owed it any show when the sweep read that show there. The region then stops owing that
index each show that was swept at the version that it has, or a newer one. So at `delay 1`, a sweep
that finishes at tick 2 shows in `backlog` at tick 3. An edit that the sweep didn't see stays owed.
A region that has paid meanwhile gets the news too, and a `settle` may take one trip longer for it.
No other region is told, so one whose debts all came later pays as usual. So does one that misses
the news, which isn't sent again.

**A sweep is still needed** for any show whose winning edit was saved with catch-up off, since
turning it on adds no debts for earlier edits. Such a show may have missing entries, strays and
tombstones, even if an edit that it beat was saved with catch-up on.

## Scripts
A node is a region, `performers` or `genres`. Only `wait` and `settle` take time, and a script that
leaves work under way is followed by a `settle`.

A line that begins with `#` is a comment. **A comment needs a line of its own:** on any other line,
a `#` that stands as a word by itself is a mistake, so you can't write a name such as
`Apartment # 9`. Any other `#` is part of a name, as in `Apartment #9` or `C#`.

**A performer or a genre can't hold `,` or `|`.** In an edit, a comma separates names, so
`Sammy Davis, Jr.` is saved as two performers, with no warning. Write him as `Sammy Davis Jr.`. A
lookup of a name with either character is a mistake. A title may hold a comma.

| Line | What it does |
|-|-|
| `regions NAME...` | Names the regions. It comes first. |
| `edit REGION SHOW \| PERFORMER, ... \| GENRE, ...` | Replaces a show's page. Either list may be empty. |
| `delete REGION SHOW` | Empties a show's page. |
| `crashing edit ...`, `crashing delete ...` | The same, but the region crashes between saving and sending. |
| `lookup REGION performer NAME`, `lookup REGION genre NAME` | Begins a lookup. |
| `sweep` | Begins a repair sweep on both index nodes. |
| `catchup on`, `catchup off` | Sets whether edits add debts, in every region, up or down. It starts off, and turning it off cancels no debt. |
| `backlog` | Prints the shows that each region, up or down, owes each index. |
| `crash NODE`, `restart NODE` | Takes a node down, and brings it back with what it had saved. |
| `cut NODE NODE` | Loses the messages between two nodes. |
| `hold FROM TO` | Keeps the messages in one direction waiting, one copy of each, for however long. |
| `heal NODE NODE` | Ends a cut or a hold. |
| `network loss 20 repeats 10 delay 5` | Sets the percentages of messages lost and repeated (0 to 99), and the longest delay (1 to 1000 ticks). They start as 0, 0 and 1. |
| `wait TICKS` | Lets up to 1000000 ticks pass. |
| `settle` | Restarts every node, heals every link and runs until nothing is left to do or owed. |
| `check` | Compares each region with the winning records, and each index with a rebuilt one. |

## How it works
- **Regions** (src/region.stet) each keep every record. One saves an edit, sends it to the others
  until they confirm it, and tells the indexes once. If its write later loses, it sends cleanups.
  Above 64 unconfirmed edits to one region, they take turns at the retries (src/turns.stet).
- **Index entries** (src/index.stet) carry their record's version. Only a newer update changes one,
  and a cleanup leaves a tombstone. A query skips those if they far outnumber the live entries.
- **A lookup** (src/lookups.stet, src/answer.stet) checks every hit against the region's record. If
  the hit is newer than that record, it first fetches the record from the edit's author. It has
  strays cleared, but it can't see that an entry is missing, unless its own region owes that show.
- **A sweep** (src/sweep.stet, src/repair.stet) reads every region, picks the winners and repairs
  the index, leaving what newer edits have put there. One version per show then replaces the
  tombstones.
- **Debts** (src/debts.stet) are saved with the records. Above 64 to one index, they take turns. The
  index repairs each show with the same code as a sweep. A sweep learns who owes its index from the
  batches that it reads.

## What's proved
**Of the whole cluster,** for any commands, any number of regions, and whatever the network loses,
repeats, delays or reorders. Start at src/rules.stet. The proofs compare the nodes with a history of
all saved edits (src/history.stet), which the running program doesn't keep, and src/nodes.stet has
what every step must preserve.
- A region that's up saves an edit as it was given, and no two edits of a show share a version.
- Every record, update and index entry agrees with the edit of its version, wherever it's held or
  sent. The network never makes up or alters a message.
- A held message waits until its own link is cut or healed, or until a `settle`, whatever else
  happens. A `heal` puts it on its way again.
- A lookup returns a show only if the record that it checked was really saved, and has that
  performer or genre. That record needn't be the latest. No show is returned twice.
- An index only stops listing a show under a name (a performer or a genre) if a newer edit lacks
  that name. It only lists it again for an edit that has the name, and is newer than any that the
  index knew of for that entry. Both hold for catching up too.
- When a `settle` ends, every region has the winning record of every show, and nothing else.
- Once a sweep has finished, a show has exactly the entries of its winning record, unless that was
  saved after the sweep was asked for. Late messages don't change that. So from any state, `settle`,
  `sweep` and `settle` leave each index equal to a rebuilt one, whatever happens during the sweep
  other than an edit.
- When a `settle` ends, a show whose winning edit was saved with catch-up on has exactly that
  record's entries in both indexes, with no sweep.
- A message only ends a debt once that same index has been repaired from the record that was owed,
  or from a newer one. So one index's sweep never ends a debt to the other.
- A region finds its own edits. If it gave a show a name with catch-up on, and no newer edit lacks
  that name, its later lookups, when answered, return the show or name it as unchecked. The proof
  takes it that a lookup remembers what was owed when it began, and uses the hits that were sent for
  it. Those two things are only tested.

**Of one node's step,** for every input.
- An edit makes an update for each name that the page has or had. A region whose own write loses
  makes a cleanup for each name that only the loser had.
- A lookup's answer accounts for each of its hits once. If the region's record is at least as new as
  the hit, it decides whether the show is returned or is a stray. Otherwise the hit is unchecked.
- A lookup notes exactly the matching shows that its region owes that index. Its answer adds exactly
  the noted shows that aren't hits and still match.
- An edit adds a debt to both indexes if the region is told that catch-up is on, and otherwise adds
  none. That it's never told so while catch-up is off is only tested.
- What's owed is always the region's present record. The debt ends when that index's confirmation of
  that version arrives, or its news of having swept that version or a newer one. No other message
  ends it, and nor does an edit, a retry or a crash.
- Each batch of records that a sweep reads says exactly which of them are owed to its index. The
  sweep's news has exactly the winning versions that it found, and no message makes an index send it
  before the sweep is over.
- When a sweep finishes, its index sends the news to exactly the regions that named a debt in a
  batch that this sweep took in, whatever was confirmed meanwhile.
- An index that's sent a record to catch up with repairs that show at once, changes no other, and
  confirms it.
- An update is late if the index already knows that version of its entry, or a newer one. A late
  update changes nothing, and any other changes just its own entry. A cleanup counts as "cleared"
  exactly if it took the show off the name's list, and as "kept" exactly if the show stayed on it.
- A repair leaves alone the entries that are newer than its records. It lists exactly the entries
  that came or went, once each, with the version of the show's record. It makes every update up to
  that version late, and no newer one.
- A region never loses a show or takes it back to an older version. A sweep skips no record, calls
  no region done early, and holds only records that it was sent.

**Of the network's step,** whatever its links are holding already.
- A held link takes in each message that's sent into it at `loss 0`, and each that was on its way
  and reaches it. It only keeps one for two if they're the same.
- Healing every link puts all that was held on its way again.

## Where the proofs stop
- **They don't say that anything finishes.** A cluster that never delivered a message would keep the
  rules above. That a `settle` ends, a sweep finishes and a lookup gets its answer is only tested.
- **They don't say that a sweep clears the backlog,** only who is sent its news, what that ends,
  and that no debt ends too soon. That the news arrives is only tested.
- They cover steps that don't panic. Indexes into lists, counters that could overflow, and that a
  region has each record that it's asked for are checked at run time.
- They take the order of versions as given. That it's by edits and then by region is only tested.
- A crash comes between two steps, or between saving an edit and sending it. There's no real disk,
  so a step is never half saved.

## What's only tested
- That a lookup asks the right index for the name that it was given, uses the hits that were sent
  for it, fetches the doubtful ones, gives up when it should and has its strays cleared.
- That a lookup takes about the same memory and time, however many shows once had its name.
- That on a network that's only slow, every lookup is answered and checks all its hits.
- That each edit gets to a region that its author's messages reach, however many stay unconfirmed.
- That a region sends what it owes every tenth tick, that no show misses its turn, and that 100,000
  edits catch up in seconds.
- That a region is sent a sweep's news only once, and that scripts without catch-up print what they
  did before sweeps paid debts.
- That a `hold` blocks its link, that a `settle` heals it, that what goes on then arrives, and that
  a longer wait behind it takes no more memory.
- That the updates and cleanups that a region makes are put on the network.
- That each answer, clearing and repair is reported and reaches the transcript, and how it's worded.
- The `check` and `backlog` commands, the reading and making up of scripts, and that faults happen
  as asked, each on its own link.

src/workload.tests plays generated days of concurrent edits, crashes and network faults, with and
without catch-up, and checks the nodes against a plain list of all edits as the ticks pass. Its days
go up to the worst that a script may ask for, which is 99% lost, 99% repeated and 1,000 ticks late.
So do those of test/run.sh, which plays the built program. `generate` itself keeps to milder faults.
