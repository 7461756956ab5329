# cast-indexes
A television network's show pages can be edited in any region, while the lookups by performer and by
genre live on nodes of their own. This program has the rules that those nodes follow, a simulated
network that loses, repeats and delays their messages, and a command that drives them. It prints
each lookup, and the stray or missing index entries that get repaired.

    stet release -o out/cast-indexes
    out/cast-indexes run examples/crash.txt
    out/cast-indexes generate --seed 7 --steps 200 | out/cast-indexes run --seed 7

`run` plays a script from a file or standard input, and its seed decides the network's faults.
`generate` makes up a script, and also takes `--regions` and `--shows`. examples/ has four short
ones. This is from crash.txt, where each line begins with its tick, and `2@east` is a version: the
show's second edit, made in east.

     2 > crashing edit east Orbit Nine | Cy Marlow | mystery
     2   east: saved Orbit Nine (2@east)
     2   east: crashed
     2 > settle
    12 > lookup west performer Ada Voss
    12 > settle
    14   west: performer Ada Voss -> no shows
    14     left out Orbit Nine (2@east), which doesn't match
    15   performers: cleared stray Ada Voss / Orbit Nine, found by a lookup
    15 > sweep
    15 > settle
    17   performers: sweep finished, and repaired 0 stray and 1 missing
    17     missing Cy Marlow / Orbit Nine, since 2@east won

It exits with 1 for a mistake in the script, and with 2 for a wrong option or an unreadable file.

## Scripts
A node is a region, `performers` or `genres`. A line that begins with `#` is a comment. Only `wait`
and `settle` take time, and a script that leaves work under way is followed by a `settle`.

| Line | What it does |
|-|-|
| `regions NAME...` | Names the regions. It comes first. |
| `edit REGION SHOW \| PERFORMER, ... \| GENRE, ...` | Replaces a show's page. Either list may be empty. |
| `delete REGION SHOW` | Empties a show's page. |
| `crashing edit ...`, `crashing delete ...` | The same, but the region crashes between saving and sending. |
| `lookup REGION performer NAME`, `lookup REGION genre NAME` | Begins a lookup. |
| `sweep` | Begins a repair sweep on both index nodes. |
| `crash NODE`, `restart NODE` | Takes a node down, and brings it back with what it had saved. |
| `cut NODE NODE` | Loses the messages between two nodes. |
| `hold FROM TO` | Keeps the messages in one direction waiting. |
| `heal NODE NODE` | Ends a cut or a hold. |
| `network loss 20 repeats 10 delay 5` | Sets the percentages of messages lost and repeated (0 to 99), and the longest delay (1 to 1000 ticks). They start as 0, 0 and 1. |
| `wait TICKS` | Lets up to 1000000 ticks pass. |
| `settle` | Restarts every node, heals every link and runs until nothing is left to do. |
| `check` | Compares each region with the winning records, and each index with a rebuilt one. |

## How it works
- **Regions** (src/region.stet) each keep every record. One saves an edit, sends it to the others
  until they confirm it, and tells the indexes once. If its write later loses, it sends cleanups.
- **Index entries** (src/index.stet) carry their record's version. Only a newer update changes one,
  and a cleanup leaves a tombstone.
- **A lookup** (src/lookups.stet, src/answer.stet) checks every hit against the region's record. If
  the hit is newer than that record, it first fetches the record from the edit's author. It has
  strays cleared, but it can't see that an entry is missing.
- **A sweep** (src/sweep.stet, src/repair.stet) reads every region, picks the winners and repairs
  the index, leaving what newer edits have put there. One version per show then replaces the
  tombstones.

## What's proved
These hold for every input to one node's step.
- A lookup returns a show only if the record that it checked has that performer or genre. The check
  uses the records that it's given, accepts none that's older than the hit, and drops no hit whose
  record is new enough and matches.
- A cleanup never removes an entry whose version is as new or newer, and an addition never replaces
  such a tombstone. An update that isn't late takes effect, and changes only its own entry.
- A repair leaves exactly the entries of an index rebuilt from the records that it's given, if those
  are at least as new as all that the index has heard of. Otherwise it leaves the newer entries
  alone. It reports exactly the entries that came or went.
- After a repair, an update is too late exactly if it was before, or is no newer than its show's
  record.
- Merging a record never takes a show back to an older version, and a sweep moves past a batch only
  once it has that batch's records or newer ones.

## What's only tested
That the nodes together keep the rules is tested, and not proved: that no two edits share a version,
that regions send the right updates and come to agree, and that a finished sweep has read every
winning record. src/workload.tests plays generated days of concurrent edits, crashes and network
faults, and checks the nodes against a plain list of all edits as the ticks pass. The network, the
reading of scripts and the printing are only tested too. Indexes into lists and counters that could
overflow are checked at run time.
