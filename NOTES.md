# Notes

## Rules that must always hold
1. A lookup returns a show only if the record that it checked really matches.
2. Neither a late cleanup nor catching up ever removes a newer valid entry.
3. After changes arrive and a sweep finishes, each index equals exactly one rebuilt from the winning
   records.
4. Neither an update that's late or repeated nor catching up ever brings back an entry that a newer
   edit has cleared.
5. Every region ends up with the same winning records, whatever was lost, repeated or reordered on
   the way, and whoever crashed.
6. A hold never loses a message: at least one copy goes on when the link is healed, unless it was
   cut first.
7. With no loss, no blocked link, no node down and no rise in the delay, every lookup is answered,
   and none of its hits goes unchecked.
8. After a `settle`, with no sweep, a show whose winning edit was saved with catch-up on has exactly
   that record's entries in both indexes, whatever was lost and whoever crashed.
9. If a region gave a show a performer or a genre with catch-up on, its later lookups of that name,
   when answered, return the show or name it as unchecked, unless a newer edit has dropped the name.
10. A debt ends only when its own index confirms the version that the region then has, or sends news
    of a finished sweep that found that version or a newer one. So one index's sweep never ends a
    debt to the other, and an edit that a sweep didn't see stays owed.
11. While one region's messages reach another, every edit that it saved gets there, however many
    others stay unconfirmed.

## Other rules
### Scripts and edits
- A script is read in full before it's played, so one with a mistake prints only the mistake.
- Names are compared exactly, after trimming, so `Drama` isn't `drama`. A title can't hold `|`. If a
  lookup's name holds both `,` and `|`, the mistake names the first.
- White space of any kind sets a `#` apart as a word, even a no-break space. A `|` or a `,` doesn't.
- Fields aren't merged, and the winner isn't always the edit that was made last by the clock.
- An entry that's cleared by the edit that dropped it isn't printed as a repair. So the cleanup for
  a write that was replaced is only printed if it gets there first.

### Faults and retries
- A node that's down refuses edits, lookups and sweeps, and loses the messages that reach it.
- A crash ends a region's lookups, and makes an index node's sweep start over.
- A cut or a hold replaces the one before it on that link, so a hold after a cut leaves the other
  direction cut. A cut loses what the link was holding. A message that's already on its way is only
  affected if the link is still blocked when it arrives.
- Of a message's copies, a held link keeps the first. `loss` applies when a message is sent, and not
  again when the link is healed.
- Nodes send unanswered requests again every 10 ticks. At each retry, a region sends each other
  region up to 64 unconfirmed edits, and each index up to 64 owed shows, each in a message of its
  own. If there are more, they take turns, so those that stay unconfirmed hold up no others.

### Lookups
- A lookup checks the asking region's record, brought up to the hit's version. So a region that's
  cut off may return its own losing write.
- A lookup's allowance is 200 ticks, or four times the `delay` that's in force when it begins,
  whichever is more. A later `network` line doesn't change it. The lookup gives up at the first tick
  that's a multiple of 10 and is later than its beginning plus its allowance. If the index never
  answered, it fails. Otherwise it returns what it could check, and names the hits that it couldn't,
  even those whose older record matches.
- A lookup notes its region's matching debts once, when it begins. It may add one of those shows
  after the debt has ended, and it doesn't add a show that only came to match later. A noted show
  that isn't a hit and no longer matches gets no line.

### Sweeps
- Sweeps run only when a script asks. A sweep waits for every region, however long that takes, and a
  new one replaces one that's under way.
- "After changes arrive" means that a sweep vouches for the edits saved before it was asked for. If
  one is saved during a sweep and its update is lost, its entries may be wrong until the next sweep.
- If a sweep asks a region twice for the same shows, the reply that arrives first is the one that
  counts, also for who gets the news.
- A sweep's news is sent whether or not catch-up is still on, gets no reply and prints nothing. It
  counts however late it comes, and until then the region goes on sending what it owes.
- The news goes out in the order in which the sweep first read a debt in each region, which decides
  where a seed's faults fall.

### Catching up
- A debt is for a show, and not for one edit. Whatever record replaces the region's is owed in its
  place, whoever wrote it and whether or not catch-up is still on.
- An index confirms every record that it's sent to catch up with, even one that changes nothing or
  is older than what it has. As with a sweep, "since 2@east won" names the record that the repair
  was made from, which a newer edit may have beaten elsewhere.
