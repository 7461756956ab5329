# Notes

## Open questions
- **Which of two concurrent edits wins?** The spec doesn't say. Here a whole record wins or loses,
  and fields aren't merged. The record with more edits behind it wins, and a tie goes to the region
  that's listed later. So the winner isn't always the edit that was made last by the clock.
- **Which record does a lookup check?** Here it's the asking region's, which is first brought up to
  the version that the index names. A region that hasn't heard of an edit can still return a show
  that the edit has changed, if the index hasn't heard of it either.

## Rules that must always hold
1. A lookup returns a show only if the record that it checked really matches.
2. A late cleanup never removes a newer valid entry.
3. After changes arrive and a sweep finishes, each index equals exactly one rebuilt from the winning
   records.
4. An update that's late or repeated never brings back an entry that a newer edit has cleared.
5. Every region ends up with the same winning records, whatever was lost, repeated or reordered on
   the way, and whoever crashed.

## Other rules
- Names are compared exactly, after trimming, so `Drama` isn't `drama`. In an edit, a title can't
  hold `|`, and a performer or a genre can't hold `|` or `,`.
- Nodes send unanswered requests again every 10 ticks. A lookup gives up after 20 retries. If the
  index never answered, it fails. Otherwise it returns what it could check, and names the hits that
  it couldn't, even those whose older record matches.
- A crash ends a region's lookups, and makes an index node's sweep start over.
- A node that's down refuses edits, lookups and sweeps, and loses the messages that reach it.
- Sweeps run only when a script asks. A sweep waits for every region, however long that takes, and a
  new one replaces one that's under way.
- A cut or a hold replaces the one before it on that link, and a cut loses what the link was holding.
  A message that's already on its way is only affected if the link is still blocked when it arrives.
- Held links keep up to 100,000 messages in all, and lose the rest.
- An entry that's cleared by the edit that dropped it isn't printed as a repair.
- A script is read in full before it's played, so one with a mistake prints only the mistake.
