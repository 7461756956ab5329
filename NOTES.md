# Notes

## Open questions
- **Which of two concurrent edits wins?** The spec doesn't say. Here a whole record wins or loses,
  and fields aren't merged. The record with more edits behind it wins, and a tie goes to the region
  that's listed later. So the winner isn't always the edit that was made last by the clock.
- **Which record does a lookup check?** Here it's the asking region's, which is first brought up to
  the version that the index names. A region that hasn't heard of an edit can still return a show
  that the edit has changed, if the index hasn't heard of it either.

## Rules that must always hold
1. A lookup returns a show only if the record that it checked really matches.
2. A late cleanup never removes a newer valid entry.
3. After changes arrive and a sweep finishes, each index equals exactly one rebuilt from the winning
   records.
4. An update that's late or repeated never brings back an entry that a newer edit has cleared.
5. Every region ends up with the same winning records, whatever was lost, repeated or reordered on
   the way, and whoever crashed.
