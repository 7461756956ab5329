// A region's lookups. It asks the index for hits, fetches the records that it needs to check the
// doubtful ones, and then answers and has the index clear any strays.
part of region

// The fewest ticks that a lookup is allowed, which leaves time to ask again for what was lost.
const min_allowance = 200

// A lookup waits for up to four messages in turn: its query, the hits, a fetch and the records.
const max_trips = 4

// At its first retry after the deadline, it gives up on those who haven't answered.
type Lookup {
  term: Term,
  deadline: Int,
  noted: Set<Text>,  // The matching shows that the region owed the index when the lookup began.
  hits: Hits? = none,
}

// `max_delay` is the longest that a message takes as things are now.
pub fn Region.look_up(edit self, term: Term, now: Int, max_delay: Int, edit out: Outbox) {
  // It notes exactly the shows that it owes that index and that match.
  claim @lookups.get(@lookups_begun) is some(lookup) and lookup.term == term and every show: Text {
    lookup.noted.has(show)
      == (@owes_index(term.field, show)
        and @catalog.get(show) is some(record)
        and record.matches(term.field, term.value))
  }

  claim out.adds_no_promise_to(old out)
  claim every history: History {
    if (old self).is_true_to(history, old out) { @is_true_to(history, out) }
  }

  @lookups_begun += 1
  allowance = max(min_allowance, max_trips * max_delay)
  noted = @debts.to(term.field).matching(term.value)
  @lookups[@lookups_begun] = Lookup { term, deadline: now + allowance, noted }
  @advance(@lookups_begun, edit out)
}

pub fn Region.has_lookups(self) -> Bool { not @lookups.is_empty() }

fn Region.receive_hits(edit self, id: LookupId, hits: Hits, edit out: Outbox) {
  edit lookup = @lookups.get(id) else return
  if lookup.hits is not none { return }
  lookup.hits = copy hits
  @advance(id, edit out)
}

fn Region.receive_fetched(edit self, id: LookupId, records: [Record], edit out: Outbox) {
  claim @has_cleaned_up(old self, records, out)
  claim @has_same_debts(old self)
  claim out.adds_no_promise_to(old out)
  claim every history: History {
    if (old self).is_true_to(history, old out) and every record in records { history.has(record) } {
      @is_true_to(history, out)
    }
  }

  for record in records {
    invariant @has_cleaned_up(old self, records, out)

    @store(record, edit out)
  }

  if @lookups.get(id)?.hits is some(hits) and @doubtful(hits).is_empty() { @finish(id, edit out) }
}

fn Region.retry_lookups(edit self, now: Int, edit out: Outbox) {
  claim out.adds_no_promise_to(old out)
  claim every history: History {
    if (old self).is_true_to(history, old out) { @is_true_to(history, out) }
  }

  for id in @lookups.keys() {
    if now > @lookups[id].deadline { @finish(id, edit out) } else { @advance(id, edit out) }
  }
}

// Asks for whatever the lookup still lacks, or finishes it if that's nothing.
fn Region.advance(edit self, id: LookupId, edit out: Outbox) {
  claim out.adds_no_promise_to(old out)
  claim every history: History {
    if (old self).is_true_to(history, old out) { @is_true_to(history, out) }
  }

  Lookup { term, hits, .. } = @lookups[id]
  some(received) = hits else {
    out.to_index(term.field, :query(@id, id, term.value))
    return
  }

  doubtful = @doubtful(received)
  if doubtful.is_empty() { @finish(id, edit out) }

  // An edit's author saved it before telling anyone, so it has that version or a newer one.
  for author, group in doubtful.group_by(hit => hit.version.author) {
    out.to_region(author, :fetch(@id, id, group.map(hit => copy hit.show)))
  }
}

// The hits from edits that haven't reached this region.
fn Region.doubtful(self, hits: Hits) -> List<ShowVersion> {
  hits.list.filter(hit => not answer.can_check(@catalog, hit))
}

fn Region.finish(edit self, id: LookupId, edit out: Outbox) {
  // What it reports is the check of this lookup's own term and hits, against the region's records.
  claim if (old @lookups).get(id) is some(lookup) and lookup.hits is some(hits) {
    out.events.size == (old out).events.size + 1
      and out.events.last() is some(:answered(region, found))
      and region == @id
      and identical(found, answer.check(lookup.term, hits.list, lookup.noted, @catalog))
  }

  claim out.keeps_updates_of(old out)
  claim out.adds_no_promise_to(old out)
  claim every history: History {
    if (old self).is_true_to(history, old out) { @is_true_to(history, out) }
  }

  Lookup { term, noted, hits, .. } =
    @lookups.swap_remove(id) else panic("a lookup only finishes once")
  some(received) = hits else {
    out.events.push(:lookup_failed(@id, term, :no_answer))
    return
  }

  checked = answer.check(term, received.list, noted, @catalog)
  updates = checked.strays.map(record => Update.from_record(record, term.field, term.value))
  send_updates(term.field, :lookup, updates, edit out)
  out.events.push(:answered(@id, checked))
}
