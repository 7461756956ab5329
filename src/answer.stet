// Checks an index's hits against a region's records. Only this module can make an Answer.
import ./index
import ./records { Catalog, Field, Record, ShowVersion }

// What a lookup asks for.
pub data Term { field: Field, value: Text }

pub type Answer {
  pub readonly term: Term,
  pub readonly shows: List<Record> = [],  // What the lookup returns.
  pub readonly added: List<Record> = [],  // Those of `shows` that the index didn't list.
  pub readonly strays: List<Record> = [],  // Shows that the index listed, but that don't match.
  pub readonly unchecked: List<ShowVersion> = [],  // Hits from edits that the region couldn't get.
}
  // A lookup returns a show only if its record matches, and never calls such a show a stray.
  claim every record in @shows { record.matches(@term.field, @term.value) }
  claim every record in @strays { not record.matches(@term.field, @term.value) }
  // No show is returned twice.
  claim every later in 0..@shows.size, earlier in 0..later {
    @shows[earlier].show != @shows[later].show
  }

// A record that's older than a hit can neither confirm that hit nor refute it.
pub fn can_check(catalog: Catalog, hit: ShowVersion) -> Bool {
  catalog.has_reached(hit.show, hit.version)
}

// `noted` has the shows that the index may not have heard of yet.
pub fn check(term: Term, hits: [ShowVersion], noted: Set<Text>, catalog: Catalog) -> Answer {
  proved require index.names_each_show_once(hits)

  // A hit fares the same whether or not it was noted, and the added shows are returned too.
  spec listed = check_hits(term, hits, catalog)
  claim result.term == term and identical(result.shows, listed.shows + result.added)
  claim identical(result.strays, listed.strays) and result.unchecked == listed.unchecked

  // It adds exactly the noted shows that weren't hits and whose records match.
  claim every record in result.added {
    identical(catalog.get(record.show), some(record))
      and noted.has(record.show)
      and every hit in hits { hit.show != record.show }
  }

  claim every show in noted {
    if (every hit in hits { hit.show != show })
        and catalog.get(show) is some(held)
        and held.matches(term.field, term.value) {
      any record in result.added { record.show == show }
    }
  }

  var answer = check_hits(term, hits, catalog)
  answer.add(unlisted(noted, hits), catalog)
  answer
}

fn check_hits(term: Term, hits: [ShowVersion], catalog: Catalog) -> Answer {
  proved require index.names_each_show_once(hits)
  claim result.term == term and result.added.is_empty()

  // Each show that's returned was a hit, and its record is the region's own, at least as new.
  claim every record in result.shows {
    identical(catalog.get(record.show), some(record))
      and any hit in hits { hit.show == record.show and record.version >= hit.version }
  }

  // No hit is left out if its record is new enough and matches.
  claim every hit in hits {
    if catalog.get(hit.show) is some(held)
        and held.version >= hit.version
        and held.matches(term.field, term.value) {
      any record in result.shows { record.show == hit.show }
    }
  }

  // The same goes for strays, so a hit is never refuted by a record that's older than it is.
  claim every record in result.strays {
    identical(catalog.get(record.show), some(record))
      and any hit in hits { hit.show == record.show and record.version >= hit.version }
  }

  claim every hit in hits {
    if catalog.get(hit.show) is some(held)
        and held.version >= hit.version
        and not held.matches(term.field, term.value) {
      any record in result.strays { record.show == hit.show }
    }
  }

  // It names exactly the hits that it has no record for, or only an older one.
  claim result.unchecked
    == hits.filter(hit => not (catalog.get(hit.show) is some(held) and held.version >= hit.version))

  // So each hit is accounted for once.
  claim result.shows.size + result.strays.size + result.unchecked.size == hits.size

  var answer = Answer { term }
  for hit in hits {
    if catalog.get(hit.show) is some(record) and can_check(catalog, hit) {
      if record.matches(term.field, term.value) {
        answer.shows.push(record)
      } else {
        answer.strays.push(record)
      }
    } else {
      answer.unchecked.push(hit)
    }
  }

  answer
}

// Adds those of the shows that match.
fn Answer.add(edit self, shows: Set<Text>, catalog: Catalog) {
  proved require @added.is_empty() and every record in @shows { not shows.has(record.show) }
  claim identical(self, Answer { ..old self, shows: @shows, added: @added })
  claim identical(@shows, old @shows + @added)
  claim every record in @added {
    shows.has(record.show) and identical(catalog.get(record.show), some(record))
  }

  claim every show in shows {
    if catalog.get(show) is some(held) and held.matches(@term.field, @term.value) {
      any record in @added { record.show == show }
    }
  }

  for show in shows {
    invariant every record in @shows { not _rest.has(record.show) }

    if catalog.get(show) is some(record) and record.matches(@term.field, @term.value) {
      @shows.push(record)
      @added.push(record)
    }
  }
}

fn unlisted(take shows: Set<Text>, hits: [ShowVersion]) -> Set<Text> {
  claim every show: Text {
    result.has(show) == ((old shows).has(show) and every hit in hits { hit.show != show })
  }

  for hit in hits { shows.swap_remove(hit.show) }
  shows
}
