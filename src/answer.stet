// Checks an index's hits against a region's records. Only this module can make an Answer.
import ./index { Hit }
import ./records { Catalog, Field, Record }

// What a lookup asks for.
pub data Term { field: Field, value: Text }

pub type Answer {
  pub readonly term: Term,
  pub readonly shows: List<Record> = [],   // What the lookup returns.
  pub readonly added: List<Record> = [],   // Those of `shows` that the index didn't list.
  pub readonly strays: List<Record> = [],  // Shows that the index listed, but that don't match.
  pub readonly unchecked: List<Hit> = [],  // Hits from edits that the region couldn't get.
}
  // A lookup returns a show only if its record matches, and never calls such a show a stray.
  claim every record in @shows { record.matches(@term.field, @term.value) }
  claim every record in @strays { not record.matches(@term.field, @term.value) }
  // No show is returned twice.
  claim every later in 0..@shows.size, earlier in 0..later {
    @shows[earlier].show != @shows[later].show
  }

// A record that's older than a hit can neither confirm that hit nor refute it.
pub fn can_check(catalog: Catalog, hit: Hit) -> Bool { catalog.has_reached(hit.show, hit.version) }

// `noted` has the shows that the index may not have heard of yet.
pub fn check(term: Term, hits: [Hit], noted: Set<Text>, catalog: Catalog) -> Answer {
  proved require index.names_each_show_once(hits)
  claim result.term == term

  // Each show that's returned has the region's own record. Unless it's said to be added, it was a
  // hit, and the record is at least as new.
  claim every record in result.shows {
    identical(catalog.get(record.show), some(record))
      and ((any added in result.added { added.show == record.show })
        or any hit in hits { hit.show == record.show and record.version >= hit.version })
  }

  // It adds exactly the noted shows that weren't hits and that match, and it returns them too.
  claim every record in result.added {
    noted.has(record.show)
      and (every hit in hits { hit.show != record.show })
      and any returned in result.shows { identical(returned, record) }
  }

  claim every show in noted {
    if (every hit in hits { hit.show != show })
        and catalog.get(show) is some(held)
        and held.matches(term.field, term.value) {
      any record in result.added { record.show == show }
    }
  }

  // No hit is left out if its record is new enough and matches.
  claim every hit in hits {
    if catalog.get(hit.show) is some(held)
        and held.version >= hit.version
        and held.matches(term.field, term.value) {
      any record in result.shows { record.show == hit.show }
    }
  }

  // The same goes for strays, so a hit is never refuted by a record that's older than it is.
  claim every record in result.strays {
    identical(catalog.get(record.show), some(record))
      and any hit in hits { hit.show == record.show and record.version >= hit.version }
  }

  claim every hit in hits {
    if catalog.get(hit.show) is some(held)
        and held.version >= hit.version
        and not held.matches(term.field, term.value) {
      any record in result.strays { record.show == hit.show }
    }
  }

  // It names exactly the hits that it has no record for, or only an older one.
  claim result.unchecked
    == hits.filter(hit => not (catalog.get(hit.show) is some(held) and held.version >= hit.version))

  // So each hit is accounted for once.
  claim result.shows.size + result.strays.size + result.unchecked.size
    == hits.size + result.added.size

  var answer = Answer { term }
  for hit in hits {
    if catalog.get(hit.show) is some(record) and can_check(catalog, hit) {
      if record.matches(term.field, term.value) {
        answer.shows.push(record)
      } else {
        answer.strays.push(record)
      }
    } else {
      answer.unchecked.push(hit)
    }
  }

  for show in unlisted(noted, hits) {
    if catalog.get(show) is some(record) and record.matches(term.field, term.value) {
      answer.shows.push(record)
      answer.added.push(record)
    }
  }

  answer
}

fn unlisted(take shows: Set<Text>, hits: [Hit]) -> Set<Text> {
  for hit in hits { shows.swap_remove(hit.show) }
  shows
}
