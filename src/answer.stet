// Checks an index's hits against a region's records. Only this module can make an Answer.
import ./index { Hit }
import ./records { Catalog, Field, Record }

// What a lookup asks for.
pub data Term { field: Field, value: Text }

pub type Answer {
  pub readonly term: Term,
  pub readonly shows: List<Record> = [],   // What the lookup returns.
  pub readonly strays: List<Record> = [],  // Shows that the index listed, but that don't match.
  pub readonly unchecked: List<Hit> = [],  // Hits from edits that the region couldn't get.
}
  // A lookup returns a show only if its record matches, and never calls such a show a stray.
  claim every record in @shows { record.matches(@term.field, @term.value) }
  claim every record in @strays { not record.matches(@term.field, @term.value) }

// A record that's older than a hit can neither confirm that hit nor refute it.
pub fn can_check(catalog: Catalog, hit: Hit) -> Bool { catalog.has_reached(hit.show, hit.version) }

pub fn check(term: Term, hits: [Hit], catalog: Catalog) -> Answer {
  claim result.term == term

  // Each show that's returned was a hit, and its record is the region's own, at least as new.
  claim every record in result.shows {
    identical(catalog.get(record.show), some(record))
      and any hit in hits { hit.show == record.show and record.version >= hit.version }
  }

  // No hit is left out if its record is new enough and matches.
  claim every hit in hits {
    if catalog.get(hit.show) is some(held)
        and held.version >= hit.version
        and held.matches(term.field, term.value) {
      any record in result.shows { record.show == hit.show }
    }
  }

  var answer = Answer { term }
  for hit in hits {
    if catalog.get(hit.show) is some(record) and can_check(catalog, hit) {
      if record.matches(term.field, term.value) {
        answer.shows.push(record)
      } else {
        answer.strays.push(record)
      }
    } else {
      answer.unchecked.push(hit)
    }
  }

  answer
}
