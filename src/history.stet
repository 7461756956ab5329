// Every edit that any region has ever saved. No node stores this: it's what the claims compare the
// nodes and their messages with.
import ./records { Catalog, Field, Record, ShowVersion, Version }

pub spec data History { edits: SpecMap<ShowVersion, Record> }

pub spec fn History.new() -> History { History { edits: SpecMap<ShowVersion, Record>() } }

pub spec fn History.get(self, show: Text, version: Version) -> Record? {
  @edits.get(ShowVersion { show, version })
}

// Says whether this very record was saved, with this page at this version.
pub spec fn History.has(self, record: Record) -> Bool {
  identical(@get(record.show, record.version), some(record))
}

pub spec fn History.has_all(self, catalog: Catalog) -> Bool {
  every _, record in catalog.records { @has(record) }
}

// Says whether the record was saved, and no edit of its show beats it.
pub spec fn History.is_winner(self, record: Record) -> Bool {
  @has(record) and every version: Version {
    @get(record.show, version) is none or version <= record.version
  }
}

// Says whether the catalog has the winner of each show that was ever edited, and nothing else.
pub spec fn History.has_winners_in(self, catalog: Catalog) -> Bool {
  (every _, record in catalog.records { @is_winner(record) })
    and every show: Text, version: Version {
      @get(show, version) is none or catalog.records.has(show)
    }
}

// Whether that edit of the show had the value. It's none if there was no such edit.
pub spec fn History.says(self, show: Text, version: Version, field: Field, value: Text) -> Bool? {
  record = try @get(show, version)
  record.matches(field, value)
}

pub spec fn History.with_edit(self, record: Record) -> History {
  History { edits: @edits.with_entry(record.show_version(), record) }
}

// Says whether each edit of an earlier history is still there, with the same page.
pub spec fn History.extends(self, earlier: History) -> Bool {
  every show: Text, version: Version {
    if earlier.get(show, version) is some(record) { identical(@get(show, version), some(record)) }
  }
}
