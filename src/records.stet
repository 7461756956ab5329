// Show records, and the rule that picks the winner among several edits of one show.

// A region's position in the list of regions.
pub type RegionId = Size

// Names one edit of a show. A region only counts upward from the record that it has saved, so no
// two edits of a show share a version. The greater version wins, and the author breaks a tie.
pub data Version { edits: Int, author: RegionId }

Version is Ordered

// A show at a version. Only one edit has both, so this names a record without holding its page.
// Whatever keeps or sends the pair uses this type. A function that only looks one up or prints it
// takes the two apart, so that its caller needn't copy a title.
pub data ShowVersion { show: Text, version: Version }

// The parts of a page that have an index.
pub table Field | index_name: Str {
  performer     | "performers"
  genre         | "genres"
}

// A deleted show has an empty page, which stays so that it can win over older edits.
pub data Page { performers: Set<Text> = Set(), genres: Set<Text> = Set() }

// Copies of a record share its page, since every retry puts another copy on the network.
pub data Record { show: Text, version: Version, page: Frozen<Page> }

pub fn Record.show_version(self) -> ShowVersion {
  claim result.show == @show and result.version == @version

  ShowVersion { show: @show, version: @version }
}

pub fn Record.values(self, field: Field) -> read Set<Text> {
  match field {
    :performer => @page.performers
    :genre => @page.genres
  }
}

pub fn Record.matches(self, field: Field, value: Str) -> Bool {
  claim result
    == ((field == :performer and @page.performers.has(value))
      or (field == :genre and @page.genres.has(value)))

  @values(field).has(value)
}

// The winning record of each show, among those that one node has seen.
pub type Catalog { pub readonly records: Map<Text, Record> = Map() }
  claim every show, record in @records { record.show == show }
  claim every method { @extends(old self) }

pub fn Catalog.new() -> Catalog { Catalog {} }

pub fn Catalog.get(self, show: Str) -> read Record? { @records.get(show) }

// Says whether the catalog has this version of the show, or a newer one.
pub fn Catalog.has_reached(self, show: Str, version: Version) -> Bool {
  @records.get(show) is some(held) and held.version >= version
}

// Says whether each show of an earlier catalog is still at its position, and no older. A sweep
// reads a catalog by position while edits go on, so it counts on this.
pub spec fn Catalog.extends(self, earlier: Catalog) -> Bool {
  @records.size >= earlier.records.size
    and (every at, entry in earlier.records.entry_list() {
      @records.entry_list()[at].key == entry.key
    })
    and (every show, held in earlier.records { @has_reached(show, held.version) })
}

// The version for a new edit, which wins over every edit of the show that its author has seen.
pub fn Catalog.next_version(self, show: Str, author: RegionId) -> Version {
  claim result.author == author and not @has_reached(show, result)

  Version { edits: (@records.get(show)?.version.edits else 0) + 1, author }
}

// Keeps the record if it wins over the one that's here, and says whether it did.
pub fn Catalog.merge(edit self, record: Record) -> ignorable Bool {
  claim result == not (old self).has_reached(record.show, record.version)
  claim if result { identical(@records.get(record.show), some(record)) }
  claim if not result { identical(self, old self) }
  claim every other: Text {
    other == record.show or identical(@records.get(other), (old @records).get(other))
  }

  // No show ever goes back to an older version.
  claim every show, held in old @records { @has_reached(show, held.version) }

  if @has_reached(record.show, record.version) { return false }
  @records[record.show] = record
  true
}
