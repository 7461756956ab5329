// Short ways to write the records that tests need.
import ./records { Catalog, Page, Record, RegionId, ShowVersion, Version }

pub const east = 0
pub const west = 1

pub fn version(edits: Int, author: RegionId = east) -> Version { Version { edits, author } }

pub fn show_at(show: Str, version: Version) -> ShowVersion { ShowVersion { show, version } }

// A page with these performers and no genres.
pub fn cast(take names: List<Text>) -> Frozen<Page> {
  Frozen.of(Page { performers: Set.of(names) })
}

// A record of the show "Harbor", with a cast and no genres.
pub fn harbor(version: Version, take names: List<Text>) -> Record {
  Record { show: "Harbor", version, page: cast(names) }
}

pub fn catalog_of(records: [Record]) -> Catalog {
  var catalog = Catalog()
  for record in records { catalog.merge(record) }
  catalog
}

// The most turns that a show waits to be sent, when this many take turns 64 at a time. That's two
// rounds and not one: a confirmation moves another show into its place, so one that was sent first
// in a round may be sent last in the next.
pub fn most_turns_to_wait(show_count: Int) -> Int { (2 * show_count).ceil_div(64) }
