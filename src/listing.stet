// An index's entries for one value, by show.
import ./index { Entry, names_each_show_once }
import ./records { ShowVersion }

// Finding and sorting the live shows costs more for each one than walking past an entry does. It
// only pays if there are more than about this many entries for each live show.
const entries_per_live_show = 16

pub type Listing {
  pub readonly by_show: Map<Text, Entry> = Map(),
  // A speed-up, so that a query needn't go through the tombstones. It's only kept from the first
  // tombstone on, since until then every entry is live. The Box keeps the other listings small.
  live_shows: Box<Set<Text>>? = none,
}
  claim every show: Text {
    match @live_shows {
      some(live) => live.has(show) == (@by_show.get(show)?.is_live == true)
      none => @by_show.get(show)?.is_live != false
    }
  }

pub fn Listing.new() -> Listing { Listing {} }

pub fn Listing.put(edit self, show: Str, entry: Entry) {
  if not entry.is_live { @start_keeping_live_shows() }
  @by_show[show] = entry
  if edit @live_shows is some(live) {
    if entry.is_live { live.add(show) } else { live.swap_remove(show) }
  }
}

pub fn Listing.drop(edit self, show: Str) {
  @by_show.swap_remove(show)
  if edit @live_shows is some(live) { live.swap_remove(show) }
}

fn Listing.start_keeping_live_shows(edit self) {
  if @live_shows is none { @live_shows = Box.of(Set.of(@by_show.keys())) }
}

// Says whether the hits are exactly the live entries, once each.
spec fn Listing.has_hits(self, hits: [ShowVersion]) -> Bool {
  names_each_show_once(hits)
    and (every hit in hits {
      @by_show.get(hit.show) == Entry { version: hit.version, is_live: true }
    })
    and every show, entry in @by_show {
      if entry.is_live {
        any hit in hits { hit.show == show }
      }
    }
}

// Either way the hits keep the entries' order, which decides the order of a lookup's fetches and
// cleanups.
pub fn Listing.hits(self) -> List<ShowVersion> {
  claim never panics
  claim @has_hits(result)

  if @is_nearly_all_tombstones() { @hits_from_live_shows() } else { @hits_from_all_entries() }
}

fn Listing.is_nearly_all_tombstones(self) -> Bool {
  @live_shows is some(live) and live.size < @by_show.size / entries_per_live_show
}

fn Listing.hits_from_live_shows(self) -> List<ShowVersion> {
  live = @live_shows else panic("they're kept from the first tombstone on")
  var positions = live.map(show => @by_show.position(show) else panic("a live show has an entry"))
  positions.sort()
  positions.map(at => ShowVersion {
    show: @by_show.key_at(at),
    version: @by_show.value_at(at).version,
  })
}

fn Listing.hits_from_all_entries(self) -> List<ShowVersion> {
  var hits = List<ShowVersion>()
  for show, entry in @by_show {
    if entry.is_live { hits.push(ShowVersion { show, version: entry.version }) }
  }

  hits
}
