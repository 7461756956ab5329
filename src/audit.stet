// Compares each node with what it should hold. This looks at every node's disk at once, as no node
// could, and changes nothing.
import ./index { Index, Repair }
import ./records { Catalog, Field, RegionId }

pub type Verdict =
  | exact
  | outdated  // It lists the right shows, but has tombstones or entries at older versions.
  | wrong(List<Repair>)

pub data Audit {
  lagging: List<RegionId>,  // The regions that lack a winning record.
  verdicts: List<(Field, Verdict)>,
}

pub fn compare(catalogs: [Catalog], indexes: [Index]) -> Audit {
  var winners = Catalog()
  for catalog in catalogs {
    for _, record in catalog.records { winners.merge(record) }
  }

  var lagging = List<RegionId>()
  for id, catalog in catalogs {
    if catalog.records != winners.records { lagging.push(id) }
  }

  Audit { lagging, verdicts: indexes.map(index => (index.field, judge(index, winners))) }
}

fn judge(index: Index, winners: Catalog) -> Verdict {
  var rebuilt = Index(index.field)
  _ = rebuilt.repair(winners)
  if index.has_same_entries(rebuilt) { return :exact }

  var trial = copy index
  needed = trial.repair(winners)
  if needed.is_empty() { :outdated } else { :wrong(needed) }
}
