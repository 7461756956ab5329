// What an index learns during one sweep about the debts to it, so that it knows who needs the news.
import ./records { RegionId, Version }

pub type Debtors {
  // By region and show, the version that the sweep read as owed, and the newest that was confirmed.
  pub readonly owed: Map<(RegionId, Text), Version> = Map(),
  pub readonly confirmed: Map<(RegionId, Text), Version> = Map(),
}

pub fn Debtors.new() -> Debtors { Debtors {} }

pub fn Debtors.add(edit self, region: RegionId, debts: [(Text, Version)]) {
  for (show, version) in debts { @owed[(region, show)] = version }
}

// This may come before the batch that names the debt, if that was read while it was on its way.
pub fn Debtors.confirm(edit self, region: RegionId, show: Str, version: Version) {
  if not @is_confirmed(region, show, version) { @confirmed[(region, show)] = version }
}

// The regions with a debt that hasn't been confirmed.
pub fn Debtors.regions(self) -> Set<RegionId> {
  claim every region: RegionId {
    result.has(region) == any show: Text {
      @owed.get((region, show)) is some(owed)
        and not (@confirmed.get((region, show)) is some(confirmed) and confirmed >= owed)
    }
  }

  var regions = Set<RegionId>()
  for (region, show), version in @owed {
    if not @is_confirmed(region, show, version) { regions.add(region) }
  }

  regions
}

fn Debtors.is_confirmed(self, region: RegionId, show: Str, version: Version) -> Bool {
  @confirmed.get((region, show)) is some(confirmed) and confirmed >= version
}
