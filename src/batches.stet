// A region's side of a sweep, which reads its records a batch at a time.
part of region

// A catalog only adds shows at its end, so a position stays valid from one batch to the next.
fn Region.read_batch(self, scan: Scan) -> Batch {
  claim result.from == @id and result.scan == scan
  claim every record in result.records { identical(@catalog.get(record.show), some(record)) }
  claim every earlier: Catalog {
    if @catalog.extends(earlier) { result.covers_its_part_of(earlier) }
  }

  // A sweep gets further with each batch, and is told when it has reached the end.
  claim result.is_last or result.records.size == batch_size
  claim result.is_last == (scan.start + result.records.size == @catalog.records.size)

  // It names exactly those of the records that it owes the index that's asking.
  claim every show: Text, version: Version {
    result.owed.has(ShowVersion { show, version })
      == (@owes_index(scan.field, show)
        and any record in result.records { record.show == show and record.version == version })
  }

  all = @catalog.records
  end = min(scan.start + batch_size, all.size)
  records = List.filled_by(end - scan.start, at => copy all.value_at(scan.start + at))
  owed = versions_of(records.filter(record => @debts.to(scan.field).records.has(record.show)))
  Batch { from: @id, scan, records, is_last: end == all.size, owed }
}
