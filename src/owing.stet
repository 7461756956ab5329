// What a region owes the indexes. It sends an index its record of each owed show at the retries,
// until the index has confirmed that record or a sweep has covered it.
part of region

pub spec fn Region.owes_index(self, field: Field, show: Text) -> Bool {
  @debts.to(field).records.has(show)
}

pub spec fn Region.has_same_debts(self, earlier: Region) -> Bool {
  every field: Field, show: Text { @owes_index(field, show) == earlier.owes_index(field, show) }
}

// Saves a record that wins. If its show is owed already, this is the record that's owed from now
// on.
fn Region.save(edit self, record: Record, adds_debts: Bool) {
  proved require not @catalog.has_reached(record.show, record.version)
  claim every field: Field, show: Text {
    @owes_index(field, show)
      == ((old self).owes_index(field, show) or (adds_debts and show == record.show))
  }

  @catalog.merge(record)
  for at, each_field in Field.all {
    invariant every field: Field, show: Text {
      identical(
        @debts.to(field).records.get(show),
        if Int(field) < at
            and show == record.show
            and (adds_debts or (old self).owes_index(field, show)) {
          some(record)
        } else {
          (old @debts).to(field).records.get(show)
        },
      )
    }

    edit debts = @debts.to(each_field)
    if adds_debts or debts.records.has(record.show) { debts.owe(record) }
  }
}

fn Region.send_debts(edit self, field: Field, edit out: Outbox) {
  claim identical(self, Region { ..old self, debts: @debts }) and @has_same_debts(old self)
  claim out.adds_no_promise_to(old out)
  claim every history: History {
    if (old self).is_true_to(history, old out) { @is_true_to(history, out) }
  }

  for record in @debts.to(field).take_turn() { out.to_index(field, :catch_up(@id, record)) }
}
