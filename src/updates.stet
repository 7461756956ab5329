// The updates that a region sends the indexes: for each of its edits, and to clean up after its own
// writes that lose. Each is sent only once.
part of region

// Sends an index the updates for an edit that's about to replace the region's record.
fn Region.tell_index(self, record: Record, field: Field, edit out: Outbox) {
  claim every value: Text {
    if record.matches(field, value)
        or (@catalog.get(record.show) is some(previous) and previous.matches(field, value)) {
      out.has_update(field, value, record.show, record.version)
    }
  }

  claim out.keeps_updates_of(old out)
  claim out.adds_no_promise_to(old out)
  claim every history: History {
    if (old out).is_true_to(history) and history.has(record) { out.is_true_to(history) }
  }

  var updates = record.values(field).map(value => Update.from_record(record, field, value))
  if @catalog.get(record.show) is some(previous) { updates += cleanups(previous, record, field) }
  send_updates(field, :new_edit, updates, edit out)
}

// Says whether each write of the region's own that has gone since `before` lost to one of the
// records that arrived, and has a cleanup for each value that the winner lacks.
spec fn Region.has_cleaned_up(self, before: Region, arrived: [Record], out: Outbox) -> Bool {
  every show: Text {
    if before.catalog.get(show) is some(loser)
        and loser.version.author == @id
        and not identical(@catalog.get(show), some(loser)) {
      any winner in arrived {
        winner.show == show and winner.version > loser.version and has_cleanups(out, loser, winner)
      }
    }
  }
}

spec fn has_cleanups(out: Outbox, loser: Record, winner: Record) -> Bool {
  every field: Field, value: Text {
    if loser.matches(field, value) and not winner.matches(field, value) {
      out.has_update(field, value, winner.show, winner.version)
    }
  }
}

// Keeps another region's record if it wins. Its author may never have seen the write that it beats,
// so each region clears the entries of its own losing writes.
fn Region.store(edit self, record: Record, edit out: Outbox) {
  claim @catalog.has_reached(record.show, record.version)
  claim @has_same_debts(old self)
  claim every show: Text {
    identical(
      @catalog.get(show),
      if show == record.show and not (old @catalog).has_reached(show, record.version) {
        some(record)
      } else {
        (old @catalog).get(show)
      },
    )
  }

  // If its own write loses, each value that only the loser had gets a cleanup.
  claim if (old @catalog).get(record.show) is some(loser)
      and loser.version.author == @id
      and loser.version < record.version {
    has_cleanups(out, loser, record)
  }

  claim out.keeps_updates_of(old out)
  claim out.adds_no_promise_to(old out)
  claim every history: History {
    if (old self).is_true_to(history, old out) and history.has(record) { @is_true_to(history, out) }
  }

  if @catalog.has_reached(record.show, record.version) { return }
  if @catalog.get(record.show) is some(loser) and loser.version.author == @id {
    for field in Field.all {
      send_updates(field, :lost_write, cleanups(loser, record, field), edit out)
    }
  }

  @save(record, adds_debts: false)
}

// The cleanups for the values that only the loser has. They carry the winner's version.
fn cleanups(loser: Record, winner: Record, field: Field) -> List<Update> {
  claim every value: Text {
    if loser.matches(field, value) and not winner.matches(field, value) {
      result.has(Update.from_record(winner, field, value))
    }
  }

  claim every history: History {
    if history.has(winner) {
      every update in result { update.is_true_to(history, field) }
    }
  }

  dropped = loser.values(field).difference(winner.values(field))
  dropped.map(value => Update.from_record(winner, field, value))
}

fn send_updates(field: Field, cause: Cause, take updates: List<Update>, edit out: Outbox) {
  if not updates.is_empty() { out.to_index(field, :update(cause, updates)) }
}
