import ./helpers { version }

type Name = one | other

// A step puts an entry that's live or a tombstone under a value and a show, or else drops it.
data Step { value: Name, show: Name, is_live: Bool? }

// Takes the steps on both the real entries and a plain map.
fn after(steps: [Step], start_keeping_at: Int) -> (Entries, Map<Slot, Entry>) {
  var entries = Entries(), plain = Map<Slot, Entry>()
  for at, step in steps {
    if at == start_keeping_at { entries.start_keeping_values_by_show() }
    slot = Slot { value: step.value.name, show: step.show.name }
    if step.is_live is some(is_live) {
      entry = Entry { version: version(1), is_live }
      entries.put(slot.value, slot.show, entry)
      plain[slot] = entry
    } else {
      entries.drop(slot.value, slot.show)
      plain.swap_remove(slot)
    }
  }

  (entries, plain)
}

test "entries are the same just when plain maps are, whichever speed-ups are kept" (
  steps: List<Step>,
) {
  (all, plain_all) = after(steps, start_keeping_at: steps.size / 2)
  for skipped in 0..=steps.size {
    (last, plain_last) = after(steps[skipped..], start_keeping_at: steps.size / 2)
    expect all.is_same_as(last) == (plain_all == plain_last)
    expect last.is_same_as(all) == (plain_all == plain_last)
  }
}
