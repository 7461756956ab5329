// The rules of NOTES.md, stated of the whole cluster. Only proofs use this file.
//
// They rest on the claims below `Nodes` and `Cluster`, which every step has to keep. Every step
// also `follows` those before it, so `before` and `after` may be any two moments of a run.
part of cluster

// Rule 1 is claimed of every `Answer`, and `Cluster.run` adds that its records were really saved.

// Rule 2. An entry only goes because a newer edit of its show really lacks that value.
pub proof fn valid_entry_stays(before: Nodes, after: Nodes, field: Field, value: Text, show: Text) {
  require after.follows(before)
  claim if before.index_of(field).entry(value, show) is some(held)
      and held.is_live
      and not after.index_of(field).lists(value, show) {
    any newer: Version {
      newer > held.version and after.history.says(show, newer, field, value) == some(false)
    }
  }
}

// Rule 3, while edits go on. After a sweep, each show has just the entries of its winning record,
// unless that was saved after the sweep was asked for. This lasts, whatever arrives late.
pub proof fn swept_show_is_rebuilt(nodes: Nodes, field: Field, winners: Catalog, show: Text) {
  require nodes.index_nodes[Int(field)].is_idle(), nodes.history.has_winners_in(winners)
  require if winners.get(show) is some(winner) { nodes.history_at_sweep(field).has(winner) }
  claim every value: Text {
    nodes.index_of(field).entry(value, show) == index.rebuilt_entry(winners, field, value, show)
  }

  nodes.finished_sweep_missed_nothing(field)
}

// Rule 4. An entry that's been cleared only comes back by a newer edit that really has that value.
pub proof fn cleared_entry_stays_cleared(
  before: Nodes,
  after: Nodes,
  field: Field,
  value: Text,
  show: Text,
) {
  require after.follows(before)
  claim if not before.index_of(field).lists(value, show)
      and after.index_of(field).entry(value, show) is some(held)
      and held.is_live {
    not before.index_of(field).is_past(value, show, held.version)
      and after.history.says(show, held.version, field, value) == some(true)
  }
}

// Rule 6 is claimed of `Cluster.run` and of the network's steps. Rule 7 is only tested.

// Rule 8. `Cluster.run` claims that a settle leaves the nodes caught up.
pub proof fn caught_up_show_is_rebuilt(nodes: Nodes, field: Field, winners: Catalog, show: Text) {
  require nodes.has_caught_up(), nodes.history.has_winners_in(winners)
  require winners.get(show) is some(winner) and nodes.with_catchup.has(winner)
  claim every value: Text {
    nodes.index_of(field).entry(value, show) == index.rebuilt_entry(winners, field, value, show)
  }
}

// Rule 9. A lookup notes its region's debts at `begun`, the index gives its hits at `asked`, and
// the region checks both at `ended`. Anything may happen in between.
pub proof fn own_edit_is_found(begun: Nodes, asked: Nodes, ended: Nodes, own: Record, term: Term) {
  require asked.follows(begun), ended.follows(asked)
  require begun.with_catchup.has(own), own.matches(term.field, term.value)
  require every newer: Version {
    newer <= own.version
      or ended.history.says(own.show, newer, term.field, term.value) != some(false)
  }

  claim {
    noted = begun.regions[own.version.author].debts.to(term.field).matching(term.value)
    hits = asked.index_of(term.field).hits(term.value)
    found = answer.check(term, hits, noted, ended.regions[own.version.author].catalog)
    (any record in found.shows { record.show == own.show })
      or any hit in found.unchecked { hit.show == own.show }
  }

  (author, field, value) = (own.version.author, term.field, term.value)
  prove ended.history.has(own) and begun.history.has(own)
  prove begun.regions[author].catalog.get(own.show) is some(first)
    and ended.history.has(first)
    and first.version >= own.version
    and first.matches(field, value)
  prove ended.regions[author].catalog.get(own.show) is some(last)
    and ended.history.has(last)
    and last.version >= own.version
    and last.matches(field, value)
  prove begun.regions[author].owes_index(field, own.show)
    or asked.index_of(field).has_repaired(own.show, own.version)
  prove asked.index_of(field).is_true_to(asked.history) and asked.index_of(field).field == field
  prove every newer: Version {
    newer < own.version or asked.history.says(own.show, newer, field, value) != some(false)
  }

  asked.index_of(field).lists_what_it_repaired(asked.history, value, own.show, own.version)
}

// Rule 10 is claimed of `Region.receive`, and `Nodes.receive` adds that the index really has been
// repaired. Rule 11 is only tested.

// Rules 3 and 5, from any state and by real commands alone. Anything but an edit may happen during
// the sweep, such as crashes, cuts and lookups.
pub fn sweep_to_the_end(edit cluster: Cluster, meanwhile: [Command]) {
  proved require every command in meanwhile { command is not :write(_) }

  // Every region has the same records, which are the winners among all the edits ever saved.
  claim cluster.nodes.regions_have_winners()
  claim every one in cluster.nodes.regions, other in cluster.nodes.regions {
    every show: Text { identical(one.catalog.get(show), other.catalog.get(show)) }
  }

  // Each index has exactly the entries of one that's rebuilt from them, and no tombstones.
  claim every region in cluster.nodes.regions {
    every field: Field, value: Text, show: Text {
      cluster.nodes.index_of(field).entry(value, show)
        == index.rebuilt_entry(region.catalog, field, value, show)
    }
  }

  cluster.run(:settle)
  cluster.run(:sweep)
  for command in meanwhile {
    invariant every field: Field { cluster.nodes.has_no_edit_since_sweep(field) }

    cluster.run(command)
  }

  cluster.run(:settle)
  prove every region in cluster.nodes.regions {
    every field: Field, value: Text, show: Text {
      cluster.nodes.index_of(field).entry(value, show)
        == index.rebuilt_entry(region.catalog, field, value, show)
    }
  } by {
    swept_show_is_rebuilt(cluster.nodes, field, region.catalog, show)
  }
}
