// The rules of NOTES.md, stated of the whole cluster. Only proofs use this file.
//
// They rest on the claims below `Nodes` and `Cluster`, which every step has to keep. Every step
// also `follows` those before it, so `before` and `after` may be any two moments of a run.
part of cluster

// Rule 1 is claimed of every `Answer`, and `Cluster.run` adds that its records were really saved.

// Rule 2. An entry only goes because a newer edit of its show really lacks that value.
pub proof fn valid_entry_stays(before: Nodes, after: Nodes, field: Field, value: Text, show: Text) {
  require after.follows(before)
  claim if before.index_of(field).entry(value, show) is some(held)
      and held.is_live
      and not after.index_of(field).lists(value, show) {
    any newer: Version {
      newer > held.version and after.history.says(show, newer, field, value) == some(false)
    }
  }
}

// Rule 3, while edits go on. After a sweep, each show has just the entries of its winning record,
// unless that was saved after the sweep was asked for. This lasts, whatever arrives late.
pub proof fn swept_show_is_rebuilt(nodes: Nodes, field: Field, winners: Catalog, show: Text) {
  require nodes.index_nodes[Int(field)].is_idle(), nodes.history.has_winners_in(winners)
  require if winners.get(show) is some(winner) { nodes.history_at_sweep(field).has(winner) }
  claim every value: Text {
    nodes.index_of(field).entry(value, show) == index.rebuilt_entry(winners, field, value, show)
  }

  nodes.finished_sweep_missed_nothing(field)
}

// Rule 4. An entry that's been cleared only comes back by a newer edit that really has that value.
pub proof fn cleared_entry_stays_cleared(
  before: Nodes,
  after: Nodes,
  field: Field,
  value: Text,
  show: Text,
) {
  require after.follows(before)
  claim if not before.index_of(field).lists(value, show)
      and after.index_of(field).entry(value, show) is some(held)
      and held.is_live {
    not before.index_of(field).is_past(value, show, held.version)
      and after.history.says(show, held.version, field, value) == some(true)
  }
}

// Rules 3 and 5, from any state and by real commands alone. Anything but an edit may happen during
// the sweep, such as crashes, cuts and lookups.
pub fn sweep_to_the_end(edit cluster: Cluster, meanwhile: [Command]) {
  proved require every command in meanwhile { command is not :write(_) }

  // Every region has the same records, which are the winners among all the edits ever saved.
  claim cluster.nodes.regions_have_winners()
  claim every one in cluster.nodes.regions, other in cluster.nodes.regions {
    every show: Text { identical(one.catalog.get(show), other.catalog.get(show)) }
  }

  // Each index has exactly the entries of one that's rebuilt from them, and no tombstones.
  claim every region in cluster.nodes.regions {
    every field: Field, value: Text, show: Text {
      cluster.nodes.index_of(field).entry(value, show)
        == index.rebuilt_entry(region.catalog, field, value, show)
    }
  }

  cluster.run(:settle)
  cluster.run(:sweep)
  for command in meanwhile {
    invariant every field: Field { cluster.nodes.has_no_edit_since_sweep(field) }

    cluster.run(command)
  }

  cluster.run(:settle)
  prove every region in cluster.nodes.regions {
    every field: Field, value: Text, show: Text {
      cluster.nodes.index_of(field).entry(value, show)
        == index.rebuilt_entry(region.catalog, field, value, show)
    }
  } by {
    swept_show_is_rebuilt(cluster.nodes, field, region.catalog, show)
  }
}
