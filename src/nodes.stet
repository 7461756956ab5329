// All the regions and index nodes, without the network. Each method is one step of one node, and
// returns what that node has to send and report.
import ./answer { Term }
import ./history { History }
import ./index { Index }
import ./index_node { IndexNode }
import ./messages { Message, NodeId, Outbox }
import ./records { Field, Page, Record, RegionId, Version }
import ./region { Region }

// How things stood when a sweep was asked for. Like the history, it's only kept for proofs.
spec data Snapshot { history: History, regions: List<Region> }

pub type Nodes {
  pub readonly regions: List<Region>,
  pub readonly index_nodes: List<IndexNode>,  // In the order of Field.
  pub readonly history: ProofOnly<History> = proof_only(History()),
  // The edits in the history that were saved while catch-up was on.
  pub readonly with_catchup: ProofOnly<History> = proof_only(History()),
  sweep_starts: ProofOnly<List<Snapshot>>,  // For each index's latest sweep.
}
  claim every id, region in @regions { region.id == id and region.region_count == @regions.size }
  claim @index_nodes.size == Field.all.size and @sweep_starts.size == Field.all.size
  claim every at, node in @index_nodes {
    Int(node.index.field) == at and node.region_count == @regions.size
  }

  // No node holds a record or an entry that disagrees with the edit of its version.
  claim every region in @regions { @history.has_all(region.catalog) }
  claim every node in @index_nodes { node.is_true_to(@history) }

  // An edit's author always has it, or one that beats it. That's why it never reuses the version.
  claim every show: Text, version: Version {
    if @history.get(show, version) is some(record) {
      record.show == show
        and record.version == version
        and version.author < @regions.size
        and @regions[version.author].catalog.has_reached(show, version)
    }
  }

  // An edit's author goes on sending it to each region that lacks it.
  claim every show: Text, version: Version {
    if @history.get(show, version) is not none and version.author < @regions.size {
      every id, region in @regions {
        region.catalog.has_reached(show, version) or @regions[version.author].will_resend(id, show)
      }
    }
  }

  // The author of an edit with catch-up on owes its show to each index that hasn't caught up.
  claim @history.extends(@with_catchup)
  claim every show: Text, version: Version, field: Field {
    if @with_catchup.get(show, version) is not none and version.author < @regions.size {
      @index_nodes[Int(field)].index.has_repaired(show, version)
        or @regions[version.author].owes_index(field, show)
    }
  }

  // A sweep misses nothing that any region had when it was asked for, and that was every edit.
  claim every start in @sweep_starts { start.regions.size == @regions.size and start.is_complete() }
  claim every at, start in @sweep_starts {
    every id, region in start.regions {
      @regions[id].catalog.extends(region.catalog)
        and @index_nodes[at].has_kept_up_with(id, region.catalog)
    }
  }

  // No step undoes another, and a message stays safe to deliver however long it takes.
  claim every method { @follows(old self) }
  claim every method {
    every message: Message {
      if (old self).is_sound(message) { @is_sound(message) }
    }
  }

spec fn Snapshot.is_complete(self) -> Bool {
  every show: Text, version: Version {
    if @history.get(show, version) is not none {
      version.author < @regions.size and @regions[version.author].catalog.has_reached(show, version)
    }
  }
}

// The edits that had been saved when this index's latest sweep was asked for.
pub spec fn Nodes.history_at_sweep(self, field: Field) -> History {
  @sweep_starts[Int(field)].history
}

pub spec fn Nodes.has_no_edit_since_sweep(self, field: Field) -> Bool {
  identical(@history_at_sweep(field), @history)
}

pub spec fn Nodes.index_of(self, field: Field) -> Index { @index_nodes[Int(field)].index }

// Says whether these nodes could have come from earlier ones, having forgotten no version.
pub spec fn Nodes.follows(self, earlier: Nodes) -> Bool {
  opaque
  @history.extends(earlier.history)
    and @with_catchup.extends(earlier.with_catchup)
    and @regions.size == earlier.regions.size
    and (every id, region in @regions { region.catalog.extends(earlier.regions[id].catalog) })
    and every at, node in @index_nodes { node.index.follows(earlier.index_nodes[at].index) }
}

proof fn follows_is_transitive(first: Nodes, second: Nodes, third: Nodes) {
  about second.follows(first), third.follows(second)
  claim if second.follows(first) and third.follows(second) { third.follows(first) }
}

// Says whether all that the message tells its recipient is true.
pub spec fn Nodes.is_sound(self, message: Message) -> Bool {
  message.is_true_to(@history) and match message {
    :to_region(_, :stored(from, stored)) =>
      from < @regions.size and @regions[from].catalog.has_reached(stored.show, stored.version)
    :to_region(_, :scan(scan)) => scan.sweep <= @index_nodes[Int(scan.field)].sweeps_begun
    :to_region(_, :caught_up(field, repaired)) =>
      @index_of(field).has_repaired(repaired.show, repaired.version)
    :to_region(_, :news(field, shows)) => every swept in shows.value {
      @index_of(field).has_repaired(swept.show, swept.version)
    }
    :to_index(field, :batch(batch)) => {
      latest = @index_nodes[Int(field)].sweeps_begun
      batch.from < @regions.size
        and batch.scan.sweep <= latest
        and if batch.scan.sweep == latest {
          batch.covers_its_part_of(@sweep_starts[Int(field)].regions[batch.from].catalog)
        }
    }
    else => true
  }
}

pub spec fn Nodes.may_post(self, out: Outbox) -> Bool {
  (every message in out.messages { @is_sound(message) })
    and every event in out.events { event.is_true_to(@history) }
}

pub spec fn Nodes.regions_have_winners(self) -> Bool {
  every region in @regions { @history.has_winners_in(region.catalog) }
}

// Says whether both indexes have caught up with each edit that was saved with catch-up on.
pub spec fn Nodes.has_caught_up(self) -> Bool {
  every show: Text, version: Version, field: Field {
    if @with_catchup.get(show, version) is not none { @index_of(field).has_repaired(show, version) }
  }
}

// A sweep that has finished has repaired each show that was edited before it was asked for.
pub proof fn Nodes.finished_sweep_missed_nothing(self, field: Field) {
  require @index_nodes[Int(field)].is_idle()
  claim every show: Text, version: Version {
    if @history_at_sweep(field).get(show, version) is not none {
      @index_nodes[Int(field)].index.has_repaired(show, version)
    }
  }
}

pub fn Nodes.new(region_count: Size) -> Nodes {
  regions = List.filled_by(region_count, id => Region(id, region_count))
  spec start = Snapshot { history: History(), regions }
  Nodes {
    regions,
    index_nodes: Field.all.map(field => IndexNode(field, region_count)),
    sweep_starts: proof_only([start, start]),
  }
}

pub fn Nodes.write(
  edit self,
  id: RegionId,
  show: Str,
  page: Frozen<Page>,
  is_catchup_on: Bool,
) -> (Version, Outbox) {
  // No two edits of a show share a version.
  claim (old @history).get(show, result.0) is none
  claim identical(@history, (old @history).with_edit(Record { show, version: result.0, page }))
  claim identical(
    @with_catchup,
    if is_catchup_on {
      (old @with_catchup).with_edit(Record { show, version: result.0, page })
    } else {
      old @with_catchup
    },
  )
  claim @may_post(result.1)

  var out = Outbox {}
  version = @regions[id].write(show, page, edit out, is_catchup_on)
  @history = proof_only(@history.with_edit(Record { show, version, page }))
  if is_catchup_on {
    @with_catchup = proof_only(@with_catchup.with_edit(Record { show, version, page }))
  }

  (version, out)
}

pub fn Nodes.look_up(edit self, id: RegionId, term: Term, now: Int, max_delay: Int) -> Outbox {
  claim @may_post(result)

  var out = Outbox {}
  @regions[id].look_up(term, now, max_delay, edit out)
  out
}

pub fn Nodes.begin_sweep(edit self, field: Field) -> Outbox {
  claim @may_post(result)
  claim every each_field: Field {
    identical(
      @history_at_sweep(each_field),
      if each_field == field { @history } else { (old self).history_at_sweep(each_field) },
    )
  }

  var out = Outbox {}
  @index_nodes[Int(field)].begin_sweep(edit out)
  spec start = Snapshot { history: @history, regions: @regions }
  @sweep_starts = proof_only(@sweep_starts.with_item_at(Int(field), start))
  out
}

pub fn Nodes.receive(edit self, message: Message) -> Outbox {
  proved require @is_sound(message)
  claim @may_post(result)

  // A debt only ends once its own index has been repaired from the record that was owed, or from a
  // newer one. So it's no help that the other index has, or that a sweep is under way.
  claim every id, region in old @regions {
    every field: Field, show: Text {
      if region.debts.to(field).records.get(show) is some(owed)
          and not @regions[id].owes_index(field, show) {
        @index_of(field).has_repaired(show, owed.version)
      }
    }
  }

  var out = Outbox {}
  match message {
    :to_region(id, content) => @regions[id].receive(content, edit out)
    :to_index(field, content) => @index_nodes[Int(field)].receive(content, edit out)
  }

  out
}

pub fn Nodes.retry(edit self, node: NodeId, now: Int) -> Outbox {
  claim @may_post(result)

  var out = Outbox {}
  match node {
    :region(id) => @regions[id].retry(now, edit out)
    :index(field) => @index_nodes[Int(field)].retry(edit out)
  }

  out
}

pub fn Nodes.crash(edit self, node: NodeId) -> Outbox {
  claim @may_post(result)

  var out = Outbox {}
  match node {
    :region(id) => @regions[id].crash(edit out)
    :index(field) => @index_nodes[Int(field)].crash()
  }

  out
}

pub fn Nodes.is_idle(self) -> Bool {
  claim if result { @regions_have_winners() and @has_caught_up() }

  @regions.all(region => region.is_idle()) and @index_nodes.all(node => node.is_idle())
}
