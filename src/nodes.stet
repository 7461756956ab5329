// All the regions and index nodes, without the network. Each method is one step of one node, and
// returns what that node has to send and report.
import ./answer { Term }
import ./history { History }
import ./index_node { IndexNode }
import ./messages { Message, NodeId, Outbox }
import ./records { Field, Page, Record, RegionId, Version }
import ./region { Region }

pub type Nodes {
  pub readonly regions: List<Region>,
  pub readonly index_nodes: List<IndexNode>,  // In the order of Field.
  pub readonly history: ProofOnly<History> = proof_only(History()),
}
  claim every id, region in @regions { region.id == id and region.region_count == @regions.size }
  claim @index_nodes.size == Field.all.size
  claim every at, node in @index_nodes { Int(node.index.field) == at }

  // No node holds a record or an entry that disagrees with the edit of its version.
  claim every region in @regions { @history.has_all(region.catalog) }
  claim every node in @index_nodes { node.is_true_to(@history) }

  // An edit's author always has it, or one that beats it. That's why it never reuses the version.
  claim every show: Text, version: Version {
    if @history.get(show, version) is some(record) {
      record.show == show
        and record.version == version
        and version.author < @regions.size
        and @regions[version.author].catalog.has_reached(show, version)
    }
  }

  // An edit's author goes on sending it to each region that lacks it.
  claim every show: Text, version: Version {
    if @history.get(show, version) is not none and version.author < @regions.size {
      every id, region in @regions {
        region.catalog.has_reached(show, version) or @regions[version.author].owes(id, show)
      }
    }
  }

  // No step undoes another, and a message stays safe to deliver however long it takes.
  claim every method { @follows(old self) }
  claim every method {
    every message: Message {
      if (old self).is_sound(message) { @is_sound(message) }
    }
  }

// Says whether these nodes could have come from earlier ones, having forgotten no version.
pub spec fn Nodes.follows(self, earlier: Nodes) -> Bool {
  opaque
  @history.extends(earlier.history)
    and @regions.size == earlier.regions.size
    and (every id, region in @regions { region.catalog.extends(earlier.regions[id].catalog) })
    and every at, node in @index_nodes { node.index.follows(earlier.index_nodes[at].index) }
}

proof fn follows_is_transitive(first: Nodes, second: Nodes, third: Nodes) {
  about second.follows(first), third.follows(second)
  claim if second.follows(first) and third.follows(second) { third.follows(first) }
}

// Says whether all that the message tells its recipient is true.
pub spec fn Nodes.is_sound(self, message: Message) -> Bool {
  message.is_true_to(@history) and match message {
    :to_region(_, :stored(from, show, version)) =>
      from < @regions.size and @regions[from].catalog.has_reached(show, version)
    else => true
  }
}

pub spec fn Nodes.may_post(self, out: Outbox) -> Bool {
  (every message in out.messages { @is_sound(message) })
    and every event in out.events { event.is_true_to(@history) }
}

pub spec fn Nodes.regions_have_winners(self) -> Bool {
  every region in @regions { @history.has_winners_in(region.catalog) }
}

pub fn Nodes.new(region_count: Size) -> Nodes {
  Nodes {
    regions: List.filled_by(region_count, id => Region(id, region_count)),
    index_nodes: Field.all.map(field => IndexNode(field, region_count)),
  }
}

pub fn Nodes.write(edit self, id: RegionId, show: Str, page: Page) -> (Version, Outbox) {
  // No two edits of a show share a version.
  claim (old @history).get(show, result.0) is none
  claim identical(@history, (old @history).with_edit(Record { show, version: result.0, page }))
  claim @may_post(result.1)

  var out = Outbox {}
  version = @regions[id].write(show, page, edit out)
  @history = proof_only(@history.with_edit(Record { show, version, page }))
  (version, out)
}

pub fn Nodes.look_up(edit self, id: RegionId, term: Term) -> Outbox {
  claim @may_post(result)

  var out = Outbox {}
  @regions[id].look_up(term, edit out)
  out
}

pub fn Nodes.begin_sweep(edit self, field: Field) -> Outbox {
  claim @may_post(result)

  var out = Outbox {}
  @index_nodes[Int(field)].begin_sweep(edit out)
  out
}

pub fn Nodes.receive(edit self, message: Message) -> Outbox {
  proved require @is_sound(message)
  claim @may_post(result)

  var out = Outbox {}
  match message {
    :to_region(id, content) => @regions[id].receive(content, edit out)
    :to_index(field, content) => @index_nodes[Int(field)].receive(content, edit out)
  }

  out
}

pub fn Nodes.retry(edit self, node: NodeId) -> Outbox {
  claim @may_post(result)

  var out = Outbox {}
  match node {
    :region(id) => @regions[id].retry(edit out)
    :index(field) => @index_nodes[Int(field)].retry(edit out)
  }

  out
}

pub fn Nodes.crash(edit self, node: NodeId) -> Outbox {
  claim @may_post(result)

  var out = Outbox {}
  match node {
    :region(id) => @regions[id].crash(edit out)
    :index(field) => @index_nodes[Int(field)].crash()
  }

  out
}

pub fn Nodes.is_idle(self) -> Bool {
  claim if result { @regions_have_winners() }

  @regions.all(region => region.is_idle()) and @index_nodes.all(node => node.is_idle())
}
