// All the regions and index nodes, without the network. Each method is one step of one node, and
// returns what that node has to send and report.
import ./answer { Term }
import ./index_node { IndexNode }
import ./messages { Message, NodeId, Outbox }
import ./records { Field, Page, RegionId, Version }
import ./region { Region }

pub type Nodes {
  pub readonly regions: List<Region>,
  pub readonly index_nodes: List<IndexNode>,  // In the order of Field.
}

pub fn Nodes.new(region_count: Size) -> Nodes {
  Nodes {
    regions: List.filled_by(region_count, id => Region(id, region_count)),
    index_nodes: Field.all.map(field => IndexNode(field, region_count)),
  }
}

pub fn Nodes.write(edit self, id: RegionId, show: Str, page: Page) -> (Version, Outbox) {
  var out = Outbox {}
  version = @regions[id].write(show, page, edit out)
  (version, out)
}

pub fn Nodes.look_up(edit self, id: RegionId, term: Term) -> Outbox {
  var out = Outbox {}
  @regions[id].look_up(term, edit out)
  out
}

pub fn Nodes.begin_sweep(edit self, field: Field) -> Outbox {
  var out = Outbox {}
  @index_nodes[Int(field)].begin_sweep(edit out)
  out
}

pub fn Nodes.receive(edit self, message: Message) -> Outbox {
  var out = Outbox {}
  match message {
    :to_region(id, content) => @regions[id].receive(content, edit out)
    :to_index(field, content) => @index_nodes[Int(field)].receive(content, edit out)
  }

  out
}

pub fn Nodes.retry(edit self, node: NodeId) -> Outbox {
  var out = Outbox {}
  match node {
    :region(id) => @regions[id].retry(edit out)
    :index(field) => @index_nodes[Int(field)].retry(edit out)
  }

  out
}

pub fn Nodes.crash(edit self, node: NodeId) -> Outbox {
  var out = Outbox {}
  match node {
    :region(id) => @regions[id].crash(edit out)
    :index(field) => @index_nodes[Int(field)].crash()
  }

  out
}

pub fn Nodes.is_idle(self) -> Bool {
  @regions.all(region => region.is_idle()) and @index_nodes.all(node => node.is_idle())
}
