// Runs the regions and the index nodes on the simulated network, and carries out commands on them.
import ./answer { Term }
import ./audit
import ./events { Event }
import ./index_node { IndexNode }
import ./messages { Message, NodeId, Outbox }
import ./network { Blockage, Faults, Network }
import ./records { Field, Page, RegionId }
import ./region { Region }

// How many ticks pass before a node sends again what hasn't been answered.
const retry_interval = 10

pub type Ticks = Int where 0 <= it <= 1_000_000

// If `crashes`, the region saves the record and goes down before it sends anything.
pub data Write { region: RegionId, show: Text, page: Page, crashes: Bool = false }

// Only `wait` and `settle` take time.
pub type Command =
  | write(Write)
  | look_up(RegionId, Term)
  | sweep
  | crash(NodeId)
  | restart(NodeId)
  | block(Blockage, NodeId, NodeId)
  | heal(NodeId, NodeId)
  | faults(Faults)
  | wait(Ticks)
  | settle
  | check

pub data Happening { tick: Int, event: Event }

pub type Cluster {
  pub readonly regions: List<Region>,
  pub readonly index_nodes: List<IndexNode>,  // In the order of Field.
  network: Network,
  down: Set<NodeId> = Set(),
  log: List<Happening> = [],
}

pub fn Cluster.new(region_count: Size, seed: Int) -> Cluster {
  Cluster {
    regions: List.filled_by(region_count, id => Region(id, region_count)),
    index_nodes: Field.all.map(field => IndexNode(field, region_count)),
    network: Network(seed),
  }
}

pub fn Cluster.now(self) -> Int { @network.now }

// Returns what happened meanwhile.
pub fn Cluster.run(edit self, command: Command) -> ignorable List<Happening> {
  match command {
    :write(write) => @write(write)
    :look_up(id, term) => @look_up(id, term)
    :sweep => for field in Field.all { @begin_sweep(field) }
    :crash(node) => @crash(node)
    :restart(node) => { @down.swap_remove(node) }
    :block(blockage, from, to) => {
      @network.block(from, to, blockage)
      if blockage == :cut { @network.block(to, from, :cut) }
    }
    :heal(a, b) => @network.heal(a, b)
    :faults(faults) => @network.faults = faults
    :wait(ticks) => for _ in 0..ticks { @tick() }
    :settle => @settle()
    :check => @check()
  }

  replace(edit @log, [])
}

fn Cluster.write(edit self, write: Write) {
  node = NodeId.region(write.region)
  if @refuses(node) { return }
  var out = Outbox {}
  version = @regions[write.region].write(write.show, write.page, edit out)
  @report(:saved(write.show, version))
  if write.crashes { @crash(node) } else { @post(node, out) }
}

fn Cluster.look_up(edit self, id: RegionId, term: Term) {
  if @refuses(:region(id)) { return }
  var out = Outbox {}
  @regions[id].look_up(term, edit out)
  @post(:region(id), out)
}

fn Cluster.begin_sweep(edit self, field: Field) {
  if @refuses(:index(field)) { return }
  var out = Outbox {}
  @index_nodes[Int(field)].begin_sweep(edit out)
  @post(:index(field), out)
}

// A node that's down takes no commands.
fn Cluster.refuses(edit self, node: NodeId) -> Bool {
  if @down.has(node) { @report(:refused(node)) }
  @down.has(node)
}

fn Cluster.crash(edit self, node: NodeId) {
  if not @down.add(node) { return }
  @report(:crashed(node))
  var out = Outbox {}
  match node {
    :region(id) => @regions[id].crash(edit out)
    :index(field) => @index_nodes[Int(field)].crash()
  }

  @post(node, out)
}

// Mends every link and node, and runs until nothing is left to do. Messages may still be lost.
fn Cluster.settle(edit self) {
  @down.clear()
  @network.heal_all()
  while not @is_idle() { @tick() }
}

fn Cluster.check(edit self) {
  catalogs = @regions.map(region => copy region.catalog)
  indexes = @index_nodes.map(node => copy node.index)
  @report(:audited(audit.compare(catalogs, indexes)))
}

pub fn Cluster.is_idle(self) -> Bool {
  @network.is_quiet()
    and @regions.all(region => region.is_idle())
    and @index_nodes.all(node => node.is_idle())
}

fn Cluster.tick(edit self) {
  @network.tick()
  while @network.next_arrival() is some(message) { @deliver(message) }
  if @network.now % retry_interval == 0 {
    for id in 0..@regions.size { @retry(:region(id)) }
    for field in Field.all { @retry(:index(field)) }
  }
}

fn Cluster.deliver(edit self, message: Message) {
  if @down.has(message.recipient()) { return }
  var out = Outbox {}
  match message {
    :to_region(id, content) => @regions[id].receive(content, edit out)
    :to_index(field, content) => @index_nodes[Int(field)].receive(content, edit out)
  }

  @post(message.recipient(), out)
}

fn Cluster.retry(edit self, node: NodeId) {
  if @down.has(node) { return }
  var out = Outbox {}
  match node {
    :region(id) => @regions[id].retry(edit out)
    :index(field) => @index_nodes[Int(field)].retry(edit out)
  }

  @post(node, out)
}

fn Cluster.post(edit self, from: NodeId, take out: Outbox) {
  for message in take out.messages { @network.send(from, message) }
  for event in take out.events { @report(event) }
}

fn Cluster.report(edit self, take event: Event) {
  @log.push(Happening { tick: @network.now, event })
}
