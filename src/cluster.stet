// Runs the regions and the index nodes on the simulated network, and carries out commands on them.
import ./answer { Term }
import ./audit
import ./events { Event, Owed }
import ./index
import ./messages { Message, NodeId, Outbox }
import ./network { Blockage, Faults, Network }
import ./nodes { Nodes }
import ./records { Catalog, Field, Page, Record, RegionId, ShowVersion, Version }

part rules

// How many ticks pass before a node sends again what hasn't been answered.
const retry_interval = 10

pub type Ticks = Int where 0 <= it <= 1_000_000

// If `crashes`, the region saves the record and goes down before it sends anything.
pub data Write { region: RegionId, show: Text, page: Frozen<Page>, crashes: Bool = false }

// Only `wait` and `settle` take time.
pub type Command =
  | write(Write)
  | look_up(RegionId, Term)
  | sweep
  | crash(NodeId)
  | restart(NodeId)
  | block(Blockage, NodeId, NodeId)
  | heal(NodeId, NodeId)
  | faults(Faults)
  | catchup(is_on: Bool)
  | wait(Ticks)
  | settle
  | check
  | backlog

pub data Happening { tick: Int, event: Event }

pub type Cluster {
  pub readonly nodes: Nodes,
  network: Network,
  down: Set<NodeId> = Set(),
  is_catchup_on: Bool = false,
  log: List<Happening> = [],
}
  claim every message: Message {
    if @network.carries(message) { @nodes.is_sound(message) }
  }
  claim every happening in @log { happening.event.is_true_to(@nodes.history) }
  claim every method { @nodes.follows(old @nodes) }

pub fn Cluster.new(region_count: Size, seed: Int) -> Cluster {
  Cluster { nodes: Nodes(region_count), network: Network(seed) }
}

pub fn Cluster.now(self) -> Int { @network.now }

// Returns what happened meanwhile.
pub fn Cluster.run(edit self, command: Command) -> ignorable List<Happening> {
  // A lookup judges its hits by records that were really saved.
  claim every happening in result { happening.event.is_true_to(@nodes.history) }

  // Once things have settled, every region has the winning record of every show.
  claim if command is :settle { @nodes.regions_have_winners() }
  claim if command is :settle {
    @down.is_empty() and every node in @nodes.index_nodes { node.is_idle() }
  }

  // A region that's up saves the edit as it was given, at a version that's new.
  claim if command is :write(write) and not (old @down).has(:region(write.region)) {
    @nodes.regions[write.region].catalog.get(write.show) is some(saved)
      and identical(saved, Record { show: write.show, version: saved.version, page: write.page })
      and (old @nodes).history.get(write.show, saved.version) is none
      and identical(@nodes.history, (old @nodes).history.with_edit(saved))
  }

  // Catch-up is as it was last set, an edit that's saved while it's on is counted as such, and a
  // settle waits until the indexes have caught up with all of those.
  claim @is_catchup_on == if command is :catchup(is_on) { is_on } else { old @is_catchup_on }
  claim if command is :write(write)
      and not (old @down).has(:region(write.region))
      and @is_catchup_on {
    @nodes.regions[write.region].catalog.get(write.show) is some(saved)
      and @nodes.with_catchup.has(saved)
  }

  claim if command is :settle { @nodes.has_caught_up() }

  // A sweep has to find all the edits so far, and only a write adds to them.
  claim if command is not :write(_) { identical(@nodes.history, old @nodes.history) }
  claim every field: Field {
    if (command is :sweep and not (old @down).has(:index(field)))
        or (command is not :write(_) and (old @nodes).has_no_edit_since_sweep(field)) {
      @nodes.has_no_edit_since_sweep(field)
    }
  }

  // A held message stays until its own link is cut or healed, and a heal sends it on.
  claim every from: NodeId, message: Message {
    if (old @network).holds(from, message) {
      to = message.recipient()
      match command {
        :block(:cut, a, b) if (a, b) == (from, to) or (b, a) == (from, to) => true
        :heal(a, b) if (a, b) == (from, to) or (b, a) == (from, to) =>
          @network.is_moving(from, message)
        :settle => true  // This calls `heal_all`, and then waits for all that's moving.
        else => @network.holds(from, message)
      }
    }
  }

  match command {
    :write(write) => @write(write)
    :look_up(id, term) => @look_up(id, term)
    :sweep => @begin_sweeps()
    :crash(node) => @crash(node)
    :restart(node) => { @down.swap_remove(node) }
    :block(blockage, from, to) => {
      @network.block(from, to, blockage)
      if blockage == :cut { @network.block(to, from, :cut) }
    }
    :heal(a, b) => @network.heal(a, b)
    :faults(faults) => @network.faults = faults
    :catchup(is_on) => @is_catchup_on = is_on
    :wait(ticks) => for _ in 0..ticks { @tick() }
    :settle => @settle()
    :check => @check()
    :backlog => @report(:backlog(@backlog()))
  }

  replace(edit @log, [])
}

fn Cluster.write(edit self, write: Write) {
  node = NodeId.region(write.region)
  if @refuses(node) { return }
  (version, out) = @nodes.write(write.region, write.show, write.page, @is_catchup_on)
  @report(:saved(ShowVersion { show: write.show, version }))
  if write.crashes { @crash(node) } else { @post(node, out) }
}

fn Cluster.look_up(edit self, id: RegionId, term: Term) {
  if @refuses(:region(id)) { return }
  out = @nodes.look_up(id, term, @network.now, @network.faults.max_delay)
  @post(:region(id), out)
}

fn Cluster.begin_sweeps(edit self) {
  claim @network.holds_all_of(old @network)
  claim identical(@nodes.history, old @nodes.history)
  claim every field: Field {
    if not (old @down).has(:index(field)) or (old @nodes).has_no_edit_since_sweep(field) {
      @nodes.has_no_edit_since_sweep(field)
    }
  }

  for field in Field.all { @begin_sweep(field) }
}

fn Cluster.begin_sweep(edit self, field: Field) {
  if @refuses(:index(field)) { return }
  out = @nodes.begin_sweep(field)
  @post(:index(field), out)
}

// A node that's down takes no commands.
fn Cluster.refuses(edit self, node: NodeId) -> Bool {
  if @down.has(node) { @report(:refused(node)) }
  @down.has(node)
}

fn Cluster.crash(edit self, node: NodeId) {
  if not @down.add(node) { return }
  @report(:crashed(node))
  out = @nodes.crash(node)
  @post(node, out)
}

// Mends every link and node, and runs until nothing is left to do. Messages may still be lost.
fn Cluster.settle(edit self) {
  @down.clear()
  @network.heal_all()
  while not @is_idle() { @tick() }
}

fn Cluster.check(edit self) {
  catalogs = @nodes.regions.map(region => copy region.catalog)
  indexes = @nodes.index_nodes.map(node => copy node.index)
  @report(:audited(audit.compare(catalogs, indexes)))
}

// Like `check`, this reads every region's disk, even if the region is down.
fn Cluster.backlog(self) -> List<Owed> {
  var backlog = List<Owed>()
  for region in @nodes.regions {
    for field in Field.all {
      debts = region.debts.to(field)
      if debts.records.is_empty() { continue }
      backlog.push(Owed { region: region.id, field, records: debts.records.values() })
    }
  }

  backlog
}

pub fn Cluster.is_idle(self) -> Bool { @network.is_quiet() and @nodes.is_idle() }

fn Cluster.tick(edit self) {
  claim @network.holds_all_of(old @network)

  @network.tick()
  while @network.next_arrival() is some(message) { @deliver(message) }
  if @network.now % retry_interval == 0 {
    for id in 0..@nodes.regions.size { @retry(:region(id)) }
    for field in Field.all { @retry(:index(field)) }
  }
}

fn Cluster.deliver(edit self, message: Message) {
  proved require @nodes.is_sound(message)

  if @down.has(message.recipient()) { return }
  out = @nodes.receive(message)
  @post(message.recipient(), out)
}

fn Cluster.retry(edit self, node: NodeId) {
  if @down.has(node) { return }
  out = @nodes.retry(node, @network.now)
  @post(node, out)
}

fn Cluster.post(edit self, from: NodeId, take out: Outbox) {
  proved require @nodes.may_post(out)
  claim @network.holds_all_of(old @network)

  for message in take out.messages { @network.send(from, message) }
  for event in take out.events { @report(event) }
}

fn Cluster.report(edit self, take event: Event) {
  proved require event.is_true_to(@nodes.history)

  @log.push(Happening { tick: @network.now, event })
}
