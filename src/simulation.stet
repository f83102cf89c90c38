// Runs a cluster on the simulated network. A node that's down misses its messages and its ticks.
import random
import ./cluster { Cluster }
import ./messages { Message, Node }
import ./network { Faults, Network }
import ./shopper { Outcome, Wish }

pub type Simulation {
  pub readonly cluster: Cluster,
  network: Network,
  down_until: Map<Node, Duration> = Map(),
}
  claim every message: Message {
    if @network.carries(message) { @cluster.admits(message) }
  }
  claim every method {
    @cluster.witnesses.size == old @cluster.witnesses.size
      and @cluster.backups.size == old @cluster.backups.size
  }

pub fn Simulation.new(take cluster: Cluster, faults: Faults, rng: random.Rng) -> Simulation {
  Simulation { cluster, network: Network(faults, rng) }
}

pub fn Simulation.now(self) -> Duration { @network.now }

pub fn Simulation.is_up(self, node: Node) -> Bool {
  not (@down_until.get(node) is some(restart) and @now() < restart)
}

pub fn Simulation.begin(edit self, shopper: Size, wish: Wish) {
  @network.send(@cluster.begin(shopper, wish))
}

// A primary crashes, and its replacement starts after the downtime. Any other node has an outage,
// and then carries on where it was.
pub fn Simulation.take_down(edit self, node: Node, downtime: Duration) {
  if node is :primary { @cluster.crash_primary() }
  @down_until[node] = @now() + downtime
}

// Fires every timer. Backups have none.
pub fn Simulation.tick(edit self) {
  @tick_node(:primary)
  for index in 0..@cluster.witnesses.size { @tick_node(:witness(index)) }
  for index in 0..@cluster.shoppers.size { @tick_node(:shopper(index)) }
}

// Delivers messages until a shopper's request ends, or else until the deadline.
pub fn Simulation.next_outcome(edit self, deadline: Duration) -> Outcome? {
  while @network.receive(deadline) is some(message) {
    if not @is_up(message.recipient()) { continue }
    reaction = @cluster.deliver(message)
    @network.send(reaction.sent)
    if reaction.outcome is not none { return reaction.outcome }
  }

  none
}

fn Simulation.tick_node(edit self, node: Node) {
  if @is_up(node) { @network.send(@cluster.tick(node)) }
}
