// A holiday rush: shoppers change and read random carts while servers crash.
import cli
import random
import ./cart { CartId, Change, Item }
import ./cluster { Cluster }
import ./messages { Node }
import ./network { Faults, Percent }
import ./primary { NodeCount, Replay }
import ./shopper { Event, Route, Wish }
import ./simulation { Simulation }

const tick_length = 2ms
const failover_time = 20ms
const outage_time = 40ms

type Positive = Int where 1 <= it <= Size.largest(), "must be from 1 to 2^56"

// Simulates a rush of cart updates with crashes, and reports the fast updates and recovered carts.
pub data Settings {
  seed: Int = 1,             // the same seed gives the same rush
  updates: Size = 5000,      // cart updates in all
  reads: Size = 1000,        // cart reads in all
  shoppers: Positive = 10,   // shoppers who act at the same time
  carts: Positive = 200,     // carts to choose from: fewer means more conflicts
  witnesses: NodeCount = 3,  // witnesses, all of which a fast update needs
  backups: NodeCount = 3,    // backups, all of which a slow update needs
  crashes: Size = 2,         // crashes of the primary
  outages: Size = 2,         // crashes of a witness or a backup
  loss: Percent = 1,         // percentage of messages that are lost
  repeats: Percent = 1,      // percentage that arrive twice
  delays: Percent = 1,       // percentage that are held up
  list_carts: Bool = false,  // also list every updated cart at the end
  // rehearse this script instead: only --witnesses, --backups and --list-carts apply
  script: cli.File? = none,
}
  where loss < 100 or script is not none,
    "with --loss 100 no message arrives, so the rush would never end"

pub Settings is cli.Cli { script as "--script FILE" }

// How long a request took. `route` is none for a read.
pub data Timing { route: Route?, latency: Duration }

// `recovery` is none if the replacement crashed too before it could serve.
pub data Crash { at: Duration, recovery: Recovery? = none }
pub data Recovery { at: Duration, replay: Replay }
pub data Outage { node: Node, from: Duration, until: Duration }

pub type Rush {
  pub readonly settings: Settings,
  pub readonly simulation: Simulation,
  pub readonly events: List<Event> = [],
  pub readonly timings: List<Timing> = [],
  pub readonly crashes: List<Crash> = [],
  pub readonly outages: List<Outage> = [],
  planned_crashes: List<Int>,
  planned_outages: List<Int>,
  rng: random.Rng,
  updates_left: Size,
  reads_left: Size,
  waiting_since: Map<Size, Duration> = Map(),  // By shopper.
}
  // "Every witness" and "every backup" mean as many as the report says.
  claim @simulation.cluster.witnesses.size == @settings.witnesses
  claim @simulation.cluster.backups.size == @settings.backups

// Runs until every request is answered, every crash has happened and the backups have caught up.
pub fn run(settings: Settings) -> Rush {
  var rush = Rush(settings)
  while not rush.is_over() { rush.step() }
  rush
}

pub fn Rush.new(settings: Settings) -> Rush {
  cluster = Cluster(settings.witnesses, settings.backups, settings.shoppers)
  faults = Faults { loss: settings.loss, repeats: settings.repeats, delays: settings.delays }
  requests = settings.updates + settings.reads
  var rng = random.stream(settings.seed, 1)
  Rush {
    settings,
    simulation: Simulation(cluster, faults, random.stream(settings.seed, 0)),
    planned_crashes: plan_failures(settings.crashes, requests, edit rng),
    planned_outages: plan_failures(settings.outages, requests, edit rng),
    rng,
    updates_left: settings.updates,
    reads_left: settings.reads,
  }
}

pub fn Rush.step(edit self) {
  @start_requests()
  @crash_primary_if_due()
  @start_outage_if_due()
  @run_tick()
  @note_recovery()
}

fn Rush.is_over(self) -> Bool {
  primary = @simulation.cluster.primary
  @requests_left() == 0
    and @waiting_since.is_empty()
    and @planned_crashes.is_empty()
    and @planned_outages.is_empty()
    and primary.phase is :serving(_)
    and primary.backed_up == primary.ledger.log.size
}

fn Rush.requests_left(self) -> Int { @updates_left + @reads_left }

fn Rush.start_requests(edit self) {
  for shopper in 0..@settings.shoppers {
    if @requests_left() == 0 { return }
    if @waiting_since.has(shopper) or @rng.chance(0.5) { continue }
    cart = @rng.below(@settings.carts)
    wish = @next_wish(cart)
    @simulation.begin(shopper, wish)
    @waiting_since[shopper] = @simulation.now()
    @events.push(:began(shopper, wish))
  }
}

fn Rush.next_wish(edit self, cart: CartId) -> Wish {
  if @rng.below(@requests_left()) < @reads_left {
    @reads_left -= 1
    return :look(cart)
  }

  @updates_left -= 1
  :change(cart, random_change(edit @rng))
}

fn random_change(edit rng: random.Rng) -> Change {
  item = Item.all[rng.below(Item.all.size)]
  match rng.below(10) {
    0 => :clear
    1..=2 => :remove(item)
    else => :add(item, u8(rng.between(1, 3)))
  }
}

// Picks when each crash or outage is due, as the number of requests that are left. The soonest is
// last.
fn plan_failures(count: Size, requests: Int, edit rng: random.Rng) -> List<Int> {
  List.filled_by(count, _ => rng.between(0, requests)).sorted()
}

// A failure strikes a random few ticks after it's due, so that close ones can interrupt a recovery.
fn Rush.strikes(edit self, due: Int?) -> Bool {
  due is some(requests) and @requests_left() <= requests and @rng.chance(0.25)
}

fn Rush.crash_primary_if_due(edit self) {
  if @simulation.is_up(:primary) and @strikes(@planned_crashes.last()) {
    @planned_crashes.pop()
    @simulation.take_down(:primary, failover_time)
    @crashes.push(Crash { at: @simulation.now() })
  }
}

fn Rush.start_outage_if_due(edit self) {
  if not @strikes(@planned_outages.last()) { return }
  node: Node = if @rng.chance(0.5) {
    :witness(@rng.below(@settings.witnesses))
  } else {
    :backup(@rng.below(@settings.backups))
  }

  if @simulation.is_up(node) {
    now = @simulation.now()
    @planned_outages.pop()
    @simulation.take_down(node, outage_time)
    @outages.push(Outage { node, from: now, until: now + outage_time })
  }
}

fn Rush.run_tick(edit self) {
  @simulation.tick()
  deadline = @simulation.now() + tick_length
  while @simulation.next_outcome(deadline) is some(outcome) {
    began = @waiting_since.swap_remove(outcome.request_id().shopper)
      else panic("a request ends only once")
    @timings.push(Timing { route: outcome.route(), latency: @simulation.now() - began })
    @events.push(:ended(outcome))
  }
}

fn Rush.note_recovery(edit self) {
  // The latest crash gets the replacement's own account, and no other record changes.
  claim @crashes.size == old @crashes.size
  claim every at, was in old @crashes {
    if at == @crashes.size - 1
        and was.recovery is none
        and @simulation.cluster.primary.phase is :serving(some(found)) {
      @crashes[at].recovery?.replay == found
    } else {
      @crashes[at] == was
    }
  }

  :serving(some(replay)) = @simulation.cluster.primary.phase else return
  edit crash = @crashes[@crashes.size - 1]
  if crash.recovery is none { crash.recovery = Recovery { at: @simulation.now(), replay } }
}
