// An adversary drives a small cluster, and may deliver any message at any time, or again, or never.
import random
import ./cart { Change }
import ./primary { Replay }
import ./samples { FewServers }

type Adversary {
  cluster: Cluster,
  in_flight: List<Message> = [],
  acknowledged: List<Update> = [],
  // For each shopper, how many updates had been acknowledged when its request began.
  known: Map<Size, Size> = Map(),
  wishes: Map<Size, Wish> = Map(),  // By shopper.
  // Pairs of updates of one cart, where the first was acknowledged before the second began.
  sequences: List<(Update, Update)> = [],
  // Each witness, with each update that it has been seen to hold.
  stored: Set<(Size, Update)> = Set(),
  // The backup's log that the latest replacement took.
  fetched: List<Update> = [],
}

fn Adversary.begin(edit self, index: Size, wish: Wish) {
  if @cluster.shoppers[index].task is not :idle { return }
  @known[index] = @acknowledged.size
  @wishes[index] = wish
  @in_flight += @cluster.begin(index, wish)
  :updating(attempt) = @cluster.shoppers[index].task else return
  @sequences += @earlier_updates(index, wish.cart()).map(earlier => (earlier, attempt.update))
}

fn Adversary.deliver(edit self, message: Message) {
  phase = @cluster.primary.phase
  reaction = @cluster.deliver(message)
  @in_flight += reaction.sent
  if phase is :fetching_log and message is :to_primary(:fetched(_, log)) { @fetched = log }
  if phase is :freezing(_) and @cluster.primary.phase is :serving(some(replay)) {
    @check_replay(replay)
  }

  if message is :to_witness(index, _) {
    for _, update in @cluster.witnesses[index].held { @stored.add((index, update)) }
  }

  outcome = reaction.outcome else return
  @check_outcome(outcome)
  if outcome is :acknowledged(update, _) { @acknowledged.push(update) }
}

fn Adversary.earlier_updates(self, index: Size, cart_id: Size) -> List<Update> {
  @acknowledged[..@known[index]].filter(update => update.cart == cart_id)
}

fn Adversary.check_outcome(self, outcome: Outcome) {
  expect outcome.wish() == @wishes[outcome.request_id().shopper]
  match outcome {
    :acknowledged(update, :fast) =>
      expect @cluster.witnesses.all(each => @stored.has((each.index, update)))
    :acknowledged(update, _) => expect @cluster.backups.all(each => each.log.has(update))
    :seen(read, snapshot) => for each in @cluster.backups {
      shown = each.log[..snapshot.version].filter(update => update.cart == read.cart)
      expect @earlier_updates(read.id.shopper, read.cart).all(update => shown.has(update))
      expect snapshot.contents.quantity(:scarf) == scarves_in(read.cart, shown)
    }
  }
}

fn Adversary.check_replay(self, replay: Replay) {
  held = @cluster.witnesses[replay.witness].held.values()
  expect replay.held_count == held.size
  expect replay.restored.map(each => each.update) == held.filter(update => not @fetched.has(update))
  for each in replay.restored {
    expect each.contents.quantity(:scarf) == scarves_in(each.update.cart, @fetched + [each.update])
  }
}

fn scarves_in(cart_id: Size, log: [Update]) -> Int {
  var scarves = 0
  for update in log.filter(each => each.cart == cart_id) {
    scarves = if update.change is :clear { 0 } else { scarves + 1 }
  }

  scarves
}

fn Adversary.check_survival(self) {
  for update in @acknowledged {
    expect @cluster.backups.all(each => each.log.has(update))
      or @cluster.witnesses.all(each => each.holds(update))
    if @cluster.primary.phase is :serving(_) {
      expect @cluster.primary.ledger.log.count(each => each == update) == 1
    }
  }
}

fn Adversary.check_order(self) {
  applied = @cluster.primary.ledger
  for (earlier, later) in @sequences {
    second = applied.version_of(later) else continue
    expect applied.version_of(earlier) is some(first) and first < second
  }
}

fn Adversary.act(edit self, edit rng: random.Rng) {
  change: Change = if rng.chance(0.8) { :add(:scarf, 1) } else { :clear }
  match rng.below(100) {
    0 => @cluster.crash_primary()
    1..=6 => @begin(rng.below(3), :change(rng.below(3), change))
    7..=8 => @begin(rng.below(3), :look(rng.below(3)))
    9..=16 => @in_flight += @cluster.tick(:primary)
    17..=18 => @in_flight += @cluster.tick(:witness(rng.below(@cluster.witnesses.size)))
    19..=36 => @in_flight += @cluster.tick(:shopper(rng.below(3)))
    else => if not @in_flight.is_empty() {
      // Favoring recent messages keeps the cluster moving, and leaves a few to arrive very late.
      oldest = if rng.chance(0.9) { max(@in_flight.size - 3, 0) } else { 0 }
      message = @in_flight.remove(rng.between(oldest, @in_flight.size - 1))
      if rng.chance(0.15) { @in_flight.insert(0, message) }
      if rng.chance(0.95) { @deliver(message) }
    }
  }
}

// A cart is only freed while no message is in flight, so those that are get lost.
fn Adversary.free(edit self, index: Size, cart_id: Size) -> Bool {
  @in_flight.clear()
  before = @cluster.witnesses.map(each => each.held)
  is_dropped = @cluster.free(index, cart_id)
  for at, each in @cluster.witnesses {
    var expected = copy before[at]
    if is_dropped and at == index { expect expected.swap_remove(cart_id) is not none }
    expect each.held == expected
  }

  if @cluster.witnesses[index].held.get(cart_id) is some(kept) { expect @acknowledged.has(kept) }
  is_dropped
}

fn check_random_schedule(
  seed: Int,
  witnesses: FewServers,
  backups: FewServers,
  frees_carts: Bool = false,
) {
  var adversary = Adversary { cluster: Cluster(witnesses, backups, 3) }, rng = random.new(seed)
  for _ in 0..1500 {
    adversary.act(edit rng)
    if frees_carts and rng.chance(0.03) { _ = adversary.free(rng.below(witnesses), rng.below(3)) }
    adversary.check_survival()
    adversary.check_order()
  }
}

test "without `free`, no schedule loses, repeats or reorders an update, or misleads a read" (
  seed: Int,
  witnesses: FewServers,
  backups: FewServers,
) {
  check_random_schedule(seed, witnesses, backups)
}

test "with `free`, no schedule loses, repeats or reorders an update, or misleads a read" (
  seed: Int,
  witnesses: FewServers,
  backups: FewServers,
) {
  check_random_schedule(seed, witnesses, backups, frees_carts: true)
}

fn Adversary.deliver_all(edit self, is_chosen: fn(Message) -> Bool) {
  while @in_flight.find_where(is_chosen) is some(at) { @deliver(@in_flight.remove(at)) }
}

// Fires every timer and delivers every message, for as long as a recovery and a resend can take.
fn Adversary.relent(edit self) {
  for _ in 0..20 {
    @in_flight += @cluster.tick(:primary)
    for index in 0..@cluster.witnesses.size { @in_flight += @cluster.tick(:witness(index)) }
    for index in 0..@cluster.shoppers.size { @in_flight += @cluster.tick(:shopper(index)) }
    @deliver_all(_ => true)
  }
}

test "once the faults stop, every request ends and every cart is fast again" (
  seed: Int,
  witnesses: FewServers,
  backups: FewServers,
) {
  var adversary = Adversary { cluster: Cluster(witnesses, backups, 3) }, rng = random.new(seed)
  for _ in 0..10 {
    // A short spell leaves no traffic behind it that could happen to repair the cluster.
    for _ in 0..rng.below(if rng.chance(0.5) { 20 } else { 300 }) { adversary.act(edit rng) }
    if rng.chance(0.5) { adversary.cluster.crash_primary() }
    adversary.in_flight.retain(_ => rng.chance(0.5))
    adversary.relent()
    expect adversary.cluster.shoppers.all(each => each.task is :idle)

    // No timer fires, so no backup hears of these updates.
    for index in 0..3 { adversary.begin(index, :change(index, :clear)) }
    adversary.deliver_all(_ => true)
    expect adversary.cluster.shoppers.all(each => each.task is :idle)
    adversary.relent()
  }
}

fn Adversary.recover(edit self) {
  @cluster.crash_primary()
  while @cluster.primary.phase is not :serving(_) {
    for message in @cluster.tick(:primary) {
      for reply in @cluster.deliver(message).sent { @deliver(reply) }
    }
  }
}

test "a fast update survives two crashes, though no backup has seen it" {
  var adversary = Adversary { cluster: Cluster(3, 2, 1) }
  adversary.begin(0, :change(0, :add(:scarf, 1)))
  adversary.deliver_all(_ => true)
  expect adversary.acknowledged.size == 1

  adversary.recover()
  adversary.recover()
  expect adversary.cluster.backups.all(each => each.log.is_empty())
  expect adversary.cluster.primary.ledger.log == adversary.acknowledged
}

test "an update that reaches the witnesses after the freeze isn't acknowledged" {
  var adversary = Adversary { cluster: Cluster(3, 2, 1) }
  adversary.begin(0, :change(0, :add(:scarf, 1)))
  adversary.deliver_all(message => message is not :to_witness(_, _))
  adversary.recover()
  adversary.deliver_all(_ => true)
  expect adversary.acknowledged == []
}

test "the same wish twice takes effect twice, even across a crash" {
  var adversary = Adversary { cluster: Cluster(3, 2, 1) }
  for _ in 0..2 {
    adversary.begin(0, :change(0, :add(:scarf, 1)))
    adversary.deliver_all(_ => true)
    adversary.in_flight += adversary.cluster.tick(:primary) + adversary.cluster.tick(:shopper(0))
    adversary.deliver_all(_ => true)
    adversary.recover()
  }

  expect adversary.acknowledged.size == 2
  expect "{adversary.cluster.primary.ledger.snapshot(0).contents}" == "scarf x2"
}

test "a later update lands on top of a fast one, though a crash wipes both from the log" {
  var adversary = Adversary { cluster: Cluster(3, 2, 2) }
  adversary.begin(0, :change(0, :clear))
  adversary.deliver_all(_ => true)
  adversary.begin(1, :change(0, :add(:scarf, 1)))
  repeats = adversary.in_flight
  adversary.deliver_all(_ => true)

  adversary.recover()
  for message in repeats { adversary.deliver(message) }
  expect adversary.cluster.primary.ledger.log.map(update => update.change)
    == [:clear, :add(:scarf, 1)]
}

test "an update whose answer was lost is still fast when it's resent" {
  var adversary = Adversary { cluster: Cluster(3, 2, 1) }
  adversary.begin(0, :change(0, :add(:scarf, 1)))
  adversary.deliver_all(message => message is not :to_shopper(:executed(_, _)))
  adversary.in_flight.clear()

  while adversary.in_flight.is_empty() { adversary.in_flight = adversary.cluster.tick(:shopper(0)) }
  adversary.deliver_all(_ => true)
  expect adversary.cluster.backups.all(each => each.log.is_empty())
  expect adversary.acknowledged.size == 1
}

test "freeing a cart doesn't drop a fast update that no backup has" {
  var adversary = Adversary { cluster: Cluster(3, 2, 1) }
  adversary.begin(0, :change(0, :add(:scarf, 1)))
  adversary.deliver_all(_ => true)
  for index in 0..3 { expect not adversary.free(index, 0) }

  adversary.recover()
  expect adversary.cluster.primary.ledger.log.size == 1
}

test "a witness that dropped an update has to store it again before it's fast" {
  freed = each(0..3)
  var adversary = Adversary { cluster: Cluster(3, 2, 1) }
  adversary.begin(0, :change(0, :add(:scarf, 1)))
  adversary.deliver_all(message => message is not :to_primary(_))
  expect adversary.free(freed, 0)

  adversary.in_flight = adversary.cluster.resend(0)
  adversary.deliver_all(message => message.recipient() != :witness(freed))
  expect adversary.acknowledged == []

  adversary.deliver_all(_ => true)
  expect adversary.acknowledged.size == 1
}
