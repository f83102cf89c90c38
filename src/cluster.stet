// All the nodes together. It hands each message to its node, and knows nothing about time or
// delivery.
import ./backup { Backup }
import ./cart { CartId, Item, RequestId, Update, quantity_after }
import ./history { History }
import ./ledger { has_no_repeats, missing_from }
import ./messages { Message, Node, ToBackup, ToPrimary, ToShopper, ToWitness }
import ./primary { NodeCount, Primary }
import ./safety { Servers }
import ./shopper { Outcome, Request, Shopper, Wish }
import ./witness { Witness }

part proofs/replay

pub type Cluster {
  pub readonly primary: Primary,
  pub readonly witnesses: List<Witness>,
  pub readonly backups: List<Backup>,
  pub readonly shoppers: List<Shopper>,
  acknowledged: ProofOnly<List<Update>> = proof_only([]),
  durable: ProofOnly<List<Update>> = proof_only([]),
  unparked: ProofOnly<List<Update>> = proof_only([]),
  history: ProofOnly<History> = proof_only(History()),
}
  // Every acknowledged update is at every backup, or else at every witness.
  claim every update in @acknowledged {
    @is_at_every_backup(update) or @is_at_every_witness(update)
  }
  // Whichever primary is serving, after however many crashes, has applied it exactly once.
  claim every update in @acknowledged {
    if @primary.phase is :serving(_) { @primary.ledger.log.count_of(update) == 1 }
  }
  // What has been backed up stays at every backup, in the same order.
  claim every backup in @backups { @durable.is_prefix_of(backup.log) }
  claim every method { (old @durable).is_prefix_of(@durable) }
  // No acknowledgment is taken back.
  claim every method { (old @acknowledged).is_prefix_of(@acknowledged) }
  // The log has only what shoppers asked for, and no request twice.
  claim @history.has_all(@primary.ledger.log)
  claim every at, update in @primary.ledger.log {
    every earlier in 0..at { @primary.ledger.log[earlier].id != update.id }
  }
  // An update is applied on top of each update of its cart that was acknowledged before it began.
  claim @history.is_in_order(@primary.ledger.log)
  claim every backup in @backups { @history.is_in_order(backup.log) }
  // Only `begin` changes the record of requests.
  claim every method except [begin] {
    identical(@history.wishes, old @history.wishes)
      and identical(@history.starts, old @history.starts)
  }
  // "Every witness" and "every backup" never mean fewer than there were, or none.
  claim @witnesses.size > 0 and @backups.size > 0
  claim every method {
    @witnesses.size == old @witnesses.size and @backups.size == old @backups.size
  }
  claim @primary.witness_count == @witnesses.size
  // These are the reasons for those.
  claim @servers().is_sound()
  claim every update in @acknowledged { @servers().keeps(update) }
  claim every shopper in @shoppers { @servers().admits_shopper(shopper) }
  claim @history.explains(@servers())
  claim every index, shopper in @shoppers {
    shopper.index == index and @history.admits_shopper(shopper)
  }
  claim @history.has_all(@acknowledged)
  // An update that has begun is either acknowledged or still open, and never both.
  claim every update: Update {
    if @history.has(Request.of_update(update)) { @acknowledged.has(update) != @is_open(update) }
  }
  claim every earlier: Update {
    every id: RequestId {
      if @history.precedes(earlier, id) { @acknowledged.has(earlier) or @durable.has(earlier) }
    }
  }

spec fn Cluster.servers(self) -> Servers {
  Servers {
    primary: @primary,
    witnesses: @witnesses,
    backups: @backups,
    durable: @durable,
    unparked: @unparked,
  }
}

// Whether some node could have sent this message.
pub spec fn Cluster.admits(self, message: Message) -> Bool {
  @servers().admits(message) and @history.admits(message, @durable)
}

spec fn Cluster.is_at_every_backup(self, update: Update) -> Bool {
  every backup in @backups { backup.log.has(update) }
}

spec fn Cluster.is_at_every_witness(self, update: Update) -> Bool {
  every witness in @witnesses { witness.holds(update) }
}

spec fn Cluster.is_open(self, update: Update) -> Bool {
  @shoppers.get(update.id.shopper) is some(owner)
    and owner.open_request() == Request.of_update(update)
}

// Whether a replacement has taken a log without this update, and has yet to replay a witness.
spec fn Cluster.is_due_for_replay(self, update: Update) -> Bool {
  @primary.phase is :freezing(_) and not @primary.ledger.log.has(update)
}

// Whether an acknowledgment rests on the witnesses.
pub spec fn Cluster.must_stay_parked(self, update: Update) -> Bool {
  @acknowledged.has(update) and (not @is_at_every_backup(update) or @is_due_for_replay(update))
}

// Whether all that could be delivered before a step still can be, along with what the step sent.
pub spec fn Cluster.follows(self, before: Cluster, sent: [Message]) -> Bool {
  every message in sent { @admits(message) } and every message: Message {
    if before.admits(message) { @admits(message) }
  }
}

// A server reacts to a message with more messages, and a shopper perhaps with an outcome.
pub data Reaction { sent: List<Message> = [], outcome: Outcome? = none }

pub fn Cluster.new(
  witness_count: NodeCount,
  backup_count: NodeCount,
  shopper_count: Size,
) -> Cluster {
  claim result.witnesses.size == witness_count and result.backups.size == backup_count

  Cluster {
    primary: Primary(witness_count, backup_count),
    witnesses: List.filled_by(witness_count, index => Witness(index)),
    backups: List.filled_by(backup_count, index => Backup(index)),
    shoppers: List.filled_by(shopper_count, index => Shopper(index, witness_count)),
  }
}

pub fn Cluster.begin(edit self, shopper: Size, wish: Wish) -> List<Message> {
  claim @follows(old self, result)

  spec request = Request { id: (old @shoppers)[shopper].next_id(), wish }

  // The wish gets an id that no request has had.
  claim not (old @history).wishes.has(request.id)
  claim identical(@history, (old @history).with_request(request, @acknowledged + @durable))
  claim @shoppers[shopper].open_request() == request

  // All that has been acknowledged, or that a read could have shown, precedes it.
  claim every update in @acknowledged + @durable { @history.precedes(update, request.id) }

  sent = @shoppers[shopper].begin(wish)
  @history = proof_only(@history.with_request(request, @acknowledged + @durable))
  proof history.request_begins(
    old @history,
    (old self).servers(),
    request,
    @acknowledged + @durable,
  )
  sent
}

// Sends a shopper's open request again, without waiting for its timer.
pub fn Cluster.resend(self, shopper: Size) -> List<Message> {
  claim every message in result { @admits(message) }

  @shoppers[shopper].request_messages()
}

// Releases this update at every witness again, without waiting to be asked.
pub fn Cluster.repeat_release(self, update: Update) -> List<Message> {
  proved require @primary.is_backed_up(update)
  claim every message in result { @admits(message) }

  @primary.releases([update])
}

pub fn Cluster.deliver(edit self, message: Message) -> Reaction {
  proved require @admits(message)
  claim @follows(old self, result.sent)
  claim if result.outcome is some(:acknowledged(update, _)) { @acknowledged.has(update) }

  // An outcome answers its shopper's open request, with the cart and the change that were asked
  // for.
  claim if result.outcome is some(outcome) {
    request = Request.of_outcome(outcome)
    @history.has(request) and (old @shoppers)[request.id.shopper].open_request() == request
  }

  // An update is acknowledged early only when every witness has stored it. One may have let go of
  // it while its answer was on the way, but only because every backup has it.
  claim if result.outcome is some(:acknowledged(update, :fast)) {
    every witness in @witnesses {
      witness.has_stored(update) and (witness.holds(update) or @is_at_every_backup(update))
    }
  }

  // The slow path ends only when every backup has the update.
  claim if result.outcome is some(:acknowledged(update, :conflict | :fallback)) {
    @is_at_every_backup(update)
  }

  // A read shows a cart that is made of backed-up updates alone.
  claim if result.outcome is some(:seen(read, snapshot)) { snapshot.is_from(@durable, read.cart) }

  // Those include each update of the cart that was acknowledged before the read began.
  claim if result.outcome is some(:seen(read, snapshot)) {
    @history.is_fresh(read, snapshot, @durable)
  }

  // A recovery lists just the updates that its witness really holds and the backup's log lacked.
  claim if old @primary.phase is not :serving(_) and @primary.phase is :serving(found) {
    found is some(replay)
      and @witnesses.get(replay.witness) is some(witness)
      and replay.is_account_of(witness.held.values(), old @primary.ledger.log, @primary.ledger.log)
  }

  match message {
    :to_primary(body) => Reaction { sent: @deliver_to_primary(body) }
    :to_witness(index, body) => Reaction { sent: @deliver_to_witness(index, body) }
    :to_backup(index, body) => Reaction { sent: @deliver_to_backup(index, body) }
    :to_shopper(body) => Reaction { outcome: @deliver_to_shopper(body) }
  }
}

pub fn Cluster.tick(edit self, node: Node) -> List<Message> {
  claim @follows(old self, result)

  match node {
    :primary => @primary.tick()
    :witness(index) => @witnesses[index].tick()
    :backup(_) => []
    :shopper(index) => @shoppers[index].tick()
  }
}

pub fn Cluster.drop_repeated_replies(edit self) {
  claim @follows(old self, [])

  @primary.drop_repeated_replies()
}

pub fn Cluster.crash_primary(edit self) {
  claim @follows(old self, [])

  // The crash is a real one: the replacement has none of the dead primary's log.
  claim @primary.is_replacement_for(old @primary) and @primary.ledger.log.is_empty()

  @primary = @primary.replacement()
  @history = proof_only(@history.with_crash())

  // No promise to a shopper rested on the dead primary's memory alone.
  proof safety.primary_crashes((old self).servers(), @primary)
  proof history.primary_crashes(old @history, (old self).servers(), @primary)
}

// Has a witness drop its update of this cart, and returns whether it did. It keeps one that's
// acknowledged and not yet backed up, since a crash could then lose it.
//
// No message may be in flight, or a late answer could vouch for what was dropped.
pub fn Cluster.free(edit self, index: Size, cart: CartId) -> Bool {
  spec before = (old @witnesses)[index]

  claim result == (before.held.get(cart) is some(update) and not @must_stay_parked(update))
  claim if result {
    @witnesses[index].is_freed_from(before, cart)
  } else {
    identical(self, old self)
  }

  claim every at, witness in @witnesses { at == index or identical(witness, (old @witnesses)[at]) }
  claim every update: Update {
    @must_stay_parked(update) == (old self).must_stay_parked(update)
  }

  // Every request stays open.
  claim @shoppers.size == old @shoppers.size
  claim every at, shopper in @shoppers {
    shopper.open_request() == (old @shoppers)[at].open_request()
  }

  update = @witnesses[index].held.get(cart) else return false
  if @is_acknowledged(update) {
    if not @outlives_witnesses(update) { return false }
    @unparked = proof_only(@unparked + [update])
  }

  @witnesses[index].free(cart)
  @shoppers[update.id.shopper].forget_stored(update, index)
  true
}

// The list of acknowledgments exists only in proofs, so this asks the shopper. A shopper never
// gives up on a request, so an update that it has sent and no longer awaits has been acknowledged.
fn Cluster.is_acknowledged(self, update: Update) -> Bool {
  proved require @history.has(Request.of_update(update))
  claim result == @acknowledged.has(update)

  not @shoppers[update.id.shopper].is_awaiting(update)
}

// Whether every backup has this update, as does the primary if it has taken a log. The primary may
// not know that, since it loses count in a crash.
fn Cluster.outlives_witnesses(self, update: Update) -> Bool {
  claim result
    == (@is_at_every_backup(update)
      and (@primary.phase is :fetching_log or @primary.ledger.log.has(update)))

  if @primary.is_backed_up(update) { return true }

  // Each backup's log begins with all that the primary counts as backed up. The update isn't in
  // that part, so searching just the rest misses nothing, and keeps `free` quick after a long sale.
  @backups.all(backup => backup.log[@primary.backed_up..].has(update))
    and (@primary.phase is :fetching_log or @primary.ledger.version_of(update) is not none)
}

fn Cluster.deliver_to_primary(edit self, body: ToPrimary) -> List<Message> {
  proved require @admits(:to_primary(body))
  claim @follows(old self, result)

  spec before = @servers()
  sent = @primary.receive(body)
  @durable = proof_only(before.with_primary(@primary).durable)
  proof safety.primary_step(before, body, @primary)
  proof safety.primary_sends(before.with_primary(@primary))
  @history = proof_only(@history.with_log_of(@primary))
  proof history.primary_step(old @history, before, body, @primary, sent)
  sent
}

fn Cluster.deliver_to_witness(edit self, index: Size, body: ToWitness) -> List<Message> {
  proved require @admits(:to_witness(index, body))
  claim @follows(old self, result)

  sent = @witnesses[index].receive(body)
  proof safety.witness_step((old self).servers(), index, body, @witnesses[index])
  proof history.witness_step(@history, (old self).servers(), index, body, @witnesses[index])
  sent
}

fn Cluster.deliver_to_backup(edit self, index: Size, body: ToBackup) -> List<Message> {
  proved require @admits(:to_backup(index, body))
  claim @follows(old self, result)

  sent = @backups[index].receive(body)

  // Even a batch that replaces the whole log begins with all that's durable.
  proof safety.backup_step((old self).servers(), index, body, @backups[index])
  proof history.backup_step(@history, (old self).servers(), index, body, @backups[index])
  sent
}

fn Cluster.deliver_to_shopper(edit self, body: ToShopper) -> Outcome? {
  proved require @admits(:to_shopper(body))

  index = body.request_id().shopper
  outcome = @shoppers[index].receive(body)
  if outcome is some(:acknowledged(update, route)) {
    proof safety.acknowledgment_is_kept(
      (old self).servers(),
      (old @shoppers)[index],
      body,
      update,
      route,
    )
    @acknowledged = proof_only(@acknowledged + [update])
  }

  outcome
}
