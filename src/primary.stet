// The primary puts updates in order, answers at once where it may, and copies its log to backups.
// A replacement first takes the log of one backup, and then replays one frozen witness on top.
import ./cart { CartId, Contents, Update }
import ./ledger { Ledger, Snapshot, Version, has_no_repeats, keeps_order_of, missing_from }
import ./messages { Epoch, Message, Read, ToPrimary, ToShopper }

// How long a replacement asks one witness to freeze before it tries the next.
const ticks_per_witness = 5

pub type Phase =
  | fetching_log
  | freezing(ticks: Size)
  | serving(Replay?)  // The first primary had nothing to replay.

// What a replacement found at the witness: `restored` are the updates that the backup lacked.
pub data Replay { witness: Size, held_count: Size, restored: List<Restored> }
pub data Restored { update: Update, contents: Contents }

// Whether this lists, once each, just the updates that were held and not fetched, with their carts
// as the replayed log leaves them.
pub spec fn Replay.is_account_of(self, held: [Update], fetched: [Update], log: [Update]) -> Bool {
  updates = @restored.map(each => each.update)
  @held_count == held.size
    and has_no_repeats(updates)
    and every update: Update {
      updates.has(update) == (held.has(update) and not fetched.has(update))
    }
    and every each in @restored { each.contents.is_result_of(log, each.update.cart) }
}

// A reply that may leave once the log is backed up as far as `version`.
pub data Waiting { version: Version, reply: ToShopper }

pub type Primary {
  pub readonly epoch: Epoch = 0,
  pub readonly phase: Phase = :serving(none),
  pub readonly witness_count: NodeCount,
  pub readonly ledger: Ledger = Ledger(),
  pub readonly copied: List<Version>,   // How much of the log each backup has confirmed.
  pub readonly backed_up: Version = 0,  // How much of it they have all confirmed.
  pub readonly waiting: List<Waiting> = [],
}
  claim @backed_up <= @ledger.log.size
  claim every version in @copied { @backed_up <= version <= @ledger.log.size }
  claim if @phase is :fetching_log { @ledger.log.is_empty() }
  claim if @phase is not :serving(_) { @waiting.is_empty() }
  claim every each in @waiting { rests_on(each.reply, @ledger.log, each.version) }
  // No reply goes on waiting for what's backed up.
  claim every each in @waiting { each.version > @backed_up }

// Whether all that a reply tells of comes before this point in the log.
pub spec fn rests_on(reply: ToShopper, log: [Update], version: Int) -> Bool {
  0 <= version <= log.size and match reply {
    :backed_up(update) => log[..version].has(update)
    :shown(read, snapshot) => snapshot.version <= version and snapshot.is_from(log, read.cart)
    else => false
  }
}

pub spec fn Primary.is_serving_in(self, epoch: Epoch) -> Bool {
  epoch == @epoch and @phase is :serving(_)
}

pub spec fn Primary.may_send(self, message: Message) -> Bool {
  log = @ledger.log
  match message {
    :to_shopper(:executed(update, epoch)) => @is_serving_in(epoch) and log.has(update)
    :to_shopper(:conflicted(_)) => true
    :to_shopper(reply) => rests_on(reply, log, @backed_up)
    :to_witness(_, :release(epoch, updates)) => @is_serving_in(epoch)
      and every update in updates { log[..@backed_up].has(update) }
    :to_backup(_, :append(epoch, from, updates)) =>
      @is_serving_in(epoch) and from <= log.size and updates == log[from..]
    :to_witness(_, :freeze(epoch)) | :to_backup(_, :fetch(epoch)) => epoch == @epoch
    else => false
  }
}

// What a message may do to a primary.
pub spec fn Primary.may_become(self, next: Primary, message: ToPrimary) -> Bool {
  next.epoch == @epoch
    and @ledger.log.is_prefix_of(next.ledger.log)
    and @may_enter_phase(next, message)
    and next.copied.size == @copied.size
    and every backup, version in next.copied {
      version == @copied[backup]
        or (@phase is :serving(_) and message == :copied(@epoch, backup, version))
    }
}

pub spec fn Primary.may_enter_phase(self, next: Primary, message: ToPrimary) -> Bool {
  match (@phase, message) {
    (:fetching_log, :fetched(epoch, log)) if epoch == @epoch => next.phase is :freezing(_)
      and keeps_order_of(next.ledger.log, log)
      and every update in log { next.ledger.log.has(update) }
    (:freezing(_), :frozen(epoch, witness, held)) if epoch == @epoch => next.phase
        is :serving(some(replay))
      and replay.witness == witness
      and every update in held { next.ledger.log.has(update) }
    else => next.phase == @phase
  }
}

// The log takes a backup's log, then what that lacks of a witness's updates, and then new ones.
pub spec fn Primary.may_log(self, next: [Update], message: ToPrimary) -> Bool {
  log = @ledger.log
  match (@phase, message) {
    (:fetching_log, :fetched(epoch, fetched)) if epoch == @epoch =>
      not has_no_repeats(fetched) or next == fetched
    (:freezing(_), :frozen(epoch, _, held)) if epoch == @epoch =>
      not has_no_repeats(held) or next == log + missing_from(log, held)
    (:serving(_), :execute(update)) if not log.has(update) => next == log + [update]
    else => next == log
  }
}

pub spec fn Primary.has_backed_up(self, cart: CartId) -> Bool {
  every update in @ledger.log[@backed_up..] { update.cart != cart }
}

// Whether an update comes after another of its cart that isn't backed up.
pub spec fn Primary.has_conflict(self, update: Update) -> Bool {
  log = @ledger.log
  any at in 0..log.size {
    log[at] == update and any earlier in @backed_up..at { log[earlier].cart == update.cart }
  }
}

pub spec fn Primary.owes(self, reply: ToShopper) -> Bool {
  any each in @waiting { each.reply == reply }
}

// A read's answer, whether it's sent or put off, is the cart as it stood when the read arrived.
pub spec fn Primary.may_show(self, next: Primary, message: ToPrimary, sent: [Message]) -> Bool {
  every read: Read {
    every snapshot: Snapshot {
      reply = ToShopper.shown(read, snapshot)
      if (next.owes(reply) or sent.has(:to_shopper(reply))) and not @owes(reply) {
        @phase is :serving(_)
          and message == :show(read)
          and snapshot.is_latest(@ledger.log, read.cart)
      }
    }
  }
}

pub spec fn Primary.differs_only_in_ticks(self, next: Primary) -> Bool {
  next.epoch == @epoch
    and next.ledger.log == @ledger.log
    and next.copied == @copied
    and next.backed_up == @backed_up
    and next.waiting == @waiting
    and if @phase is :freezing(_) { next.phase is :freezing(_) } else { next.phase == @phase }
}

pub spec fn Primary.is_replacement_for(self, dead: Primary) -> Bool {
  @epoch == dead.epoch + 1
    and @phase is :fetching_log
    and @copied.size == dead.copied.size
    and every version in @copied { version == 0 }
}

pub type NodeCount = Int where 1 <= it <= Size.largest(), "must be from 1 to 2^56"

pub fn Primary.new(witness_count: NodeCount, backup_count: NodeCount) -> Primary {
  Primary { witness_count, copied: List.filled(backup_count, 0) }
}

// The node that takes over when this one has crashed. It knows only the cluster's shape.
pub fn Primary.replacement(self) -> Primary {
  claim result.is_replacement_for(self)

  Primary {
    epoch: @epoch + 1,
    phase: :fetching_log,
    witness_count: @witness_count,
    copied: List.filled(@copied.size, 0),
  }
}

pub fn Primary.receive(edit self, message: ToPrimary) -> List<Message> {
  claim (old self).may_become(self, message)
  claim every sent in result { @may_send(sent) }
  claim (old self).may_log(@ledger.log, message)
  claim (old self).may_show(self, message, result)
  claim if old @phase is :freezing(_) and message is :frozen(epoch, _, held) and epoch == @epoch {
    @phase is :serving(some(replay)) and replay.is_account_of(held, old @ledger.log, @ledger.log)
  }

  // No confirmation is ignored, and what every backup has confirmed counts as backed up at once.
  claim if message is :copied(epoch, backup, version) and (old self).is_serving_in(epoch) {
    @copied[backup] >= version and @copied.min() == @backed_up
  }

  // A reply that's put off is never dropped.
  claim every each in old @waiting { @waiting.has(each) or result.has(:to_shopper(each.reply)) }

  // A new update gets the early answer, and a read an immediate one, just if its cart is backed up.
  claim if old @phase is :serving(_)
      and message is :execute(update)
      and not (old @ledger.log).has(update) {
    result.has(:to_shopper(:executed(update, @epoch))) == (old self).has_backed_up(update.cart)
  }

  claim if old @phase is :serving(_) and message is :show(read) {
    reply = ToShopper.shown(read, @ledger.snapshot(read.cart))
    if @has_backed_up(read.cart) {
      result == [:to_shopper(reply)]
    } else {
      result.is_empty() and @owes(reply)
    }
  }

  // However often an update is sent, its shopper is told at once how it stands.
  claim if old @phase is :serving(_) and message is :execute(update) {
    if @ledger.log[..@backed_up].has(update) {
      result == [:to_shopper(:backed_up(update))]
    } else if @has_conflict(update) {
      result == [:to_shopper(:conflicted(update))]
    } else {
      result == [:to_shopper(:executed(update, @epoch))]
    }
  }

  match @phase {
    :serving(_) => return @serve(message)
    :fetching_log => if message is :fetched(epoch, log) and epoch == @epoch { @adopt(log) }
    :freezing(_) => if message is :frozen(epoch, witness, held) and epoch == @epoch {
      @replay(witness, held)
    }
  }

  []
}

pub fn Primary.tick(edit self) -> List<Message> {
  claim (old self).differs_only_in_ticks(self)
  claim every sent in result { @may_send(sent) and sent is not :to_shopper(_) }

  // Each backup that's behind is sent all that it hasn't confirmed.
  claim every backup, from in @copied {
    if @phase is :serving(_) and from < @ledger.log.size {
      result.has(:to_backup(backup, :append(@epoch, from, @ledger.log[from..])))
    }
  }

  match @phase {
    :serving(_) => @batches()
    :fetching_log =>
      List.filled_by(@copied.size, backup => Message.to_backup(backup, :fetch(@epoch)))
    :freezing(ticks) => {
      @phase = :freezing(ticks + 1)
      [:to_witness((@epoch + ticks / ticks_per_witness) % @witness_count, :freeze(@epoch))]
    }
  }
}

// Each resend puts off its reply again. This keeps just the first of those that are alike.
pub fn Primary.drop_repeated_replies(edit self) {
  claim every each: Waiting { @waiting.has(each) == (old @waiting).has(each) }

  @waiting = Set.of(@waiting).keys()
}

// Any backup will do, since an update only counts as backed up once they all have it.
fn Primary.adopt(edit self, log: [Update]) {
  proved require @phase is :fetching_log

  @ledger.replay(log)
  @phase = :freezing(0)
}

// Any witness will do too, since an update is only acknowledged early once they all have it.
// None of the recovered log counts as backed up yet, so reads of it wait.
fn Primary.replay(edit self, witness: Size, held: [Update]) {
  claim @phase is :serving(some(replay))
    and replay.is_account_of(held, old @ledger.log, @ledger.log)

  fetched = @ledger.log.size
  @ledger.replay(held)
  restored = @ledger.log[fetched..].map(update => Restored {
    update,
    contents: @ledger.snapshot(update.cart).contents,
  })

  @phase = :serving(Replay { witness, held_count: held.size, restored })
}

fn Primary.serve(edit self, message: ToPrimary) -> List<Message> {
  proved require @phase is :serving(_)

  match message {
    :execute(update) => @execute(update)
    :show(read) => @show(read)
    :copied(epoch, backup, version) if epoch == @epoch => @confirm(backup, version)
    :still_holding(witness, updates) => @release_again(witness, updates)
    :copied(_, _, _) | :fetched(_, _) | :frozen(_, _, _) => []
  }
}

// Sends each backup all that it hasn't confirmed, which both batches and retries.
fn Primary.batches(self) -> List<Message> {
  var batches = List<Message>()
  for backup, from in @copied {
    if from < @ledger.log.size {
      batches.push(:to_backup(backup, :append(@epoch, from, copy @ledger.log[from..])))
    }
  }

  batches
}

// A resent update is answered like a new one, since the first answer may have been lost.
fn Primary.execute(edit self, update: Update) -> List<Message> {
  proved require @phase is :serving(_)

  @ledger.apply(update)
  version = @ledger.version_of(update) else panic("it has just been applied")
  if version <= @backed_up { return [:to_shopper(:backed_up(update))] }

  // The primary can't tell whether every witness stored it, so the slow answer always follows.
  @waiting.push(Waiting { version, reply: :backed_up(update) })
  is_conflict = @ledger.base_of(version) > @backed_up
  [:to_shopper(if is_conflict { :conflicted(update) } else { :executed(update, @epoch) })]
}

// The answer is fixed now, so that a stream of later updates can't keep a read waiting.
fn Primary.show(edit self, read: Read) -> List<Message> {
  proved require @phase is :serving(_)

  // A read that touches an update which isn't backed up gets no answer yet.
  claim if @ledger.log[@backed_up..].any(update => update.cart == read.cart) { result.is_empty() }

  snapshot = @ledger.snapshot(read.cart)
  reply = ToShopper.shown(read, snapshot)
  if snapshot.version <= @backed_up { return [:to_shopper(reply)] }
  @waiting.push(Waiting { version: snapshot.version, reply })
  []
}

fn Primary.confirm(edit self, backup: Size, version: Version) -> List<Message> {
  require version <= @ledger.log.size
  proved require @phase is :serving(_)
  claim every sent in result { @may_send(sent) }

  @copied[backup] = max(@copied[backup], version)
  reached = @copied.min() else panic("a backup has just confirmed")
  if reached <= @backed_up { return [] }

  releases = @releases(@ledger.log[@backed_up..reached])
  @advance_to(reached) + releases
}

pub fn Primary.releases(self, updates: [Update]) -> List<Message> {
  List.filled_by(
    @witness_count,
    witness => Message.to_witness(witness, :release(@epoch, copy updates)),
  )
}

// Counts the log as backed up this far, and returns the replies that were waiting for that.
fn Primary.advance_to(edit self, reached: Version) -> List<Message> {
  proved require @copied.min() == reached
  claim every sent in result { @may_send(sent) }
  claim every each in old @waiting { @waiting.has(each) or result.has(:to_shopper(each.reply)) }

  @backed_up = reached
  ready = @waiting.filter(each => each.version <= reached)
  @waiting.retain(each => each.version > reached)
  ready.map(each => Message.to_shopper(each.reply))
}

fn Primary.release_again(self, witness: Size, held: [Update]) -> List<Message> {
  [:to_witness(witness, :release(@epoch, held.filter(update => @is_backed_up(update))))]
}

// Whether a read that arrived now would wait for the backups. A recovering primary ignores it.
pub fn Primary.would_put_off(self, read: Read) -> Bool {
  claim result == (@phase is :serving(_) and not @has_backed_up(read.cart))

  @phase is :serving(_) and @ledger.snapshot(read.cart).version > @backed_up
}

pub fn Primary.is_backed_up(self, update: Update) -> Bool {
  @ledger.version_of(update) is some(version) and version <= @backed_up
}
