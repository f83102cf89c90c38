// The primary puts updates in order, answers at once where it may, and copies its log to backups.
// A replacement first takes the log of one backup, and then replays one frozen witness on top.
import ./cart { Contents, Update }
import ./ledger { Ledger, Version }
import ./messages { Epoch, Message, Read, ToPrimary, ToShopper }

// How long a replacement asks one witness to freeze before it tries the next.
const ticks_per_witness = 5

pub type Phase =
  | fetching_log
  | freezing(ticks: Size)
  | serving(Replay?)  // The first primary had nothing to replay.

// What a replacement found at the witness: `restored` are the updates that the backup lacked.
pub data Replay { witness: Size, held_count: Size, restored: List<Restored> }
pub data Restored { update: Update, contents: Contents }

// A reply that may leave once the log is backed up as far as `version`.
pub data Waiting { version: Version, reply: ToShopper }

pub type Primary {
  pub readonly epoch: Epoch = 0,
  pub readonly phase: Phase = :serving(none),
  pub readonly witness_count: NodeCount,
  pub readonly ledger: Ledger = Ledger(),
  pub readonly copied: List<Version>,   // How much of the log each backup has confirmed.
  pub readonly backed_up: Version = 0,  // How much of it they have all confirmed.
  pub readonly waiting: List<Waiting> = [],
}

pub type NodeCount = Int where 1 <= it <= Size.largest(), "must be from 1 to 2^56"

pub fn Primary.new(witness_count: NodeCount, backup_count: NodeCount) -> Primary {
  Primary { witness_count, copied: List.filled(backup_count, 0) }
}

// The node that takes over when this one has crashed. It knows only the cluster's shape.
pub fn Primary.replacement(self) -> Primary {
  Primary {
    epoch: @epoch + 1,
    phase: :fetching_log,
    witness_count: @witness_count,
    copied: List.filled(@copied.size, 0),
  }
}

pub fn Primary.receive(edit self, message: ToPrimary) -> List<Message> {
  match @phase {
    :serving(_) => return @serve(message)
    :fetching_log => if message is :fetched(epoch, log) and epoch == @epoch { @adopt(log) }
    :freezing(_) => if message is :frozen(epoch, witness, held) and epoch == @epoch {
      @replay(witness, held)
    }
  }

  []
}

pub fn Primary.tick(edit self) -> List<Message> {
  match @phase {
    :serving(_) => @batches()
    :fetching_log =>
      List.filled_by(@copied.size, backup => Message.to_backup(backup, :fetch(@epoch)))
    :freezing(ticks) => {
      @phase = :freezing(ticks + 1)
      [:to_witness((@epoch + ticks / ticks_per_witness) % @witness_count, :freeze(@epoch))]
    }
  }
}

// Any backup will do, since an update only counts as backed up once they all have it.
fn Primary.adopt(edit self, log: [Update]) {
  @ledger.replay(log)
  @phase = :freezing(0)
}

// Any witness will do too, since an update is only acknowledged early once they all have it.
// None of the recovered log counts as backed up yet, so reads of it wait.
fn Primary.replay(edit self, witness: Size, held: [Update]) {
  fetched = @ledger.log.size
  @ledger.replay(held)
  restored = @ledger.log[fetched..].map(update => Restored {
    update,
    contents: @ledger.snapshot(update.cart).contents,
  })

  @phase = :serving(Replay { witness, held_count: held.size, restored })
}

fn Primary.serve(edit self, message: ToPrimary) -> List<Message> {
  match message {
    :execute(update) => @execute(update)
    :show(request) => @show(request)
    :copied(epoch, backup, version) if epoch == @epoch => @confirm(backup, version)
    :still_holding(witness, updates) => @release_again(witness, updates)
    :copied(_, _, _) | :fetched(_, _) | :frozen(_, _, _) => []
  }
}

// Sends each backup all that it hasn't confirmed, which both batches and retries.
fn Primary.batches(self) -> List<Message> {
  var batches = List<Message>()
  for backup, from in @copied {
    if from < @ledger.log.size {
      batches.push(:to_backup(backup, :append(@epoch, from, copy @ledger.log[from..])))
    }
  }

  batches
}

fn Primary.execute(edit self, update: Update) -> List<Message> {
  if @ledger.version_of(update) is some(version) {
    return @reply_after(version, :backed_up(update))
  }

  is_conflict = @ledger.snapshot(update.cart).version > @backed_up
  @ledger.apply(update)

  // The primary can't tell whether every witness stored it, so the slow answer always follows.
  @waiting.push(Waiting { version: @ledger.log.size, reply: :backed_up(update) })
  [:to_shopper(if is_conflict { :conflicted(update) } else { :executed(update, @epoch) })]
}

// The answer is fixed now, so that a stream of later updates can't keep a read waiting.
fn Primary.show(edit self, request: Read) -> List<Message> {
  snapshot = @ledger.snapshot(request.cart)
  @reply_after(snapshot.version, :shown(request, snapshot))
}

fn Primary.reply_after(edit self, version: Version, reply: ToShopper) -> List<Message> {
  if version <= @backed_up { return [:to_shopper(reply)] }
  @waiting.push(Waiting { version, reply })
  []
}

fn Primary.confirm(edit self, backup: Size, version: Version) -> List<Message> {
  @copied[backup] = max(@copied[backup], version)
  reached = @copied.min() else panic("a backup has just confirmed")
  if reached <= @backed_up { return [] }

  var sent: List<Message> =
    @waiting.filter(each => each.version <= reached).map(each => Message.to_shopper(each.reply))
  for witness in 0..@witness_count {
    sent.push(:to_witness(witness, :release(@epoch, copy @ledger.log[@backed_up..reached])))
  }

  @waiting.retain(each => each.version > reached)
  @backed_up = reached
  sent
}

fn Primary.release_again(self, witness: Size, held: [Update]) -> List<Message> {
  [:to_witness(witness, :release(@epoch, held.filter(update => @is_backed_up(update))))]
}

fn Primary.is_backed_up(self, update: Update) -> Bool {
  @ledger.version_of(update) is some(version) and version <= @backed_up
}
