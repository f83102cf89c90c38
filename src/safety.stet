// Why no crash loses an acknowledged update. Nothing here runs.
//
// `is_sound` describes the servers, and `admits` describes the messages that they could have sent.
// Any admitted message keeps them sound, and stays admitted for good, so it doesn't matter when or
// how often it arrives. Freeing a cart is the exception: it leaves them sound, but a message from
// before it may no longer be admitted.
import ./backup { Backup }
import ./cart { Update }
import ./ledger { has_no_repeats }
import ./messages { Epoch, Message, ToBackup, ToPrimary, ToShopper, ToWitness }
import ./primary { Primary }
import ./shopper { Route, Shopper }
import ./witness { Witness }

part proofs/safety

pub spec data Servers {
  primary: Primary,
  witnesses: List<Witness>,
  backups: List<Backup>,
  durable: List<Update>,  // The longest log that any primary has counted as backed up.
  // Updates that were freed at a witness once every backup had them, whether or not it was counted.
  unparked: List<Update>,
}

// Whether a log has all that the witnesses can't be relied on to replay.
spec fn Servers.is_covered_by(self, log: [Update]) -> Bool {
  @durable.is_prefix_of(log) and every update in @unparked { log.has(update) }
}

pub spec fn Servers.is_sound(self) -> Bool {
  has_no_repeats(@durable)
    and @is_primary_sound()
    and every index in 0..@backups.size { @is_backup_sound(index) }
    and every index in 0..@witnesses.size { @is_witness_sound(index) }
}

spec fn Servers.is_primary_sound(self) -> Bool {
  @primary.backed_up <= @durable.size
    and @primary.copied.size == @backups.size
    and (@primary.phase is :fetching_log or @is_covered_by(@primary.ledger.log))
    and match @primary.phase {
      :serving(none) => @primary.epoch == 0
      // The freeze moved that witness on, so it can't store anything more for a dead primary.
      :serving(some(replay)) =>
        @witnesses.get(replay.witness) is some(witness) and witness.epoch == @primary.epoch
      else => true
    }
}

spec fn Servers.is_backup_sound(self, index: Int) -> Bool {
  backup = @backups.get(index) else return false
  confirmed = @primary.copied.get(index) else return false
  backup.index == index
    and @is_covered_by(backup.log)
    and if backup.epoch < @primary.epoch {
      confirmed == 0
    } else {
      @primary.is_serving_in(backup.epoch)
        and backup.log.is_prefix_of(@primary.ledger.log)
        and confirmed <= backup.log.size
    }
}

spec fn Servers.is_witness_sound(self, index: Int) -> Bool {
  witness = @witnesses.get(index) else return false
  witness.index == index
    and witness.epoch <= @primary.epoch
    and (witness.is_frozen or @is_past_recovery(witness.epoch))
}

spec fn Servers.is_past_recovery(self, epoch: Epoch) -> Bool {
  epoch < @primary.epoch or @primary.is_serving_in(epoch)
}

pub spec fn Servers.admits(self, message: Message) -> Bool {
  match message {
    :to_primary(body) => @admits_to_primary(body)
    :to_witness(_, body) => @admits_to_witness(body)
    :to_backup(index, body) => @admits_to_backup(index, body)
    :to_shopper(body) => @admits_to_shopper(body)
  }
}

spec fn Servers.admits_to_primary(self, message: ToPrimary) -> Bool {
  match message {
    :copied(epoch, index, version) => @backups.get(index) is some(backup)
      and epoch <= backup.epoch
      and (epoch < @primary.epoch or version <= backup.log.size)
    :fetched(epoch, log) => epoch <= @primary.epoch
      and (epoch < @primary.epoch or @primary.phase is not :fetching_log or @is_covered_by(log))
    :frozen(epoch, index, held) => @witnesses.get(index) is some(witness)
      and epoch <= witness.epoch
      and (@is_past_recovery(epoch) or held == witness.held.values())
    :execute(_) | :show(_) | :still_holding(_, _) => true
  }
}

spec fn Servers.admits_to_witness(self, message: ToWitness) -> Bool {
  match message {
    :store(_) => true
    :freeze(epoch) => epoch <= @primary.epoch
    :release(epoch, updates) => @is_past_recovery(epoch)
      and every update in updates { @durable.has(update) }
  }
}

spec fn Servers.admits_to_backup(self, index: Size, message: ToBackup) -> Bool {
  log = @primary.ledger.log
  match message {
    :fetch(epoch) => epoch <= @primary.epoch
    :append(epoch, from, updates) => {
      would_replace = from == 0 and @backups.get(index) is some(backup) and backup.epoch < epoch
      is_in_log = from + updates.size <= log.size and updates == log[from..from + updates.size]
      @is_past_recovery(epoch)
        and (epoch < @primary.epoch or is_in_log)
        and (not would_replace or @is_covered_by(updates))
    }
  }
}

pub spec fn Servers.admits_to_shopper(self, message: ToShopper) -> Bool {
  log = @primary.ledger.log
  match message {
    :stored(update, epoch, index) => {
      was_replayed = epoch < @primary.epoch
        and @primary.phase is :serving(some(replay))
        and replay.witness == index
      @witnesses.get(index) is some(witness)
        and witness.has_stored(update)
        and (witness.holds(update) or @durable.has(update))
        and (not was_replayed or log.has(update))
    }
    :executed(update, epoch) =>
      @is_past_recovery(epoch) and (epoch < @primary.epoch or log.has(update))
    :backed_up(update) => @durable.has(update)
    :shown(read, snapshot) => snapshot.is_from(@durable, read.cart)
    :conflicted(_) => true
  }
}

// A shopper remembers only answers that are admitted.
pub spec fn Servers.admits_shopper(self, shopper: Shopper) -> Bool {
  shopper.witness_count == @witnesses.size and every answer: ToShopper {
    if shopper.has_heard(answer) { @admits(:to_shopper(answer)) }
  }
}

// Any replacement would find this update, and a primary that's serving has it.
pub spec fn Servers.keeps(self, update: Update) -> Bool {
  (@durable.has(update)
      or @unparked.has(update)
      or every witness in @witnesses { witness.holds(update) })
    and (@primary.phase is not :serving(_) or @primary.ledger.log.has(update))
}

// What every step of a server guarantees.
pub spec fn Servers.may_become(self, next: Servers) -> Bool {
  next.is_sound()
    and @durable.is_prefix_of(next.durable)
    and every message: Message {
      if @admits(message) { next.admits(message) }
    }
    and every update: Update {
      if @keeps(update) { next.keeps(update) }
    }
}

pub spec fn Servers.with_primary(self, next: Primary) -> Servers {
  durable = if next.backed_up > @durable.size {
    next.ledger.log[..next.backed_up]
  } else {
    @durable
  }

  Servers { ..self, primary: next, durable }
}

pub spec fn Servers.with_witness(self, index: Int, next: Witness) -> Servers {
  Servers { ..self, witnesses: @witnesses.with_item_at(index, next) }
}

pub spec fn Servers.with_backup(self, index: Int, next: Backup) -> Servers {
  Servers { ..self, backups: @backups.with_item_at(index, next) }
}
