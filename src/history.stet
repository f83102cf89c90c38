// Why all that takes effect is what a shopper asked for, and comes after all that was
// acknowledged before it began. Nothing here runs.
//
// As in safety.stet, `explains` describes the servers, and `admits` describes the messages that
// could have been sent.
import ./backup { Backup }
import ./cart { CartId, RequestId, Update }
import ./ledger { Snapshot, has_no_repeats }
import ./messages { Message, Read, ToBackup, ToPrimary, ToWitness }
import ./primary { Primary }
import ./safety { Servers }
import ./shopper { Request, Shopper, Wish }
import ./witness { Witness }

part proofs/history

pub spec data History {
  wishes: SpecMap<RequestId, Wish>,  // Every request that has begun.
  starts: List<Start>,
  logs: List<List<Update>>,  // Each primary's, by epoch, since its batches may outlive it.
}

// The updates that had been acknowledged or backed up when a request began.
pub spec data Start { id: RequestId, settled: List<Update> }

pub spec fn History.new() -> History {
  History { wishes: SpecMap<RequestId, Wish>(), starts: [], logs: [[]] }
}

pub spec fn History.has(self, request: Request) -> Bool { @wishes.get(request.id) == request.wish }

pub spec fn History.has_all(self, updates: [Update]) -> Bool {
  every update in updates { @has(Request.of_update(update)) }
}

pub spec fn History.precedes(self, update: Update, later: RequestId) -> Bool {
  opaque
  any start in @starts { start.id == later and start.settled.has(update) }
}

// Whether a log has every update of this cart that precedes the request.
pub spec fn History.is_ready_for(self, log: [Update], id: RequestId, cart: CartId) -> Bool {
  every earlier: Update {
    if @precedes(earlier, id) and earlier.cart == cart { log.has(earlier) }
  }
}

pub spec fn History.is_in_order(self, log: [Update]) -> Bool {
  every at, update in log { @is_ready_for(log[..at], update.id, update.cart) }
}

pub spec fn History.is_fresh(self, read: Read, snapshot: Snapshot, log: [Update]) -> Bool {
  @has(Request.of_read(read))
    and snapshot.version <= log.size
    and @is_ready_for(log[..snapshot.version], read.id, read.cart)
}

pub spec fn History.allows(self, log: [Update]) -> Bool {
  @has_all(log) and has_no_repeats(log) and @is_in_order(log)
}

pub spec fn History.explains(self, servers: Servers) -> Bool {
  @logs.size == servers.primary.epoch + 1
    and @logs[servers.primary.epoch] == servers.primary.ledger.log
    and every log in @logs { @allows(log) }
    and every backup in servers.backups {
      @logs.get(backup.epoch) is some(log) and backup.log.is_prefix_of(log)
    }
    and every witness in servers.witnesses { @has_all(witness.held.values()) }
    and every read: Read {
      every snapshot: Snapshot {
        if servers.primary.owes(:shown(read, snapshot)) {
          @is_fresh(read, snapshot, servers.primary.ledger.log)
        }
      }
    }
    and every earlier: Update {
      every id: RequestId {
        if @precedes(earlier, id) { servers.keeps(earlier) and earlier.id != id }
      }
    }
}

pub spec fn History.admits(self, message: Message, durable: [Update]) -> Bool {
  match message {
    :to_primary(:execute(update)) | :to_witness(_, :store(update)) =>
      @has(Request.of_update(update))
    :to_primary(:fetched(_, log)) => @allows(log)
    :to_primary(:frozen(_, _, held)) => @has_all(held) and has_no_repeats(held)
    :to_backup(_, :append(epoch, from, updates)) => @logs.get(epoch) is some(log)
      and from + updates.size <= log.size
      and updates == log[from..from + updates.size]
    :to_primary(:show(read)) => @has(Request.of_read(read))
    :to_shopper(:shown(read, snapshot)) => @is_fresh(read, snapshot, durable)
    else => true
  }
}

pub spec fn History.admits_shopper(self, shopper: Shopper) -> Bool {
  is_known = if shopper.open_request() is some(request) { @has(request) } else { true }
  is_known and every id: RequestId {
    if id.shopper == shopper.index and @wishes.has(id) { id.number < shopper.request_count }
  }
}

// What every step guarantees.
pub spec fn History.may_become(self, next: History, before: Servers, after: Servers) -> Bool {
  next.explains(after) and every message: Message {
    if @admits(message, before.durable) { next.admits(message, after.durable) }
  }
}

pub spec fn History.with_request(self, request: Request, settled: [Update]) -> History {
  History {
    ..self,
    wishes: @wishes.with_entry(request.id, request.wish),
    starts: @starts + [Start { id: request.id, settled }],
  }
}

pub spec fn History.with_log_of(self, primary: Primary) -> History {
  History { ..self, logs: @logs.with_item_at(primary.epoch, primary.ledger.log) }
}

pub spec fn History.with_crash(self) -> History { History { ..self, logs: @logs + [[]] } }
