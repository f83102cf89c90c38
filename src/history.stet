// Why all that takes effect is what a shopper asked for. Nothing here runs.
//
// As in safety.stet, `explains` describes the servers, and `admits` describes the messages that
// could have been sent.
import ./cart { RequestId, Update }
import ./ledger { has_no_repeats }
import ./messages { Message, ToPrimary }
import ./primary { Primary }
import ./safety { Servers }
import ./shopper { Request, Shopper, Wish }

part proofs/history

pub spec data History {
  wishes: SpecMap<RequestId, Wish>,  // Every request that has begun.
  logs: List<List<Update>>,          // Each primary's, by epoch, since its batches may outlive it.
}

pub spec fn History.new() -> History { History { wishes: SpecMap<RequestId, Wish>(), logs: [[]] } }

pub spec fn History.has(self, request: Request) -> Bool { @wishes.get(request.id) == request.wish }

pub spec fn History.has_all(self, updates: [Update]) -> Bool {
  every update in updates { @has(Request.of_update(update)) }
}

pub spec fn History.allows(self, log: [Update]) -> Bool { @has_all(log) and has_no_repeats(log) }

pub spec fn History.explains(self, servers: Servers) -> Bool {
  @logs.size == servers.primary.epoch + 1
    and @logs[servers.primary.epoch] == servers.primary.ledger.log
    and every log in @logs { @allows(log) }
    and every backup in servers.backups {
      @logs.get(backup.epoch) is some(log) and backup.log.is_prefix_of(log)
    }
    and every witness in servers.witnesses { @has_all(witness.held.values()) }
}

pub spec fn History.admits(self, message: Message) -> Bool {
  match message {
    :to_primary(:execute(update)) | :to_witness(_, :store(update)) =>
      @has(Request.of_update(update))
    :to_primary(:fetched(_, log)) => @allows(log)
    :to_primary(:frozen(_, _, held)) => @has_all(held) and has_no_repeats(held)
    :to_backup(_, :append(epoch, from, updates)) => @logs.get(epoch) is some(log)
      and from + updates.size <= log.size
      and updates == log[from..from + updates.size]
    else => true
  }
}

pub spec fn History.admits_shopper(self, shopper: Shopper) -> Bool {
  is_known = if shopper.open_request() is some(request) { @has(request) } else { true }
  is_known and every id: RequestId {
    if id.shopper == shopper.index and @wishes.has(id) { id.number < shopper.request_count }
  }
}

// What every step guarantees, where `servers` are as it leaves them.
pub spec fn History.may_become(self, next: History, servers: Servers) -> Bool {
  next.explains(servers) and every message: Message {
    if @admits(message) { next.admits(message) }
  }
}

pub spec fn History.with_request(self, request: Request) -> History {
  History { ..self, wishes: @wishes.with_entry(request.id, request.wish) }
}

pub spec fn History.with_log_of(self, primary: Primary) -> History {
  History { ..self, logs: @logs.with_item_at(primary.epoch, primary.ledger.log) }
}

pub spec fn History.with_crash(self) -> History { History { ..self, logs: @logs + [[]] } }
