// The lemmas that cluster.stet cites as its nodes take their steps.
part of history

pub proof fn request_begins(past: History, servers: Servers, request: Request, settled: [Update]) {
  require servers.is_sound(), servers.witnesses.size > 0, servers.backups.size > 0
  require past.explains(servers), not past.wishes.has(request.id)
  require every update in settled { servers.keeps(update) }

  spec next = past.with_request(request, settled)
  claim past.may_become(next, servers, servers)

  // A settled update is at a backup or a witness, so its id isn't the new one.
  prove past.has_all(servers.backups[0].log)
  prove past.has_all(settled)
  prove every earlier: Update {
    every id: RequestId {
      next.precedes(earlier, id)
        == (past.precedes(earlier, id) or (id == request.id and settled.has(earlier)))
    }
  }
}

pub proof fn primary_step(
  past: History,
  before: Servers,
  body: ToPrimary,
  next: Primary,
  sent: [Message],
) {
  require before.is_sound(), before.admits(:to_primary(body))
  require past.explains(before), past.admits(:to_primary(body), before.durable)
  require before.primary.may_become(next, body), before.primary.may_log(next.ledger.log, body)
  require before.primary.may_show(next, body, sent),
    every message in sent { next.may_send(message) }

  spec after = before.with_primary(next)
  spec now = past.with_log_of(next)
  claim past.may_become(now, before, after)
  claim every message in sent { now.admits(message, after.durable) }

  safety.primary_step(before, body, next)
  log_stays_allowed(past, before, body, next)
  prove every earlier: Update {
    every id: RequestId { now.precedes(earlier, id) == past.precedes(earlier, id) }
  }

  prove every read: Read {
    every snapshot: Snapshot {
      if next.owes(:shown(read, snapshot)) or sent.has(:to_shopper(:shown(read, snapshot))) {
        past.is_fresh(read, snapshot, next.ledger.log)
      }
    }
  }
}

proof fn log_stays_allowed(past: History, before: Servers, body: ToPrimary, next: Primary) {
  require before.is_sound(), before.admits(:to_primary(body))
  require past.explains(before), past.admits(:to_primary(body), before.durable)
  require before.primary.may_log(next.ledger.log, body)
  claim past.allows(next.ledger.log)

  log = before.primary.ledger.log
  prove past.allows(log)
  if before.primary.phase is :freezing(_)
      and body is :frozen(epoch, _, held)
      and epoch == before.primary.epoch {
    // A witness holds one update of a cart, so an earlier one can only have been kept by the
    // backups.
    prove every update in held { past.is_ready_for(log, update.id, update.cart) }
  }
}

pub proof fn primary_crashes(past: History, before: Servers, next: Primary) {
  require before.is_sound(), past.explains(before), next.is_replacement_for(before.primary)
  claim past.may_become(past.with_crash(), before, before.with_primary(next))
}

pub proof fn witness_step(
  past: History,
  before: Servers,
  index: Size,
  body: ToWitness,
  next: Witness,
) {
  require before.is_sound(), before.admits(:to_witness(index, body))
  require past.explains(before), past.admits(:to_witness(index, body), before.durable)
  require index < before.witnesses.size and before.witnesses[index].may_become(next, body)
  claim past.explains(before.with_witness(index, next))
  claim every sent: Message {
    if next.may_send(sent) { past.admits(sent, before.durable) }
  }

  safety.witness_step(before, index, body, next)
}

pub proof fn backup_step(
  past: History,
  before: Servers,
  index: Size,
  body: ToBackup,
  next: Backup,
) {
  require past.explains(before), past.admits(:to_backup(index, body), before.durable)
  require index < before.backups.size and before.backups[index].may_become(next, body)
  claim past.explains(before.with_backup(index, next))
  claim every sent: Message {
    if next.may_answer(body, sent) { past.admits(sent, before.durable) }
  }
}
