// One lemma for each kind of step that a node can take.
part of safety

pub proof fn witness_step(before: Servers, index: Size, body: ToWitness, next: Witness) {
  require before.is_sound(), before.admits(:to_witness(index, body))
  require index < before.witnesses.size and before.witnesses[index].may_become(next, body)

  spec after = before.with_witness(index, next)
  claim before.may_become(after)
  claim every sent: Message {
    if next.may_send(sent) { after.admits(sent) }
  }

  prove before.is_witness_sound(index)
  prove after.is_primary_sound()
  prove every at in 0..after.backups.size { after.is_backup_sound(at) } by {
    prove before.is_backup_sound(at)
  }

  prove every at in 0..after.witnesses.size { after.is_witness_sound(at) } by {
    prove before.is_witness_sound(at)
  }

  prove every sent: ToPrimary {
    if before.admits_to_primary(sent) { after.admits_to_primary(sent) }
  }

  prove every sent: ToShopper {
    if before.admits_to_shopper(sent) { after.admits_to_shopper(sent) }
  }

  prove every sent: Message {
    if before.admits(sent) { after.admits(sent) }
  }

  prove every update: Update {
    if before.keeps(update) { after.keeps(update) }
  }
}

pub proof fn backup_step(before: Servers, index: Size, body: ToBackup, next: Backup) {
  require before.is_sound(), before.admits(:to_backup(index, body))
  require index < before.backups.size and before.backups[index].may_become(next, body)

  spec after = before.with_backup(index, next)
  claim before.may_become(after)
  claim every sent: Message {
    if next.may_answer(body, sent) { after.admits(sent) }
  }

  prove before.is_backup_sound(index)
  prove after.is_backup_sound(index)
  prove after.is_primary_sound()
  prove every at in 0..after.backups.size { after.is_backup_sound(at) } by {
    prove before.is_backup_sound(at)
  }

  prove every at in 0..after.witnesses.size { after.is_witness_sound(at) } by {
    prove before.is_witness_sound(at)
  }

  prove every sent: ToPrimary {
    if before.admits_to_primary(sent) { after.admits_to_primary(sent) }
  }

  prove every sent: Message {
    if before.admits(sent) { after.admits(sent) }
  }

  prove every update: Update {
    if before.keeps(update) { after.keeps(update) }
  }
}

pub proof fn primary_step(before: Servers, body: ToPrimary, next: Primary) {
  require before.is_sound(), before.admits(:to_primary(body)), before.primary.may_become(next, body)

  spec after = before.with_primary(next)
  claim before.may_become(after)

  prove next.phase is :fetching_log or before.durable.is_prefix_of(next.ledger.log)
  prove every at in 0..before.backups.size {
    next.copied[at] == 0
      or (before.backups[at].epoch == next.epoch and next.copied[at] <= before.backups[at].log.size)
  } by {
    prove before.is_backup_sound(at)
  }

  prove before.durable.is_prefix_of(after.durable)
  prove every update: Update {
    if before.durable.has(update) { after.durable.has(update) }
  }

  prove every update: Update {
    if before.primary.ledger.log.has(update) { next.ledger.log.has(update) }
  }

  prove has_no_repeats(after.durable)
  prove after.is_primary_sound()
  prove every at in 0..after.backups.size { after.is_backup_sound(at) } by {
    prove before.is_backup_sound(at)
  }

  prove every at in 0..after.witnesses.size { after.is_witness_sound(at) } by {
    prove before.is_witness_sound(at)
  }

  prove every sent: ToPrimary {
    if before.admits_to_primary(sent) { after.admits_to_primary(sent) }
  }

  prove every sent: ToWitness {
    if before.admits_to_witness(sent) { after.admits_to_witness(sent) }
  }

  prove every sent: ToShopper {
    if before.admits_to_shopper(sent) { after.admits_to_shopper(sent) }
  }

  prove every sent: Message {
    if before.admits(sent) { after.admits(sent) }
  }

  prove every update: Update {
    if before.keeps(update) { after.keeps(update) }
  }
}

pub proof fn primary_sends(servers: Servers) {
  require servers.is_sound()
  claim every sent: Message {
    if servers.primary.may_send(sent) { servers.admits(sent) }
  }
}

pub proof fn primary_waits(before: Servers, next: Primary) {
  require before.is_sound(), before.primary.differs_only_in_ticks(next)
  claim before.may_become(before.with_primary(next))
}

pub proof fn primary_crashes(before: Servers, next: Primary) {
  require before.is_sound(), next.is_replacement_for(before.primary)
  claim before.may_become(before.with_primary(next))
}

pub proof fn acknowledgment_is_kept(
  servers: Servers,
  shopper: Shopper,
  latest: ToShopper,
  update: Update,
  route: Route,
) {
  require servers.is_sound(), servers.admits_shopper(shopper), servers.admits(:to_shopper(latest))
  require shopper.may_conclude(latest, :acknowledged(update, route))
  claim servers.keeps(update)

  prove every epoch: Epoch {
    if shopper.has_every_answer(latest, update, epoch) { servers.keeps(update) }
  } by {
    prove servers.admits(:to_shopper(:executed(update, epoch)))
    prove every index in 0..shopper.witness_count {
      servers.admits(:to_shopper(:stored(update, epoch, index)))
    }

    prove every index in 0..shopper.witness_count {
      servers.durable.has(update) or servers.witnesses[index].holds(update)
    } by {
      prove servers.admits(:to_shopper(:stored(update, epoch, index)))
    }

    prove if servers.primary.phase is :serving(some(replay)) {
      servers.admits(:to_shopper(:stored(update, epoch, replay.witness)))
    }
  }
}
