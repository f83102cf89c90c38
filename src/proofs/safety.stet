// The lemmas that cluster.stet cites as its nodes take their steps.
part of safety

pub proof fn witness_step(before: Servers, index: Size, body: ToWitness, next: Witness) {
  require before.is_sound(), before.admits(:to_witness(index, body))
  require index < before.witnesses.size and before.witnesses[index].may_become(next, body)

  spec after = before.with_witness(index, next)
  claim before.may_become(after)
  claim every sent: Message {
    if next.may_send(sent) { after.admits(sent) }
  }
}

pub proof fn backup_step(before: Servers, index: Size, body: ToBackup, next: Backup) {
  require before.is_sound(), before.admits(:to_backup(index, body))
  require index < before.backups.size and before.backups[index].may_become(next, body)

  spec after = before.with_backup(index, next)
  claim before.may_become(after)
  claim every sent: Message {
    if next.may_answer(body, sent) { after.admits(sent) }
  }
}

pub proof fn primary_step(before: Servers, body: ToPrimary, next: Primary) {
  require before.is_sound(), before.admits(:to_primary(body)), before.primary.may_become(next, body)

  spec after = before.with_primary(next)
  claim before.may_become(after)

  prove next.phase is :fetching_log or before.durable.is_prefix_of(next.ledger.log)
  prove before.durable.is_prefix_of(after.durable)
  prove after.is_primary_sound()
  prove every at in 0..after.backups.size { after.is_backup_sound(at) }

  prove every sent: ToShopper {
    if before.admits_to_shopper(sent) { after.admits_to_shopper(sent) }
  }
}

pub proof fn primary_sends(servers: Servers) {
  require servers.is_sound()
  claim every sent: Message {
    if servers.primary.may_send(sent) { servers.admits(sent) }
  }
}

pub proof fn primary_crashes(before: Servers, next: Primary) {
  require before.is_sound(), next.is_replacement_for(before.primary)
  claim before.may_become(before.with_primary(next))
}

pub proof fn acknowledgment_is_kept(
  servers: Servers,
  shopper: Shopper,
  latest: ToShopper,
  update: Update,
  route: Route,
) {
  require servers.is_sound(), servers.admits_shopper(shopper), servers.admits(:to_shopper(latest))
  require shopper.may_conclude(latest, :acknowledged(update, route))
  claim servers.keeps(update)

  spec is_witnessed = every witness in servers.witnesses { witness.has_stored(update) }
  claim if route is :fast { is_witnessed }

  prove every epoch: Epoch {
    if shopper.has_every_answer(latest, update, epoch) { servers.keeps(update) and is_witnessed }
  } by {
    prove every index in 0..shopper.witness_count {
      servers.admits(:to_shopper(:stored(update, epoch, index)))
    }
  }
}
