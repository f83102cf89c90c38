import ./cart { RequestId }
import ./samples { cleared, scarf, sled }

const read = Read { id: RequestId { shopper: 3, number: 0 }, cart: scarf.cart }

// A primary with one witness and two backups, none of which has these updates yet.
fn having_executed(updates: [Update]) -> Primary {
  var primary = Primary(1, 2)
  for update in updates { _ = primary.receive(:execute(update)) }
  primary
}

fn Primary.back_up(edit self, version: Version) -> List<Message> {
  expect @receive(:copied(@epoch, 0, version)) == []
  @receive(:copied(@epoch, 1, version))
}

test "independent updates are answered at once, and a conflict only when it's backed up" {
  var primary = having_executed([scarf])
  expect primary.receive(:execute(sled)) == [:to_shopper(:executed(sled, 0))]
  expect primary.receive(:execute(cleared)) == [:to_shopper(:conflicted(cleared))]
  expect not primary.back_up(2).has(:to_shopper(:backed_up(cleared)))
  expect primary.back_up(3)
    == [:to_shopper(:backed_up(cleared)), :to_witness(0, :release(0, [cleared]))]
}

test "a cart is fast again once it's backed up" {
  var primary = having_executed([scarf])
  _ = primary.back_up(1)
  expect primary.receive(:execute(cleared)) == [:to_shopper(:executed(cleared, 0))]
}

test "a resent update is answered, and not applied again" {
  var primary = having_executed([scarf, scarf])
  _ = primary.back_up(1)
  expect primary.receive(:execute(scarf)) == [:to_shopper(:backed_up(scarf))]
  expect primary.ledger.log == [scarf]
}

test "a resent update conflicts only while an earlier one of its cart isn't backed up" {
  var primary = having_executed([scarf, sled, cleared])
  expect primary.receive(:execute(scarf)) == [:to_shopper(:executed(scarf, 0))]
  expect primary.receive(:execute(cleared)) == [:to_shopper(:conflicted(cleared))]
  _ = primary.back_up(1)
  expect primary.receive(:execute(cleared)) == [:to_shopper(:executed(cleared, 0))]
}

test "each backup is sent what it hasn't confirmed" {
  var primary = having_executed([scarf, sled])
  _ = primary.back_up(1)
  _ = primary.receive(:copied(0, 0, 2))
  _ = primary.receive(:copied(0, 0, 1))
  expect primary.tick() == [:to_backup(1, :append(0, 1, [sled]))]
}

test "a read waits for the update that it touches, and not for later ones" {
  var primary = having_executed([scarf])
  expect primary.receive(:show(read)) == []
  _ = primary.receive(:execute(cleared))
  expect primary.back_up(1)[1] is :to_shopper(:shown(_, snapshot))
    and "{snapshot.contents}" == "scarf x1"
}

test "a read doesn't wait for other carts" {
  var primary = having_executed([sled])
  expect primary.receive(:show(read)) == [:to_shopper(:shown(read, ledger.Snapshot {}))]
}

test "a witness that missed a release gets another, of only what's backed up" {
  var primary = having_executed([scarf, sled])
  _ = primary.back_up(1)
  expect primary.receive(:still_holding(0, [scarf, sled])) == [:to_witness(0, :release(0, [scarf]))]
}

fn having_fetched(log: [Update]) -> Primary {
  var primary = having_executed([cleared]).replacement()
  expect primary.tick() == [:to_backup(0, :fetch(1)), :to_backup(1, :fetch(1))]
  _ = primary.receive(:fetched(1, copy log))
  primary
}

test "a replacement replays only what the backup lacks" {
  var primary = having_fetched([scarf])
  _ = primary.receive(:frozen(1, 0, [sled, scarf]))
  expect primary.ledger.log == [scarf, sled]
  expect primary.phase is :serving(some(Replay { witness: 0, held_count: 2, restored: [only] }))
    and only.update == sled
    and "{only.contents}" == "sled x1"

  // A second witness's contents might not commute with the first's.
  _ = primary.receive(:frozen(1, 1, [cleared]))
  expect primary.ledger.log == [scarf, sled]
}

test "a replacement serves nobody, and releases nothing, until it has replayed" {
  var primary = having_fetched([])
  message: ToPrimary = each(:execute(scarf), :show(read), :still_holding(0, [scarf]))
  expect primary.receive(message) == []
  expect primary.ledger.log == [] and primary.waiting == []
}

test "a replacement ignores answers that were meant for an earlier primary" {
  var primary = having_fetched([]).replacement()
  _ = primary.receive(:fetched(1, []))
  expect primary.phase == :fetching_log

  _ = primary.receive(:fetched(2, [scarf]))
  _ = primary.receive(:frozen(1, 0, []))
  expect primary.phase is :freezing(_)

  _ = primary.receive(:frozen(2, 0, []))
  for backup in 0..2 { _ = primary.receive(:copied(1, backup, 1)) }
  expect primary.backed_up == 0
}

test "a read of a replayed update waits until it's backed up" {
  var primary = having_fetched([])
  _ = primary.receive(:frozen(1, 0, [scarf]))
  expect primary.receive(:show(read)) == []
  expect primary.back_up(1)[0] is :to_shopper(:shown(_, _))
}

test "a replacement asks one witness, and moves on if it stays silent" {
  var primary = Primary(2, 1).replacement()
  _ = primary.receive(:fetched(1, []))
  for _ in 0..ticks_per_witness { expect primary.tick() == [:to_witness(1, :freeze(1))] }
  expect primary.tick() == [:to_witness(0, :freeze(1))]
}
