import ./cart { RequestId }
import ./samples { cleared, scarf, sled }

const look = Read { id: RequestId { shopper: 3, number: 0 }, cart: scarf.cart }

// A primary with one witness and two backups, none of which has these updates yet.
fn having_executed(updates: [Update]) -> Primary {
  var primary = Primary(1, 2)
  for update in updates { _ = primary.receive(:execute(update)) }
  primary
}

fn Primary.back_up(edit self, version: Version) -> List<Message> {
  expect @receive(:copied(@epoch, 0, version)) == []
  @receive(:copied(@epoch, 1, version))
}

test "independent updates are answered at once, and a conflict only when it's backed up" {
  var primary = having_executed([scarf])
  expect primary.receive(:execute(sled)) == [:to_shopper(:executed(sled, 0))]
  expect primary.receive(:execute(cleared)) == [:to_shopper(:conflicted(cleared))]
  expect not primary.back_up(2).has(:to_shopper(:backed_up(cleared)))
  expect primary.back_up(3)
    == [:to_shopper(:backed_up(cleared)), :to_witness(0, :release(0, [cleared]))]
}

test "a cart is fast again once it's backed up" {
  var primary = having_executed([scarf])
  _ = primary.back_up(1)
  expect primary.receive(:execute(cleared)) == [:to_shopper(:executed(cleared, 0))]
}

test "a resent update is answered, and not applied again" {
  var primary = having_executed([scarf, scarf])
  _ = primary.back_up(1)
  expect primary.receive(:execute(scarf)) == [:to_shopper(:backed_up(scarf))]
  expect primary.ledger.log == [scarf]
}

test "each backup is sent what it hasn't confirmed" {
  var primary = having_executed([scarf, sled])
  _ = primary.back_up(1)
  _ = primary.receive(:copied(0, 0, 2))
  _ = primary.receive(:copied(0, 0, 1))
  expect primary.tick() == [:to_backup(1, :append(0, 1, [sled]))]
}

test "a read waits for the update that it touches, and not for later ones" {
  var primary = having_executed([scarf])
  expect primary.receive(:show(look)) == []
  _ = primary.receive(:execute(cleared))
  expect primary.back_up(1)[1] is :to_shopper(:shown(_, snapshot))
    and "{snapshot.contents}" == "scarf x1"
}

test "a read doesn't wait for other carts" {
  var primary = having_executed([sled])
  expect primary.receive(:show(look)) == [:to_shopper(:shown(look, ledger.Snapshot {}))]
}

test "a witness that missed a release gets another, of only what's backed up" {
  var primary = having_executed([scarf, sled])
  _ = primary.back_up(1)
  expect primary.receive(:still_holding(0, [scarf, sled])) == [:to_witness(0, :release(0, [scarf]))]
}
