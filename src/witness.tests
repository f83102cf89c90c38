import ./samples { cleared, scarf, sled }

fn holding_scarf() -> Witness {
  var witness = Witness(2)
  _ = witness.receive(:store(scarf))
  witness
}

test "it stores independent and repeated updates, and refuses a conflict" {
  var witness = holding_scarf()
  expect witness.receive(:store(sled)) == [:to_shopper(:stored(sled, 0, 2))]
  expect witness.receive(:store(scarf)) == [:to_shopper(:stored(scarf, 0, 2))]
  expect witness.receive(:store(cleared)) == [:to_shopper(:conflicted(cleared))]
  expect witness.tick() == [:to_primary(:still_holding(2, [scarf, sled]))]
}

test "a release drops a cart's update only if it names the one that is held" {
  var witness = holding_scarf()
  _ = witness.receive(:release(0, [cleared]))
  expect witness.holds(scarf)

  _ = witness.receive(:release(0, [scarf]))
  expect witness.tick() == [:to_primary(:still_holding(2, []))]
  expect witness.receive(:store(cleared)) == [:to_shopper(:stored(cleared, 0, 2))]
}

test "a frozen witness stores nothing, and ignores the dead primary" {
  var witness = holding_scarf()
  expect witness.receive(:freeze(1)) == [:to_primary(:frozen(1, 2, [scarf]))]
  expect witness.receive(:release(0, [scarf])) == []
  expect witness.receive(:store(sled)) == []
  expect witness.receive(:freeze(1)) == [:to_primary(:frozen(1, 2, [scarf]))]
}

test "the replacement's release thaws it, and a late freeze doesn't undo that" {
  var witness = holding_scarf()
  _ = witness.receive(:freeze(1))
  _ = witness.receive(:release(1, []))
  expect witness.receive(:freeze(1)) == []
  expect witness.holds(scarf)
  expect witness.receive(:store(sled)) == [:to_shopper(:stored(sled, 1, 2))]
}
