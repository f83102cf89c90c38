import ./samples { cleared, scarf, sled }

fn ledger_of(updates: [Update]) -> Ledger {
  var ledger = Ledger()
  ledger.replay(updates)
  ledger
}

test "a repeated update is applied once" {
  ledger = ledger_of([scarf, sled, scarf])
  expect ledger.log == [scarf, sled]
  expect "{ledger.snapshot(1).contents}" == "scarf x1"
  expect ledger.version_of(scarf) == 1
  expect ledger.version_of(cleared) is none
}

test "a late repeat doesn't undo what came after it" {
  expect ledger_of([scarf, cleared, sled, scarf]).snapshot(1) == Snapshot { version: 2 }
}

test "order matters within a cart" {
  expect "{ledger_of([scarf, cleared]).snapshot(1).contents}" == "empty"
  expect "{ledger_of([cleared, scarf]).snapshot(1).contents}" == "scarf x1"
}

expect Ledger().snapshot(7) == Snapshot {}
