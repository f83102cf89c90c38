import ./samples { cleared, scarf, sled }

test "batches that overlap or arrive late are copied once" {
  var backup = Backup(1)
  expect backup.receive(:append(0, 0, [scarf])) == [:to_primary(:copied(0, 1, 1))]
  expect backup.receive(:append(0, 0, [scarf, sled])) == [:to_primary(:copied(0, 1, 2))]
  expect backup.receive(:append(0, 2, [cleared])) == [:to_primary(:copied(0, 1, 3))]
  expect backup.receive(:append(0, 0, [scarf])) == [:to_primary(:copied(0, 1, 3))]
  expect backup.log == [scarf, sled, cleared]
}

test "a batch that would leave a gap is ignored" {
  var backup = Backup(0)
  expect backup.receive(:append(each(0, 1), 1, [sled])) == []
  expect backup.log == []
}

test "a new primary's log replaces the old one, whose late batches are then ignored" {
  var backup = Backup(0)
  _ = backup.receive(:append(0, 0, [scarf, sled]))
  expect backup.receive(:append(1, 0, [sled])) == [:to_primary(:copied(1, 0, 1))]
  expect backup.receive(:append(0, 0, [scarf, sled, cleared])) == []
  expect backup.log == [sled]
}

test "a replacement can fetch the log" {
  var backup = Backup(0)
  _ = backup.receive(:append(0, 0, [scarf]))
  expect backup.receive(:fetch(1)) == [:to_primary(:fetched(1, [scarf]))]
}
