type Early = Int where 0 <= it < 8

test "it has just the epochs that were added, in whatever order" (added: List<Early>) {
  var epochs = Epochs()
  for epoch in added { epochs.add(epoch) }
  for epoch in 0..=8 { expect epochs.has(epoch) == added.any(each => each == epoch) }
  expect epochs.ascending.size == Set.of(added).size
}
