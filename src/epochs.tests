type Early = Int where 0 <= it < 8

test "it has just the epochs that were added, in whatever order" (added: List<Early>) {
  var epochs = Epochs()
  for epoch in added { epochs.add(epoch) }
  for epoch in 0..=8 { expect epochs.has(epoch) == added.any(each => each == epoch) }
  expect epochs.spans.size <= Set.of(added).size
}

test "epochs in a row take no more room than one" {
  var epochs = Epochs()
  for epoch in 5..1000 { epochs.add(epoch) }
  expect epochs.spans == [Span { first: 5, last: 999 }]
}
