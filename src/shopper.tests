import ./samples { scarf, sled }

fn adding_scarf(heard: [ToShopper]) -> Shopper {
  var shopper = Shopper(0, 2)
  _ = shopper.begin(:change(scarf.cart, scarf.change))
  for message in heard { expect shopper.receive(message) is none }
  shopper
}

test "an early acknowledgment needs the primary and every witness, in any order" {
  var answers: List<ToShopper> = [:executed(scarf, 0), :stored(scarf, 0, 0), :stored(scarf, 0, 1)]
  last = answers.remove(each(0..3))
  var shopper = adding_scarf(answers + answers)
  expect shopper.receive(last) == :acknowledged(scarf, :fast)
  expect shopper.receive(:backed_up(scarf)) is none
}

test "answers from different epochs don't add up" {
  _ = adding_scarf([:executed(scarf, 0), :stored(scarf, each(0, 1), 0), :stored(scarf, 1, 1)])
}

test "a late answer from before a crash doesn't wipe out a newer one" {
  late: ToShopper = each(:executed(scarf, 0), :stored(scarf, 0, 0))
  var shopper = adding_scarf([:executed(scarf, 1), :stored(scarf, 1, 0), late])
  expect shopper.receive(:stored(scarf, 1, 1)) == :acknowledged(scarf, :fast)
}

test "answers about another update don't count" {
  _ = adding_scarf([
    :executed(scarf, 0),
    :stored(scarf, 0, 0),
    :stored(sled, 0, 1),
    :backed_up(sled),
  ])
  _ = adding_scarf([:executed(sled, 0), :stored(scarf, 0, 0), :stored(scarf, 0, 1)])
}

test "otherwise it waits for the backups" {
  var refused = adding_scarf([:executed(scarf, 0), :stored(scarf, 0, 0), :conflicted(scarf)])
  expect refused.receive(:backed_up(scarf)) == :acknowledged(scarf, :conflict)

  var unanswered = adding_scarf([:executed(scarf, 0)])
  expect unanswered.receive(:backed_up(scarf)) == :acknowledged(scarf, :fallback)
}

test "an unanswered update is sent again, under the same id" {
  var shopper = adding_scarf([])
  for _ in 1..ticks_per_retry { expect shopper.tick() == [] }
  expect shopper.tick()
    == [:to_witness(0, :store(scarf)), :to_witness(1, :store(scarf)), :to_primary(:execute(scarf))]
}

test "a late answer to one read doesn't answer the next" {
  var shopper = Shopper(0, 2)
  first = Read { id: RequestId { shopper: 0, number: 0 }, cart: 1 }
  expect shopper.begin(:look(1)) == [:to_primary(:show(first))]
  expect shopper.receive(:shown(first, Snapshot {})) == :seen(first, Snapshot {})

  _ = shopper.begin(:look(1))
  expect shopper.receive(:shown(first, Snapshot {})) is none
}
