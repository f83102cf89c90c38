import ./samples { cleared, scarf }

fn adding_scarf() -> Simulation {
  var simulation = Simulation(Cluster(3, 2, 2), Faults {}, random.new(1))
  simulation.begin(0, :change(scarf.cart, scarf.change))
  simulation
}

fn Simulation.run_until(edit self, deadline: Duration) -> List<Outcome> {
  var outcomes = List<Outcome>()
  while @now() < deadline {
    @tick()
    next_tick = @now() + 2ms
    while @next_outcome(next_tick) is some(outcome) { outcomes.push(outcome) }
  }

  outcomes
}

test "with a backup down, an update takes one round trip, but a read of it waits" {
  var simulation = adding_scarf()
  simulation.take_down(:backup(1), 100ms)
  expect simulation.run_until(4ms) == [:acknowledged(scarf, :fast)]

  simulation.begin(1, :look(scarf.cart))
  expect simulation.run_until(100ms) == []
  expect simulation.run_until(110ms) is [:seen(_, snapshot)] and "{snapshot.contents}" == "scarf x1"
}

test "a conflict waits for every backup" {
  var simulation = adding_scarf()
  simulation.take_down(:backup(0), 100ms)
  _ = simulation.run_until(4ms)
  simulation.begin(1, :change(cleared.cart, cleared.change))
  expect simulation.run_until(100ms) == []
  expect simulation.run_until(110ms) == [:acknowledged(cleared, :conflict)]
}

test "with a witness down, an update takes the slow path" {
  var simulation = adding_scarf()
  simulation.take_down(:witness(each(0..3)), 1s)
  expect simulation.run_until(12ms) == [:acknowledged(scarf, :fallback)]
}

test "one witness and one backup are enough to recover" {
  var simulation = adding_scarf()
  expect simulation.next_outcome(4ms) == :acknowledged(scarf, :fast)

  simulation.take_down(:primary, 10ms)
  for node in [Node.witness(1), :witness(2), :backup(0)] { simulation.take_down(node, 1s) }
  _ = simulation.run_until(100ms)
  expect simulation.cluster.primary.phase is :serving(some(replay))
    and replay.witness == 0
    and replay.restored.map(each => each.update) == [scarf]
}

test "the first update after a recovery is fast, even with a backup down" {
  var simulation = Simulation(Cluster(3, 2, 1), Faults {}, random.new(1))
  simulation.take_down(:primary, 10ms)
  if each(false, true) { simulation.take_down(:backup(0), 1s) }
  _ = simulation.run_until(100ms)

  simulation.begin(0, :change(scarf.cart, scarf.change))
  expect simulation.run_until(104ms) == [:acknowledged(scarf, :fast)]
}
