import ./shopper { Route }

const calm = Settings {
  updates: 300,
  reads: 50,
  crashes: 0,
  outages: 0,
  loss: 0,
  repeats: 0,
  delays: 0,
}

fn Rush.latencies(self, wanted: Route) -> List<Duration> {
  @history.filter_map(
    event => if event is :ended(:acknowledged(_, route), latency) and route == wanted {
      some(latency)
    } else {
      none
    }
  )
}

test "independent updates all take one round trip" {
  latencies = run(Settings { ..calm, carts: 1_000_000_000 }).latencies(:fast)
  expect latencies.size == 300
  expect latencies.all(latency => latency <= 4ms)
}

test "a crowd at one cart takes two round trips or more" {
  latencies = run(Settings { ..calm, carts: 1 }).latencies(:conflict)
  expect latencies.size > 290
  expect latencies.all(latency => latency >= 4ms)
}

test "crashes leave updates to replay, and some interrupt a recovery" {
  rush = run(Settings { ..calm, crashes: 40, outages: 3 })
  expect rush.crashes.size == 40 and rush.outages.size == 3
  expect rush.crashes.any(crash => crash.recovery is none)
  expect rush.crashes.any(
    crash => crash.recovery is some(recovery) and recovery.replay.restored.size > 0
  )
  expect rush.simulation.cluster.primary.ledger.log.size == 300
}

test "the fast path comes back after a crash" {
  rush = run(Settings { ..calm, updates: 1000, reads: 0, carts: 1_000_000_000, crashes: 1 })
  expect rush.crashes[0].at < rush.simulation.now() - 100ms
  expect rush.history.last_items(200)
    .all(event => event is :began(_, _) | :ended(:acknowledged(_, :fast), _))
}

test "the seed decides the rush" {
  expect run(calm).history == run(calm).history
  expect run(calm).history != run(Settings { ..calm, seed: 2 }).history
}
