const calm = Settings {
  updates: 300,
  reads: 50,
  crashes: 0,
  outages: 0,
  loss: 0,
  repeats: 0,
  delays: 0,
}

fn Rush.latencies(self, wanted: Route) -> List<Duration> {
  @timings.filter(timing => timing.route == wanted).map(timing => timing.latency)
}

test "independent updates all take one round trip" {
  latencies = run(Settings { ..calm, carts: 1_000_000_000 }).latencies(:fast)
  expect latencies.size == 300
  expect latencies.all(latency => latency <= 4ms)
}

test "a crowd at one cart takes two round trips or more" {
  latencies = run(Settings { ..calm, carts: 1 }).latencies(:conflict)
  expect latencies.size > 290
  expect latencies.all(latency => latency >= 4ms)
}

test "crashes leave updates to replay, and some interrupt a recovery" {
  rush = run(Settings { ..calm, crashes: 40, outages: 3 })
  expect rush.crashes.size == 40 and rush.outages.size == 3
  expect rush.crashes.any(crash => crash.recovery is none)
  expect rush.crashes.any(
    crash => crash.recovery is some(recovery) and recovery.replay.restored.size > 0
  )
  expect rush.simulation.cluster.primary.ledger.log.size == 300
}

test "the fast path comes back after a crash" {
  rush = run(Settings { ..calm, updates: 1000, reads: 0, carts: 1_000_000_000, crashes: 1 })
  expect rush.crashes[0].at < rush.simulation.now() - 100ms
  expect rush.events.last_items(200)
    .all(event => event is :began(_, _) | :ended(:acknowledged(_, :fast)))
}

test "each of the network's faults has its own effect" {
  independent = Settings { ..calm, carts: 1_000_000_000 }
  repeated = run(Settings { ..independent, repeats: 100 }).latencies(:fast)
  expect repeated.size == 300 and repeated.all(latency => latency <= 4ms)
  expect repeated != run(independent).latencies(:fast)

  // A loss costs a resend, which takes 18 ms, while a delay can be of any length.
  lossy = run(Settings { ..independent, loss: 10 }).latencies(:fast)
  expect lossy.size < 300 and not lossy.any(latency => 4ms < latency < 18ms)
  delayed = run(Settings { ..independent, delays: 20 }).latencies(:fast)
  expect delayed.any(latency => 4ms < latency < 18ms)
}

test "a witness or a backup is down just when the rush says so" (seed: Int) {
  var rush = Rush(Settings { ..calm, seed, updates: 50, witnesses: 2, backups: 1, outages: 5 })
  for _ in 0..100 {
    rush.step()
    now = rush.simulation.now()
    for node in [Node.witness(0), :witness(1), :backup(0)] {
      is_listed = rush.outages.any(each => each.node == node and each.from <= now < each.until)
      expect rush.simulation.is_up(node) != is_listed
    }
  }
}

test "the seed decides the rush" {
  (first, again, other) = (run(calm), run(calm), run(Settings { ..calm, seed: 2 }))
  expect first.events == again.events and first.timings == again.timings
  expect first.events != other.events and first.timings != other.timings
}
