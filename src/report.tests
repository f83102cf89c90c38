import ./primary { Primary }
import ./rush { Recovery, Settings }
import ./samples { cleared, scarf, sled }

// A crash whose replacement found `fetched` at a backup and `held` at witness 2.
fn crash_finding(fetched: [Update], held: [Update]) -> Crash {
  var replacement = Primary(3, 1).replacement()
  _ = replacement.receive(:fetched(1, copy fetched))
  _ = replacement.receive(:frozen(1, 2, copy held))
  :serving(some(replay)) = replacement.phase else panic("it has had both answers")
  Crash { at: 5ms, recovery: Recovery { at: 30ms, replay } }
}

test "a cart is recovered only if the witness held its update and the backup lacked it" {
  expected = """
    The primary crashed at 5 ms, and its replacement was serving by 30 ms.
    It froze witness 2, found 2 updates there, and recovered 1 cart.
      cart 1 (clear): empty

    """
  crash = crash_finding([scarf, sled], [sled, cleared])
  expect describe_crash(crash, Set.of([scarf, sled])) == expected
}

test "recovered carts are in order, and only an early acknowledgment is marked" {
  lines = describe_crash(crash_finding([], [sled, scarf]), Set.of([sled])).lines()
  expect lines[2..]
    == ["  cart 1 (add scarf x1): scarf x1", "  cart 2 (add sled x1, acknowledged early): sled x1"]
}

test "each crash is reported with the carts that its own replacement recovered" (seed: Int) {
  var busy = Rush(Settings { seed, updates: 150, reads: 0, carts: 30, crashes: 8 })
  var recovered = Map<Size, List<Size>>()  // By epoch.
  for _ in 0..300 {
    busy.step()
    serving = busy.simulation.cluster.primary
    if serving.phase is :serving(some(replay)) {
      recovered[serving.epoch] = replay.restored.map(each => each.update.cart).sorted()
    }
  }

  sections = summary(busy).split_text("The primary crashed").list()[1..]
  expect sections.size == busy.simulation.cluster.primary.epoch
  for at, section in sections {
    listed =
      section.lines().filter_map(line => (try line.strip_prefix("  cart ")).cut(' ').0.to_int())
    expect listed == recovered.get_or_insert(at + 1, [])
  }
}

test "the median of two times lies halfway between them" {
  pair = rush.run(Settings { updates: 0, reads: 2, delays: 100 })
  expect pair.events is [_, _, :ended(_), :ended(_)]  // The reads overlap.
  [first, second] = pair.timings.map(timing => timing.latency) else panic("there are two reads")
  halfway = (first + second).float_seconds() / 2.0
  expected = row("Reads", ["2", in_ms(halfway), in_ms(max(first, second).float_seconds())])
  expect latency_row(pair, "Reads", none) == expected
}
