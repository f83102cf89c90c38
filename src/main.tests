import server/scenarios { CommandResult, run_command, write_file }

pub const verdict =
  "Audit passed: every update was kept exactly once, and no read was stale or undone."

with scenarios

// Runs the command on a simulated machine that has these files.
pub fn run(arguments: Str, files: [(Str, [u8])] = []) -> CommandResult {
  var ended = CommandResult {}
  scenarios.run(main, autostart: false, () => {
    for (name, contents) in files { write_file(name, contents) }
    ended = run_command(arguments)
  })

  ended
}

pub fn rehearse(script: Str, options: Str = "") -> CommandResult {
  run("--script sale.txt {options}", [("sale.txt", script)])
}

// How a run ends that prints this text and then passes its audit.
pub fn passed_with(text: Str) -> CommandResult { CommandResult { stdout: "{text}\n\n{verdict}\n" } }

pub fn refused_with(reason: Str) -> CommandResult {
  CommandResult { exit_code: 2, stderr: "rush: {reason}\n" }
}

// No finished rush fails its audit, so this one stops before the backups have its first update.
fn conclude_too_soon() -> u8 {
  var unfinished = Rush(Settings {})
  while unfinished.simulation.cluster.primary.ledger.log.is_empty() { unfinished.step() }
  conclude(unfinished)
}

test "a failed audit exits with 1, and says why" {
  scenarios.run(conclude_too_soon, autostart: false, () => {
    failed = run_command("")
    expect failed.exit_code == 1
    expect failed.stderr == "rush: the audit failed: a backup's log differs from the primary's\n"
    expect failed.stdout.starts_with("A rush of") and not failed.stdout.contains("Audit passed")
  })
}

test "while a backup is down, a script's shared cart waits and the others don't" {
  script = """
    # A shared cart, while a backup is down
    Ann add 7 cocoa 2
    Ann  add\t7 cocoa 2   # the same again

    down backup 2
    Ann add 7 scarf 1
    Cy read 7
    Bob remove 7 cocoa
    Bob add 12 sled 255
    Di read 12
    up backup 2
    Cy read 7

    """
  story = """
    2: Ann add 7 cocoa 2: fast
    3: Ann add 7 cocoa 2: fast
    6: Ann add 7 scarf 1: fast
    7: Cy read 7: waits
    8: Bob remove 7 cocoa: waits
    9: Bob add 12 sled 255: waits
    10: Di read 12: empty
    11: Cy read 7: cocoa x4, scarf x1
    11: Bob remove 7 cocoa: slow, after a conflict
    11: Bob add 12 sled 255: fast
    12: Cy read 7: scarf x1

    Final carts
      cart 7: scarf x1
      cart 12: sled x255
    """
  expect rehearse(script, "--list-carts --seed 9 --loss 50") == passed_with(story)
}

test "a script's recovery waits for a backup, and then lists its carts" {
  script = """
    down backup 0
    Ann add 10 puzzle 1
    Bob add 2 candle 3
    Cy clear 10
    crash
    Di read 2
    up backup 0
    Di read 10

    """
  story = """
    2: Ann add 10 puzzle 1: fast
    3: Bob add 2 candle 3: fast
    4: Cy clear 10: waits
    6: Di read 2: waits
    7: The replacement froze witness 1, found 2 updates there, and recovered 2 carts.
      cart 2 (add candle x3, acknowledged early): candle x3
      cart 10 (add puzzle x1, acknowledged early): puzzle x1
    7: Cy clear 10: fast
    7: Di read 2: candle x3
    8: Di read 10: empty

    Final carts
      cart 2: candle x3
      cart 10: empty
    """
  expect rehearse(script, "--backups 1 --list-carts") == passed_with(story)
}

test "an update that a cut kept from the primary is recovered, and takes effect once" {
  script = """
    cut Ann primary
    Ann add 1 mittens 2
    Bob add 1 cocoa 1
    Bob read 1
    crash
    Bob read 1
    Bob remove 1 mittens
    join Ann primary
    Ann read 1

    """
  story = """
    2: Ann add 1 mittens 2: waits
    3: Bob add 1 cocoa 1: slow, after a conflict
    4: Bob read 1: cocoa x1
    5: The replacement froze witness 1, found 1 update there, and recovered 1 cart.
      cart 1 (add mittens x2): cocoa x1, mittens x2
    6: Bob read 1: cocoa x1, mittens x2
    7: Bob remove 1 mittens: fast
    8: Ann add 1 mittens 2: slow, after a missing answer
    9: Ann read 1: cocoa x1

    Final carts
      cart 1: cocoa x1
    """
  expect rehearse(script, "--list-carts") == passed_with(story)
}

test "a missing witness slows an update, and the end answers all that waits" {
  script = """
    down witness 1
    Ann add 1 sled 1
    down backup 0
    down backup 0
    Ann add 2 sled 1
    up witness 1
    cut Bob witness 2
    Bob add 3 scarf 2
    Bob read 2

    """
  story = """
    2: Ann add 1 sled 1: slow, after a missing answer
    5: Ann add 2 sled 1: waits
    6: Ann add 2 sled 1: fast
    8: Bob add 3 scarf 2: waits
    9: Bob read 2: waits
    end: Bob add 3 scarf 2: slow, after a missing answer
    end: Bob read 2: sled x1
    """
  expect rehearse(script) == passed_with(story)
}

test "a script's crash may interrupt a recovery, and a witness that's down is passed over" {
  script = """
    down backup 0
    Ann add 4 cocoa 1
    down backup 1
    Bob add 5 scarf 1
    crash
    Cy add 6 sled 1
    crash
    down witness 2
    up backup 1
    up witness 2
    Ann read 4
    down backup 1
    crash

    """
  story = """
    2: Ann add 4 cocoa 1: fast
    4: Bob add 5 scarf 1: fast
    6: Cy add 6 sled 1: waits
    9: The replacement froze witness 0, found 3 updates there, and recovered 2 carts.
      cart 5 (add scarf x1, acknowledged early): scarf x1
      cart 6 (add sled x1): sled x1
    10: Cy add 6 sled 1: fast
    11: Ann read 4: waits
    end: The replacement froze witness 0, found 3 updates there, and recovered 3 carts.
      cart 4 (add cocoa x1, acknowledged early): cocoa x1
      cart 5 (add scarf x1, acknowledged early): scarf x1
      cart 6 (add sled x1, acknowledged early): sled x1
    end: Ann read 4: cocoa x1

    Final carts
      cart 4: cocoa x1
      cart 5: scarf x1
      cart 6: sled x1
    """
  expect rehearse(script, "--backups 2 --list-carts") == passed_with(story)
}

test "a script's recovery waits for a witness until the end" {
  script = """
    Ann add 999999999999 candle 1
    down witness 0
    down witness 1
    crash
    Ann clear 999999999999
    Ann read 999999999999
    Bob add 999999999999 cocoa 1
    """
  story = """
    1: Ann add 999999999999 candle 1: fast
    5: Ann clear 999999999999: waits
    6: Ann read 999999999999: waits
    7: Bob add 999999999999 cocoa 1: waits
    end: The replacement froze witness 1, found 0 updates there, and recovered 0 carts.
    end: Ann clear 999999999999: fast
    end: Ann read 999999999999: empty
    end: Bob add 999999999999 cocoa 1: fast
    """
  expect rehearse(script, "--witnesses 2") == passed_with(story)
}

test "freeing a cart that an offline shopper blocks makes it fast again" {
  script = """
    # Ann goes offline with her update parked
    cut Ann primary
    Ann add 12 cocoa 2
    cut Ann witness 0
    cut Ann witness 1
    cut Ann witness 2
    Bob add 12 scarf 1
    free 12
    Bob add 12 sled 1
    Bob read 12
    free 12

    """
  story = """
    3: Ann add 12 cocoa 2: waits
    7: Bob add 12 scarf 1: slow, after a conflict
    8: Cart 12 was freed at 3 witnesses.
    9: Bob add 12 sled 1: fast
    10: Bob read 12: scarf x1, sled x1
    11: Cart 12 was freed at 0 witnesses.
    end: Ann add 12 cocoa 2: fast

    Final carts
      cart 12: cocoa x2, scarf x1, sled x1
    """
  expect rehearse(script, "--list-carts") == passed_with(story)
}

test "a shopper who still reaches the witnesses parks a freed update again" {
  script = """
    # Ann still reaches the witnesses, so she parks it again
    cut Ann primary
    Ann add 7 cocoa 2
    free 7
    Bob add 7 scarf 1
    free 7
    join Ann primary
    Bob read 7

    """
  story = """
    3: Ann add 7 cocoa 2: waits
    4: Cart 7 was freed at 3 witnesses.
    5: Bob add 7 scarf 1: slow, after a conflict
    6: Cart 7 was freed at 3 witnesses.
    7: Ann add 7 cocoa 2: fast
    8: Bob read 7: cocoa x2, scarf x1
    """
  expect rehearse(script) == passed_with(story)
}

test "a witness that's down keeps its update when a cart is freed" {
  script = """
    cut Ann primary
    Ann clear 7
    cut Ann witness 0
    cut Ann witness 1
    down witness 1
    free 7
    up witness 1
    Bob add 7 scarf 1
    free 7
    Bob add 7 sled 1
    Bob read 7

    """
  story = """
    2: Ann clear 7: waits
    6: Cart 7 was freed at 1 witness.
    8: Bob add 7 scarf 1: slow, after a conflict
    9: Cart 7 was freed at 1 witness.
    10: Bob add 7 sled 1: fast
    11: Bob read 7: scarf x1, sled x1
    end: Ann clear 7: fast

    Final carts
      cart 7: empty
    """
  expect rehearse(script, "--witnesses 2 --list-carts") == passed_with(story)
}

test "a crash recovers another cart's parked update, and not the freed one" {
  script = """
    cut Ann primary
    cut Cy primary
    Ann add 1 candle 1
    Cy add 2 puzzle 3
    cut Ann witness 0
    cut Cy witness 0
    free 1
    crash
    Bob read 1
    Bob read 2

    """
  story = """
    3: Ann add 1 candle 1: waits
    4: Cy add 2 puzzle 3: waits
    7: Cart 1 was freed at 1 witness.
    8: The replacement froze witness 0, found 1 update there, and recovered 1 cart.
      cart 2 (add puzzle x3): puzzle x3
    9: Bob read 1: empty
    10: Bob read 2: puzzle x3
    end: Ann add 1 candle 1: fast
    end: Cy add 2 puzzle 3: slow, after a missing answer

    Final carts
      cart 1: candle x1
      cart 2: puzzle x3
    """
  expect rehearse(script, "--witnesses 1 --list-carts") == passed_with(story)
}

test "an update that waits behind a freed one ends fast in the same line" {
  script = """
    cut Ann primary
    Ann remove 5 mittens
    cut Ann witness 0
    down backup 0
    Bob add 5 mittens 4
    free 5

    """
  story = """
    2: Ann remove 5 mittens: waits
    5: Bob add 5 mittens 4: waits
    6: Cart 5 was freed at 1 witness.
    6: Bob add 5 mittens 4: fast
    end: Ann remove 5 mittens: fast

    Final carts
      cart 5: empty
    """
  expect rehearse(script, "--witnesses 1 --backups 2 --list-carts") == passed_with(story)
}

test "a cart with nothing parked is freed at no witness, and Free is a shopper" {
  script = """
    free 999999999999
    Free add 7 cocoa 1
      free\t007  # nothing is parked by now
    Free read 7

    """
  story = """
    1: Cart 999999999999 was freed at 0 witnesses.
    2: Free add 7 cocoa 1: fast
    3: Cart 7 was freed at 0 witnesses.
    4: Free read 7: cocoa x1

    Final carts
      cart 7: cocoa x1
    """
  expect rehearse(script, "--list-carts") == passed_with(story)
}

test "each read of a busy cart shows it as it stood when the read was first sent" {
  script = """
    down backup 0
    S1 add 7 sled 1
    S2 read 7
    S3 add 7 sled 1
    S4 read 7
    S5 add 7 sled 1
    S6 read 7

    """
  story = """
    2: S1 add 7 sled 1: fast
    3: S2 read 7: waits
    4: S3 add 7 sled 1: waits
    5: S4 read 7: waits
    6: S5 add 7 sled 1: waits
    7: S6 read 7: waits
    end: S2 read 7: sled x1
    end: S3 add 7 sled 1: slow, after a conflict
    end: S4 read 7: sled x2
    end: S5 add 7 sled 1: slow, after a conflict
    end: S6 read 7: sled x3

    Final carts
      cart 7: sled x3
    """
  expect rehearse(script, "--list-carts") == passed_with(story)
}

test "an offline shopper's backed-up update doesn't block its cart" {
  script = """
    down backup 0
    cut Ann witness 0
    Ann add 0 sled 1
    cut Ann primary
    up backup 0
    down backup 0
    Bob add 1 sled 1
    Bob add 2 sled 1
    Bob add 0 cocoa 1
    crash

    """
  story = """
    3: Ann add 0 sled 1: waits
    7: Bob add 1 sled 1: fast
    8: Bob add 2 sled 1: fast
    9: Bob add 0 cocoa 1: fast
    10: The replacement froze witness 1, found 3 updates there, and recovered 0 carts.
    end: Ann add 0 sled 1: slow, after a conflict

    Final carts
      cart 0: cocoa x1, sled x1
      cart 1: sled x1
      cart 2: sled x1
    """
  expect rehearse(script, "--list-carts") == passed_with(story)
}

test "offline shoppers' updates block their carts only until a crash recovers them" {
  script = """
    cut S1 primary
    S1 add 1 sled 1
    cut S2 primary
    S2 add 2 sled 1
    crash
    cut S3 primary
    S3 add 3 sled 1
    cut S4 primary
    S4 add 4 sled 1
    Bob add 1 cocoa 1
    Bob add 4 cocoa 1

    """
  story = """
    2: S1 add 1 sled 1: waits
    4: S2 add 2 sled 1: waits
    5: The replacement froze witness 1, found 2 updates there, and recovered 2 carts.
      cart 1 (add sled x1): sled x1
      cart 2 (add sled x1): sled x1
    7: S3 add 3 sled 1: waits
    9: S4 add 4 sled 1: waits
    10: Bob add 1 cocoa 1: fast
    11: Bob add 4 cocoa 1: slow, after a conflict
    end: S1 add 1 sled 1: slow, after a missing answer
    end: S2 add 2 sled 1: slow, after a missing answer
    end: S3 add 3 sled 1: fast
    end: S4 add 4 sled 1: fast

    Final carts
      cart 1: cocoa x1, sled x1
      cart 2: sled x1
      cart 3: sled x1
      cart 4: cocoa x1, sled x1
    """
  expect rehearse(script, "--list-carts") == passed_with(story)
}

test "updates that wait for a witness through several crashes still end fast" {
  script = """
    down backup 0
    down witness 2
    S1 add 1 sled 1
    S2 add 2 sled 1
    crash
    crash
    crash
    up witness 2

    """
  story = """
    3: S1 add 1 sled 1: waits
    4: S2 add 2 sled 1: waits
    5: The replacement froze witness 1, found 2 updates there, and recovered 0 carts.
    6: The replacement froze witness 0, found 2 updates there, and recovered 0 carts.
    7: The replacement froze witness 0, found 2 updates there, and recovered 0 carts.
    8: S1 add 1 sled 1: fast
    8: S2 add 2 sled 1: fast

    Final carts
      cart 1: sled x1
      cart 2: sled x1
    """
  expect rehearse(script, "--list-carts") == passed_with(story)
}

const readme: Str = embed "../README.md"

// The README's indented block that follows these words.
fn block_after(words: Str) -> Text {
  (_, some(rest)) = readme.cut_text("{words}\n\n") else panic("the README lacks those words")
  var block = ""
  for line in rest.lines() {
    if not line.is_empty() and not line.starts_with("    ") { break }
    block += "{line.trim_prefix("    ")}\n"
  }

  "{block.trim_end()}\n"
}

test "the README's script tells the story that's shown under it" {
  options = "--backups 1 --list-carts"
  expect rehearse(block_after("With this in sale.txt,"), options)
    == CommandResult { stdout: block_after("`tmp/main --script sale.txt {options}` prints") }
}
