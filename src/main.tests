import server/scenarios { CommandResult, run_command, write_file }

const small = "--updates 40 --reads 10 --shoppers 4 --carts 12 --crashes 1 --outages 1"
const verdict = "Audit passed: every update was kept exactly once, and no read was stale or undone."

fn with_tool(scene: fn()) { scenarios.run(main, autostart: false, scene) }

test "it reports the fast updates and the recovered carts" with scenarios {
  expected = """
    A rush of 158 ms with 4 shoppers, 12 carts, 3 witnesses, 3 backups (seed 1)

                                     count    median   slowest
    Fast updates                        28    3.5 ms   41.3 ms
    Slow, after a conflict               7    7.1 ms   38.4 ms
    Slow, after a missing answer         5   41.2 ms   61.7 ms
    Reads                               10    2.8 ms   24.7 ms

    The primary crashed at 86 ms, and its replacement was serving by 114 ms.
    It froze witness 1, found 5 updates there, and recovered 4 carts.
      cart 2 (add cocoa x2): candle x2, cocoa x2, puzzle x2
      cart 4 (add cocoa x2, acknowledged early): candle x1, cocoa x2
      cart 9 (clear): empty
      cart 10 (remove candle): cocoa x2

    Backup 0 was down from 12 to 52 ms.

    {verdict}

    """
  with_tool(() => {
    expect run_command(small) == CommandResult { stdout: expected }
  })
}

test "the final carts are listed on request" with scenarios {
  with_tool(() => {
    (_, listed) = run_command("{small} --list-carts").stdout.cut_text("Final carts\n")
    expect listed is some(text) and text.count("  cart ") == 11  // Nobody updated cart 11.
    expect listed is some(text)
      and text.ends_with("  cart 9: sled x1\n  cart 10: cocoa x5\n\n{verdict}\n")
  })
}

test "the report is of the rush that was asked for" with scenarios {
  options = "--seed 7 --shoppers 5 --carts 6 --witnesses 4 --backups 2 --updates 9 --outages 60"
  with_tool(() => {
    lines = run_command("{options} --reads 0").stdout.lines().map(line => "{line}")
    expect lines[0].ends_with("with 5 shoppers, 6 carts, 4 witnesses, 2 backups (seed 7)")

    outages = lines.filter(line => line.contains(" was down"))
    expect Set.of(outages.map(line => "{line.cut_text(" was down").0}")).keys().sorted()
      == ["Backup 0", "Backup 1", "Witness 0", "Witness 1", "Witness 2", "Witness 3"]
  })
}

test "a rush may be empty" with scenarios {
  with_tool(() => {
    empty = run_command("--updates 0 --reads 0 --crashes 5")
    expect empty.exit_code == 0
    expect empty.stdout.contains("its replacement crashed while recovering")
    expect empty.stdout.contains("found 0 updates there, and recovered 0 carts")
  })
}

test "settings that can't work are refused" with scenarios {
  option = each(
    "--witnesses 0",
    "--backups 0",
    "--shoppers 0",
    "--carts 0",
    "--updates -1",
    "--loss 100",
    "--delays 101",
  )
  with_tool(() => {
    refused = run_command(option)
    expect refused.exit_code == 2 and refused.stdout == ""
    expect refused.stderr.contains(option.cut(' ').0)
  })
}

// No finished rush fails its audit, so this one stops before the backups have its first update.
fn conclude_too_soon() -> u8 {
  var unfinished = Rush(Settings {})
  while unfinished.simulation.cluster.primary.ledger.log.is_empty() { unfinished.step() }
  conclude(unfinished)
}

test "a failed audit exits with 1, and says why" with scenarios {
  scenarios.run(conclude_too_soon, autostart: false, () => {
    failed = run_command("")
    expect failed.exit_code == 1
    expect failed.stderr == "rush: the audit failed: a backup's log differs from the primary's\n"
    expect failed.stdout.starts_with("A rush of") and not failed.stdout.contains("Audit passed")
  })
}

fn rehearse(source: Str, options: Str = "") -> CommandResult {
  write_file("sale.txt", source)
  run_command("--script sale.txt {options}")
}

test "while a backup is down, a script's shared cart waits and the others don't" with scenarios {
  source = """
    # A shared cart, while a backup is down
    Ann add 7 cocoa 2
    Ann  add\t7 cocoa 2   # the same again

    down backup 2
    Ann add 7 scarf 1
    Cy read 7
    Bob remove 7 cocoa
    Bob add 12 sled 255
    Di read 12
    up backup 2
    Cy read 7

    """
  expected = """
    2: Ann add 7 cocoa 2: fast
    3: Ann add 7 cocoa 2: fast
    6: Ann add 7 scarf 1: fast
    7: Cy read 7: waits
    8: Bob remove 7 cocoa: waits
    9: Bob add 12 sled 255: waits
    10: Di read 12: empty
    11: Cy read 7: cocoa x4, scarf x1
    11: Bob remove 7 cocoa: slow, after a conflict
    11: Bob add 12 sled 255: fast
    12: Cy read 7: scarf x1

    Final carts
      cart 7: scarf x1
      cart 12: sled x255

    {verdict}

    """
  with_tool(() => {
    expect rehearse(source, "--list-carts --seed 9 --loss 50") == CommandResult { stdout: expected }
  })
}

test "a script's recovery waits for a backup, and then lists its carts" with scenarios {
  source = """
    down backup 0
    Ann add 10 puzzle 1
    Bob add 2 candle 3
    Cy clear 10
    crash
    Di read 2
    up backup 0
    Di read 10

    """
  expected = """
    2: Ann add 10 puzzle 1: fast
    3: Bob add 2 candle 3: fast
    4: Cy clear 10: waits
    6: Di read 2: waits
    7: The replacement froze witness 1, found 2 updates there, and recovered 2 carts.
      cart 2 (add candle x3, acknowledged early): candle x3
      cart 10 (add puzzle x1, acknowledged early): puzzle x1
    7: Cy clear 10: fast
    7: Di read 2: candle x3
    8: Di read 10: empty

    Final carts
      cart 2: candle x3
      cart 10: empty

    {verdict}

    """
  with_tool(() => {
    expect rehearse(source, "--backups 1 --list-carts") == CommandResult { stdout: expected }
  })
}

test "an update that a cut kept from the primary is recovered, and takes effect once"
    with scenarios {
  source = """
    cut Ann primary
    Ann add 1 mittens 2
    Bob add 1 cocoa 1
    Bob read 1
    crash
    Bob read 1
    Bob remove 1 mittens
    join Ann primary
    Ann read 1

    """
  expected = """
    2: Ann add 1 mittens 2: waits
    3: Bob add 1 cocoa 1: slow, after a conflict
    4: Bob read 1: cocoa x1
    5: The replacement froze witness 1, found 1 update there, and recovered 1 cart.
      cart 1 (add mittens x2): cocoa x1, mittens x2
    6: Bob read 1: cocoa x1, mittens x2
    7: Bob remove 1 mittens: fast
    8: Ann add 1 mittens 2: slow, after a missing answer
    9: Ann read 1: cocoa x1

    Final carts
      cart 1: cocoa x1

    {verdict}

    """
  with_tool(() => {
    expect rehearse(source, "--list-carts") == CommandResult { stdout: expected }
  })
}

test "a missing witness slows an update, and the end answers all that waits" with scenarios {
  source = """
    down witness 1
    Ann add 1 sled 1
    down backup 0
    down backup 0
    Ann add 2 sled 1
    up witness 1
    cut Bob witness 2
    Bob add 3 scarf 2
    Bob read 2

    """
  expected = """
    2: Ann add 1 sled 1: slow, after a missing answer
    5: Ann add 2 sled 1: waits
    6: Ann add 2 sled 1: fast
    8: Bob add 3 scarf 2: waits
    9: Bob read 2: waits
    end: Bob add 3 scarf 2: slow, after a missing answer
    end: Bob read 2: sled x1

    {verdict}

    """
  with_tool(() => {
    expect rehearse(source) == CommandResult { stdout: expected }
  })
}

test "a script's crash may interrupt a recovery, and a witness that's down is passed over"
    with scenarios {
  source = """
    down backup 0
    Ann add 4 cocoa 1
    down backup 1
    Bob add 5 scarf 1
    crash
    Cy add 6 sled 1
    crash
    down witness 2
    up backup 1
    up witness 2
    Ann read 4
    down backup 1
    crash

    """
  expected = """
    2: Ann add 4 cocoa 1: fast
    4: Bob add 5 scarf 1: fast
    6: Cy add 6 sled 1: waits
    9: The replacement froze witness 0, found 3 updates there, and recovered 2 carts.
      cart 5 (add scarf x1, acknowledged early): scarf x1
      cart 6 (add sled x1): sled x1
    10: Cy add 6 sled 1: fast
    11: Ann read 4: waits
    end: The replacement froze witness 0, found 3 updates there, and recovered 3 carts.
      cart 4 (add cocoa x1, acknowledged early): cocoa x1
      cart 5 (add scarf x1, acknowledged early): scarf x1
      cart 6 (add sled x1, acknowledged early): sled x1
    end: Ann read 4: cocoa x1

    Final carts
      cart 4: cocoa x1
      cart 5: scarf x1
      cart 6: sled x1

    {verdict}

    """
  with_tool(() => {
    expect rehearse(source, "--backups 2 --list-carts") == CommandResult { stdout: expected }
  })
}

test "a script's recovery waits for a witness until the end" with scenarios {
  source = """
    Ann add 999999999999 candle 1
    down witness 0
    down witness 1
    crash
    Ann clear 999999999999
    Ann read 999999999999
    Bob add 999999999999 cocoa 1
    """
  expected = """
    1: Ann add 999999999999 candle 1: fast
    5: Ann clear 999999999999: waits
    6: Ann read 999999999999: waits
    7: Bob add 999999999999 cocoa 1: waits
    end: The replacement froze witness 1, found 0 updates there, and recovered 0 carts.
    end: Ann clear 999999999999: fast
    end: Ann read 999999999999: empty
    end: Bob add 999999999999 cocoa 1: fast

    {verdict}

    """
  with_tool(() => {
    expect rehearse(source, "--witnesses 2") == CommandResult { stdout: expected }
  })
}

test "an empty story has no blank line after it" with scenarios {
  source = """
    # Nothing happens
    up witness 0
    join Ann primary

    """
  expected = """
    Final carts

    {verdict}

    """
  with_tool(() => {
    expect rehearse(source, "--list-carts") == CommandResult { stdout: expected }
  })
}

test "a bad line exits with 2 before any story" with scenarios {
  source =
    "Ann add 1 cocoa 1\n\n# There are only backups 0 and 1\ndown backup 2\nAnn add 1 cocoa 0\n"
  stderr =
    "rush: line 4: there's no such backup: they're counted from 0, and --backups says how many\n"
  with_tool(() => {
    expect rehearse(source, "--backups 2") == CommandResult { exit_code: 2, stderr }
  })
}

test "an unreadable script exits with 2" with scenarios {
  with_tool(() => {
    refused = run_command("--script missing.txt")
    expect refused.exit_code == 2
      and refused.stdout == ""
      and refused.stderr.contains("missing.txt")
  })
}

test "a rush's settings don't affect a script" with scenarios {
  with_tool(() => {
    expect rehearse("Ann clear 50\nBob read 50", "--shoppers 1 --carts 1 --crashes 9 --loss 100")
      == CommandResult { stdout: "1: Ann clear 50: fast\n2: Bob read 50: empty\n\n{verdict}\n" }
  })
}

test "freeing a cart that an offline shopper blocks makes it fast again" with scenarios {
  source = """
    # Ann goes offline with her update parked
    cut Ann primary
    Ann add 12 cocoa 2
    cut Ann witness 0
    cut Ann witness 1
    cut Ann witness 2
    Bob add 12 scarf 1
    free 12
    Bob add 12 sled 1
    Bob read 12
    free 12

    """
  expected = """
    3: Ann add 12 cocoa 2: waits
    7: Bob add 12 scarf 1: slow, after a conflict
    8: Cart 12 was freed at 3 witnesses.
    9: Bob add 12 sled 1: fast
    10: Bob read 12: scarf x1, sled x1
    11: Cart 12 was freed at 0 witnesses.
    end: Ann add 12 cocoa 2: fast

    Final carts
      cart 12: cocoa x2, scarf x1, sled x1

    {verdict}

    """
  with_tool(() => {
    expect rehearse(source, "--list-carts") == CommandResult { stdout: expected }
  })
}

test "a shopper who still reaches the witnesses parks a freed update again" with scenarios {
  source = """
    # Ann still reaches the witnesses, so she parks it again
    cut Ann primary
    Ann add 7 cocoa 2
    free 7
    Bob add 7 scarf 1
    free 7
    join Ann primary
    Bob read 7

    """
  expected = """
    3: Ann add 7 cocoa 2: waits
    4: Cart 7 was freed at 3 witnesses.
    5: Bob add 7 scarf 1: slow, after a conflict
    6: Cart 7 was freed at 3 witnesses.
    7: Ann add 7 cocoa 2: fast
    8: Bob read 7: cocoa x2, scarf x1

    {verdict}

    """
  with_tool(() => {
    expect rehearse(source) == CommandResult { stdout: expected }
  })
}

test "a witness that's down keeps its update when a cart is freed" with scenarios {
  source = """
    cut Ann primary
    Ann clear 7
    cut Ann witness 0
    cut Ann witness 1
    down witness 1
    free 7
    up witness 1
    Bob add 7 scarf 1
    free 7
    Bob add 7 sled 1
    Bob read 7

    """
  expected = """
    2: Ann clear 7: waits
    6: Cart 7 was freed at 1 witness.
    8: Bob add 7 scarf 1: slow, after a conflict
    9: Cart 7 was freed at 1 witness.
    10: Bob add 7 sled 1: fast
    11: Bob read 7: scarf x1, sled x1
    end: Ann clear 7: fast

    Final carts
      cart 7: empty

    {verdict}

    """
  with_tool(() => {
    expect rehearse(source, "--witnesses 2 --list-carts") == CommandResult { stdout: expected }
  })
}

test "a crash recovers another cart's parked update, and not the freed one" with scenarios {
  source = """
    cut Ann primary
    cut Cy primary
    Ann add 1 candle 1
    Cy add 2 puzzle 3
    cut Ann witness 0
    cut Cy witness 0
    free 1
    crash
    Bob read 1
    Bob read 2

    """
  expected = """
    3: Ann add 1 candle 1: waits
    4: Cy add 2 puzzle 3: waits
    7: Cart 1 was freed at 1 witness.
    8: The replacement froze witness 0, found 1 update there, and recovered 1 cart.
      cart 2 (add puzzle x3): puzzle x3
    9: Bob read 1: empty
    10: Bob read 2: puzzle x3
    end: Ann add 1 candle 1: fast
    end: Cy add 2 puzzle 3: slow, after a missing answer

    Final carts
      cart 1: candle x1
      cart 2: puzzle x3

    {verdict}

    """
  with_tool(() => {
    expect rehearse(source, "--witnesses 1 --list-carts") == CommandResult { stdout: expected }
  })
}

test "an update that waits behind a freed one ends fast in the same line" with scenarios {
  source = """
    cut Ann primary
    Ann remove 5 mittens
    cut Ann witness 0
    down backup 0
    Bob add 5 mittens 4
    free 5

    """
  expected = """
    2: Ann remove 5 mittens: waits
    5: Bob add 5 mittens 4: waits
    6: Cart 5 was freed at 1 witness.
    6: Bob add 5 mittens 4: fast
    end: Ann remove 5 mittens: fast

    Final carts
      cart 5: empty

    {verdict}

    """
  with_tool(() => {
    expect rehearse(source, "--witnesses 1 --backups 2 --list-carts")
      == CommandResult { stdout: expected }
  })
}

test "a cart with nothing parked is freed at no witness, and Free is a shopper" with scenarios {
  source = """
    free 999999999999
    Free add 7 cocoa 1
      free\t007  # nothing is parked by now
    Free read 7

    """
  expected = """
    1: Cart 999999999999 was freed at 0 witnesses.
    2: Free add 7 cocoa 1: fast
    3: Cart 7 was freed at 0 witnesses.
    4: Free read 7: cocoa x1

    Final carts
      cart 7: cocoa x1

    {verdict}

    """
  with_tool(() => {
    expect rehearse(source, "--list-carts") == CommandResult { stdout: expected }
  })
}

test "a bad cart to free exits with 2 before any story" with scenarios {
  stderr = "rush: line 2: a cart is a number from 0 to 999999999999\n"
  with_tool(() => {
    expect rehearse("free 0\nfree 1000000000000\nfree\n") == CommandResult { exit_code: 2, stderr }
  })
}

test "a value outside its option's range is refused beside a script too" with scenarios {
  with_tool(() => {
    refused = rehearse("Ann read 1\n", "--shoppers 0")
    expect refused.exit_code == 2 and refused.stdout == "" and refused.stderr.contains("shoppers")
  })
}

test "a carriage return with no LF after it is refused, even in a comment" with scenarios {
  (source, line) = each(
    ("# c\rAnn add 1 sled 1\r", 1),
    ("down backup 0\r\n\r\nAnn add 1 sled 1 # and then\rcrash\nAnn read 1\nAnn add 1 sled 0\n", 3),
  )
  stderr = "rush: line {line}: a carriage return has to be directly followed by a line feed\n"
  with_tool(() => {
    expect rehearse(source) == CommandResult { exit_code: 2, stderr }
  })
}

test "CR LF still ends a line, and a cut may name a shopper who makes no request" with scenarios {
  source = "# CR LF is still a line end\r\ncut Anne primary # nobody of that name shops\r\n\r\n"
    + "Ann add 1 sled 1\r\nAnn read 1 # the last line has no end"
  expected = """
    4: Ann add 1 sled 1: fast
    5: Ann read 1: sled x1

    Final carts
      cart 1: sled x1

    {verdict}

    """
  with_tool(() => {
    expect rehearse(source, "--list-carts") == CommandResult { stdout: expected }
  })
}

test "a line of no known form is told every form" with scenarios {
  stderr = "rush: line 1: expected NAME add CART ITEM COUNT, NAME remove CART ITEM, "
    + "NAME clear CART, NAME read CART, down NODE, up NODE, cut NAME SERVER, join NAME SERVER, "
    + "crash or free CART\n"
  with_tool(() => {
    expect rehearse("fre 1\n") == CommandResult { exit_code: 2, stderr }
  })
}

test "each read of a busy cart shows it as it stood when the read was first sent" with scenarios {
  source = """
    down backup 0
    S1 add 7 sled 1
    S2 read 7
    S3 add 7 sled 1
    S4 read 7
    S5 add 7 sled 1
    S6 read 7

    """
  expected = """
    2: S1 add 7 sled 1: fast
    3: S2 read 7: waits
    4: S3 add 7 sled 1: waits
    5: S4 read 7: waits
    6: S5 add 7 sled 1: waits
    7: S6 read 7: waits
    end: S2 read 7: sled x1
    end: S3 add 7 sled 1: slow, after a conflict
    end: S4 read 7: sled x2
    end: S5 add 7 sled 1: slow, after a conflict
    end: S6 read 7: sled x3

    Final carts
      cart 7: sled x3

    {verdict}

    """
  with_tool(() => {
    expect rehearse(source, "--list-carts") == CommandResult { stdout: expected }
  })
}

test "an offline shopper's backed-up update doesn't block its cart" with scenarios {
  source = """
    down backup 0
    cut Ann witness 0
    Ann add 0 sled 1
    cut Ann primary
    up backup 0
    down backup 0
    Bob add 1 sled 1
    Bob add 2 sled 1
    Bob add 0 cocoa 1
    crash

    """
  expected = """
    3: Ann add 0 sled 1: waits
    7: Bob add 1 sled 1: fast
    8: Bob add 2 sled 1: fast
    9: Bob add 0 cocoa 1: fast
    10: The replacement froze witness 1, found 3 updates there, and recovered 0 carts.
    end: Ann add 0 sled 1: slow, after a conflict

    Final carts
      cart 0: cocoa x1, sled x1
      cart 1: sled x1
      cart 2: sled x1

    {verdict}

    """
  with_tool(() => {
    expect rehearse(source, "--list-carts") == CommandResult { stdout: expected }
  })
}

test "offline shoppers' updates block their carts only until a crash recovers them" with scenarios {
  source = """
    cut S1 primary
    S1 add 1 sled 1
    cut S2 primary
    S2 add 2 sled 1
    crash
    cut S3 primary
    S3 add 3 sled 1
    cut S4 primary
    S4 add 4 sled 1
    Bob add 1 cocoa 1
    Bob add 4 cocoa 1

    """
  expected = """
    2: S1 add 1 sled 1: waits
    4: S2 add 2 sled 1: waits
    5: The replacement froze witness 1, found 2 updates there, and recovered 2 carts.
      cart 1 (add sled x1): sled x1
      cart 2 (add sled x1): sled x1
    7: S3 add 3 sled 1: waits
    9: S4 add 4 sled 1: waits
    10: Bob add 1 cocoa 1: fast
    11: Bob add 4 cocoa 1: slow, after a conflict
    end: S1 add 1 sled 1: slow, after a missing answer
    end: S2 add 2 sled 1: slow, after a missing answer
    end: S3 add 3 sled 1: fast
    end: S4 add 4 sled 1: fast

    Final carts
      cart 1: cocoa x1, sled x1
      cart 2: sled x1
      cart 3: sled x1
      cart 4: cocoa x1, sled x1

    {verdict}

    """
  with_tool(() => {
    expect rehearse(source, "--list-carts") == CommandResult { stdout: expected }
  })
}

test "updates that wait for a witness through several crashes still end fast" with scenarios {
  source = """
    down backup 0
    down witness 2
    S1 add 1 sled 1
    S2 add 2 sled 1
    crash
    crash
    crash
    up witness 2

    """
  expected = """
    3: S1 add 1 sled 1: waits
    4: S2 add 2 sled 1: waits
    5: The replacement froze witness 1, found 2 updates there, and recovered 0 carts.
    6: The replacement froze witness 0, found 2 updates there, and recovered 0 carts.
    7: The replacement froze witness 0, found 2 updates there, and recovered 0 carts.
    8: S1 add 1 sled 1: fast
    8: S2 add 2 sled 1: fast

    Final carts
      cart 1: sled x1
      cart 2: sled x1

    {verdict}

    """
  with_tool(() => {
    expect rehearse(source, "--list-carts") == CommandResult { stdout: expected }
  })
}

const readme: Str = embed "../README.md"

// The README's indented block that follows these words.
fn block_after(words: Str) -> Text {
  (_, some(rest)) = readme.cut_text("{words}\n\n") else panic("the README lacks those words")
  var block = ""
  for line in rest.lines() {
    if not line.is_empty() and not line.starts_with("    ") { break }
    block += "{line.trim_prefix("    ")}\n"
  }

  "{block.trim_end()}\n"
}

test "the README's script tells the story that's shown under it" with scenarios {
  options = "--backups 1 --list-carts"
  with_tool(() => {
    expect rehearse(block_after("With this in sale.txt,"), options)
      == CommandResult { stdout: block_after("`tmp/main --script sale.txt {options}` prints") }
  })
}
