// Stories of crashes, and of what their recoveries find.
import server/scenarios
import ../main { passed_with, rehearse }

with scenarios

test "a script's recovery waits for a backup, and then lists its carts" {
  script = """
    down backup 0
    Ann add 10 puzzle 1
    Bob add 2 candle 3
    Cy clear 10
    crash
    Di read 2
    up backup 0
    Di read 10

    """
  story = """
    2: Ann add 10 puzzle 1: fast
    3: Bob add 2 candle 3: fast
    4: Cy clear 10: waits
    6: Di read 2: waits
    7: The replacement froze witness 1, found 2 updates there, and recovered 2 carts.
      cart 2 (add candle x3, acknowledged early): candle x3
      cart 10 (add puzzle x1, acknowledged early): puzzle x1
    7: Cy clear 10: fast
    7: Di read 2: candle x3
    8: Di read 10: empty

    Final carts
      cart 2: candle x3
      cart 10: empty
    """
  expect rehearse(script, "--backups 1 --list-carts") == passed_with(story)
}

test "a script's recovery waits for a witness until the end" {
  script = """
    Ann add 999999999999 candle 1
    down witness 0
    down witness 1
    crash
    Ann clear 999999999999
    Ann read 999999999999
    Bob add 999999999999 cocoa 1
    """
  story = """
    1: Ann add 999999999999 candle 1: fast
    5: Ann clear 999999999999: waits
    6: Ann read 999999999999: waits
    7: Bob add 999999999999 cocoa 1: waits
    end: The replacement froze witness 1, found 0 updates there, and recovered 0 carts.
    end: Ann clear 999999999999: fast
    end: Ann read 999999999999: empty
    end: Bob add 999999999999 cocoa 1: fast
    """
  expect rehearse(script, "--witnesses 2") == passed_with(story)
}

test "a script's crash may interrupt a recovery, and a witness that's down is passed over" {
  script = """
    down backup 0
    Ann add 4 cocoa 1
    down backup 1
    Bob add 5 scarf 1
    crash
    Cy add 6 sled 1
    crash
    down witness 2
    up backup 1
    up witness 2
    Ann read 4
    down backup 1
    crash

    """
  story = """
    2: Ann add 4 cocoa 1: fast
    4: Bob add 5 scarf 1: fast
    6: Cy add 6 sled 1: waits
    9: The replacement froze witness 0, found 3 updates there, and recovered 2 carts.
      cart 5 (add scarf x1, acknowledged early): scarf x1
      cart 6 (add sled x1): sled x1
    10: Cy add 6 sled 1: fast
    11: Ann read 4: waits
    end: The replacement froze witness 0, found 3 updates there, and recovered 3 carts.
      cart 4 (add cocoa x1, acknowledged early): cocoa x1
      cart 5 (add scarf x1, acknowledged early): scarf x1
      cart 6 (add sled x1, acknowledged early): sled x1
    end: Ann read 4: cocoa x1

    Final carts
      cart 4: cocoa x1
      cart 5: scarf x1
      cart 6: sled x1
    """
  expect rehearse(script, "--backups 2 --list-carts") == passed_with(story)
}

test "updates that wait for a witness through several crashes still end fast" {
  script = """
    down backup 0
    down witness 2
    S1 add 1 sled 1
    S2 add 2 sled 1
    crash
    crash
    crash
    up witness 2

    """
  story = """
    3: S1 add 1 sled 1: waits
    4: S2 add 2 sled 1: waits
    5: The replacement froze witness 1, found 2 updates there, and recovered 0 carts.
    6: The replacement froze witness 0, found 2 updates there, and recovered 0 carts.
    7: The replacement froze witness 0, found 2 updates there, and recovered 0 carts.
    8: S1 add 1 sled 1: fast
    8: S2 add 2 sled 1: fast

    Final carts
      cart 1: sled x1
      cart 2: sled x1
    """
  expect rehearse(script, "--list-carts") == passed_with(story)
}

test "an update that a cut kept from the primary is recovered, and takes effect once" {
  script = """
    cut Ann primary
    Ann add 1 mittens 2
    Bob add 1 cocoa 1
    Bob read 1
    crash
    Bob read 1
    Bob remove 1 mittens
    join Ann primary
    Ann read 1

    """
  story = """
    2: Ann add 1 mittens 2: waits
    3: Bob add 1 cocoa 1: slow, after a conflict
    4: Bob read 1: cocoa x1
    5: The replacement froze witness 1, found 1 update there, and recovered 1 cart.
      cart 1 (add mittens x2): cocoa x1, mittens x2
    6: Bob read 1: cocoa x1, mittens x2
    7: Bob remove 1 mittens: fast
    8: Ann add 1 mittens 2: slow, after a missing answer
    9: Ann read 1: cocoa x1

    Final carts
      cart 1: cocoa x1
    """
  expect rehearse(script, "--list-carts") == passed_with(story)
}

test "offline shoppers' updates block their carts only until a crash recovers them" {
  script = """
    cut S1 primary
    S1 add 1 sled 1
    cut S2 primary
    S2 add 2 sled 1
    crash
    cut S3 primary
    S3 add 3 sled 1
    cut S4 primary
    S4 add 4 sled 1
    Bob add 1 cocoa 1
    Bob add 4 cocoa 1

    """
  story = """
    2: S1 add 1 sled 1: waits
    4: S2 add 2 sled 1: waits
    5: The replacement froze witness 1, found 2 updates there, and recovered 2 carts.
      cart 1 (add sled x1): sled x1
      cart 2 (add sled x1): sled x1
    7: S3 add 3 sled 1: waits
    9: S4 add 4 sled 1: waits
    10: Bob add 1 cocoa 1: fast
    11: Bob add 4 cocoa 1: slow, after a conflict
    end: S1 add 1 sled 1: slow, after a missing answer
    end: S2 add 2 sled 1: slow, after a missing answer
    end: S3 add 3 sled 1: fast
    end: S4 add 4 sled 1: fast

    Final carts
      cart 1: cocoa x1, sled x1
      cart 2: sled x1
      cart 3: sled x1
      cart 4: cocoa x1, sled x1
    """
  expect rehearse(script, "--list-carts") == passed_with(story)
}
