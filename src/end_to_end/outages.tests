// Stories of nodes that are down and shoppers who are cut off.
import server/scenarios
import ../main { passed_with, rehearse }

with scenarios

test "while a backup is down, a script's shared cart waits and the others don't" {
  script = """
    # A shared cart, while a backup is down
    Ann add 7 cocoa 2
    Ann  add\t7 cocoa 2   # the same again

    down backup 2
    Ann add 7 scarf 1
    Cy read 7
    Bob remove 7 cocoa
    Bob add 12 sled 255
    Di read 12
    up backup 2
    Cy read 7

    """
  story = """
    2: Ann add 7 cocoa 2: fast
    3: Ann add 7 cocoa 2: fast
    6: Ann add 7 scarf 1: fast
    7: Cy read 7: waits
    8: Bob remove 7 cocoa: waits
    9: Bob add 12 sled 255: waits
    10: Di read 12: empty
    11: Cy read 7: cocoa x4, scarf x1
    11: Bob remove 7 cocoa: slow, after a conflict
    11: Bob add 12 sled 255: fast
    12: Cy read 7: scarf x1

    Final carts
      cart 7: scarf x1
      cart 12: sled x255
    """
  expect rehearse(script, "--list-carts --seed 9 --loss 50") == passed_with(story)
}

test "each read of a busy cart shows it as it stood when the read was first sent" {
  script = """
    down backup 0
    S1 add 7 sled 1
    S2 read 7
    S3 add 7 sled 1
    S4 read 7
    S5 add 7 sled 1
    S6 read 7

    """
  story = """
    2: S1 add 7 sled 1: fast
    3: S2 read 7: waits
    4: S3 add 7 sled 1: waits
    5: S4 read 7: waits
    6: S5 add 7 sled 1: waits
    7: S6 read 7: waits
    end: S2 read 7: sled x1
    end: S3 add 7 sled 1: slow, after a conflict
    end: S4 read 7: sled x2
    end: S5 add 7 sled 1: slow, after a conflict
    end: S6 read 7: sled x3

    Final carts
      cart 7: sled x3
    """
  expect rehearse(script, "--list-carts") == passed_with(story)
}

test "a waiting read whose answer is lost across a cut starts afresh after the join" {
  script = """
    down backup 0
    Ann add 7 sled 1
    Cy read 7
    Ed read 7
    down backup 1
    Bob add 7 sled 1
    Di add 7 sled 1
    cut Cy primary
    up backup 0
    join Cy primary

    """
  story = """
    2: Ann add 7 sled 1: fast
    3: Cy read 7: waits
    4: Ed read 7: waits
    6: Bob add 7 sled 1: waits
    7: Di add 7 sled 1: waits
    9: Ed read 7: sled x1
    9: Bob add 7 sled 1: fast
    end: Cy read 7: sled x3
    end: Di add 7 sled 1: slow, after a conflict

    Final carts
      cart 7: sled x3
    """
  expect rehearse(script, "--list-carts") == passed_with(story)
}

test "a missing witness slows an update, and the end answers all that waits" {
  script = """
    down witness 1
    Ann add 1 sled 1
    down backup 0
    down backup 0
    Ann add 2 sled 1
    up witness 1
    cut Bob witness 2
    Bob add 3 scarf 2
    Bob read 2

    """
  story = """
    2: Ann add 1 sled 1: slow, after a missing answer
    5: Ann add 2 sled 1: waits
    6: Ann add 2 sled 1: fast
    8: Bob add 3 scarf 2: waits
    9: Bob read 2: waits
    end: Bob add 3 scarf 2: slow, after a missing answer
    end: Bob read 2: sled x1
    """
  expect rehearse(script) == passed_with(story)
}

test "a witness that missed a release or a crash catches up when it comes back" {
  script = """
    down backup 0
    Ann add 3 candle 1
    down witness 1
    up backup 0
    up witness 1
    Bob add 3 puzzle 2
    down witness 2
    crash
    up witness 2
    Cy remove 3 candle

    """
  story = """
    2: Ann add 3 candle 1: fast
    6: Bob add 3 puzzle 2: fast
    8: The replacement froze witness 1, found 0 updates there, and recovered 0 carts.
    10: Cy remove 3 candle: fast

    Final carts
      cart 3: puzzle x2
    """
  expect rehearse(script, "--list-carts") == passed_with(story)
}

test "an offline shopper's backed-up update doesn't block its cart" {
  script = """
    down backup 0
    cut Ann witness 0
    Ann add 0 sled 1
    cut Ann primary
    up backup 0
    down backup 0
    Bob add 1 sled 1
    Bob add 2 sled 1
    Bob add 0 cocoa 1
    crash

    """
  story = """
    3: Ann add 0 sled 1: waits
    7: Bob add 1 sled 1: fast
    8: Bob add 2 sled 1: fast
    9: Bob add 0 cocoa 1: fast
    10: The replacement froze witness 1, found 3 updates there, and recovered 0 carts.
    end: Ann add 0 sled 1: slow, after a conflict

    Final carts
      cart 0: cocoa x1, sled x1
      cart 1: sled x1
      cart 2: sled x1
    """
  expect rehearse(script, "--list-carts") == passed_with(story)
}
