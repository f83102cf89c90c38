// Stories of carts that are freed.
import server/scenarios
import ../main { passed_with, rehearse }

with scenarios

test "freeing a cart that an offline shopper blocks makes it fast again" {
  script = """
    # Ann goes offline with her update parked
    cut Ann primary
    Ann add 12 cocoa 2
    cut Ann witness 0
    cut Ann witness 1
    cut Ann witness 2
    Bob add 12 scarf 1
    free 12
    Bob add 12 sled 1
    Bob read 12
    free 12

    """
  story = """
    3: Ann add 12 cocoa 2: waits
    7: Bob add 12 scarf 1: slow, after a conflict
    8: Cart 12 was freed at 3 witnesses.
    9: Bob add 12 sled 1: fast
    10: Bob read 12: scarf x1, sled x1
    11: Cart 12 was freed at 0 witnesses.
    end: Ann add 12 cocoa 2: fast

    Final carts
      cart 12: cocoa x2, scarf x1, sled x1
    """
  expect rehearse(script, "--list-carts") == passed_with(story)
}

test "a shopper who still reaches the witnesses parks a freed update again" {
  script = """
    # Ann still reaches the witnesses, so she parks it again
    cut Ann primary
    Ann add 7 cocoa 2
    free 7
    Bob add 7 scarf 1
    free 7
    join Ann primary
    Bob read 7

    """
  story = """
    3: Ann add 7 cocoa 2: waits
    4: Cart 7 was freed at 3 witnesses.
    5: Bob add 7 scarf 1: slow, after a conflict
    6: Cart 7 was freed at 3 witnesses.
    7: Ann add 7 cocoa 2: fast
    8: Bob read 7: cocoa x2, scarf x1
    """
  expect rehearse(script) == passed_with(story)
}

test "a witness that's down keeps its update when a cart is freed" {
  script = """
    cut Ann primary
    Ann clear 7
    cut Ann witness 0
    cut Ann witness 1
    down witness 1
    free 7
    up witness 1
    Bob add 7 scarf 1
    free 7
    Bob add 7 sled 1
    Bob read 7

    """
  story = """
    2: Ann clear 7: waits
    6: Cart 7 was freed at 1 witness.
    8: Bob add 7 scarf 1: slow, after a conflict
    9: Cart 7 was freed at 1 witness.
    10: Bob add 7 sled 1: fast
    11: Bob read 7: scarf x1, sled x1
    end: Ann clear 7: fast

    Final carts
      cart 7: empty
    """
  expect rehearse(script, "--witnesses 2 --list-carts") == passed_with(story)
}

test "an acknowledged update that a backup lacks isn't freed, before or after a crash" {
  script = """
    down backup 0
    Ann add 4 cocoa 2
    free 4
    Bob add 4 scarf 1
    down backup 1
    crash
    free 4
    up backup 0
    up backup 1
    Bob read 4

    """
  story = """
    2: Ann add 4 cocoa 2: fast
    3: Cart 4 was freed at 0 witnesses.
    4: Bob add 4 scarf 1: waits
    7: Cart 4 was freed at 0 witnesses.
    8: The replacement froze witness 1, found 1 update there, and recovered 1 cart.
      cart 4 (add cocoa x2, acknowledged early): cocoa x2
    9: Bob add 4 scarf 1: slow, after a conflict
    10: Bob read 4: cocoa x2, scarf x1

    Final carts
      cart 4: cocoa x2, scarf x1
    """
  expect rehearse(script, "--backups 2 --list-carts") == passed_with(story)
}

test "after a cart is freed, only the answers of witnesses that kept the update count" {
  script = """
    cut Ann primary
    Ann add 1 sled 1
    cut Ann witness 1
    free 1
    join Ann primary
    cut Bob primary
    Bob add 2 sled 1
    down witness 0
    free 2
    join Bob primary

    """
  story = """
    2: Ann add 1 sled 1: waits
    4: Cart 1 was freed at 3 witnesses.
    5: Ann add 1 sled 1: slow, after a missing answer
    7: Bob add 2 sled 1: waits
    9: Cart 2 was freed at 2 witnesses.
    10: Bob add 2 sled 1: fast

    Final carts
      cart 1: sled x1
      cart 2: sled x1
    """
  expect rehearse(script, "--list-carts") == passed_with(story)
}

test "a crash recovers another cart's parked update, and not the freed one" {
  script = """
    cut Ann primary
    cut Cy primary
    Ann add 1 candle 1
    Cy add 2 puzzle 3
    cut Ann witness 0
    cut Cy witness 0
    free 1
    crash
    Bob read 1
    Bob read 2

    """
  story = """
    3: Ann add 1 candle 1: waits
    4: Cy add 2 puzzle 3: waits
    7: Cart 1 was freed at 1 witness.
    8: The replacement froze witness 0, found 1 update there, and recovered 1 cart.
      cart 2 (add puzzle x3): puzzle x3
    9: Bob read 1: empty
    10: Bob read 2: puzzle x3
    end: Ann add 1 candle 1: fast
    end: Cy add 2 puzzle 3: slow, after a missing answer

    Final carts
      cart 1: candle x1
      cart 2: puzzle x3
    """
  expect rehearse(script, "--witnesses 1 --list-carts") == passed_with(story)
}

test "an update that waits behind a freed one ends fast in the same line" {
  script = """
    cut Ann primary
    Ann remove 5 mittens
    cut Ann witness 0
    down backup 0
    Bob add 5 mittens 4
    free 5

    """
  story = """
    2: Ann remove 5 mittens: waits
    5: Bob add 5 mittens 4: waits
    6: Cart 5 was freed at 1 witness.
    6: Bob add 5 mittens 4: fast
    end: Ann remove 5 mittens: fast

    Final carts
      cart 5: empty
    """
  expect rehearse(script, "--witnesses 1 --backups 2 --list-carts") == passed_with(story)
}

test "a cart with nothing parked is freed at no witness, and Free is a shopper" {
  script = """
    free 999999999999
    Free add 7 cocoa 1
      free\t007  # nothing is parked by now
    Free read 7

    """
  story = """
    1: Cart 999999999999 was freed at 0 witnesses.
    2: Free add 7 cocoa 1: fast
    3: Cart 7 was freed at 0 witnesses.
    4: Free read 7: cocoa x1

    Final carts
      cart 7: cocoa x1
    """
  expect rehearse(script, "--list-carts") == passed_with(story)
}
