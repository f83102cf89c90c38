// What the command accepts as a script and beside it, and what it refuses.
import server/scenarios
import ../main { passed_with, refused_with, rehearse, run }

with scenarios

test "a rush's settings don't affect a script" {
  expect rehearse("Ann clear 50\nBob read 50", "--shoppers 1 --carts 1 --crashes 9 --loss 100")
    == passed_with("1: Ann clear 50: fast\n2: Bob read 50: empty")
}

test "an empty story has no blank line after it" {
  script = """
    # Nothing happens
    up witness 0
    join Ann primary

    """
  expect rehearse(script, "--list-carts") == passed_with("Final carts")
}

test "CR LF still ends a line, and a cut may name a shopper who makes no request" {
  script = "# CR LF is still a line end\r\ncut Anne primary # nobody of that name shops\r\n\r\n"
    + "Ann add 1 sled 1\r\nAnn read 1 # the last line has no end"
  story = """
    4: Ann add 1 sled 1: fast
    5: Ann read 1: sled x1

    Final carts
      cart 1: sled x1
    """
  expect rehearse(script, "--list-carts") == passed_with(story)
}

test "a byte-order mark is skipped, a name's case matters, and numbers may have leading zeros" {
  script = """
    \u{feff}Ann add 007 mittens 02#a pair
    ANN read 7
    cut Ann primary
    ANN clear 07
    Ann read 7
    free 0007

    """
  story = """
    1: Ann add 007 mittens 02: fast
    2: ANN read 7: mittens x2
    4: ANN clear 07: fast
    5: Ann read 7: waits
    6: Cart 7 was freed at 0 witnesses.
    end: Ann read 7: empty

    Final carts
      cart 7: empty
    """
  expect rehearse(script, "--list-carts") == passed_with(story)
}

test "a value outside its option's range is refused beside a script too" {
  refused = rehearse("Ann read 1\n", "--shoppers 0")
  expect refused.exit_code == 2 and refused.stdout == "" and refused.stderr.contains("shoppers")
}

test "an unreadable script exits with 2" {
  refused = run("--script missing.txt")
  expect refused.exit_code == 2 and refused.stdout == "" and refused.stderr.contains("missing.txt")
}

test "a bad line exits with 2 before any story" {
  script =
    "Ann add 1 cocoa 1\n\n# There are only backups 0 and 1\ndown backup 2\nAnn add 1 cocoa 0\n"
  reason = "line 4: there's no such backup: they're counted from 0, and --backups says how many"
  expect rehearse(script, "--backups 2") == refused_with(reason)
}

test "a line of no known form is told every form" {
  reason = "line 1: expected NAME add CART ITEM COUNT, NAME remove CART ITEM, "
    + "NAME clear CART, NAME read CART, down NODE, up NODE, cut NAME SERVER, join NAME SERVER, "
    + "crash or free CART"
  expect rehearse("fre 1\n") == refused_with(reason)
}

test "a bad cart to free exits with 2 before any story" {
  reason = "line 2: a cart is a number from 0 to 999999999999"
  expect rehearse("free 0\nfree 1000000000000\nfree\n") == refused_with(reason)
}

test "a carriage return with no LF after it is refused, even in a comment" {
  (script, line) = each(
    ("# c\rAnn add 1 sled 1\r", 1),
    ("down backup 0\r\n\r\nAnn add 1 sled 1 # and then\rcrash\nAnn read 1\nAnn add 1 sled 0\n", 3),
  )
  reason = "line {line}: a carriage return has to be directly followed by a line feed"
  expect rehearse(script) == refused_with(reason)
}
