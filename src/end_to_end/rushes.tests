// A rush's options and its report.
import server/scenarios
import ../main { passed_with, run, verdict }

with scenarios

const small = "--updates 40 --reads 10 --shoppers 4 --carts 12 --crashes 1 --outages 1"

test "a rush reports the fast updates and the recovered carts" {
  summary = """
    A rush of 158 ms with 4 shoppers, 12 carts, 3 witnesses, 3 backups (seed 1)

                                     count    median   slowest
    Fast updates                        28    3.5 ms   41.3 ms
    Slow, after a conflict               7    7.1 ms   38.4 ms
    Slow, after a missing answer         5   41.2 ms   61.7 ms
    Reads                               10    2.8 ms   24.7 ms

    The primary crashed at 86 ms, and its replacement was serving by 114 ms.
    It froze witness 1, found 5 updates there, and recovered 4 carts.
      cart 2 (add cocoa x2): candle x2, cocoa x2, puzzle x2
      cart 4 (add cocoa x2, acknowledged early): candle x1, cocoa x2
      cart 9 (clear): empty
      cart 10 (remove candle): cocoa x2

    Backup 0 was down from 12 to 52 ms.
    """
  expect run(small) == passed_with(summary)
}

test "a rush reports each crash and outage, even a crash that interrupts a recovery" {
  options = "--seed 5 --updates 14 --reads 4 --shoppers 3 --carts 5 --witnesses 2 "
    + "--backups 2 --crashes 3 --outages 2 --loss 10 --list-carts"
  summary = """
    A rush of 164 ms with 3 shoppers, 5 carts, 2 witnesses, 2 backups (seed 5)

                                     count    median   slowest
    Fast updates                         4   12.2 ms   41.7 ms
    Slow, after a conflict               5    7.2 ms   51.3 ms
    Slow, after a missing answer         5    7.3 ms   60.7 ms
    Reads                                4   35.9 ms   60.9 ms

    The primary crashed at 4 ms, and its replacement crashed while recovering.

    The primary crashed at 26 ms, and its replacement was serving by 54 ms.
    It froze witness 0, found 4 updates there, and recovered 4 carts.
      cart 0 (add candle x1): candle x1
      cart 1 (clear, acknowledged early): empty
      cart 3 (clear, acknowledged early): empty
      cart 4 (remove cocoa, acknowledged early): empty

    The primary crashed at 88 ms, and its replacement was serving by 118 ms.
    It froze witness 1, found 0 updates there, and recovered 0 carts.

    Witness 1 was down from 70 to 110 ms.
    Backup 0 was down from 92 to 132 ms.

    Final carts
      cart 0: candle x1, puzzle x2
      cart 1: cocoa x3, mittens x3, sled x2
      cart 3: empty
      cart 4: cocoa x3
    """
  expect run(options) == passed_with(summary)
}

test "the final carts are listed on request" {
  (_, listed) = run("{small} --list-carts").stdout.cut_text("Final carts\n")
  expect listed is some(text) and text.count("  cart ") == 11  // Nobody updated cart 11.
  expect listed is some(text)
    and text.ends_with("  cart 9: sled x1\n  cart 10: cocoa x5\n\n{verdict}\n")
}

test "the report is of the rush that was asked for" {
  options = "--seed 7 --shoppers 5 --carts 6 --witnesses 4 --backups 2 --updates 9 --outages 60"
  lines = run("{options} --reads 0").stdout.lines().map(line => "{line}")
  expect lines[0].ends_with("with 5 shoppers, 6 carts, 4 witnesses, 2 backups (seed 7)")

  outages = lines.filter(line => line.contains(" was down"))
  expect Set.of(outages.map(line => "{line.cut_text(" was down").0}")).keys().sorted()
    == ["Backup 0", "Backup 1", "Witness 0", "Witness 1", "Witness 2", "Witness 3"]
}

test "a rush may be empty" {
  empty = run("--updates 0 --reads 0 --crashes 5")
  expect empty.exit_code == 0
  expect empty.stdout.contains("its replacement crashed while recovering")
  expect empty.stdout.contains("found 0 updates there, and recovered 0 carts")
}

test "the smallest rush has no times to report" {
  options = "--updates 0 --reads 0 --crashes 0 --outages 0 "
    + "--shoppers 1 --carts 1 --witnesses 1 --backups 1"
  summary = """
    A rush of 0 ms with 1 shopper, 1 cart, 1 witness, 1 backup (seed 1)

                                     count    median   slowest
    Fast updates                         0         -         -
    Slow, after a conflict               0         -         -
    Slow, after a missing answer         0         -         -
    Reads                                0         -         -
    """
  expect run(options) == passed_with(summary)
}

test "a rush that loses every message is refused, with the reason" {
  refused = run("--loss 100")
  expect refused.exit_code == 2 and refused.stdout == "" and refused.stderr.contains("never end")
}

test "settings that can't work are refused" {
  option = each(
    "--witnesses 0",
    "--backups 0",
    "--shoppers 0",
    "--carts 0",
    "--updates -1",
    "--loss 100",
    "--delays 101",
  )
  refused = run(option)
  expect refused.exit_code == 2 and refused.stdout == ""
  expect refused.stderr.contains(option.cut(' ').0)
}
