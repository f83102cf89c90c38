# Witnesses for fast orders

A marketplace acknowledges independent cart updates in one round trip, by parking them at witnesses
until the primary's backups catch up. This program has the rules for each node, and a command that
runs them through a holiday rush with crashes, on a simulated network, or through a
[script](#rehearse-a-sale) of your own.

    stet build
    tmp/main --updates 40 --reads 10 --shoppers 4 --carts 12 --crashes 1 --outages 1

prints

    A rush of 158 ms with 4 shoppers, 12 carts, 3 witnesses, 3 backups (seed 1)

                                     count    median   slowest
    Fast updates                        28    3.5 ms   41.3 ms
    Slow, after a conflict               7    7.1 ms   38.4 ms
    Slow, after a missing answer         5   41.2 ms   61.7 ms
    Reads                               10    2.8 ms   24.7 ms

    The primary crashed at 86 ms, and its replacement was serving by 114 ms.
    It froze witness 1, found 5 updates there, and recovered 4 carts.
      cart 2 (add cocoa x2): candle x2, cocoa x2, puzzle x2
      cart 4 (add cocoa x2, acknowledged early): candle x1, cocoa x2
      cart 9 (clear): empty
      cart 10 (remove candle): cocoa x2

    Backup 0 was down from 12 to 52 ms.

    Audit passed: every update was kept exactly once, and no read was stale or undone.

A recovered cart had an update that the witness held and the backup lacked. It's shown as it stood
just after the replay.

`--seed` picks another rush, and `--list-carts` adds the final carts. `--loss`, `--repeats` and
`--delays` set the network's faults, which are 1% each by default. `--help` lists the rest. The exit
code is 1 if the audit fails, and 2 for a bad option. A million updates take about 4 seconds and
550 MB. The log is never compacted, and each recovery copies all of it several times for each
backup. Nothing limits memory: a rush that outgrows it exits with 102 if an allocation is refused,
but the system may kill it first.

## Rehearse a sale
`--script FILE` runs the same nodes through a written scenario, with no clock or random faults. Of
the other options, only `--witnesses`, `--backups` and `--list-carts` apply. With this in sale.txt,

    # The primary crashes while its only backup is down
    down backup 0
    Ann add 7 cocoa 2
    Bob add 7 scarf 1
    Cy read 7
    crash
    up backup 0
    down witness 2
    Ann remove 7 cocoa

`tmp/main --script sale.txt --backups 1 --list-carts` prints

    3: Ann add 7 cocoa 2: fast
    4: Bob add 7 scarf 1: waits
    5: Cy read 7: waits
    7: The replacement froze witness 1, found 1 update there, and recovered 1 cart.
      cart 7 (add cocoa x2, acknowledged early): cocoa x2
    7: Bob add 7 scarf 1: fast
    7: Cy read 7: cocoa x2, scarf x1
    9: Ann remove 7 cocoa: slow, after a missing answer

    Final carts
      cart 7: scarf x1

    Audit passed: every update was kept exactly once, and no read was stale or undone.

| Line | Meaning |
|-|-|
| `NAME add CART ITEM COUNT`, `NAME remove CART ITEM`, `NAME clear CART` | A shopper updates a cart. |
| `NAME read CART` | A shopper reads a cart. |
| `down NODE`, `up NODE` | `witness N` or `backup N`, counted from 0, goes down or comes back. |
| `cut NAME SERVER`, `join NAME SERVER` | Messages between a shopper and `primary` or `witness N` are lost from the cut until the join, even across crashes. |
| `crash` | The primary dies, even one that's recovering. |
| `free CART` | Every witness that's up drops the update that it holds for that cart, unless it's acknowledged and some backup lacks it. |

NAME is an ASCII capital, then any ASCII letters or digits. CART is 0 to 999999999999, COUNT is 1 to
255, and ITEM is candle, cocoa, mittens, puzzle, scarf or sled. Spaces or tabs separate words, and
`#` starts a comment. A carriage return that isn't directly followed by LF makes its line bad, even in
a comment or at the file's end. A bad line or an unreadable file exits with 2, before any story.

**Check how you spell names.** A misspelt name is another shopper, and a cut or a join may name one
who makes no request. So `cut Anne primary` leaves Ann connected, and the rehearsal may pass without
the fault that you meant.

After each line the servers finish all they can. Then each shopper's earliest unanswered request is
sent or resent, in line order, and such rounds repeat until one ends no request. After the Kth crash,
the replacement takes the log of the lowest backup that's up, and freezes the first witness that's
up, going round from number K modulo their count. After the last line, every node comes up and every
cut is joined, as a line called `end`.

`free` clears a cart that's blocked by the parked update of a shopper who went offline. Its line
begins with an entry such as `7: Cart 12 was freed at 3 witnesses.`, which counts those that dropped
an update. The request stays open and is resent as usual, so it may be parked again at once. It can
still end fast, once those witnesses have stored it again. An acknowledged update stays parked, and
isn't counted, until every backup has it, since a crash could otherwise lose it.

**A rehearsal that passes doesn't show that freeing a real cart is safe.** Here `free` sees every
node, even one that's down, and reaches a shopper across a cut. Real servers can do neither.

A long outage takes time in proportion to its square, since what waits is sent again after each line,
and a backup that's down is sent all that it lacks.

| Script | Time | Memory |
|-|-:|-:|
| A million updates without faults | 4 s | 1.4 GB |
| The same, each by its own shopper | 4 s | 1.9 GB |
| With a backup down, 50,000 fast updates, even if another shopper is offline | 1 s | 110 MB |
| With a backup down, 200,000 fast updates | 20 s | 390 MB |
| With a backup down, 8,000 shoppers who take turns to update and read one cart | 7 s | 20 MB |
| With a backup down, 15,000 shoppers who update one cart | 50 s | 40 MB |
| 4,000 shoppers who update while cut from the primary, with or without a crash | 6 s | 13 MB |
| With a backup and any one witness down, 1,000 updates that wait through 1,500 crashes | 1 s | 13 MB |

## How it works
- A [shopper](src/shopper.stet) sends each update to the primary and every witness. It's acknowledged
  early if they all accept it under the same primary, and otherwise once every backup has it.
- A [witness](src/witness.stet) holds at most one update for each cart, until that is backed up
  or a script frees the cart.
- The [primary](src/primary.stet) orders the updates, and copies its log to the
  [backups](src/backup.stet). An update or a read of a cart that isn't backed up waits.
- A replacement primary takes one backup's log, freezes one witness, and replays what the log lacks.

## What's proved
These hold of the code that runs, in a rush or a script, for any number of nodes and crashes, however
messages are lost, repeated or reordered. They assume that shoppers don't crash, and that witnesses
and backups keep their storage while down. They say nothing of a step that panics. Reading the options
and the script, and turning the results into text, is [only tested](#whats-only-tested). The main
claims are in [cluster.stet](src/cluster.stet), and the reasons in [safety.stet](src/safety.stet) and
[history.stet](src/history.stet).

### Updates, reads and crashes
- An update is acknowledged early only when every witness has stored it, and still holds it unless
  every backup has it by then. Otherwise it's acknowledged only when every backup has it.
- From then on it's always at every witness or at every backup, and whichever primary is serving has
  applied it exactly once.
- Every update that's applied or acknowledged has the cart and the change that its shopper asked for,
  and a read shows the cart that was asked for. Each request gets a new id, and is applied at most once.
- A request comes after every update of its cart that was acknowledged or backed up before it began:
  a read shows that update, and an update is applied on top of it.
- A read shows only updates that every backup has and keeps. If the primary has applied an update of
  its cart that isn't backed up, the read waits until it is.
- A witness never holds two updates of one cart, and the order in which a replacement replays them
  [makes no difference to any cart](src/proofs/replay.stet). Which backup's log it takes can make one,
  since updates that weren't yet acknowledged may then land in another order.
- A replacement lists a cart as recovered just when the witness held an update of it that the backup's
  log lacked. It lists the cart as it stood after the replay.

### Each node's next step
These are proved of one node at a time. That messages and timers reach the nodes, so that a request
ends, is only tested.
- A witness that isn't frozen stores an update, unless it holds another of that cart.
- A serving primary answers a read of a backed-up cart at once. It answers an update each time that it
  arrives, and calls it a conflict only if an earlier update of its cart isn't backed up.
- A serving primary keeps sending each backup what it hasn't confirmed. Once they've all confirmed an
  update, it counts as backed up, and the replies that waited for it are sent.
- An update is acknowledged early as soon as its shopper has heard the primary and every witness
  accept it, under the same primary. `free` cancels the answers of a witness that drops the update.
- The primary's final answer ends a request. In a rush, the shopper resends it until it ends. A
  script's resends are only tested.

### Freeing a cart
The rules above hold with `free` because it sees every node, even one that's down or cut off, as real
servers couldn't. It also needs no message to be in flight, which is checked on every call.
- Each witness that's up drops its update of that cart, unless the update is acknowledged and a
  recovery could still need it: some backup lacks it, or the log that a replacement has just taken does.
- Other carts' updates and witnesses that are down are left alone, and every open request stays open.
- The count is of just the witnesses that dropped an update.

### The command
- A rush or a script keeps as many witnesses and backups as it was set up with.
- In a script, each shopper's requests are answered in the order written, and none twice. Each answer
  has its request's cart and change. That none is left unanswered, and that the story has those
  answers, is checked on every run.
- A rush or a script exits with 0 if it passed its audit, and with 1 if it failed it. A script's
  audit includes all of a rush's. A script that can't be read or is refused prints no story, and
  exits with 2.

## What's checked on every run
The [audit](src/audit.stet) compares what shoppers asked and were told with the final log. Each
request got one answer, to what it asked. Each update is in the log once, no request missed what was
acknowledged or seen before it began, no read was undone, and every backup has the same log. For a
script, it also checks that the story answers each request exactly once, and each shopper's in the
order written.

## What's only tested
- Every request is answered in the end, no node panics, independent updates take one round trip on a
  sound network, and once faults stop, a recovery finishes and every cart is fast again.
- The rush hands each wish and outcome on unchanged, between its own records and the cluster.
- Reading the options and a script's lines, and acting on the node or the cart that a line names.
- The workload, the outages, the network's fault rates and the audit.
- Turning the results into text: the wording, a rush's counts and times, the final carts, which crash
  a recovered cart is listed under, and whether it's marked "acknowledged early".
- Every script ends. Its rounds, its choice of backup and witness, what it frees and its story agree
  with a [slow model](src/model.tests), on generated scripts.
- A script that's accepted hides no line behind a carriage return.
- The replies that a script's primary puts off grow no faster than its requests. Offline shoppers and
  repeated crashes don't stall a script, which is [timed](test/script_times.sh) on the built program.
