# Witnesses for fast orders

During a holiday sale, a marketplace has to answer each change to a shopping cart quickly, and must
not lose it if a server crashes. Copying every change to spare servers before answering is safe, but
slow. This program simulates a way to answer most changes in one round trip and still lose none.

Use it to see how many changes are answered quickly, and what is recovered after a crash. It can run
a random [rush](#run-a-rush) of shoppers, or [a script](#rehearse-a-sale) of your own. The servers
and the network are simulated inside one process, so there is nothing to set up.

## How it works
There are four kinds of node.
- A [**shopper**](src/shopper.stet) makes one request at a time, about any cart. A request is a read
  of the cart or an **update**, which adds some of an item, removes an item or clears the cart.
- The [**primary**](src/primary.stet) is the one server that keeps the carts. It puts the updates in
  order, in a list called its log.
- A [**backup**](src/backup.stet) keeps a copy of that log, which lags a little behind. An update is
  **backed up** once every backup has it.
- A [**witness**](src/witness.stet) holds updates, in no order, until they are backed up and the
  primary **releases** them. An update that it holds is **parked** there. It parks at most one for
  each cart, so their order can't matter.

A shopper sends each update to the primary and to every witness at once. If they all accept it under
the same primary, it's **acknowledged early**: the shopper counts it as done, without waiting for
the backups. Otherwise it's acknowledged once it's backed up. Two updates of one cart **conflict**,
even if they name different items, so the second has to wait unless the first is backed up. A read
waits too, if its cart has an update that isn't backed up.

When the primary crashes, a **replacement** takes one backup's log. It then **freezes** one witness,
so that it accepts nothing more for now, and replays the parked updates that the log lacks. That's
how an update that was acknowledged early survives. Only the primary ever loses what it has:
shoppers don't crash, and a witness or a backup keeps its storage while it's down.

## Run a rush
Build the program, and then run a small rush with one crash of the primary and one outage, in which
a witness or a backup is down for a while.

    stet build
    tmp/main --updates 40 --reads 10 --shoppers 4 --carts 12 --crashes 1 --outages 1

It prints this report.

    A rush of 158 ms with 4 shoppers, 12 carts, 3 witnesses, 3 backups (seed 1)

                                     count    median   slowest
    Fast updates                        28    3.5 ms   41.3 ms
    Slow, after a conflict               7    7.1 ms   38.4 ms
    Slow, after a missing answer         5   41.2 ms   61.7 ms
    Reads                               10    2.8 ms   24.7 ms

    The primary crashed at 86 ms, and its replacement was serving by 114 ms.
    It froze witness 1, found 5 updates there, and recovered 4 carts.
      cart 2 (add cocoa x2): candle x2, cocoa x2, puzzle x2
      cart 4 (add cocoa x2, acknowledged early): candle x1, cocoa x2
      cart 9 (clear): empty
      cart 10 (remove candle): cocoa x2

    Backup 0 was down from 12 to 52 ms.

    Audit passed: every update was kept exactly once, and no read was stale or undone.

The table sorts the updates into three kinds, and gives the simulated time that shoppers waited.
- A **fast** update was acknowledged early, even if it first had to be resent. That's why the
  slowest of them can take longer than a typical slow one.
- An update that was **slow, after a conflict** waited for the backups, and some node had told its
  shopper of another update of the same cart. Fewer carts or more shoppers mean more of these.
- An update that was **slow, after a missing answer** waited for the backups too, but its shopper
  heard of no conflict. An answer was lost or late, a server was down, or the answers came from
  under different primaries.

A recovered cart had an update that the witness held and the backup lacked. Its line gives that
update in parentheses, and then the cart as it stood just after the replay. An update that was never
acknowledged may be recovered too. The last line is the verdict of the
[audit](#whats-checked-on-every-run), which checks what shoppers were told against the final log.

`--seed` picks another rush, and `--list-carts` adds the final carts. `--loss`, `--repeats` and
`--delays` set the percentage of messages that are lost, repeated or held up, which is 1 for each by
default. `--help` lists the rest. The exit code is 0 if the audit passes, 1 if it fails, and 2 for a
bad option.

## Rehearse a sale
`--script FILE` runs the same nodes through a written scenario, with no clock or random faults. Of
the other options, only `--witnesses`, `--backups` and `--list-carts` apply. With this in sale.txt,

    # The primary crashes while its only backup is down
    down backup 0
    Ann add 7 cocoa 2
    Bob add 7 scarf 1
    Cy read 7
    crash
    up backup 0
    down witness 2
    Ann remove 7 cocoa

`tmp/main --script sale.txt --backups 1 --list-carts` prints

    3: Ann add 7 cocoa 2: fast
    4: Bob add 7 scarf 1: waits
    5: Cy read 7: waits
    7: The replacement froze witness 1, found 1 update there, and recovered 1 cart.
      cart 7 (add cocoa x2, acknowledged early): cocoa x2
    7: Bob add 7 scarf 1: fast
    7: Cy read 7: cocoa x2, scarf x1
    9: Ann remove 7 cocoa: slow, after a missing answer

    Final carts
      cart 7: scarf x1

    Audit passed: every update was kept exactly once, and no read was stale or undone.

Each entry of this story begins with the number of the line that led to it. A request that can't be
answered yet `waits`, and appears again when it's answered. A script can have these lines.

| Line | Meaning |
|-|-|
| `NAME add CART ITEM COUNT`, `NAME remove CART ITEM`, `NAME clear CART` | A shopper updates a cart. |
| `NAME read CART` | A shopper reads a cart. |
| `down NODE`, `up NODE` | `witness N` or `backup N`, counted from 0, goes down or comes back. |
| `cut NAME SERVER`, `join NAME SERVER` | Messages between a shopper and `primary` or `witness N` are lost from the cut until the join, even across crashes. |
| `crash` | The primary dies, even one that's recovering. |
| `free CART` | Every witness that's up drops the update that it holds for that cart, unless it's acknowledged and some backup lacks it. |

NAME is an ASCII capital, then any ASCII letters or digits. CART is 0 to 999999999999, COUNT is 1 to
255, and ITEM is candle, cocoa, mittens, puzzle, scarf or sled. Spaces or tabs separate words, and
`#` starts a comment. A carriage return that isn't directly followed by LF makes its line bad, even in
a comment or at the file's end. A bad line or an unreadable file exits with 2, before any story.

**Check how you spell names.** A misspelt name is another shopper, and a cut or a join may name one
who makes no request. So `cut Anne primary` leaves Ann connected, and the rehearsal may pass without
the fault that you meant.

After each line the servers finish all they can. Then each shopper's earliest unanswered request is
sent or resent, in line order, and such rounds repeat until one ends no request. After the Kth crash,
the replacement takes the log of the lowest backup that's up, and freezes the first witness that's
up, going round from number K modulo their count. After the last line, every node comes up and every
cut is joined, as a line called `end`.

`free` unblocks a cart whose parked update belongs to a shopper who went offline. Its line
begins with an entry such as `7: Cart 12 was freed at 3 witnesses.`, which counts those that dropped
an update. The request stays open and is resent as usual, so it may be parked again at once. It can
still end fast, once those witnesses have stored it again. An acknowledged update stays parked, and
isn't counted, until every backup has it, since a crash could otherwise lose it.

**A rehearsal that passes doesn't show that freeing a real cart is safe.** Here `free` sees every
node, even one that's down, and reaches a shopper across a cut. Real servers can do neither.

## Time and memory
Times vary by machine, often by a factor of two or three, so take these as a rough guide.

A rush of a million updates takes about 4 seconds and 550 MB. The log is never compacted, and each
recovery copies all of it several times for each backup. Nothing limits memory: a run that outgrows
it exits with 102 if an allocation is refused, but the system may kill it first.

A script without faults takes time in proportion to its length. A long outage takes time in
proportion to its square, since what waits is sent again after each line, and a backup that's down
is sent all that it lacks. So to size a script, count the updates in its longest outage, and the
shoppers who wait at the same time.

| Script | Size | Time | Memory |
|-|-:|-:|-:|
| Updates without faults | 1,000,000 | 4 s | 1.4 to 1.9 GB |
| Fast updates while a backup is down | 50,000 | 2 s | 110 MB |
| | 200,000 | 50 s | 390 MB |
| Shoppers who wait at the same time | 4,000 | 5 s | 11 MB |
| | 15,000 | 45 s | 40 MB |

## What's proved
In short, it's proved that an acknowledged update survives any crash of the primary and takes effect
exactly once, and that a read never shows what a crash could take back. That every request is
answered in the end is only tested. `stet prove` checks the proofs, and `stet test --scripts` runs
the tests.

The rules below hold of the code that runs, in a rush or a script, for any number of nodes and
crashes, however messages are lost, repeated or reordered. They assume that shoppers don't crash,
and that witnesses and backups keep their storage while down. They say nothing of a step that
panics. Reading the options and the script, and turning the results into text, is
[only tested](#whats-only-tested). The main claims are in [cluster.stet](src/cluster.stet), and the
reasons in [safety.stet](src/safety.stet) and [history.stet](src/history.stet).

### Updates, reads and crashes
- An update is acknowledged early only when every witness has stored it, and still holds it unless
  every backup has it by then. Otherwise it's acknowledged only when every backup has it.
- From then on it's always at every witness or at every backup, and whichever primary is serving has
  applied it exactly once.
- Every update that's applied or acknowledged has the cart and the change that its shopper asked
  for, and a read shows the cart that was asked for. Each request gets a new id, and is applied at
  most once.
- A request comes after every update of its cart that was acknowledged or backed up before it began:
  a read shows that update, and an update is applied on top of it.
- A read shows only updates that every backup has and keeps. If the primary has applied an update of
  its cart that isn't backed up, the read waits until it is.
- A witness never holds two updates of one cart, and the order in which a replacement replays them
  [makes no difference to any cart](src/proofs/replay.stet). Which backup's log it takes can make one,
  since updates that weren't yet acknowledged may then land in another order.
- A replacement lists a cart as recovered just when the witness held an update of it that the backup's
  log lacked. It lists the cart as it stood after the replay.

### Each node's next step
These are proved of one node at a time. That messages and timers reach the nodes, so that a request
ends, is only tested.
- A witness that isn't frozen stores an update, unless it holds another of that cart.
- A serving primary answers a read of a backed-up cart at once. It answers an update each time that it
  arrives, and calls it a conflict only if an earlier update of its cart isn't backed up.
- A serving primary keeps sending each backup what it hasn't confirmed. Once they've all confirmed an
  update, it counts as backed up, and the replies that waited for it are sent.
- An update is acknowledged early as soon as its shopper has heard the primary and every witness
  accept it, under the same primary. `free` cancels the answers of a witness that drops the update.
- The primary's final answer ends a request. In a rush, the shopper resends it until it ends. A
  script's resends are only tested.

### Freeing a cart
The rules above hold with `free` because it sees every node, even one that's down or cut off, as real
servers couldn't. It also needs no message to be in flight, which is checked on every call.
- Each witness that's up drops its update of that cart, unless the update is acknowledged and a
  recovery could still need it: some backup lacks it, or the log that a replacement has just taken
  does.
- Other carts' updates and witnesses that are down are left alone, and every open request stays open.
- The count is of just the witnesses that dropped an update.

### The command
- A rush or a script keeps as many witnesses and backups as it was set up with.
- In a script, each shopper's requests are answered in the order written, and none twice. Each answer
  has its request's cart and change. That none is left unanswered, and that the story has those
  answers, is checked on every run.
- A rush or a script exits with 0 if it passed its audit, and with 1 if it failed it. A script's
  audit includes all of a rush's. A script that can't be read or is refused prints no story, and
  exits with 2.

## What's checked on every run
The [audit](src/audit.stet) compares what shoppers asked and were told with the final log. Each
request got one answer, to what it asked. Each update is in the log once, no request missed what was
acknowledged or seen before it began, no read was undone, and every backup has the same log. For a
script, it also checks that the story answers each request exactly once, and each shopper's in the
order written.

## What's only tested
Tests try each of these, but nothing proves them.
- Every request is answered in the end, no node panics, independent updates take one round trip on a
  sound network, and once faults stop, a recovery finishes and every cart is fast again.
- A rush hands each request and answer on unchanged, between its own records and the nodes.
- The options and a script's lines are read correctly, and a line acts on the node or the cart that
  it names.
- A rush has the requests, the outages and the network faults that were asked for.
- The audit notices each kind of violation.
- The report and the story say what happened. That covers the wording, a rush's counts and times,
  the final carts, which crash a recovered cart is listed under, and whether it's marked
  "acknowledged early".
- Every script ends. Its rounds, its choice of backup and witness, what it frees and its story agree
  with a [slow model](src/model.tests), on generated scripts.
- A script that's accepted hides no line behind a carriage return.
- The replies that a script's primary puts off grow no faster than its requests. Offline shoppers and
  repeated crashes don't stall a script, which is [timed](test/script_times.sh) on the built program.
