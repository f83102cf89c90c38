# Reviews

## 2027-01-07, at b44181f
One bug, which is about time. I found no lost update, wrong answer or panic.

### Bug: a crash while shoppers are offline makes a script take minutes
Here 4,000 shoppers each lose the primary and update a cart of their own, with one crash halfway:

    seq 4000 | awk '{ print "cut S" $1 " primary\nS" $1 " add " $1 " sled 1" }
      $1 == 2000 { print "crash" }' > many.txt
    tmp/main --script many.txt

- **Right:** seconds. Without its `crash` line the script takes 10 s, and the same requests wait and
  are resent. README.md says that an outage takes time in proportion to its square, and gives about
  a minute for 15,000 waiting shoppers.
- **Seen:** 239 s, for 8,001 lines. With 1,000 shoppers it's 7 s, and with 2,000 it's 47 s, so it
  grows faster than the square.

One offline shopper is enough, if a backup then goes down:

    { printf 'cut Ann primary\nAnn add 0 sled 1\n'; printf 'cut Ann witness %s\n' 0 1 2
      printf 'crash\ndown backup 0\n'; seq 50000 | sed 's/.*/Bob add & sled 1/'; } > ann.txt
    tmp/main --script ann.txt

- **Right:** about 3 s, which it takes without the `crash` line, or without Ann's lines. README.md
  gives about a minute for four times as many fast updates with a backup down.
- **Seen:** 151 s.

Both scripts end, and pass their audit. The times are from four cores, with three runs at once.

### For the owner to decide
- **Should a lone CR be refused?** NOTES.md says that lines end with LF or CR LF. A file whose lines
  end with CR alone, and which begins with a comment, is read as one comment. So
  `# c\rAnn add 1 sled 1\r` runs nothing, prints "Audit passed" and exits with 0.
- **Should `free` say when it kept an update?** This is NOTES.md's first open question. After
  `down backup 0` and `Ann add 1 sled 1`, `free 1` says "freed at 0 witnesses", just as it does of a
  cart that was never blocked. Bob's next update of cart 1 still waits.
- **Is it all right that `free` is safer here than on real servers?** This is the second open
  question. It sees every node, and makes an offline shopper forget answers. So a rehearsal that
  passes doesn't show that clearing a real cart by hand is safe.

### What I tried
- 100,000 random scripts of up to 90 lines, with every kind of line, 1 to 4 witnesses and 1 to 3
  backups. Each printed just what a model did that I wrote for this review, by the rules in the
  tickets and NOTES.md.
- 20,000 small rushes, with up to 30 crashes, 70% loss, and every message repeated or held up. Each
  passed its audit, and its report's counts added up.
- Extreme options: no requests, the least and greatest seeds, `--loss 99`, one cart, 2^56 carts, a
  million shoppers or updates, 2,000 crashes, and 200 witnesses with 200 backups. 2^56 shoppers
  exits with 102, as README.md warns.
- Odd text: an empty file, a byte-order mark, CR LF, bad UTF-8, NUL, signs, long and overflowing
  numbers, and shoppers called `Free` and `Crash`. Odd files: a link, a pipe, a folder, a missing one.
- Long scripts: 500,000 lines with a witness down, as many queued behind a backup that's down, and
  100,000 with 1,000 crashes. Each took under 10 s.

## 2027-01-07, a second review, at 1bb35dd
Two new bugs, and another way into the one above. All are about a script's memory or time: each
script ends, and passes its audit. I found no lost update, wrong answer or panic. The times are from
four cores, with three or four runs at once.

### Bug: reading and updating one cart while a backup is down takes gigabytes
Here 15,000 shoppers take turns to update and to read one cart:

    { echo 'down backup 0'
      seq 15000 | awk '{ print "S" $1 ($1 % 2 ? " add 7 sled 1" : " read 7") }'; } > hot.txt
    tmp/main --script hot.txt

- **Right:** tens of megabytes. The same lines with the reads moved to the end take 37 MB, and just
  as many shoppers wait. README.md gives 15,000 waiting shoppers as a size that works, and 1.9 GB
  for a million lines without faults. Of an outage it says only that it takes time.
- **Seen:** about 13 GB, in 50 s, which is more than many laptops have. With 2,000 shoppers it's
  240 MB, and with 4,000 it's 910 MB, so it grows as the square.

### Bug: many crashes while updates wait for a witness take minutes
Here 1,000 updates wait through 1,500 crashes, with a backup and a witness down:

    { printf 'down backup 0\ndown witness 2\n'; seq 1000 | sed 's/.*/S& add & sled 1/'
      yes crash | head -1500; } > crashes.txt
    tmp/main --script crashes.txt

- **Right:** about 5 s, which it takes with `down witness 0` in place of `down witness 2`. The same
  requests wait and are resent, and README.md says that an outage takes time in proportion to its
  square.
- **Seen:** 186 s, for 2,502 lines, with no shopper offline. With 500 crashes it's 8 s, and with
  1,000 it's 52 s, so it grows nearly as the cube.

### The first review's bug needs no crash
Here Ann goes offline while her update waits, and it's backed up while she's away:

    { printf 'down backup 0\ncut Ann witness 0\nAnn add 0 sled 1\ncut Ann primary\n'
      printf 'up backup 0\ndown backup 0\n'; seq 50000 | sed 's/.*/Bob add & sled 1/'; } > away.txt
    tmp/main --script away.txt

- **Right:** about 1 s, which it takes without `cut Ann primary`. README.md gives about a minute for
  four times as many fast updates with a backup down.
- **Seen:** 75 s.

### For the owner to decide
- **Should a cut of a shopper who makes no request be refused?** The tickets allow it, so a misspelt
  name goes unnoticed. `cut Anne primary` and then `Ann add 1 sled 1` prints "fast" and "Audit
  passed", though the fault that was meant never happened.

### What I tried
- The tickets' "same output as before", against builds of f664084, before scripts, and of 05a5259,
  before `free`. 10,000 random rushes matched both. 10,000 scripts of up to 300 lines, with up to 7
  witnesses and 5 backups, matched the second, with and without a bad line.
- On those scripts, a rush's options changed nothing, and a `free` at 0 witnesses acted like a line
  that does nothing.
- Those rushes' reports, read as text. The latencies, the times of crashes and outages, and the
  recovered carts fitted the options and NOTES.md. README.md's rush prints as shown.
- 22 large rushes, most with several extremes at once, such as a million updates with every message
  held up, 100,000 shoppers with 90% loss, and 100,000 crashes. Each passed, in under a minute and
  2 GB.
- Comments with cut-off UTF-8 or Unicode line breaks, UTF-16, and a byte-order mark in mid-file. Odd
  file names, `..` after a link, and a story piped back in as a script. Repeated and malformed
  options. An output that's full or closed exits with 101, and says so.
