# Reviews

## 2027-01-07, at b44181f
One bug, which is about time. I found no lost update, wrong answer or panic.

### Bug: a crash while shoppers are offline makes a script take minutes
Here 4,000 shoppers each lose the primary and update a cart of their own, with one crash halfway:

    seq 4000 | awk '{ print "cut S" $1 " primary\nS" $1 " add " $1 " sled 1" }
      $1 == 2000 { print "crash" }' > many.txt
    tmp/main --script many.txt

- **Right:** seconds. Without its `crash` line the script takes 10 s, and the same requests wait and
  are resent. README.md says that an outage takes time in proportion to its square, and gives about
  a minute for 15,000 waiting shoppers.
- **Seen:** 239 s, for 8,001 lines. With 1,000 shoppers it's 7 s, and with 2,000 it's 47 s, so it
  grows faster than the square.

One offline shopper is enough, if a backup then goes down:

    { printf 'cut Ann primary\nAnn add 0 sled 1\n'; printf 'cut Ann witness %s\n' 0 1 2
      printf 'crash\ndown backup 0\n'; seq 50000 | sed 's/.*/Bob add & sled 1/'; } > ann.txt
    tmp/main --script ann.txt

- **Right:** about 3 s, which it takes without the `crash` line, or without Ann's lines. README.md
  gives about a minute for four times as many fast updates with a backup down.
- **Seen:** 151 s.

Both scripts end, and pass their audit. The times are from four cores, with three runs at once.

### For the owner to decide
- **Should a lone CR be refused?** NOTES.md says that lines end with LF or CR LF. A file whose lines
  end with CR alone, and which begins with a comment, is read as one comment. So
  `# c\rAnn add 1 sled 1\r` runs nothing, prints "Audit passed" and exits with 0.
- **Should `free` say when it kept an update?** This is NOTES.md's first open question. After
  `down backup 0` and `Ann add 1 sled 1`, `free 1` says "freed at 0 witnesses", just as it does of a
  cart that was never blocked. Bob's next update of cart 1 still waits.
- **Is it all right that `free` is safer here than on real servers?** This is the second open
  question. It sees every node, and makes an offline shopper forget answers. So a rehearsal that
  passes doesn't show that clearing a real cart by hand is safe.

### What I tried
- 100,000 random scripts of up to 90 lines, with every kind of line, 1 to 4 witnesses and 1 to 3
  backups. Each printed just what a model did that I wrote for this review, by the rules in the
  tickets and NOTES.md.
- 20,000 small rushes, with up to 30 crashes, 70% loss, and every message repeated or held up. Each
  passed its audit, and its report's counts added up.
- Extreme options: no requests, the least and greatest seeds, `--loss 99`, one cart, 2^56 carts, a
  million shoppers or updates, 2,000 crashes, and 200 witnesses with 200 backups. 2^56 shoppers
  exits with 102, as README.md warns.
- Odd text: an empty file, a byte-order mark, CR LF, bad UTF-8, NUL, signs, long and overflowing
  numbers, and shoppers called `Free` and `Crash`. Odd files: a link, a pipe, a folder, a missing one.
- Long scripts: 500,000 lines with a witness down, as many queued behind a backup that's down, and
  100,000 with 1,000 crashes. Each took under 10 s.
