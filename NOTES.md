# Notes

## Rules that must always hold
The first seven hold of a rush and of a script alike.
1. My update is acknowledged early only when every witness has stored it.
2. Once my update is acknowledged, no crash of the primary loses it.
3. My update never takes effect twice, however often it is resent or replayed.
4. A witness never holds two updates whose order could matter.
5. I never see a cart that a crash could take back: a read that touches an update which isn't backed up waits until it is.
6. What I do after an acknowledgment comes after that update: a later read shows it, and a later update is applied on top of it.
7. What takes effect is what I asked for: my cart and my change. If I ask for the same change twice, it takes effect twice.
8. Each request in my script gets exactly one answer, and each shopper's answers come in the order written.
9. Freeing a cart leaves every other cart's parked updates where they are.
10. If my script passes, every line of it has run: no lone carriage return hides one.

## Other rules
- Neither a rush nor a script has a size limit.
- Only a crashed primary is replaced. It loses everything, though its messages may still arrive.
- A witness or a backup misses only the messages that arrive while it's down. Those are lost for good, as are messages across a cut.
- While a backup is down, independent updates stay fast.
- A witness may release an update while its answer is still on the way. The answer counts all the same, since by then every backup has the update.
- After a crash, updates take the slow path until the replacement reopens the witnesses. Every cart in the recovered log counts as not backed up until it's copied again.
- A recovered cart is marked "acknowledged early" if its update was fast. In a rush that holds even if the acknowledgment came after the crash. In a script the acknowledgment has to come before the recovery, so one that follows it in the same line doesn't count.

### In a rush
- A shopper resends after 18 ms, and then every 20 ms until it's answered. Witnesses ask to be released and reopened every 2 ms.
- A replacement whose witness stays silent for 10 ms asks the next one. It replays only the first that answers.
- A message takes 1 to 2 ms, or up to 60 ms if it's held up. A replacement starts 20 ms after a crash, and a witness or a backup is down for 40 ms.
- Crashes come at random points of the rush, and may interrupt a recovery. The rush ends when they have all happened, every request is answered and the backups have caught up, so an outage may be listed as lasting beyond it.

### In a script
- A value outside its option's range, such as `--shoppers 0`, is a bad option beside `--script` too. `--loss 100` is allowed there, since it's only refused because a rush would never end.
- Lines end with LF or CR LF, and a byte-order mark at the start is skipped. A `#` starts a comment even inside a word, and a comment needn't be UTF-8.
- A number may have leading zeros, which the story repeats as written in a request, and leaves out of a freed cart. `Ann` and `ANN` are different shoppers.
- A request begins when it's first sent, which is after its own line if its shopper has an earlier one unanswered.
- A read that waited shows the cart as it stood when the serving primary first got it. If that answer is lost across a cut, the read is treated as first sent after the join, so it shows the cart as it stands then, and waits until that's backed up.
- A witness that's down during a `free` still has its update when it comes back.
- The entry for a `free` doesn't say when a witness kept an acknowledged update, so it may say `freed at 0 witnesses` of a cart that's still blocked.
