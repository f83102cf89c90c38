# Notes

## Open questions
- **When can the order of two updates not matter?** The spec doesn't say. Here it is when they change different carts. Two updates of one cart always conflict, even if they name different items. That slows about 4% of the default rush's updates. The alternative is to let a witness hold changes that commute, such as two adds.
- **Can a primary be replaced while it is still running?** The spec speaks only of crashes, so here a replacement starts only after a real one. The dead primary's messages may still arrive. A live primary that was replaced would show stale carts, so that would need leases for reads and a fence at the backups.
- **What do witnesses and backups lose in a crash?** Here nothing: their storage is durable, and they only miss the messages that arrive while they are down. A primary loses everything. Shoppers don't crash. A witness or a backup that came back empty, and answered a replacement first, would lose acknowledged updates. Allowing for that would need a way for it to rejoin.
- **How large may a rush be?** There's no limit here. An update takes about 0.5 KB until the end, and more with many backups or delays. A recovery takes time in proportion to the whole log. The alternatives are to refuse large options, or to compact the log and audit it as the rush goes.

## Rules that must always hold
1. My update is acknowledged early only when every witness has stored it.
2. Once my update is acknowledged, no crash of the primary loses it.
3. My update never takes effect twice, however often it is resent or replayed.
4. A witness never holds two updates whose order could matter.
5. I never see a cart that a crash could take back: a read that touches an update which isn't backed up waits until it is.
6. What I do after an acknowledgment comes after that update: a later read shows it, and a later update is applied on top of it.
7. What takes effect is what I asked for: my cart and my change. If I ask for the same change twice, it takes effect twice.

## Other rules
- An update adds some of an item, removes an item or clears the cart. Any shopper may use any cart, and has one request open at a time.
- "Backed up" means at every backup. While one is down, conflicts and reads of fresh updates wait, and independent updates stay fast.
- "Fast" means acknowledged without waiting for backups, even if the update first had to be resent. A shopper resends after 18 ms, and then every 20 ms until it's answered.
- A slow update is reported as "after a conflict" if any node told its shopper of one. All others are "after a missing answer", including those whose answers came from under different primaries.
- A witness may release an update while its answer is still on the way. The answer counts all the same, since by then every backup has the update.
- After a crash, updates take the slow path until the replacement reopens the witnesses, which ask it to every 2 ms. Every cart in the recovered log counts as not backed up until it's copied again.
- A replacement whose witness stays silent for 10 ms asks the next one. It replays only the first that answers.
- An update that was never acknowledged may be recovered too. It still takes effect once.
- A recovered cart is marked "acknowledged early" if its update counts as fast, even if the acknowledgment came after the crash.
- A message takes 1 to 2 ms, or up to 60 ms if it's held up. A replacement starts 20 ms after a crash, and a witness or a backup is down for 40 ms.
- Crashes come at random points of the rush, and may interrupt a recovery. The rush ends when they have all happened, every request is answered and the backups have caught up, so an outage may be listed as lasting beyond it.
