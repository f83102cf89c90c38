# Notes

## Open questions
- **When can the order of two updates not matter?** The spec doesn't say. Here it is when they change different carts. Two updates of one cart always conflict, even if they name different items.
- **Can a primary be replaced while it is still running?** The spec speaks only of crashes, so here a replacement starts only after a real one. The dead primary's messages may still arrive. Replacing a live primary would need leases for reads and a fence at the backups.
- **What do witnesses and backups lose in a crash?** Here nothing: their storage is durable, and they only miss the messages that arrive while they are down. A primary loses everything. Shoppers don't crash.

## Rules that must always hold
1. My update is acknowledged early only when every witness has stored it.
2. Once my update is acknowledged, no crash of the primary loses it.
3. My update never takes effect twice, however often it is resent or replayed.
4. A witness never holds two updates whose order could matter.
5. I never see a cart that a crash could take back: a read that touches an update which isn't backed up waits until it is.
6. What I do after an acknowledgment comes after that update: a later read shows it, and a later update is applied on top of it.
