// The primary's repeated replies are dropped now and then.
//
// Each resend of an update has the primary put off the same reply again. Every line resends all
// that waits, so the repeats would fill memory during a long outage. No story depends on this
// shortcut, since a shopper ignores a reply that it has already had.
part of stage

type Pruning { replies_left: Size = 0 }  // How many replies the latest pruning left.

// Pruning goes through every reply, so it would be slow after each resend. Waiting until they have
// doubled shares that cost among the resends that added them, and at most doubles the memory.
fn Stage.prune_replies_if_doubled(edit self) {
  if @cluster.primary.waiting.size > 2 * @pruning.replies_left {
    @cluster.drop_repeated_replies()
    @pruning.replies_left = @cluster.primary.waiting.size
  }
}
