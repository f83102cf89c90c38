// A read isn't resent while the primary has its answer waiting for the backups.
//
// Each resend would have the primary put off another answer, with the cart as it stood then. Only
// one can count, and with many readers of a busy cart the others would take gigabytes.
//
// This shortcut also decides what a read shows after its answer is lost across a cut. The primary
// has no spare answer from before the cut, and the read stopped waiting when the lost one was sent.
// So it's sent afresh after the join, and shows the cart as it stands then. NOTES.md has that rule.
part of stage

// The reads that the primary has put off, and has yet to answer.
type WaitingReads { reads: Set<Read> = Set() }

fn WaitingReads.has_request_of(self, shopper: Shopper) -> Bool {
  shopper.task is :reading(read) and @reads.has(read)
}

fn WaitingReads.note_arriving(edit self, message: Message, primary: Primary) {
  if message is :to_primary(:show(read)) and primary.would_put_off(read) { @reads.add(read) }
}

// A read stops waiting when its answer is sent, whether or not that arrives.
fn WaitingReads.note_sent(edit self, message: Message) {
  if message is :to_shopper(:shown(read, _)) { @reads.swap_remove(read) }
}

// The answers died with the primary.
fn WaitingReads.note_crash(edit self) { @reads.clear() }
