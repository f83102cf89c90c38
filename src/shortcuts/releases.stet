// Only a witness that has fallen behind asks the primary for a release.
//
// The plain way to clear the witnesses of what's backed up is for all of them to ask after every
// step. But a witness asks by listing all that it holds, which is a lot during a long outage. The
// primary already releases each update as it's backed up, and that leaves just three gaps:
// - After a crash, a witness may be frozen, or know only of the dead primary.
// - A witness that was down may have missed the release of an update that it holds.
// - A resend may park an update again after its release.
// The first two make a witness a straggler, which asks once, when it's up and a primary is serving.
// For the third, the primary repeats that one release. No story depends on this shortcut.
part of stage

type Stragglers {
  witnesses: Set<Size> = Set(),
  may_be_up: Bool = false,  // This saves looking through them after every step.
}

fn Stragglers.note_crash(edit self, witness_count: Size) {
  for index in 0..witness_count { @witnesses.add(index) }
  @may_be_up = true
}

// Only a witness that's down misses a release, so this leaves `may_be_up` alone.
fn Stragglers.note_lost(edit self, message: Message, cluster: Cluster) {
  if message is :to_witness(index, :release(_, updates))
      and updates.any(update => cluster.witnesses[index].holds(update)) {
    @witnesses.add(index)
  }
}

fn Stragglers.note_node_up(edit self) { @may_be_up = true }

fn Stage.can_stragglers_ask(self) -> Bool {
  @stragglers.may_be_up and @cluster.primary.phase is :serving(_)
}

fn Stage.tick_stragglers(edit self) {
  @stragglers.may_be_up = false
  for index in 0..@cluster.witnesses.size {
    if @is_up(:witness(index)) and @stragglers.witnesses.swap_remove(index) {
      @tick(:witness(index))
    }
  }
}

fn Stage.release_after_resend(edit self, shopper: Size) {
  if @cluster.shoppers[shopper].task is :updating(attempt)
      and @cluster.primary.is_backed_up(attempt.update) {
    @post(:primary, @cluster.repeat_release(attempt.update))
  }
}
