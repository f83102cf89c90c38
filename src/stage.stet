// Runs a cluster with no clock. Messages arrive in the order that they were sent, unless their node
// is down or their link is cut, and a server's timer fires only when there's work for it.
//
// Three shortcuts keep a long script quick and small. Each has a file in shortcuts/, which gives
// its reason and is alone in touching its state. This file just tells them what happens.
import ./cart { CartId }
import ./cluster { Cluster }
import ./messages { Message, Node, Read }
import ./primary { Primary }
import ./script { Incident, Link }
import ./shopper { Event, Outcome, Shopper, Wish }

part shortcuts/pruning, shortcuts/releases, shortcuts/waiting_reads

pub type Stage {
  pub readonly cluster: Cluster,
  pub readonly events: List<Event> = [],
  in_flight: Deque<Message> = Deque(),
  down: Set<Node> = Set(),
  cuts: Set<Link> = Set(),
  // The shortcuts
  pruning: Pruning = Pruning {},
  stragglers: Stragglers = Stragglers {},
  waiting_reads: WaitingReads = WaitingReads {},
}
  claim every message in @in_flight { @cluster.admits(message) }

pub fn Stage.new(take cluster: Cluster) -> Stage { Stage { cluster } }

pub fn Stage.apply(edit self, incident: Incident) {
  match incident {
    :down(node) => @down.add(node)
    :up(node) => {
      @down.swap_remove(node)
      @stragglers.note_node_up()
    }
    :cut(link) => @cuts.add(link)
    :join(link) => @cuts.swap_remove(link)
    :crash => {
      @cluster.crash_primary()
      @waiting_reads.note_crash()
      @stragglers.note_crash(@cluster.witnesses.size)
    }
  }
}

spec fn Stage.should_drop(self, index: Int, cart: CartId) -> Bool {
  witness = @cluster.witnesses.get(index) else return false
  update = witness.held.get(cart) else return false
  not @down.has(:witness(witness.index)) and not @cluster.must_stay_parked(update)
}

// Frees a cart at each witness that's up, and returns how many of them dropped an update.
pub fn Stage.free(edit self, cart: CartId) -> Size {
  require @in_flight.is_empty()

  spec before = old @cluster

  // A witness that's up drops its update of this cart, unless an acknowledgment rests on it. No
  // other cart's is touched, and nor is any other witness.
  claim every index, witness in @cluster.witnesses {
    if (old self).should_drop(index, cart) {
      witness.is_freed_from(before.witnesses[index], cart)
    } else {
      identical(witness, before.witnesses[index])
    }
  }

  claim result
    == range_list(0, before.witnesses.size).count(index => (old self).should_drop(index, cart))

  // Every request stays open.
  claim @cluster.shoppers.size == before.shoppers.size
  claim every index, shopper in @cluster.shoppers {
    shopper.open_request() == before.shoppers[index].open_request()
  }

  var dropped: Size = 0
  for index in 0..@cluster.witnesses.size {
    if @is_up(:witness(index)) and @cluster.free(index, cart) { dropped += 1 }
  }

  dropped
}

// Brings every node up, and joins every cut.
pub fn Stage.heal(edit self) {
  @down.clear()
  @cuts.clear()
  @stragglers.note_node_up()
}

// Begins a request for this wish, or resends it if the shopper has it open. An update goes to the
// witnesses before the primary, so their answers come back first.
pub fn Stage.send(edit self, shopper: Size, wish: Wish) {
  claim @cluster.shoppers.size == old @cluster.shoppers.size
  claim every index, each in @cluster.shoppers {
    each.open_request() == (old @cluster.shoppers)[index].open_request()
      or (index == shopper and each.open_request()?.wish == wish)
  }

  if @cluster.shoppers[shopper].task is :idle {
    @events.push(:began(shopper, wish))
    @post(:shopper(shopper), @cluster.begin(shopper, wish))
  } else {
    @resend(shopper)
  }
}

// Resends a shopper's open request, unless it's a read that is already waiting at the primary.
fn Stage.resend(edit self, shopper: Size) {
  if @waiting_reads.has_request_of(@cluster.shoppers[shopper]) { return }
  @post(:shopper(shopper), @cluster.resend(shopper))
  @release_after_resend(shopper)
  @prune_replies_if_doubled()
}

// Runs until a request ends, or else until the servers have finished all they can. Timers wait
// until nothing is in flight, so a shopper hears every answer to a sending before any copying.
pub fn Stage.next_outcome(edit self) -> Outcome? {
  // An outcome closes its shopper's open request, and nothing else changes one.
  claim if result is some(outcome) {
    (old @cluster.shoppers).get(outcome.request_id().shopper) is some(shopper)
      and shopper.open_request() is some(open)
      and open.wish == outcome.wish()
  }

  claim @cluster.shoppers.size == old @cluster.shoppers.size
  claim every index, shopper in @cluster.shoppers {
    if result is some(outcome) and outcome.request_id().shopper == index {
      shopper.open_request() is none
    } else {
      shopper.open_request() == (old @cluster.shoppers)[index].open_request()
    }
  }

  loop {
    if @in_flight.pop_front() is some(message) {
      @waiting_reads.note_arriving(message, @cluster.primary)
      reaction = @cluster.deliver(message)
      @post(message.recipient(), reaction.sent)
      if reaction.outcome is some(outcome) {
        @events.push(:ended(outcome))
        return outcome
      }
    } else if @can_primary_advance() {
      @tick(:primary)
    } else if @can_stragglers_ask() {
      @tick_stragglers()
    } else {
      return none
    }
  }
}

fn Stage.can_primary_advance(self) -> Bool {
  primary = @cluster.primary
  match primary.phase {
    :fetching_log => @cluster.backups.any(backup => @is_up(:backup(backup.index)))
    // Ticks take a replacement round the witnesses, so one while all are down would move its start.
    :freezing(_) => @cluster.witnesses.any(witness => @is_up(:witness(witness.index)))
    :serving(_) => @cluster.backups.any(
      backup => primary.copied[backup.index] < primary.ledger.log.size
        and @is_up(:backup(backup.index))
    )
  }
}

fn Stage.tick(edit self, node: Node) {
  if @is_up(node) { @post(node, @cluster.tick(node)) }
}

// Puts each message in flight, or loses it if it can't reach its node. The shortcuts hear of what's
// sent and what's lost.
fn Stage.post(edit self, sender: Node, take messages: List<Message>) {
  proved require every message in messages { @cluster.admits(message) }

  for message in take messages {
    @waiting_reads.note_sent(message)
    if @reaches(sender, message.recipient()) {
      @in_flight.push_back(message)
    } else {
      @stragglers.note_lost(message, @cluster)
    }
  }
}

fn Stage.reaches(self, sender: Node, recipient: Node) -> Bool {
  @is_up(recipient) and match (sender, recipient) {
    (:shopper(shopper), server) | (server, :shopper(shopper)) =>
      not @cuts.has(Link { shopper, server })
    else => true
  }
}

fn Stage.is_up(self, node: Node) -> Bool { not @down.has(node) }
