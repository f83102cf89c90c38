// A witness parks updates, in no order, until it hears that they are backed up.
import ./cart { CartId, Item, Update, changed, quantity_after }
import ./messages { Epoch, Message, ToWitness }

part proofs/witness

pub type Witness {
  pub readonly index: Size,
  pub readonly epoch: Epoch = 0,
  pub readonly is_frozen: Bool = false,
  pub readonly held: Map<CartId, Update> = Map(),
  ever_held: ProofOnly<List<Update>> = proof_only([]),
}
  // A witness never holds two updates of one cart.
  claim every cart, update in @held { update.cart == cart }
  // It has stored just those updates that it holds now, or held after an earlier step.
  claim every _, update in @held { @has_stored(update) }
  claim every method {
    every update: Update {
      @has_stored(update) == ((old self).has_stored(update) or @holds(update))
    }
  }

pub spec fn are_independent(updates: [Update]) -> Bool {
  every later in 0..updates.size {
    every earlier in 0..later { updates[earlier].cart != updates[later].cart }
  }
}

pub fn Witness.new(index: Size) -> Witness { Witness { index } }

pub fn Witness.holds(self, update: Update) -> Bool {
  claim result == @held.values().has(update)

  @held.get(update.cart) == update
}

pub spec fn Witness.has_stored(self, update: Update) -> Bool { @ever_held.has(update) }

pub spec fn Witness.may_send(self, message: Message) -> Bool {
  match message {
    :to_shopper(:stored(update, epoch, index)) =>
      epoch == @epoch and index == @index and @holds(update)
    :to_primary(:frozen(epoch, index, updates)) =>
      epoch == @epoch and index == @index and @is_frozen and updates == @held.values()
    :to_shopper(:conflicted(_)) | :to_primary(:still_holding(_, _)) => true
    else => false
  }
}

// What a message may do to a witness. Only a release takes an update away or ends a freeze.
pub spec fn Witness.may_become(self, next: Witness, message: ToWitness) -> Bool {
  remembers = every update in @ever_held { next.has_stored(update) }
  invents_nothing = every update: Update {
    if next.holds(update) { @holds(update) or message == :store(update) }
  }

  next.index == @index and remembers and invents_nothing and match message {
    :store(_) => next.epoch == @epoch
      and next.is_frozen == @is_frozen
      and (not @is_frozen or identical(next.held, @held))
      and every update: Update {
        if @holds(update) { next.holds(update) }
      }
    :freeze(epoch) if epoch > @epoch =>
      next.epoch == epoch and next.is_frozen and identical(next.held, @held)
    :release(epoch, updates) if epoch >= @epoch => next.epoch == epoch and every update: Update {
      if @holds(update) { next.holds(update) or updates.has(update) }
    }
    else => identical(next, self)
  }
}

pub fn Witness.receive(edit self, message: ToWitness) -> List<Message> {
  claim (old self).may_become(self, message)
  claim every sent in result { @may_send(sent) }

  // Unless it's frozen, it refuses an update only for another of the same cart.
  claim if message is :store(update) and not @is_frozen {
    result == [:to_shopper(:stored(update, @epoch, @index))]
      or ((old @held).get(update.cart) is some(other) and other != update)
  }

  // Unless a later primary has been in touch, a release reopens it and drops those updates.
  claim if message is :release(epoch, updates) and epoch >= old @epoch {
    not @is_frozen and every update in updates { not @holds(update) }
  }

  match message {
    :store(update) => @store(update)
    :freeze(epoch) => @freeze(epoch)
    :release(epoch, updates) => {
      @release(epoch, updates)
      []
    }
  }
}

// The primary answers this with a release. That makes up for any that was lost, and reopens the
// witness after a crash, so it's sent even if nothing is held.
pub fn Witness.tick(self) -> List<Message> { [:to_primary(:still_holding(@index, @held.values()))] }

// Whether it holds nothing for this cart, and is otherwise as it was.
pub spec fn Witness.is_freed_from(self, before: Witness, cart: CartId) -> Bool {
  identical(self, Witness { ..before, held: @held })
    and not @held.has(cart)
    and every other: CartId { other == cart or @held.get(other) == before.held.get(other) }
}

// Drops whatever is held for this cart. Whether that's safe is for the caller to judge.
pub fn Witness.free(edit self, cart: CartId) {
  claim @is_freed_from(old self, cart)

  @held.swap_remove(cart)
}

fn Witness.store(edit self, update: Update) -> List<Message> {
  claim every other: Update {
    if (old self).holds(other) { @holds(other) }
  }

  claim if old @is_frozen { identical(self, old self) }

  if @is_frozen { return [] }
  if @held.has(update.cart) and not @holds(update) { return [:to_shopper(:conflicted(update))] }
  @held[update.cart] = update
  @ever_held = proof_only(@ever_held + [update])
  [:to_shopper(:stored(update, @epoch, @index))]
}

fn Witness.freeze(edit self, epoch: Epoch) -> List<Message> {
  if epoch > @epoch {
    @epoch = epoch
    @is_frozen = true
  }

  if epoch < @epoch or not @is_frozen { return [] }
  [:to_primary(:frozen(epoch, @index, @held.values()))]
}

// A new epoch doesn't empty the witness: what was replayed is still in danger until it's backed up.
fn Witness.release(edit self, epoch: Epoch, updates: [Update]) {
  claim every update: Update {
    if (old self).holds(update) { @holds(update) or updates.has(update) }
  }

  if epoch < @epoch { return }
  @epoch = epoch
  @is_frozen = false
  for update in updates {
    if @holds(update) { @held.swap_remove(update.cart) }
  }
}
