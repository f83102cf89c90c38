// The primary's ordered log of updates, and the carts that it adds up to.
import ./cart { CartId, Contents, Update, quantity_after }

// A point in the log, given as the number of updates before it.
pub type Version = Size

// One cart, as its latest update left it.
pub data Snapshot { contents: Contents = Contents {}, version: Version = 0 }

pub type Ledger {
  pub readonly log: List<Update> = [],
  versions: Map<Update, Version> = Map(),
  carts: Map<CartId, Snapshot> = Map(),
}
  // No update is in the log twice.
  claim has_no_repeats(@log)
  claim every update in @log { @log.count_of(update) == 1 }
  claim every at, update in @log { @versions.get(update) == at + 1 }
  claim every update, version in @versions {
    1 <= version <= @log.size and @log[version - 1] == update
  }
  // Each cart is what the log makes of it.
  claim every cart: CartId { (@carts.get(cart) else Snapshot {}).is_latest(@log, cart) }

pub spec fn has_no_repeats(log: [Update]) -> Bool {
  every later in 0..log.size {
    every earlier in 0..later { log[earlier] != log[later] }
  }
}

// Whether a log begins as its source does, up to the source's first repeat.
pub spec fn keeps_order_of(log: [Update], source: [Update]) -> Bool {
  every size in 0..=source.size {
    if has_no_repeats(source[..size]) { source[..size].is_prefix_of(log) }
  }
}

pub spec fn missing_from(log: [Update], updates: [Update]) -> [Update] {
  updates.filter(update => not log.has(update))
}

pub spec fn Snapshot.is_from(self, log: [Update], cart: CartId) -> Bool {
  @version <= log.size and @contents.is_result_of(log[..@version], cart)
}

pub spec fn Snapshot.is_latest(self, log: [Update], cart: CartId) -> Bool {
  @is_from(log, cart)
    and @contents.is_result_of(log, cart)
    and (@version == 0 or log[@version - 1].cart == cart)
    and every at in @version..log.size { log[at].cart != cart }
}

pub fn Ledger.new() -> Ledger { Ledger {} }

// The point just after this update, or none if it isn't in the log.
pub fn Ledger.version_of(self, update: Update) -> Version? {
  claim (result is not none) == @log.has(update)
  claim if result is some(version) { 1 <= version <= @log.size and @log[version - 1] == update }

  @versions.get(update)
}

pub fn Ledger.snapshot(self, cart: CartId) -> Snapshot {
  claim result.is_latest(@log, cart)

  @carts.get(cart) else Snapshot {}
}

// Applies an update, unless it has been applied before.
pub fn Ledger.apply(edit self, update: Update) {
  claim @log == if (old @log).has(update) { old @log } else { old @log + [update] }

  if @version_of(update) is not none { return }
  var contents = @snapshot(update.cart).contents
  contents.apply(update.change)
  @log.push(update)
  @versions[update] = @log.size
  @carts[update.cart] = Snapshot { contents, version: @log.size }
}

pub fn Ledger.replay(edit self, updates: [Update]) {
  claim (old @log).is_prefix_of(@log)
  claim every update: Update {
    @log.has(update) == ((old @log).has(update) or updates.has(update))
  }

  claim if (old @log).is_empty() { keeps_order_of(@log, updates) }
  claim if has_no_repeats(updates) { @log == old @log + missing_from(old @log, updates) }

  for at, update in updates {
    invariant if has_no_repeats(updates) {
      @log == old @log + missing_from(old @log, updates[..at])
    }

    invariant if (old @log).is_empty() and has_no_repeats(updates[..at]) { @log == updates[..at] }

    @apply(update)
  }
}
