// The primary's ordered log of updates, and the carts that it adds up to.
import ./cart { CartId, Contents, Update, quantity_after }

// A point in the log, given as the number of updates before it.
pub type Version = Size

// One cart, as its latest update left it.
pub data Snapshot { contents: Contents = Contents {}, version: Version = 0 }

pub type Ledger {
  pub readonly log: List<Update> = [],
  versions: Map<Update, Version> = Map(),
  carts: Map<CartId, Snapshot> = Map(),
  bases: List<Version> = [],  // For each update, the version of its cart that it was applied to.
}
  // No update is in the log twice.
  claim has_no_repeats(@log)
  claim every update in @log { @log.count_of(update) == 1 }
  claim every at, update in @log { @versions.get(update) == at + 1 }
  claim every update, version in @versions {
    1 <= version <= @log.size and @log[version - 1] == update
  }
  // Each cart is what the log makes of it.
  claim every cart: CartId { (@carts.get(cart) else Snapshot {}).is_latest(@log, cart) }
  claim @bases.size == @log.size
  claim every at, base in @bases { is_base_of(base, @log, at) }

spec fn is_base_of(base: Version, log: [Update], at: Int) -> Bool {
  base <= at < log.size
    and (base == 0 or log[base - 1].cart == log[at].cart)
    and every between in base..at { log[between].cart != log[at].cart }
}

pub spec fn has_no_repeats(log: [Update]) -> Bool {
  every later in 0..log.size {
    every earlier in 0..later { log[earlier] != log[later] }
  }
}

// Whether a log begins as its source does, up to the source's first repeat.
pub spec fn keeps_order_of(log: [Update], source: [Update]) -> Bool {
  every size in 0..=source.size {
    if has_no_repeats(source[..size]) { source[..size].is_prefix_of(log) }
  }
}

pub spec fn missing_from(log: [Update], updates: [Update]) -> [Update] {
  updates.filter(update => not log.has(update))
}

pub spec fn Snapshot.is_from(self, log: [Update], cart: CartId) -> Bool {
  @version <= log.size and @contents.is_result_of(log[..@version], cart)
}

pub spec fn Snapshot.is_latest(self, log: [Update], cart: CartId) -> Bool {
  @is_from(log, cart)
    and @contents.is_result_of(log, cart)
    and (@version == 0 or log[@version - 1].cart == cart)
    and every at in @version..log.size { log[at].cart != cart }
}

pub fn Ledger.new() -> Ledger { Ledger {} }

// The point just after this update, or none if it isn't in the log.
pub fn Ledger.version_of(self, update: Update) -> Version? {
  claim (result is not none) == @log.has(update)
  claim if result is some(version) { 1 <= version <= @log.size and @log[version - 1] == update }

  @versions.get(update)
}

// The version of its cart that the update with this version was applied to.
pub fn Ledger.base_of(self, version: Version) -> Version {
  require 1 <= version <= @log.size
  claim is_base_of(result, @log, version - 1)

  @bases[version - 1]
}

pub fn Ledger.snapshot(self, cart: CartId) -> Snapshot {
  claim result.is_latest(@log, cart)

  @carts.get(cart) else Snapshot {}
}

// Applies an update, unless it has been applied before.
pub fn Ledger.apply(edit self, update: Update) {
  claim @log == if (old @log).has(update) { old @log } else { old @log + [update] }

  if @version_of(update) is not none { return }
  base = @snapshot(update.cart)
  var contents = base.contents
  contents.apply(update.change)
  @log.push(update)
  @bases.push(base.version)
  @versions[update] = @log.size
  @carts[update.cart] = Snapshot { contents, version: @log.size }
}

pub fn Ledger.replay(edit self, updates: [Update]) {
  claim (old @log).is_prefix_of(@log)
  claim every update: Update {
    @log.has(update) == ((old @log).has(update) or updates.has(update))
  }

  claim if (old @log).is_empty() { keeps_order_of(@log, updates) }
  claim if has_no_repeats(updates) { @log == old @log + missing_from(old @log, updates) }

  for at, update in updates {
    invariant if has_no_repeats(updates) {
      @log == old @log + missing_from(old @log, updates[..at])
    }

    invariant if (old @log).is_empty() and has_no_repeats(updates[..at]) { @log == updates[..at] }

    @apply(update)
  }
}
