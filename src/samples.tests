// What the tests of several modules share.
import ./cart { Update }

// How many witnesses, or how many backups, a generated cluster has.
pub type FewServers = Int where 1 <= it <= 3

pub const scarf = Update {
  id: cart.RequestId { shopper: 0, number: 0 },
  cart: 1,
  change: :add(:scarf, 1),
}

// This changes the same cart as `scarf`.
pub const cleared = Update { id: cart.RequestId { shopper: 1, number: 0 }, cart: 1, change: :clear }

// This is independent of both.
pub const sled = Update {
  id: cart.RequestId { shopper: 2, number: 0 },
  cart: 2,
  change: :add(:sled, 1),
}
