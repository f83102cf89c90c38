part of witness

// Updates of different carts leave every cart the same, in whatever order they're applied.
// replay.stet cites this.
pub proof fn independent_updates_commute(
  log: [Update],
  held: [Update],
  shuffled: [Update],
  cart: CartId,
  item: Item,
) {
  require are_independent(held), is_permutation(shuffled, held)
  claim quantity_after(log + shuffled, cart, item) == quantity_after(log + held, cart, item)

  // At most one of them touches this cart, and the rest make no difference to it.
  prove held.count(update => update.cart == cart) <= 1 by { one_for_each_cart(held, cart) }
  prove shuffled.filter(update => update.cart == cart) == held.filter(update => update.cart == cart)

  other_carts_are_ignored(log, held, cart, item)
}

proof fn one_for_each_cart(held: [Update], cart: CartId) {
  require are_independent(held)
  claim held.count(update => update.cart == cart) <= 1
}

proof fn other_carts_are_ignored(log: [Update], more: [Update], cart: CartId, item: Item) {
  claim quantity_after(log + more, cart, item)
    == quantity_after(log + more.filter(update => update.cart == cart), cart, item)

  if more.size > 0 {
    other_carts_are_ignored(log, more[..more.size - 1], cart, item)
  }
}
