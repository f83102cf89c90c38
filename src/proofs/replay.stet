part of cluster

// Runs a replacement's own code on a frozen witness's answer, and looks in one of its carts.
fn quantity_after_replay(
  replacement: Primary,
  index: Size,
  held: [Update],
  cart: CartId,
  item: Item,
) -> Int {
  require replacement.phase is :freezing(_)

  spec log = replacement.ledger.log
  claim if has_no_repeats(held) {
    result == quantity_after(log + missing_from(log, held), cart, item)
  }

  var next = copy replacement
  _ = next.receive(:frozen(next.epoch, index, copy held))
  next.ledger.snapshot(cart).contents.quantity(item)
}

// In whatever order a witness lists its updates, and whichever of them the backup's log has
// already, the replacement ends up with the same carts.
pub proof fn replay_order_cannot_matter(
  replacement: Primary,
  frozen: Witness,
  shuffled: [Update],
  cart: CartId,
  item: Item,
) {
  spec held = frozen.held.values()

  require replacement.phase is :freezing(_), is_permutation(shuffled, held)

  claim quantity_after_replay(replacement, frozen.index, shuffled, cart, item)
    == quantity_after_replay(replacement, frozen.index, held, cart, item)

  log = replacement.ledger.log
  prove witness.are_independent(held)
  prove has_no_repeats(shuffled)
  witness.independent_updates_commute(
    log,
    missing_from(log, held),
    missing_from(log, shuffled),
    cart,
    item,
  )
}
