// Carts, and the updates that change them.

pub type CartId = Size
pub type Item = candle | cocoa | mittens | puzzle | scarf | sled
const item_count = 6

pub type Change = add(Item, u8) | remove(Item) | clear

// A shopper numbers its requests, so that a resent one can be told from a new one.
pub data RequestId { shopper: Size, number: Size }

pub data Update { id: RequestId, cart: CartId, change: Change }

// How many of each item one cart holds.
pub data Contents { quantities: [Int; item_count] = [0; item_count] }

pub fn Contents.quantity(self, item: Item) -> Int { @quantities[Int(item)] }

pub fn Contents.apply(edit self, change: Change) {
  claim every item: Item {
    @quantity(item) == changed((old self).quantity(item), item, change)
  }

  match change {
    :add(item, count) => @quantities[Int(item)] += count
    :remove(item) => @quantities[Int(item)] = 0
    :clear => @quantities = [0; item_count]
  }
}

pub Contents is Shown {
  fn text(self) -> Text {
    items = Item.all.filter(item => @quantity(item) > 0)
    if items.is_empty() { return "empty" }
    items.map(item => "{item.name} x{@quantity(item)}").join(", ")
  }
}

// What a change makes of one item's quantity.
pub spec fn changed(quantity: Int, item: Item, change: Change) -> Int {
  match change {
    :add(added, count) => if added == item { quantity + count } else { quantity }
    :remove(removed) => if removed == item { 0 } else { quantity }
    :clear => 0
  }
}

// How many of an item a cart holds once these updates have been applied in order.
pub spec fn quantity_after(log: [Update], cart: CartId, item: Item) -> Int {
  last = log.last() else return 0
  before = quantity_after(log[..log.size - 1], cart, item)
  if last.cart == cart { changed(before, item, last.change) } else { before }
}

pub spec fn Contents.is_result_of(self, log: [Update], cart: CartId) -> Bool {
  every item: Item { @quantity(item) == quantity_after(log, cart, item) }
}
