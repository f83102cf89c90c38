test "changes add up, remove an item and empty the cart" {
  var contents = Contents {}
  contents.apply(:add(:scarf, 2))
  contents.apply(:add(:cocoa, 1))
  contents.apply(:add(:scarf, 3))
  expect "{contents}" == "cocoa x1, scarf x5"

  contents.apply(:remove(:scarf))
  contents.apply(:remove(:sled))
  expect "{contents}" == "cocoa x1"

  contents.apply(:clear)
  expect "{contents}" == "empty"
}

expect Item.all.size == item_count
