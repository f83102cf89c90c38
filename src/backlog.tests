import ./samples { cleared, scarf }

fn backlog_of(shoppers: [Size]) -> Backlog {
  var backlog = Backlog(2)
  for index, shopper in shoppers {
    update = [scarf, cleared][shopper]
    wish = Wish.change(update.cart, update.change)
    backlog.add(Errand { line: index + 1, shopper, wish, words: "" })
  }

  backlog
}

test "only each shopper's earliest request is offered, in line order" {
  backlog = backlog_of([1, 1, 0, 0])
  expect backlog.next_after(0)?.line == 1
  expect backlog.next_after(1)?.line == 3
  expect backlog.next_after(3) is none
}

test "an answer goes to its shopper's earliest request, and the next takes its turn" {
  var backlog = backlog_of([0, 0, 1])
  backlog.answer(:acknowledged(scarf, :fast))
  expect backlog.next_after(1)?.line == 2

  backlog.answer(:acknowledged(cleared, :fast))
  expect backlog.answers.map(answer => answer.errand.line) == [1, 3]
  expect backlog.is_waiting(0) and not backlog.is_waiting(1)
  expect backlog.next_after(2) is none
}
