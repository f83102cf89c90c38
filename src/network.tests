// Sends a thousand numbered messages, and returns the numbers that arrive in time.
fn arrivals(faults: Faults, deadline: Duration) -> List<Int> {
  var network = Network(faults, random.new(1)), numbers = List<Int>()
  network.send(List.filled_by(1000, number => Message.to_backup(number, :fetch(0))))
  while network.receive(deadline) is some(:to_backup(number, _)) {
    expect min_latency <= network.now <= deadline
    numbers.push(number)
  }

  expect network.now == deadline
  numbers
}

test "a sound network delivers each message once, out of order" {
  numbers = arrivals(Faults {}, max_latency)
  expect not numbers.is_sorted()
  expect numbers.sorted() == List.filled_by(1000, number => number)
}

test "messages are lost and repeated as often as asked" {
  expect 650 < arrivals(Faults { loss: 30 }, 1s).size < 750
  expect arrivals(Faults { loss: 100 }, 1s) == []
  expect arrivals(Faults { repeats: 100 }, 1s).size == 2000
}

test "delayed messages arrive in the end" {
  expect arrivals(Faults { delays: 100 }, max_latency).size < 100
  expect arrivals(Faults { delays: 100 }, max_delay).size == 1000
}
