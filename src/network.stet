// A simulated network and clock. Messages overtake each other, and some are lost, repeated or held
// up.
import random
import ./messages { Message }

const min_latency = 1ms
const max_latency = 2ms
const max_delay = 60ms  // This is long enough for a message to outlive the primary that sent it.

pub type Percent = Int where 0 <= it <= 100

pub data Faults { loss: Percent = 0, repeats: Percent = 0, delays: Percent = 0 }

data Packet { due: Duration, message: Message }

pub type Network {
  pub readonly now: Duration = 0s,
  faults: Faults,
  rng: random.Rng,
  packets: Heap<Packet> = Heap(),
}

pub fn Network.new(faults: Faults, rng: random.Rng) -> Network { Network { faults, rng } }

pub spec fn Network.carries(self, message: Message) -> Bool {
  any packet in @packets.items() { packet.message == message }
}

pub fn Network.send(edit self, take messages: List<Message>) {
  // The network makes up no messages.
  claim every other: Message {
    if @carries(other) { (old self).carries(other) or (old messages).has(other) }
  }

  for message in take messages {
    if @happens(@faults.loss) { continue }
    if @happens(@faults.repeats) { @carry(message) }
    @carry(message)
  }
}

// Moves the clock to the next arrival and returns its message, or else moves it to the deadline.
pub fn Network.receive(edit self, deadline: Duration) -> Message? {
  require deadline >= @now
  claim if result is some(message) { (old self).carries(message) }
  claim every other: Message {
    if @carries(other) { (old self).carries(other) }
  }

  if @packets.peek() is some(next)
      and next.due <= deadline
      and @packets.pop(is_sooner) is some(packet) {
    @now = packet.due
    return packet.message
  }

  @now = deadline
  none
}

fn Network.carry(edit self, take message: Message) {
  claim every other: Message {
    if @carries(other) { (old self).carries(other) or other == old message }
  }

  longest = if @happens(@faults.delays) { max_delay } else { max_latency }
  latency = @rng.between(min_latency.micros(), longest.micros()) * 1us
  @packets.push(Packet { due: @now + latency, message }, is_sooner)
}

fn Network.happens(edit self, chance: Percent) -> Bool { @rng.below(100) < chance }

fn is_sooner(first: Packet, second: Packet) -> Bool { first.due < second.due }
