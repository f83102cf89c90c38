// A set of epochs, which stays small and quick however many crashes in a row a request waits
// through.
import ./messages { Epoch }

data Span { first: Epoch, last: Epoch }

pub type Epochs { spans: List<Span> = [] }
  // The spans are in order, and don't overlap.
  claim every later, span in @spans {
    span.first <= span.last and every earlier in 0..later { @spans[earlier].last < span.first }
  }

pub fn Epochs.new() -> Epochs { Epochs {} }

pub fn Epochs.has(self, epoch: Epoch) -> Bool {
  claim result == any span in @spans { span.first <= epoch <= span.last }

  @spans.get(@place_for(epoch)) is some(span) and span.first <= epoch
}

pub fn Epochs.add(edit self, epoch: Epoch) {
  claim every other: Epoch { @has(other) == ((old self).has(other) or other == epoch) }

  at = @place_for(epoch)
  if @spans.get(at) is some(next) and next.first <= epoch { return }
  if at > 0 and @spans[at - 1].last == epoch - 1 {
    @spans[at - 1].last = epoch
  } else {
    @spans.insert(at, Span { first: epoch, last: epoch })
  }
}

// How many spans end before this epoch.
fn Epochs.place_for(self, epoch: Epoch) -> Size {
  @spans.partition_point(span => span.last < epoch)
}
