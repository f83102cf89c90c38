// A set of epochs, which stays quick to search however many crashes a request waits through. Most
// have just one, and a Set would make those slower.
import ./messages { Epoch }

pub type Epochs { ascending: List<Epoch> = [] }
  claim every later, epoch in @ascending {
    every earlier in 0..later { @ascending[earlier] < epoch }
  }

pub fn Epochs.new() -> Epochs { Epochs {} }

pub fn Epochs.has(self, epoch: Epoch) -> Bool {
  claim result == @ascending.has(epoch)

  @ascending.get(@place_for(epoch)) == epoch
}

pub fn Epochs.add(edit self, epoch: Epoch) {
  claim every other: Epoch { @has(other) == ((old self).has(other) or other == epoch) }

  at = @place_for(epoch)
  if @ascending.get(at) != epoch { @ascending.insert(at, epoch) }
}

fn Epochs.place_for(self, epoch: Epoch) -> Size { @ascending.partition_point(each => each < epoch) }
