// All that nodes say to each other. Any message may be lost, repeated, or arrive late.
import ./cart { Update }

// Counts primaries. The first has epoch 0, and each replacement has the next.
pub type Epoch = Size

pub type Message =
  | to_primary(ToPrimary)  // This goes to whichever node is the primary when it arrives.
  | to_witness(Size, ToWitness)
  | to_shopper(ToShopper)  // This goes to the shopper whose request it answers.

pub type ToPrimary =
  | still_holding(witness: Size, updates: List<Update>)
  | frozen(epoch: Epoch, witness: Size, updates: List<Update>)

pub type ToWitness =
  | store(Update)
  | freeze(Epoch)
  | release(Epoch, List<Update>)  // This epoch's primary is serving, and these are backed up.

pub type ToShopper = stored(update: Update, epoch: Epoch, witness: Size) | conflicted(Update)
