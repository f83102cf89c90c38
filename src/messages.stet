// All that nodes say to each other. Any message may be lost, repeated, or arrive late.
import ./cart { CartId, RequestId, Update }
import ./ledger { Snapshot, Version }

// Counts primaries. The first has epoch 0, and each replacement has the next.
pub type Epoch = Size

pub data Read { id: RequestId, cart: CartId }

pub type Message =
  | to_primary(ToPrimary)  // This goes to whichever node is the primary when it arrives.
  | to_witness(Size, ToWitness)
  | to_backup(Size, ToBackup)
  | to_shopper(ToShopper)  // This goes to the shopper whose request it answers.

pub type ToPrimary =
  // From shoppers
  | execute(Update)
  | show(Read)
  // From backups
  | copied(epoch: Epoch, backup: Size, version: Version)
  | fetched(epoch: Epoch, log: List<Update>)
  // From witnesses
  | still_holding(witness: Size, updates: List<Update>)
  | frozen(epoch: Epoch, witness: Size, updates: List<Update>)

pub type ToWitness =
  | store(Update)
  | freeze(Epoch)
  | release(Epoch, List<Update>)  // This epoch's primary is serving, and these are backed up.

pub type ToBackup =
  | append(epoch: Epoch, from: Version, updates: List<Update>)
  | fetch(Epoch)  // A replacement primary asks for the log.

pub type ToShopper =
  // From witnesses
  | stored(update: Update, epoch: Epoch, witness: Size)
  // From witnesses or the primary
  | conflicted(Update)
  // From the primary
  | executed(Update, Epoch)
  | backed_up(Update)
  | shown(Read, Snapshot)

pub type Node = primary | witness(Size) | backup(Size) | shopper(Size)

pub fn Message.recipient(self) -> Node {
  match self {
    :to_primary(_) => :primary
    :to_witness(index, _) => :witness(index)
    :to_backup(index, _) => :backup(index)
    :to_shopper(body) => :shopper(body.request_id().shopper)
  }
}

pub fn ToShopper.request_id(self) -> RequestId {
  match self {
    :stored(update, _, _) | :conflicted(update) | :executed(update, _) | :backed_up(update) =>
      update.id
    :shown(read, _) => read.id
  }
}
