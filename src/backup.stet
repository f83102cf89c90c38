// A backup keeps a copy of the primary's log.
import ./cart { Update }
import ./ledger { Version }
import ./messages { Epoch, Message, ToBackup }

pub type Backup {
  pub readonly index: Size,
  pub readonly epoch: Epoch = 0,  // The log came from this epoch's primary.
  pub readonly log: List<Update> = [],
}

pub fn Backup.new(index: Size) -> Backup { Backup { index } }

pub fn Backup.receive(edit self, message: ToBackup) -> List<Message> {
  match message {
    :append(epoch, from, updates) => @append(epoch, from, updates)
    :fetch(epoch) => [:to_primary(:fetched(epoch, @log))]
  }
}

fn Backup.append(edit self, epoch: Epoch, from: Version, updates: [Update]) -> List<Message> {
  if epoch > @epoch and from == 0 {
    // A new primary may have ordered the tail differently, so its log replaces this one whole.
    @epoch = epoch
    @log = copy updates
  } else if epoch == @epoch and from <= @log.size {
    known = @log.size - from
    if known < updates.size { @log.extend(updates[known..]) }
  } else {
    return []
  }

  [:to_primary(:copied(epoch, @index, @log.size))]
}
