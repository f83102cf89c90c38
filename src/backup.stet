// A backup keeps a copy of the primary's log.
import ./cart { Update }
import ./ledger { Version }
import ./messages { Epoch, Message, ToBackup }

pub type Backup {
  pub readonly index: Size,
  pub readonly epoch: Epoch = 0,  // The log came from this epoch's primary.
  pub readonly log: List<Update> = [],
}

pub fn Backup.new(index: Size) -> Backup { Backup { index } }

// What a message may do to a backup.
pub spec fn Backup.may_become(self, next: Backup, message: ToBackup) -> Bool {
  next.index == @index and match message {
    :append(epoch, 0, updates) if epoch > @epoch => next.epoch == epoch and next.log == updates
    :append(epoch, from, updates) if epoch == @epoch and from <= @log.size < from + updates.size =>
      next.epoch == epoch and next.log == @log + updates[@log.size - from..]
    else => next == self
  }
}

pub spec fn Backup.may_answer(self, message: ToBackup, answer: Message) -> Bool {
  match message {
    :append(_, _, _) => answer == :to_primary(:copied(@epoch, @index, @log.size))
    :fetch(epoch) => answer == :to_primary(:fetched(epoch, @log))
  }
}

pub fn Backup.receive(edit self, message: ToBackup) -> List<Message> {
  claim (old self).may_become(self, message)
  claim every sent in result { @may_answer(message, sent) }

  // It answers all but a batch that's from an earlier primary or would leave a gap.
  claim if result.is_empty() {
    message is :append(epoch, from, _)
      and (epoch < @epoch or from > if epoch == @epoch { @log.size } else { 0 })
  }

  match message {
    :append(epoch, from, updates) => @append(epoch, from, updates)
    :fetch(epoch) => [:to_primary(:fetched(epoch, @log))]
  }
}

fn Backup.append(edit self, epoch: Epoch, from: Version, updates: [Update]) -> List<Message> {
  if epoch > @epoch and from == 0 {
    // A new primary may have ordered the tail differently, so its log replaces this one whole.
    @epoch = epoch
    @log = copy updates
  } else if epoch == @epoch and from <= @log.size {
    known = @log.size - from
    if known < updates.size { @log.extend(updates[known..]) }
  } else {
    return []
  }

  [:to_primary(:copied(epoch, @index, @log.size))]
}
