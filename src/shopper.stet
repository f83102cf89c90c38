// A shopper's client makes one request at a time, and decides when it counts as acknowledged.
import ./cart { CartId, Change, RequestId, Update }
import ./epochs { Epochs }
import ./ledger { Snapshot }
import ./messages { Epoch, Message, Read, ToShopper }

const ticks_per_retry = 10

pub type Wish = change(CartId, Change) | look(CartId)

pub fn Wish.cart(self) -> CartId {
  match self {
    :change(cart, _) | :look(cart) => cart
  }
}

// A wish, with the id that it's sent under.
pub data Request { id: RequestId, wish: Wish }

pub spec fn Request.of_update(update: Update) -> Request {
  Request { id: update.id, wish: :change(update.cart, update.change) }
}

pub spec fn Request.of_read(read: Read) -> Request {
  Request { id: read.id, wish: :look(read.cart) }
}

pub spec fn Request.of_outcome(outcome: Outcome) -> Request {
  match outcome {
    :acknowledged(update, _) => Request.of_update(update)
    :seen(read, _) => Request.of_read(read)
  }
}

pub type Task = idle | updating(Attempt) | reading(Read)

// An update, and what has been heard of it so far. Every epoch is kept, since an answer from before
// a crash may arrive after a newer one.
pub data Attempt {
  update: Update,
  executed_in: Epochs = Epochs(),
  stored_in: List<Epochs>,  // One for each witness.
  has_conflicted: Bool = false,
}

pub type Route =
  | fast      // The primary and every witness had it, so it didn't wait for backups.
  | conflict  // It met another update of its cart, and waited for backups.
  | fallback  // An answer was lost or late, and the backups were quicker.

pub type Outcome = acknowledged(Update, Route) | seen(Read, Snapshot)

pub fn Outcome.request_id(self) -> RequestId {
  match self {
    :acknowledged(update, _) => update.id
    :seen(read, _) => read.id
  }
}

// The wish that this outcome grants.
pub fn Outcome.wish(self) -> Wish {
  match self {
    :acknowledged(update, _) => :change(update.cart, update.change)
    :seen(read, _) => :look(read.cart)
  }
}

// This is none for a read.
pub fn Outcome.route(self) -> Route? {
  if self is :acknowledged(_, route) { route } else { none }
}

// What a shopper experiences. A rush or a script lists these in order, for the audit.
pub type Event = began(shopper: Size, wish: Wish) | ended(Outcome)

pub type Shopper {
  pub readonly index: Size,
  pub readonly witness_count: Size,
  pub readonly task: Task = :idle,
  pub readonly request_count: Size = 0,
  ticks_waited: Size = 0,
}
  claim if @task is :updating(attempt) { attempt.stored_in.size == @witness_count }
  claim if @task is :updating(attempt) { attempt.update.id.shopper == @index }
  // Only `begin` touches the counter, so no id is given out twice.
  claim every method { @index == old @index }
  claim every method except [begin] { @request_count == old @request_count }

pub fn Shopper.new(index: Size, witness_count: Size) -> Shopper { Shopper { index, witness_count } }

pub spec fn Shopper.next_id(self) -> RequestId {
  RequestId { shopper: @index, number: @request_count }
}

pub spec fn Shopper.open_request(self) -> Request? {
  match @task {
    :idle => none
    :updating(attempt) => Request.of_update(attempt.update)
    :reading(read) => Request.of_read(read)
  }
}

// A shopper sends nothing but its open request.
pub spec fn Shopper.may_send(self, message: Message) -> Bool {
  match message {
    :to_primary(:execute(update)) | :to_witness(_, :store(update)) =>
      @open_request() == Request.of_update(update)
    :to_primary(:show(read)) => @open_request() == Request.of_read(read)
    else => false
  }
}

// A read goes to the primary, and an update to the primary and every witness at once.
pub spec fn Shopper.asks_everyone(self, sent: [Message]) -> Bool {
  match @task {
    :idle => true
    :reading(read) => sent.has(:to_primary(:show(read)))
    :updating(attempt) => sent.has(:to_primary(:execute(attempt.update)))
      and every witness in 0..@witness_count {
        sent.has(:to_witness(witness, :store(attempt.update)))
      }
  }
}

pub fn Shopper.begin(edit self, wish: Wish) -> List<Message> {
  require @task is :idle

  // Each request has a new id, so that an honest second "add a scarf" isn't taken for a repeat.
  claim @request_count == old @request_count + 1
  claim @open_request() == Request { id: (old self).next_id(), wish }
  claim every sent in result { @may_send(sent) }
  claim @asks_everyone(result)

  id = RequestId { shopper: @index, number: @request_count }
  @request_count += 1
  @ticks_waited = 0
  @task = match wish {
    :change(cart, change) => :updating(Attempt {
      update: Update { id, cart, change },
      stored_in: List.filled(@witness_count, Epochs()),
    })
    :look(cart) => :reading(Read { id, cart })
  }

  @request_messages()
}

pub fn Shopper.tick(edit self) -> List<Message> {
  claim @task == old @task
  claim every sent in result { @may_send(sent) }

  // It never gives up on an open request.
  claim @ticks_waited == old @ticks_waited + 1
  claim if @ticks_waited % ticks_per_retry == 0 { @asks_everyone(result) }

  @ticks_waited += 1
  if @ticks_waited % ticks_per_retry == 0 { @request_messages() } else { [] }
}

pub spec fn Shopper.has_heard(self, answer: ToShopper) -> Bool {
  :updating(attempt) = @task else return false
  match answer {
    :executed(update, epoch) => update == attempt.update and attempt.executed_in.has(epoch)
    :stored(update, epoch, witness) => update == attempt.update
      and witness < attempt.stored_in.size
      and attempt.stored_in[witness].has(epoch)
    else => false
  }
}

// Whether, counting the latest answer, the primary and every witness have answered in this epoch.
pub spec fn Shopper.has_every_answer(
  self,
  latest: ToShopper,
  update: Update,
  epoch: Epoch,
) -> Bool {
  (latest == :executed(update, epoch) or @has_heard(:executed(update, epoch)))
    and every witness in 0..@witness_count {
      latest == :stored(update, epoch, witness) or @has_heard(:stored(update, epoch, witness))
    }
}

pub spec fn Shopper.may_conclude(self, latest: ToShopper, outcome: Outcome) -> Bool {
  match outcome {
    :acknowledged(update, :fast) => any epoch: Epoch { @has_every_answer(latest, update, epoch) }
    :acknowledged(update, _) => latest == :backed_up(update)
    :seen(read, snapshot) => latest == :shown(read, snapshot)
  }
}

// Returns how the request ended, if this message ends it.
pub fn Shopper.receive(edit self, message: ToShopper) -> Outcome? {
  claim if result is some(ending) { (old self).may_conclude(message, ending) }
  claim every answer: ToShopper {
    if @has_heard(answer) { answer == message or (old self).has_heard(answer) }
  }

  // No answer is forgotten while its update is open.
  claim every answer: ToShopper {
    if answer is :executed(update, _) | :stored(update, _, _)
        and @open_request() == Request.of_update(update)
        and (answer == message or (old self).has_heard(answer)) {
      @has_heard(answer)
    }
  }

  // The last answer that's missing is enough for an early acknowledgment.
  claim if message is :executed(update, epoch) | :stored(update, epoch, _)
      and (old self).open_request() == Request.of_update(update)
      and (old self).has_every_answer(message, update, epoch) {
    result == :acknowledged(update, :fast)
  }

  // The primary's final answer always ends the request.
  claim match message {
    :backed_up(update) => @open_request() != Request.of_update(update)
    :shown(read, _) => @open_request() != Request.of_read(read)
    else => true
  }

  // A request stays open until it ends with an outcome of its own.
  claim match result {
    some(ending) => (old self).open_request() == Request.of_outcome(ending) and @task is :idle
    none => @open_request() == (old self).open_request()
  }

  outcome: Outcome? = match edit @task {
    :idle => none
    :updating(attempt) => attempt.hear(message)
    :reading(read) => if message is :shown(answered, snapshot) and answered == read {
      :seen(read, snapshot)
    } else {
      none
    }
  }

  if outcome is not none { @task = :idle }
  outcome
}

pub fn Shopper.is_awaiting(self, update: Update) -> Bool {
  @task is :updating(attempt) and attempt.update == update
}

// Stops counting a witness's answers, since it has dropped this update.
pub fn Shopper.forget_stored(edit self, update: Update, witness: Size) {
  claim @open_request() == (old self).open_request()
  claim every answer: ToShopper {
    is_void = answer is :stored(stored, _, index) and stored == update and index == witness
    @has_heard(answer) == ((old self).has_heard(answer) and not is_void)
  }

  if @is_awaiting(update) and edit @task is :updating(attempt) {
    attempt.stored_in[witness] = Epochs()
  }
}

pub fn Shopper.request_messages(self) -> List<Message> {
  match @task {
    :idle => []
    :reading(read) => [:to_primary(:show(read))]
    :updating(attempt) => {
      var sent = List.filled_by(
        @witness_count,
        witness => Message.to_witness(witness, :store(attempt.update)),
      )
      sent.push(:to_primary(:execute(attempt.update)))
      sent
    }
  }
}

fn Attempt.hear(edit self, message: ToShopper) -> Outcome? {
  // An update is acknowledged early only when every witness has said that it stored it.
  claim if result is some(:acknowledged(update, :fast)) {
    update == @update and any epoch: Epoch {
      @executed_in.has(epoch) and every stored in @stored_in { stored.has(epoch) }
    }
  }

  claim @update == old @update and @stored_in.size == old @stored_in.size
  claim every witness, stored in @stored_in {
    every epoch: Epoch {
      stored.has(epoch)
        == ((old @stored_in)[witness].has(epoch) or message == :stored(@update, epoch, witness))
    }
  }

  match message {
    // An answer can only complete its own epoch, so no other is checked.
    :stored(update, epoch, witness) if update == @update => {
      @stored_in[witness].add(epoch)
      if @is_witnessed_in(epoch) { return :acknowledged(update, :fast) }
    }
    :executed(update, epoch) if update == @update => {
      @executed_in.add(epoch)
      if @is_witnessed_in(epoch) { return :acknowledged(update, :fast) }
    }
    :conflicted(update) if update == @update => @has_conflicted = true
    :backed_up(update) if update == @update =>
      return :acknowledged(update, if @has_conflicted { :conflict } else { :fallback })
    else => {}
  }

  none
}

// The epochs have to agree. A dead primary's answer, with witnesses that stored the update after
// the replay, would acknowledge an update that the replacement has never seen.
fn Attempt.is_witnessed_in(self, epoch: Epoch) -> Bool {
  @executed_in.has(epoch) and @stored_in.all(stored => stored.has(epoch))
}
