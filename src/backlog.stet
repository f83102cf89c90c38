// A script's requests. Each waits behind its shopper's earlier ones until it has an answer.
import sorted { SortedMap }
import ./script { Errand, LineNumber }
import ./shopper { Outcome, Wish }

pub data Answer { errand: Errand, outcome: Outcome }

pub type Backlog {
  pub readonly answers: List<Answer> = [],   // In the order that they came.
  pub readonly queues: List<Deque<Errand>>,  // Each shopper's unanswered requests.
  // The line that's first in each queue, with its shopper.
  fronts: SortedMap<LineNumber, Size> = SortedMap(),
  pub readonly added: ProofOnly<List<Errand>> = proof_only([]),
}
  // An answer is to its request's shopper, with the cart and the change that were asked for.
  claim every answer in @answers {
    answer.outcome.request_id().shopper == answer.errand.shopper
      and answer.outcome.wish() == answer.errand.wish
  }
  claim every shopper, queue in @queues {
    every errand in queue { errand.shopper == shopper }
  }
  // A shopper's requests are just those that were answered, in order, and then those that wait.
  claim every shopper, queue in @queues {
    errands_of(shopper, @added) == errands_of(shopper, answered(@answers)) + queue.items()
  }

pub spec fn errands_of(shopper: Int, errands: [Errand]) -> [Errand] {
  errands.filter(errand => errand.shopper == shopper)
}

pub spec fn answered(answers: [Answer]) -> [Errand] { answers.map(answer => answer.errand) }

pub spec fn Backlog.is_next(self, shopper: Int, wish: Wish) -> Bool {
  @queues.get(shopper) is some(queue) and queue.size > 0 and queue[0].wish == wish
}

pub fn Backlog.new(shopper_count: Size) -> Backlog {
  Backlog { queues: List.filled(shopper_count, Deque()) }
}

pub fn Backlog.add(edit self, errand: Errand) {
  claim @added == old @added + [errand] and @answers == old @answers

  if not @is_waiting(errand.shopper) { _ = @fronts.put(errand.line, errand.shopper) }
  @queues[errand.shopper].push_back(errand)
  @added = proof_only(@added + [errand])
}

pub fn Backlog.answer(edit self, outcome: Outcome) {
  proved require @is_next(outcome.request_id().shopper, outcome.wish())
  claim every other, queue in old @queues {
    other == outcome.request_id().shopper or identical(@queues[other], queue)
  }

  shopper = outcome.request_id().shopper
  errand = @queues[shopper].pop_front() else panic("a request ends only once")
  _ = @fronts.remove(errand.line)
  if @queues[shopper].first() is some(next) { _ = @fronts.put(next.line, shopper) }
  @answers.push(Answer { errand, outcome })
}

pub fn Backlog.is_waiting(self, shopper: Size) -> Bool { not @queues[shopper].is_empty() }

// The first unanswered request after this line whose shopper has no earlier one unanswered.
pub fn Backlog.next_after(self, line: LineNumber) -> read Errand? {
  front = try @fronts.iter().greater_than(line).first()
  @queues[front.value][0]
}
