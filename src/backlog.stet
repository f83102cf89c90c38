// A script's requests. Each waits behind its shopper's earlier ones until it has an answer.
import sorted { SortedMap }
import ./script { Errand, LineNumber }
import ./shopper { Outcome }

pub data Answer { errand: Errand, outcome: Outcome }

pub type Backlog {
  pub readonly answers: List<Answer> = [],   // In the order that they came.
  pub readonly queues: List<Deque<Errand>>,  // Each shopper's unanswered requests.
  // The line that's first in each queue, with its shopper.
  fronts: SortedMap<LineNumber, Size> = SortedMap(),
}

pub fn Backlog.new(shopper_count: Size) -> Backlog {
  Backlog { queues: List.filled(shopper_count, Deque()) }
}

pub fn Backlog.add(edit self, errand: Errand) {
  if not @is_waiting(errand.shopper) { _ = @fronts.put(errand.line, errand.shopper) }
  @queues[errand.shopper].push_back(errand)
}

pub fn Backlog.answer(edit self, outcome: Outcome) {
  shopper = outcome.request().shopper
  errand = @queues[shopper].pop_front() else panic("a request ends only once")
  _ = @fronts.remove(errand.line)
  if @queues[shopper].first() is some(next) { _ = @fronts.put(next.line, shopper) }
  @answers.push(Answer { errand, outcome })
}

pub fn Backlog.is_waiting(self, shopper: Size) -> Bool { not @queues[shopper].is_empty() }

// The first unanswered request after this line whose shopper has no earlier one unanswered.
pub fn Backlog.next_after(self, line: LineNumber) -> read Errand? {
  front = try @fronts.iter().greater_than(line).first()
  @queues[front.value][0]
}
