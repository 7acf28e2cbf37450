// The jobs that are waiting for a worker or an answer. All connections share this, and it holds
// only what has been masked. A panic in one of its methods would end the whole server.
must only panic explicitly

import tasks
import server/waiters
import ./policy { Service }
import ./record { CustomerId, Fields, MaskedRecord }

pub type JobId = Text

// The id is for the officers' list. A worker is only sent `masked`.
pub data Entry { customer: CustomerId, masked: MaskedRecord }
pub data Job { id: JobId, service: Service, entries: List<Entry> }

pub type Outcome =
  | answered(Fields)
  | abandoned     // The worker left, or went on to another job.
  | not_recorded  // The disclosure couldn't be saved, so the job wasn't sent.

pub shared port Jobs = Board { post, take_next, settle, is_settled, withdraw, answer_waiter }

pub type Board {
  waiting: List<Job> = [],  // Oldest first. There's at most one for each client's connection.
  taken: Map<JobId, Outcome?> = Map(),
  idle_workers: waiters.Waiters = waiters.Waiters.new(),
}

pub fn new() -> Board { Board {} }

const job_settled = tasks.Notify.new()

pub fn settled_signal(id: Str) -> tasks.Notify { job_settled.derive_from_text(id) }

// The name of the line that a service's workers wait in. No Name has a slash in it.
pub fn line_name(service: Service) -> Text { "{service.firm}/{service.purpose}" }

fn Board.count_waiting(self, service: Service) -> Size {
  @waiting.count(job => job.service == service)
}

pub fn Board.post(edit self, take job: Job) {
  service = copy job.service
  @waiting.push(job)
  @idle_workers.wake(line_name(service), @count_waiting(service))
}

pub fn Board.take_next(edit self, service: Service) -> Job? {
  // A worker only gets a job that was posted for its own firm and purpose.
  claim if result is some(job) { job.service == service and (old @waiting).has(job) }
  claim (result is none) == (old @waiting).all(job => job.service != service)

  job = @waiting.remove(try @waiting.find_where(job => job.service == service))
  @taken[job.id] = none
  job
}

// Returns false if the job has an outcome already, or its client has stopped waiting.
pub fn Board.settle(edit self, id: Str, take outcome: Outcome) -> Bool {
  // An outcome is kept under its own job's id, and doesn't replace an earlier one.
  claim result == ((old @taken).get(id) is some(none))
  claim if result {
    @taken.get(id) is some(some(kept)) and identical(kept, old outcome)
  }

  claim every other: JobId {
    (result and other == id) or identical(@taken.get(other), (old @taken).get(other))
  }

  edit slot = @taken.get(id) else return false
  if slot is not none { return false }
  slot = outcome
  settled_signal(id).wake_all()
  true
}

pub fn Board.is_settled(self, id: Str) -> Bool { @taken.get(id) is some(some(_)) }

// Takes a job off the board, and returns its outcome if it has one. It's safe to repeat.
pub fn Board.withdraw(edit self, id: Str) -> Outcome? {
  claim identical(result, (old @taken).get(id) else none)
  claim not @taken.has(id) and every job in @waiting { job.id != id }

  @waiting.retain(job => job.id != id)
  try @taken.swap_remove(id)
}

pub fn Board.answer_waiter(edit self, service: Service, query: waiters.Query) -> waiters.Reply {
  count = @count_waiting(service)
  @idle_workers.answer(query, _ => count)
}
