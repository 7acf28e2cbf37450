// A worker's connection, which takes one job at a time and answers it.
import server/listener
import server/rules
import server/saved_state
import server/waiters
import ./board { Job, JobId, Jobs }
import ./policy { Service }
import ./state { database, State }
import ./wire

// How long `next` waits for a job.
const poll_time = 30s

// However a worker lets go of a job that it hasn't answered, the client is told. The job isn't
// given to another worker, so the client decides whether the details go out again.
unique type Held { id: JobId } cleanup Jobs.settle(id, :abandoned)

pub fn serve(
  edit connection: listener.Connection,
  worker: Str,
  service: Service,
  timeout: Duration,
) {
  // **On the list first.** The records that a worker is sent are exactly those of a job that has
  // been saved on the list under its name. No other message that it gets can hold a record.
  claim before wire.send(_, reply) {
    match reply {
      :job(sent) => any record_disclosures(job, name) returned _ {
        name == worker and is_assignment_for(sent, job)
      }
      :no_job | :accepted => true
      :error(refusal) => refusal.detail is none or refusal.code is :bad_message
      :welcome | :answer(_) | :disclosure(_) | :end(_) => false
    }
  }

  // That job is one that the board gave out for the worker's own firm and purpose.
  claim before Jobs.take_next(wanted) { wanted == service }
  claim before record_disclosures(job, _) {
    any Jobs.take_next(_) returned taken { taken is some(given) and identical(given, job) }
  }

  claim never uses listener.Connection.send except [wire.send]
  claim never uses send_job except [hand_out_next]

  // A worker may be silent for as long as its client waits.
  connection.idle_timeout = max(connection.idle_timeout, timeout)

  var held: Held? = none
  loop {
    match wire.receive<wire.WorkerCommand>(edit connection) else return {
      :next => {
        held = none
        held = hand_out_next(edit connection, worker, service)
      }
      :answer(answer) => {
        reply: wire.Reply = if held?.id != answer.job {
          wire.refusal(:not_your_job)
        } else {
          is_in_time = Jobs.settle(answer.job, :answered(answer.fields))
          held = none
          if is_in_time { :accepted } else { wire.refusal(:too_late) }
        }

        wire.send(edit connection, reply)
      }
    }
  }
}

spec fn is_assignment_for(sent: wire.Assignment, job: Job) -> Bool {
  sent.job == job.id
    and sent.records.size == job.entries.size
    and every i, record in sent.records { identical(record, job.entries[i].masked) }
}

fn hand_out_next(edit connection: listener.Connection, worker: Str, service: Service) -> Held? {
  // A job is only sent once its disclosures have been saved.
  claim before send_job(_, sent) { record_disclosures(job: sent) returned _ }

  job = wait_for_job(edit connection, service) else {
    wire.send(edit connection, :no_job)
    return none
  }

  held = Held { id: job.id }
  record_disclosures(job, worker) catch e {
    Log.line("can't save a disclosure: {e}")
    _ = Jobs.settle(job.id, :not_recorded)
    wire.send(edit connection, wire.refusal(:unavailable))
    return none
  }

  send_job(edit connection, job)
  held
}

fn wait_for_job(edit connection: listener.Connection, service: Service) -> Job? {
  connection.flush()
  waiters.wait_in_queue(
    edit connection,
    [board.line_name(service)],
    poll_time,
    waiters.WaitOptions {},
    query => Jobs.answer_waiter(service, query),
    _ => Jobs.take_next(service),
  )
}

// Returns once the job's records are safely on disk.
fn record_disclosures(job: Job, worker: Str) {
  claim if succeeds { saved_state.Database.change returned _ }
  claim if succeeds { State.add_disclosures(job: job, worker: worker) returned _ }

  database.change(rules.no_caller(), (state, tx) => state.add_disclosures(job, worker, tx.now))
}

fn send_job(edit connection: listener.Connection, job: Job) {
  records = job.entries.map(entry => copy entry.masked)
  wire.send(edit connection, :job(wire.Assignment { job: job.id, records }))
}
