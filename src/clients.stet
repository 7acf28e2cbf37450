// A client's connection, which masks each request, waits for its answer and restores it. The
// customers' details never leave this connection's task.
import codec
import cores
import server/listener
import server/rules
import ./board { Entry, Job, JobId, Jobs, Outcome }
import ./masking
import ./policy { Policy, Service }
import ./record { Record }
import ./stand_ins { Originals }
import ./state { database, State }
import ./wire { Reply }

// A shutdown doesn't end a wait, so a waiting client looks for one this often.
const shutdown_check_interval = 1s

pub fn serve(edit connection: listener.Connection, policy: Policy, timeout: Duration) {
  claim never uses Jobs.post except [relay]
  claim never uses stand_ins.restore except [relay]

  loop {
    :ask(request) = wire.receive<wire.ClientCommand>(edit connection) else return
    reply = relay(edit connection, request, policy, timeout)
    wire.send(edit connection, reply)
  }
}

// However a request ends, even in a panic, its job comes off the board.
unique type Posting { id: JobId } cleanup Jobs.withdraw(id)

fn relay(
  edit connection: listener.Connection,
  request: wire.Request,
  policy: Policy,
  timeout: Duration,
) -> Reply {
  // The request is masked for its purpose, with the tags that were saved for its firm and a new
  // one of its own.
  spec wanted = Service { firm: request.firm, purpose: request.purpose }
  claim before masking.mask(given, its_tags, its_tag, treatments, its_kinds, its_phrases) {
    identical(given, request.records)
      and (policy.purposes.get(request.purpose) is some(listed) and identical(listed, treatments))
      and its_kinds == (policy.detect.get(request.purpose) else [])
      and its_phrases == (policy.readable.get(request.purpose) else [])
      and (any stand_ins.random_tag() returned fresh { fresh == its_tag })
      and any State.tags_for(_, owner, tagged) returned saved {
        owner == wanted and identical(tagged, given) and saved == its_tags
      }
  }

  // Only what was masked is posted, for that firm, with each record under its own customer's id.
  claim before Jobs.post(job) {
    job.service == wanted and any masking.mask(_, _, _, _, _, _) returned made {
      is_job_for(job, request.records, made)
    }
  }

  // **The right request.** What's restored is this job's answer, with this request's stand-ins.
  claim before stand_ins.restore_fields(answer, originals) {
    (any masking.mask(_, _, _, _, _, _) returned made { identical(made.originals, originals) })
      and any Jobs.post(job) returned _ {
        any Jobs.withdraw(id) returned outcome {
          id == job.id and outcome is some(:answered(heard)) and identical(heard, answer)
        }
      }
  }

  claim if succeeds and result is :answer(answer) {
    last stand_ins.restore_fields returned restored and identical(restored, answer.fields)
  }

  service = Service { firm: request.firm, purpose: request.purpose }
  purpose = policy.purpose_of(service) else return wire.refusal(:no_such_service)
  kinds = policy.detect.get(service.purpose) else []
  phrases = policy.readable.get(service.purpose) else []
  records = request.records
  tags = database.change(
    rules.no_caller(),
    (state, _) => state.tags_for(service, records),
  ) catch e {
    Log.line("can't save the tags: {e}")
    return wire.refusal(:unavailable)
  }

  request_tag = stand_ins.random_tag()
  computed = cores.compute(
    () => masking.mask(records, tags, request_tag, purpose, kinds, phrases)
  ) catch fault {
    return refusal_for(fault)
  }

  masked = computed else return wire.refusal(:unavailable)
  entries = List.filled_by(records.size, i => Entry {
    customer: records[i].customer,
    masked: masked.records[i],
  })

  posting = Posting { id: codec.hex(Random.bytes(16)) }
  Jobs.post(Job { id: posting.id, service, entries })
  wait_until_settled(edit connection, posting.id, timeout)
  reply_for(posting.id, Jobs.withdraw(posting.id), masked.originals)
}

spec fn is_job_for(job: Job, records: [Record], masked: masking.Masked) -> Bool {
  job.entries.size == records.size
    and masked.records.size == records.size
    and every i, entry in job.entries {
      entry.customer == records[i].customer and identical(entry.masked, masked.records[i])
    }
}

fn refusal_for(fault: masking.Fault) -> Reply {
  match fault {
    :repeated_customer => wire.refusal(:repeated_customer)
    :missing_field(field) => wire.refusal(:missing_field, field)
    :cannot_coarsen(field) => wire.refusal(:cannot_coarsen, field)
  }
}

// This also returns at the timeout or a shutdown, and fails if the client leaves.
fn wait_until_settled(edit connection: listener.Connection, id: Str, timeout: Duration) {
  connection.flush()
  deadline = Clock.monotonic() + timeout
  while not listener.is_draining() and Clock.monotonic() < deadline {
    pause = min(deadline - Clock.monotonic(), shutdown_check_interval)
    match connection.wait_for(board.settled_signal(id), pause, () => Jobs.is_settled(id)) {
      :condition_met => return
      :peer_closed => fail listener.EndReason.closed
      :timed_out => {}
    }
  }
}

fn reply_for(id: Str, outcome: Outcome?, originals: Originals) -> Reply {
  match outcome {
    some(:answered(answer)) => {
      fields = stand_ins.restore_fields(answer, originals) catch fault {
        return wire.refusal(match fault {
          stand_ins.TooLarge(_) => :answer_too_large
          stand_ins.RepeatedField(_) => :repeated_field
        })
      }

      :answer(wire.Answer { job: id, fields })
    }
    some(:not_recorded) => wire.refusal(:unavailable)
    _ if listener.is_draining() => wire.refusal(:unavailable)
    some(:abandoned) => wire.refusal(:abandoned)
    none => wire.refusal(:timed_out)
  }
}
