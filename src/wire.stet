// The protocol. Each message is one line of JSON, whose "type" says what it is.
import json { Json }
import server/listener
import ./policy { Name }
import ./record { CustomerId, Fields, MaskedRecord, Record }
import ./state { Disclosure }

pub const max_line_size = 64 << 10

// A connection's first message.
pub type Greeting = hello(Hello)
pub data Hello { token: Text }
pub Greeting is Json { tag = :member("type") }

// Each role has its own commands, so a line from one can't be read as another's.
pub type ClientCommand = ask(Request)
pub type Records = List<Record> where not it.is_empty(), "can't be empty"
pub data Request { firm: Name, purpose: Name, records: Records }
pub ClientCommand is Json { tag = :member("type") }

pub type WorkerCommand = next | answer(Answer)
pub data Answer { job: Text, fields: Fields }
pub WorkerCommand is Json { tag = :member("type") }

pub type OfficerCommand = list(Listing)
pub data Listing { customer: CustomerId }
pub OfficerCommand is Json { tag = :member("type") }

// What the relay sends.
pub type Reply =
  | welcome
  | answer(Answer)          // to a client
  | job(Assignment)         // to a worker
  | no_job                  // to a worker
  | accepted                // to a worker
  | disclosure(Disclosure)  // to an officer
  | end(End)                // to an officer
  | error(Refusal)

pub data Assignment { job: Text, records: List<MaskedRecord> }
pub data End { count: Int }
pub Reply is Json { tag = :member("type") }

pub data Refusal { code: RefusalCode, detail: Text? = none }

pub type RefusalCode =
  | bad_message        // The line isn't a message that this caller may send now.
  | too_long           // The line is over the limit.
  | bad_token          // Nobody has that token.
  | unavailable        // The relay is full or stopping, or its disk has failed.
  | no_such_service    // The policy has no worker with that firm and purpose.
  | repeated_customer  // Two records have the same customer.
  | missing_field      // A record lacks a field that the purpose replaces.
  | cannot_coarsen     // A field that goes in a band isn't a whole number.
  | timed_out          // No answer came in time.
  | abandoned          // The worker took the job, and left without answering.
  | answer_too_large   // The answer is over the limit, once it's restored.
  | repeated_field     // Two of the answer's fields have the same name, once they're restored.
  | not_your_job       // The worker's connection doesn't hold that job.
  | too_late           // The job's client has stopped waiting.

pub fn refusal(code: RefusalCode, take detail: Text? = none) -> Reply {
  :error(Refusal { code, detail })
}

pub fn line_of(reply: Reply) -> Text { "{json.encode(reply)}\n" }

pub fn send(edit connection: listener.Connection, reply: Reply) { connection.send(line_of(reply)) }

// Reads the next message. If the line isn't a T, this says why and returns none. The connection
// should then end, since the caller may be speaking some other protocol.
pub fn receive<T: Json + Owned>(edit connection: listener.Connection) -> T? {
  connection.mark_idle()  // A shutdown doesn't wait for a connection that is between messages.
  line = connection.read_line(max_line_size)
  json.decode_strict<T>(line) catch e {
    send(edit connection, refusal(:bad_message, "{e}"))
    return none
  }
}
