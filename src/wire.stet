// The protocol. Each message is one line of JSON, whose "type" says what it is.
import json { Json }
import server/listener
import ./record { CustomerId }
import ./state { Disclosure }

pub const max_line_size = 64 << 10

// A connection's first message.
pub type Greeting = hello(Hello)
pub data Hello { token: Text }
pub Greeting is Json { tag = :member("type") }

// Each role has its own commands, so a line from one can't be read as another's.
pub type OfficerCommand = list(Listing)
pub data Listing { customer: CustomerId }
pub OfficerCommand is Json { tag = :member("type") }

// What the relay sends.
pub type Reply = welcome | disclosure(Disclosure) | end(End) | error(Refusal)

pub data End { count: Int }
pub Reply is Json { tag = :member("type") }

pub data Refusal { code: RefusalCode, detail: Text? = none }

pub type RefusalCode =
  | bad_message  // The line isn't a message that this caller may send now.
  | too_long     // The line is over the limit.
  | bad_token    // Nobody has that token.
  | unavailable  // The relay is full or stopping, or its disk has failed.

pub fn refusal(code: RefusalCode) -> Reply { :error(Refusal { code }) }

pub fn line_of(reply: Reply) -> Text { "{json.encode(reply)}\n" }

pub fn send(edit connection: listener.Connection, reply: Reply) { connection.send(line_of(reply)) }

// Reads the next message. If the line isn't a T, this says why and returns none. The connection
// should then end, since the caller may be speaking some other protocol.
pub fn receive<T: Json + Owned>(edit connection: listener.Connection) -> T? {
  connection.mark_idle()  // A shutdown doesn't wait for a connection that is between messages.
  line = connection.read_line(max_line_size)
  json.decode_strict<T>(line) catch e {
    send(edit connection, :error(Refusal { code: :bad_message, detail: "{e}" }))
    return none
  }
}
