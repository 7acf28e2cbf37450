// The officers' policy, which says who may connect, and what each purpose may learn.
import io
import json { Json }
import server/config
import ./coarsening { Coarsening }
import ./phrases { Phrase }
import ./shapes { Kind }

const name_bytes = ascii_set("abcdefghijklmnopqrstuvwxyz0123456789_")

// The name of a firm, a purpose or a field.
pub type Name = Text
  where 1 <= it.size <= 64 and it.bytes.all(byte => name_bytes.has(byte)),
    "must be 1 to 64 lower-case letters, digits or underscores"

// One firm, working for one purpose.
pub data Service { firm: Name, purpose: Name }

pub type Role = client | officer | worker(Service)

// What happens to a field on its way to a worker.
pub type Treatment =
  | keep       // It's passed on, apart from any replaced values in it.
  | free_text  // It's passed on, apart from any replaced, coarsened or removed values.
  | coarsen(Coarsening)
  | remove           // It isn't sent, and its value is hidden in free text and long cuts.
  | ignore           // It isn't sent or looked for, as suits a harmless field.
  | replace          // It becomes a stand-in.
  | replace_words    // The same, and each of its words is hidden too, as suits a name.
  | replace_address  // A stand-in, and any two neighbouring words are hidden where details are.

pub fn Treatment.replaces(self) -> Bool { self is :replace | :replace_words | :replace_address }

// A field that a purpose doesn't list is removed.
pub type Purpose = Map<Name, Treatment>

// The stand-in for a customer's id has this label, so no field can.
pub const customer_label = "customer"

pub data Policy {
  callers: Map<Text, Role>,
  purposes: Map<Name, Purpose>,
  detect: Map<Name, List<Kind>> = Map(),      // The details that each purpose hides by their shape.
  readable: Map<Name, List<Phrase>> = Map(),  // The phrases that each purpose leaves readable.
}

pub Policy is Json

// Reads the policy, which has to give a role to each of `token_owners`.
pub fn load(file: Path, token_owners: [Text]) -> Policy {
  policy = json.decode_strict<Policy>(io.read(file)) catch e {
    fail config.exit_error(2, "can't use the policy: {e}")
  }

  if policy.fault(token_owners) is some(fault) { fail config.exit_error(2, fault) }
  policy
}

fn Policy.fault(self, token_owners: [Text]) -> LogLine? {
  for name in token_owners {
    if not @callers.has(name) {
      return "{name} has a token, but isn't among the policy's callers"
    }
  }

  for name, role in @callers {
    if role is :worker(service) and not @purposes.has(service.purpose) {
      return "the purpose of {name} isn't among the policy's purposes"
    }
  }

  for name, purpose in @purposes {
    if purpose.has(customer_label) { return "the purpose {name} can't list the customer's id" }
  }

  for name, _ in @detect {
    if not @purposes.has(name) {
      return "{name} is in detect, but isn't among the policy's purposes"
    }
  }

  for name, _ in @readable {
    if not @purposes.has(name) {
      return "{name} is in readable, but isn't among the policy's purposes"
    }
  }

  none
}

// Returns none if the policy has no worker for that service.
pub fn Policy.purpose_of(self, service: Service) -> Purpose? {
  if not @callers.any((_, role) => role == :worker(service)) { return none }
  @purposes.get(service.purpose)
}
