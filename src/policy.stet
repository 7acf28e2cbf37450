// The officers' policy, which says who may connect, and what each purpose may learn.
import io
import json { Json }
import server/config
import ./coarsening { Coarsening }
import ./phrases { Phrase }
import ./shapes { Kind }

const name_bytes = ascii_set("abcdefghijklmnopqrstuvwxyz0123456789_")

// The name of a firm, a purpose or a field.
pub type Name = Text
  where 1 <= it.size <= 64 and it.bytes.all(byte => name_bytes.has(byte)),
    "must be 1 to 64 lower-case letters, digits or underscores"

// One firm, working for one purpose.
pub data Service { firm: Name, purpose: Name }

pub type Role = client | officer | worker(Service)

// What happens to a field on its way to a worker.
pub type Treatment =
  | keep  // It's passed on, apart from any replaced values, words of names and pasted tags in it.
  // The same, and it also loses coarsened and removed values, parts of addresses and the details
  // that its purpose detects. A mention of a listed phrase only loses what a kept field would.
  | free_text
  | coarsen(Coarsening)  // A cut of over four characters is searched as free text is.
  | remove               // It isn't sent, and its value is hidden in free text and long cuts.
  | ignore               // It isn't sent or looked for, as suits a harmless field.
  | replace              // It becomes a stand-in, and its value is hidden in every field.
  | replace_words        // The same, and each of its words is hidden too, as suits a name.
  // As `replace`. Free text and long cuts also lose any two of its neighbouring words, and any five
  // letters or digits in a row from a word that has Chinese characters or kana.
  | replace_address

pub fn Treatment.replaces(self) -> Bool { self is :replace | :replace_words | :replace_address }

// A field that a purpose doesn't list is removed.
pub type Purpose = Map<Name, Treatment>

// The stand-in for a customer's id has this label, so no field can.
pub const customer_label = "customer"

pub data Policy {
  callers: Map<Text, Role>,
  purposes: Map<Name, Purpose>,
  detect: Map<Name, List<Kind>> = Map(),      // The details that each purpose hides by their shape.
  readable: Map<Name, List<Phrase>> = Map(),  // The phrases that each purpose leaves readable.
}

pub Policy is Json

// Reads the policy, which has to give a role to each of `token_owners`.
pub fn load(file: Path, token_owners: [Text]) -> Policy {
  policy = json.decode_strict<Policy>(io.read(file)) catch e {
    fail config.exit_error(2, "can't use the policy: {e}")
  }

  if policy.fault(token_owners) is some(fault) { fail config.exit_error(2, fault) }
  policy
}

fn Policy.fault(self, token_owners: [Text]) -> LogLine? {
  for name in token_owners {
    if not @callers.has(name) {
      return "{name} has a token, but isn't among the policy's callers"
    }
  }

  for name, role in @callers {
    if role is :worker(service) and not @purposes.has(service.purpose) {
      return "the purpose of {name} isn't among the policy's purposes"
    }
  }

  for name, purpose in @purposes {
    if purpose.has(customer_label) { return "the purpose {name} can't list the customer's id" }
  }

  @unknown_purpose_in("detect", @detect.keys())
    else @unknown_purpose_in("readable", @readable.keys())
}

fn Policy.unknown_purpose_in(self, section: Literal, names: [Name]) -> LogLine? {
  name = try names.first_where(name => not @purposes.has(name))
  "{name} is in {section}, but isn't among the policy's purposes"
}

// Returns none if the policy has no worker for that service.
pub fn Policy.purpose_of(self, service: Service) -> Purpose? {
  if not @callers.any((_, role) => role == :worker(service)) { return none }
  @purposes.get(service.purpose)
}
