// The officers' policy, which says who may connect and in what role.
import io
import json { Json }
import server/config

const name_bytes = ascii_set("abcdefghijklmnopqrstuvwxyz0123456789_")

// The name of a firm, a purpose or a field.
pub type Name = Text
  where 1 <= it.size <= 64 and it.bytes.all(byte => name_bytes.has(byte)),
    "must be 1 to 64 lower-case letters, digits or underscores"

// One firm, working for one purpose.
pub data Service { firm: Name, purpose: Name }

pub type Role = client | officer | worker(Service)

pub data Policy { callers: Map<Text, Role> }
pub Policy is Json

// Reads the policy, which has to give a role to each of `token_owners`.
pub fn load(file: Path, token_owners: [Text]) -> Policy {
  policy = json.decode_strict<Policy>(io.read(file)) catch e {
    fail config.exit_error(2, "can't use the policy: {e}")
  }

  for name in token_owners {
    if not policy.callers.has(name) {
      fail config.exit_error(2, "{name} has a token, but isn't among the policy's callers")
    }
  }

  policy
}
