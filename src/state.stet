// The saved data, and the rules that every change to it has to follow.
import json { Json }
import server/saved_state
import server/store
import ./policy { Name }
import ./record { CustomerId, MaskedRecord }

// One record that was handed to a worker.
pub data Disclosure {
  at: Moment,
  firm: Name,
  purpose: Name,
  worker: Text,
  job: Text,
  received: MaskedRecord,
}

pub Disclosure is Json  // Officers see all of it.

// A customer's disclosures are numbered from 0, in the order that they were made.
pub type State {
  disclosures: store.Table<(CustomerId, Int), Disclosure, store.OnDisk> = store.Table(),
}

pub State is store.Tables

pub const database = saved_state.Database<State>.new()

pub State is saved_state.Stored {
  fn rules(before: State, after: State, edit tx: saved_state.Tx) {
    is_fixed = after.disclosures.all_old_rows(before.disclosures, _ => false)
    tx.guard_rule("a disclosure is never changed or removed", is_fixed)
  }
}

// Returns up to `count` of a customer's disclosures, starting with number `first`.
pub fn State.disclosures_from(
  self,
  customer: CustomerId,
  first: Int,
  count: Size,
) -> List<Disclosure> {
  @disclosures.all().under(customer).from((customer, first)).limit(count).values()
}
