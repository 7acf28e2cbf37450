// The saved data, and the rules that every change to it has to follow. Apart from customers' ids,
// it holds only what workers were given.
import json { Json }
import server/saved_state
import server/store
import ./board { Job }
import ./policy { Name, Service }
import ./record { CustomerId, MaskedRecord, Record }
import ./stand_ins { Tag }

// Who a tag stands for, and to whom.
pub data Owner { firm: Name, purpose: Name, customer: CustomerId }

fn Owner.key(self) -> (Name, Name, CustomerId) { (@firm, @purpose, @customer) }

data OwnerIndexes { owner: store.Index<(Name, Name, CustomerId)> }

OwnerIndexes is store.Indexes<Tag, Owner> {
  fn add_keys(edit self, _tag: Tag, owner: Owner) { @owner.add_unique(owner.key()) }
}

// One record that was handed to a worker.
pub data Disclosure {
  at: Moment,
  firm: Name,
  purpose: Name,
  worker: Text,
  job: Text,
  received: MaskedRecord,
}

pub Disclosure is Json  // Officers see all of it.

pub type State {
  // The tag is the key, so no tag can have two owners.
  owners: store.Table<Tag, Owner, store.InMemory, OwnerIndexes> = store.Table(),

  // A customer's disclosures are numbered from 0, in the order that they were made.
  disclosures: store.Table<(CustomerId, Int), Disclosure, store.OnDisk> = store.Table(),
}

pub State is store.Tables

pub const database = saved_state.Database<State>.new()

pub State is saved_state.Stored {
  fn rules(before: State, after: State, edit tx: saved_state.Tx) {
    owners_are_fixed = after.owners.all_old_rows(before.owners, _ => false)
    kept_owners = tx.keeps_rule("a tag never changes its owner", owners_are_fixed)
    proved require kept_owners

    disclosures_are_fixed = after.disclosures.all_old_rows(before.disclosures, _ => false)
    kept_disclosures = tx.keeps_rule("a disclosure is never changed", disclosures_are_fixed)
    proved require kept_disclosures

    // A list is read by counting up from 0, so a row after a gap would never be shown.
    has_no_gaps = after.disclosures.all_changes(
      before.disclosures,
      (key, _, row) => row is none or key.1 == 0 or after.disclosures.has((key.0, key.1 - 1)),
    )
    kept_numbers = tx.keeps_rule("a customer's disclosures are numbered without gaps", has_no_gaps)
    proved require kept_numbers

    // A record is saved before it's sent, so this stops one that has another firm's tag anywhere.
    has_own_tags = after.disclosures.all_changes(
      before.disclosures,
      (key, _, row) => row is none or (row is some(added) and after.has_own_tag(key.0, added)),
    )
    tx.guard_rule("a firm only gets its own stand-in for a customer", has_own_tags)
  }
}

fn State.has_own_tag(self, customer: CustomerId, disclosure: Disclosure) -> Bool {
  owner = Owner { firm: disclosure.firm, purpose: disclosure.purpose, customer }
  (tag, _) = @owners.find(it => it.owner, owner.key()) else return false
  disclosure.received.customer == stand_ins.stand_in(policy.customer_label, tag)
    and not disclosure.received.fields.any((_, text) => stand_ins.has_other_tag(text, tag))
}

// Whether every row of the earlier state is still there, unchanged.
pub spec fn State.keeps_rows_of(self, earlier: State) -> Bool {
  (every tag: Tag {
    if earlier.owners.row(tag) is not none { identical(@owners.row(tag), earlier.owners.row(tag)) }
  })
    and every key: (CustomerId, Int) {
      if earlier.disclosures.row(key) is not none {
        identical(@disclosures.row(key), earlier.disclosures.row(key))
      }
    }
}

// ## Tags

// Whether the tag stands for this customer, to this firm and purpose.
pub spec fn State.is_tag_of(self, tag: Tag, service: Service, customer: CustomerId) -> Bool {
  @owners.row(tag) == Owner { firm: service.firm, purpose: service.purpose, customer }
}

pub fn State.tags_for(edit self, service: Service, records: [Record]) -> List<Tag> {
  // Each record gets its customer's tag at this service, and no tag changes hands.
  claim result.size == records.size
  claim every i, tag in result { @is_tag_of(tag, service, records[i].customer) }
  claim @keeps_rows_of(old self)

  var tags = List<Tag>()
  for record in records { tags.push(@tag_for(service, record.customer)) }

  tags
}

// Returns the customer's tag at a service, and makes one the first time.
fn State.tag_for(edit self, service: Service, customer: CustomerId) -> Tag {
  claim @is_tag_of(result, service, customer)
  claim @keeps_rows_of(old self)

  owner = Owner { firm: service.firm, purpose: service.purpose, customer }
  if @owners.find(it => it.owner, owner.key()) is some((known, _)) { return known }

  var tag = stand_ins.random_tag()
  while @owners.has(tag) { tag = stand_ins.random_tag() }
  @owners.insert(tag, owner)
  tag
}

// **Unlinkable.** Two requests share no tag unless they're for the same firm, purpose and
// customer, whatever has been saved between them. Nothing calls this.
pub fn shares_no_tag(
  edit state: State,
  first: (Service, List<Record>),
  edit later: State,
  second: (Service, List<Record>),
) -> ProofOnly<Bool> {
  claim result

  first_tags = state.tags_for(first.0, first.1)
  spec is_later = later.keeps_rows_of(state)
  second_tags = later.tags_for(second.0, second.1)
  proof_only(
    every i,
    one in first_tags {
      every j, other in second_tags {
        if is_later and one == other {
          first.0 == second.0 and first.1[i].customer == second.1[j].customer
        }
      }
    },
  )
}

// ## Disclosures

// Whether a row of the list says that the worker was given this record of the job at that time.
spec fn Disclosure.tells_of(self, masked: MaskedRecord, job: Job, worker: Str, at: Moment) -> Bool {
  identical(@received, masked)
    and @firm == job.service.firm
    and @purpose == job.service.purpose
    and @job == job.id
    and @worker == worker
    and @at == at
}

// The row that has been added under a key since the earlier state, if any.
spec fn State.new_row(self, earlier: State, key: (CustomerId, Int)) -> Disclosure? {
  if earlier.disclosures.row(key) is none { @disclosures.row(key) } else { none }
}

pub fn State.add_disclosures(edit self, job: Job, worker: Str, at: Moment) {
  // **All of it.** Each of the job's records is added to its customer's list, exactly as it is.
  claim every entry in job.entries {
    any number: Int {
      @new_row(old self, (entry.customer, number)) is some(row)
        and row.tells_of(entry.masked, job, worker, at)
    }
  }

  // Nothing else is added, to that customer's list or another's.
  claim every key: (CustomerId, Int) {
    if @new_row(old self, key) is some(row) {
      any entry in job.entries {
        entry.customer == key.0 and row.tells_of(entry.masked, job, worker, at)
      }
    }
  }

  // Each new row comes straight after another, or is its customer's first.
  claim every key: (CustomerId, Int) {
    if @new_row(old self, key) is not none and key.1 != 0 {
      key.1 > Int.min_value() and @disclosures.row((key.0, key.1 - 1)) is not none
    }
  }

  claim @keeps_rows_of(old self)

  for entry in job.entries {
    @add_disclosure(entry.customer, Disclosure {
      at,
      firm: job.service.firm,
      purpose: job.service.purpose,
      worker,
      job: job.id,
      received: entry.masked,
    })
  }
}

fn State.add_disclosure(edit self, customer: CustomerId, disclosure: Disclosure) {
  @disclosures.insert((customer, @next_disclosure_number(customer)), disclosure)
}

fn State.next_disclosure_number(self, customer: CustomerId) -> Int {
  latest = @disclosures.all().under(customer).reversed().limit(1).keys()
  if latest.first() is some((_, number)) { number + 1 } else { 0 }
}

// Returns up to `count` of a customer's disclosures, starting with number `first`.
pub fn State.disclosures_from(
  self,
  customer: CustomerId,
  first: Int,
  count: Size,
) -> List<Disclosure> {
  // They're that customer's rows in order, and it only stops early at the end of the list.
  claim every i, listed in result {
    @disclosures.row((customer, first + i)) is some(row) and identical(listed, row)
  }

  claim result.size <= count
  claim result.size == count or @disclosures.row((customer, first + result.size)) is none

  var found = List<Disclosure>()
  while found.size < count {
    found.push(@disclosures.get((customer, first + found.size)) else break)
  }

  found
}
