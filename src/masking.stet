// Turns a request's records into what a worker with some purpose may see of them.
import ./naming { Naming }
import ./policy { customer_label, Name, Purpose, Treatment }
import ./record { Fields, MaskedRecord, Record }
import ./scrubbing { is_free_of, Namer, Part, Spellings }
import ./stand_ins { Originals, Tag }

// Why a request can't be masked.
pub type Fault = repeated_customer | missing_field(Name) | cannot_coarsen(Name)

// What's hidden wherever it recurs, in any record of the request.
data Secrets {
  replaced: List<Text>,
  in_any_field: Spellings,  // The replaced values.
  in_free_text: Spellings,  // Those, and the ones that are coarsened or removed.
}

// A masked record whose fields haven't been joined yet, so that claims can tell the parts apart.
pub data Draft { customer: Text, fields: Map<Text, List<Part>>, originals: Originals }

// `records` is for the worker, and `originals` is for restoring its answer.
pub data Masked { records: List<MaskedRecord>, originals: Originals }

// `tags` has the tag of each record's customer, and `request_tag` is new for each request.
pub fn mask(records: [Record], tags: [Tag], request_tag: Tag, purpose: Purpose) -> Masked
    fails Fault {
  var masked = Masked { records: [], originals: Map() }
  for draft in draft_all(records, tags, request_tag, purpose) {
    var fields = Fields()
    for name, parts in draft.fields { fields[name] = scrubbing.join(parts) }
    masked.records.push(MaskedRecord { customer: draft.customer, fields })
    for stand_in, original in draft.originals { masked.originals[stand_in] = original }
  }

  masked
}

// Whether `values` has the record's id, and each of its values that the purpose replaces.
spec fn has_replaced_values(values: [Text], record: Record, purpose: Purpose) -> Bool {
  (any value in values { value == record.customer.trim() })
    and every field, original in record.fields {
      if purpose.get(field) is some(:replace | :replace_words) {
        any value in values { value == original.trim() }
      }
    }
}

// Whether a value is nowhere in the draft's fields, outside their stand-ins.
spec fn Draft.lacks(self, value: Str) -> Bool {
  every _, parts in @fields {
    every part in parts {
      if part is :plain(text) { value.is_empty() or not text.contains(value) }
    }
  }
}

// Whether a draft's field is as its treatment says. One that isn't listed or is removed is absent,
// one that's replaced is only a stand-in, and any other is there if the record has it.
spec fn is_as_allowed(parts: List<Part>?, treatment: Treatment?, is_in_record: Bool) -> Bool {
  match treatment {
    none | some(:remove) => parts is none
    some(:replace | :replace_words) => parts is some([:stand_in(_)])
    some(:keep | :free_text | :coarsen(_)) => (parts is not none) == is_in_record
  }
}

spec fn Draft.follows(self, purpose: Purpose, record: Record) -> Bool {
  every field: Text {
    is_as_allowed(@fields.get(field), purpose.get(field), record.fields.has(field))
  }
}

fn draft_all(records: [Record], tags: [Tag], request_tag: Tag, purpose: Purpose) -> List<Draft>
    fails Fault {
  require tags.size == records.size

  // **No leak.** No field of any record has a replaced value of any record in it, or an id.
  claim if succeeds {
    every draft in result {
      every record in records {
        draft.lacks(record.customer.trim()) and every field, value in record.fields {
          if purpose.get(field) is some(:replace | :replace_words) { draft.lacks(value.trim()) }
        }
      }
    }
  }

  // **Purpose.** A worker gets the fields that its purpose allows, and no others.
  claim if succeeds {
    result.size == records.size and every i, draft in result { draft.follows(purpose, records[i]) }
  }

  // Two records for one customer would give one stand-in two meanings.
  if Set.of(records.map(record => copy record.customer)).size < records.size {
    fail Fault.repeated_customer
  }

  secrets = secrets_of(records, purpose)
  var drafts = List<Draft>()
  for i, record in records {
    drafts.push(draft_one(record, tags[i], request_tag, purpose, secrets))
  }

  drafts
}

fn secrets_of(records: [Record], purpose: Purpose) -> Secrets {
  claim every record in records { has_replaced_values(result.replaced, record, purpose) }

  replaced = replaced_values(records, purpose)
  var in_any_field = Spellings(), in_free_text = Spellings()
  for value in replaced {
    in_any_field.add(value, :inside_words)
    in_free_text.add(value, :inside_words)
  }

  for record in records {
    for field, value in record.fields {
      match purpose.get(field) else :remove {
        :replace_words => {
          in_any_field.add_words_of(value)
          in_free_text.add_words_of(value)
        }
        :coarsen(_) | :remove => in_free_text.add(value, :whole_words)
        :keep | :free_text | :replace => {}
      }
    }
  }

  Secrets { replaced, in_any_field, in_free_text }
}

fn replaced_values(records: [Record], purpose: Purpose) -> List<Text> {
  claim every record in records { has_replaced_values(result, record, purpose) }

  var values = List<Text>()
  for record in records {
    values.push(record.customer.trim())
    for field, value in record.fields {
      if purpose.get(field) is some(treatment) and treatment.replaces() {
        values.push(value.trim())
      }
    }
  }

  values
}

// The fields come out in the purpose's order, so the request's order tells a worker nothing.
fn draft_one(
  record: Record,
  tag: Tag,
  request_tag: Tag,
  purpose: Purpose,
  secrets: Secrets,
) -> Draft fails Fault {
  claim if succeeds {
    every _, parts in result.fields { is_free_of(parts, secrets.replaced) }
  }

  claim if succeeds { result.follows(purpose, record) }

  var namer = Namer(Naming { tag, request_tag, purpose: proof_only(purpose) })
  namer.add_field(customer_label, record.customer)
  for field, treatment in purpose {
    invariant every name, listed in purpose {
      if listed.replaces() and not _rest.has(name) { record.fields.has(name) }
    }

    if not treatment.replaces() { continue }

    // The relay can't find a name in free text unless it's told the name.
    namer.add_field(field, record.fields.get(field) else fail Fault.missing_field(field))
  }

  var fields = Map<Text, List<Part>>()
  for field, treatment in purpose {
    invariant every name: Text {
      if _rest.has(name) {
        not fields.has(name)
      } else {
        is_as_allowed(fields.get(name), purpose.get(name), record.fields.has(name))
      }
    }

    value = record.fields.get(field) else continue
    fields[field] = treat(field, value, treatment, tag, secrets, edit namer) else continue
  }

  Draft { customer: stand_ins.stand_in(customer_label, tag), fields, originals: namer.originals }
}

// Returns none if the field is removed.
fn treat(
  field: Name,
  value: Str,
  treatment: Treatment,
  tag: Tag,
  secrets: Secrets,
  edit namer: Namer,
) -> List<Part>? fails Fault {
  claim if succeeds and result is some(parts) { is_free_of(parts, secrets.replaced) }
  claim if succeeds { (result is none) == (treatment is :remove) }
  claim if succeeds and treatment.replaces() { result is some([:stand_in(_)]) }

  match treatment {
    :remove => none
    :replace | :replace_words => some([:stand_in(stand_ins.stand_in(field, tag))])
    :keep => scrubbing.scrub(value, secrets.replaced, secrets.in_any_field, edit namer)
    :free_text => scrubbing.scrub(value, secrets.replaced, secrets.in_free_text, edit namer)
    :coarsen(coarsening) => {
      coarse = coarsening.apply(value) else fail Fault.cannot_coarsen(field)
      match coarsening {
        :first(_) => scrubbing.scrub(coarse, secrets.replaced, secrets.in_any_field, edit namer)
        :band(_) =>
          scrubbing.scrub_whole(coarse, secrets.replaced, secrets.in_any_field, edit namer)
      }
    }
  }
}
