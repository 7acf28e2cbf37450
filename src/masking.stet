// Turns a request's records into what a worker with some purpose may see of them.
import ./policy { customer_label, Name, Purpose, Treatment }
import ./record { Fields, MaskedRecord, Record }
import ./scrubbing { is_free_of, Namer, Part, Spellings }
import ./stand_ins { Originals, Tag }

// Why a request can't be masked.
pub type Fault = repeated_customer | missing_field(Name) | cannot_coarsen(Name)

// What's hidden wherever it recurs, in any record of the request.
data Secrets {
  replaced: List<Text>,
  in_any_field: Spellings,  // The replaced values.
  in_free_text: Spellings,  // Those, and the ones that are coarsened or removed.
}

// A masked record whose fields haven't been joined yet, so that claims can tell the parts apart.
pub data Draft { customer: Text, fields: Map<Text, List<Part>>, originals: Originals }

// `records` is for the worker, and `originals` is for restoring its answer.
pub data Masked { records: List<MaskedRecord>, originals: Originals }

// `tags` has the tag of each record's customer.
pub fn mask(records: [Record], tags: [Tag], purpose: Purpose) -> Masked fails Fault {
  var masked = Masked { records: [], originals: Map() }
  for draft in draft_all(records, tags, purpose) {
    var fields = Fields()
    for name, parts in draft.fields { fields[name] = scrubbing.join(parts) }
    masked.records.push(MaskedRecord { customer: draft.customer, fields })
    for stand_in, original in draft.originals { masked.originals[stand_in] = original }
  }

  masked
}

fn draft_all(records: [Record], tags: [Tag], purpose: Purpose) -> List<Draft> fails Fault {
  require tags.size == records.size

  // Two records for one customer would give one stand-in two meanings.
  if Set.of(records.map(record => copy record.customer)).size < records.size {
    fail Fault.repeated_customer
  }

  secrets = secrets_of(records, purpose)
  var drafts = List<Draft>()
  for i, record in records { drafts.push(draft_one(record, tags[i], purpose, secrets)) }
  drafts
}

fn treatment_of(purpose: Purpose, field: Str) -> Treatment {
  purpose.get(Name.of(field) else return :remove) else :remove
}

fn secrets_of(records: [Record], purpose: Purpose) -> Secrets {
  var replaced = List<Text>(), in_any_field = Spellings()
  for record in records {
    replaced.push(record.customer.trim())
    for field, value in record.fields {
      treatment = treatment_of(purpose, field)
      if treatment.replaces() { replaced.push(value.trim()) }
      if treatment is :replace_words { in_any_field.add_words_of(value) }
    }
  }

  for value in replaced { in_any_field.add(value, :inside_words) }

  var in_free_text = copy in_any_field
  for record in records {
    for field, value in record.fields {
      if treatment_of(purpose, field) is :remove | :coarsen(_) {
        in_free_text.add(value, :whole_words)
      }
    }
  }

  Secrets { replaced, in_any_field, in_free_text }
}

// The fields come out in the purpose's order, so the request's order tells a worker nothing.
fn draft_one(record: Record, tag: Tag, purpose: Purpose, secrets: Secrets) -> Draft fails Fault {
  var namer = Namer(tag)
  namer.add_field(customer_label, record.customer)
  for field, treatment in purpose {
    if not treatment.replaces() { continue }

    // The relay can't find a name in free text unless it's told the name.
    namer.add_field(field, record.fields.get(field) else fail Fault.missing_field(field))
  }

  var fields = Map<Text, List<Part>>()
  for field, treatment in purpose {
    value = record.fields.get(field) else continue
    fields[field] = treat(field, value, treatment, tag, secrets, edit namer) else continue
  }

  Draft { customer: stand_ins.stand_in(customer_label, tag), fields, originals: namer.originals }
}

// Returns none if the field is removed.
fn treat(
  field: Name,
  value: Str,
  treatment: Treatment,
  tag: Tag,
  secrets: Secrets,
  edit namer: Namer,
) -> List<Part>? fails Fault {
  match treatment {
    :remove => none
    :replace | :replace_words => some([:stand_in(stand_ins.stand_in(field, tag))])
    :keep => scrubbing.scrub(value, secrets.replaced, secrets.in_any_field, edit namer)
    :free_text => scrubbing.scrub(value, secrets.replaced, secrets.in_free_text, edit namer)
    :coarsen(coarsening) => {
      coarse = coarsening.apply(value) else fail Fault.cannot_coarsen(field)
      scrubbing.scrub(coarse, secrets.replaced, secrets.in_any_field, edit namer)
    }
  }
}
