// Turns a request's records into what a worker with some purpose may see of them.
part proofs/cutting, proofs/secrecy

import ./naming { Namer, Naming }
import ./phrases { mentioned_bytes, Phrase }
import ./policy { customer_label, Name, Purpose, Treatment }
import ./record { Fields, MaskedRecord, Record }
import ./scrubbing { is_scrubbed, scrub }
import ./searching { Excerpt, Secrets }
import ./shapes { Kind }
import ./stand_ins { Originals, Tag }

// Why a request can't be masked.
pub type Fault = repeated_customer | missing_field(Name) | cannot_coarsen(Name)

// The most characters in a short cut. That's enough for a year or a postcode's start, which are
// given even if the field is just a replaced value, or begins with what only free text hides.
const max_start_length = 4

// `records` is for the worker, and `originals` is for restoring its answer.
pub data Masked { records: List<MaskedRecord>, originals: Originals }

// `tags` has the tag of each record's customer, and `request_tag` is new for each request.
pub fn mask(
  records: [Record],
  tags: [Tag],
  request_tag: Tag,
  purpose: Purpose,
  kinds: [Kind],
  phrases: [Phrase] = [],
) -> Masked fails Fault {
  require tags.size == records.size

  // **No leak, and no more than the purpose allows.** Each record is made from its own customer's
  // fields and stand-ins, without the id or the replaced values of any record, and without the
  // details that are found in its free text and long cuts, outside the mentions of the phrases.
  spec found = secrets_of(records, purpose, kinds)
  spec values = found.replaced
  claim if succeeds {
    result.records.size == records.size
      and (every record in records { has_replaced_values(values, record, purpose) })
      and every i, masked in result.records {
        is_masking_of(
          masked,
          records[i],
          values,
          phrases,
          naming_of(tags[i], request_tag, purpose, kinds),
        )
      }
  }

  // A text that has no secret in it is passed on as it is, and the fields are in the purpose's
  // order.
  claim if succeeds {
    every i, masked in result.records { passes_on(masked, records[i], found, purpose) }
  }

  // Only this request's stand-ins can be restored.
  claim if succeeds {
    every stand_in, _ in result.originals {
      any tag in tags { naming_of(tag, request_tag, purpose, kinds).has(stand_in) }
    }
  }

  claim fails == is_refused(records, purpose)

  // Two records for one customer would give one stand-in two meanings.
  if repeats_a_customer(records) { fail Fault.repeated_customer }

  secrets = secrets_of(records, purpose, kinds)
  var masked = Masked { records: [], originals: Map() }
  for i, record in records {
    var namer =
      Namer(Naming { tag: tags[i], request_tag, purpose: proof_only(purpose), kinds: copy kinds })

    masked.records.push(mask_record(record, purpose, secrets, phrases, edit namer))
    for stand_in, original in namer.originals { masked.originals[stand_in] = original }
  }

  masked
}

spec fn naming_of(tag: Tag, request_tag: Tag, purpose: Purpose, kinds: [Kind]) -> Naming {
  Naming { tag, request_tag, purpose: proof_only(purpose), kinds }
}

// Whether `values` has the record's id, and each of its values that the purpose replaces.
spec fn has_replaced_values(values: [Text], record: Record, purpose: Purpose) -> Bool {
  (any value in values { value == record.customer.trim() })
    and every field, original in record.fields {
      if purpose.get(field) is some(:replace | :replace_words | :replace_address) {
        any value in values { value == original.trim() }
      }
    }
}

spec fn is_masking_of(
  masked: MaskedRecord,
  record: Record,
  values: [Text],
  phrases: [Phrase],
  naming: Naming,
) -> Bool {
  masked.customer.bytes == naming.field_stand_in(customer_label) and every field: Text {
    is_as_allowed(
      masked.fields.get(field),
      field,
      record.fields.get(field),
      values,
      phrases,
      naming,
    )
  }
}

// Whether what's shown of a field is as its treatment says.
spec fn is_as_allowed(
  shown: Text?,
  field: Text,
  given: Text?,
  values: [Text],
  phrases: [Phrase],
  naming: Naming,
) -> Bool {
  value = given else return shown is none
  treatment = naming.purpose.get(field) else :remove
  text = shown else return treatment is :remove | :ignore
  match treatment {
    :remove | :ignore => false
    :replace | :replace_words | :replace_address => text.bytes == naming.field_stand_in(field)
    :keep => is_scrubbed(text, value, value.size, values, [], [], naming)
    :free_text => {
      mentioned = mentioned_bytes(value, phrases)
      is_scrubbed(text, value, value.size, values, naming.kinds, mentioned, naming)
    }
    :coarsen(coarsening) => coarsening.apply(value) is some(coarse) and match coarsening {
      :first(length) if length > 4 => {
        mentioned = mentioned_once_trimmed(value, phrases)
        is_scrubbed(text, value.trim(), coarse.size, values, naming.kinds, mentioned, naming)
      }
      :first(length) => is_scrubbed(
        text,
        searched(value, length, coarse, values),
        coarse.size,
        values,
        [],
        [],
        naming,
      )
      :band(_) => scrubbing.is_whole_or_hidden(text, coarse, values, naming)
    }
  }
}

// What's searched for secrets when a field is cut to `start`, its first `length` characters. A
// field that's just a replaced value may give a short start, such as the year of a date of birth.
spec fn searched(value: Text, length: Int, start: Text, values: [Text]) -> Text {
  if length <= max_start_length and values.has(value.trim()) { start } else { value.trim() }
}

// What the purpose lets a worker read of a field, before any secrets in it are hidden.
spec fn allowed_text(record: Record, field: Text, purpose: Purpose) -> Text? {
  value = try record.fields.get(field)
  match try purpose.get(field) {
    :keep | :free_text => value
    :coarsen(coarsening) => coarsening.apply(value)
    :remove | :ignore | :replace | :replace_words | :replace_address => none
  }
}

// Whether no secret is found in `text`, which is the allowed text of a field's `value`.
spec fn has_no_secret(
  field: Text,
  text: Text,
  value: Text,
  treatment: Treatment?,
  secrets: Secrets,
) -> Bool {
  excerpt = match treatment {
    some(:free_text) => Excerpt { text, size: text.size, search: :as_free_text }
    some(:coarsen(:first(length))) => Excerpt {
      text: searched(value, length, text, secrets.replaced),
      size: text.size,
      search: if length <= max_start_length { :as_kept } else { :as_long_cut(field) },
    }
    else => Excerpt { text, size: text.size, search: :as_kept }
  }

  scrubbing.is_clean(excerpt, secrets)
}

spec fn passes_on(
  masked: MaskedRecord,
  record: Record,
  secrets: Secrets,
  purpose: Purpose,
) -> Bool {
  masked.fields.keys() == purpose.keys().filter(field => is_sent(record, field, purpose))
    and every field: Text {
      if allowed_text(record, field, purpose) is some(text)
          and record.fields.get(field) is some(value)
          and has_no_secret(field, text, value, purpose.get(field), secrets) {
        masked.fields.get(field) == text
      }
    }
}

spec fn is_sent(record: Record, field: Text, purpose: Purpose) -> Bool {
  record.fields.has(field)
    and purpose.get(field) is some(treatment)
    and treatment is not :remove | :ignore
}

// A request is refused for just these reasons.
spec fn is_refused(records: [Record], purpose: Purpose) -> Bool {
  has_repeats(records) or any record in records { is_unfit(record, purpose) }
}

spec fn has_repeats(records: [Record]) -> Bool {
  any j in 0..records.size {
    any i in 0..j { records[i].customer == records[j].customer }
  }
}

// Whether the record lacks a field that's replaced, or has one that can't be coarsened.
spec fn is_unfit(record: Record, purpose: Purpose) -> Bool {
  any field, treatment in purpose {
    match record.fields.get(field) {
      none => treatment is :replace | :replace_words | :replace_address
      some(value) => treatment is :coarsen(coarsening) and coarsening.refuses(value)
    }
  }
}

fn repeats_a_customer(records: [Record]) -> Bool {
  claim result == has_repeats(records)

  var customers = Set<Text>()
  for done, record in records {
    invariant every id: Text {
      customers.has(id) == any i in 0..done { records[i].customer == id }
    }

    if not customers.add(record.customer) { return true }
  }

  false
}

fn secrets_of(records: [Record], purpose: Purpose, kinds: [Kind]) -> Secrets {
  claim every record in records { has_replaced_values(result.replaced, record, purpose) }
  claim result.kinds == kinds

  var secrets = Secrets(kinds)
  for record in records { add_secrets(edit secrets, record, purpose) }

  secrets
}

fn add_secrets(edit secrets: Secrets, record: Record, purpose: Purpose) {
  claim has_replaced_values(secrets.replaced, record, purpose)
  claim secrets.replaced.starts_with(old secrets.replaced)

  secrets.add_replaced(record.customer.trim())
  var name = List<Text>()
  for field, value in record.fields {
    invariant secrets.replaced.has(record.customer.trim())
    invariant every done, original in record.fields {
      if not _rest.has(done) and purpose.get(done) is some(listed) and listed.replaces() {
        secrets.replaced.has(original.trim())
      }
    }

    treatment = purpose.get(field) else :remove
    if treatment.replaces() { secrets.add_replaced(value.trim()) }
    match treatment {
      :replace_words => name.push(value)
      :replace_address => secrets.add_parts_of_address(value)
      :coarsen(_) | :remove => secrets.add_coarsened_or_removed(field, value)
      :replace | :keep | :free_text | :ignore => {}
    }
  }

  secrets.add_parts_of_name(name)
}

// The fields come out in the purpose's order, so the request's order tells a worker nothing.
fn mask_record(
  record: Record,
  purpose: Purpose,
  secrets: Secrets,
  phrases: [Phrase],
  edit namer: Namer,
) -> MaskedRecord fails Fault {
  proved require identical(namer.naming.purpose, purpose), secrets.kinds == namer.naming.kinds
  claim if succeeds {
    is_masking_of(result, record, secrets.replaced, phrases, namer.naming)
  }

  claim if succeeds { passes_on(result, record, secrets, purpose) }
  claim fails == is_unfit(record, purpose)
  claim identical(namer.naming, old namer.naming)

  namer.add_field(customer_label, record.customer)
  for field, treatment in purpose {
    invariant identical(namer.naming, old namer.naming)
    invariant every name, listed in purpose {
      if listed.replaces() and not _rest.has(name) { record.fields.has(name) }
    }

    if not treatment.replaces() { continue }

    // The relay can't find a name in free text unless it's told the name.
    value = record.fields.get(field) else fail Fault.missing_field(field)
    namer.add_field(field, value)
    if treatment is :replace_words { namer.add_words_of(field, value) }
  }

  var fields = Fields()
  for field, treatment in purpose {
    invariant identical(namer.naming, old namer.naming)
    invariant every name: Text {
      if _rest.has(name) {
        not fields.has(name)
      } else {
        is_as_allowed(
          fields.get(name),
          name,
          record.fields.get(name),
          secrets.replaced,
          phrases,
          namer.naming,
        )
      }
    }

    invariant fields.keys() == purpose.keys()[..purpose.size - _rest.size()]
      .filter(name => is_sent(record, name, purpose))
    invariant every name: Text {
      if not _rest.has(name)
          and allowed_text(record, name, purpose) is some(text)
          and record.fields.get(name) is some(given)
          and has_no_secret(name, text, given, purpose.get(name), secrets) {
        fields.get(name) == text
      }
    }

    value = record.fields.get(field) else continue
    fields[field] = treat(field, value, treatment, secrets, phrases, edit namer) else continue
  }

  MaskedRecord { customer: stand_ins.stand_in(customer_label, namer.naming.tag), fields }
}

// Returns none if the field isn't sent.
fn treat(
  field: Name,
  value: Text,
  treatment: Treatment,
  secrets: Secrets,
  phrases: [Phrase],
  edit namer: Namer,
) -> Text? fails Fault {
  proved require namer.naming.purpose.get(field) == treatment, secrets.kinds == namer.naming.kinds
  claim if succeeds {
    is_as_allowed(result, field, value, secrets.replaced, phrases, namer.naming)
  }

  claim if succeeds
      and treatment is :keep | :free_text
      and has_no_secret(field, value, value, treatment, secrets) {
    result == value
  }

  claim if succeeds
      and treatment is :coarsen(coarsening)
      and coarsening.apply(value) is some(coarse)
      and has_no_secret(field, coarse, value, treatment, secrets) {
    result == coarse
  }

  claim fails == (treatment is :coarsen(coarsening) and coarsening.refuses(value))
  claim identical(namer.naming, old namer.naming)

  match treatment {
    :remove | :ignore => none
    :replace | :replace_words | :replace_address => stand_ins.stand_in(field, namer.naming.tag)
    :keep => scrub(Excerpt.whole(value, :as_kept), [], secrets, edit namer)
    :free_text => {
      mentioned = mentioned_bytes(value, phrases)
      scrub(Excerpt.whole(value, :as_free_text), mentioned, secrets, edit namer)
    }
    :coarsen(coarsening) => {
      coarse = coarsening.apply(value) else fail Fault.cannot_coarsen(field)

      // A cut may go through a secret, so all of the field is searched.
      whole = value.trim()
      match coarsening {
        :first(length) if length > max_start_length => {
          excerpt = Excerpt { text: whole, size: coarse.size, search: :as_long_cut(field) }
          scrub(excerpt, mentioned_once_trimmed(value, phrases), secrets, edit namer)
        }
        :first(_) => {
          // A field that's just a replaced value may give its start, so only that is searched.
          text: Str = if secrets.replaced.has(whole) { coarse } else { whole }
          scrub(Excerpt { text, size: coarse.size, search: :as_kept }, [], secrets, edit namer)
        }
        :band(_) => scrubbing.scrub_whole(coarse, secrets, edit namer)
      }
    }
  }
}

// A field is trimmed before it's cut, but its mentions are found in all of it.
fn mentioned_once_trimmed(value: Str, phrases: [Phrase]) -> List<Bool> {
  mentioned_bytes(value, phrases).last_items(value.trim_start().size)
}
