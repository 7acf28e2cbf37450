// Proves that what a worker is sent doesn't depend on the values that are hidden from it. Nothing
// calls this code.
part of masking

// Whether two records differ at most in values that are replaced, removed or ignored, and in the
// detail that coarsening drops.
spec fn look_alike(one: Record, other: Record, purpose: Purpose) -> Bool {
  one.customer == other.customer and every field: Text {
    (first, second) = (one.fields.get(field), other.fields.get(field))
    match purpose.get(field) else :remove {
      :remove | :ignore => true
      :replace | :replace_words | :replace_address => (first is none) == (second is none)
      :keep | :free_text => first == second
      :coarsen(coarsening) => match (first, second) {
        (some(a), some(b)) => coarsening.apply(a) == coarsening.apply(b)
        else => first == second
      }
    }
  }
}

// Whether no secret is found in any text that the purpose passes on.
spec fn nothing_recurs(records: [Record], secrets: Secrets, purpose: Purpose) -> Bool {
  every record in records { is_clean(record, secrets, purpose) }
}

spec fn is_clean(record: Record, secrets: Secrets, purpose: Purpose) -> Bool {
  every field: Text {
    if allowed_text(record, field, purpose) is some(text)
        and record.fields.get(field) is some(value) {
      has_no_secret(field, text, value, purpose.get(field), secrets)
    }
  }
}

// This compares the order of the fields too, which `==` wouldn't.
spec fn read_the_same(one: MaskedRecord, other: MaskedRecord) -> Bool {
  one.customer == other.customer and one.fields.entry_list() == other.fields.entry_list()
}

pub proof fn hidden_values_make_no_difference(
  one: [Record],
  other: [Record],
  tags: [Tag],
  request_tag: Tag,
  purpose: Purpose,
  kinds: [Kind],
  phrases: [Phrase],
) {
  require one.size == tags.size and other.size == tags.size
  require every i, record in one { look_alike(record, other[i], purpose) }

  // If one request is accepted, the other isn't refused.
  claim if mask(one, tags, request_tag, purpose, kinds, phrases) returns _ {
    not is_refused(other, purpose)
  }

  // A worker is sent the same records for both.
  // - That's only if no secret recurs in a text that's passed on. If one does, the worker sees a
  //   stand-in there, and it's only tested that the stand-in is the same for any value.
  claim if mask(one, tags, request_tag, purpose, kinds, phrases) returns first
      and mask(other, tags, request_tag, purpose, kinds, phrases) returns second
      and secrets_of(one, purpose, kinds) returns secrets
      and secrets_of(other, purpose, kinds) returns other_secrets
      and nothing_recurs(one, secrets, purpose)
      and nothing_recurs(other, other_secrets, purpose) {
    every i in 0..tags.size { read_the_same(first.records[i], second.records[i]) }
  }

  if mask(one, tags, request_tag, purpose, kinds, phrases) returns first
      and secrets_of(one, purpose, kinds) returns secrets {
    prove not has_repeats(other)
    prove every i in 0..tags.size { not is_unfit(other[i], purpose) } by {
      stays_fit(
        one[i],
        other[i],
        first.records[i],
        secrets.replaced,
        phrases,
        naming_of(tags[i], request_tag, purpose, kinds),
      )
    }

    if mask(other, tags, request_tag, purpose, kinds, phrases) returns second
        and secrets_of(other, purpose, kinds) returns other_secrets
        and nothing_recurs(one, secrets, purpose)
        and nothing_recurs(other, other_secrets, purpose) {
      prove every i in 0..tags.size { read_the_same(first.records[i], second.records[i]) } by {
        masked_alike(
          one[i],
          other[i],
          first.records[i],
          second.records[i],
          secrets,
          other_secrets,
          phrases,
          naming_of(tags[i], request_tag, purpose, kinds),
        )
      }
    }
  }
}

proof fn stays_fit(
  one: Record,
  other: Record,
  masked: MaskedRecord,
  values: [Text],
  phrases: [Phrase],
  naming: Naming,
) {
  require look_alike(one, other, naming.purpose), not is_unfit(one, naming.purpose)
  require is_masking_of(masked, one, values, phrases, naming)
  claim not is_unfit(other, naming.purpose)
}

proof fn masked_alike(
  one: Record,
  other: Record,
  first: MaskedRecord,
  second: MaskedRecord,
  secrets: Secrets,
  other_secrets: Secrets,
  phrases: [Phrase],
  naming: Naming,
) {
  spec purpose = naming.purpose

  require look_alike(one, other, purpose)
  require is_masking_of(first, one, secrets.replaced, phrases, naming),
    passes_on(first, one, secrets, purpose)
  require is_masking_of(second, other, other_secrets.replaced, phrases, naming),
    passes_on(second, other, other_secrets, purpose)
  require is_clean(one, secrets, purpose), is_clean(other, other_secrets, purpose)

  claim read_the_same(first, second)

  prove every field: Text {
    is_sent(one, field, purpose) == is_sent(other, field, purpose)
  }

  prove first.fields.keys() == second.fields.keys()
  prove every field: Text {
    allowed_text(one, field, purpose) == allowed_text(other, field, purpose)
  }

  prove every field: Text { first.fields.get(field) == second.fields.get(field) }
  prove first.fields.entry_list() == second.fields.entry_list()
}
