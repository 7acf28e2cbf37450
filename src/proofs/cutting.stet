// Proves how much of a replaced value can be read in a field that's cut. Nothing calls this code.
part of masking

// Whether what's shown of `value` has no byte of a replaced value, or else the field is just such a
// value, and at most its first four characters are used.
spec fn is_safely_cut(
  shown: Text,
  value: Str,
  start: Text,
  values: [Text],
  mentioned: [Bool],
  naming: Naming,
) -> Bool {
  is_scrubbed(shown, value, start.size, values, naming.kinds, mentioned, naming)
    or is_scrubbed(shown, value, start.size, values, [], [], naming)
    or (values.has(value)
      and utf8_chars(start).size <= 4
      and is_scrubbed(shown, start, start.size, values, [], [], naming))
}

pub proof fn a_cut_shows_four_characters_at_most(
  records: [Record],
  tags: [Tag],
  request_tag: Tag,
  purpose: Purpose,
  kinds: [Kind],
  phrases: [Phrase],
  i: Size,
  field: Text,
) {
  require tags.size == records.size, i < records.size

  claim if mask(records, tags, request_tag, purpose, kinds, phrases) returns masked
      and secrets_of(records, purpose, kinds) returns secrets
      and purpose.get(field) is some(:coarsen(coarsening))
      and coarsening is :first(_)
      and records[i].fields.get(field) is some(value)
      and coarsening.apply(value) is some(start)
      and mentioned_once_trimmed(value, phrases) returns mentioned
      and masked.records[i].fields.get(field) is some(shown) {
    naming = naming_of(tags[i], request_tag, purpose, kinds)
    is_safely_cut(shown, value.trim(), start, secrets.replaced, mentioned, naming)
  }
}
