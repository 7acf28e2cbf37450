// Finds where a text has a request's secrets, however they're written there.
import unicode
import ./addresses
import ./customer_names { Names }
import ./links
import ./pieces { Span }
import ./readings
import ./shapes { Detail, Kind }
import ./stand_ins
import ./words { Reach, Sought, Words }

// Values and kinds of detail to look for in a text, however they're written there.
pub type Spellings {
  sought: Map<Sought, Text?> = Map(),  // Each has the field that isn't searched for it, if any.
  names: Names = Names(),
  address_stretches: Set<Text> = Set(),
  plain_values: List<Text> = [],  // These are looked for in the plain reading of a text.
  pub kinds: List<Kind> = [],
}

pub fn Spellings.new() -> Spellings { Spellings {} }

fn Spellings.add(edit self, value: Str, reach: Reach) { @sought[Sought(value, reach)] = none }

// A replaced value's exact bytes are hidden, and those may go past its words, as in "ʻIolani" or
// "José Jr.". Then they have to be found with any apostrophes, and composed or decomposed.
pub fn Spellings.add_replaced(edit self, value: Str) {
  @add(value, :inside_words)
  if words.has_word_at_each_end(value) { return }

  // These only differ if decomposing the whole value puts its accents in another order.
  forms = [unicode.nfc(value), unicode.nfd(value)].map(form => readings.plain(form).text)
  for plain in Set.of(forms) {
    if plain.has('\'') or not plain.is_ascii() { @plain_values.push(plain) }
  }
}

// Adds a value that `field` isn't searched for, unless it's also added for some other reason.
pub fn Spellings.add_outside(edit self, field: Text, value: Str) {
  edit exempt = @sought.get_or_insert(Sought(value, :whole_words), field)
  if exempt != field { exempt = none }
}

// `values` are one record's, which may have a given name and a surname in different fields.
pub fn Spellings.add_words_of(edit self, values: [Text]) {
  for part in @names.add(values) { @add(part, :whole_words) }
}

pub fn Spellings.add_parts_of_address(edit self, address: Str) {
  for pair in addresses.pairs_of(address) { @add(pair, :whole_words) }
  @address_stretches.extend(addresses.stretches_of(address))
}

// What a search finds. Details are kept apart because they're labelled with their kind.
pub data Finds { spans: List<Span>, details: List<Detail> }

// Returns what's found in the first `size` bytes, and what starts there and runs on past them.
pub fn Spellings.find_before(self, field: Str, text: Str, size: Size, values: [Text]) -> Finds {
  claim every detail in result.details { @kinds.has(detail.kind) }
  claim every index in 0..size {
    is_outside_details(text, index, @kinds) or is_in_any(result.details, index)
  }

  var found = @find_in(field, text[..size], values)
  if size < text.size {
    in_whole = @find_in(field, text, values)
    found.spans.append(in_whole.spans.filter(span => span.start < size))
    found.details.append(in_whole.details.filter(detail => detail.span.start < size))
  }

  found
}

// Searches the text as it's written, and again as a link is read. The second search takes in the
// exact `values` too, since `scrub` only looks for those as they're written.
fn Spellings.find_in(self, field: Str, text: Str, values: [Text]) -> Finds {
  claim every detail in result.details { @kinds.has(detail.kind) }
  claim every index: Int {
    is_outside_details(text, index, @kinds) or is_in_any(result.details, index)
  }

  found = @find_as_written(field, text)
  link = links.unescape(text) else return found
  in_link = @find_as_written(field, link.text)
  Finds {
    spans: found.spans + link.find(values, in_link.spans),
    details: found.details
      + in_link.details.map(detail => Detail { ..detail, span: link.as_written(detail.span) }),
  }
}

fn Spellings.find_as_written(self, field: Str, text: Str) -> Finds {
  Finds { spans: @find_values(field, text), details: shapes.find(text, @kinds) }
}

// A tag that's already in a text may be another firm's, so it's found too.
fn Spellings.find_values(self, field: Str, text: Str) -> List<Span> {
  words = Words(text)
  var spans =
    words.find_words(stand_ins.may_hold_tag) + words.find_pairs(stand_ins.may_hold_broken_tag)
  for value, exempt in @sought {
    if words.may_have(value) and exempt != field { spans.append(words.find(value)) }
  }

  if not @plain_values.is_empty() { spans.append(readings.plain(text).find(@plain_values)) }
  spans
    + @names.find_lengthened(words)
    + @names.find_joined(words)
    + addresses.find_stretches(words, @address_stretches)
}

// Returns whether each of the first `size` bytes is mentioned, and is outside all that's found.
pub fn Spellings.spared(
  self,
  field: Str,
  text: Str,
  size: Size,
  values: [Text],
  mentioned: [Bool],
) -> List<Bool> {
  claim result.size <= size
  claim every index, is_spared in result {
    if is_spared { mentioned.get(index) == true }
  }

  var spared = copy mentioned.first_items(size)
  if not spared.has(true) { return [] }
  for span in @find_before(field, text, size, values).spans {
    for index in span.start..min(span.end, size) { spared[index] = false }
  }

  spared
}

// Whether byte `index` of the text is outside every detail that's found, both as the text is
// written and as a link is read.
pub spec fn is_outside_details(text: Str, index: Int, kinds: [Kind]) -> Bool {
  (if shapes.find(text, kinds) returns details { not is_in_any(details, index) })
    and if links.unescape(text) returns unescaped
        and unescaped is some(link)
        and shapes.find(link.text, kinds) returns details {
          every detail in details {
            if link.as_written(detail.span) returns span { not span.start <= index < span.end }
          }
        }
}

spec fn is_in_any(details: [Detail], index: Int) -> Bool {
  any detail in details { detail.span.start <= index < detail.span.end }
}

// This is optional so that a claim can use it without knowing that the search returns.
pub fn Spellings.count_before(self, field: Str, text: Str, size: Size, values: [Text]) -> Size? {
  found = @find_before(field, text, size, values)
  found.spans.size + found.details.size
}
