// Takes a request's secrets out of a text, and puts one customer's stand-ins in their place.
import unicode
import ./links
import ./naming { Naming, other_label }
import ./pieces { Piece }
import ./readings
import ./shapes { Detail, Kind }
import ./stand_ins { Originals }
import ./words { JoinedNames, Reach, ShortNames, Sought, Words }

// Values and kinds of detail to look for in a text, however they're written there.
pub type Spellings {
  sought: Map<Sought, Text?> = Map(),  // Each has the field that isn't searched for it, if any.
  short_names: ShortNames = ShortNames(),
  joined_names: JoinedNames = JoinedNames(),
  address_stretches: Set<Text> = Set(),
  plain_values: List<Text> = [],  // These are looked for in the plain reading of a text.
  pub kinds: List<Kind> = [],
}

pub fn Spellings.new() -> Spellings { Spellings {} }

fn Spellings.add(edit self, value: Str, reach: Reach) { @sought[Sought(value, reach)] = none }

// A replaced value's exact bytes are hidden, and those may go past its words, as in "ʻIolani" or
// "José Jr.". Then they have to be found with any apostrophes, and composed or decomposed.
pub fn Spellings.add_replaced(edit self, value: Str) {
  @add(value, :inside_words)
  if words.has_word_at_each_end(value) { return }

  // These only differ if decomposing the whole value puts its accents in another order.
  forms = [unicode.nfc(value), unicode.nfd(value)].map(form => readings.plain(form).text)
  for plain in Set.of(forms) {
    if plain.has('\'') or not plain.is_ascii() { @plain_values.push(plain) }
  }
}

// Adds a value that `field` isn't searched for, unless it's also added for some other reason.
pub fn Spellings.add_outside(edit self, field: Text, value: Str) {
  edit exempt = @sought.get_or_insert(Sought(value, :whole_words), field)
  if exempt != field { exempt = none }
}

// `values` are one record's, which may have a given name and a surname in different fields.
pub fn Spellings.add_words_of(edit self, values: [Text]) {
  for value in values {
    for word in words.parts_of_name(value) { @add(word, :whole_words) }
    @short_names.add(value)
  }

  @joined_names.add(values.join(" "))
}

pub fn Spellings.add_parts_of_address(edit self, address: Str) {
  for pair in words.pairs_of_address(address) { @add(pair, :whole_words) }
  @address_stretches.extend(words.stretches_of_address(address))
}

// Searches the text as it's written, and again as a link is read. The second search takes in the
// exact `values` too, since `scrub` only looks for those as they're written.
fn Spellings.find_in(self, field: Str, text: Str, values: [Text]) -> List<pieces.Span> {
  spans = @find_as_written(field, text)
  link = links.unescape(text) else return spans
  spans + link.find(values, @find_as_written(field, link.text))
}

// A tag that's already in a text may be another firm's, so it's found too.
fn Spellings.find_as_written(self, field: Str, text: Str) -> List<pieces.Span> {
  words = Words(text)
  var spans =
    words.find_words(stand_ins.may_hold_tag) + words.find_pairs(stand_ins.may_hold_broken_tag)
  for value, exempt in @sought {
    if words.may_have(value) and exempt != field { spans.append(words.find(value)) }
  }

  if not @plain_values.is_empty() { spans.append(readings.plain(text).find(@plain_values)) }
  spans
    + words.find_lengthened(@short_names)
    + words.find_joined(@joined_names)
    + words.find_stretches(@address_stretches)
}

// Returns what's found in the first `size` bytes, and what starts there and runs on past them.
fn Spellings.find_before(
  self,
  field: Str,
  text: Str,
  size: Size,
  values: [Text],
) -> List<pieces.Span> {
  var spans = @find_in(field, text[..size], values)
  if size < text.size {
    spans.append(@find_in(field, text, values).filter(span => span.start < size))
  }

  spans
}

// Returns whether each of the first `size` bytes is mentioned, and is outside all that's found.
fn Spellings.spared(
  self,
  field: Str,
  text: Str,
  size: Size,
  values: [Text],
  mentioned: [Bool],
) -> List<Bool> {
  claim result.size <= size
  claim every index, is_spared in result {
    if is_spared { mentioned.get(index) == true }
  }

  var spared = copy mentioned.first_items(size)
  if not spared.has(true) { return [] }
  for span in @find_before(field, text, size, values) {
    for index in span.start..min(span.end, size) { spared[index] = false }
  }

  spared
}

// Searches the text as it's written, and again as a link is read.
fn details_in(text: Str, kinds: [Kind]) -> List<Detail> {
  claim every detail in result { kinds.has(detail.kind) }

  if kinds.is_empty() { return [] }

  details = shapes.find(text, kinds)
  link = links.unescape(text) else return details
  details + shapes.find(link.text, kinds)
    .map(detail => Detail { ..detail, span: link.as_written(detail.span.start, detail.span.end) })
}

// Whether byte `index` of the text is outside every detail that the search finds.
spec fn is_outside_details(text: Str, index: Int, kinds: [Kind]) -> Bool {
  if details_in(text, kinds) returns details {
    every detail in details { not detail.span.start <= index < detail.span.end }
  }
}

// Returns the details in the first `size` bytes, and those that start there and run on past them.
fn details_before(text: Str, size: Size, kinds: [Kind]) -> List<Detail> {
  claim every detail in result { kinds.has(detail.kind) }
  claim every index in 0..size {
    is_outside_details(text, index, kinds)
      or any detail in result { detail.span.start <= index < detail.span.end }
  }

  var details = details_in(text[..size], kinds)
  if size < text.size {
    details.append(details_in(text, kinds).filter(detail => detail.span.start < size))
  }

  details
}

// For each kind that's found and each byte, the furthest end of a detail that starts by that byte.
type DetailEnds = Map<Kind, List<Size>>

fn ends_of(details: [Detail], size: Size) -> DetailEnds {
  claim every kind, _ in result {
    any detail in details { detail.kind == kind }
  }

  var by_kind = DetailEnds()
  for Detail { kind, span } in details {
    edit ends = by_kind.get_or_insert_by(kind, () => List.filled(size, Size(0)))
    ends[span.start] = max(ends[span.start], span.end)
  }

  for _, edit ends in by_kind {
    for at in 1..size { ends[at] = max(ends[at - 1], ends[at]) }
  }

  by_kind
}

// Returns the first kind that has a detail that covers a hidden piece. The detail may start before
// the piece, if a mention is left readable in it.
fn kind_covering(piece: Piece, detail_ends: DetailEnds) -> Kind? {
  Kind.all.first_where(
    kind => detail_ends.get(kind) is some(ends) and ends[piece.start] >= piece.end
  )
}

// Makes the stand-ins in one customer's record. They all have that customer's tag, even where they
// hide someone else's details, so a record never says anything of another customer.
pub type Namer {
  pub readonly naming: Naming,
  pub readonly originals: Originals = Map(),
  stand_in_of: Map<Text, Text> = Map(),  // By the value of a replaced field.
  // By the original, and any kind that it's labelled as.
  numbered: Map<(Text, Kind?), Text> = Map(),
  label_of_letters: Map<Text, Text> = Map(),
  letters_of_values: Set<Text> = Set(),
}
  claim every stand_in, _ in @originals { @naming.has(stand_in) }
  claim every _, stand_in in @stand_in_of { @naming.has(stand_in) }
  claim every _, stand_in in @numbered { @naming.has(stand_in) }
  claim every _, label in @label_of_letters { @naming.has_field(label) }

pub fn Namer.new(naming: Naming) -> Namer { Namer { naming } }

// Gives a replaced field its stand-in, such as [name:…]. Call this before scrubbing any text.
pub fn Namer.add_field(edit self, label: Text, value: Str) {
  proved require @naming.has_field(label)

  stand_in = stand_ins.stand_in(label, @naming.tag)
  @originals[stand_in] = value

  // The space between two mentions may be hidden, and mustn't show that a value is just a space.
  if not value.trim().is_empty() { _ = @stand_in_of.get_or_insert(value, stand_in) }

  // A blank value would lend its label to anything without letters, and so show that it's blank.
  letters = Words(value).letters
  if letters.is_empty() { return }
  _ = @label_of_letters.get_or_insert(letters, label)
  @letters_of_values.add(letters)
}

// Lends a field's label to each word of its value. That's only for words that are looked for, or
// the label would show that the value has a word that was hidden for some other reason.
pub fn Namer.add_words_of(edit self, label: Text, value: Str) {
  proved require @naming.has_field(label)

  for part in words.parts_of_name(value) { _ = @label_of_letters.get_or_insert(part, label) }
}

// What isn't exactly a field's value gets a numbered stand-in, so that it's restored as it was
// written. That's [name-4-…] for another spelling of the name, or else [phone-4-…] if it has a
// phone number's `shape`, or else [name-4-…] for a part of the name, and otherwise [hidden-4-…].
fn Namer.stand_in_for(edit self, original: Str, shape: Kind? = none) -> Text {
  proved require if shape is some(kind) { @naming.kinds.has(kind) }
  claim @naming.has(result)

  if @stand_in_of.get(original) is some(known) { return known }
  kind = if shape is none or @letters_of_values.has(Words(original).letters) { none } else { shape }
  key = (copy original, kind)
  if @numbered.get(key) is some(known) { return known }

  label: Str = kind?.name else @label_of_letters.get(Words(original).letters) else other_label
  stand_in = stand_ins.numbered(label, @originals.size, @naming.request_tag, @naming.tag)
  prove stand_in.bytes == @naming.numbered_stand_in(label, @originals.size)
  @originals[stand_in] = original
  @numbered[key] = stand_in
  stand_in
}

// Whether `shown` is the first `size` bytes of `text` with stand-ins in place of some pieces, and
// no other piece has a byte of an occurrence of the values, even one that runs on past `size`. Nor
// has it a byte of a detail that's found of one of the kinds, unless that byte is `mentioned`.
pub spec fn is_scrubbed(
  shown: [u8],
  text: Str,
  size: Size,
  values: [Text],
  kinds: [Kind],
  mentioned: [Bool],
  naming: Naming,
) -> Bool {
  opaque
  any cut: List<Piece> {
    any parts: List<Text> {
      pieces.tiles(cut, size)
        and parts.size == cut.size
        and shown == parts.join("").bytes
        and every i, piece in cut {
          shows(parts[i], piece, text, values, kinds, mentioned, naming)
        }
    }
  }
}

spec fn shows(
  part: [u8],
  piece: Piece,
  text: Str,
  values: [Text],
  kinds: [Kind],
  mentioned: [Bool],
  naming: Naming,
) -> Bool {
  if piece.is_hidden { return naming.has(part) }
  piece.start <= piece.end <= text.size
    and part == text.bytes[piece.start..piece.end]
    and every index in piece.start..piece.end {
      not pieces.is_part_of_any(text, index, values)
        and (mentioned.get(index) == true or is_outside_details(text, index, kinds))
    }
}

// Whether none of the text's first `size` bytes is part of a value, and the searches for other
// spellings and for shapes find nothing there.
pub spec fn is_clean(
  field: Str,
  text: Str,
  size: Size,
  values: [Text],
  spellings: Spellings,
) -> Bool {
  (every index in 0..size { not pieces.is_part_of_any(text, index, values) })
    and spellings.count_before(field, text, size, values) == 0
}

// This is optional so that a claim can use it without knowing that the search returns.
fn Spellings.count_before(self, field: Str, text: Str, size: Size, values: [Text]) -> Size? {
  @find_before(field, text, size, values).size + details_before(text, size, @kinds).size
}

// Returns the first `size` bytes of a field's text. It hides each of `values` wherever its exact
// bytes are, and whatever `spellings` finds. Of that, a byte that's `mentioned` is only hidden if
// `in_mention` finds it too. The searches see the mentions, so they find no less around them.
pub fn scrub(
  field: Str,
  text: Str,
  size: Size,
  values: [Text],
  spellings: Spellings,
  mentioned: [Bool],
  in_mention: Spellings,
  edit namer: Namer,
) -> Text {
  require size <= text.size, text.is_boundary(size)
  proved require every kind in spellings.kinds { namer.naming.kinds.has(kind) }
  claim is_scrubbed(result, text, size, values, spellings.kinds, mentioned, namer.naming)
  claim if is_clean(field, text, size, values, spellings) { result.bytes == text.bytes[..size] }
  claim identical(namer.naming, old namer.naming)

  details = details_before(text, size, spellings.kinds)
  found = spellings.find_before(field, text, size, values) + details.map(detail => detail.span)
  cut = pieces.split(
    text,
    size,
    values,
    found,
    in_mention.spared(field, text, size, values, mentioned),
  )
  detail_ends = ends_of(details, size)
  var parts = List<Text>()
  for done, piece in cut {
    invariant parts.size == done
    invariant every i in 0..done {
      shows(parts[i], cut[i], text, values, spellings.kinds, mentioned, namer.naming)
    }

    invariant if is_clean(field, text, size, values, spellings) {
      parts.join("").bytes == text.bytes[..if done == 0 { 0 } else { cut[done - 1].end }]
    }

    prove if is_clean(field, text, size, values, spellings) {
      not pieces.is_part_of_any(text, piece.start, values)
    }

    part = text[piece.start..piece.end]
    parts.push(
      if piece.is_hidden {
        namer.stand_in_for(part, kind_covering(piece, detail_ends))
      } else {
        part
      }
    )
  }

  parts.join("")
}

// Whether `shown` is one stand-in, or else is the text, which has none of the values in it.
pub spec fn is_whole_or_hidden(shown: [u8], text: [u8], values: [Text], naming: Naming) -> Bool {
  naming.has(shown)
    or (shown == text and every value in values { value.is_empty() or not text.contains(value) })
}

// Hides all of the text if `scrub` would hide any of it. That suits a text whose parts can be
// worked out from each other, as "[…]..39" would give away a 30.
pub fn scrub_whole(
  field: Str,
  text: Str,
  values: [Text],
  spellings: Spellings,
  edit namer: Namer,
) -> Text {
  claim is_whole_or_hidden(result, text, values, namer.naming)
  claim if is_clean(field, text, text.size, values, spellings) { result == text }
  claim identical(namer.naming, old namer.naming)

  if has_secret(field, text, values, spellings) { namer.stand_in_for(text) } else { text }
}

fn has_secret(field: Str, text: Str, values: [Text], spellings: Spellings) -> Bool {
  values.any(value => not value.is_empty() and text.contains(value))
    or not spellings.find_before(field, text, text.size, values).is_empty()
}
