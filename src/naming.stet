// Says which stand-ins one record may have, and makes them. They're made from the policy's names, a
// count and random tags, so nothing of a customer's details can be spelled out in one.
import ./customer_names
import ./policy { customer_label, Purpose }
import ./shapes { Kind }
import ./stand_ins { Originals, Tag }
import ./words { Words }

// The label of a numbered stand-in that has no field's label and no kind's.
const other_label = "hidden"

// `tag` is the customer's.
pub data Naming { tag: Tag, request_tag: Tag, purpose: ProofOnly<Purpose>, kinds: List<Kind> }

// Whether this is the label of the id, or of a field that's replaced.
pub spec fn Naming.has_field(self, label: Text) -> Bool {
  label == customer_label
    or @purpose.get(label) is some(:replace | :replace_words | :replace_address)
}

pub spec fn Naming.field_stand_in(self, label: Text) -> [u8] {
  "[".bytes + label.bytes + ":".bytes + @tag.bytes + "]".bytes
}

pub spec fn Naming.numbered_stand_in(self, label: Text, number: Size) -> [u8] {
  "[".bytes
    + label.bytes
    + "-".bytes
    + signed_decimal(number)
    + "-".bytes
    + @request_tag.bytes
    + ":".bytes
    + @tag.bytes
    + "]".bytes
}

pub spec fn Naming.has_numbered(self, text: [u8]) -> Bool {
  any label: Text {
    (label == other_label or @has_field(label) or any kind in @kinds { label == kind.name })
      and any number: Size { text == @numbered_stand_in(label, number) }
  }
}

pub spec fn Naming.has(self, text: [u8]) -> Bool {
  @has_numbered(text) or any label: Text { @has_field(label) and text == @field_stand_in(label) }
}

// **Unlinkable.** Records with different tags have no stand-in in common, since each ends with its
// tag.
pub proof fn stand_in_has_one_tag(one: Naming, other: Naming, text: [u8]) {
  claim if one.has(text) and other.has(text) { one.tag == other.tag }
}

// A numbered stand-in means nothing to a request that has a different `request_tag`. It can't pass
// for a field's stand-in either, since a field's name has no hyphen.
pub proof fn numbered_has_one_request(earlier: Naming, later: Naming, text: [u8]) {
  claim if earlier.has_numbered(text) and later.has(text) {
    earlier.request_tag == later.request_tag
  }
}

// Makes the stand-ins in one customer's record. They all have that customer's tag, even where they
// hide someone else's details, so a record never says anything of another customer.
pub type Namer {
  pub readonly naming: Naming,
  pub readonly originals: Originals = Map(),
  stand_in_of: Map<Text, Text> = Map(),  // By the value of a replaced field.
  // By the original, and any kind that it's labelled as.
  numbered: Map<(Text, Kind?), Text> = Map(),
  label_of_letters: Map<Text, Text> = Map(),
  letters_of_values: Set<Text> = Set(),
}
  claim every stand_in, _ in @originals { @naming.has(stand_in) }
  claim every _, stand_in in @stand_in_of { @naming.has(stand_in) }
  claim every _, stand_in in @numbered { @naming.has(stand_in) }
  claim every _, label in @label_of_letters { @naming.has_field(label) }

pub fn Namer.new(naming: Naming) -> Namer { Namer { naming } }

// Gives a replaced field its stand-in, such as [name:…]. Call this before scrubbing any text.
pub fn Namer.add_field(edit self, label: Text, value: Str) {
  proved require @naming.has_field(label)

  stand_in = stand_ins.stand_in(label, @naming.tag)
  @originals[stand_in] = value

  // The space between two mentions may be hidden, and mustn't show that a value is just a space.
  if not value.trim().is_empty() { _ = @stand_in_of.get_or_insert(value, stand_in) }

  // A blank value would lend its label to anything without letters, and so show that it's blank.
  letters = Words(value).letters
  if letters.is_empty() { return }
  _ = @label_of_letters.get_or_insert(letters, label)
  @letters_of_values.add(letters)
}

// Lends a field's label to each word of its value. That's only for words that are looked for, or
// the label would show that the value has a word that was hidden for some other reason.
pub fn Namer.add_words_of(edit self, label: Text, value: Str) {
  proved require @naming.has_field(label)

  for part in customer_names.parts_of(value) { _ = @label_of_letters.get_or_insert(part, label) }
}

// What isn't exactly a field's value gets a numbered stand-in, so that it's restored as it was
// written. That's [name-4-…] for another spelling of the name, or else [phone-4-…] if it has a
// phone number's `shape`, or else [name-4-…] for a part of the name, and otherwise [hidden-4-…].
pub fn Namer.stand_in_for(edit self, original: Str, shape: Kind? = none) -> Text {
  proved require if shape is some(kind) { @naming.kinds.has(kind) }
  claim @naming.has(result)

  if @stand_in_of.get(original) is some(known) { return known }
  kind = if shape is none or @letters_of_values.has(Words(original).letters) { none } else { shape }
  key = (copy original, kind)
  if @numbered.get(key) is some(known) { return known }

  label: Str = kind?.name else @label_of_letters.get(Words(original).letters) else other_label
  stand_in = stand_ins.numbered(label, @originals.size, @naming.request_tag, @naming.tag)
  prove stand_in.bytes == @naming.numbered_stand_in(label, @originals.size)
  @originals[stand_in] = original
  @numbered[key] = stand_in
  stand_in
}
