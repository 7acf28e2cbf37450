// Which stand-ins one record may have. They're made from the policy's names, a count and random
// tags, so nothing of a customer's details can be spelled out in one.
import ./policy { customer_label, Purpose }
import ./stand_ins { Tag }

// The label of a numbered stand-in that's no part of the record's own replaced values.
pub const other_label = "hidden"

// `tag` is the customer's.
pub data Naming { tag: Tag, request_tag: Tag, purpose: ProofOnly<Purpose> }

// Whether this is the label of the id, or of a field that's replaced.
pub spec fn Naming.has_field(self, label: Text) -> Bool {
  label == customer_label or @purpose.get(label) is some(:replace | :replace_words)
}

pub spec fn Naming.field_stand_in(self, label: Text) -> [u8] {
  "[".bytes + label.bytes + ":".bytes + @tag.bytes + "]".bytes
}

pub spec fn Naming.numbered_stand_in(self, label: Text, number: Size) -> [u8] {
  "[".bytes
    + label.bytes
    + "-".bytes
    + signed_decimal(number)
    + "-".bytes
    + @request_tag.bytes
    + ":".bytes
    + @tag.bytes
    + "]".bytes
}

pub spec fn Naming.has_numbered(self, text: [u8]) -> Bool {
  any label: Text {
    (label == other_label or @has_field(label))
      and any number: Size { text == @numbered_stand_in(label, number) }
  }
}

pub spec fn Naming.has(self, text: [u8]) -> Bool {
  @has_numbered(text) or any label: Text { @has_field(label) and text == @field_stand_in(label) }
}

// **Unlinkable.** Records with different tags have no stand-in in common.
pub proof fn stand_in_has_one_tag(one: Naming, other: Naming, text: [u8]) {
  claim if one.has(text) and other.has(text) { one.tag == other.tag }

  ends_with_tag(one, text)
  ends_with_tag(other, text)
}

// A numbered stand-in is no stand-in of any request with another request's tag.
pub proof fn numbered_has_one_request(earlier: Naming, later: Naming, text: [u8]) {
  claim if earlier.has_numbered(text) and later.has(text) {
    earlier.request_tag == later.request_tag
  }

  has_request_tag(earlier, text)
  has_request_tag(later, text)
  prove every label: Text {
    if later.has_field(label) and text == later.field_stand_in(label) and text.size >= 36 {
      text[text.size - 35] != '-'
    }
  }
}

proof fn ends_with_tag(naming: Naming, text: [u8]) {
  claim if naming.has(text) {
    text.size >= 17 and text[text.size - 17..text.size - 1] == naming.tag.bytes
  }
}

proof fn has_request_tag(naming: Naming, text: [u8]) {
  claim if naming.has_numbered(text) {
    text.size >= 36
      and text[text.size - 35] == '-'
      and text[text.size - 34..text.size - 18] == naming.request_tag.bytes
  }
}
