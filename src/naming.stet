// Which stand-ins one record may have. They're made from the policy's names, a count and random
// tags, so nothing of a customer's details can be spelled out in one.
import ./policy { customer_label, Purpose }
import ./shapes { Kind }
import ./stand_ins { Tag }

// The label of a numbered stand-in that has no field's label and no kind's.
pub const other_label = "hidden"

// `tag` is the customer's.
pub data Naming { tag: Tag, request_tag: Tag, purpose: ProofOnly<Purpose>, kinds: List<Kind> }

// Whether this is the label of the id, or of a field that's replaced.
pub spec fn Naming.has_field(self, label: Text) -> Bool {
  label == customer_label
    or @purpose.get(label) is some(:replace | :replace_words | :replace_address)
}

pub spec fn Naming.field_stand_in(self, label: Text) -> [u8] {
  "[".bytes + label.bytes + ":".bytes + @tag.bytes + "]".bytes
}

pub spec fn Naming.numbered_stand_in(self, label: Text, number: Size) -> [u8] {
  "[".bytes
    + label.bytes
    + "-".bytes
    + signed_decimal(number)
    + "-".bytes
    + @request_tag.bytes
    + ":".bytes
    + @tag.bytes
    + "]".bytes
}

pub spec fn Naming.has_numbered(self, text: [u8]) -> Bool {
  any label: Text {
    (label == other_label or @has_field(label) or any kind in @kinds { label == kind.name })
      and any number: Size { text == @numbered_stand_in(label, number) }
  }
}

pub spec fn Naming.has(self, text: [u8]) -> Bool {
  @has_numbered(text) or any label: Text { @has_field(label) and text == @field_stand_in(label) }
}

// **Unlinkable.** Records with different tags have no stand-in in common, since each ends with its
// tag.
pub proof fn stand_in_has_one_tag(one: Naming, other: Naming, text: [u8]) {
  claim if one.has(text) and other.has(text) { one.tag == other.tag }
}

// A numbered stand-in means nothing to a request that has a different `request_tag`. It can't pass
// for a field's stand-in either, since a field's name has no hyphen.
pub proof fn numbered_has_one_request(earlier: Naming, later: Naming, text: [u8]) {
  claim if earlier.has_numbered(text) and later.has(text) {
    earlier.request_tag == later.request_tag
  }
}
