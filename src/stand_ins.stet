// What a stand-in looks like, and how it's turned back into what it stood for.
//
// A stand-in is a label and a tag, as in [email:kxtrbwmqzdhpvcns]. The tag is random, and is the
// same in all of one customer's stand-ins at one service. A numbered stand-in has its request's
// tag too, as in [hidden-3-wzpfdmkcgtrsbvhn:kxtrbwmqzdhpvcns].
part proofs/restoring

import clock { random_id }
import ./record { Fields }

// With no vowels or digits, a tag doesn't spell a name or a number by chance.
const tag_letters = "bcdfghjklmnpqrstvwxz"
const tag_bytes = ascii_set(tag_letters)
const tag_size = 16

// An answer can repeat a short stand-in for a long value, so its restored size needs a limit.
pub const max_restored_size = 4 << 20

pub type Tag = Text where it.size == tag_size and it.bytes.all(byte => tag_bytes.has(byte))

pub fn random_tag() -> Tag {
  var tag = ""
  for _ in 0..tag_size {
    tag.push_char(Char(tag_letters[random_id(tag_letters.size)]))
  }

  tag
}

// Whether a word could be a tag, or could have one in it.
pub fn may_hold_tag(word: Str) -> Bool {
  word.bytes.split_where(byte => not tag_bytes.has(byte)).any(run => run.size >= tag_size)
}

// Whether a tag could be broken across the end of one word and the start of the next. If either has
// a whole tag's letters there, the other only counts if it has nothing else, or a pasted stand-in
// would take the words around it.
pub fn may_hold_broken_tag(first: Str, second: Str) -> Bool {
  before = first.size - 1 - (first.bytes.find_last_where(byte => not tag_bytes.has(byte)) else -1)
  after = second.bytes.skip(0, tag_bytes)
  before > 0
    and after > 0
    and before + after >= tag_size
    and (before < tag_size or after == second.size)
    and (after < tag_size or before == first.size)
}

// Whether a text has a stand-in, or the end of one, for any tag but `own`.
pub fn has_other_tag(text: Str, own: Tag) -> Bool {
  text.bytes.split(']').any(part => {
    part.size > tag_size
      and part.last_items(tag_size + 1).strip_prefix(":") is some(tag)
      and tag != own.bytes
      and tag.all(byte => tag_bytes.has(byte))
  })
}

// Its only brackets are at its ends, so two stand-ins can't overlap in a text.
pub type StandIn = Text where is_bracketed(it)

fn is_bracketed(text: [u8]) -> Bool {
  text.size >= 2
    and text[0] == '['
    and text[text.size - 1] == ']'
    and every i in 1..text.size - 1 { text[i] != '[' and text[i] != ']' }
}

pub fn stand_in(label: Str, tag: Tag) -> StandIn { "[{label}:{tag}]" }

// The numbers start again in each request, so without `request_tag` an answer that quoted an
// earlier request's stand-in would get one of this request's values. It's a whole Tag so that
// `may_hold_tag` finds it, or it could link two firms' records by being pasted into a request.
pub fn numbered(label: Str, number: Size, request_tag: Tag, tag: Tag) -> StandIn {
  stand_in("{label}-{number}-{request_tag}", tag)
}

// What each of one request's stand-ins stands for. It stays with the connection that sent the
// request, and is never shared or saved.
pub type Originals = Map<StandIn, Text>

pub data TooLarge {}
pub data RepeatedField {}

// What restoring means. Each stand-in of the request's own gives way to its original, and every
// other byte is copied.
pub spec fn restoration(text: [u8], originals: Originals) -> [u8] {
  decreases text.size

  if text.is_empty() { return [] }
  if originals.entry_list().first_where(own => text.starts_with(own.key)) is some(own) {
    own.value.bytes + restoration(text[own.key.size..], originals)
  } else {
    [text[0]] + restoration(text[1..], originals)
  }
}

spec fn is_restoration_of(
  restored: [MapEntry<Text, Text>],
  fields: [MapEntry<Text, Text>],
  originals: Originals,
) -> Bool {
  restored.size == fields.size and every i, field in restored {
    field.key.bytes == restoration(fields[i].key, originals)
      and field.value.bytes == restoration(fields[i].value, originals)
  }
}

spec fn restored_size(fields: [MapEntry<Text, Text>], originals: Originals) -> Int {
  fields.sum(
    field => restoration(field.key, originals).size + restoration(field.value, originals).size
  )
}

spec fn repeats_a_name(fields: [MapEntry<Text, Text>], originals: Originals) -> Bool {
  any j in 0..fields.size {
    any i in 0..j {
      restoration(fields[i].key, originals) == restoration(fields[j].key, originals)
    }
  }
}

pub fn restore_fields(answer: Fields, originals: Originals) -> Fields
    fails TooLarge | RepeatedField {
  // The client gets all of the answer's fields and no others, with each name and value restored.
  claim if succeeds {
    is_restoration_of(result.entry_list(), answer.entry_list(), originals)
  }

  claim if restored_size(answer.entry_list(), originals) > max_restored_size {
    fails TooLarge
  } else if repeats_a_name(answer.entry_list(), originals) {
    fails RepeatedField
  } else {
    succeeds
  }

  var restored = Fields(), room = max_restored_size
  fields = answer.entry_list()
  for done, field in fields {
    invariant room >= 0 and room == max_restored_size - restored_size(fields[..done], originals)
    invariant restored.size <= done
    invariant (restored.size < done) == repeats_a_name(fields[..done], originals)
    invariant restored.size < done
      or is_restoration_of(restored.entry_list(), fields[..done], originals)
    invariant every known: Text {
      restored.has(known)
        == any i in 0..done { known.bytes == restoration(fields[i].key, originals) }
    }

    name = restore(field.key, originals, room)
    room -= name.size
    value = restore(field.value, originals, room)
    room -= value.size
    restored[name] = value
  }

  // This comes last, since an answer that's also too large is refused for its size.
  if restored.size < answer.size { fail RepeatedField {} }
  restored
}

// This makes one pass, so an original that looks like a stand-in isn't restored in its turn.
pub fn restore(text: Str, originals: Originals, max_size: Int) -> Text fails TooLarge {
  // **Only its own, and all of them,** however they're mixed with others.
  claim if succeeds { result.bytes == restoration(text, originals) }
  claim if fails { restoration(text, originals).size > max_size }
  claim if succeeds and max_size >= 0 { result.size <= max_size }

  // An answer that has none of this request's stand-ins gains nothing, whatever others it has.
  claim if succeeds and (every known, _ in originals { not text.contains(known) }) {
    result == text
  } by {
    leaves_others(text, originals)
  }

  var restored = "", start = 0
  while start < text.size {
    invariant restored.bytes + restoration(text.bytes[start..], originals)
      == restoration(text, originals)

    end = start + 1 + text.bytes[start + 1..].find_or_end('[')
    restored.add(restore_start(text[start..end], originals))
    proof restores_in_parts(text.bytes[start..], end - start, originals)
    if restored.size > max_size { fail TooLarge {} }
    start = end
  }

  restored
}

// Restores the stand-in that `part` begins with, if it's one of this request's.
fn restore_start(part: Str, originals: Originals) -> Text {
  // Any change puts one of this request's originals in place of its stand-in.
  claim result == part or any known, original in originals {
    part.starts_with(known) and result.bytes == original.bytes + part.bytes[known.size..]
  }

  claim if part.size > 0 and not part.bytes[1..].has('[') {
    result.bytes == restoration(part, originals)
  } by {
    prove every at in 1..=part.size {
      if not part.bytes[at..].has('[') {
        restoration(part.bytes[at..], originals) == part.bytes[at..]
      }
    } by {
      needs_a_bracket(part.bytes[at..], originals)
    }
  }

  end = 1 + (part.find(']') else return part)
  original = originals.get(part[..end]) else return part
  original + part[end..]
}
