// What a stand-in looks like, and how it's turned back into what it stood for.
//
// A stand-in is a label and a tag, as in [email:kxtrbwmqzdhpvcns]. The tag is random, and is the
// same in all of one customer's stand-ins at one service. A numbered stand-in has its request's
// tag too, as in [hidden-3-wzpfdmkcgtrsbvhn:kxtrbwmqzdhpvcns].
import clock { random_id }
import ./record { Fields }

// With no vowels or digits, a tag doesn't spell a name or a number by chance.
const tag_letters = "bcdfghjklmnpqrstvwxz"
const tag_bytes = ascii_set(tag_letters)
const tag_size = 16

// An answer can repeat a short stand-in for a long value, so its restored size needs a limit.
pub const max_restored_size = 4 << 20

pub type Tag = Text where it.size == tag_size and it.bytes.all(byte => tag_bytes.has(byte))

pub fn random_tag() -> Tag {
  var tag = ""
  for _ in 0..tag_size {
    tag.push_char(Char(tag_letters[random_id(tag_letters.size)]))
  }

  tag
}

// Whether a word could be a tag, or could have one in it.
pub fn may_hold_tag(word: Str) -> Bool {
  word.bytes.split_where(byte => not tag_bytes.has(byte)).any(run => run.size >= tag_size)
}

// Whether a text has a stand-in, or the end of one, for any tag but `own`.
pub fn has_other_tag(text: Str, own: Tag) -> Bool {
  text.bytes.split(']').any(part => {
    part.size > tag_size
      and part.last_items(tag_size + 1).strip_prefix(":") is some(tag)
      and tag != own.bytes
      and tag.all(byte => tag_bytes.has(byte))
  })
}

pub fn stand_in(label: Str, tag: Tag) -> Text { "[{label}:{tag}]" }

// The numbers start again in each request, so without `request_tag` an answer that quoted an
// earlier request's stand-in would get one of this request's values. It's a whole Tag so that
// `may_hold_tag` finds it, or it could link two firms' records by being pasted into a request.
pub fn numbered(label: Str, number: Size, request_tag: Tag, tag: Tag) -> Text {
  stand_in("{label}-{number}-{request_tag}", tag)
}

// What each of one request's stand-ins stands for. It stays with the connection that sent the
// request, and is never shared or saved.
pub type Originals = Map<Text, Text>

pub data TooLarge {}

pub fn restore_fields(answer: Fields, originals: Originals) -> Fields fails TooLarge {
  var restored = Fields(), room = max_restored_size
  for name, text in answer {
    value = restore(text, originals, room)
    room -= value.size
    restored[name] = value
  }

  restored
}

// This makes one pass, so an original that looks like a stand-in isn't restored in its turn.
pub fn restore(text: Str, originals: Originals, max_size: Int) -> Text fails TooLarge {
  // An answer that has none of this request's stand-ins gains nothing, whatever others it has.
  claim if succeeds and (every known, _ in originals { not text.contains(known) }) {
    result == text
  }

  var restored = "", start = 0
  while start < text.size {
    end = start + 1 + text.bytes[start + 1..].find_or_end('[')
    restored.add(restore_start(text[start..end], originals))
    if restored.size > max_size { fail TooLarge {} }
    start = end
  }

  restored
}

// Restores the stand-in that `part` begins with, if it's one of this request's.
fn restore_start(part: Str, originals: Originals) -> Text {
  // **Only its own.** Any change puts one of this request's originals in place of its stand-in.
  claim result == part or any known, original in originals {
    part.starts_with(known) and result.bytes == original.bytes + part.bytes[known.size..]
  }

  end = 1 + (part.find(']') else return part)
  original = originals.get(part[..end]) else return part
  original + part[end..]
}
