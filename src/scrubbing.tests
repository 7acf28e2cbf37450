import unicode
import ./stand_ins

const tag = "bbbbbbbbbbbbbbbb"
const request_tag = "rrrrrrrrrrrrrrrr"

// Scrubs Ann Lee's name from a text, checks that it can be restored, and leaves out the tags.
fn scrubbed(text: Str) -> Text {
  naming = Naming {
    tag,
    request_tag,
    purpose: proof_only(Map.of_pairs([("name", :replace_words)])),
    kinds: [],
  }

  var secrets = Secrets([]), namer = Namer(naming)
  secrets.add_replaced("Ann J Lee")
  secrets.add_parts_of_name(["Ann J Lee"])
  namer.add_field("name", "Ann J Lee")
  namer.add_words_of("name", "Ann J Lee")

  seen = scrub(Excerpt.whole(text, :as_free_text), [], secrets, edit namer)
  expect stand_ins.restore(seen, namer.originals, text.size) == text
  seen.replace("-{request_tag}:", ":").replace(":{tag}", "")
}

test "the value gets its field's stand-in, and each other spelling gets its own" {
  expect scrubbed("I'm Ann J Lee.") == "I'm [name]."
  expect scrubbed("ANN J. LEE, or Ann, or Ann") == "[name-1], or [name-2], or [name-2]"
  expect scrubbed("see @annjleefan") == "see @[hidden-1]"
}

test "an initial is left, and so is a longer word that has a short word of the name in it" {
  expect scrubbed("J planned it") == "J planned it"
}

test "a stand-in that's already in the text is hidden, whoever it was made for" {
  expect scrubbed("re [name:cccccccccccccccc]") == "re [name:[hidden-1]]"
  expect scrubbed("re CCCCCCCCCCCCCCCC") == "re [hidden-1]"
  expect scrubbed("re [name:{tag}]") == "re [name:[hidden-1]]"
}

const pasted = "kxtrbwmqzdhpvcns"

type BreakScrap = Int where 0 <= it < 9
type Break = List<BreakScrap> where not it.is_empty()
const break_scraps = ["\n", "\r\n", "=", "> ", " ", "-", "\u{200b}", "%0D%0A", "™"]

test "both parts of a tag are hidden, wherever it's broken and by whatever" (picks: Break) {
  gap = picks.map(pick => break_scraps[pick]).join("")
  (before, after) = each(("", ""), ("a", "e"), ("x", ""), ("", "x"))
  for at in 1..pasted.size {
    text = "a {before}{pasted[..at]}{gap}{pasted[at..].upper_ascii()}{after} a"
    shown = scrubbed(text)
    expect shown.starts_with("a [hidden-1]") and shown.ends_with("] a")
  }
}

// U+0345 is an accent that's a letter in capitals.
test "any character but a letter or a digit can be the break in a tag" {
  secrets = Secrets([])
  for code in 0..0x2_0000 {
    char = Char.of(u32(code)) else continue
    if unicode.is_letter(char) or unicode.is_digit(char) or code == 0x345 { continue }
    text = "{pasted[..8]}{char}{pasted[8..]}"
    spans = secrets.find(Excerpt.whole(text, :as_free_text)).spans
    expect (code, spans.any(span => span.start == 0 and span.end >= 8)) == (code, true)
    expect spans.any(span => span.start <= text.size - 8 and span.end == text.size)
  }
}

test "the words around a whole tag are left, and so are two that are too short to be one" {
  expect scrubbed("as [customer:{pasted}] said") == "as [customer:[hidden-1]] said"
  for text in ["strengths schwa", "{pasted[..8]} {pasted[9..]}", "{pasted[..8]} 1 {pasted[8..]}"] {
    expect scrubbed(text) == text
  }
}
