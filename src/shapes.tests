import random

// Returns the text with what's found in angle brackets.
fn marked(text: Str, kind: Kind) -> Text {
  pieces.split(text, text.size, [], find(text, [kind]).map(detail => detail.span))
    .map(piece => {
      part = text[piece.start..piece.end]
      if piece.is_hidden { "<{part}>" } else { "{part}" }
    })
    .join("")
}

// Checks that just what's in angle brackets is found, in each text without them.
fn expect_finds(kind: Kind, texts: [Str]) {
  for text in texts {
    expect marked(text.replace("<", "").replace(">", ""), kind) == text
  }
}

test "a phone number has 10 to 15 digits, and begins with 0 or follows a plus" {
  expect_finds(:phone, [
    "012345678, <0123456789>, <012345678912345>, 0123456789123456",
    "+123456789, <+1234567891>, + 1234567891, +(12) 34567891, 1234567891",
    "tel<07700900123>x, 107700900123, 1 <07700900123>",
    "<07700 900123 2027> 1",
    "",
  ])
}

test "a phone number takes an opening bracket only if that closes inside it" {
  expect_finds(:phone, [
    "<(0113) 496 0000>, <(+44) 113 496 1111>, <+44 (0)7700 900123>",
    "(<0113 496 0000>), (<0113 (496) 0000>), (<(0113) 496 0000>), <0113) 496 0000>",
  ])
}

test "up to three separators join a number's runs" {
  expect_finds(:phone, [
    "<07700 - 900123>, 07700 -- 900123, <0.7.7.0.0.9.0.0.1.2.3>.",
    "<07700\n900123>, <07700 \r\n 900123>, 07700/900123, 07700,900123, 07700~900123",
  ])
}

test "a card has 13 to 19 digits, and passes the Luhn check" {
  expect_finds(:card, [
    "<4111 1111 1111 1111>, 4111 1111 1111 1112, <3782-822463-10005>",
    "422222222222, <4222222222222>, <4111111111111111110>, 41111111111111111115",
    "<4111 1111 1111 1111> 2027, 41111111111111112027, (<4111) 1111 1111 1111>",
  ])
}

test "a number's digits, spaces, dashes and brackets may be of any script" {
  expect_finds(:phone, [
    "é<٠٧٧٠٠ ٩٠٠١٢٣>é",
    "は<（０３）１２３４－５６７８>です、<＋８１ ３ １２３４ ５６７８>",
    "<07700\u{a0}900123>, <07700\u{2011}900–1−23>",
  ])
  expect_finds(:card, ["<४१११ ११११ ११११ ११११>, ४१११ ११११ ११११ १११२"])
}

test "an IBAN has 15 to 34 letters and digits in any case, and passes the mod 97 check" {
  expect_finds(:iban, [
    "<GB82WEST12345698765432>, <gB82wesT12345698765432>, GB83WEST12345698765432",
    "GB611234567890, <GB3312345678901>",
    "<GB66A1A1A1A1A1A1A1A1A1A1A1A1A1A1A1>, GB56A1A1A1A1A1A1A1A1A1A1A1A1A1A1A12",
    "G15312345678901, <ＮＯ９３ ８６０１ １１１７ ９４７>",
  ])
}

test "an IBAN is solid or spaced in fours, and no letter or digit touches it" {
  expect_finds(:iban, [
    "<GB82 WEST 1234 5698 7654 32>, <GB82\u{a0}WEST  1234\r\n5698 7654 32> 1",
    "pay <BE68 5390 0754 7034> from <BE68 5390 0754 7034> 2027, ✔\u{fe0f}<BE68539007547034>_",
    "GB82 WEST12345698765432, GB82 WES T123 4569 8765 432, GB82-WEST-1234-5698-7654-32",
    "xBE68539007547034, 1BE68539007547034, BE68539007547034x, BE68 5390 0754 70341",
    "éBE68539007547034, e\u{301}BE68539007547034, BE68539007547034é",
  ])
}

test "an email address has a mailbox and two or more parts, and ends with a letter or digit" {
  expect_finds(:email, [
    "'<o'neil.b_c+d-e@mail-2.work.example>'. _.<bob.@work.e2>-- to=<a@1.b>.2027&x",
    "2@4.99, bob@work, bob@work..example, bob@.example, .@work.example, bob@work.-x, @a.b",
    "<a@b.c@d.e>, <a@b.9.c>, <a@-.c-.d>",
  ])
}

test "an email address may be in any script, and a long dash ends it" {
  expect_finds(:email, [
    "<zoë.o’neil@bücher.example>, <zoe\u{308}@work.example>, <иван@почта.рф>",
    "<सीता@डाक.भारत>, <ｂｏｂ＠ｗｏｒｋ．ｊｐ>, mail—<bob@work.example>—today",
  ])
}

// ## A slow model, from README.md's table of kinds. It only reads ASCII.

fn is_digit_at(text: [u8], at: Int) -> Bool { text.get(at) is some(byte) and byte.is_digit() }

// Returns the digits of this stretch of the text, if it's a number.
fn model_number(text: Str, start: Size, end: Size) -> List<u8>? {
  if not is_digit_at(text, start) or is_digit_at(text, start - 1) { return none }
  if not is_digit_at(text, end - 1) or is_digit_at(text, end) { return none }
  for gap in text.bytes[start..end].split_where(byte => byte.is_digit()) {
    if gap.size > 3 or not gap.all(byte => " \n-.()".has(byte)) { return none }
  }

  text.bytes[start..end].filter(byte => byte.is_digit())
}

fn model_phone(text: Str, start: Size, end: Size) -> Bool {
  if text[start] == '(' {
    starts = List.filled_by(end - start, last => copy text[start..start + last + 1])
    closes = starts.any(part => part.count("(") == part.count(")"))
    return closes and model_phone(text, start + 1, end)
  }

  first = if text[start] == '+' { start + 1 } else { start }
  digits = model_number(text, first, end) else return false
  10 <= digits.size <= 15 and (digits[0] == '0' or text.get(first - 1) == '+')
}

fn model_card(text: Str, start: Size, end: Size) -> Bool {
  digits = model_number(text, start, end) else return false
  var total = 0
  for i, digit in digits.reversed() {
    value = Int(digit - '0')
    total += if i % 2 == 0 { value } else { [0, 2, 4, 6, 8, 1, 3, 5, 7, 9][value] }
  }

  13 <= digits.size <= 19 and total % 10 == 0
}

fn is_word_at(text: [u8], at: Int) -> Bool {
  text.get(at) is some(byte) and (byte.is_digit() or byte.is_letter())
}

fn model_iban(text: Str, start: Size, end: Size) -> Bool {
  if is_word_at(text, start - 1) or not is_word_at(text, start) { return false }
  if is_word_at(text, end) or not is_word_at(text, end - 1) { return false }
  capitals = text[start..end].upper_ascii()
  groups = capitals.words().list()
  code = groups.join("")
  is_in_fours = groups.map(group => copy group.bytes) == code.bytes.chunks(4).map(four => copy four)
  if (groups.size > 1 and not is_in_fours) or not 15 <= code.size <= 34 { return false }
  if not code.bytes.all(byte => byte.is_digit() or byte.is_letter()) { return false }
  if not code[0].is_letter() or not code[1].is_letter() { return false }
  if not code[2].is_digit() or not code[3].is_digit() { return false }

  number = (code[4..] + code[..4]).bytes
    .map(byte => if byte.is_digit() { "{Char(byte)}" } else { "{byte - 'A' + 10}" })
    .join("")
  var remainder = 0
  for digit in number.bytes { remainder = (remainder * 10 + Int(digit - '0')) % 97 }
  remainder == 1
}

fn has_only(text: Str, others: Str) -> Bool {
  text != "" and text.bytes.all(byte => byte.is_digit() or byte.is_letter() or others.has(byte))
}

fn model_email(text: Str, start: Size, end: Size) -> Bool {
  (mailbox, some(domain)) = text[start..end].cut('@') else return false
  parts = domain.split('.').list()
  has_only(mailbox, "._+-'")
    and parts.size >= 2
    and parts.all(part => has_only(part, "-"))
    and parts[parts.size - 1][0].is_letter()
    and is_word_at(text, start)
    and is_word_at(text, end - 1)
}

// Checks that what's found fits the kind, and that every stretch that fits is inside one find.
fn expect_as_model(text: Str, kind: Kind, fits: fn(Str, Size, Size) -> Bool) {
  spans = find(text, [kind]).map(detail => detail.span)
  for span in spans {
    expect (text, span, fits(text, span.start, span.end)) == (text, span, true)
  }

  for start in 0..text.size {
    for end in start + 1..=text.size {
      if not fits(text, start, end) { continue }
      is_found = spans.any(span => span.start <= start and end <= span.end)
      expect (text, start, end, is_found) == (text, start, end, true)
    }
  }
}

// Joins some scraps. They're drawn from a seed, since a generated list is seldom long enough.
fn jumble(seed: u64, scraps: [Str]) -> Text {
  var rng = random.new(seed)
  List.filled_by(24, _ => copy scraps[rng.below(scraps.size)]).join("")
}

const number_scraps = [
  "0", "7", "18", "042", "4111", "0113 ", "96500", "1111 ", " ", "-", ".", "\n", "(", ")", ") ",
  "(0", "(+", "+", "x",
]

test "the phone numbers and cards that are found are the model's" (seed: u64) {
  text = jumble(seed, number_scraps)
  expect_as_model(text, :phone, model_phone)
  expect_as_model(text, :card, model_card)
}

// The last two of these each make a longer IBAN of "BE68 5390 0754 7034".
const iban_scraps = [
  " ",
  " ",
  "\n",
  ", ",
  "x",
  "1",
  "BE68539007547034",
  "be68 5390 0754 7034",
  "GB82 ",
  "from ",
  " be68 5390 0754 7034",
  " NO93 8601 1117 947",
  "GB82west 1234 5698 7654 32",
  " 1046",
  " 19",
]

test "the IBANs that are found are the model's" (seed: u64) {
  expect_as_model(jumble(seed, iban_scraps), :iban, model_iban)
}

const email_scraps = ["a", "Bc", "7", "@", "@d", ".", ".e", ".9", "-", "_", "+", "'", " ", "~"]

test "the email addresses that are found are the model's" (seed: u64) {
  expect_as_model(jumble(seed, email_scraps), :email, model_email)
}
