import json
import unicode
import ./coarsening { Coarsening }

const tags: List<Tag> = ["bbbbbbbbbbbbbbbb", "cccccccccccccccc"]
const request_tag: Tag = "rrrrrrrrrrrrrrrr"

fn purpose() -> Purpose {
  Map.of_pairs([
    ("name", :replace_words),
    ("address", :replace),
    ("age", :coarsen(:band(10))),
    ("city", :coarsen(:first(5))),
    ("card", :remove),
    ("gift", :ignore),
    ("parcels", :keep),
    ("note", :free_text),
  ])
}

// Its name and address are blank, unless `fields` has them.
fn record(customer: Str, fields: [(Str, Str)]) -> Record {
  var all: Fields = Map.of_pairs([("name", ""), ("address", "")])
  for (field, value) in fields { all[field] = value }
  Record { customer, fields: all }
}

// What the policy says about one purpose.
data Rules { purpose: Purpose = purpose(), kinds: List<Kind> = [], phrases: List<Phrase> = [] }

fn masked(records: [Record], rules: Rules = Rules {}) -> Masked {
  mask(records, tags[..records.size], request_tag, rules.purpose, rules.kinds, rules.phrases)
}

fn Masked.field(self, name: Str, at: Size = 0) -> Text {
  @records[at].fields.get(name) else panic("the field was dropped")
}

fn Masked.restore(self, text: Str) -> Text { stand_ins.restore(text, @originals, 1 << 20) }

fn with_short_tags(text: Str) -> Text {
  text.replace(tags[0], "B").replace(tags[1], "C").replace(request_tag, "R")
}

// Returns all that a worker sees of each record, with the tags shortened to B, C and R.
fn seen(records: [Record]) -> List<Text> {
  masked(records).records.map(it => with_short_tags(json.encode(it.fields)))
}

// Returns what a worker sees of a text in one field, with the tags shortened, and checks that it's
// restored. Its record has the `own` fields too, and comes before any `others`.
fn shown(
  own: [(Str, Str)],
  field: Str,
  text: Str,
  rules: Rules = Rules {},
  others: [Record] = [],
) -> Text {
  result = masked([record("C-1", own + [(field, text)])] + others, rules)
  sent = if rules.purpose.get(field) is some(:coarsen(cut)) { cut.apply(text) } else { copy text }
  expect result.restore(result.field(field)) == sent
  with_short_tags(result.field(field))
}

// Puts • for each of the first customer's stand-ins in what's shown, whatever its label is.
fn dotted(text: Str) -> Text {
  text.split('[')
    .map(part => if part.cut_text(":B]").1 is some(after) { "•{after}" } else { copy part })
    .join("")
}

fn cutting_city(length: Int, kinds: [Kind] = []) -> Rules {
  var rules = Rules { kinds: copy kinds }
  rules.purpose["city"] = :coarsen(:first(length))
  rules
}

const blanks = `{"name":"[name:B]","address":"[address:B]",`

test "each field is kept, coarsened, removed or replaced, and one that isn't listed is removed" {
  ann = record("C-1", [
    ("parcels", "2"),
    ("age", "34"),
    ("card", "4111"),
    ("name", "Ann Lee"),
    ("Shoe Size", "5"),
  ])
  expect seen([ann]) == [blanks + `"age":"30..39","parcels":"2"}`]
  expect masked([ann]).records[0].customer == "[customer:{tags[0]}]"
}

test "free text loses the id, and the replaced, coarsened and removed values" {
  ann = record("C-1", [
    ("name", "Ann Lee"),
    ("address", "2 The Mews"),
    ("age", "34"),
    ("card", "4111 2222"),
    ("phone", "07700 900123"),
    ("note", "C-1: Ms Lee, 34, of 2 The Mews. The card 41112222, 07700-900123"),
  ])
  note = "[customer:B]: Ms [name-3-R:B], [hidden-4-R:B], of [address:B]. The card [hidden-5-R:B], "
    + "[hidden-6-R:B]"
  expect seen([ann]) == [blanks + "\"age\":\"30..39\",\"note\":\"{note}\"}"]
}

test "a kept or coarsened field loses replaced values, but not one that happens to be removed" {
  ann = record("C-1", [
    ("name", "Leeds"),
    ("city", "Leeds"),
    ("floor", "2"),
    ("parcels", "2 leeds"),
  ])
  expect seen([ann]) == [blanks + `"city":"[name:B]","parcels":"2 [name-3-R:B]"}`]
}

test "another record's details are hidden, without saying whose they are" {
  ann = record("C-1", [("name", "Ann Lee"), ("note", "or leave with Bo Chan")])
  bo = record("C-2", [("name", "Bo Chan")])
  expect seen([ann, bo]) == [
    blanks + `"note":"or leave with [hidden-3-R:B]"}`,
    `{"name":"[name:C]","address":"[address:C]"}`,
  ]
}

test "a value with no letters, or with spaces around it, is hidden too" {
  ann = record("C-1", [("name", " Ann "), ("address", "🏠"), ("note", "Ann's 🏠")])
  expect seen([ann]) == [blanks + `"note":"[name-3-R:B]'s [address:B]"}`]
}

test "a short id with two parts is hidden inside a longer word, and so is the rest of that word" {
  ann = record("C-1001", [("note", each("acc-1001", "custC1001", "c-10012", "ABC-10012"))])
  expect seen([ann]) == [blanks + `"note":"[hidden-3-R:B]"}`]
}

test "a word of a name is hidden without its apostrophe or hyphen" {
  ann = record("C-1", [("name", "Anne-Marie O'Brien"), ("note", "Annemarie here. OBrien")])
  expect seen([ann]) == [blanks + `"note":"[name-3-R:B] here. [name-4-R:B]"}`]
}

test "a request that can't be masked is refused" {
  expect masked([record("C-1", []), record("C-1", [])]) fails :repeated_customer
  expect masked([record("C-1", [("age", "old")])]) fails :cannot_coarsen("age")
  expect masked([Record { customer: "C-1", fields: Map() }]) fails :missing_field("name")
}

// Few scraps, so that values often overlap, recur and look like stand-ins. None is a letter that a
// stand-in has, so a search of the whole field can't find a value in one by chance.
type Scrap = Int where 0 <= it < 12
const scraps = ["x", "X", "y", " ", ".", "\u{308}", "ÿ", "田", "\"", "\u{200b}", "xy x", "ǅ"]

fn text_of(picks: [Scrap]) -> Text { picks.map(pick => scraps[pick]).join("") }

test "no replaced value reaches a worker, and what's hidden is restored exactly" (
  name: List<Scrap>,
  address: List<Scrap>,
  between: List<Scrap>,
  has_stand_in: Bool,
) {
  values = [text_of(name), text_of(address)]
  filler = text_of(between)
  text = [filler, values[0], values[1], filler, values[0]].join("")
    + if has_stand_in { "[name:{tags[1]}]" } else { "" }
  result = masked([
    record("1001", [("name", values[0]), ("note", text)]),
    record("1002", [("address", values[1]), ("parcels", text)]),
  ])

  for (i, field) in [(0, "note"), (1, "parcels")] {
    sent = result.field(field, i)
    for value in values { expect value.is_blank() or not sent.contains(value) }
    expect not sent.contains(tags[1 - i])
    expect not stand_ins.has_other_tag(sent, tags[i])  // or the record couldn't be saved
    expect result.restore(sent) == text
  }
}

// ## What a worker sees doesn't depend on what's hidden from it

// No letter or sign of a secret is in the texts that are shown, so a secret only recurs where a
// test repeats it.
const secret_scraps = ["q", "Q", "w", " ", "!", "ŵ", "7", "山", "🏠", "qq ww", "@", "\n"]

fn secret_of(picks: [Scrap]) -> Text { picks.map(pick => secret_scraps[pick]).join("") }

// One choice of the values that are replaced or removed. `phone` isn't listed in the purpose.
data World { name: List<Scrap>, address: List<Scrap>, card: List<Scrap>?, phone: List<Scrap>? }

// Ann's text is in a kept field and a free one, with something of Bo's that's hidden in each world.
fn seen_in(world: World, text: Str) -> List<Text> {
  var ann = record("C-1", [
    ("name", secret_of(world.name)),
    ("address", secret_of(world.address)),
    ("age", "34"),
    ("city", "Leeds"),
    ("parcels", "{text} ⌂"),
    ("note", "{text} Bo ⌂"),
  ])
  if world.card is some(card) { ann.fields["card"] = secret_of(card) }
  if world.phone is some(phone) { ann.fields["phone"] = secret_of(phone) }
  seen([ann, record("C-2", [("name", "Bo Chan"), ("address", "⌂")])])
}

test "a value that doesn't recur makes no difference" (
  one: World,
  other: World,
  text: List<Scrap>,
) {
  expect seen_in(one, text_of(text)) == seen_in(other, text_of(text))
}

// Each value has a letter of its own at each end, so that no two are the same. The vowel beside it
// keeps the rest of the value from making a broken tag with the text's next word.
fn seen_with_repeats(world: World, text: Str) -> List<Text> {
  name = "na{secret_of(world.name)}an"
  address = "ha{secret_of(world.address)}ah"
  card = "ka{secret_of(world.card else [])}ak"
  seen([
    record("C-1", [
      ("name", name),
      ("address", address),
      ("card", card),
      ("parcels", "{address}, {text}, {name}"),
      ("note", "{card}, {text}, {name.upper_ascii()}, {address}, {card}"),
    ]),
    record("C-2", [("note", "{text}, {name}, {card}")]),
  ])
}

test "a value that changes wherever it recurs makes no difference" (
  one: World,
  other: World,
  text: List<Scrap>,
) {
  expect seen_with_repeats(one, text_of(text)) == seen_with_repeats(other, text_of(text))
}

test "both parts of what could be a broken tag are hidden, even if one is a replaced value" {
  (long, short) = ("hqqqqqqqqqqqqqh", "x")
  ann = record("C-1", [("address", long), ("note", "{long}, {short}")])
  expect seen([ann]) == [blanks + `"note":"[address:B], [hidden-3-R:B]"}`]
  expect seen([record("C-1", [("address", short), ("note", "{long}, {short}")])])
    == [blanks + `"note":"[hidden-3-R:B], [address:B]"}`]
}

test "an ignored value makes no difference, even where it recurs or is another field's too" (
  gift: List<Scrap>,
  other: List<Scrap>,
) {
  value = text_of(gift)
  text = "{value} {text_of(other)} {value}"
  field = each("name", "address", "card", "phone", "product")
  var ann = record("C-1", [("city", value), ("parcels", text), ("note", text)])
  var bo = record("C-2", [("note", text)])
  ann.fields[field] = if each(true, false) { value } else { text_of(other) }
  without = masked([ann, bo])

  ann.fields["gift"] = value
  bo.fields["gift"] = text
  expect masked([ann, bo]) == without
}

fn seen_with_card(customer: Str, address: Str, card: Str) -> List<Text> {
  seen([record(customer, [("address", address), ("card", card), ("note", card)])])
}

test "a value that doesn't recur makes no difference, even if it has one that does in it" (
  picks: List<Scrap>,
) {
  word = "k{secret_of(picks)}k"
  plain = seen_with_card("C-1", "h h", word)
  expect seen_with_card("C-1", "h {word} h", word) == plain
  expect seen_with_card("C-{word.first_bytes(250)}-1", "h h", word) == plain
}

test "the label of a stand-in doesn't show that another value is blank" {
  ann = record("C-1", [("name", each("", "-", "Ann")), ("note", "⌂")])
  bo = record("C-2", [("address", "⌂")])
  expect seen([ann, bo])[0] == blanks + `"note":"[hidden-3-R:B]"}`
}

test "the label of a stand-in doesn't show that a house number is the customer's age" {
  ann = record("C-1", [
    ("address", each("72 The Mews", "34 The Mews")),
    ("age", "34"),
    ("note", "I'm 34"),
  ])
  expect seen([ann]) == [blanks + `"age":"30..39","note":"I'm [hidden-3-R:B]"}`]
}

test "the rest of a band doesn't give away a replaced value that's in it" {
  for number in 0..100 {
    ann = record("C-1", [("address", "{number}"), ("age", "34")])
    age = if "30..39".contains("{number}") { "[hidden-3-R:B]" } else { "30..39" }
    expect seen([ann]) == [blanks + "\"age\":\"{age}\"}"]
  }
}

test "a replaced value that the cut goes through is hidden" {
  ann = record("C-1", [("name", "Ann Lee"), ("address", "Mews"), ("city", "a Mews")])
  expect seen([ann]) == [blanks + `"city":"a [hidden-3-R:B]"}`]
}

test "wherever a field is cut, nothing of a replaced value or a pasted tag is left" (
  picks: List<Scrap>,
) {
  address = "q{secret_of(picks)}w"
  written = each(address, address.upper_ascii(), "ROBINSON", tags[1])
  before = ".".repeat(each(0..5))
  bo = record("C-2", [("name", "Bo Robinson")])
  city = shown([("address", address)], "city", "{before}{written}.....", others: [bo])
  expect city.starts_with("{before}[")
}

test "a field that's just a replaced value gives its start only if that's up to four characters" {
  length = each(1..20)
  expect shown([("address", "Åland Road")], "city", " Åland Road", cutting_city(length))
    == match length {
      1..=4 => ["Å", "Ål", "Åla", "Ålan"][length - 1]
      5..=9 => "[hidden-3-R:B]"
      else => "[address:B]"
    }
}

// ## Links

type Writing = plain | lower_hex | upper_hex

// Writes each character in the next of the ways, and starts again when they run out.
fn in_link(text: Str, ways: [Writing]) -> Text {
  var link = ""
  for i, char in text.char_list() {
    escapes = "{char}".bytes.map(byte => "%{Int(byte).hex(2)}").join("")
    link.add(match ways[i % ways.size] {
      :plain => "{char}"
      :lower_hex => escapes
      :upper_hex => escapes.upper_ascii()
    })
  }

  link
}

// Escapes that spell a character, and others that are stray, cut short or not UTF-8.
type Litter = Int where 0 <= it < 10
const litter = ["%", "%2", "%zz", "%FF", "%C3", "%E2%82", "%ED%A0%80", "%c3%a9", "%25", "é"]

test "whatever is looked for is hidden whichever characters are escaped, and nothing else is" (
  first: Writing,
  others: List<Writing>,
  picks: List<Litter>,
) {
  sought =
    each("C-1001", "+44 (0) 77", "44-0-77", "🏠%🏠", "Zoë 山田 Hart", "ZOE", "4111 2222", tags[1])
  filler = picks.map(pick => litter[pick]).join("")
  note = "{filler}?to={in_link(sought, [first] + others)}&at={filler}"
  result = masked([
    record("C-1001", [("name", "Zoë 山田 Hart"), ("address", "+44 (0) 77"), ("note", note)]),
    record("C-1002", [("address", "🏠%🏠"), ("card", "4111 2222")]),
  ])

  expect dotted(with_short_tags(result.field("note"))) == "{filler}?to=•&at={filler}"
  expect result.restore(result.field("note")) == note
}

test "an escaped value is hidden in a kept field, and in one that's cut partway through it" {
  before = ".".repeat(each(0..5))
  link = in_link("Mews", each([:lower_hex], [Writing.plain, :upper_hex]))
  field = each("parcels", "city")
  expect dotted(shown([("address", "Mews")], field, "{before}{link}")) == "{before}•"
}

test "a value whose start looks like an escape is still found as it's written" {
  ann = record("C-1", [("name", "Ed Chan"), ("address", "42 Mews"), ("note", "5%42-Mews %Ed%21")])
  expect seen([ann]) == [blanks + `"note":"5%[address-3-R:B] %[name-4-R:B]%21"}`]
}

// ## The words of a name

type Syllable = Int where 0 <= it < 5
const syllables = ["o", "li", "ann", "neil", "жу"]

test "each word of a name is hidden whole, however it's punctuated there and in the text" (
  picks: List<Syllable>,
) {
  parts = picks.map(pick => copy syllables[pick]) + ["da"]
  name = "Bo {parts.join(each("-", "'", ""))} Chan"
  written = parts.join(each("", "-", "’", "ʼ", " "))
  expect shown([("name", name)], "note", "Ms {written}.") == "Ms [name-3-R:B]."
}

test "a text isn't cut up because it has some of a name's letters" {
  (name, note) = each(
    ("สมชาย ใจดี", "สินค้ามาถึงช้ามาก และกล่องเสียหาย"),
    ("たなか さくら", "まだとどかないので、しらべてください。"),
    ("マリー・スミス", "スマートフォンのスクリーン"),
    ("Иванов И. В.", "в коробке чашка и ложка"),
  )
  expect shown([("name", name)], "note", note) == note
}

// His initials don't go with the words of anyone else's name.
const xavier = [record("C-2", [("name", "Xavier Young")])]

// Each is under six bytes, as a longer one is hidden inside any word.
table NameWord | written: Str | initial: Str | letter_count: Int {
  q            | "Q."         | "q"          | 1
  ed           | "Ed"         | "e"          | 2
  yan          | "Ян"         | "я"          | 2
  tim          | "Tim"        | "t"          | 3
  ela          | "Éla"        | "e"          | 3
  cole         | "Cole"       | "c"          | 4
  smith        | "Smith"      | "s"          | 5
}

type NameWords = List<NameWord> where it.size <= 3

test "a short word of a name is hidden with just an s or another word's initial, and with no more" (
  others: NameWords,
  is_first: Bool,
) {
  word = each(NameWord.all)
  parts = if is_first { [word] + others } else { others + [word] }
  name = "{parts.map(part => copy part.written).join(" ")} Wu"
  for before in ["", "q", "e", "я", "T", "c", "s", "W", "x", "ww"] {
    for after in ["", "s", "S", "t", "ss"] {
      if before == "" and after == "" { continue }
      initial = before.lower_ascii()
      is_initial = initial == "w" or others.any(other => other.initial == initial)
      has_one_letter = if before == "" {
        after.lower_ascii() == "s"
      } else {
        after == "" and is_initial
      }

      text = "({before}{word.written.trim_suffix(".")}{after})"
      is_hidden = word.letter_count >= 3 and has_one_letter
      note = shown([("name", name)], "note", text, others: xavier)
      expect dotted(note) == if is_hidden { "(•)" } else { text }
    }
  }
}

test "a name with one letter added is hidden in any field, however it's punctuated or escaped" {
  (name, text) = each(
    ("John O'Neil", "O'Neils"),
    ("John O'Neil", "jo'neil"),
    ("John O'Neil", "JNEIL"),
    ("Li-Na Wu", "Li-Nas"),
    ("Anne-Marie Wu", "amarie"),
    ("Sam Smith", "ssmith"),
    ("John Smith", "Smi\u{ad}ths"),
    ("John Smith", "%6Asmith"),
    ("Ægir Smith", "æsmith"),
  )
  field = each("note", "parcels", "city")
  expect dotted(shown([("name", name)], field, text, others: xavier)) == "•"
}

test "a letter that's apart from a name's word, or words that spell one by chance, are left" {
  (name, text, expected) = each(
    ("John Q Smith", "J Smith's", "J •'s"),
    ("John Smith", "Smith said", "• said"),
    ("Ada Hart", "I had a parcel", "I had a parcel"),
  )
  expect dotted(shown([("name", name)], "note", text, others: xavier)) == expected
}

// `size` is the word's bytes without its accents and punctuation.
table Joinable | written: Str | typed: Str | size: Int {
  bo           | "Bo"         | "bo"       | 2
  li           | "Li"         | "LI"       | 2
  ann          | "Ann"        | "Ann"      | 3
  eva          | "Éva"        | "éva"      | 3
  yan          | "Ян"         | "ян"       | 4
  john         | "John"       | "j%6Fhn"   | 4
  smith        | "Smith"      | "Smith"    | 5
  oneil        | "O'Neil"     | "oneil"    | 5
}

type Joinables = List<Joinable> where it.size <= 5

fn name_of(parts: [Joinable]) -> Text { "Q. {parts.map(part => copy part.written).join(" ")} Wu" }

// "Neil" is a word of O'Neil too, so "oneiloneil" holds two.
fn has_both(name: [Joinable], first: Joinable, second: Joinable) -> Bool {
  needed = if first == second and first is not :oneil { 2 } else { 1 }
  name.has(first) and name.count(part => part == second) >= needed
}

test "a word is hidden just if it's two words of one name, or holds two that come to six bytes" (
  own: Joinables,
  other: Joinables,
) {
  var text = "", expected = ""
  for first in Joinable.all {
    for second in Joinable.all {
      is_name = has_both(own, first, second) or has_both(other, first, second)
      for (before, after) in [("", ""), ("x", ""), ("", "uk"), ("my", "x")] {
        word = "{before}{first.typed}{second.typed}{after}"
        is_hidden = is_name and (first.size + second.size >= 6 or "{before}{after}" == "")
        text.add("{word}85;")
        expected.add(if is_hidden { "•85;" } else { "{word}85;" })
      }
    }

    with_initial = "{first.typed}q85;"
    text.add(with_initial)
    expected.add(with_initial)
  }

  field = ["note", "parcels", "city"][own.size % 3]
  bo = record("C-2", [("name", name_of(other))])
  expect dotted(shown([("name", name_of(own))], field, text, cutting_city(text.size), [bo]))
    == expected
}

test "two words are joined even if one is punctuated, but not if something's between them" {
  (text, expected) = each(
    ("JohnO'Neil", "•"),
    ("xO'Neiljohnx", "•"),
    ("john.smith, John Smith", "•.•, • •"),
    ("John Smithson", "• Smithson"),
    ("Jo hnsmith", "Jo hnsmith"),
    ("myjohn王", "•"),
  )
  expect dotted(shown([("name", "John O'Neil Smith 王")], "note", text)) == expected
}

fn with_surname() -> Rules {
  var rules = Rules {}
  rules.purpose["surname"] = :replace_words
  rules
}

test "a given name and a surname in different fields are hidden where they're joined" {
  john: List<(Str, Str)> = [("name", "John"), ("surname", "Smith")]
  expect dotted(shown(john, "note", "I'm johnsmith", with_surname())) == "I'm •"
}

test "an initial only goes with the words of its own field" {
  john: List<(Str, Str)> = [("name", "John"), ("surname", "van Smith")]
  expect dotted(shown(john, "note", "vsmith, jsmith", with_surname())) == "•, jsmith"
}

test "joined words are hidden in a mention, and where a cut goes through them" {
  own: List<(Str, Str)> = [("name", "Ann Lee")]
  expect shown(own, "note", "LeeAnn tote", listing(["LeeAnn tote"])) == "[hidden-3-R:B] tote"
  expect dotted(shown(own, "city", "a LeeAnn")) == "a •"
}

// ## Details that are found by their shape

const detecting = Rules { kinds: copy Kind.all }

test "a replaced value has its field's label in any spelling, even if it has a detail's shape" {
  own: List<(Str, Str)> = [("address", "07700 900123")]
  expect shown(own, "note", "07700 900123, (07700) 900-123, +44 7700 900123", detecting)
    == "[address:B], [address-3-R:B], [phone-4-R:B]"
}

test "a detail has its kind's label if it's also a removed value, or just a word of a name" {
  expect shown([("card", "4111111111111111")], "note", "4111 1111 1111 1111", detecting)
    == "[card-3-R:B]"
  expect shown([("name", "Ann bo@a.uk")], "note", "bo@a.uk, Ann", detecting)
    == "[email-3-R:B], [name-4-R:B]"
}

test "the label is the first kind that covers all that's hidden" {
  expect shown([], "note", "004222222222222", detecting) == "[phone-3-R:B]"  // It's a card too.
  expect shown([], "note", "0004222222222222", detecting) == "[card-3-R:B]"
  expect shown([], "note", "07700900123@sms.example", detecting) == "[email-3-R:B]"
  expect shown([], "note", "GB29 NWBK 6016 1331 9268 19, NL91 ABNA 0417 1643 00", detecting)
    == "[iban-3-R:B], [iban-4-R:B]"
  expect shown([], "note", "+447700900123@sms.example", detecting) == "[hidden-3-R:B]"
  expect shown([("name", "Ann Lee")], "note", "Ann07700900123", detecting) == "[hidden-3-R:B]"
}

test "the same text is labelled by what it is in each place" {
  ann = record("C-1", [
    ("city", "07700 900123"),
    ("floor", "07700"),
    ("parcels", "bo@work.example"),
    ("note", "bo@work.example; 07700"),
  ])
  result = masked([ann, record("C-2", [("address", "bo@work.example")])], detecting)
  expect ["city", "parcels", "note"].map(field => with_short_tags(result.field(field)))
    == ["[phone-3-R:B]", "[hidden-4-R:B]", "[email-5-R:B]; [hidden-6-R:B]"]
}

const details = ["(0113) 496 0000", "4111 1111 1111 1111", "NO93 8601 1117 947", "zoë@work.example"]

test "a detail is hidden wherever a long cut goes through it, whichever characters are escaped" (
  first: Writing,
  others: List<Writing>,
) {
  kind = each(Kind.all)
  link = in_link(details[Int(kind)], [first] + others)
  for length in 5..=4 + link.char_count() {
    expect shown([], "city", "?to={link}&x", cutting_city(length, [kind]))
      == "?to=[{kind.name}-3-R:B]"
  }
}

test "a cut doesn't make a detail of a longer number's start" {
  expect shown([], "city", "41111111111111111227", cutting_city(16, Kind.all)) == "[card-3-R:B]"
}

test "a kept field, a band and a cut to four characters aren't searched for shapes" {
  text = details[each(0..4)]
  ann = record("C-1", [("age", "4222222222222"), ("city", text), ("parcels", text)])
  expect masked([ann], cutting_city(4, Kind.all)) == masked([ann], cutting_city(4))
}

// ## Parts of an address

// Replaces the address by its parts, and cuts the city.
fn by_parts(cut: Int = 30, kinds: [Kind] = []) -> Rules {
  var rules = cutting_city(cut, kinds)
  rules.purpose["address"] = :replace_address
  rules
}

const acacia = "Flat 2, 12 Acacia Avenue, Leeds"
const at_acacia: List<(Str, Str)> = [("address", acacia)]

test "a whole address is replaced in any field" {
  field = each("parcels", "city", "note")
  expect shown(at_acacia, field, acacia, by_parts(40, Kind.all)) == "[address:B]"
  expect shown(at_acacia, field, acacia.upper_ascii(), by_parts(40, Kind.all)) == "[address-3-R:B]"
}

test "two neighbouring words are looked for as a removed value is, and one alone isn't" {
  (text, expected) = each(
    ("at 12-acacia, Leeds", "at [hidden-3-R:B], Leeds"),
    ("?q=Acacia%20Avenue&r=Avenue", "?q=[hidden-3-R:B]&r=Avenue"),
    ("the acaciaavenues", "the [hidden-3-R:B]"),
    ("flat 2; flat 27; 12 Avenue", "[hidden-3-R:B]; flat 27; 12 Avenue"),
  )
  expect shown(at_acacia, each("city", "note"), text, by_parts(30, Kind.all)) == expected
}

test "part of an address is hidden where a cut goes through it, unless the cut is a short one" {
  cut = each(1..=9)
  expect shown(at_acacia, "city", "12 Acacia Ave", by_parts(cut, Kind.all))
    == if cut <= 4 { copy "12 Acacia"[..cut] } else { "[hidden-3-R:B]" }
}

type Divider = Int where 0 <= it < 10
const dividers = [" ", ", ", "、", ";", "/", "|", "；", "\u{ff0f}", "｜", " / "]
const street_words = ["Flat", "2", "14", "Acacia", "Avenue", "Leeds"]

test "whatever divides an address, each two neighbouring words are hidden, and no others" (
  between: [Divider; 5],
) {
  var address = copy street_words[0]
  for i, pick in between { address.add("{dividers[pick]}{street_words[i + 1]}") }
  for i, first in street_words {
    for j, second in street_words {
      text = "at {first} {second}!"
      note = shown([("address", address)], "note", text, by_parts())
      expect dotted(note) == if j == i + 1 { "at •!" } else { text }
    }
  }
}

test "two words that only spaces divide are still hidden together, with all that's in them" {
  note = shown([("address", "Apt 2/14 B;C")], "note", "myapt2/14, or 214bc", by_parts())
  expect dotted(note) == "•, or •"
}

// Each is the letters and digits of one word of an address, with no two the same.
const unspaced_words = [
  "北京市朝阳区建国路89号",
  "しぶや区ハイツ3ー１０５",
  "ﾅｶﾉｻｸﾗ7",
  "1502748東Tower",
  "서울특별시中구한강로",
]

test "five letters or digits in a row of a Chinese or Japanese word are hidden, and four aren't" (
  dashes: List<u8>,
  is_cut: Bool,
) {
  letters = unspaced_words[each(0..unspaced_words.size)].char_list().map(char => "{char}")
  word = List.filled_by(letters.size, i => if dashes.has(u8(i)) {
    "-{letters[i]}"
  } else {
    copy letters[i]
  })

  var text = "", expected = ""
  for start in 0..letters.size {
    for end in start + 1..=letters.size {
      stretch = letters[start..end].join("")
      text.add("{stretch} 或 ")
      expected.add(if end - start >= 5 { "• 或 " } else { "{stretch} 或 " })
    }
  }

  field = if is_cut { "city" } else { "note" }
  address = "中国 {word.join("")}"
  expect dotted(shown([("address", address)], field, "{text}.", by_parts(text.size)))
    == "{expected}."
}

// ## Looking for more never uncovers anything

// Returns whether each byte of a field is hidden, up to any cut.
fn hidden_bytes(result: Masked, field: Str) -> List<Bool> {
  var hidden = List<Bool>()
  for i, part in result.field(field).split('[').list() {
    (inside, after) = part.cut(']')
    if i > 0 { hidden.grow_by(result.restore("[{inside}]").size, true) }
    hidden.grow_by((after else inside).size, false)
  }

  hidden
}

// Scraps of text that run together into details, parts of an address, names and tags.
type DetailScrap = Int where 0 <= it < 16

const detail_scraps = [
  " ",
  "-",
  "+",
  "%20",
  "%40",
  "@",
  "a.uk",
  "Ann",
  "0113 496",
  "0000",
  "4111 1111 1111 1111",
  " NO93 8601 1117 947 ",
  "12 Acacia",
  "Avenue",
  "bcdfghjk",
  "é",
]

fn detail_text(picks: [DetailScrap]) -> Text { picks.map(pick => detail_scraps[pick]).join("") }

test "listing a kind or replacing an address by its parts never uncovers what was hidden" (
  name: List<DetailScrap>,
  address: List<DetailScrap>,
  card: List<DetailScrap>,
  between: List<DetailScrap>,
  kinds: List<Kind>,
  added: Kind,
  cut: u8,
) {
  text = detail_text(name + between + address + between + card)
  ann = record("C-1", [
    ("name", detail_text(name)),
    ("address", detail_text(address)),
    ("card", detail_text(card)),
    ("city", text),
    ("parcels", text),
    ("note", text),
  ])
  in_parts = by_parts(1 + Int(cut), kinds)
  whole = cutting_city(1 + Int(cut), kinds)
  for (earlier, later) in [
    (whole, Rules { ..whole, kinds: kinds + [added] }),
    (in_parts, Rules { ..in_parts, kinds: kinds + [added] }),
    (whole, in_parts),
  ] {
    (before, after) = (masked([ann], earlier), masked([ann], later))
    expect hidden_bytes(after, "parcels") == hidden_bytes(before, "parcels")
    for field in ["city", "note"] {
      (was_hidden, is_hidden) = (hidden_bytes(before, field), hidden_bytes(after, field))
      expect was_hidden.size == is_hidden.size
      for at, was in was_hidden { expect is_hidden[at] or not was }
    }

    expect after.restore(after.field("note")) == text
  }
}

// ## Long cuts

// Which of two records has which field. `city` is the cut field, and `phone` isn't listed.
data Given { is_own: Bool, field: GivenField, value: List<DetailScrap> }
type GivenField = name | address | card | phone | gift | postcode | street | city

test "a long cut hides just what free text would, if no record had that field" (
  given: List<Given>,
  between: List<DetailScrap>,
  kinds: List<Kind>,
  cut: u8,
) {
  text = "(34 {given.map(it => detail_text(it.value + between)).join("")})"
  start = Coarsening.first(5 + Int(cut)).apply(text) else panic("any text can be cut")
  var rules = by_parts(5 + Int(cut), kinds)
  rules.purpose["postcode"] = :coarsen(:first(3))
  rules.purpose["street"] = :coarsen(:first(20))

  var records = [record("C-1", []), record("C-2", [("age", "34")])]
  for it in given {
    records[if it.is_own { 0 } else { 1 }].fields[it.field.name] = detail_text(it.value)
  }

  records[0].fields["city"] = text
  in_cut = hidden_bytes(masked(records, rules), "city")

  // A cut is searched whole, and again as it's cut.
  for edit it in records { it.fields.retain((field, _) => field != "city") }
  var expected = List.filled(start.size, false)
  for note in [text, start] {
    records[0].fields["note"] = note
    in_note = hidden_bytes(masked(records, rules), "note")
    for at in 0..start.size { expected[at] = expected[at] or in_note[at] }
  }

  expect in_cut == expected
}

test "a cut hides its own value if another field has it too, unless the cut is a short one" {
  (cut, field) = (each(4, 5), each("card", "phone", "age"))
  given: List<(Str, Str)> = [("city", "123456"), (field, "123456")]
  ann = record("C-1", if each(true, false) { given } else { given.reversed() })
  result = masked([ann], by_parts(cut))
  expect dotted(with_short_tags(result.field("city"))) == if cut == 4 { "1234" } else { "•" }
  expect result.restore(result.field("city")) == "123456"[..cut]
}

// ## Different ways to write the same text

type Apostrophe = Int where 0 <= it < 5
const apostrophes = ["'", "’", "\u{2bc}", "\u{2bb}", "\u{2b9}"]

const quoted_scraps = [
  "'", "O'", "d'", "'s", "Neil", "Anne", "li", " ", " ' ", "-", "12", "🏠", "%20", "田",
]

type QuotedScrap = Int where 0 <= it < 14

fn quoted(picks: [QuotedScrap]) -> Text { picks.map(pick => quoted_scraps[pick]).join("") }

// Writes each ' in the next of the ways, and starts again when they run out.
fn with_apostrophes(text: Str, ways: [Apostrophe]) -> Text {
  var written = ""
  for i, part in text.split('\'').list() {
    if i > 0 { written.add(apostrophes[ways[i % ways.size]]) }
    written.add(part)
  }

  written
}

test "what's hidden doesn't depend on which apostrophes a record's value or a text has" (
  value: List<QuotedScrap>,
  between: List<QuotedScrap>,
  in_record: (Apostrophe, Apostrophe),
  in_text: (Apostrophe, Apostrophe),
) {
  field = each("name", "address", "card")
  text = quoted(between + value + between + value.last_items(2) + value.first_items(2))
  for shown_in in ["note", "parcels"] {
    own = with_apostrophes(quoted(value), [in_record.0, in_record.1])
    written = with_apostrophes(text, [in_text.0, in_text.1])
    var varied = dotted(shown([(field, own)], shown_in, written, by_parts()))
    for apostrophe in apostrophes { varied = varied.replace(apostrophe, "'") }
    expect varied == dotted(shown([(field, quoted(value))], shown_in, text, by_parts()))
  }
}

const composed_scraps = [
  "김", "기", "민", "수", "하", "학", "ㄱ", "ᄒ", "ᇫ", "Zoë", "ệ", "ᾳ", "が", "さ", "s", " ", ".",
  "'", "≠",
]

type ComposedScrap = Int where 0 <= it < 19

fn composed(picks: [ComposedScrap]) -> Text {
  unicode.nfc(picks.map(pick => composed_scraps[pick]).join(""))
}

test "what's hidden doesn't depend on whether a name or a text is composed" (
  name_picks: List<ComposedScrap>,
  between: List<ComposedScrap>,
) {
  name = composed(name_picks)
  text = composed(between + name_picks + between + name_picks.reversed())
  field = each("note", "parcels")
  expected = dotted(shown([("name", name)], field, text))
  for given in [name, unicode.nfd(name)] {
    expect dotted(shown([("name", given)], field, text)) == expected
    expect dotted(shown([("name", given)], field, unicode.nfd(text))) == unicode.nfd(expected)
  }
}

test "a name's last sign is hidden in either form, even if decomposing reorders its accents" {
  forms = ["\u{622}\u{64e}\u{644} Jr.", "\u{627}\u{64e}\u{653}\u{644} Jr."]
  expect dotted(shown([("name", forms[each(0, 1)])], "note", forms[each(0, 1)])) == "•"
}

// ## The shop's own phrases

const helpline: Phrase = "0345 600 1234"

fn listing(phrases: List<Phrase>) -> Rules { Rules { ..by_parts(30, Kind.all), phrases } }

test "a mention is readable even if it's a removed or coarsened value, or part of an address" {
  own: List<(Str, Str)> = [("address", acacia), ("card", "Kettle Pro"), ("age", "34")]
  phrases: List<Phrase> = ["Kettle Pro 34", "Acacia Avenue"]
  expect shown(own, each("note", "city"), "kettle pro 34, Kettle Pro, 34", listing(phrases))
    == "kettle pro 34, [hidden-3-R:B], [hidden-4-R:B]"
  expect shown(own, each("note", "city"), "12 Acacia Avenue", listing(phrases))
    == "[hidden-3-R:B]Acacia Avenue"
}

test "the rest of a detail that has a mention in it stays hidden, and has the detail's label" {
  (text, expected) = each(
    ("0345 600 1234 56", "0345 600 1234[phone-3-R:B]"),
    ("+44 0345 600 1234", "[phone-3-R:B]0345 600 1234"),
    ("0345 600 1234 0345 600 1234", "0345 600 1234[phone-3-R:B]0345 600 1234"),
    ("ann.help@shop.example.uk", "[email-3-R:B]help@shop.example[email-4-R:B]"),
  )
  phrases: List<Phrase> = [helpline, "help@shop.example"]
  expect shown([("name", each("", " "))], each("note", "city"), text, listing(phrases)) == expected
}

test "a mention is found in the whole field, before it's trimmed and cut" {
  expect shown([], "city", " \n I have twice now rung 0345 600 1234", listing([helpline]))
    == "I have twice now rung 0345 600"
  expect shown([], "city", "  0345 600 1234 ", listing([" 0345 600 1234 "])) == helpline
}

test "a replaced value or an id is hidden in a mention, however it's spelled" {
  field = each("note", "city", "parcels")
  own: List<(Str, Str)> = [("name", "Ann Lee"), ("address", "help@shop.example")]
  phrases: List<Phrase> = ["help@shop.example", "Ann-Lee tote", "C-1 kettle", "Ann%20Lee bag"]
  expect shown(own, field, "help@shop.example", listing(phrases)) == "[address:B]"
  expect shown(own, field, "HELP@shop.example", listing(phrases)) == "[address-3-R:B]"
  expect shown(own, field, "ann-lee tote, C-1 kettle", listing(phrases))
    == "[name-3-R:B] tote, [customer:B] kettle"
  expect shown(own, field, "Ann%20Lee bag", listing(phrases)) == "[hidden-3-R:B] bag"
}

test "a word of a name, another customer's value and a pasted tag are hidden in a mention" {
  field = each("note", "city", "parcels")
  phrases: List<Phrase> = ["Lee Green", "Mews shop", "cccccccc sale"]
  bo = record("C-2", [("address", "Mews")])
  expect shown([("name", "Ann Lee")], field, "Lee Green, Mews shop", listing(phrases), [bo])
    == "[name-3-R:B] Green, [hidden-4-R:B] shop"
  expect shown([], field, "cccccccc\ncccccccc sale", listing(phrases))
    == "[hidden-3-R:B]\n[hidden-3-R:B] sale"
}

test "a phrase doesn't uncover a band that has a replaced value in it" {
  expect shown([("address", "9")], "age", "34", listing(["30..39", "34"])) == "[hidden-3-R:B]"
}

test "listing phrases uncovers just the bytes of their mentions that a kept field would show" (
  name: List<DetailScrap>,
  address: List<DetailScrap>,
  card: List<DetailScrap>,
  between: List<DetailScrap>,
  places: List<(u8, u8)>,
  kinds: List<Kind>,
  cut: u8,
) {
  picks = name + between + address + between + card
  text = "({detail_text(picks)})"
  phrases = places.filter_map(((at, size)) => {
    Phrase.of(detail_text(picks.last_items(at % 32).first_items(1 + size % 4)))
  })

  ann = record("C-1", [
    ("name", detail_text(name)),
    ("address", detail_text(address)),
    ("card", detail_text(card)),
    ("city", text),
    ("parcels", text),
    ("note", text),
  ])
  rules = by_parts(1 + Int(cut), kinds)
  var plain = cutting_city(1 + Int(cut))
  plain.purpose["card"] = :ignore
  before = masked([ann], rules)
  after = masked([ann], Rules { ..rules, phrases })
  only_replaced = masked([ann], plain)

  mentioned = mentioned_bytes(text, phrases)
  for (field, as_if_kept) in [("parcels", "parcels"), ("note", "parcels"), ("city", "city")] {
    (was_hidden, must_hide) = (hidden_bytes(before, field), hidden_bytes(only_replaced, as_if_kept))
    expect hidden_bytes(after, field) == List.filled_by(was_hidden.size, at => if mentioned[at] {
      must_hide[at]
    } else {
      was_hidden[at]
    })
  }

  expect after.restore(after.field("note")) == text
}
