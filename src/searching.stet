// Finds where a text has a request's secrets, however they're written there.
import unicode
import ./addresses
import ./customer_names { Names }
import ./links
import ./pieces { Span }
import ./readings
import ./shapes { Detail, Kind }
import ./stand_ins
import ./words { Sought, Words }

// ## What's looked for

// What's hidden wherever it recurs, in any record of a request.
pub type Secrets {
  // These are looked for in any field, even in a mention of a phrase.
  pub readonly replaced: List<Text> = [],
  in_any_field: Set<Sought> = Set(),
  plain_values: List<Text> = [],  // These are looked for in the plain reading of a text.
  names: Names = Names(),

  // These are only looked for in prose, which is free text or a long cut.
  in_prose: Map<Sought, Scope> = Map(),
  address_stretches: Set<Text> = Set(),
  pub readonly kinds: List<Kind>,
}

// A long cut would always hide itself if it were searched for its own field's value.
type Scope = all_prose | all_but_cut_of(Text)

pub fn Secrets.new(kinds: [Kind]) -> Secrets { Secrets { kinds: copy kinds } }

// A replaced value's exact bytes are hidden, and those may go past its words, as in "ʻIolani" or
// "José Jr.". Then they have to be found with any apostrophes, and composed or decomposed.
pub fn Secrets.add_replaced(edit self, value: Str) {
  claim @replaced.starts_with(old @replaced) and @replaced.has(value)

  @replaced.push(value)
  @add_in_any_field(Sought(value, :inside_words))
  if words.has_word_at_each_end(value) { return }

  // These only differ if decomposing the whole value puts its accents in another order.
  forms = [unicode.nfc(value), unicode.nfd(value)].map(form => readings.plain(form).text)
  for plain in Set.of(forms) {
    if plain.has('\'') or not plain.is_ascii() { @plain_values.push(plain) }
  }
}

// `values` are one record's, which may have a given name and a surname in different fields.
pub fn Secrets.add_parts_of_name(edit self, values: [Text]) {
  for part in @names.add(values) { @add_in_any_field(Sought(part, :whole_words)) }
}

pub fn Secrets.add_parts_of_address(edit self, address: Str) {
  for pair in addresses.pairs_of(address) { @add_in_prose(pair, :all_prose) }
  @address_stretches.extend(addresses.stretches_of(address))
}

pub fn Secrets.add_coarsened_or_removed(edit self, field: Text, value: Str) {
  @add_in_prose(value, :all_but_cut_of(field))
}

fn Secrets.add_in_any_field(edit self, sought: Sought) {
  @in_prose.swap_remove(sought)  // so that prose isn't searched for it twice
  @in_any_field.add(sought)
}

// A value that's added for two different reasons is looked for wherever either would have it.
fn Secrets.add_in_prose(edit self, value: Str, scope: Scope) {
  sought = Sought(value, :whole_words)
  if @in_any_field.has(sought) { return }
  edit known = @in_prose.get_or_insert(sought, scope)
  if known != scope { known = :all_prose }
}

// ## Searching

// Which of the secrets a text is searched for.
pub type Search =
  | as_kept  // A kept field, a short cut, a band and a mention aren't prose.
  | as_free_text
  | as_long_cut(field: Str)

fn Scope.includes(self, search: Search) -> Bool {
  not (self is :all_but_cut_of(own) and search is :as_long_cut(field) and field == own)
}

pub fn Secrets.kinds_for(self, search: Search) -> [Kind] {
  if search is :as_kept { [] } else { @kinds }
}

// What's sent of a field, which is the first `size` bytes of `text`, and how it's searched.
pub data Excerpt { text: Str, size: Size, search: Search }

pub fn Excerpt.whole(text: Str, search: Search) -> Excerpt {
  Excerpt { text, size: text.size, search }
}

// What a search finds. Details are kept apart because they're labelled with their kind.
pub data Finds { spans: List<Span>, details: List<Detail> }

// Returns what's found in the excerpt, and what starts there and runs on past it.
pub fn Secrets.find(self, excerpt: Excerpt) -> Finds {
  spec kinds = @kinds_for(excerpt.search)
  claim every detail in result.details { kinds.has(detail.kind) }
  claim every index in 0..excerpt.size {
    is_outside_details(excerpt.text, index, kinds) or is_in_any(result.details, index)
  }

  claim if excerpt.search is :as_kept { result.details.is_empty() }

  Excerpt { text, size, search } = excerpt
  var found = @find_written_or_escaped(text[..size], search)
  if size < text.size {
    in_whole = @find_written_or_escaped(text, search)
    found.spans.append(in_whole.spans.filter(span => span.start < size))
    found.details.append(in_whole.details.filter(detail => detail.span.start < size))
  }

  found
}

// Searches the text as it's written, and again as a link is read. The second search takes in the
// replaced values' exact bytes too, since `scrub` only looks for those as they're written.
fn Secrets.find_written_or_escaped(self, text: Str, search: Search) -> Finds {
  spec kinds = @kinds_for(search)
  claim every detail in result.details { kinds.has(detail.kind) }
  claim every index: Int {
    is_outside_details(text, index, kinds) or is_in_any(result.details, index)
  }

  found = @find_as_written(text, search)
  link = links.unescape(text) else return found
  in_link = @find_as_written(link.text, search)
  Finds {
    spans: found.spans + link.find(@replaced, in_link.spans),
    details: found.details
      + in_link.details.map(detail => Detail { ..detail, span: link.as_written(detail.span) }),
  }
}

fn Secrets.find_as_written(self, text: Str, search: Search) -> Finds {
  Finds { spans: @find_values(text, search), details: shapes.find(text, @kinds_for(search)) }
}

// A tag that's already in a text may be another firm's, so it's found too.
fn Secrets.find_values(self, text: Str, search: Search) -> List<Span> {
  words = Words(text)
  var spans = words.find_words(stand_ins.may_hold_tag)
    + words.find_pairs(stand_ins.may_hold_broken_tag)
    + @names.find_lengthened(words)
    + @names.find_joined(words)
  for sought in @in_any_field {
    if words.may_have(sought) { spans.append(words.find(sought)) }
  }

  if not @plain_values.is_empty() { spans.append(readings.plain(text).find(@plain_values)) }
  if search is not :as_kept { spans.append(@find_prose_values(words, search)) }
  spans
}

fn Secrets.find_prose_values(self, words: Words, search: Search) -> List<Span> {
  var spans = addresses.find_stretches(words, @address_stretches)
  for sought, scope in @in_prose {
    if words.may_have(sought) and scope.includes(search) { spans.append(words.find(sought)) }
  }

  spans
}

// Returns whether each byte of the excerpt is `mentioned`, and would be readable in a kept field.
pub fn Secrets.spared(self, excerpt: Excerpt, mentioned: [Bool]) -> List<Bool> {
  claim result.size <= excerpt.size
  claim every index, is_spared in result {
    if is_spared { mentioned.get(index) == true }
  }

  var spared = copy mentioned.first_items(excerpt.size)
  if not spared.has(true) { return [] }
  for span in @find(Excerpt { ..excerpt, search: :as_kept }).spans {
    for index in span.start..min(span.end, excerpt.size) { spared[index] = false }
  }

  spared
}

// ## Terms for claims

// Whether byte `index` of the text is outside every detail that's found, both as the text is
// written and as a link is read.
pub spec fn is_outside_details(text: Str, index: Int, kinds: [Kind]) -> Bool {
  (if shapes.find(text, kinds) returns details { not is_in_any(details, index) })
    and if links.unescape(text) returns unescaped
        and unescaped is some(link)
        and shapes.find(link.text, kinds) returns details {
          every detail in details {
            if link.as_written(detail.span) returns span { not span.start <= index < span.end }
          }
        }
}

spec fn is_in_any(details: [Detail], index: Int) -> Bool {
  any detail in details { detail.span.start <= index < detail.span.end }
}

// This is optional so that a claim can use it without knowing that the search returns.
pub fn Secrets.count_in(self, excerpt: Excerpt) -> Size? {
  found = @find(excerpt)
  found.spans.size + found.details.size
}
