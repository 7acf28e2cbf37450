// Lemmas about `restoration`.
part of stand_ins

// No stand-in has a `[` inside it, so a text can be cut before one.
proof fn restores_in_parts(text: [u8], cut: Size, originals: Originals) {
  decreases cut
  require cut == text.size or (cut < text.size and text[cut] == '[')
  claim restoration(text, originals)
    == restoration(text[..cut], originals) + restoration(text[cut..], originals)

  if cut == 0 or cut == text.size { return }

  if originals.entry_list().first_where(own => text.starts_with(own.key)) is some(own) {
    restores_in_parts(text[own.key.size..], cut - own.key.size, originals)
  } else {
    restores_in_parts(text[1..], cut - 1, originals)
  }
}

proof fn needs_a_bracket(text: [u8], originals: Originals) {
  decreases text.size
  require not text.has('[')
  claim restoration(text, originals) == text

  if text.size > 0 { needs_a_bracket(text[1..], originals) }
}

proof fn leaves_others(text: [u8], originals: Originals) {
  claim if every known, _ in originals { not text.contains(known) } {
    restoration(text, originals) == text
  }

  if every known, _ in originals { not text.contains(known) } {
    leaves_others_from(text, 0, originals)
  }
}

proof fn leaves_others_from(text: [u8], at: Size, originals: Originals) {
  decreases text.size - at
  require at <= text.size, every known, _ in originals { not text.contains(known) }
  claim restoration(text[at..], originals) == text[at..]

  if at == text.size { return }
  prove every own in originals.entry_list() { not appears_at(text, own.key, at) }
  leaves_others_from(text, at + 1, originals)
}
