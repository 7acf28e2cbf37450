// Takes a request's secrets out of a text, and puts one customer's stand-ins in their place.
import ./labelling
import ./naming { Namer, Naming }
import ./pieces { Piece }
import ./searching { Finds, is_outside_details, Spellings }
import ./shapes { Kind }

// Whether `shown` is the first `size` bytes of `text` with stand-ins in place of some pieces, and
// no other piece has a byte of an occurrence of the values, even one that runs on past `size`. Nor
// has it a byte of a detail that's found of one of the kinds, unless that byte is `mentioned`.
pub spec fn is_scrubbed(
  shown: [u8],
  text: Str,
  size: Size,
  values: [Text],
  kinds: [Kind],
  mentioned: [Bool],
  naming: Naming,
) -> Bool {
  opaque
  any cut: List<Piece> {
    any parts: List<Text> {
      pieces.tiles(cut, size)
        and parts.size == cut.size
        and shown == parts.join("").bytes
        and every i, piece in cut {
          shows(parts[i], piece, text, values, kinds, mentioned, naming)
        }
    }
  }
}

spec fn shows(
  part: [u8],
  piece: Piece,
  text: Str,
  values: [Text],
  kinds: [Kind],
  mentioned: [Bool],
  naming: Naming,
) -> Bool {
  if piece.is_hidden { return naming.has(part) }
  piece.start <= piece.end <= text.size
    and part == text.bytes[piece.start..piece.end]
    and every index in piece.start..piece.end {
      not pieces.is_part_of_any(text, index, values)
        and (mentioned.get(index) == true or is_outside_details(text, index, kinds))
    }
}

// Whether none of the text's first `size` bytes is part of a value, and the searches for other
// spellings and for shapes find nothing there.
pub spec fn is_clean(
  field: Str,
  text: Str,
  size: Size,
  values: [Text],
  spellings: Spellings,
) -> Bool {
  (every index in 0..size { not pieces.is_part_of_any(text, index, values) })
    and spellings.count_before(field, text, size, values) == 0
}

// Returns the first `size` bytes of a field's text. It hides each of `values` wherever its exact
// bytes are, and whatever `spellings` finds. Of that, a byte that's `mentioned` is only hidden if
// `in_mention` finds it too. The searches see the mentions, so they find no less around them.
pub fn scrub(
  field: Str,
  text: Str,
  size: Size,
  values: [Text],
  spellings: Spellings,
  mentioned: [Bool],
  in_mention: Spellings,
  edit namer: Namer,
) -> Text {
  require size <= text.size, text.is_boundary(size)
  proved require every kind in spellings.kinds { namer.naming.kinds.has(kind) }
  claim is_scrubbed(result, text, size, values, spellings.kinds, mentioned, namer.naming)
  claim if is_clean(field, text, size, values, spellings) { result.bytes == text.bytes[..size] }
  claim identical(namer.naming, old namer.naming)

  Finds { spans, details } = spellings.find_before(field, text, size, values)
  found = spans + details.map(detail => detail.span)
  cut = pieces.split(
    text,
    size,
    values,
    found,
    in_mention.spared(field, text, size, values, mentioned),
  )
  detail_ends = labelling.ends_of(details, size)
  var parts = List<Text>()
  for done, piece in cut {
    invariant parts.size == done
    invariant every i in 0..done {
      shows(parts[i], cut[i], text, values, spellings.kinds, mentioned, namer.naming)
    }

    invariant if is_clean(field, text, size, values, spellings) {
      parts.join("").bytes == text.bytes[..if done == 0 { 0 } else { cut[done - 1].end }]
    }

    prove if is_clean(field, text, size, values, spellings) {
      not pieces.is_part_of_any(text, piece.start, values)
    }

    part = text[piece.start..piece.end]
    parts.push(
      if piece.is_hidden {
        namer.stand_in_for(part, labelling.kind_covering(piece, detail_ends))
      } else {
        part
      }
    )
  }

  parts.join("")
}

// Whether `shown` is one stand-in, or else is the text, which has none of the values in it.
pub spec fn is_whole_or_hidden(shown: [u8], text: [u8], values: [Text], naming: Naming) -> Bool {
  naming.has(shown)
    or (shown == text and every value in values { value.is_empty() or not text.contains(value) })
}

// Hides all of the text if `scrub` would hide any of it. That suits a text whose parts can be
// worked out from each other, as "[…]..39" would give away a 30.
pub fn scrub_whole(
  field: Str,
  text: Str,
  values: [Text],
  spellings: Spellings,
  edit namer: Namer,
) -> Text {
  claim is_whole_or_hidden(result, text, values, namer.naming)
  claim if is_clean(field, text, text.size, values, spellings) { result == text }
  claim identical(namer.naming, old namer.naming)

  if has_secret(field, text, values, spellings) { namer.stand_in_for(text) } else { text }
}

fn has_secret(field: Str, text: Str, values: [Text], spellings: Spellings) -> Bool {
  values.any(value => not value.is_empty() and text.contains(value))
    or not spellings.find_before(field, text, text.size, values).spans.is_empty()
}
