// Takes a request's secrets out of a text, and puts one customer's stand-ins in their place.
import ./labelling
import ./naming { Namer, Naming }
import ./pieces { Piece }
import ./searching { Excerpt, Finds, is_outside_details, Secrets }
import ./shapes { Kind }

// Whether `shown` is the first `size` bytes of `text` with stand-ins in place of some pieces, and
// no other piece has a byte of an occurrence of the values, even one that runs on past `size`. Nor
// has it a byte of a detail that's found of one of the kinds, unless that byte is `mentioned`.
pub spec fn is_scrubbed(
  shown: [u8],
  text: Str,
  size: Size,
  values: [Text],
  kinds: [Kind],
  mentioned: [Bool],
  naming: Naming,
) -> Bool {
  opaque
  any cut: List<Piece> {
    any parts: List<Text> {
      pieces.tiles(cut, size)
        and parts.size == cut.size
        and shown == parts.join("").bytes
        and every i, piece in cut {
          shows(parts[i], piece, text, values, kinds, mentioned, naming)
        }
    }
  }
}

spec fn shows(
  part: [u8],
  piece: Piece,
  text: Str,
  values: [Text],
  kinds: [Kind],
  mentioned: [Bool],
  naming: Naming,
) -> Bool {
  if piece.is_hidden { return naming.has(part) }
  piece.start <= piece.end <= text.size
    and part == text.bytes[piece.start..piece.end]
    and every index in piece.start..piece.end {
      not pieces.is_part_of_any(text, index, values)
        and (mentioned.get(index) == true or is_outside_details(text, index, kinds))
    }
}

// Whether no byte of the excerpt is part of a replaced value, and its search finds nothing there.
pub spec fn is_clean(excerpt: Excerpt, secrets: Secrets) -> Bool {
  (every index in 0..excerpt.size {
    not pieces.is_part_of_any(excerpt.text, index, secrets.replaced)
  }) and secrets.count_in(excerpt) == 0
}

// Returns the excerpt with each replaced value hidden wherever its exact bytes are, and whatever
// its search finds. Of that, a byte that's `mentioned` is only hidden if it would be in a kept
// field. The searches see the mentions, so they find no less around them.
pub fn scrub(excerpt: Excerpt, mentioned: [Bool], secrets: Secrets, edit namer: Namer) -> Text {
  spec values = secrets.replaced
  spec kinds = secrets.kinds_for(excerpt.search)
  require excerpt.size <= excerpt.text.size, excerpt.text.is_boundary(excerpt.size)
  proved require secrets.kinds == namer.naming.kinds
  claim is_scrubbed(result, excerpt.text, excerpt.size, values, kinds, mentioned, namer.naming)
  claim if is_clean(excerpt, secrets) { result.bytes == excerpt.text.bytes[..excerpt.size] }
  claim identical(namer.naming, old namer.naming)

  Excerpt { text, size, .. } = excerpt
  Finds { spans, details } = secrets.find(excerpt)
  found = spans + details.map(detail => detail.span)
  cut = pieces.split(text, size, secrets.replaced, found, secrets.spared(excerpt, mentioned))
  detail_ends = labelling.ends_of(details, size)
  var parts = List<Text>()
  for done, piece in cut {
    invariant parts.size == done
    invariant every i in 0..done {
      shows(parts[i], cut[i], text, values, kinds, mentioned, namer.naming)
    }

    invariant if is_clean(excerpt, secrets) {
      parts.join("").bytes == text.bytes[..if done == 0 { 0 } else { cut[done - 1].end }]
    }

    prove if is_clean(excerpt, secrets) { not pieces.is_part_of_any(text, piece.start, values) }

    part = text[piece.start..piece.end]
    parts.push(
      if piece.is_hidden {
        namer.stand_in_for(part, labelling.kind_covering(piece, detail_ends))
      } else {
        part
      }
    )
  }

  parts.join("")
}

// Whether `shown` is one stand-in, or else is the text, which has none of the values in it.
pub spec fn is_whole_or_hidden(shown: [u8], text: [u8], values: [Text], naming: Naming) -> Bool {
  naming.has(shown)
    or (shown == text and every value in values { value.is_empty() or not text.contains(value) })
}

// Hides all of the text if a kept field would have any of it hidden. That suits a text whose parts
// can be worked out from each other, as "[…]..39" would give away a 30.
pub fn scrub_whole(text: Str, secrets: Secrets, edit namer: Namer) -> Text {
  claim is_whole_or_hidden(result, text, secrets.replaced, namer.naming)
  claim if is_clean(Excerpt.whole(text, :as_kept), secrets) { result == text }
  claim identical(namer.naming, old namer.naming)

  if has_secret(text, secrets) { namer.stand_in_for(text) } else { text }
}

fn has_secret(text: Str, secrets: Secrets) -> Bool {
  secrets.replaced.any(value => not value.is_empty() and text.contains(value))
    or not secrets.find(Excerpt.whole(text, :as_kept)).spans.is_empty()
}
