// Divides a text into the pieces that a worker may see and the pieces that have to be hidden.

// The bytes from `start` up to `end`.
pub data Span { start: Size, end: Size }
pub data Piece { start: Size, end: Size, is_hidden: Bool }

// Whether byte `index` of the text is part of an occurrence of `value`.
pub spec fn is_part_of(text: [u8], index: Int, value: [u8]) -> Bool {
  any at in 0..index + 1 { index < at + value.size and appears_at(text, value, at) }
}

pub spec fn is_part_of_any(text: [u8], index: Int, values: [Text]) -> Bool {
  any value in values { is_part_of(text, index, value.bytes) }
}

spec fn is_in_any(spans: [Span], index: Int) -> Bool {
  any span in spans { span.start <= index < span.end }
}

// Whether byte `index` is in one of the spans, and isn't spared.
spec fn is_covered(spans: [Span], spared: [Bool], index: Int) -> Bool {
  is_in_any(spans, index) and spared.get(index) != true
}

// Divides the first `size` bytes of the text. It hides each occurrence of the values, even where
// they overlap or run on past `size`, and each byte of `also_hidden` that isn't `spared`. Those can
// only add to what's hidden, so no slip in the code that finds them can let a value through.
pub fn split(
  text: [u8],
  size: Size,
  values: [Text],
  also_hidden: [Span],
  spared: [Bool] = [],
) -> List<Piece> {
  require size <= text.size, spared.size <= text.size
  require every span in also_hidden { span.end <= text.size }

  // The pieces are all of those bytes, in order.
  claim tiles(result, size)

  // **No leak.** Not one byte of a value is in a piece that a worker sees.
  claim every piece in result {
    every index in piece.start..piece.end {
      if is_part_of_any(text, index, values) { piece.is_hidden }
    }
  }

  // Nor is a byte of the other spans, unless it's spared.
  claim every piece in result {
    every index in piece.start..piece.end {
      if is_covered(also_hidden, spared, index) { piece.is_hidden }
    }
  }

  // Nothing else is hidden.
  claim every piece in result {
    every index in piece.start..piece.end {
      if piece.is_hidden {
        is_part_of_any(text, index, values) or is_covered(also_hidden, spared, index)
      }
    }
  }

  var mask = List.filled(text.size, false)
  for done, span in also_hidden {
    invariant every index in 0..mask.size { mask[index] == is_in_any(also_hidden[..done], index) }

    hide(edit mask, span.start, span.end)
  }

  for index, is_spared in spared {
    if is_spared { mask[index] = false }
  }

  for done, value in values {
    invariant every index in 0..mask.size {
      if is_covered(also_hidden, spared, index) { mask[index] }
    }

    invariant every index in 0..mask.size {
      if mask[index] {
        is_part_of_any(text, index, values) or is_covered(also_hidden, spared, index)
      }
    }

    // Each value so far is hidden wherever it occurs, which is why none leaks.
    invariant every index in 0..mask.size {
      every i in 0..done {
        if is_part_of(text, index, values[i].bytes) { mask[index] }
      }
    }

    hide_occurrences(edit mask, text, value.bytes)
  }

  runs_of(mask[..size])
}

pub spec fn tiles(pieces: [Piece], size: Int) -> Bool {
  (pieces.last()?.end else 0) == size and every i, piece in pieces {
    piece.start < piece.end <= size and piece.start == if i == 0 { 0 } else { pieces[i - 1].end }
  }
}

fn hide(edit mask: [Bool], start: Size, end: Size) {
  require end <= mask.size
  claim every index in 0..mask.size { mask[index] == ((old mask)[index] or start <= index < end) }

  for index in start..end { mask[index] = true }
}

fn hide_occurrences(edit mask: [Bool], text: [u8], value: [u8]) {
  require mask.size == text.size
  claim every index in 0..mask.size {
    mask[index] == ((old mask)[index] or is_part_of(text, index, value))
  }

  var occurrence_end = 0
  for index in 0..text.size {
    invariant occurrence_end == 0
      or (occurrence_end - value.size < index
        and appears_at(text, value, occurrence_end - value.size))
    invariant every at in 0..index {
      if appears_at(text, value, at) { at + value.size <= occurrence_end }
    }

    if text[index..].starts_with(value) { occurrence_end = index + value.size }
    if index < occurrence_end { mask[index] = true }
  }
}

fn runs_of(mask: [Bool]) -> List<Piece> {
  claim tiles(result, mask.size)
  claim every piece in result {
    every index in piece.start..piece.end { mask[index] == piece.is_hidden }
  }

  var pieces = List<Piece>(), start = 0
  for index, is_hidden in mask {
    end = index + 1
    if end == mask.size or mask[end] != is_hidden {
      pieces.push(Piece { start, end, is_hidden })
      start = end
    }
  }

  pieces
}
