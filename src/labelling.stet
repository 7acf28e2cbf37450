// Says which kind of detail a hidden piece of a text is labelled as, if any.
import ./pieces { Piece }
import ./shapes { Detail, Kind }

// For each kind that's found and each byte, the furthest end of a detail that starts by that byte.
pub type DetailEnds = Map<Kind, List<Size>>

pub fn ends_of(details: [Detail], size: Size) -> DetailEnds {
  claim every kind, _ in result {
    any detail in details { detail.kind == kind }
  }

  var by_kind = DetailEnds()
  for Detail { kind, span } in details {
    edit ends = by_kind.get_or_insert_by(kind, () => List.filled(size, Size(0)))
    ends[span.start] = max(ends[span.start], span.end)
  }

  for _, edit ends in by_kind {
    for at in 1..size { ends[at] = max(ends[at - 1], ends[at]) }
  }

  by_kind
}

// Returns the first kind that has a detail that covers a hidden piece. The detail may start before
// the piece, if a mention is left readable in it.
pub fn kind_covering(piece: Piece, detail_ends: DetailEnds) -> Kind? {
  Kind.all.first_where(
    kind => detail_ends.get(kind) is some(ends) and ends[piece.start] >= piece.end
  )
}
