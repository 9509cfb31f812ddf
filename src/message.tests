import ./samples { damaged, piece_of, sample }

type Position = Int where 0 <= it < 12
type Length = Int where 1 <= it <= 6

test "a parcel opens only when its last byte has come" {
  original = sample("note", 10)
  var parcel = Parcel.empty(original.label)
  parcel.add(piece_of(original, 6, 10))
  parcel.add(piece_of(original, 1, 8))

  // The missing byte is a zero, as in the empty parcel, so the digest alone would pass.
  expect "{parcel.gaps()}" == "0" and parcel.open() is none
  parcel.add(piece_of(original, 0, 3))
  expect parcel.open() == original
}

test "a complete parcel with a damaged piece doesn't open" {
  original = sample("note", 10)
  var parcel = Parcel.empty(original.label)
  parcel.add(piece_of(original, 0, 9))
  parcel.add(damaged(piece_of(original, 9, 10)))
  expect parcel.is_complete() and parcel.open() is none
}

test "pieces in any order make up the original" (parts: List<(Position, Length)>) {
  original = sample("note", 12)
  var parcel = Parcel.empty(original.label), has_come = List.filled(12, false)
  for (start, length) in parts {
    piece = piece_of(original, start, min(start + length, 12))
    parcel.add(piece)
    for at in start..piece.span.end { has_come[at] = true }

    expect parcel.piece(piece.span) == piece
    expect parcel.gaps().byte_count() == has_come.count(it_has => not it_has)
    expect parcel.open() == if has_come.has(false) { none } else { some(original) }
  }
}
