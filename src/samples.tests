// Helpers for the tests of several modules.
import ./message { Envelope, Message, Piece, Priority }
import ./radio { Window }
import ./ranges { Ranges, Span }

pub const ample = Window { seconds: 100 }

// A message from alp to village, whose neighboring bytes all differ.
pub fn sample(
  name: Str,
  size: Size,
  priority: Priority = :routine,
  is_express: Bool = false,
) -> Message {
  envelope = Envelope { name, from: "alp", to: "village", priority, is_express, day: 1 }
  Message.seal(envelope, List.filled_by(size, at => u8(at % 251)))
}

pub fn piece_of(original: Message, start: Size, end: Size) -> Piece {
  original.piece(Span { start, end })
}

pub fn damaged(piece: Piece) -> Piece { Piece { ..piece, bytes: piece.bytes.map(byte => ~byte) } }

pub fn positions(ranges: Ranges) -> List<Int> {
  var all = List<Int>()
  for span in ranges.spans {
    for at in span.start..span.end { all.push(at) }
  }

  all
}
