// Messages, the pieces that they travel in, and the copies that nodes build up from those pieces.
import sha256
import ./ranges { Ranges, Span }

pub type Priority = urgent | routine
pub type MessageSize = Size where it > 0

// Travels with every piece and receipt. Nodes know a message by its whole label, digest included,
// so a piece or a receipt can't be mistaken for that of another message with the same name.
pub data Label {
  name: Text,
  from: Text,
  to: Text,
  priority: Priority,
  is_express: Bool,
  day: Int,  // when it was posted
  size: MessageSize,
  digest: [u8; 32],
}

pub fn Label.every_byte(self) -> Ranges { Ranges.of(Span { start: 0, end: @size }) }

// The older of two messages has the earlier day, or else the first name.
pub spec fn Label.is_as_old_as(self, other: Label) -> Bool {
  @day < other.day or (@day == other.day and @name <= other.name)
}

pub data Piece { label: Label, span: Span, bytes: List<u8> }
  where span.end <= label.size and bytes.size == span.end - span.start

// Each byte of the piece is the one that `body` has at that position.
pub spec fn Piece.is_from(self, body: [u8]) -> Bool {
  body.size == @label.size
    and every at in @span.start..@span.end { @bytes[at - @span.start] == body[at] }
}

pub type Message { pub readonly label: Label, pub readonly body: List<u8> }
  // A message is whole, and has the digest that its sender put on the label.
  claim @body.size == @label.size and sha256.sha256(@body) == @label.digest

// The piece was cut from this message, or else it's part of some other one.
pub spec fn Piece.is_true_to(self, original: Message) -> Bool {
  @label != original.label or @is_from(original.body)
}

pub data Envelope {
  name: Text,
  from: Text,
  to: Text,
  priority: Priority,
  is_express: Bool = false,
  day: Int,
}

pub fn Message.seal(envelope: Envelope, take body: List<u8>) -> Message {
  require not body.is_empty()
  claim result.body == old body
  claim result.label.name == envelope.name and result.label.day == envelope.day
  claim result.label.from == envelope.from and result.label.to == envelope.to
  claim result.label.priority == envelope.priority
  claim result.label.is_express == envelope.is_express

  Envelope { name, from, to, priority, is_express, day } = envelope
  digest = sha256.sha256(body)
  label = Label { name, from, to, priority, is_express, day, size: body.size, digest }
  Message { label, body }
}

pub fn Message.piece(self, span: Span) -> Piece {
  require span.end <= @label.size
  claim result.label == @label and result.span == span and result.is_from(@body)

  Piece { label: @label, span, bytes: @body[span.start..span.end] }
}

// As much of a message as one node has received.
pub type Parcel { pub readonly label: Label, pub readonly held: Ranges, bytes: List<u8> }
  claim @bytes.size == @label.size

// Each byte that's held is the one that `body` has at that position.
pub spec fn Parcel.is_from(self, body: [u8]) -> Bool {
  body.size == @label.size
    and every at in 0..body.size { not @held.has(at) or @bytes[at] == body[at] }
}

pub fn Parcel.empty(label: Label) -> Parcel {
  claim result.label == label and result.held.is_empty()

  Parcel { label, held: Ranges.empty(), bytes: List.filled(label.size, u8(0)) }
}

pub fn Parcel.add(edit self, piece: Piece) {
  require piece.label == @label
  claim @label == old @label
  claim every at: Size { @held.has(at) == ((old @held).has(at) or piece.span.has(at)) }

  // Pieces of the original make up the original, in any order and however they overlap.
  claim every body: List<u8> {
    if (old self).is_from(body) and piece.is_from(body) { @is_from(body) }
  }

  @bytes[piece.span.start..piece.span.end].copy_from(piece.bytes)
  @held.add(piece.span)
}

pub fn Parcel.piece(self, span: Span) -> Piece {
  require span.end <= @label.size and Ranges.of(span).without(@held).is_empty()
  claim result.label == @label and result.span == span
  claim every body: List<u8> {
    if @is_from(body) { result.is_from(body) }
  }

  Piece { label: @label, span, bytes: @bytes[span.start..span.end] }
}

pub fn Parcel.gaps(self) -> Ranges {
  claim every at: Size { result.has(at) == (at < @label.size and not @held.has(at)) }

  @label.every_byte().without(@held)
}

pub fn Parcel.is_complete(self) -> Bool {
  claim result == every at in 0..@label.size { @held.has(at) }

  @gaps().is_empty()
}

// Returns the message, if every byte is here and the digest is the one on the label.
pub fn Parcel.open(self) -> Message? {
  claim (result is not none) == (@is_complete() and sha256.sha256(@bytes) == @label.digest)
  claim if result is some(message) { message.label == @label }
  claim every body: List<u8> {
    if @is_from(body) and result is some(message) { message.body == body }
  }

  // A whole and faithful copy is never taken for a damaged one.
  claim every original: Message {
    if original.label == @label and @is_from(original.body) and @is_complete() {
      result is not none
    }
  }

  if not @is_complete() or sha256.sha256(@bytes) != @label.digest { return none }
  Message { label: @label, body: @bytes }
}
