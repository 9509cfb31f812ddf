# Notes

## Open questions
- **What does "finishing urgent messages first" mean among equally urgent ones?** For now, each side
  offers a message that the receiver can have whole, if there is one, and then the one with the fewest
  bytes to send. Of the two offers, the one with fewer bytes goes first. So a steady stream of short or
  urgent messages can hold a long one back for as long as it lasts, even one that the carrier has
  brought whole to its destination. The alternative is to hand over first, which would make a short
  upload wait for a long delivery.
- **Should a carrier tell the sender which bytes the destination has?** For now, she only brings back
  a receipt for the whole message. So she may spend a contact on bytes that she has heard the
  destination report, and a substitute takes a delivered urgent message before a waiting routine one.
- **May a farm hold other farms' pieces, or one carrier hand them to another?** For now, no. A message
  only arrives if carriers pass both its ends, and the same goes for its receipt.
- **Can the radio damage bytes?** The spec only names dropped connections, so the simulated one
  doesn't. The nodes still check each whole message against its SHA-256 digest. On a radio that did,
  they would need a checksum for each piece too: a carrier with one damaged piece spoils the message
  each time that she's the first to reach its destination.

## Rules that must always hold
1. A message is delivered only when every byte is there, and it matches the original.
2. A farm keeps its message until the destination's receipt returns.
3. Nothing that the receiver has just reported holding is sent during that contact.
4. No routine bytes are sent, in either direction, while urgent ones could be.
5. A dropped connection costs only the frame that was in the air. The transfer resumes on a later day,
   or through another carrier.
6. The gaps that are listed are exactly the bytes that the destination lacks.
7. No message is delivered twice.

## Other rules
- A report or a receipt takes one second, however long it is, and so does a piece, however short.
- Messages that tie for the radio go in the order of the day they were posted, and then by name.
- A piece is as long as the rate allows, but ends at a byte that the receiver has or the sender lacks.
- A carrier hands a message over from its first missing byte. A farm that resumes one goes on to its
  end, and then back to its start.
- A dropped connection stays down for the rest of that pass. To reconnect, write a second pass.
- A farm offers a message to every carrier until the receipt returns, even if it has already arrived.
- A carrier keeps her pieces until she gets the message's receipt from its destination. She keeps a
  receipt until the sender has answered the report that held it, and is never sent it again.
- A node that finds the wrong digest on a whole message throws all of it away, and is sent it again.
- A message has at least one byte, a name of its own, and a destination other than its sender.
- Farms and carriers have different names, and are named before they're used. `rate` comes before the
  first day, and the last one counts.
- A scenario's lines end in LF, CR LF or CR.
- A delivered text is shown with U+FFFD in place of each direction mark, line separator or control
  character other than a tab, so that it can't control the terminal. The message itself is unchanged.
- Every node that holds part of a message keeps room for all of it in memory. A scenario that needs
  more than the machine has ends with the exit code 102, unless the system kills it first.
