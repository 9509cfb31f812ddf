# Notes

## Rules that must always hold
They hold at farms and at depots alike. README.md explains their terms.

1. A message is delivered only once, when every byte is at its destination, and it matches the
   original. Reaching a depot is never delivery.
2. A farm keeps its message until the destination's receipt returns.
3. Nothing that the receiver has just reported holding is sent during that contact, and no byte is
   sent twice in a contact. No depot or carrier is sent bytes of a message whose receipt it has had.
4. No routine bytes are sent, in either direction, while urgent ones could be, however overdue they
   are, and for as long as urgent ones keep coming.
5. A dropped connection costs only the frame that was in the air. The transfer resumes on a later day,
   or through any other carrier, who repeats at most one piece before she gets the bytes that follow.
6. The gaps that are listed are exactly the bytes that the destination lacks.
7. In a contact that carries eleven or more pieces of one urgency, the oldest overdue message of that
   urgency with bytes to move gets at least one.
8. A depot gives up bytes only for their message's receipt, and keeps receipts for good.
9. When carriers keep making long, clear passes of the farms that they serve and one shared depot,
   every message between those farms arrives, its receipt returns, and none of them or the depot
   keeps its pieces.
10. A message is express at every node that holds any of it, or at none.
11. A carrier with no list leaves a long, clear pass of a depot holding the same bytes as the depot.
12. A refusal prints nothing on standard output.

## Other rules
- A piece is as long as the rate allows, but ends at a byte that the receiver has or the sender lacks.
- A dropped connection stays down for the rest of that pass. To reconnect, write a second pass.
- A farm offers a message to every carrier until the receipt returns, even if it has already arrived.
- A carrier brings back only receipts, and doesn't tell a sender which bytes the destination has.
- Farms don't hold other farms' pieces, and carriers hand pieces to each other only by way of a depot.
- A carrier keeps her pieces until she gets the message's receipt, from its destination or a depot. She
  carries a receipt until the sender has answered the report that held it. She remembers it for good,
  to tell depots, and is never sent it again.
- At a depot, the diary lists only the receipts that are new to their receiver, in the order that the
  giver got them. At a farm it lists each one that she brings, even if the farm has had it.
- A receipt has returned only once it reaches the sender. Until then it's listed as with the carriers
  and then the depots that have it, each in the order of naming.
- A farm or a carrier that finds the wrong digest on a whole message throws all of it away, and is sent
  it again. A depot doesn't look at digests, since it gives up bytes only for a receipt.
- A message has at least one byte, a name of its own, and a destination other than its sender.
- Farms, carriers and depots have different names, and are named before they're used. `rate` comes
  before the first day, and the last one counts.
- A carrier without a `serves` line serves even the farms that are named later. A farm that's twice in
  a list counts once.
- A scenario's lines end in LF, CR LF or CR.
- A delivered text is shown with U+FFFD in place of each line separator, control character other than
  a tab, and direction override, embedding or isolate, so that it can't control the terminal. The plain
  marks U+200E, U+200F and U+061C are shown as they are, but a name can't have them. The message itself
  is unchanged.
- A text counts toward a scenario's limit by its bytes in UTF-8. `invent` doesn't apply the limit, so
  `run` refuses an invented scenario of more than about 125,000 messages.
- A scenario that needs more memory than the machine has ends with the exit code 102, unless the
  system kills it first.
