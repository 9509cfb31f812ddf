# postround

Mountain farms have no data link, but the postwoman passes each for a minute or two. Her device and
the farm's relay compare which byte ranges they hold, and then trade pieces of messages, urgent ones
first. `postround` simulates the rounds, and lists what was delivered and the exact gaps in the rest.

    stet build -o tmp/postround
    tmp/postround run examples/three-days.txt
    tmp/postround run examples/three-days.txt --diary    # also tells what each contact sent
    tmp/postround invent --seed 7 --drops 50 | tmp/postround run -

The first run prints this. Bytes count from 0, and a range includes both its ends.

    Delivered: 2
      vet: alp to village, urgent, 38 bytes, posted on day 1
        arrived on day 1; the receipt returned on day 3
        > The brown cow is calving. Please come.
      forms: village to larch, routine, 5,000 bytes, posted on day 2
        arrived on day 2; village keeps it, as the receipt is with ben

    Not delivered: 1
      photos: alp to village, routine, 12,000 bytes, posted on day 1
        missing 4,700 bytes: 1600-3699, 9400-11999
        rosa is carrying 1600-3699, 9400-10099

It exits with 0 even if there are gaps, with 1 for a mistake in the scenario, with 2 for a wrong
option or a file that can't be read, and with 3 if its output couldn't be written.

## Scenarios

Things happen in the order of the lines. Indents and blank lines are ignored, and so is a line that
begins with `#`. A comment needs a line of its own, so a name of a farm, carrier, depot or message that
begins with `#` is refused. A `#` is fine later in a name, or anywhere in a text.

| Line | Meaning |
|-|-|
| `farms alp village` | Names some farms. |
| `carriers rosa ben` | Names some carriers. |
| `depots office hut` | Names some depots, which can't send or be sent a message. |
| `serves rosa alp larch` | Says which farms she takes mail for, from this line on. Until then she has no list, and serves them all. |
| `rate 100` | The most bytes in a piece, which takes a second. It's 100 unless you set it. |
| `day 1` | Starts a later day. |
| `send vet from alp to village urgent text Please come.` | Posts a message, `urgent` or `routine`. |
| `send photos from alp to village routine size 12000` | Posts that many random bytes. |
| `send claim from alp to village routine express size 15000` | Marks a message express. It works with `text` too. |
| `round rosa` | Says who makes the passes that follow, that day. |
| `pass alp 90s` | The carrier is in range of that farm or depot for 90 seconds. |
| `pass alp 90s drop 40s` | The connection drops after 40, and the frame in the air is lost. |

A scenario that names no farms is refused, so empty input doesn't pass for success.

A scenario's messages, texts included, may have 1,000,000,000 bytes in all. The first `send` that goes
over is refused, before anything is played. A scenario within the limit can still run out of memory,
since each node that holds part of a message keeps room for all of it.

`invent` refuses at once, with the exit code 2, if (days + 1) × (farms + messages) is over 5,000,000.

## A contact at a farm

The radio carries one frame a second, in either direction (src/contact.stet).

1. The carrier (src/carrier.stet) reports the ranges that she holds of the farm's messages, and hands
   over the receipts for them.
2. The farm (src/farm.stet) reports the ranges that it holds of messages to it, and its new receipts.
3. Each sends what the other lacks, with urgent messages first, and express ones first within each
   urgency (src/plan.stet). A farm resumes a message at the last piece that it sent to anyone, so a
   substitute repeats at most that piece before she takes what nobody has yet.
4. A message is overdue from the seventh day after it was posted. Pieces 11 to 20, 31 to 40 and so on
   go to the oldest overdue message on either side, though never to a routine one while urgent bytes
   could move. A contact of ten pieces or fewer has no such share.
5. When a message is whole and has the right SHA-256 digest, the farm delivers it and sends a receipt.

## Express messages

Short messages usually go first. To put a long one at the front of the queue, write `express` once,
just after `urgent` or `routine`. The word is still fine as a name, or in a text.

Its pieces then go ahead of those of unmarked messages, in either direction, however many bytes it has
to send, and even if the receiver can't have it whole yet. Express messages go in the usual order among
themselves. Two things still come before the mark:
- Urgency. A routine express message waits for every urgent one that has bytes to move.
- The overdue share. Those pieces go to the oldest overdue message, marked or not.

The mark travels with the message, so it counts on every leg, at depots too. The summary shows it:

    claim: alp to village, routine express, 15,000 bytes, posted on day 1

## Depots

Carriers leave pieces and receipts for each other at a depot. This is examples/two-rounds.txt:

    farms alp larch mill
    carriers rosa ida
    depots office
    serves rosa alp larch
    serves ida mill

    day 1
      send vet from alp to mill urgent text The brown cow is calving.
      send photos from larch to mill routine size 3000
      round rosa
        pass alp 60s
        pass larch 60s
        pass office 60s drop 23s
      round ida
        pass office 15s
        pass mill 10s
        pass office 2s

`tmp/postround run examples/two-rounds.txt` prints:

    Delivered: 1
      vet: alp to mill, urgent, 25 bytes, posted on day 1
        arrived on day 1; alp keeps it, as the receipt is with ida and office
        > The brown cow is calving.

    Not delivered: 1
      photos: larch to mill, routine, 3,000 bytes, posted on day 1
        missing 2,400 bytes: 600-2999
        rosa is carrying 600-2999
        ida is carrying 600-1199
        office is holding 600-1999

A contact at a depot (src/depot.stet) has the same timing, drops and order of pieces as one at a farm.
The farms that a carrier serves matter only here.

1. The carrier reports the ranges that she holds, and every receipt that she has ever had. The depot
   keeps the receipts for good, and gives up those messages' pieces.
2. The depot reports the ranges that it holds, and each receipt that she has never had, if she serves
   the sender or holds pieces of the message. She gives up those pieces, and carries the receipt.
3. If she serves a message's destination, the depot gives her the bytes that it has and she lacks. If
   she doesn't, she gives it those that she has and it lacks. Both keep their own copies.
4. A depot resumes a message as a farm does, at the first byte of the last piece of it that it sent to
   anyone, even if a drop lost that piece. It goes on to the end, and then back to the start, skipping
   what she has or it lacks. Each depot keeps its own place, which receiving bytes doesn't move.

Until a carrier has a `serves` list, she both takes what she lacks and gives the depot what it lacks,
whatever the destination. So she can take mail between two depots, and one message may move both ways
in a contact. Each direction is ranked by its own bytes to send. Where the two tie, as they always do
for the overdue share, her bytes go first, but only when both sides offer that message. If she offers
another message first, the depot's bytes of the tied one may go before hers. With a list, even of every
farm, she gives only mail for farms outside it.

## Limits

- One long express message can hold up all later mail of its urgency, even overdue mail, since the
  older message gets the overdue share too.
- Receipts take time too, so a pass under 23 seconds may have no overdue share.
- A scenario that was cut short may read as a whole one.
- Ten years with a depot take about two minutes, since each contact there goes through all the receipts
  so far. That's for four rounds and ten messages daily. One year takes under a second, and three about
  six seconds.

## What's proved and what's tested

The proofs cover the simulation, from the posting of a message to the lists of deliveries and gaps.
Of reading a scenario, they show only that an accepted one has a farm. They don't cover printing those
lists, and say nothing of a run that panics or never ends. They rely on a radio that never damages
bytes, as the simulated one doesn't. One rule is proved even for damaged pieces: a farm delivers a
message only if it's whole and has the right digest.

Proved, after any posts and passes (src/valley.stet):
- A message is delivered only when every byte has come, and it's the very message that was posted,
  however its pieces overlapped and whoever carried them. A delivery is never lost or replaced.
- No message is lost: its sender has it until its destination does. The sender lets go only in a
  contact with a carrier who came with the receipt, and carriers and depots only have receipts for
  messages that were delivered.
- A message is express at every node that holds any of it, or at none, just as it was posted.
- Reaching a depot is never delivery: passing a depot changes no farm.
- Once a depot or a carrier has had a message's receipt, it keeps none of its bytes and is sent none.
- Each message is listed once, as delivered or not. Its gaps are exactly the bytes that its
  destination lacks. Each carrier or depot that holds some of them is listed with just those, and no
  other is.

Proved of every contact, at a farm or a depot, however it ends (src/contact.stet, src/rules.stet and
src/depot_rules.stet):
- No byte is sent that its receiver reported holding, or whose receipt was in that report. The ranges
  in the reports are true to what the nodes hold.
- No byte is sent twice in the same direction.
- No routine bytes are sent while urgent ones wait, on either side, however overdue they are.
- The overdue share (pieces 11 to 20, 31 to 40 and so on) never goes to a message while an older,
  overdue one of the same urgency has bytes to move. Older means the earlier day, then the first name.
- An express message goes ahead of unmarked ones of the same urgency, on either side. The one exception
  is that an older, overdue message may have the overdue share.
- A contact only stops when the time is up, the connection drops or every byte that could move has
  been sent.
- Each node ends with the bytes that it had and those that arrived, so a drop loses nothing that got
  through. A carrier or a depot gives up pieces only for the message's receipt.
- A carrier stops carrying a receipt only once the sender has let the message go, and a depot never
  loses one.

Also proved of every contact at a depot:
- If the carrier's report gets through, the depot has every receipt that she has ever had.
- If the depot's report gets through, she gains each of its receipts that she has never had, provided
  that she serves the sender or holds pieces of the message. No other receipt passes either way.
- The depot sends bytes only for a destination that she serves. If she has a list, she sends them only
  for one that's not on it.
- A carrier with no list ends with the same bytes as the depot, unless the time runs out or the
  connection drops.
- No byte is sent twice, even back the way it came.

That a message ever arrives isn't proved. That and the rest are only tested, mostly by an auditor that
follows generated rounds a byte at a time, and predicts each piece and the printed summary
(src/audit.tests):
- That after enough clear rounds every message arrives, every receipt returns and no pieces are left
  behind. That includes carriers who pass only the farms that they serve and one shared depot.
- That eleven pieces of one urgency in a contact always include one for its oldest overdue message. So
  newer messages can't stop that one from arriving, unless they're more urgent or the passes are too
  short for an overdue share.
- The rest of the order of pieces, such as shorter messages first, and which of two express ones, or of
  one message's two directions, goes first.
- Where a farm, a depot or an interrupted message resumes, so that a substitute repeats at most one
  piece.
- That pieces are as long as the rate allows, and that a contact does stop when its time is up or its
  connection drops.
- That receipts are passed on at farms: a carrier hears each one just once, and the sender lets go as
  soon as she gets it through.
- That no byte is sent to a farm that delivered its message in an earlier contact.
- That a carrier has no list until her first `serves` line, and serves every farm until then.
- The days of a delivery and of its receipt's return, where a receipt is said to be, which receipts the
  diary lists, and the order of carriers and depots in the summary.
- Reading a scenario, with its names, its express marks and its limit, playing its lines in order,
  counting the missing bytes, and putting the lists and the diary into words.
- `invent` and its limit, and that a refusal prints nothing on standard output.

Checked at run time: that a carrier or a depot only sends bytes that it holds, a farm only accepts
pieces that are addressed to it, and no message is posted twice or to its own sender.
