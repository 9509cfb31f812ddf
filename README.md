# postround

Mountain farms have no data link, but the postwoman passes each of them for a minute or two. In that
time her device and the farm's relay trade pieces of messages, which she carries on to other farms.
When a farm has the whole of a message, it issues a receipt, and she carries that back. The sender
keeps its message until the receipt returns, so a transfer that's cut off can go on another day, or
through another carrier.

`postround` simulates those rounds. You give it a scenario, which is a text file of messages and
passes. It lists what was delivered, and the exact gaps in the rest.

## Running a scenario

This scenario is examples/three-days.txt:

    # Rosa's radio drops at the alp on day 1, and Ben stands in for her on day 2.
    farms alp larch village
    carriers rosa ben
    rate 100

    day 1
      send photos from alp to village routine size 12000
      send vet from alp to village urgent text The brown cow is calving. Please come.
      round rosa
        pass alp 90s drop 40s
        pass village 20s

    day 2
      send forms from village to larch routine size 5000
      round ben
        pass alp 60s
        pass village 120s
        pass larch 60s

    day 3
      round rosa
        pass alp 60s drop 10s

Build the program, and play it:

    stet build -o tmp/postround
    tmp/postround run examples/three-days.txt

It prints this summary. Bytes count from 0, and a range includes both its ends.

    Delivered: 2
      vet: alp to village, urgent, 38 bytes, posted on day 1
        arrived on day 1; the receipt returned on day 3
        > The brown cow is calving. Please come.
      forms: village to larch, routine, 5,000 bytes, posted on day 2
        arrived on day 2; village keeps it, as the receipt is with ben

    Not delivered: 1
      photos: alp to village, routine, 12,000 bytes, posted on day 1
        missing 4,700 bytes: 1600-3699, 9400-11999
        rosa is carrying 1600-3699, 9400-10099

Add `--diary` to see first what was sent in each contact. To read standard input, give `-` as the file.

The program exits with 0 even if there are gaps, with 1 for a mistake in the scenario, with 2 for a
wrong option or a file that can't be read, and with 3 if its output couldn't be written.

## Writing a scenario

Things happen in the order of the lines. Indents and blank lines are ignored, and so is a line that
begins with `#`. A comment needs a line of its own, so a name of a farm, carrier, depot or message that
begins with `#` is refused. A `#` is fine later in a name, or anywhere in a text.

| Line | Meaning |
|-|-|
| `farms alp village` | Names some farms. |
| `carriers rosa ben` | Names some carriers. |
| `depots office hut` | Names some depots, which can't send or be sent a message. |
| `serves rosa alp larch` | Says which farms she takes mail for, from this line on. Until then she has no list, and serves them all. |
| `rate 100` | The most bytes in a piece, which takes a second. It's 100 unless you set it. |
| `day 1` | Starts a later day. |
| `send vet from alp to village urgent text Please come.` | Posts a message, `urgent` or `routine`. |
| `send photos from alp to village routine size 12000` | Posts that many random bytes. |
| `send claim from alp to village routine express size 15000` | Marks a message express. It works with `text` too. |
| `round rosa` | Says who makes the passes that follow, that day. |
| `pass alp 90s` | The carrier is in range of that farm or depot for 90 seconds. |
| `pass alp 90s drop 40s` | The connection drops after 40, and the frame in the air is lost. |

A scenario that names no farms is refused, so empty input doesn't pass for success.

## Inventing a scenario

To try the rules on a busier valley than you'd care to type, have `invent` make one up. It prints a
random scenario, in which Rosa or one of two substitutes passes every farm each day. You can save and
edit that, or play it at once:

    tmp/postround invent --seed 7 --drops 50 | tmp/postround run -

| Option | Meaning | Default |
|-|-|-|
| `--seed N` | Chooses the scenario. The same seed and options give the same one. | 1 |
| `--farms N` | Sets the number of farms, which is at least 2. | 5 |
| `--days N` | Sets the number of days. | 7 |
| `--messages N` | Sets how many messages are posted each day. | 2 |
| `--drops N` | Sets the percentage of connections that drop. | 25 |

## A contact at a farm

The radio carries one frame a second, in either direction. A frame is a report, a piece or a receipt,
and takes its second however long or short it is.

1. The carrier reports the ranges that she holds of the farm's messages, and hands over the receipts
   for them.
2. The farm reports the ranges that it holds of messages to it, and the receipts that she hasn't had.
3. Each sends what the other lacks, until that's done, the time is up or the connection drops.
4. When a message is whole and has the right SHA-256 digest, the farm delivers it and sends a receipt.

## A contact at a depot

Carriers leave pieces and receipts for each other at a depot. The radio works as it does at a farm.
The farms that a carrier serves matter only here.

1. The carrier reports the ranges that she holds, and every receipt that she has ever had. The depot
   keeps the receipts for good, and gives up those messages' pieces.
2. The depot reports the ranges that it holds, and each receipt that she has never had, if she serves
   the sender or holds pieces of the message. She gives up those pieces, and carries the receipt.
3. If she serves a message's destination, the depot gives her the bytes that it has and she lacks. If
   she doesn't, she gives it those that she has and it lacks. Both keep their own copies.

Until a carrier has a `serves` list, she both takes what she lacks and gives the depot what it lacks,
whatever the destination. So she can take mail between two depots, and one message may move both ways
in a contact. With a list, even of every farm, she gives only mail for farms outside it.

This is examples/two-rounds.txt:

    # Rosa and Ida never pass the same farm, so mail between their rounds goes by way of the office.
    farms alp larch mill
    carriers rosa ida
    depots office
    serves rosa alp larch
    serves ida mill

    day 1
      send vet from alp to mill urgent text The brown cow is calving.
      send photos from larch to mill routine size 3000
      round rosa
        pass alp 60s
        pass larch 60s
        pass office 60s drop 23s
      round ida
        pass office 15s
        pass mill 10s
        pass office 2s

`tmp/postround run examples/two-rounds.txt` prints:

    Delivered: 1
      vet: alp to mill, urgent, 25 bytes, posted on day 1
        arrived on day 1; alp keeps it, as the receipt is with ida and office
        > The brown cow is calving.

    Not delivered: 1
      photos: larch to mill, routine, 3,000 bytes, posted on day 1
        missing 2,400 bytes: 600-2999
        rosa is carrying 600-2999
        ida is carrying 600-1199
        office is holding 600-1999

## The order of pieces

The order is the same at farms and at depots.

**The usual order.** Each side offers the first of its messages that has bytes left to send, by these
tests in turn. Messages are compared as they stood at the start of the contact.

1. An urgent message goes before a routine one.
2. An express message goes before an unmarked one.
3. One that the receiver can have whole goes before one that it can't.
4. One with fewer bytes to send goes before one with more.
5. An older message goes before a newer one. Older means the earlier day, and then the first name.

The two offers are then compared by the same tests, without the third, and the winner sends a piece.

**Express messages.** To put a long message ahead of shorter ones, write `express` once, just after
`urgent` or `routine`. The word is still fine as a name, or in a text. The mark travels with the
message, so it counts on every leg, and the summary shows it, as in `routine express`.

**The overdue share.** A message is overdue from the seventh day after it was posted, so one from day 1
is overdue on day 8. Pieces 11 to 20, 31 to 40 and so on go to the oldest overdue message that has
bytes to move, on either side, whether or not it's express. They never go to a routine one while urgent
bytes could move. If no message qualifies, they go in the usual order. Pieces are counted from 1 in
each contact, with both directions together, and without reports and receipts.

**Ties.** When one message can move both ways at a depot, each direction is ranked by its own bytes to
send. Where the two tie, as they always do for the overdue share, her bytes go first, but only when
both sides offer that message. If she offers another message first, the depot's bytes of the tied one
may go before hers.

**Resuming.** A carrier hands a message over from the first byte that she has and the other lacks. A
farm or a depot starts at the last piece of it that it sent to anyone, even if a drop lost that piece.
It goes on to the end, and then back to the start, skipping what she has or it lacks. So a substitute
repeats at most one piece before she takes the bytes that follow. Each depot keeps its own place, which
receiving bytes doesn't move. Within a contact, an interrupted message goes on from where it stopped.

## Limits

- A scenario's messages, texts included, may have 1,000,000,000 bytes in all. The first `send` that
  goes over is refused, before anything is played. A scenario within the limit can still run out of
  memory, since each node that holds part of a message keeps room for all of it.
- `invent` refuses at once, with the exit code 2, if (days + 1) × (farms + messages) is over 5,000,000.
- One long express message can hold up all later mail of its urgency, even overdue mail, since the
  older message gets the overdue share too.
- Receipts take time too, so a pass under 23 seconds may have no overdue share.
- A scenario that was cut short may read as a whole one.
- Ten years with a depot take about two minutes, since each contact there goes through all the receipts
  so far. That's for four rounds and ten messages daily. One year takes under a second, and three about
  six seconds.

## What's proved and what's tested

`stet prove --thorough` checks the proofs, and `stet test --thorough --scripts` runs the tests.

The proofs cover the simulation, from the posting of a message to the lists of deliveries and gaps.
They say nothing of a run that panics or never ends. They rely on a radio that never damages bytes, as
the simulated one doesn't. The claims are in src/valley.stet, and src/rules.stet defines their terms.

These are proved of messages:
- A message is delivered only when every byte has come, and it's the very message that was posted. Even
  with damaged pieces, a farm delivers only a whole message with the right digest.
- No message is lost, since its sender has it until its destination does. A delivery is never lost or
  replaced, and passing a depot changes no farm.
- A message keeps its express mark, or its lack of one, at every node.
- Each message is listed once, as delivered or not. Its gaps are exactly the bytes that its
  destination lacks. Each carrier or depot that holds some of them is listed with just those, and no
  other is.

These are proved of the pieces in every contact, however it ends:
- No byte is sent that its receiver reported holding, or whose receipt was in that report. The ranges
  in the reports are true, and no byte is sent twice, even back the way it came.
- No routine bytes are sent while urgent ones wait. Within an urgency, the overdue share never skips an
  older, overdue message, and an unmarked message passes an express one only in that share, when it's
  overdue and the older of the two.
- Each node ends with the bytes that it had and those that arrived. A carrier or a depot gives up bytes
  only for their message's receipt, and from then on it keeps none of them and is sent none.
- A contact only stops when the time is up, the connection drops or every byte that could move has
  been sent. In that last case, a depot and a carrier with no list end with the same bytes.
- A depot sends bytes only for a destination that she serves. If she has a list, she gives it bytes
  only for one that's not on the list.

These are proved of receipts:
- Only a delivered message has a receipt. Its sender lets go only when a carrier comes with that, and
  she carries it until the sender has let go. A depot never loses one.
- If her report to a depot gets through, the depot has every receipt that she has ever had. If its
  report gets through, she gains each one that she has never had, provided that she serves the sender
  or holds pieces of the message. No other receipt passes there.

That a message ever arrives isn't proved. That and the rest are only tested, mostly by an auditor that
follows generated rounds a byte at a time, and predicts each piece and the printed summary
(src/audit.tests). The tests check these things:
- After enough clear rounds every message arrives, every receipt returns and no pieces are left behind,
  even if carriers pass only the farms that they serve and one shared depot.
- Eleven pieces of one urgency in a contact always include one for its oldest overdue message.
- The rest of the order of pieces is as it's given above, with its ties and its resuming.
- Pieces are as long as the rate allows, and a contact does stop when its time is up or it drops.
- At farms, a carrier hears each receipt just once, and the sender lets go as soon as she gets it
  through. No byte is sent to a farm that delivered its message in an earlier contact.
- A carrier has no list until her first `serves` line, and serves every farm until then.
- The summary and the diary have the right words, days, counts, receipts and order of names.
- A scenario is read and played as it's written, `invent` works, both keep their limits, and a refusal
  prints nothing on standard output. Of all this, it's proved only that an accepted scenario has a farm.

As it runs, the program also checks that a carrier or a depot only sends bytes that it holds, that a
farm only accepts pieces that are addressed to it, and that no message is posted twice or to its sender.
