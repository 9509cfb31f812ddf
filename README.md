# postround

Mountain farms have no data link, but the postwoman passes each for a minute or two. Her device and
the farm's relay compare which byte ranges they hold, and then trade pieces of messages, urgent ones
first. `postround` simulates the rounds, and lists what was delivered and the exact gaps in the rest.

    stet build -o tmp/postround
    tmp/postround run examples/three-days.txt
    tmp/postround run examples/three-days.txt --diary    # also tells what each contact sent
    tmp/postround invent --seed 7 --drops 50 | tmp/postround run -

The first run prints this. Bytes count from 0, and a range includes both its ends.

    Delivered: 2
      vet: alp to village, urgent, 38 bytes, posted on day 1
        arrived on day 1; the receipt returned on day 3
        > The brown cow is calving. Please come.
      forms: village to larch, routine, 5,000 bytes, posted on day 2
        arrived on day 2; village keeps it, as the receipt is with ben

    Not delivered: 1
      photos: alp to village, routine, 12,000 bytes, posted on day 1
        missing 4,700 bytes: 1600-3699, 9400-11999
        rosa is carrying 1600-3699, 9400-10099

It exits with 0 even if there are gaps, with 1 for a mistake in the scenario, and with 2 for a wrong
option or a file that can't be read.

## Scenarios

Things happen in the order of the lines. Indents and blank lines are ignored, and so is a line that
begins with `#`.

| Line | Meaning |
|-|-|
| `farms alp village` | Names some farms. |
| `carriers rosa ben` | Names some carriers. |
| `rate 100` | The most bytes in a piece, which takes a second. It's 100 unless you set it. |
| `day 1` | Starts a later day. |
| `send vet from alp to village urgent text Please come.` | Posts a message, `urgent` or `routine`. |
| `send photos from alp to village routine size 12000` | Posts that many random bytes. |
| `round rosa` | Says who makes the passes that follow, that day. |
| `pass alp 90s` | The carrier is in range for 90 seconds. |
| `pass alp 90s drop 40s` | The connection drops after 40, and the frame in the air is lost. |

## A contact

The radio carries one frame a second, in either direction (src/contact.stet).

1. The carrier (src/carrier.stet) reports the ranges that she holds of the farm's messages, and hands
   over the receipts for them.
2. The farm (src/farm.stet) reports the ranges that it holds of messages to it, and its new receipts.
3. Each sends what the other lacks, with urgent messages first (src/plan.stet). A farm resumes a
   message at the last piece that it sent to anyone, so a substitute first takes what nobody has yet.
4. When a message is whole and has the right SHA-256 digest, the farm delivers it and sends a receipt.

## What's proved and what's tested

Proved, for every input:
- A farm delivers a message only when every byte has come and its digest is the one on its label. If
  the pieces were cut from the original, then it's the original, however they overlapped. What has
  been delivered is never lost or replaced.
- A farm keeps its message through any contact, unless the carrier came with the receipt for it. A
  farm issues receipts only for messages that it has delivered.
- No byte is sent that lies in a range which its receiver reported in that contact, and those reports
  are true to what the nodes hold.
- A plan has all that its sender offers and the receiver lacks. A side sends its plan's urgent bytes
  first, and is chosen for the next turn ahead of a side that has none.
- The gaps that a farm works out are exactly the bytes that it lacks.

Only tested, mostly by an auditor that follows generated rounds a byte at a time (src/audit.tests):
- That each node offers all that it should, that a contact follows the turns that were chosen, and
  that pieces stay intact in a carrier's bag.
- That transfers resume after a drop, and that after enough clear rounds every message arrives, every
  receipt returns and no pieces are left behind.
- The order among equally urgent messages, reading a scenario, and all that's printed.

Checked at run time: that a carrier only sends bytes that she holds, and a farm only accepts pieces
that are addressed to it.
