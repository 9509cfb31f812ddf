# Reviews

## 2027-01-07, independent review
Tried: 5,000 random scenarios against a separate model of README.md and NOTES.md, which agreed on
every line; three minutes of generated tests; control and Unicode characters in each place on a line;
numbers at their limits; closed and full streams; ten years of rounds, 1,000 farms, 100,000 messages
at once and a message of 300 MB; every remaining guard; and each gap that the notes name.

### Bugs, worst first, all fixed
1. Two carriers each brought half of an urgent 1,000-byte message to a farm that had a long urgent
   one to send. Ten seconds would have finished it, as the spec asks, but they handed over nothing in
   98 passes.
2. With its lines ending in CR, examples/three-days.txt gave "Not delivered: 0" and the exit code 0.
   It has a message that isn't delivered.
3. The diary showed a carrier take and return a receipt twice, where a farm should report only new
   ones.
4. The text `milk<TAB>40 l` arrived whole, but was shown with U+FFFD for its tab.

### For the owner to decide
The owner has since decided each of these, and NOTES.md has the rules.
- **Long messages can wait without end.** A carrier who had all 6,000 bytes of an urgent message passed
  its destination for a minute on 365 days and handed over none, because that farm posted 5,800 urgent
  bytes each day. In a model of invented rounds, handing over first delivered 1 to 3% more messages.
- **Time goes to bytes that have arrived.** A carrier heard the destination report 10,000 bytes, and
  then spent 56 of her 60 seconds at the sender on them. A substitute spent a whole contact on a
  delivered urgent message, while a routine one of 2 bytes waited.
- **Nothing is relayed.** A message between two rounds that share a farm never arrives.
- **One damaged piece can block a message for good.** In a test, a carrier with a sound copy followed
  one with a damaged piece 100 times, and nothing was delivered. The simulated radio can't cause this.
- **A backlog slows every contact,** since each plans all that's waiting. `invent --days 3650
  --messages 10` takes about 11 s to play, and 365 days take 0.4 s.
- **There's no limit on size.** A message of a terabyte ends with the exit code 102 and a stack trace.
- **Direction marks are shown as U+FFFD,** which a reader of Arabic or Hebrew may take for damage.

## 2027-01-07, review after depots and the express mark
Tried: 20,000 random scenarios with depots, changing lists, drops, overdue and express messages,
against a separate model of README.md and NOTES.md, which agreed on every line of the diary and the
summary; the 22 given cases; `express` in wrong places, as a name and in a text; odd spaces and control
characters; days, rates and times of 2^56; 100,000 messages at once, and one of 1,000,000,000 bytes,
through a depot; and the gaps that the notes name. Two long scenarios without the mark gave the same
diary, in the same time, as the program from before the mark.

### Bugs
None found.

### For the owner to decide
The owner has since decided each of these, and README.md and NOTES.md have the rules.

Each of these follows the rules as they're written. Passes are daily and last 90 seconds, unless a line
says otherwise.
- **One long express message can hold up all later mail of its urgency, even overdue mail.** alp posts
  1,000,000 bytes `urgent express` on day 1, and `urgent text The cow is calving.` on day 2. The text
  arrives on day 114, as the older message gets the overdue share too. Without the mark, it's day 2.
- **An express message gets only about half of a contact behind overdue mail,** though the ticket puts
  it ahead of unmarked messages. One of 8,000 bytes fits in a pass, but beside a long unmarked message
  from a week before, only 4,800 moved. This is an open question in NOTES.md.
- **A routine express message can wait for ever.** One of 100 bytes never left a farm that posted 8,800
  urgent bytes a day, in 365 days. This is the other open question.
- **In short passes, express mail can stop an overdue message for good.** A message of 200 bytes never
  left a farm that was passed for 12 seconds and posted 1,000 express bytes a day, in 365 days. A
  contact of ten pieces has no overdue share.
- **Ten years with a depot take over two minutes.** Four rounds of five farms, passing one depot twice a
  day for 120 seconds, with ten messages of up to 5,000 bytes daily and no backlog, took 0.4 s for a
  year, 6 s for three and 132 s for ten. The owner has accepted the time for three.
- **Mail doesn't cross two depots by itself.** rosa passes alp and office, ben passes office and hut,
  and ida passes hut and mill. A message from alp to mill hadn't arrived after 100 days. If ben doesn't
  serve mill he never takes it from office, and if he does he never leaves it at hut.
- **A scenario within the limit can need many times its size in memory.** A message of 1,000,000,000
  bytes, by way of two carriers and a depot in four very long passes, took 7.5 GB.

## 2027-01-07, second review after depots and the express mark
Tried what the last review didn't:
- Files that are cut at every byte, overwritten during a run, doubled, in UTF-16, or reached through
  links and pipes; a slow writer and a slow reader; `run` piped into itself; and the edges of `invent`'s
  options.
- Texts and names that look like scenario lines or keywords, or that have joiners, emoji or a soft
  hyphen; and the same text in two messages.
- 10,000 mistyped copies of the examples. Each was played, or refused at its first bad line.
- 3,000 random scenarios, each compared with itself after shifting the days, scaling the rate and the
  sizes, marking every message express against none, and mixing in an unrelated valley. In each, all
  mail then arrived and all receipts returned, after a change of carriers and clear rounds of one depot.
- Many substitutes, overloaded depots, 800 farms, 20 rounds, a text of 50 MB, rates of 1 and 1,000,000,
  and a message that's split into thousands of ranges over ten years. The slowest took 12 s.

### Bugs
None found.

### For the owner to decide
The owner has since decided each of these, and README.md and NOTES.md have the rules.

Each of these follows the rules as they're written. Passes are daily and last 90 seconds, unless a line
says otherwise.
- **At a depot, a substitute starts a message again.** ida takes bytes 0-499 of 1,000 from office before
  a drop, and hands them to mill. ben's pass drops as early, so he takes 0-499 too, and has nothing for
  mill. An urgent message of 50,000 bytes arrives through a depot on day 6 if one carrier fetches it, on
  day 11 if two take turns, and on day 26 if five do. With a new carrier daily, only 8,800 bytes had
  arrived after a year. Fetched from its farm, it arrives on day 6 in all four cases. The depot ticket
  asks for the first byte that she lacks, but SPEC.md and rule 5 in NOTES.md speak of resuming through
  another carrier.
- **A substitute without a `serves` line never leaves mail at a depot.** ben passed mill and office for
  30 days, and kept an urgent text from mill to alp all that time. With `serves ben mill`, it arrived on
  day 2. He also spent a whole pass of office on mail for a farm that he never passes.
- **Receipts can use up the time for the overdue share.** rosa passed mill for 22 seconds, and brought
  ten new routine messages of 20 bytes each day. They and their receipts filled the pass, so a routine
  message of 200 bytes stayed in her bag for 365 days. With 23 seconds, it arrived on day 2.
- **A `#` later in a line isn't a comment.** `farms alp mill # larch is shut` names six farms without a
  warning, and mail to larch is then delivered.
- **A scenario that's cut short can pass for a whole one.** examples/three-days.txt, cut inside
  `size 12000`, lists a message of 120 bytes. Empty input is accepted too, so `invent --farms 1` piped
  into `run -` ends, after the first one's error, with "Not delivered: 0" and the exit code 0.
- **A new carrier takes every receipt that a farm has ever issued.** After an invented year, her first
  round put 730 receipts in the diary, all of which had already returned. Ten years of 50 farms and ten
  messages daily took 2.0 GB with a new substitute each month, and 0.4 GB with none.
