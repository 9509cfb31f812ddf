# Reviews

## 2027-01-07, independent review
Tried: 5,000 random scenarios against a separate model of README.md and NOTES.md, which agreed on
every line; three minutes of generated tests; control and Unicode characters in each place on a line;
numbers at their limits; closed and full streams; ten years of rounds, 1,000 farms, 100,000 messages
at once and a message of 300 MB; every remaining guard; and each gap that the notes name.

### Bugs, worst first, all fixed
1. Two carriers each brought half of an urgent 1,000-byte message to a farm that had a long urgent
   one to send. Ten seconds would have finished it, as the spec asks, but they handed over nothing in
   98 passes.
2. With its lines ending in CR, examples/three-days.txt gave "Not delivered: 0" and the exit code 0.
   It has a message that isn't delivered.
3. The diary showed a carrier take and return a receipt twice, where a farm should report only new
   ones.
4. The text `milk<TAB>40 l` arrived whole, but was shown with U+FFFD for its tab.

### For the owner to decide
The owner has since decided each of these, and NOTES.md has the rules.
- **Long messages can wait without end.** A carrier who had all 6,000 bytes of an urgent message passed
  its destination for a minute on 365 days and handed over none, because that farm posted 5,800 urgent
  bytes each day. In a model of invented rounds, handing over first delivered 1 to 3% more messages.
- **Time goes to bytes that have arrived.** A carrier heard the destination report 10,000 bytes, and
  then spent 56 of her 60 seconds at the sender on them. A substitute spent a whole contact on a
  delivered urgent message, while a routine one of 2 bytes waited.
- **Nothing is relayed.** A message between two rounds that share a farm never arrives.
- **One damaged piece can block a message for good.** In a test, a carrier with a sound copy followed
  one with a damaged piece 100 times, and nothing was delivered. The simulated radio can't cause this.
- **A backlog slows every contact,** since each plans all that's waiting. `invent --days 3650
  --messages 10` takes about 11 s to play, and 365 days take 0.4 s.
- **There's no limit on size.** A message of a terabyte ends with the exit code 102 and a stack trace.
- **Direction marks are shown as U+FFFD,** which a reader of Arabic or Hebrew may take for damage.
