// These tests run the real main on a simulated machine.
import server/scenarios { CommandResult, run_command, start_command }

const three_days: [u8] = embed "../examples/three-days.txt"

const too_much_to_invent = CommandResult {
  exit_code: 2,
  stderr: "postround: (days + 1) * (farms + messages) can't be over 5,000,000 (see --help)\n",
}

pub fn with_tool(scene: fn()) {
  scenarios.run(main, autostart: false, files: [("three-days.txt", three_days.utf8_lossy())], scene)
}

pub fn expect_result(command: Str, input: Str, expected: CommandResult) {
  with_tool(() => expect run_command(command, input: input) == expected)
}

pub fn expect_summary(input: Str, summary: Str) {
  expect_result("run -", input, CommandResult { stdout: summary })
}

pub fn expect_in_summary(input: Str, part: Str) {
  with_tool(() => expect run_command("run -", input: input).stdout.contains(part))
}

pub fn expect_diary(input: Str, diary_and_summary: Str) {
  expect_result("run - --diary", input, CommandResult { stdout: diary_and_summary })
}

// A refused scenario exits with 1, and prints nothing on standard output.
pub fn expect_refusal(input: Str, reason: Str) {
  expect_result("run -", input, CommandResult { exit_code: 1, stderr: "postround: {reason}\n" })
}

// Ben's 60 seconds at the alp go to the two reports, the vet's message, whose receipt is still with
// Rosa, and 57 pieces of the photos from byte 3700 on.
test "three days of rounds list the deliveries and the exact gaps" with scenarios {
  expected = """
    Delivered: 2
      vet: alp to village, urgent, 38 bytes, posted on day 1
        arrived on day 1; the receipt returned on day 3
        > The brown cow is calving. Please come.
      forms: village to larch, routine, 5,000 bytes, posted on day 2
        arrived on day 2; village keeps it, as the receipt is with ben

    Not delivered: 1
      photos: alp to village, routine, 12,000 bytes, posted on day 1
        missing 4,700 bytes: 1600-3699, 9400-11999
        rosa is carrying 1600-3699, 9400-10099

    """
  with_tool(() => expect run_command("run three-days.txt") == CommandResult { stdout: expected })
}

test "the diary comes before the same summary" with scenarios {
  diary = """
    Day 1, rosa at alp
      takes vet 0-37
      takes photos 0-3699
      dropped at 40s, losing photos 3700-3799

    Day 1, rosa at village
      gives vet 0-37
      takes the receipt for vet
      gives photos 0-1599
      out of range after 20s

    Day 2, ben at alp
      takes vet 0-37
      takes photos 3700-9399
      out of range after 60s

    Day 2, ben at village
      takes the receipt for vet
      takes forms 0-4999
      gives photos 3700-9399
      done in 109s

    Day 2, ben at larch
      gives forms 0-4999
      takes the receipt for forms
      done in 53s

    Day 3, rosa at alp
      gives the receipt for vet
      takes photos 9300-10099
      dropped at 10s, losing photos 10100-10199


    """
  with_tool(() => {
    summary = run_command("run three-days.txt").stdout
    expect run_command("run three-days.txt --diary") == CommandResult { stdout: diary + summary }
  })
}

test "the diary names each kind of frame that a drop can lose" with scenarios {
  input = "farms a b\ncarriers c\nday 1\nsend m from a to b urgent size 1\nround c\n"
    + "pass a 9s drop 0s\npass a 9s drop 1s\npass a 9s\npass b 9s drop 2s\npass b 9s drop 3s\n"
  with_tool(() => {
    lines = run_command("run - --diary", input: input).stdout
    expect lines.lines().filter(line => line.contains("dropped")) == [
      "  dropped at 0s, losing the carrier's report",
      "  dropped at 1s, losing the farm's report",
      "  dropped at 2s, losing m 0",
      "  dropped at 3s, losing the receipt for m",
    ]
  })
}

test "a receipt may wait at the destination, and a text can't control the terminal" with scenarios {
  input = "farms a b\ncarriers c\nday 1\nsend m from a to b urgent text x\u{1b}y\n"
    + "round c\npass a 3s\npass b 3s\n"
  expect_in_summary(
    input,
    "arrived on day 1; a keeps it, as the receipt is waiting at b\n    > x\u{fffd}y\n",
  )
}

test "a text with a tab isn't shown as if it were damaged" with scenarios {
  input = "farms a b\ncarriers c\nday 1\nsend m from a to b routine text milk\t40 l\n"
    + "round c\npass a 9s\npass b 9s\n"
  expect_in_summary(input, "    > milk\t40 l\n")
}

// Ida holds only bytes that have arrived, and Ben holds some that have and some that haven't.
test "each carrier who could fill a gap is listed, with just those bytes" with scenarios {
  input = """
    farms alp village
    carriers rosa ida ben
    rate 10
    day 1
    send note from alp to village routine size 100
    round rosa
    pass alp 5s
    round ida
    pass alp 4s
    pass village 9s
    round ben
    pass alp 5s
    """
  expected = """
    Delivered: 0

    Not delivered: 1
      note: alp to village, routine, 100 bytes, posted on day 1
        missing 80 bytes: 0-19, 40-99
        rosa is carrying 0-19
        ben is carrying 40-59

    """
  expect_summary(input, expected)
}

// Neither carrier has the whole message, and the village could use all their time for its own.
test "two carriers' halves of an urgent message don't wait for a long upload" with scenarios {
  input = """
    farms alp village town
    carriers rosa ben
    day 1
    send vet from alp to village urgent size 1000
    send survey from village to town urgent size 100000
    round rosa
    pass alp 90s drop 7s
    pass village 120s
    day 2
    round ben
    pass alp 90s drop 7s
    pass village 120s
    """
  expect_in_summary(input, "1,000 bytes, posted on day 1\n    arrived on day 2;")
}

test "run plays what invent prints, and invent needs two farms" with scenarios {
  with_tool(() => {
    invented = run_command("invent --seed 3 --farms 4 --days 2 --messages 3 --drops 50").stdout
    expect run_command("run -", input: invented).stdout.count("posted on day") == 6
    expect run_command("invent --farms 1").exit_code == 2
  })
}

test "a scenario whose lines end in CR alone isn't taken for one long comment" with scenarios {
  with_tool(() => {
    input = three_days.utf8_lossy().replace("\n", "\r")
    expect run_command("run -", input: input) == run_command("run three-days.txt")
  })
}

test "an empty scenario is refused" with scenarios {
  expect_refusal("", "the scenario names no farms")
}

test "a mistake exits with 1, and a missing file with 2" with scenarios {
  expect_refusal("day 1\n\nround x", "line 3: there's no carrier named x")
  with_tool(() => {
    expect run_command("run x")
      == CommandResult { exit_code: 2, stderr: "postround: \"x\": no such file or folder\n" }
    scenarios.write_file("binary", [u8(255)])
    expect run_command("run binary")
      == CommandResult { exit_code: 1, stderr: "postround: the scenario isn't UTF-8\n" }
  })
}

test "a damaged scenario is refused or played, and never panics" (position: u16, new_byte: u8?) {
  var input = copy three_days
  index = Int(position) % input.size
  if new_byte is some(byte) { input[index] = byte } else { input.truncate(index) }
  parsed = scenario.parse(input.utf8_lossy()) catch _ { return }
  expect play.play(parsed).contains("Not delivered: ")
}

test "a reader that goes away ends the tool with 141" with scenarios {
  with_tool(() => {
    process = start_command("run three-days.txt")
    process.close_output()
    expect process.wait_for_exit(1m) == 141
  })
}

test "a long message arrives, though its destination posts a shorter one each day" with scenarios {
  input = """
    farms alp larch village
    carriers rosa ben
    day 1
    send xray from village to alp urgent size 6000
    round rosa
    pass village 90s
    day 7
    send log7 from alp to larch urgent size 5800
    round rosa
    pass alp 60s
    day 8
    send log8 from alp to larch urgent size 5800
    round rosa
    pass alp 60s
    day 9
    send log9 from alp to larch urgent size 5800
    round rosa
    pass alp 60s
    day 10
    send log10 from alp to larch urgent size 5800
    round rosa
    pass alp 60s
    """
  expected = """
    Day 1, rosa at village
      takes xray 0-5999
      done in 62s

    Day 7, rosa at alp
      takes log7 0-5799
      out of range after 60s

    Day 8, rosa at alp
      takes log8 0-999
      gives xray 0-999
      takes log8 1000-1999
      gives xray 1000-1999
      takes log8 2000-2999
      gives xray 2000-2799
      out of range after 60s

    Day 9, rosa at alp
      takes log8 3000-3999
      gives xray 2800-3799
      takes log8 4000-4999
      gives xray 3800-4799
      takes log8 5000-5799
      gives xray 4800-5799
      out of range after 60s

    Day 10, rosa at alp
      gives xray 5800-5999
      takes the receipt for xray
      takes log9 0-5499
      out of range after 60s

    Delivered: 1
      xray: village to alp, urgent, 6,000 bytes, posted on day 1
        arrived on day 10; village keeps it, as the receipt is with rosa

    Not delivered: 4
      log7: alp to larch, urgent, 5,800 bytes, posted on day 7
        missing 5,800 bytes: 0-5799
        rosa is carrying 0-5799
      log8: alp to larch, urgent, 5,800 bytes, posted on day 8
        missing 5,800 bytes: 0-5799
        rosa is carrying 0-5799
      log9: alp to larch, urgent, 5,800 bytes, posted on day 9
        missing 5,800 bytes: 0-5799
        rosa is carrying 0-5499
      log10: alp to larch, urgent, 5,800 bytes, posted on day 10
        missing 5,800 bytes: 0-5799

    """
  expect_diary(input, expected)
}

test "an overdue routine message waits for urgent bytes, which count as pieces" with scenarios {
  input = """
    farms alp larch village
    carriers rosa ben
    day 1
    send photos from alp to village routine size 9000
    day 8
    send vet from alp to village urgent size 1500
    send order from alp to larch routine size 2500
    round rosa
    pass alp 60s
    """
  expected = """
    Day 8, rosa at alp
      takes vet 0-1499
      takes photos 0-499
      takes order 0-999
      takes photos 500-1499
      takes order 1000-1999
      takes photos 1500-2299
      out of range after 60s

    Delivered: 0

    Not delivered: 3
      photos: alp to village, routine, 9,000 bytes, posted on day 1
        missing 9,000 bytes: 0-8999
        rosa is carrying 0-2299
      vet: alp to village, urgent, 1,500 bytes, posted on day 8
        missing 1,500 bytes: 0-1499
        rosa is carrying 0-1499
      order: alp to larch, routine, 2,500 bytes, posted on day 8
        missing 2,500 bytes: 0-2499
        rosa is carrying 0-1999

    """
  expect_diary(input, expected)
}

test "the first name is the older, the next takes over, and receipts aren't pieces" with scenarios {
  input = """
    farms alp larch village
    carriers rosa ben
    rate 10
    day 1
    send maps from village to alp routine size 230
    send forms from village to alp routine size 235
    round ben
    pass village 60s
    day 2
    send bills from alp to larch routine size 400
    day 9
    send note from alp to village routine size 220
    round ben
    pass alp 90s drop 75s
    """
  expected = """
    Day 1, ben at village
      takes maps 0-229
      takes forms 0-234
      done in 49s

    Day 9, ben at alp
      takes note 0-99
      gives forms 0-99
      takes note 100-199
      gives forms 100-199
      takes note 200-219
      gives maps 0-79
      gives forms 200-234
      takes the receipt for forms
      gives maps 80-229
      takes the receipt for maps
      takes bills 0-19
      dropped at 75s, losing bills 20-29

    Delivered: 2
      maps: village to alp, routine, 230 bytes, posted on day 1
        arrived on day 9; village keeps it, as the receipt is with ben
      forms: village to alp, routine, 235 bytes, posted on day 1
        arrived on day 9; village keeps it, as the receipt is with ben

    Not delivered: 2
      bills: alp to larch, routine, 400 bytes, posted on day 2
        missing 400 bytes: 0-399
        ben is carrying 0-19
      note: alp to village, routine, 220 bytes, posted on day 9
        missing 220 bytes: 0-219
        ben is carrying 0-219

    """
  expect_diary(input, expected)
}

test "a substitute resumes each interrupted message at its last piece" with scenarios {
  input = """
    farms alp larch village
    carriers rosa ben
    day 1
    send film from alp to village urgent size 50000
    day 20
    send vet from alp to village urgent size 1200
    round rosa
    pass alp 90s drop 17s
    day 21
    round ben
    pass alp 30s
    pass village 60s
    """
  expected = """
    Day 20, rosa at alp
      takes vet 0-999
      takes film 0-499
      dropped at 17s, losing film 500-599

    Day 21, ben at alp
      takes vet 900-1199
      takes vet 0-699
      takes film 500-1499
      takes vet 700-899
      takes film 1500-2099
      out of range after 30s

    Day 21, ben at village
      gives vet 0-999
      gives film 500-1499
      gives vet 1000-1199
      takes the receipt for vet
      gives film 1500-2099
      done in 31s

    Delivered: 1
      vet: alp to village, urgent, 1,200 bytes, posted on day 20
        arrived on day 21; alp keeps it, as the receipt is with ben

    Not delivered: 1
      film: alp to village, urgent, 50,000 bytes, posted on day 1
        missing 48,400 bytes: 0-499, 2100-49999
        rosa is carrying 0-499

    """
  expect_diary(input, expected)
}

test "a mistyped size is refused like any other mistake" with scenarios {
  input = "farms alp larch village\ncarriers rosa ben\nday 1\n"
    + "send film from alp to village routine size 1000000000000\n"
  reason = "a size has to be a whole number from 1 to 1,000,000,000, not 1000000000000"
  expect_refusal(input, "line 4: {reason}")
}

test "a text counts toward the limit, and nothing is played once it's passed" with scenarios {
  input = """
    farms alp larch village
    carriers rosa ben
    day 1
    send film from alp to village routine size 999999998
    send ok from alp to larch urgent text ok
    day 2
    send more from larch to alp urgent text x
    """
  reason = "a scenario's messages can't have more than 1,000,000,000 bytes in all"
  expect_refusal(input, "line 7: {reason}")
}

test "a text with plain direction marks isn't shown as if it were damaged" with scenarios {
  greeting = "\u{5e9}\u{5dc}\u{5d5}\u{5dd}\u{200f}! a\u{200e}b\u{61c}c"
  input = "farms alp larch village\ncarriers rosa ben\nday 1\n"
    + "send hello from alp to village urgent text {greeting}\u{202e}d\u{2066}e\n"
    + "round rosa\npass alp 10s\npass village 10s\n"
  expected = """
    Delivered: 1
      hello: alp to village, urgent, 29 bytes, posted on day 1
        arrived on day 1; alp keeps it, as the receipt is with rosa
        > {greeting}\u{fffd}d\u{fffd}e

    Not delivered: 0

    """
  expect_summary(input, expected)
}

test "a depot can't be sent a message, or be served" with scenarios {
  opening = "farms alp larch mill\ncarriers rosa ida ben\ndepots office\n"
    + "serves rosa alp larch\nserves ida mill\n"
  send = "day 1\nsend vet from alp to office urgent size 10\n"
  expect_refusal(opening + send, "line 7: there's no farm named office")
  expect_refusal(opening + "serves ben alp office\n", "line 6: there's no farm named office")
}

test "the summary shows the express mark, whether or not the message arrived" with scenarios {
  input = """
    farms alp village
    carriers rosa
    day 1
    send vet from alp to village urgent express text Please come.
    round rosa
    pass alp 60s
    pass village 60s
    send claim from alp to village routine express size 15000
    """
  expected = """
    Delivered: 1
      vet: alp to village, urgent express, 12 bytes, posted on day 1
        arrived on day 1; alp keeps it, as the receipt is with rosa
        > Please come.

    Not delivered: 1
      claim: alp to village, routine express, 15,000 bytes, posted on day 1
        missing 15,000 bytes: 0-14999

    """
  expect_summary(input, expected)
}

test "express in place of the urgency, or twice, is refused with its line" with scenarios {
  input = """
    farms alp village
    carriers rosa
    day 1
    send map from alp to village routine express size 700
    send claim from alp to village {each("express", "routine express express")} size 500
    """
  with_tool(() => {
    refused = run_command("run -", input: input)
    expect refused.exit_code == 1 and refused.stdout == "" and refused.stderr.contains("line 5")
  })
}

test "a long express message goes ahead of short unmarked ones" with scenarios {
  input = """
    farms alp village
    carriers rosa
    day 1
    send note from alp to village routine size 200
    send claim from alp to village routine express size 1500
    send list from alp to village routine size 300
    round rosa
    pass alp 18s
    pass village 18s
    """
  expected = """
    Day 1, rosa at alp
      takes claim 0-1499
      takes note 0-99
      out of range after 18s

    Day 1, rosa at village
      gives claim 0-1499
      takes the receipt for claim
      out of range after 18s

    Delivered: 1
      claim: alp to village, routine express, 1,500 bytes, posted on day 1
        arrived on day 1; alp keeps it, as the receipt is with rosa

    Not delivered: 2
      note: alp to village, routine, 200 bytes, posted on day 1
        missing 200 bytes: 0-199
        rosa is carrying 0-99
      list: alp to village, routine, 300 bytes, posted on day 1
        missing 300 bytes: 0-299

    """
  expect_diary(input, expected)
}

test "express messages go in the usual order among themselves, both ways" with scenarios {
  input = """
    farms alp village
    carriers rosa
    day 1
    send scan from village to alp urgent express size 600
    round rosa
    pass village 60s
    send vet from alp to village urgent text The brown cow is calving.
    send hoof from alp to village urgent express size 900
    send tag from alp to village urgent express size 300
    pass alp 60s
    """
  expected = """
    Day 1, rosa at village
      takes scan 0-599
      done in 8s

    Day 1, rosa at alp
      takes tag 0-299
      gives scan 0-599
      takes the receipt for scan
      takes hoof 0-899
      takes vet 0-24
      done in 22s

    Delivered: 1
      scan: village to alp, urgent express, 600 bytes, posted on day 1
        arrived on day 1; village keeps it, as the receipt is with rosa

    Not delivered: 3
      vet: alp to village, urgent, 25 bytes, posted on day 1
        missing 25 bytes: 0-24
        rosa is carrying 0-24
      hoof: alp to village, urgent express, 900 bytes, posted on day 1
        missing 900 bytes: 0-899
        rosa is carrying 0-899
      tag: alp to village, urgent express, 300 bytes, posted on day 1
        missing 300 bytes: 0-299
        rosa is carrying 0-299

    """
  expect_diary(input, expected)
}

test "part of an express message goes ahead of a whole unmarked one" with scenarios {
  input = """
    farms alp larch village
    carriers rosa
    day 1
    send claim from alp to village routine express size 1000
    send note from larch to village routine size 100
    send map from larch to village routine express size 700
    round rosa
    pass alp 60s drop 6s
    pass larch 60s
    pass village 60s drop 12s
    day 2
    round rosa
    pass village 60s
    """
  expected = """
    Day 1, rosa at alp
      takes claim 0-399
      dropped at 6s, losing claim 400-499

    Day 1, rosa at larch
      takes map 0-699
      takes note 0-99
      done in 10s

    Day 1, rosa at village
      gives map 0-699
      takes the receipt for map
      gives claim 0-199
      dropped at 12s, losing claim 200-299

    Day 2, rosa at village
      gives claim 200-399
      gives note 0-99
      takes the receipt for note
      done in 6s

    Delivered: 2
      note: larch to village, routine, 100 bytes, posted on day 1
        arrived on day 2; larch keeps it, as the receipt is with rosa
      map: larch to village, routine express, 700 bytes, posted on day 1
        arrived on day 1; larch keeps it, as the receipt is with rosa

    Not delivered: 1
      claim: alp to village, routine express, 1,000 bytes, posted on day 1
        missing 600 bytes: 400-999

    """
  expect_diary(input, expected)
}

test "the express mark counts into and out of a depot" with scenarios {
  input = """
    farms alp mill
    carriers rosa ida
    depots office
    serves rosa alp
    serves ida mill
    day 1
    send note from alp to mill routine size 200
    send claim from alp to mill routine express size 800
    send bill from mill to alp routine size 100
    round rosa
    pass alp 60s
    pass office 11s
    round ida
    pass mill 60s
    pass office 8s
    pass mill 60s
    """
  expected = """
    Day 1, rosa at alp
      takes claim 0-799
      takes note 0-199
      done in 12s

    Day 1, rosa at office
      gives claim 0-799
      gives note 0-99
      out of range after 11s

    Day 1, ida at mill
      takes bill 0-99
      done in 3s

    Day 1, ida at office
      takes claim 0-599
      out of range after 8s

    Day 1, ida at mill
      gives claim 0-599
      done in 8s

    Delivered: 0

    Not delivered: 3
      note: alp to mill, routine, 200 bytes, posted on day 1
        missing 200 bytes: 0-199
        rosa is carrying 0-199
        office is holding 0-99
      claim: alp to mill, routine express, 800 bytes, posted on day 1
        missing 200 bytes: 600-799
        rosa is carrying 600-799
        office is holding 600-799
      bill: mill to alp, routine, 100 bytes, posted on day 1
        missing 100 bytes: 0-99
        ida is carrying 0-99

    """
  expect_diary(input, expected)
}

test "a farm, a message and a word of a text may be called express" with scenarios {
  input = """
    farms express village
    carriers rosa
    day 1
    send express from express to village routine text express thanks
    send order from express to village routine express text express  delivery of size 9 boots
    round rosa
    pass express 60s
    pass village 60s
    pass express 60s
    """
  expected = """
    Day 1, rosa at express
      takes order 0-32
      takes express 0-13
      done in 4s

    Day 1, rosa at village
      gives order 0-32
      takes the receipt for order
      gives express 0-13
      takes the receipt for express
      done in 6s

    Day 1, rosa at express
      gives the receipt for order
      gives the receipt for express
      done in 2s

    Delivered: 2
      express: express to village, routine, 14 bytes, posted on day 1
        arrived on day 1; the receipt returned on day 1
        > express thanks
      order: express to village, routine express, 33 bytes, posted on day 1
        arrived on day 1; the receipt returned on day 1
        > express  delivery of size 9 boots

    Not delivered: 0

    """
  expect_diary(input, expected)
}

test "an express message passes neither urgent bytes nor the overdue share" with scenarios {
  input = """
    farms alp village
    carriers rosa
    day 1
    send deeds from alp to village routine size 1500
    day 8
    send claim from alp to village routine express size 2500
    send vet from alp to village urgent size 200
    round rosa
    pass alp 60s
    """
  expected = """
    Day 8, rosa at alp
      takes vet 0-199
      takes claim 0-799
      takes deeds 0-999
      takes claim 800-1799
      takes deeds 1000-1499
      takes claim 1800-2499
      done in 44s

    Delivered: 0

    Not delivered: 3
      deeds: alp to village, routine, 1,500 bytes, posted on day 1
        missing 1,500 bytes: 0-1499
        rosa is carrying 0-1499
      claim: alp to village, routine express, 2,500 bytes, posted on day 8
        missing 2,500 bytes: 0-2499
        rosa is carrying 0-2499
      vet: alp to village, urgent, 200 bytes, posted on day 8
        missing 200 bytes: 0-199
        rosa is carrying 0-199

    """
  expect_diary(input, expected)
}

test "a remark after # isn't taken for names" with scenarios {
  remark = "# The upper valley\nfarms alp mill # larch is shut\ncarriers rosa\nday 1\n"
    + "send vet from alp to larch urgent size 10\n"
  numbered = "farms alp mill\ncarriers rosa\nday 1\nsend #12 from alp to mill urgent size 10\n"
  reason = "a name can't begin with #, and a comment needs a line of its own"
  expect_refusal(remark, "line 2: {reason}")
  expect_refusal(numbered, "line 4: {reason}")
}

test "a huge invent is refused" with scenarios {
  with_tool(() => {
    expect run_command("invent --farms 1000000000000 --days 1000000000000") == too_much_to_invent
  })
}

// The longer numbers don't fit in a Size, an Int or an i128.
test "invent gives its limit, however far over it a count is" with scenarios {
  option = "--{each("farms", "days", "messages")}{each(" ", "=", " +", " 00")}"
  with_tool(() => {
    for digits in [6000, 40, 20, 19, 18, 17, 16, 12, 7] {
      expect run_command("invent --seed 2 {option}{"9".repeat(digits)}") == too_much_to_invent
    }
  })
}

test "other wrong options aren't put down to invent's limit" with scenarios {
  long = "9".repeat(30)
  option = each("--seed {long}", "--drops {long}", "--days -{long}", "--days {long}x", "--farms 1")
  with_tool(() => {
    refusal = run_command("invent {option}")
    expect refusal.exit_code == 2 and refusal.stdout == ""
    expect refusal.stderr.starts_with("postround: {option.cut(' ').0} ")
    expect run_command("run - --days={long}").stderr.contains("unknown option --days")
  })
}
