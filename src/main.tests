// These tests run the real main on a simulated machine.
import server/scenarios { CommandResult, run_command, start_command }

const three_days: [u8] = embed "../examples/three-days.txt"

const too_much_to_invent = CommandResult {
  exit_code: 2,
  stderr: "postround: (days + 1) * (farms + messages) can't be over 5,000,000 (see --help)\n",
}

pub fn with_tool(scene: fn()) {
  scenarios.run(main, autostart: false, files: [("three-days.txt", three_days.utf8_lossy())], scene)
}

pub fn expect_result(command: Str, input: Str, expected: CommandResult) {
  with_tool(() => expect run_command(command, input: input) == expected)
}

pub fn expect_summary(input: Str, summary: Str) {
  expect_result("run -", input, CommandResult { stdout: summary })
}

pub fn expect_in_summary(input: Str, part: Str) {
  with_tool(() => expect run_command("run -", input: input).stdout.contains(part))
}

pub fn expect_diary(input: Str, diary_and_summary: Str) {
  expect_result("run - --diary", input, CommandResult { stdout: diary_and_summary })
}

// A refused scenario exits with 1, and prints nothing on standard output.
pub fn expect_refusal(input: Str, reason: Str) {
  expect_result("run -", input, CommandResult { exit_code: 1, stderr: "postround: {reason}\n" })
}

// Ben's 60 seconds at the alp go to the two reports, the vet's message, whose receipt is still with
// Rosa, and 57 pieces of the photos from byte 3700 on.
test "three days of rounds list the deliveries and the exact gaps" with scenarios {
  expected = """
    Delivered: 2
      vet: alp to village, urgent, 38 bytes, posted on day 1
        arrived on day 1; the receipt returned on day 3
        > The brown cow is calving. Please come.
      forms: village to larch, routine, 5,000 bytes, posted on day 2
        arrived on day 2; village keeps it, as the receipt is with ben

    Not delivered: 1
      photos: alp to village, routine, 12,000 bytes, posted on day 1
        missing 4,700 bytes: 1600-3699, 9400-11999
        rosa is carrying 1600-3699, 9400-10099

    """
  with_tool(() => expect run_command("run three-days.txt") == CommandResult { stdout: expected })
}

test "the diary comes before the same summary" with scenarios {
  diary = """
    Day 1, rosa at alp
      takes vet 0-37
      takes photos 0-3699
      dropped at 40s, losing photos 3700-3799

    Day 1, rosa at village
      gives vet 0-37
      takes the receipt for vet
      gives photos 0-1599
      out of range after 20s

    Day 2, ben at alp
      takes vet 0-37
      takes photos 3700-9399
      out of range after 60s

    Day 2, ben at village
      takes the receipt for vet
      takes forms 0-4999
      gives photos 3700-9399
      done in 109s

    Day 2, ben at larch
      gives forms 0-4999
      takes the receipt for forms
      done in 53s

    Day 3, rosa at alp
      gives the receipt for vet
      takes photos 9300-10099
      dropped at 10s, losing photos 10100-10199


    """
  with_tool(() => {
    summary = run_command("run three-days.txt").stdout
    expect run_command("run three-days.txt --diary") == CommandResult { stdout: diary + summary }
  })
}

test "the diary names each kind of frame that a drop can lose" with scenarios {
  input = "farms a b\ncarriers c\nday 1\nsend m from a to b urgent size 1\nround c\n"
    + "pass a 9s drop 0s\npass a 9s drop 1s\npass a 9s\npass b 9s drop 2s\npass b 9s drop 3s\n"
  with_tool(() => {
    lines = run_command("run - --diary", input: input).stdout
    expect lines.lines().filter(line => line.contains("dropped")) == [
      "  dropped at 0s, losing the carrier's report",
      "  dropped at 1s, losing the farm's report",
      "  dropped at 2s, losing m 0",
      "  dropped at 3s, losing the receipt for m",
    ]
  })
}

test "a receipt may wait at the destination, and a text can't control the terminal" with scenarios {
  input = "farms a b\ncarriers c\nday 1\nsend m from a to b urgent text x\u{1b}y\n"
    + "round c\npass a 3s\npass b 3s\n"
  expect_in_summary(
    input,
    "arrived on day 1; a keeps it, as the receipt is waiting at b\n    > x\u{fffd}y\n",
  )
}

test "a text with a tab isn't shown as if it were damaged" with scenarios {
  input = "farms a b\ncarriers c\nday 1\nsend m from a to b routine text milk\t40 l\n"
    + "round c\npass a 9s\npass b 9s\n"
  expect_in_summary(input, "    > milk\t40 l\n")
}

// Ida holds only bytes that have arrived, and Ben holds some that have and some that haven't.
test "each carrier who could fill a gap is listed, with just those bytes" with scenarios {
  input = """
    farms alp village
    carriers rosa ida ben
    rate 10
    day 1
    send note from alp to village routine size 100
    round rosa
    pass alp 5s
    round ida
    pass alp 4s
    pass village 9s
    round ben
    pass alp 5s
    """
  expected = """
    Delivered: 0

    Not delivered: 1
      note: alp to village, routine, 100 bytes, posted on day 1
        missing 80 bytes: 0-19, 40-99
        rosa is carrying 0-19
        ben is carrying 40-59

    """
  expect_summary(input, expected)
}

test "run plays what invent prints, and invent needs two farms" with scenarios {
  with_tool(() => {
    invented = run_command("invent --seed 3 --farms 4 --days 2 --messages 3 --drops 50").stdout
    expect run_command("run -", input: invented).stdout.count("posted on day") == 6
    expect run_command("invent --farms 1").exit_code == 2
  })
}

test "a scenario whose lines end in CR alone isn't taken for one long comment" with scenarios {
  with_tool(() => {
    input = three_days.utf8_lossy().replace("\n", "\r")
    expect run_command("run -", input: input) == run_command("run three-days.txt")
  })
}

test "an empty scenario is refused" with scenarios {
  expect_refusal("", "the scenario names no farms")
}

test "a mistake exits with 1, and a missing file with 2" with scenarios {
  expect_refusal("day 1\n\nround x", "line 3: there's no carrier named x")
  with_tool(() => {
    expect run_command("run x")
      == CommandResult { exit_code: 2, stderr: "postround: \"x\": no such file or folder\n" }
    scenarios.write_file("binary", [u8(255)])
    expect run_command("run binary")
      == CommandResult { exit_code: 1, stderr: "postround: the scenario isn't UTF-8\n" }
  })
}

test "a damaged scenario is refused or played, and never panics" (position: u16, new_byte: u8?) {
  var input = copy three_days
  index = Int(position) % input.size
  if new_byte is some(byte) { input[index] = byte } else { input.truncate(index) }
  parsed = scenario.parse(input.utf8_lossy()) catch _ { return }
  expect play.play(parsed).contains("Not delivered: ")
}

test "a reader that goes away ends the tool with 141" with scenarios {
  with_tool(() => {
    process = start_command("run three-days.txt")
    process.close_output()
    expect process.wait_for_exit(1m) == 141
  })
}

test "a mistyped size is refused like any other mistake" with scenarios {
  input = "farms alp larch village\ncarriers rosa ben\nday 1\n"
    + "send film from alp to village routine size 1000000000000\n"
  reason = "a size has to be a whole number from 1 to 1,000,000,000, not 1000000000000"
  expect_refusal(input, "line 4: {reason}")
}

test "a text counts toward the limit, and nothing is played once it's passed" with scenarios {
  input = """
    farms alp larch village
    carriers rosa ben
    day 1
    send film from alp to village routine size 999999998
    send ok from alp to larch urgent text ok
    day 2
    send more from larch to alp urgent text x
    """
  reason = "a scenario's messages can't have more than 1,000,000,000 bytes in all"
  expect_refusal(input, "line 7: {reason}")
}

test "a text with plain direction marks isn't shown as if it were damaged" with scenarios {
  greeting = "\u{5e9}\u{5dc}\u{5d5}\u{5dd}\u{200f}! a\u{200e}b\u{61c}c"
  input = "farms alp larch village\ncarriers rosa ben\nday 1\n"
    + "send hello from alp to village urgent text {greeting}\u{202e}d\u{2066}e\n"
    + "round rosa\npass alp 10s\npass village 10s\n"
  expected = """
    Delivered: 1
      hello: alp to village, urgent, 29 bytes, posted on day 1
        arrived on day 1; alp keeps it, as the receipt is with rosa
        > {greeting}\u{fffd}d\u{fffd}e

    Not delivered: 0

    """
  expect_summary(input, expected)
}

test "a depot can't be sent a message, or be served" with scenarios {
  opening = "farms alp larch mill\ncarriers rosa ida ben\ndepots office\n"
    + "serves rosa alp larch\nserves ida mill\n"
  send = "day 1\nsend vet from alp to office urgent size 10\n"
  expect_refusal(opening + send, "line 7: there's no farm named office")
  expect_refusal(opening + "serves ben alp office\n", "line 6: there's no farm named office")
}

test "express in place of the urgency, or twice, is refused with its line" with scenarios {
  input = """
    farms alp village
    carriers rosa
    day 1
    send map from alp to village routine express size 700
    send claim from alp to village {each("express", "routine express express")} size 500
    """
  with_tool(() => {
    refused = run_command("run -", input: input)
    expect refused.exit_code == 1 and refused.stdout == "" and refused.stderr.contains("line 5")
  })
}

test "a remark after # isn't taken for names" with scenarios {
  remark = "# The upper valley\nfarms alp mill # larch is shut\ncarriers rosa\nday 1\n"
    + "send vet from alp to larch urgent size 10\n"
  numbered = "farms alp mill\ncarriers rosa\nday 1\nsend #12 from alp to mill urgent size 10\n"
  reason = "a name can't begin with #, and a comment needs a line of its own"
  expect_refusal(remark, "line 2: {reason}")
  expect_refusal(numbered, "line 4: {reason}")
}

test "a huge invent is refused" with scenarios {
  with_tool(() => {
    expect run_command("invent --farms 1000000000000 --days 1000000000000") == too_much_to_invent
  })
}

// The longer numbers don't fit in a Size, an Int or an i128.
test "invent gives its limit, however far over it a count is" with scenarios {
  option = "--{each("farms", "days", "messages")}{each(" ", "=", " +", " 00")}"
  with_tool(() => {
    for digits in [6000, 40, 20, 19, 18, 17, 16, 12, 7] {
      expect run_command("invent --seed 2 {option}{"9".repeat(digits)}") == too_much_to_invent
    }
  })
}

test "other wrong options aren't put down to invent's limit" with scenarios {
  long = "9".repeat(30)
  option = each("--seed {long}", "--drops {long}", "--days -{long}", "--days {long}x", "--farms 1")
  with_tool(() => {
    refusal = run_command("invent {option}")
    expect refusal.exit_code == 2 and refusal.stdout == ""
    expect refusal.stderr.starts_with("postround: {option.cut(' ').0} ")
    expect run_command("run - --days={long}").stderr.contains("unknown option --days")
  })
}
