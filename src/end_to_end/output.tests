// What the summary and the diary say, and how a delivered text is shown.
import server/scenarios { CommandResult, run_command }
import /src/main { expect_diary, expect_in_summary, expect_summary, with_tool }

with scenarios

// The summary

// Ben's 60 seconds at the alp go to the two reports, the vet's message, whose receipt is still with
// Rosa, and 57 pieces of the photos from byte 3700 on.
test "three days of rounds list the deliveries and the exact gaps" {
  expected = """
    Delivered: 2
      vet: alp to village, urgent, 38 bytes, posted on day 1
        arrived on day 1; the receipt returned on day 3
        > The brown cow is calving. Please come.
      forms: village to larch, routine, 5,000 bytes, posted on day 2
        arrived on day 2; village keeps it, as the receipt is with ben

    Not delivered: 1
      photos: alp to village, routine, 12,000 bytes, posted on day 1
        missing 4,700 bytes: 1600-3699, 9400-11999
        rosa is carrying 1600-3699, 9400-10099

    """
  with_tool(() => expect run_command("run three-days.txt") == CommandResult { stdout: expected })
}

// Ida holds only bytes that have arrived, and Ben holds some that have and some that haven't.
test "each carrier who could fill a gap is listed, with just those bytes" {
  input = """
    farms alp village
    carriers rosa ida ben
    rate 10
    day 1
    send note from alp to village routine size 100
    round rosa
    pass alp 5s
    round ida
    pass alp 4s
    pass village 9s
    round ben
    pass alp 5s
    """
  expected = """
    Delivered: 0

    Not delivered: 1
      note: alp to village, routine, 100 bytes, posted on day 1
        missing 80 bytes: 0-19, 40-99
        rosa is carrying 0-19
        ben is carrying 40-59

    """
  expect_summary(input, expected)
}

// Delivered texts

test "a receipt may wait at the destination, and a text can't control the terminal" {
  input = "farms a b\ncarriers c\nday 1\nsend m from a to b urgent text x\u{1b}y\n"
    + "round c\npass a 3s\npass b 3s\n"
  expect_in_summary(
    input,
    "arrived on day 1; a keeps it, as the receipt is waiting at b\n    > x\u{fffd}y\n",
  )
}

test "a text with a tab isn't shown as if it were damaged" {
  input = "farms a b\ncarriers c\nday 1\nsend m from a to b routine text milk\t40 l\n"
    + "round c\npass a 9s\npass b 9s\n"
  expect_in_summary(input, "    > milk\t40 l\n")
}

test "a text with plain direction marks isn't shown as if it were damaged" {
  greeting = "\u{5e9}\u{5dc}\u{5d5}\u{5dd}\u{200f}! a\u{200e}b\u{61c}c"
  input = "farms alp larch village\ncarriers rosa ben\nday 1\n"
    + "send hello from alp to village urgent text {greeting}\u{202e}d\u{2066}e\n"
    + "round rosa\npass alp 10s\npass village 10s\n"
  expected = """
    Delivered: 1
      hello: alp to village, urgent, 29 bytes, posted on day 1
        arrived on day 1; alp keeps it, as the receipt is with rosa
        > {greeting}\u{fffd}d\u{fffd}e

    Not delivered: 0

    """
  expect_summary(input, expected)
}

// The diary

test "the diary comes before the same summary" {
  diary = """
    Day 1, rosa at alp
      takes vet 0-37
      takes photos 0-3699
      dropped at 40s, losing photos 3700-3799

    Day 1, rosa at village
      gives vet 0-37
      takes the receipt for vet
      gives photos 0-1599
      out of range after 20s

    Day 2, ben at alp
      takes vet 0-37
      takes photos 3700-9399
      out of range after 60s

    Day 2, ben at village
      takes the receipt for vet
      takes forms 0-4999
      gives photos 3700-9399
      done in 109s

    Day 2, ben at larch
      gives forms 0-4999
      takes the receipt for forms
      done in 53s

    Day 3, rosa at alp
      gives the receipt for vet
      takes photos 9300-10099
      dropped at 10s, losing photos 10100-10199


    """
  with_tool(() => {
    summary = run_command("run three-days.txt").stdout
    expect run_command("run three-days.txt --diary") == CommandResult { stdout: diary + summary }
  })
}

test "the diary names each kind of frame that a drop can lose" {
  input = "farms a b\ncarriers c\nday 1\nsend m from a to b urgent size 1\nround c\n"
    + "pass a 9s drop 0s\npass a 9s drop 1s\npass a 9s\npass b 9s drop 2s\npass b 9s drop 3s\n"
  with_tool(() => {
    lines = run_command("run - --diary", input: input).stdout
    expect lines.lines().filter(line => line.contains("dropped")) == [
      "  dropped at 0s, losing the carrier's report",
      "  dropped at 1s, losing the farm's report",
      "  dropped at 2s, losing m 0",
      "  dropped at 3s, losing the receipt for m",
    ]
  })
}

test "the diary lists a pass of no time, and a delivery whose receipt is lost" {
  input = """
    farms alp mill
    carriers rosa
    day 1
    send yes from alp to mill urgent text y
    round rosa
    pass alp 0s
    pass alp 9s drop 0s
    pass alp 9s drop 1s
    pass alp 9s
    pass mill 9s drop 2s
    pass mill 9s drop 3s
    """
  expected = """
    Day 1, rosa at alp
      out of range after 0s

    Day 1, rosa at alp
      dropped at 0s, losing the carrier's report

    Day 1, rosa at alp
      dropped at 1s, losing the farm's report

    Day 1, rosa at alp
      takes yes 0
      done in 3s

    Day 1, rosa at mill
      dropped at 2s, losing yes 0

    Day 1, rosa at mill
      gives yes 0
      dropped at 3s, losing the receipt for yes

    Delivered: 1
      yes: alp to mill, urgent, 1 byte, posted on day 1
        arrived on day 1; alp keeps it, as the receipt is waiting at mill
        > y

    Not delivered: 0

    """
  expect_diary(input, expected)
}
