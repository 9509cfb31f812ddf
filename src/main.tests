// Helpers that run the real main on a simulated machine, and tests of its input and output streams.
// The command's other tests are in end_to_end/, with a file for each subject.
import server/scenarios { CommandResult, run_command, start_command }

pub const three_days: [u8] = embed "../examples/three-days.txt"

pub fn with_tool(scene: fn()) {
  scenarios.run(main, autostart: false, files: [("three-days.txt", three_days.utf8_lossy())], scene)
}

pub fn expect_result(command: Str, input: Str, expected: CommandResult) {
  with_tool(() => expect run_command(command, input: input) == expected)
}

pub fn expect_summary(input: Str, summary: Str) {
  expect_result("run -", input, CommandResult { stdout: summary })
}

pub fn expect_in_summary(input: Str, part: Str) {
  with_tool(() => expect run_command("run -", input: input).stdout.contains(part))
}

pub fn expect_diary(input: Str, diary_and_summary: Str) {
  expect_result("run - --diary", input, CommandResult { stdout: diary_and_summary })
}

// A refused scenario exits with 1, and prints nothing on standard output.
pub fn expect_refusal(input: Str, reason: Str) {
  expect_result("run -", input, CommandResult { exit_code: 1, stderr: "postround: {reason}\n" })
}

test "a scenario whose lines end in CR alone isn't taken for one long comment" with scenarios {
  with_tool(() => {
    input = three_days.utf8_lossy().replace("\n", "\r")
    expect run_command("run -", input: input) == run_command("run three-days.txt")
  })
}

test "a file may have a byte-order mark, tabs, mixed line endings and two rates" with scenarios {
  file = "\u{feff}farms alp mill\rcarriers rosa\r\nrate 50\n# The last rate counts.\rrate 4\r\n"
    + "day 3\n\tsend milk from alp to mill routine text milk\t40 l\r"
    + "round rosa\r\npass alp 4s\npass mill 9s\r"
    + "day 5\r\nround rosa\npass alp 9s\rpass mill 9s\r\npass alp 9s\n"
  expected = """
    Day 3, rosa at alp
      takes milk 0-7
      out of range after 4s

    Day 3, rosa at mill
      gives milk 0-7
      done in 4s

    Day 5, rosa at alp
      takes milk 8
      done in 3s

    Day 5, rosa at mill
      gives milk 8
      takes the receipt for milk
      done in 4s

    Day 5, rosa at alp
      gives the receipt for milk
      done in 2s

    Delivered: 1
      milk: alp to mill, routine, 9 bytes, posted on day 3
        arrived on day 5; the receipt returned on day 5
        > milk\t40 l

    Not delivered: 0

    """
  with_tool(() => {
    scenarios.write_file("round.txt", file)
    expect run_command("run round.txt --diary") == CommandResult { stdout: expected }
  })
}

test "a damaged scenario is refused or played, and never panics" (position: u16, new_byte: u8?) {
  var input = copy three_days
  index = Int(position) % input.size
  if new_byte is some(byte) { input[index] = byte } else { input.truncate(index) }
  parsed = scenario.parse(input.utf8_lossy()) catch _ { return }
  expect play.play(parsed).contains("Not delivered: ")
}

test "a reader that goes away ends the tool with 141" with scenarios {
  with_tool(() => {
    process = start_command("run three-days.txt")
    process.close_output()
    expect process.wait_for_exit(1m) == 141
  })
}
