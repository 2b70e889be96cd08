// What the command should print, for main.tests and the tests in this folder.
import server/scenarios { CommandResult, run_command }
import /src/main { with_tool }

// A success that prints the heading and then these lines. A line that begins with a digit is a row,
// and any spaces in it stand for tabs.
pub fn printed(lines: Str) -> CommandResult {
  var stdout = "base\tresult\tscratch\ttop\tstep\n"
  for line in lines.lines() {
    stdout.add(if line[0].is_digit() { line.replace(" ", "\t") } else { line })
    stdout.add("\n")
  }

  CommandResult { stdout }
}

pub fn refusal(message: Str) -> CommandResult {
  CommandResult { exit_code: 1, stderr: "lowpeak: {message}\n" }
}

// Runs the command once, with the steps on standard input. `lines` is as for `printed`.
pub fn expect_printed(options: Str, steps: Str, lines: Str) {
  with_tool(() => { expect run_command(options, input: steps) == printed(lines) })
}

pub fn expect_refusal(options: Str, steps: Str, message: Str) {
  with_tool(() => {
    expect run_command(options, input: steps) == refusal(message)
  })
}

// Call this inside `with_tool`.
pub fn printed_checksum(steps: Str) -> Text {
  run_command("", input: steps).stdout.cut_text("\nchecksum ").1 else panic("the steps didn't run")
}
