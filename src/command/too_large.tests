// Steps are refused just when their lowest peak, rounded up to a multiple, is 2^63 or more.
import server/scenarios { run_command }
import /src/main { with_tool }
import ./helpers { expect_printed, expect_refusal, refusal }

with scenarios

const too_large = "finishing one branch at a time needs more than 9223372036854775807 bytes"

fn too_large_once_rounded(align: Int) -> Text {
  "{too_large}, once the peak is rounded up to a multiple of {align}"
}

test "a dry run can plan for more memory than the machine has" {
  result = each(1, Int.max_value() - 1)
  most = Int.max_value()
  expect_printed("-n", "a {result} {most - result}", "0 0 {result} {most} a\npeak {most}")
}

test "steps that are too large are refused before anything is printed or run" {
  most = Int.max_value()
  steps = each(
    "a {most} 1",
    // The shared result lies beneath a's scratch.
    "all 0 0 a b\na 0 {most} h\nb 0 0 h\nh 1 0\n",
    // Running x, y, a, b and then all would fit, even on a stack, but it leaves a's branch
    // unfinished. So the refusal speaks only of the orders that were considered.
    "all 0 0 a b\na 1 0 x\nb 1 0 y\nx 0 {most}\ny 0 {most}",
  )

  expect_refusal(each("", "-n"), steps, too_large)
}

test "a tree that fits in just one order is planned, and with a byte more it's refused" {
  with_tool(() => {
    fits = run_command(
      "-n",
      input: "all 0 0 a\na 0 0 b c\nb 1 9223372036854775805\nc 1 9223372036854775806",
    )
    expect fits.exit_code == 0 and fits.stdout.ends_with("\npeak 9223372036854775807\n")

    expect run_command(
      "-n",
      input: "all 0 0 a\na 0 0 b c\nb 1 9223372036854775806\nc 1 9223372036854775806",
    ) == refusal(too_large)
  })
}

test "steps that fit with no gaps are refused if their rounded peak doesn't" {
  steps = each(
    // A gap takes an offset past the limit.
    "a 9223372036854775801 1",
    "a 9223372036854775801 0",
    "a 1 9223372036854775800",
    "b 0 0 a\na 9223372036854775801 0",
    "c 0 0 a b\na 9223372036854775793 0\nb 1 0",
    // The peak and the offsets fit, until the peak is rounded up.
    "a 9223372036854775793 7",
    "a 1 9223372036854775799",
    // With x first, every offset would fit, but the peak would be 4 bytes higher.
    "all 0 0 x y\nx 1 0 w\nw 9223372036854775792 0\ny 8 9223372036854775789",
    // Here x and y tie, and the order of the inputs mustn't decide the answer.
    "all 0 0 x y\nx 1 0 w\nw 9223372036854775792 0\ny 8 9223372036854775785\n",
    "all 0 0 y x\nx 1 0 w\nw 9223372036854775792 0\ny 8 9223372036854775785\n",
  )

  with_tool(() => {
    expect run_command("-n", input: steps).exit_code == 0
    expect run_command("-n --align 8", input: steps) == refusal(too_large_once_rounded(8))
  })
}

test "for every alignment, the peak can be the last multiple, and not a byte more" {
  with_tool(() => {
    for shift in 1..=30 {
      align = 1 << shift
      last = Int.max_value() - align + 1
      fits = run_command("-n --align {align}", input: "a 1 {last - align}")
      expect fits.stdout.ends_with("\t{last}\ta\npeak {last}\n")
      expect run_command("-n --align {align}", input: "a 1 {last - align + 1}")
        == refusal(too_large_once_rounded(align))
    }
  })
}

test "an empty result can start at the last multiple that there is" {
  last = 9223372036854775800
  lines = """
    0 0 {last} {last} a
    0 {last} {last} {last} b
    peak 9223372036854775799
    """

  expect_printed("-n --align 8", "b 0 0 a\na 9223372036854775799 0\n", lines)
}
