// With --align N, each result and scratch starts at a multiple of N.
import server/scenarios { CommandResult, run_command }
import /src/main { with_tool }
import ./helpers { expect_printed, printed, printed_checksum }

with scenarios

test "the example, aligned to 8 bytes" {
  lines = """
    0 0 40 940 main.o
    40 40 104 304 parser.o
    0 104 208 228 code
    104 104 504 554 assets
    0 504 808 908 app
    peak 940
    used 940
    checksum 317e11cf128a409b
    """

  with_tool(() => { expect run_command("--align 8 app.steps") == printed(lines) })
}

test "a shared result is aligned like any other" {
  steps = """
    code 100 20 parser.o main.o
    parser.o 60 200 config.h
    main.o 40 900 config.h
    config.h 30 10
    """

  lines = """
    0 0 64 74 config.h
    64 64 128 1028 main.o
    128 128 192 392 parser.o
    0 192 320 340 code
    keep config.h until code
    peak 1028
    used 1028
    checksum a62f4128865dad0b
    """

  expect_printed("--align 64", steps, lines)
}

test "no gap follows a size that's a multiple, and a top isn't rounded up" {
  lines = """
    0 0 16 17 a
    0 16 48 64 b
    0 32 64 67 c
    peak 67
    used 67
    checksum 6280148c03e1c101
    """

  expect_printed("--align 16", "c 17 3 b\nb 32 16 a\na 16 1\n", lines)
}

test "a dry run can plan with the largest alignment" {
  lines = """
    0 0 1073741824 1073741825 a
    0 1073741824 2147483648 2147483649 b
    peak 2147483649
    """

  expect_printed("-n --align 1073741824", "b 1 1 a\na 1 1\n", lines)
}

test "an empty result or scratch is aligned, but the gap before it isn't used" {
  steps = "b 0 0 a\na 1 0"
  with_tool(() => {
    expect run_command("--align 8", input: steps)
      == printed("0 0 8 8 a\n0 8 8 8 b\npeak 1\nused 1\nchecksum {printed_checksum(steps)}")
  })
}

test "an alignment has to be a power of two from 1 to 2^30, in decimal" {
  word = each("12", "0", "-8", "+8", "0x10", "8.0", "8k", "2147483648", "18446744073709551616", "")
  with_tool(() => {
    outcome = run_command("app.steps --align {word}")
    expect outcome is CommandResult { exit_code: 2, stdout: "", .. }
    expect outcome.stderr.contains("--align")
  })
}

test "if --align is given twice, the last one counts" {
  steps = "all 2 0 x y\nx 1 0 w\nw 15 0\ny 8 12\n"
  lines = """
    0 0 8 20 y
    8 8 24 24 w
    8 24 32 32 x
    0 16 24 24 all
    peak 25
    """

  expect_printed("--dry-run --align 1 --align 8 -", steps, lines)
}
