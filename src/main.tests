// These tests run the real main on a simulated machine, and cover its command line and streams.
// Those in command/ run it in the same way, with a file for each subject.
import server/scenarios { CommandResult, run_command, start_command, write_file }
import ./command/helpers { printed }

with scenarios

const app: [u8] = embed "../examples/app.steps"

const app_schedule = """
  0 0 40 940 main.o
  40 40 100 300 parser.o
  0 100 200 220 code
  100 100 500 550 assets
  0 500 800 900 app
  peak 940
  """

pub fn with_tool(scene: fn()) {
  scenarios.run(main, autostart: false, files: [("app.steps", app.utf8_lossy())], scene)
}

// The offsets were worked out by hand, and the checksum by slow/checksums.py.
test "the example" {
  with_tool(() => {
    expect run_command("--dry-run app.steps") == printed(app_schedule)
    expect run_command("-n -", input: app.utf8_lossy()) == printed(app_schedule)
    expect run_command("app.steps")
      == printed("{app_schedule}\nused 940\nchecksum 317e11cf128a409b")
    expect run_command("--align 1 app.steps") == run_command("app.steps")
  })
}

test "standard input isn't used if a file is named, even one that's missing" {
  lines = """
    0 0 7 37 lib#2
    7 7 27 27 main.o
    0 27 37 42 app
    peak 42
    used 42
    checksum 934cc4dfcc6d66c3
    """

  with_tool(() => {
    write_file("build.steps", "main.o\t020\t0\napp 10 5\u{c}main.o lib#2 # link\n\n  lib#2 007 30")
    expect run_command("build.steps", input: "other 1 1\n") == printed(lines)

    missing = run_command("missing.steps", input: "a 1 1\n")
    expect missing is CommandResult { exit_code: 2, stdout: "", .. }
    expect missing.stderr.contains("missing.steps")
  })
}

test "a missing file, a bad option, and help" {
  with_tool(() => {
    expect run_command("x")
      == CommandResult { exit_code: 2, stderr: "lowpeak: \"x\": no such file or folder\n" }
    expect run_command("--wet-run app.steps") is CommandResult { exit_code: 2, stdout: "", .. }
    expect run_command("--help").stdout.contains("NAME RESULT-BYTES SCRATCH-BYTES INPUT...")
    expect run_command("--help").stdout.contains("--align N")
  })
}

test "a reader that goes away ends the tool with 141" {
  with_tool(() => {
    process = start_command("app.steps")
    process.close_output()
    expect process.wait_for_exit(1m) == 141
  })
}
