// These tests run the real main on a simulated machine.
import server/scenarios { CommandResult, run_command }

// Pages 0, 1, 0, 2, 0, 1, 4 and 2, which machine.tests works through by hand.
const short_trace = "0\n1000\nfff\n2000\n0\n1008\n4000\n2000\n"
const tiny = "--memory 12K --main-frames 2 --overflow-frames 1 --candidates 1 --pages-per-entry 2 --entries 1 --ways 1"

fn with_tool(scene: fn()) {
  scenarios.run(main, autostart: false, files: [("short", short_trace)], scene)
}

fn failure(exit_code: Int, message: Str) -> CommandResult {
  CommandResult { exit_code, stderr: "tinyframes: {message}\n" }
}

test "a report, from a file or standard input" with scenarios {
  stdout = """
    Frames    3 of size 4K
    Buckets   1 x (2 main + 1 overflow), seed 0
    Choices   3 = 2 + 1 x 1
    Buffer    1 entry, 1-way
    Accesses  8

                                hashed  conventional
    Bits per page                    2             2
    Pages per entry                  2             1
    Bits per entry                   4             2
    Buffer reach in pages            2             1
    Buffer misses                    6             8
    Miss rate                  75.000%      100.000%
    Page faults                      5             5
    Evictions                        2             2
    First eviction at access         7             7
    Full at first eviction    100.000%      100.000%
    Full at the end           100.000%      100.000%

    """
  with_tool(() => {
    expect run_command("replay short {tiny}") == CommandResult { stdout }
    expect run_command("replay {tiny}", input: short_trace) == CommandResult { stdout }
    expect run_command("replay - {tiny}", input: short_trace) == CommandResult { stdout }
  })
}

test "an empty trace has no miss rate and no first eviction" with scenarios {
  with_tool(() => {
    lines = run_command("replay --memory 1M").stdout
    expect lines.contains("Miss rate                      -             -\n")
    expect lines.contains("Full at first eviction         -             -\n")
  })
}

test "a trace that's damaged or missing gets no report" with scenarios {
  with_tool(() => {
    expect run_command("replay {tiny}", input: "1\n\nzz\n")
      == failure(1, "line 3: expected [KIND] ADDRESS[,SIZE], with a hexadecimal address")
    expect run_command("replay --format binary {tiny}", input: "123456789")
      == failure(1, "the trace ends in the middle of an 8-byte address")
    expect run_command("replay x") == failure(2, "\"x\": no such file or folder")
  })
}

test "an impossible machine is refused, by the option's name" with scenarios {
  (option, value) = each(
    ("--memory", "0"),
    ("--memory", "252K"),
    ("--memory", "17T"),
    ("--page-size", "3000"),
    ("--main-frames", "0"),
    ("--candidates", "0"),
    ("--pages-per-entry", "3"),
    ("--ways", "7"),
  )

  with_tool(() => {
    refusal = run_command("replay short {option} {value}")
    expect refusal.exit_code == 2 and refusal.stdout == ""
    expect refusal.stderr.lines()[0].contains(option)
  })
}

test "generate writes a trace in either format" with scenarios {
  with_tool(() => {
    scan = "generate --pattern scan --pages 3 --accesses 4"
    text = run_command(scan)
    expect text == CommandResult { stdout: "0\n1000\n2000\n0\n" }
    binary = run_command("{scan} --format binary")
    expect run_command("replay --format binary {tiny}", input: binary.stdout)
      == run_command("replay {tiny}", input: text.stdout)
  })
}
