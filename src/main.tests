// Helpers for the tests in end_to_end/, which run the real main on a simulated machine.
import server/scenarios { CommandResult, run_command, write_file }
import ./meter { Counts }

// Pages 0, 1, 0, 2, 0, 1, 4 and 2, which machine.tests works through by hand.
pub const short_trace = "0\n1000\nfff\n2000\n0\n1008\n4000\n2000\n"
pub const tiny = "--memory 12K --main-frames 2 --overflow-frames 1 --candidates 1 --pages-per-entry 2 --entries 1 --ways 1"

pub fn with_tool(scene: fn()) {
  scenarios.run(main, autostart: false, files: [("short", short_trace)], scene)
}

pub fn failure(exit_code: Int, message: Str) -> CommandResult {
  CommandResult { exit_code, stderr: "tinyframes: {message}\n" }
}

// Replays a trace from a file and from standard input, and checks each machine's counts.
pub fn expect_counts(options: Str, trace: Str, hashed: Counts, conventional: Counts) {
  with_tool(() => {
    write_file("trace", trace)
    outcome = run_command("replay trace --json {options}")
    expect outcome.exit_code == 0
    expect run_command("replay --json {options}", input: trace) == outcome
    report = json.decode<Report>(outcome.stdout)
    expect report.hashed.counts == hashed
    expect report.conventional.counts == conventional
  })
}
