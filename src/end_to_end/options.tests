import server/scenarios { CommandResult, run_command }
import ../main { tiny, with_tool }

test "an impossible machine is refused, by the option's name" with scenarios {
  (option, value) = each(
    ("--memory", "0"),
    ("--memory", "252K"),
    ("--memory", "17T"),
    ("--page-size", "3000"),
    ("--main-frames", "0"),
    ("--candidates", "0"),
    ("--pages-per-entry", "3"),
    ("--ways", "7"),
  )

  with_tool(() => {
    refusal = run_command("replay short {option} {value}")
    expect refusal.exit_code == 2 and refusal.stdout == ""
    expect refusal.stderr.lines()[0].contains(option)
  })
}

test "generate writes a trace in either format" with scenarios {
  with_tool(() => {
    scan = "generate --pattern scan --pages 3 --accesses 4"
    text = run_command(scan)
    expect text == CommandResult { stdout: "0\n1000\n2000\n0\n" }
    expect run_command("generate --pattern scan --pages 3 --accesses 5")
      == CommandResult { stdout: "0\n1000\n2000\n0\n1000\n" }
    binary = run_command("{scan} --format binary")
    expect run_command("replay --format binary {tiny}", input: binary.stdout)
      == run_command("replay {tiny}", input: text.stdout)
  })
}

test "churn is only written as text, and only of pages that have addresses" with scenarios {
  churn = "generate --pattern churn"
  with_tool(() => {
    expect run_command("{churn} --pages 1 --accesses 3")
      == CommandResult { stdout: "0\nF 0,4096\n1000\nF 1000,4096\n2000\n" }

    (options, word) = each(("2 --format binary", "binary"), ("4503599627370497", "--accesses"))
    refusal = run_command("{churn} --pages 4 --accesses {options}")
    expect refusal.exit_code == 2 and refusal.stdout == ""
    expect refusal.stderr.lines()[0].contains(word)
  })
}
