// Traces that are damaged, and those that are only cut short.
import server/scenarios { run_command }
import ../main { expect_counts, failure, tiny, with_tool }
import ../meter { Counts }

test "a trace that's damaged or missing gets no report" with scenarios {
  with_tool(() => {
    expect run_command("replay {tiny}", input: "1\n\nzz\n")
      == failure(1, "line 3: expected [KIND] ADDRESS[,SIZE], with a hexadecimal address")
    expect run_command("replay --format binary {tiny}", input: "123456789")
      == failure(1, "the trace ends in the middle of an 8-byte address")
    expect run_command("replay x") == failure(2, "\"x\": no such file or folder")
  })
}

test "a free that runs past the last address is damage" with scenarios {
  with_tool(() => {
    expect run_command("replay", input: "1000\nF fffffffffffff000,4097\n")
      == failure(1, "line 2: the size is 2^64 or more, or runs past the last address")
  })
}

test "a remap that lacks an address or has a size is damage" with scenarios {
  message = "expected N OLD NEW, with two hexadecimal addresses"
  with_tool(() => {
    expect run_command("replay --memory 256K", input: "1000\nN 1000\n2000\n")
      == failure(1, "line 2: {message}")
    expect run_command("replay --memory 256K", input: "1000\nN 1000 2000\nN 2000 3000,4096\n")
      == failure(1, "line 3: {message}")
  })
}

test "a trace that's cut in its last line gets a report" with scenarios {
  trace = each(
    "I  0401ab70,3\n L 04031db0,",
    "==7== Lackey\nI  0401ab70,3\n S 1ffefffd48,8\n L ",
    "1000\n2000\nF 1000,",
    "0\n5000\nN 5000 0x",
  )

  counts = Counts { accesses: 2, misses: 2, faults: 2, peak_resident: 2 }
  expect_counts("", trace, Counts { ..counts, peak_overflow: 0 }, counts)
}

test "an unfinished line is damage if it has a newline, or could never be valid" with scenarios {
  with_tool(() => {
    expect run_command("replay --json", input: "I  0401ab70,3\n L 04031db0,\n")
      == failure(1, "line 2: expected [KIND] ADDRESS[,SIZE], with a hexadecimal address")
    expect run_command("replay --json", input: "1000\n2000\nN 1000 2000,")
      == failure(1, "line 3: expected N OLD NEW, with two hexadecimal addresses")
  })
}

test "a remap that's cut in its new address is read as it stands" with scenarios {
  counts = Counts { accesses: 2, misses: 2, faults: 2, freed: 1, peak_resident: 2 }
  expect_counts("", "0\n5000\nN 5000 9", Counts { ..counts, peak_overflow: 0 }, counts)
}

test "text that's replayed as binary gets a report if its size is a multiple of 8" with scenarios {
  trace = "00000000100000000@0000000010000000000000"
  counts = Counts { accesses: 5, misses: 3, faults: 3, peak_resident: 3 }
  expect_counts("--format binary", trace, Counts { ..counts, peak_overflow: 0 }, counts)
}
