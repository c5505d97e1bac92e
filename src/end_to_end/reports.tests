import server/scenarios { CommandResult, run_command }
import ../layout { Layout }
import ../main { short_trace, tiny, with_tool }

test "a report, from a file or standard input" with scenarios {
  stdout = """
    Frames    3 of size 4K
    Buckets   1 x (2 main + 1 overflow), seed 0
    Choices   3 = 2 + 1 x 1
    Buffer    1 entry, 1-way
    Accesses  8

                                hashed  conventional
    Bits per page                    2             2
    Pages per entry                  2             1
    Bits per entry                   4             2
    Buffer reach in pages            2             1
    Buffer misses                    6             8
    Miss rate                  75.000%      100.000%
    Page faults                      5             5
    Evictions                        2             2
    Pages freed                      0             0
    First eviction at access         7             7
    Full at first eviction    100.000%      100.000%
    Full at the peak          100.000%      100.000%
    Full at the end           100.000%      100.000%
    Overflow at its peak      100.000%             -

    """
  with_tool(() => {
    expect run_command("replay short {tiny}") == CommandResult { stdout }
    expect run_command("replay {tiny}", input: short_trace) == CommandResult { stdout }
    expect run_command("replay - {tiny}", input: short_trace) == CommandResult { stdout }
  })
}

test "a trace with no accesses has no miss rate and no first eviction" with scenarios {
  input = each("", "# a note\n\n==7== Lackey\n--7-- warning\n")
  stdout = """
    Frames    256 of size 4K
    Buckets   4 x (56 main + 8 overflow), seed 0
    Choices   104 = 56 + 6 x 8
    Buffer    1,024 entries, 8-way
    Accesses  0

                              hashed  conventional
    Bits per page                  7             9
    Pages per entry                8             1
    Bits per entry                56             9
    Buffer reach in pages      8,192         1,024
    Buffer misses                  0             0
    Miss rate                      -             -
    Page faults                    0             0
    Evictions                      0             0
    Pages freed                    0             0
    First eviction at access       -             -
    Full at first eviction         -             -
    Full at the peak          0.000%        0.000%
    Full at the end           0.000%        0.000%
    Overflow at its peak      0.000%             -

    """
  with_tool(() => {
    expect run_command("replay --memory 1M", input) == CommandResult { stdout }
  })
}

// With one permitted frame each, the first two pages that hash alike force an eviction.
test "a report in JSON, in which hashing evicts while there are free frames" with scenarios {
  layout = Layout { buckets: 4, main_frames: 1, overflow_frames: 0, candidates: 6, seed: 9 }
  var rival = u64(1)
  while layout.main_start(rival) != layout.main_start(0) { rival += 1 }
  input = "0\n{rival.hex(1)}\n0\n"
  command = "replay --memory 4 --page-size 1 --main-frames 1 --overflow-frames 0 --seed 9"
  stdout = `{"page_bytes":1,"frames":4,`
    + `"layout":{"buckets":4,"main_frames":1,"overflow_frames":0,"candidates":6,"seed":9},`
    + `"entries":1024,"ways":8,`
    + `"hashed":{"bits_per_page":1,"pages_per_entry":8,"counts":`
    + `{"accesses":3,"misses":3,"faults":3,"evictions":2,"freed":0,"peak_resident":1,`
    + `"first_eviction":{"access":2,"resident":1}}},`
    + `"conventional":{"bits_per_page":3,"pages_per_entry":1,"counts":`
    + `{"accesses":3,"misses":2,"faults":2,"evictions":0,"freed":0,"peak_resident":2}}}`
    + "\n"
  with_tool(() => {
    expect run_command("{command} --json", input) == CommandResult { stdout }
    expect run_command(command, input).stdout.contains("first eviction     25.000%             -\n")
  })
}

test "a report in JSON, with overflow, and a free before the first eviction" with scenarios {
  command = "replay --json --memory 14 --page-size 1 --main-frames 2 --overflow-frames 1 "
    + "--candidates 2 --seed 5"
  input = "0\n1\n2\n3\nF 1\n4\n5\n6\n7\n8\n9\na\nb\nc\n0\n"
  stdout = `{"page_bytes":1,"frames":12,`
    + `"layout":{"buckets":4,"main_frames":2,"overflow_frames":1,"candidates":2,"seed":5},`
    + `"entries":1024,"ways":8,`
    + `"hashed":{"bits_per_page":3,"pages_per_entry":8,"counts":`
    + `{"accesses":14,"misses":13,"faults":13,"evictions":1,"freed":1,"peak_resident":11,`
    + `"peak_overflow":4,"first_eviction":{"access":12,"resident":10}}},`
    + `"conventional":{"bits_per_page":4,"pages_per_entry":1,"counts":`
    + `{"accesses":14,"misses":13,"faults":13,"evictions":0,"freed":1,"peak_resident":12}}}`
    + "\n"
  with_tool(() => {
    expect run_command(command, input) == CommandResult { stdout }
  })
}
