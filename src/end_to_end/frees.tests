import server/scenarios { CommandResult, run_command }
import ../main { expect_counts, with_tool }
import ../meter { Counts }

test "a report on a trace with frees" with scenarios {
  input = "0\n1000\n2000\n3000\nF 1000,4096\n4000\n0\n1000\nF 2000,8192\n"
  stdout = """
    Frames    4 of size 4K
    Buckets   1 x (2 main + 2 overflow), seed 0
    Choices   4 = 2 + 1 x 2
    Buffer    1,024 entries, 8-way
    Accesses  7

                                hashed  conventional
    Bits per page                    3             3
    Pages per entry                  8             1
    Bits per entry                  24             3
    Buffer reach in pages        8,192         1,024
    Buffer misses                    6             6
    Miss rate                  85.714%       85.714%
    Page faults                      6             6
    Evictions                        1             1
    Pages freed                      2             2
    First eviction at access         7             7
    Full at first eviction    100.000%      100.000%
    Full at the peak          100.000%      100.000%
    Full at the end            75.000%       75.000%
    Overflow at its peak      100.000%             -

    """
  command = "replay --memory 16384 --main-frames 2 --overflow-frames 2 --candidates 1"
  with_tool(() => {
    expect run_command(command, input) == CommandResult { stdout }
  })
}

test "a free takes only whole pages that are in memory" with scenarios {
  expect_counts(
    "",
    "0\n1000\n2000\n3000\nF 1,12286\nF 2000,4095\nF 0,0\n F\t0x3abc\nF 9000\nF\nF,8\n2000\n1000\n3000\n",
    hashed: Counts {
      accesses: 9,
      misses: 6,
      faults: 6,
      freed: 2,
      peak_resident: 4,
      peak_overflow: 0,
    },
    conventional: Counts { accesses: 9, misses: 6, faults: 6, freed: 2, peak_resident: 4 },
  )
}

test "a page stays in overflow when its main bucket gains room" with scenarios {
  expect_counts(
    "--memory 24576 --main-frames 1 --overflow-frames 2 --candidates 1",
    "3000\n4000\nF 3000\n0\n1000\n4000\n",
    hashed: Counts {
      accesses: 5,
      misses: 4,
      faults: 4,
      freed: 1,
      peak_resident: 3,
      peak_overflow: 2,
    },
    conventional: Counts { accesses: 5, misses: 4, faults: 4, freed: 1, peak_resident: 3 },
  )
}

test "a free gives up an entry's way only once the entry maps no page" with scenarios {
  expect_counts(
    "--entries 2 --ways 2 --pages-per-entry 2 --overflow-frames 0",
    "0\n2000\nF 2000\n4000\n0\n1000\nF 1000\n0\n4000\n",
    hashed: Counts { accesses: 7, misses: 4, faults: 4, freed: 2, peak_resident: 3 },
    conventional: Counts { accesses: 7, misses: 5, faults: 4, freed: 2, peak_resident: 3 },
  )
}

test "a free of nearly every address takes effect in the middle of a burst" with scenarios {
  burst = " L 04001000,8\n S 04002008,8\n".repeat(20)
  expect_counts(
    "",
    "ffffffffffffffff\n{burst}F 0,18446744073709551615\n{burst}fffffffffffff000\nF fffffffffffff000,4096\n",
    hashed: Counts {
      accesses: 82,
      misses: 5,
      faults: 5,
      freed: 3,
      peak_resident: 3,
      peak_overflow: 0,
    },
    conventional: Counts { accesses: 82, misses: 5, faults: 5, freed: 3, peak_resident: 3 },
  )
}

test "frees of a terabyte in a large memory leave the page just past them" with scenarios {
  pages = "a5cd687 4d3c1a6 ca264e1 18b8ffa 25165e6 3031d02 bb3b93f 1db208e 6deceb9 1332a1b "
    + "2c0146b de06ceb d61aa93 23c4171 7b382e4 2e71efb d95a944 1e43bb6 3f62f84 724c60b "
    + "1fac61e cb19b42 1963c53 7131a32 17d9af6 442f7d5 9447ab2 d699648 49dbcd4 3c4f438 "
    + "9df1547 5c882b1 34c3b7c 6030a18 beaae40 31e26ba 2025e06 1e840b6 69736bb fe2a0a4 "
    + "daed60f a0d7e5d ee635e2 e807c86 b92152b 997b0f5 7f31c4e 5c0a633 7cfa37f 29e8e67 "
    + "99ba40a fd7fe40 afdc0b9 e5cd987 936c941 257a959 3c731e2 d61431d 5475e9a af21f05 "
  var trace = "10000000000\n"
  for at, page in pages.words().list() {
    trace.add("{page}000\n")
    if at % 3 == 2 { trace.add("F 0,1099511627776\n") }
  }

  trace.add("10000000000\n")
  counts = Counts { accesses: 62, misses: 61, faults: 61, freed: 60, peak_resident: 4 }
  expect_counts("--memory 64G", trace, Counts { ..counts, peak_overflow: 0 }, counts)
}

test "frees of 2 MiB in a large memory leave the page just past them" with scenarios {
  trace = "200000\n{"0\n1ff000\nF 0,2097152\n".repeat(5)}200000\n"
  counts = Counts { accesses: 12, misses: 11, faults: 11, freed: 10, peak_resident: 3 }
  expect_counts("--memory 128G", trace, Counts { ..counts, peak_overflow: 0 }, counts)
}
