import server/scenarios { CommandResult, run_command, write_file }
import ../layout { Layout }
import ../main { expect_counts, with_tool }
import ../meter { Counts, FirstEviction }

test "a report on a trace with a remap" with scenarios {
  stdout = """
    Frames    64 of size 4K
    Buckets   1 x (56 main + 8 overflow), seed 0
    Choices   104 = 56 + 6 x 8
    Buffer    1,024 entries, 8-way
    Accesses  4

                               hashed  conventional
    Bits per page                   7             7
    Pages per entry                 8             1
    Bits per entry                 56             7
    Buffer reach in pages       8,192         1,024
    Buffer misses                   3             3
    Miss rate                 75.000%       75.000%
    Page faults                     2             2
    Evictions                       0             0
    Pages freed                     0             0
    First eviction at access        -             -
    Full at first eviction          -             -
    Full at the peak           3.125%        3.125%
    Full at the end            3.125%        3.125%
    Overflow at its peak       0.000%             -

    """
  with_tool(() => {
    write_file("grow.txt", "1000\nN 1000 9000\n9000\n9008\n1000\n")
    expect run_command("replay grow.txt --memory 256K") == CommandResult { stdout }
  })
}

test "a buffered entry maps a remapped page at once" with scenarios {
  expect_counts(
    "--memory 262144",
    " L 00000000,8\n S 00009000,8\n N\t9abc  0x1FFF\r\n L 00001000,8\n",
    hashed: Counts { accesses: 3, misses: 2, faults: 2, peak_resident: 2, peak_overflow: 0 },
    conventional: Counts { accesses: 3, misses: 3, faults: 2, peak_resident: 2 },
  )
}

test "a remap frees the page at its new address, even if there's none to move" with scenarios {
  expect_counts(
    "--memory 262144",
    "1000\n2000\n3000\nN 1000 2000\nN 7000 3000\nN 2000 2fff\nN 5000 6000\n2000\n3000\n6000\n",
    hashed: Counts {
      accesses: 6,
      misses: 5,
      faults: 5,
      freed: 2,
      peak_resident: 3,
      peak_overflow: 0,
    },
    conventional: Counts { accesses: 6, misses: 6, faults: 5, freed: 2, peak_resident: 3 },
  )
}

test "a remapped page is the most recently used" with scenarios {
  expect_counts(
    "--memory 3 --page-size 1 --main-frames 3 --overflow-frames 0",
    "0\n1\n2\nN 0 9\n3\n9\n2\n1\n",
    hashed: Counts {
      accesses: 7,
      misses: 6,
      faults: 5,
      evictions: 2,
      peak_resident: 3,
      first_eviction: FirstEviction { access: 4, resident: 3 },
    },
    conventional: Counts {
      accesses: 7,
      misses: 6,
      faults: 5,
      evictions: 2,
      peak_resident: 3,
      first_eviction: FirstEviction { access: 4, resident: 3 },
    },
  )
}

test "a remap clears the old address's part of its entry first" with scenarios {
  expect_counts(
    "--memory 64 --page-size 1 --pages-per-entry 2 --entries 2 --ways 2",
    "0\n2\nN 2 3\n3\n0\nN 3 ffffffffffffffff\n4\n0\nffffffffffffffff\n",
    hashed: Counts { accesses: 7, misses: 5, faults: 3, peak_resident: 3, peak_overflow: 0 },
    conventional: Counts { accesses: 7, misses: 5, faults: 3, peak_resident: 3 },
  )
}

test "a remap makes no entry more recent" with scenarios {
  expect_counts(
    "--memory 64 --page-size 1 --pages-per-entry 2 --entries 2 --ways 2",
    "8\n0\n2\nN 8 1\n4\n2\n1\n0\n",
    hashed: Counts { accesses: 7, misses: 5, faults: 4, peak_resident: 4, peak_overflow: 0 },
    conventional: Counts { accesses: 7, misses: 6, faults: 4, peak_resident: 4 },
  )
}

test "a page that takes an evicted one's address doesn't inherit its entry" with scenarios {
  expect_counts(
    "--memory 2 --page-size 1 --main-frames 2 --overflow-frames 0 --pages-per-entry 1",
    "0\n1\n2\nN 2 0\n0\n",
    hashed: Counts {
      accesses: 4,
      misses: 4,
      faults: 3,
      evictions: 1,
      peak_resident: 2,
      first_eviction: FirstEviction { access: 3, resident: 2 },
    },
    conventional: Counts {
      accesses: 4,
      misses: 4,
      faults: 3,
      evictions: 1,
      peak_resident: 2,
      first_eviction: FirstEviction { access: 3, resident: 2 },
    },
  )
}

test "a remap evicts if the new address's permitted frames are all occupied" with scenarios {
  layout = Layout { buckets: 4, main_frames: 1, overflow_frames: 0, candidates: 6 }
  var rival = u64(1), stranger = u64(64)
  while layout.main_start(rival) != layout.main_start(0) { rival += 1 }
  while layout.main_start(stranger) == layout.main_start(0) { stranger += 1 }

  // So the rival shares its victim's entry, which stays in the buffer.
  expect rival < 64
  expect_counts(
    "--memory 4 --page-size 1 --main-frames 1 --overflow-frames 0 --pages-per-entry 64",
    "0\n{stranger.hex(1)}\nN {stranger.hex(1)} {rival.hex(1)}\n{rival.hex(1)}\n0\n",
    hashed: Counts {
      accesses: 4,
      misses: 3,
      faults: 3,
      evictions: 2,
      peak_resident: 2,
      first_eviction: FirstEviction { access: 2, resident: 2 },
    },
    conventional: Counts { accesses: 4, misses: 3, faults: 2, peak_resident: 2 },
  )
}

test "a first eviction by a remap counts the moving page, and not a freed one" with scenarios {
  expect_counts(
    "--memory 4 --page-size 1 --main-frames 1 --overflow-frames 0 --pages-per-entry 64",
    "0\n41\n80\nF 80\nN 41 d\nd\n0\n",
    hashed: Counts {
      accesses: 5,
      misses: 4,
      faults: 4,
      evictions: 2,
      freed: 1,
      peak_resident: 3,
      first_eviction: FirstEviction { access: 3, resident: 2 },
    },
    conventional: Counts { accesses: 5, misses: 4, faults: 3, freed: 1, peak_resident: 3 },
  )
}
