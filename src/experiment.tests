const small = Setup { memory: ByteSize { bytes: 16 << 20 } }

fn scanned(setup: Setup, page_count: Size, passes: Size) -> Experiment {
  var experiment = Experiment(setup)
  for _ in 0..passes {
    experiment.replay(List.filled_by(page_count, page => u64(page * 4096)))
  }

  experiment
}

test "memory is rounded down to whole buckets, for both machines" {
  experiment = scanned(Setup { memory: ByteSize { bytes: 191 * 4096 } }, 1000, 1)
  expect experiment.hashed.counts.resident() == 128
  expect experiment.conventional.counts.resident() == 128
}

test "packed entries cover a scan that's too long for conventional ones" {
  experiment = scanned(small, 2048, 3)
  expect experiment.hashed.counts.misses == 2048
  expect experiment.conventional.counts.misses == 3 * 2048
}

test "with one bucket and no packing, the machines count the same" (addresses: List<u8>) {
  var experiment = Experiment(Setup {
    memory: ByteSize { bytes: 10 },
    page_size: ByteSize { bytes: 2 },
    main_frames: 3,
    overflow_frames: 2,
    pages_per_entry: 1,
    entries: 4,
    ways: 2,
  })

  experiment.replay(addresses.repeat(3).map(address => u64(address)))
  expect experiment.hashed.counts == experiment.conventional.counts
  expect experiment.hashed.counts.accesses == 3 * addresses.size
}
