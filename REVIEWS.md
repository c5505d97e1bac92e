# Reviews

## 2027-01-08, of be79550

### What was tried
- 5,673 random machines and traces of up to a million accesses, against a separate model in C++. They covered bursts, wide page numbers, all three forms of trace, files and pipes, and 1 to 8 cores. Every count agreed, so nothing was found in the bursts, the order of batches, the buffer, the conventional memory, the decoded addresses or ties, which are only tested.
- Real Lackey logs, with forks and time stamps, and `stet test --for 3m`.
- Links, folders, deleted files, /dev/stdin, half-read input, pipes that stall for five minutes, a full disk, and each option at its limits.
- A file that's cut short, added to, renamed over or overwritten during a replay.
- `--memory 8193G`, which takes the 64-bit stamps, on a Lackey log. `--memory 16384G` doesn't fit in 24 GB, and exits with 102.

### Bugs
All three are now fixed. Each uses one of these traces, made by `generate --accesses 10000000 --format binary`: `few` with `--pages 1000`, `many` with `--pages 100000000`, and `scattered` with `--pages 4503599627370496`.

1. **A trace that's overwritten during a replay gets a report on a mixture of the two.** Replay `many`, and meanwhile write `few` over it, with `cp`, `dd` or `generate >`. The right answer is an error, or one trace's counts, which have 9,974,114 or 1,000 faults (rule 5 in NOTES.md). It exited with 0, and reported 981,817, 1,504,673 or 2,092,943 faults, depending on the timing.
2. **Wide entries take minutes.** `replay scattered --pages-per-entry 4096` should take about the 3 s that it does with 8, since the same pages come and go. It took 186 s, and 31 s with 512.
3. **So do wide sets.** `replay many --entries 8192 --ways 4096` took 61 s, where an 8-way or a fully associative buffer takes 2.5 s. README.md named this gap, but any sweep of `--ways` meets it.

### For the owner to decide
The owner has since settled all four, with no change in behavior. README.md gives them as limits.

- **A text trace that's cut in the middle of its last line usually gets a report.** A Lackey log that ends in ` L 040`, cut from ` L 04031db0,1`, counts a fault for address 0x40. Requiring a final newline would catch that, but would refuse hand-written traces that have none. A pipe whose writer dies between two accesses can't be told from a whole trace either way.
- **A file that's still being written gets a report on its beginning, with no warning.** That's the rule in NOTES.md, and it lets a running program's log be replayed. Refusing any file that changes would be safer, and simpler.
- **A fault reads all of the newcomer's permitted frames.** A million faults took 0.3 s with the default 104 choices, 2.7 s with `--candidates 256` and 28 s with `--main-frames 65536`. The spec speaks of a few places for each page. If buckets of thousands matter, each needs its own order of use.
- **The README's times weren't reached on this host.** Its rows for 0.30 s and 0.15 s took 0.9 s and 0.66 s at best, and scattered pages ran at 3 to 4 million accesses a second, not 8.

## 2027-01-08, of 0680c15

### What was tried
- 18,774 random machines and traces of up to 1.5 million lines, against a new model in C++ that keeps each entry's contents. They mixed frees and remaps with bursts, and had moving blocks, remaps within an entry and onto live or evicted pages, the highest addresses, and files and pipes. Every count agreed, including the misses, the peaks and the first eviction, which are only tested.
- 22,266 Lackey-style logs with a free, a remap or a few wrong bytes put in, some where a file is cut into pieces, against a separate parser. Each got the right report, or an error for the right line.
- A real Lackey log, README.md's sample reports, remap lines on either side of 1 MiB, a link, one core, and a remap with `--memory 8193G`.
- A file that's cut short, added to, renamed over or overwritten during a replay.
- The time of millions of remaps, and of frees of several widths, in memories from 256K to 256G.

### Bugs
No wrong count was found. Both bugs are minutes of work where seconds would do. Both are now fixed.

1. **Wide frees take minutes in a large memory, though nearly all of the range is untouched.** This trace uses 100 random pages of a terabyte and then frees the terabyte, 2,000 times, as a program might reset a sparse arena:
   ```sh
   tmp/main generate --pages 268435456 --accesses 200000 |
     awk '1; NR % 100 == 0 { print "F 0,1099511627776" }' > wide
   tmp/main replay wide --memory 64G
   ```
   It should take a second or two. README.md says that freeing a page costs about what a fault does, and that the untouched parts of a wide range are skipped. With an `F` line for each page, the same report took 0.2 s. **It took 149 s**, and 2.6 s in the default memory. Pages that were freed long ago cost time too: using 4G once, and then freeing it 20,000 times with ten pages live, took 15 s in the default memory.
2. **A free of just 2 MiB takes longer the larger `--memory` is, even with one page in use.**
   ```sh
   awk 'BEGIN { for (i = 0; i < 4000000; i++) print "0\nF 0,2097152" }' > chunks
   tmp/main replay chunks --memory 128G
   ```
   With frees of 1 MiB, the same report took 1.9 s, so this should take at most twice that. **It took 145 s**, and 4.8 s in the default memory.

### For the owner to decide
The owner has since settled both, with no change in behavior.

- **On the hashed machine, a remap can evict, and one move can lose a ninth of a block.** This is the open question in NOTES.md. A block of 250,000 pages fits in the default memory with no eviction. Moving it just once evicts 27,309 of them, and each is a fault at its next use. The report doesn't tell these evictions from those of faults, and they set "Full at first eviction".
- **A remap that's cut short at the end of a trace can free the wrong page.** After accesses to `0` and `5000`, `N 5000 9`, cut from `N 5000 9000`, frees page 0 with no warning. The limit on last lines was settled before there were remaps.

## 2027-01-08, of 53c3e3f
The code is the same as in the last review, whose two bugs were still open. This one looked elsewhere.

### What was tried
- The release build against a new model in C++, on 2,486 random machines and traces with frees and remaps. 263 of them ran under Valgrind, which has no AVX-512. 38 were large, with up to 4 million frames, 2^24 entries or buckets of 65,536. Every count agreed.
- 4.5 billion accesses with frees and remaps, which outlast the 32-bit clocks. Every count agreed with the model there too.
- A 40 GiB file whose first eviction comes after access 2^32, and damage after line 2^32.
- Signals, sockets, a connection that's reset, terminals, non-blocking and closed streams, odd file names, low limits on the process, and spellings of sizes.
- Traces that are still being written, including a running Lackey's log, and one that's written through a mapping.
- How evenly strided pages are hashed, their speed, the memory that scattered pages and huge buffers take, and the distributions of `generate`.

Not tried: running the host out of memory once a replay is under way.

### Bugs
No wrong count was found for a trace that's left alone. All three concern one that's being written, and are now fixed.

1. **A trace that's overwritten through `mmap` gets a report on a mixture of the two.** With `few` and `many` from the first review:
   ```python
   import mmap, subprocess, time
   few, many = open("few", "rb").read(), open("many", "rb").read()
   file = open("mapped", "w+b"); file.truncate(len(many))
   trace = mmap.mmap(file.fileno(), 0); trace[:] = many
   replay = subprocess.Popen("tmp/main replay mapped --format binary".split())
   time.sleep(0.2); trace[:] = few; print(replay.wait())
   ```
   A tracer that reuses a mapped buffer writes like this. README.md promises exit code 2 for a trace that's overwritten during its replay, with no exception, though NOTES.md says that only a new size or time is looked for. Either trace's own count, of 9,974,114 or 1,000 faults, would also do. **It exited with 0 in all seven tries, and reported from 1,014,507 to 1,308,605 faults.**
2. **A file that's empty when it's opened, and then only grows, can be refused as overwritten.**
   ```sh
   for i in $(seq 200); do
     : > new
     seq 5000000 >> new &
     tmp/main replay new > /dev/null
     wait
   done
   ```
   README.md and NOTES.md say that a file that only grows gets a report, up to the size that it had when it was opened. For an empty one, that's a report of no accesses. **20 of the 200 runs failed with `it has changed since it was read`**, which has exit code 2. So did 63 of 200 with a slower writer of whole lines.
3. **A last line that's cut just after its comma is refused, though it still has its address.**
   ```sh
   printf 'I  0401ab70,3\n L 04031db0,' | tmp/main replay
   ```
   README.md says that a cut line "is read as it stands, if it still has an address", which gives two accesses. **It called line 2 damaged.** Of 300 cuts of a real Lackey log at multiples of 4,096 bytes, as a buffered writer would leave it, 21 were refused for this. Another 44 were refused with the cut elsewhere in the line. README.md allows that before the address, but NOTES.md says that a file that only grows gets a report.

### For the owner to decide
The owner has since settled all three, with no change in behavior.

- **README.md's "packing saves 31% of the misses" comes from `zipf` putting its popular pages side by side.** With the same trace's page numbers shuffled, packing saves 1.4%: 5,903,252 misses against 5,986,808. The counts are right, but neither README.md nor `--help` says how the pages are laid out, so a reader may take 31% as typical of a Zipf load.
- **Different pages' hashes aren't always independent.** A trace of page numbers that were scrambled by multiplying by the 64-bit golden ratio, a common integer hash, evicts early:
  ```sh
  python3 -c 'for p in range(262144): print("%x" % (p * 0x61c8864680b583eb % 2**64))' |
    tmp/main replay --page-size 1 --memory 256K
  ```
  Over six seeds, memory was 95.2% to 96.1% full at the first eviction, and 96.4% to 96.7% with 0x9e3779b97f4a7c15. Nine other multipliers all gave 97.1% to 97.9%. That's rare input, and a new hash would change the counts of existing traces.
- **A text trace that's replayed with `--format binary` gets a report, if its size is a multiple of 8.** `generate --pattern scan --pages 1000 --accesses 8000` then gives 6,725 accesses and 4,669 faults, with no warning. Any 8 bytes are an address, so catching this would take a guess.
