# Reviews

## 2027-01-08, of be79550

### What was tried
- 5,673 random machines and traces of up to a million accesses, against a separate model in C++. They covered bursts, wide page numbers, all three forms of trace, files and pipes, and 1 to 8 cores. Every count agreed, so nothing was found in the bursts, the order of batches, the buffer, the conventional memory, the decoded addresses or ties, which are only tested.
- Real Lackey logs, with forks and time stamps, and `stet test --for 3m`.
- Links, folders, deleted files, /dev/stdin, half-read input, pipes that stall for five minutes, a full disk, and each option at its limits.
- A file that's cut short, added to, renamed over or overwritten during a replay.
- `--memory 8193G`, which takes the 64-bit stamps, on a Lackey log. `--memory 16384G` doesn't fit in 24 GB, and exits with 102.

### Bugs
All three are now fixed. Each uses one of these traces, made by `generate --accesses 10000000 --format binary`: `few` with `--pages 1000`, `many` with `--pages 100000000`, and `scattered` with `--pages 4503599627370496`.

1. **A trace that's overwritten during a replay gets a report on a mixture of the two.** Replay `many`, and meanwhile write `few` over it, with `cp`, `dd` or `generate >`. The right answer is an error, or one trace's counts, which have 9,974,114 or 1,000 faults (rule 5 in NOTES.md). It exited with 0, and reported 981,817, 1,504,673 or 2,092,943 faults, depending on the timing.
2. **Wide entries take minutes.** `replay scattered --pages-per-entry 4096` should take about the 3 s that it does with 8, since the same pages come and go. It took 186 s, and 31 s with 512.
3. **So do wide sets.** `replay many --entries 8192 --ways 4096` took 61 s, where an 8-way or a fully associative buffer takes 2.5 s. README.md named this gap, but any sweep of `--ways` meets it.

### For the owner to decide
The owner has since settled all four, with no change in behavior. README.md gives them as limits.

- **A text trace that's cut in the middle of its last line usually gets a report.** A Lackey log that ends in ` L 040`, cut from ` L 04031db0,1`, counts a fault for address 0x40. Requiring a final newline would catch that, but would refuse hand-written traces that have none. A pipe whose writer dies between two accesses can't be told from a whole trace either way.
- **A file that's still being written gets a report on its beginning, with no warning.** That's the rule in NOTES.md, and it lets a running program's log be replayed. Refusing any file that changes would be safer, and simpler.
- **A fault reads all of the newcomer's permitted frames.** A million faults took 0.3 s with the default 104 choices, 2.7 s with `--candidates 256` and 28 s with `--main-frames 65536`. The spec speaks of a few places for each page. If buckets of thousands matter, each needs its own order of use.
- **The README's times weren't reached on this host.** Its rows for 0.30 s and 0.15 s took 0.9 s and 0.66 s at best, and scattered pages ran at 3 to 4 million accesses a second, not 8.
