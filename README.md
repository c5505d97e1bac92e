# tinyframes

tinyframes is a command for systems researchers. It measures what it costs to restrict each page of memory to a few hashed frames, and what that gains in the processor's translation buffer.

The scheme is called *iceberg hashing*. Each page may live in one main bucket of frames or, once that's full, in the emptiest of a few overflow buckets. With 56 main frames and 6 candidate buckets of 8, a page has 104 places. So its mapping is a 7-bit *choice number*, and eight of those fit in one entry of the buffer. The price is that a page may be evicted while other frames are still free.

You give tinyframes a *trace*, which lists the addresses that a program used. It replays the trace on this *hashed* machine, and on a *conventional* one with as many frames and entries, where any page may use any frame and an entry maps one page. It then reports on both.

## Running it

Build the command with `stet release -o out/tinyframes`, which takes several minutes the first time, since it also runs the proofs and tests. This example makes up a trace of ten million accesses, and replays it in 1 GiB of memory:

```text
$ out/tinyframes generate --pattern zipf --pages 500000 --accesses 10000000 | out/tinyframes replay
Frames    262,144 of size 4K
Buckets   4,096 x (56 main + 8 overflow), seed 0
Choices   104 = 56 + 6 x 8
Buffer    1,024 entries, 8-way
Accesses  10,000,000

                             hashed  conventional
Bits per page                     7            19
Pages per entry                   8             1
Bits per entry                   56            19
Buffer reach in pages         8,192         1,024
Buffer misses             4,119,055     5,932,880
Miss rate                   41.190%       59.328%
Page faults                 832,424       831,181
Evictions                   570,280       569,037
Pages freed                       0             0
First eviction at access  1,830,860     1,919,042
Full at first eviction      97.632%      100.000%
Full at the peak           100.000%      100.000%
Full at the end            100.000%      100.000%
Overflow at its peak       100.000%             -
```

Here packing eight pages into an entry saves 31% of the misses, though that depends on how `zipf` lays out its pages (see [Known limits](#known-limits)). The restriction costs 0.15% more faults, and forces an eviction while 2.4% of memory is still free.

To replay a real program, record its trace with Valgrind's Lackey, and name the file:

```sh
valgrind --tool=lackey --trace-mem=yes --log-file=ls.log ls
out/tinyframes replay ls.log --entries 64 --ways 4
```

`replay --help` lists the settings for memory, buckets, packing and the buffer, and `generate --help` lists those for synthetic traces.

## What's proved and what's only tested

The rules for placing pages in the hashed memory are proved, for every mix of accesses, frees and remaps. A page's address and choice number identify its exact frame. Overflow is used only when the main bucket is full, and goes to an emptiest candidate. A page is evicted only when every permitted frame for the newcomer is occupied. It's also proved that reading a trace finds the right number of accesses, if it's accepted and doesn't change meanwhile, and that no bytes can crash the decoder.

The translation buffer is only tested, and so the misses are too. So are the conventional machine, the figures for the first eviction and the peaks, the addresses that are read from a trace, and the report itself. [The checks in detail](#the-checks-in-detail) has the full lists.

## More experiments

### Sweeping a setting

With `--json`, each report is one line, which suits a loop:

```sh
for n in 1 2 4 6; do
  out/tinyframes generate --pattern scan --pages 300000 --accesses 300000 |
    out/tinyframes replay --candidates $n --json
done
```

### Memory that churns

A memory that only fills flatters the scheme. The pattern `churn` accesses a new page each time, and keeps `--pages` of them live by freeing one at random:

```text
$ out/tinyframes generate --pattern churn --pages 241000 --accesses 5000000 | out/tinyframes replay
Frames    262,144 of size 4K
Buckets   4,096 x (56 main + 8 overflow), seed 0
Choices   104 = 56 + 6 x 8
Buffer    1,024 entries, 8-way
Accesses  5,000,000

                             hashed  conventional
Bits per page                     7            19
Pages per entry                   8             1
Bits per entry                   56            19
Buffer reach in pages         8,192         1,024
Buffer misses             5,000,000     5,000,000
Miss rate                  100.000%      100.000%
Page faults               5,000,000     5,000,000
Evictions                     9,731             0
Pages freed               4,749,704     4,759,000
First eviction at access    397,714             -
Full at first eviction      91.933%             -
Full at the peak            91.934%       91.934%
Full at the end             91.768%       91.934%
Overflow at its peak        93.447%             -
```

Now it evicts at 92% full, because a page stays in overflow when its main bucket gains room. Churn holds memory at the level that `--pages` sets, so sweep that to find where evictions begin. At this length, 238,000 pages (90.8%) had 102 evictions, and 236,000 (90.0%) had none.

## Reading the report

- A *fault* is an access to a page that isn't in memory. A *miss* is an access that the buffer can't translate.
- An *eviction* takes a page out of memory to make room for another. "Pages freed" counts those that the trace itself took out.
- "Full at the peak" is the most frames that were ever occupied at once, and "Overflow at its peak" is the same for just the overflow frames. JSON gives them as numbers of frames, in `peak_resident` and `peak_overflow`.

## Traces

### Accesses

A text trace has a hexadecimal address on each line, with or without `0x`. A kind (`I`, `L`, `S`, `M`, `R` or `W`) may come before it, and `,SIZE` may come after it. Blank lines are skipped, and so are those that begin with `#`, `==` or `--`.

With `--format binary`, each address is 8 little-endian bytes. Binary traces have no frees or remaps, so churn is only written as text.

### Frees

A line `F ADDRESS[,SIZE]` is a *free*. With a size, in decimal bytes, it frees each page that lies wholly inside the range. Without one, it frees the page that holds the address. Each machine ignores the pages that it doesn't have in memory. A size of 2^64 or more is damage, and so is a range that runs past the last address. `F` alone and `F,8` are accesses to address 15.

### Remaps

A line `N OLD NEW` is a *remap*, which gives a page a new address. Both addresses are spelled as in an access, and each names the page that holds it. A missing address, a third one or a size is damage. If both name the same page, nothing happens. Otherwise, on each machine:
1. If NEW's page is in memory, it's freed and counts in "Pages freed", whether or not OLD's page is there.
2. If OLD's page is in memory, it becomes NEW's page, and the most recently used. That isn't an access, a miss, a fault or a free.

In the buffer, OLD's part of its entry is cleared as by a free. If NEW's entry is still there after that, it maps the page at once. A remap loads no entry, and makes none more recent.

**On the hashed machine, a remap can evict.** A page's permitted frames depend on its address, so it leaves its frame and is placed as any newcomer is. If the new address's frames are all occupied, the least recently used page in them goes, and counts in "Evictions". So moving a block of 250,000 pages around the default memory evicts some of them, though the block fit where it began.

### Traces that are cut short or still growing

Two kinds of incomplete trace get a report, with no warning:
- A last line needs no newline. If it's valid, it's read as it stands, even if it's a free or a remap. An access that's cut just after its comma counts too. Any other beginning of a valid line is skipped, such as ` L `, `0x`, `=`, `N 1000` or `F 1000,`. Anything else is damage.
- A file that's still being written gets a report on its beginning, up to the size that it had when it was opened. If it was empty then, it has no accesses.

### Traces that are overwritten

A file gets a report, or is called damaged, only if it still holds the bytes that were replayed. To tell, tinyframes reads it once more when the simulation ends, and compares a 64-bit checksum. If its size or time changes during that reading, it's read a third time. Some changes can still go unnoticed:
- A write may be to a part that the last reading has already passed. The report is then of the bytes from before it.
- A change may be undone in time, so that every reading finds the same bytes.
- A change may keep the checksum. That's vanishingly unlikely by accident, but it's made of CRCs, so it could be done on purpose.
- A new file may take the trace's name. The report is of the one that was opened.
- A pipe can only be read once, so no change behind it is seen. Standard input counts as one if it's a file that's partly read already, or is open for writing too.

## Exit codes

The exit code is 1 for a damaged trace. It's 2 for a wrong option, or for a trace that can't be read or is overwritten during its replay. If the output can't be written, `replay` exits with 101 and `generate` with 2.

## Known limits

- **`zipf` puts its popular pages side by side,** which favors packing. Packing saves 31% of the first example's misses, but only 1.4% if the same trace's pages are shuffled.
- **Different pages' hashes aren't always independent.** Page numbers that were multiplied by the 64-bit golden ratio, a common integer hash, first evict at 95.2% to 96.7% full. With other multipliers, they do so at 97.1% to 97.9%.
- **Text that's replayed with `--format binary` gets a report if its size is a multiple of 8,** since any 8 bytes are an address. There's no warning, and the counts mean nothing.
- **A last line that's cut short may give a false address or size, and a remap can then free the wrong page.** If `N 5000 9000` is cut to `N 5000 9`, it frees page 0, with no warning.

## Speed and memory

Traces are streamed, so they can be of any length. Name a file if you can, since all cores read one together, and only one reads a pipe.

These are typical times for files that the host had cached, including their second reading. They come from four shared Xeon cores with AVX-512. In earlier measurements, another host was about four times as fast, and with only AVX2 the times were about 1.6 times as long.

| Trace | Options | Time | Memory |
|-|-|-|-|
| A Lackey log of 69 million lines (1 GB) | | 0.4 s | 15 MB |
| 50 million binary accesses, uniform over 1,200,000 pages | `--memory 4G` | 1.4 s | 27 MB |
| The same, but zipf | `--memory 4G` | 0.6 s | 30 MB |
| The same zipf trace | `--memory 4G --ways 1024` | 0.7 s | 37 MB |

- Text in other forms than Lackey's runs at about 50 million accesses a second. Pages that are scattered over the address space, or a scan that's far longer than memory, run at 3 to 6 million.
- Buffers of 4, 8 or 16 ways are quickest, along with large fully associative ones. Others take up to a few times as long.
- A fault takes time in proportion to the number of choices, so buckets of thousands of frames are slow.
- Freeing a page costs about what a fault does, so churn takes two to three times as long as a scan of as many pages.
- The parts of a wide range that have no pages are skipped, in a memory of any size. With `--memory 64G`, 2,000 frees of a terabyte with a hundred pages each took about 0.25 s. A page that has gone costs later frees only a look or two in all.
- Moving 200,000 pages around ran at about 3 million remaps a second. In a Lackey log, the few hundred lines around a free or a remap are read at the speed of other text.
- Each simulated frame takes about 14 bytes of the host's memory if the pages lie in long runs, so filling `--memory 64G` took about 230 MB. It takes up to about 250 bytes if they're scattered.
- In sets of more than 64 ways, each entry that's in use takes about 90 bytes on each machine. One free needs about 25 bytes for each page that it takes out.

## The checks in detail

The proofs are about calls that return. That the program doesn't hang is only tested, and so is that it doesn't crash outside the decoder.

### Proved

**The hashed memory** keeps these rules, with buckets of any size, for any mix of accesses, frees and remaps that it's given. `src/rules.stet` states them for a plain memory, and the claims on `Hashed` say that the real one follows it.
- A page's address and choice number identify its exact frame. A page has a choice number just when it's in memory, and changing one page's never changes another's.
- Overflow is used only when the main bucket is full, and it goes to an emptiest candidate.
- A page is evicted only when every permitted frame for the newcomer is occupied, and it's the least recently used page in those frames.
- An access faults exactly when its page isn't in memory. No page is ever in two frames, and the pages in memory always number the faults, less the evictions and the pages freed.
- A free takes out exactly the pages that it names, and their frames are then free like any other. Every other page keeps its frame, its choice number and its place in the order of use.
- A remap frees any page at the new address. A page that was in memory at the old address is then in memory at the new one, as the most recently used, and no longer at the old. It's placed as a newcomer, by the rules above. If it evicts a page, that's counted, and every other page keeps its frame.

The permitted frames are those that `Layout.frame_of` names. How evenly they spread is only tested, as is which frame wins a tie.

**A trace** is read in parts, called batches. These hold if it's accepted, and doesn't change meanwhile:
- Between them, the batches count each of the trace's accesses once, including those that are left out of a burst (see [How the code is laid out](#how-the-code-is-laid-out)). An access is 8 bytes, or a line that isn't blank, a comment, a free or a remap. A last line with no newline also has to end in a hexadecimal digit or a comma, apart from any blanks.
- A free's address and size name just the pages that lie wholly inside the range, or with no size, the one that holds the address.
- A remap's addresses name the pages that hold them, and it's skipped just when that's one page.
- Each machine adds up the accesses of the batches that it's given, and the faults, evictions and freed pages that its memory recorded for them. It's never given a batch that was found to be damaged.

Of what's read, only the *number* of accesses is proved. That addresses and sizes are read correctly is only tested, and so is that no free or remap is lost, repeated or put in the wrong place.

No bytes can crash the decoder, which turns them into addresses, frees and remaps. That doesn't cover reading the file, or anything that's done after decoding.

`stet prove` lists one assumption, that reading a 64-bit stamp of a frame's last use (`u64.time`) returns. It does for any stamp below 2^56, and the hashed memory's are proved to stay below 2^38.

### Checked on every run

No proof follows the batches from core to core. Before it reports, the program checks that every batch has been through all of the stages, and that both machines have counted as many accesses as were decoded. If not, it panics, with exit code 101.

### Only tested

The following are tested, and not proved:
- That the hashed memory is given the trace's own pages, frees and remaps, in the trace's order, and the buckets that the options ask for.
- That a good trace is accepted, wherever its text is cut and however it grows, and that one which is damaged or overwritten is refused.
- That the accesses which are left out of a burst would all have hit, and would have changed no count. The rules above are proved of the accesses that are kept.
- That the batches reach each stage in order, so that a trace always gives the same report, and that the damage that's reported is the first. A simulation runs the cores in many orders, with a failing disk.
- The translation buffer, and so the misses, when an entry leaves it, and what a remap does to it.
- The conventional memory, including which pages it frees, that a remapped page is at its new address, and how many it holds.
- Both figures for the first eviction: its access, and how full memory was.
- Both peaks.
- The report, as text or JSON, including its percentages and that each count is in the right row and column.
- The synthetic traces.

### Running the checks

`stet prove --thorough` runs the proofs, and `stet test --thorough --scripts` runs the tests.

- Both machines are compared with a slow, plain model at every access (`src/machine.tests`), and whole runs are compared with a plain version (`src/plain.tests`). Like `src/rules.stet`, these repeat the rules on purpose, and must stay apart from the code that they check.
- The tests in `src/end_to_end/` run the whole command on a simulated host.
- The scripts in `test/` run the built command on long traces. `known_counts.sh` compares its counts with those from before it was tuned. `buffer_speed.sh` checks that the buffer's shape doesn't multiply a replay's time, and `frees.sh` checks that frees don't. `wide_frees.sh` checks that their time doesn't depend on their width, the memory's size or the pages that have gone.
- The scripts in `slow/` are run by hand, with `PROGRAM` set to a build. `long_clock.sh` checks the counts of 4.5 billion accesses. `wide_stamps.sh` gives a short trace to a memory of more than 2^31 frames, which records each use in a 64-bit stamp. That memory is too large to fill, so evictions with such stamps are tested on small ones.

## How the code is laid out

NOTES.md lists the rules that a change has to keep. These files are all in `src/`.

1. `trace_reader.stet` reads a trace in batches. `decoder.stet` turns their bytes into addresses, frees and remaps, by the grammar in `trace_line.stet` or, for most of a Lackey log, by the vector code in `lackey.stet`.
2. `excerpt.stet` leaves out the accesses that can't change any count. In a *burst* of accesses to a few pages, it keeps only the first and last to each. A free or a remap ends a burst.
3. `pipeline.stet` passes each batch through the four stages of `experiment.stet`, each on its own core. They're the conventional memory, its meter, the hashed memory and its meter. A memory records what it did in a `Paging`, and a meter (`meter.stet`) runs the buffer and keeps the counts.
4. The hashed memory (`hashed.stet`) finds every frame from a packed choice number, for a run of accesses at a time (`runs.stet`). The conventional one (`unrestricted.stet`) only tracks which pages were used most recently (`recency.stet`), as does a fully associative buffer.
5. Both keep their pages in a sparse array (`sparse_array.stet`). It finds a wide range's pages (`sparse_search.stet`) by marking where its long runs are in use, and by keeping its scattered pages in order once frees need that (`spill.stet`).
6. `overwrites.stet` reads a file again, and `report.stet` prints the results.
