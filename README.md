# tinyframes

Simulates iceberg hashing of pages to frames, and measures what the restriction costs.

Each page may live in one main bucket of frames or, once that's full, in the emptiest of a few overflow buckets. With 56 main frames and 6 candidates of 8, that's 104 places, so a mapping is a 7-bit choice number and eight fit in one entry of the translation buffer. Every trace is also replayed on a conventional machine with as many frames and entries, where any page may use any frame and an entry maps one page.

## Running it

Build it with `stet release -o out/tinyframes`. Then:

```text
$ out/tinyframes generate --pattern zipf --pages 500000 --accesses 10000000 | out/tinyframes replay
Frames    262,144 of size 4K
Buckets   4,096 x (56 main + 8 overflow), seed 0
Choices   104 = 56 + 6 x 8
Buffer    1,024 entries, 8-way
Accesses  10,000,000

                             hashed  conventional
Bits per page                     7            19
Pages per entry                   8             1
Bits per entry                   56            19
Buffer reach in pages         8,192         1,024
Buffer misses             4,119,055     5,932,880
Miss rate                   41.190%       59.328%
Page faults                 832,424       831,181
Evictions                   570,280       569,037
First eviction at access  1,830,860     1,919,042
Full at first eviction      97.632%      100.000%
Full at the end            100.000%      100.000%
```

Here packing saves 31% of the misses. The restriction costs 0.15% more faults, and forces an eviction while 2.4% of memory is still free.

To replay a real program, or to sweep a setting:

```sh
valgrind --tool=lackey --trace-mem=yes --log-file=ls.log ls
out/tinyframes replay ls.log --entries 64 --ways 4

for n in 1 2 4 6; do
  out/tinyframes generate --pattern scan --pages 300000 --accesses 300000 |
    out/tinyframes replay --candidates $n --json
done
```

`replay --help` lists the settings for memory, buckets, packing and the buffer, and `generate --help` those for synthetic traces.

## Traces

A text trace has a hexadecimal address on each line, with or without `0x`. A kind (`I`, `L`, `S`, `M`, `R` or `W`) may come before it, and `,SIZE` after it. Blank lines, and those that begin with `#`, `==` or `--`, are skipped. With `--format binary`, each address is 8 little-endian bytes.

The exit code is 1 for a damaged trace, and 2 for a wrong option or a trace that can't be read.

Traces are streamed, so they can be of any length. On four cores, a billion random binary accesses over 200,000 pages took 47 s and 33 MB. Text ran at 8 to 27 million accesses a second, and a trace in which half the accesses evict at about 3 million. Each simulated frame takes about 100 bytes once memory is full, so `--memory 64G` took 1.5 GB. A set is searched way by way, so `--ways 1024` is about 15 times slower.

## What's checked

Proved, for every layout and state of memory:
- A newcomer goes into exactly the frame that its address and choice number name. Every other page stays where its choice number finds it, unless it's reported as evicted.
- Overflow is used only when the main bucket is full, and goes to a candidate with the most free frames.
- A page is evicted only when every permitted frame for the newcomer is occupied.
- A choice number that's packed into a word reads back the same, and leaves the others in that word alone.
- No bytes can crash the trace decoder.

Checked at run time: on every access to a page in memory, the frame that's worked out from its packed choice number holds that page.

Only tested: the page table that stores the words, the buffer, which page is evicted, and the conventional machine, all against a slow, plain model at every access. So are the counts and the report, the addresses that the decoder reads, the synthetic traces, and how evenly the hashes spread.
