# Notes

## Rules that must always hold
1. A page's address and choice number always identify its exact frame. Changing one page's choice number never changes those that are packed beside it.
2. A newcomer uses overflow only when its main bucket is full, and then goes to the emptiest candidate.
3. A page is evicted only when every permitted frame for the newcomer is occupied. A frame that a page has left is as free as one that was never used.
4. A free takes out exactly the pages that it names. Every other page keeps its frame and its choice number, even one in overflow whose main bucket gains room.
5. A page that's in memory when it's given a new address is then in memory at that address, and no longer at its old one. It leaves its old frame first, and is then a newcomer.
6. On each machine, the pages in memory always number the faults, less the evictions and the pages freed.
7. The report counts every access of the trace once, and the same trace and options always give the same report.
8. A good text trace gets a report wherever it's cut, and however it grows. A damaged trace gets an error and no report.
9. A report describes bytes that the file still holds when its replay ends.
10. Frees take time for the pages that they take out. The range's width, the memory's size and pages that are long gone don't multiply it.

## Other rules
These are the ones that neither SPEC.md nor README.md gives.

### Memory
- A trace is one address space. An access counts once, for the page of its first byte, whatever its kind and size.
- A page takes the first free frame of its bucket. Of several equally empty candidates, it takes the first.
- A page's candidates are hashed independently, so two may be the same bucket. Two of its choice numbers then name one frame.
- A free is neither an access nor an eviction, and makes no page or entry more recent. One of size 0 frees nothing, and isn't damage.

### The translation buffer
- An entry covers an aligned run of virtual pages, and a miss loads all of their choice numbers. Its set is its number modulo the number of sets, and a full set replaces its least recently used entry.
- Memory and the buffer start empty. Every fault is also a miss, even if the page's entry is buffered for its neighbors.
- An eviction or a free clears only its own pages' parts of entries. An entry that then maps no page leaves the buffer, and its way is free. But if a remap evicts the only page that NEW's entry mapped, the entry stays, since it maps NEW's page at once.

### The report
- "Bits per page" includes one code for a page that isn't in memory, on both machines. So 128 choices take 8 bits. "Bits per entry" leaves out the tag and any permissions.
- "Full at first eviction" is the share of frames that were occupied just before it. If a remap makes that eviction, the share includes the page that's moving, and "First eviction at access" is the number of accesses before the remap. No figure counts a moving page in two frames at once.
- Percentages are rounded down. A figure that doesn't exist in a run is a dash, and JSON leaves it out.

### Reading a trace
- The `F` of a free and the `N` of a remap are capitals, as the kinds of access are.
- Of several damaged lines, the first is reported. A damaged remap has its own message.
- A line has to be shorter than 1 MiB, and one that's cut is measured as it stands.
- A file counts as overwritten if any byte that was replayed changes, even if that alters no count. So does one that looked damaged, but no longer holds the bytes up to the damage. One that shrinks while it's read gets an error too.
- A file in /proc or /sys, whose size is false, is read to its end.

### Limits
- Memory is at most 2^32 frames. A simulation that doesn't fit in the host's memory exits with 102.
- Churn accesses a new page each time, and only 2^52 pages have an address. So with that pattern, a larger `--accesses` is a wrong option.
