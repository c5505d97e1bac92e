# Notes

## Open questions
None.

## Rules that must always hold
1. A page's address and choice number always identify its exact frame.
2. Overflow is used only when the page's main bucket is full, and it goes to the emptiest candidate.
3. A page is evicted only when every permitted frame for the newcomer is occupied. For this rule and the last, a freed frame is as free as one that was never used.
4. Changing one page's choice number never changes those that are packed beside it.
5. The report counts every access of the trace once, and the same trace and options always give the same report. A damaged trace gets an error and no report.
6. A free takes out exactly the pages that it names. Every other page keeps its frame and its choice number, even one in overflow whose main bucket gains room.
7. On each machine, the pages in memory always number the faults, less the evictions and the pages freed.
8. A page that's in memory when it's given a new address is then in memory at that address, and no longer at its old one. For rules 2 and 3 it's a newcomer, and its old frame is free.
9. A report describes bytes that the file still holds when its replay ends. A good text trace gets one wherever it's cut, and however it grows.
10. Frees take time for the pages that they take out. The range's width, the memory's size and pages that are long gone don't multiply it.

## Other rules
- The page that's evicted is the least recently used one in the newcomer's permitted frames. A trace is one address space.
- A page takes the first free frame of its bucket. Of several equally empty candidates, it takes the first.
- A page's candidates are hashed independently, so two may be the same bucket. Two of its choice numbers then name one frame.
- "Bits per page" includes one code for a page that isn't in memory, on both machines. So 128 choices take 8 bits. "Bits per entry" leaves out the tag and any permissions.
- An entry covers an aligned run of virtual pages, and a miss loads all of their choice numbers. Its set is its number modulo the number of sets, and a full set replaces its least recently used entry.
- Memory and the buffer start empty. An access to a page that isn't in memory is a fault, and every fault is also a miss, even if the page's entry is buffered for its neighbors.
- An eviction or a free clears only its own pages' parts of entries. An entry that then maps no page leaves the buffer, and its way is free.
- A free is neither an access nor an eviction, and makes no page or entry more recent. One of size 0 frees nothing, and isn't damage. Its `F` is a capital, as the kinds of access are.
- The report has no figure of its own for the evictions that remaps make, or for the copying of a page to its new frame.
- If a remap makes the first eviction, "First eviction at access" is the number of accesses before it, and "Full at first eviction" counts the page that's moving. No figure counts that page in two frames at once.
- If a remap evicts the only page that NEW's entry mapped, the entry stays in the buffer, since it maps NEW's page at once.
- A remap's `N` is a capital. A damaged remap has its own error message.
- Churn accesses a new page each time, and only 2^52 pages have an address. So with that pattern, a larger `--accesses` is a wrong option.
- "Full at first eviction" is the share of frames that were occupied just before it. Percentages are rounded down. A figure that doesn't exist in a run is a dash, and JSON leaves it out.
- An access counts once, for the page of its first byte, whatever its kind and size.
- A trace file is read up to the size that it had when it was opened, and one that shrinks while it's read gets an error. A change to any byte that was replayed gets an error, even if it alters no count. A file that looked damaged, but no longer holds the bytes up to the damage, counts as overwritten.
- A file that was empty when it was opened has no accesses, however it grows. One in /proc or /sys, whose size is false, is read to its end.
- Of several damaged lines, the first is reported.
- A line of a trace has to be shorter than 1 MiB, and one that's cut is measured as it stands. Memory is at most 2^32 frames. A simulation that doesn't fit in the host's memory exits with 102.
