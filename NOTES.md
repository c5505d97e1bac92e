# Notes

## Open questions
- SPEC.md doesn't say which page is evicted. It's the least recently used one in the newcomer's permitted frames. Should there be other policies?
- SPEC.md doesn't say what the cost is measured against. It's a conventional machine with as many frames and buffer entries, where any page may use any frame and an entry maps one page.
- A trace is one address space that never frees a page, so memory only gets fuller. Frees could move the first eviction. Should a trace be able to say them?

## Rules that must always hold
1. A page's address and choice number always identify its exact frame.
2. Overflow is used only when the page's main bucket is full, and it goes to the emptiest candidate.
3. A page is evicted only when every permitted frame for the newcomer is occupied.
4. Changing one page's choice number never changes those that are packed beside it.
5. The report counts every access of the trace once, and the same trace and options always give the same report. A damaged trace gets an error and no report.
