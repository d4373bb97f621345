# Reviews

## January 2027, of commit f748675
**No bug was found.**

### What was tried, on the built server
- 1.1 million REUSE requests on 7,300 random atlases, compared line for line with a model written from README.md. They had undone detours, late and empty regions, torn maps, odd names, pieces that look like protocol lines, and overtaken or overlong GOTs. Every subset of the groups joined, each reason and `ERR torn` named a true crossing, shuffled HAVEs changed nothing, and asking for the remaining moves gave the same plan.
- Malformed, unfinished and pipelined requests, the longest line and largest numbers, and writes with no token or a wrong one.
- 10,000 regions with 1,000 crossings each. A plan took 0.5 s with four neighbors to a region, and 15 s with 1,000.
- Up to 60 hikers at once copying from neighbors of 65,536 pieces, with 96M to 4G of memory.
- Three publishers racing through 20 kills. No edition number was acknowledged twice, and after each restart the latest 300 acknowledged editions were all there.
- Each data file cut short or removed. The server either served its newest edition's number and a whole 20 MB region, or exited with 4. A second server on the same data, through a link, exited with 3.

### Gaps for the owner to decide
1. **REUSE makes the lack of a quota cost more than when it was accepted.** With eight held regions of 65,536 pieces, and wishes for 900 small ones that border them all, a PLAN takes 9 s with REUSE and 0.01 s without. Anyone may ask, and the work goes on after they hang up: ten such requests kept a core busy for over two minutes. Small updates still got through, but after 60 such requests a new caller waited 10 s. With `STET_MEMORY=256M`, ten made a hiker with one large neighbor wait 25 s.
2. **A neighbor that another group moves is no source** (the open question in NOTES.md). Say that a 1 and b 1 border each other and each have the piece A, and a 2 has A B. With REUSE, `HAVE a 1` and `WANT b` copy A. Add `WANT a`, and A is sent. The ticket would have it copied. The hiker pays for more bytes, but gets the right map.
3. **A slow reader can be dropped, though README.md only speaks of one that stops for a minute.** On loopback, clients that steadily read a 13 MB update at 0.5 and 2 KB/s were reset, while one at 8 KB/s finished. With 256M, 7 of 40 large downloads were reset after pausing for seconds. Both are the server library's documented ways, and the update can be resumed.
4. **After an undone detour, a plan has a region too many,** just as in NOTES.md's example, which the owner has accepted.

### What README.md calls proved
Each sentence was read against its claims. It said that it's proved that a group never copies from a neighbor that another group moves. The two halves of that are proved, but putting them together is only tested, and README.md now says so. The rest stands.
