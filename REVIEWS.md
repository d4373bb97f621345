# Reviews

## January 2027, a second review, of commit 35d8ea8
**Two bugs were found,** both in publishing with limited memory. Neither lost data or gave a wrong map. This review looked at publishing, storage and stopping, since the first one covered plans and REUSE.

### Bugs, worst first
1. **A write that's short of memory is told `ERR down`, though the store is sound.**
   - **Input:** start with `STET_MEMORY=64M` and no data. AUTH, and PUT the piece `x`. Send `PUBLISH 1` with the regions r0 to r9999, each with 23 PIECE lines for `x`. That's within every limit.
   - **Right answer:** `OK`, or else `ERR busy`. README.md says that a large request which finds the server short of memory is told `ERR busy`, and that `ERR down` means a failed or damaged store.
   - **What it did:** `ERR down`, 12 times out of 12, with nothing saved. The log says `the store failed: a change was stopped (the work ran out of memory)`. So the publisher is led to suspect damage, for which README.md's cure is to restore a backup.
   - **A growing atlas meets it too.** Editions of 10,000 regions with 20 different pieces each got `ERR down` at the 7th with 128M, and at the 29th with 256M. The promised `ERR busy` and the log's advice to raise the limit hadn't come. A restart or a later try sometimes got through.
   - **Strangers can bring it on for small writes.** With 128M, about 590 connections each sent `PLAN` and 990 GOT lines with 64-letter names, and no END. A PUT of a new 64 KiB piece then got `ERR down` once, and a PUBLISH of one region with 900 pieces got it 14 times out of 14.
2. **Publishing large regions that are nearly all one piece takes the server past its memory limit, and hikers are reset.** Such a region might be blank sea, but it has to be extreme, so this is unlikely in practice.
   - **Input:** with `STET_MEMORY=128M`, publish 100 editions, one after another. Each has the regions r0, r1 and r2, and each of those lists the same piece 65,536 times. Meanwhile one hiker fetches another region, of 200 tiny pieces, 20 times a second.
   - **Right answer:** each request gets its reply or `ERR busy`, within the memory limit. README.md says that clients who act at once don't disturb each other, and allows resets only for hundreds of unfinished requests. Here there are two clients.
   - **What it did:** from about edition 16 or 32, the process's memory rose in bursts, to 260 MB, and to 325 MB in a longer run. The log said `tasks are being stopped at the limit of 128 MB`. The publisher was cut off with no reply about five times in each 100 editions, and the hiker was reset in two runs out of three. A container of that size would be expected to kill the server, which wasn't tried.
   - Clients were also reset with 64M and one such region, and in longer runs with 256M and 512M, but not with 1G. At 128M they were reset when 1% of the pieces varied, and not when 2% did.

### What else was tried, on the built server
- 8 GB of real pieces from 16 publishers at once, with 64M and hikers downloading. Then up to 2,000 hikers at once reading those from disk, with and without REUSE. None was refused.
- Filling the memory with up to 1.5 million tiny pieces, and starting again with the same limit.
- Publishing to an atlas of 10,000 regions with 1,000 crossings each and the longest names. An edition of one region took 3 s, and a hiker's plan didn't wait for it.
- 15 SIGTERMs amid publishing and downloads. Each exit was 0, and all 5,800 acknowledged editions came back. Then 252 copies of that data, each with one bit flipped. Each was served whole, or said `ERR down`, or exited with 4.
- Disk writes that fail and then work again, a data folder that's replaced while in use, and an idle crowd on a server with 256 or 1,024 file descriptors. No write was wrongly acknowledged.
- On a real clock: 150 s of pipelined PUTs, a download of 198 s with a request behind it, a pause of 50 s, and requests that take 110 s and 130 s to arrive. Only the last was dropped.
- 15,000 plans on histories with undone detours, which were the same after a restart.

### Gaps for the owner to decide
1. **Pieces use up the memory too, though README.md's sizing gives only the borders.** With no crossings at all, PUTs began to get `ERR busy` at about 120,000 pieces of 64 KiB with 64M, and at 1.5 million tiny ones with 256M. Nothing is ever removed, so pieces that no edition lists count for good.
2. **Where a border was changed back, the order of a publisher's CROSS lines can change a plan.** The same editions, published to a fresh server with those lines shuffled, gave other moves in 35 of the 15,000 plans. It's proved that both join. A restored server may thus plan differently, though a PUBLISH that's sent again counts either order as the same edition.

## January 2027, of commit f748675
**No bug was found.**

### What was tried, on the built server
- 1.1 million REUSE requests on 7,300 random atlases, compared line for line with a model written from README.md. They had undone detours, late and empty regions, torn maps, odd names, pieces that look like protocol lines, and overtaken or overlong GOTs. Every subset of the groups joined, each reason and `ERR torn` named a true crossing, shuffled HAVEs changed nothing, and asking for the remaining moves gave the same plan.
- Malformed, unfinished and pipelined requests, the longest line and largest numbers, and writes with no token or a wrong one.
- 10,000 regions with 1,000 crossings each. A plan took 0.5 s with four neighbors to a region, and 15 s with 1,000.
- Up to 60 hikers at once copying from neighbors of 65,536 pieces, with 96M to 4G of memory.
- Three publishers racing through 20 kills. No edition number was acknowledged twice, and after each restart the latest 300 acknowledged editions were all there.
- Each data file cut short or removed. The server either served its newest edition's number and a whole 20 MB region, or exited with 4. A second server on the same data, through a link, exited with 3.

### Gaps for the owner to decide
1. **REUSE makes the lack of a quota cost more than when it was accepted.** With eight held regions of 65,536 pieces, and wishes for 900 small ones that border them all, a PLAN takes 9 s with REUSE and 0.01 s without. Anyone may ask, and the work goes on after they hang up: ten such requests kept a core busy for over two minutes. Small updates still got through, but after 60 such requests a new caller waited 10 s. With `STET_MEMORY=256M`, ten made a hiker with one large neighbor wait 25 s.
2. **A neighbor that another group moves is no source** (the open question in NOTES.md). Say that a 1 and b 1 border each other and each have the piece A, and a 2 has A B. With REUSE, `HAVE a 1` and `WANT b` copy A. Add `WANT a`, and A is sent. The ticket would have it copied. The hiker pays for more bytes, but gets the right map.
3. **A slow reader can be dropped, though README.md only speaks of one that stops for a minute.** On loopback, clients that steadily read a 13 MB update at 0.5 and 2 KB/s were reset, while one at 8 KB/s finished. With 256M, 7 of 40 large downloads were reset after pausing for seconds. Both are the server library's documented ways, and the update can be resumed.
4. **After an undone detour, a plan has a region too many,** just as in NOTES.md's example, which the owner has accepted.

### What README.md calls proved
Each sentence was read against its claims. It said that it's proved that a group never copies from a neighbor that another group moves. The two halves of that are proved, but putting them together is only tested, and README.md now says so. The rest stands.
