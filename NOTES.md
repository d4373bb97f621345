# Notes

## Open questions
None.

## Rules that must always hold
1. **My trails join.** Whichever groups of an update I have switched on, all neighboring regions on my device agree about their shared crossings.
2. **I'm told why.** Every region that I didn't ask for comes with the crossing that forced it, and couldn't have been left out with the others at their planned editions.
3. **I never go back.** No region is moved to an older edition.
4. **I get what I asked for.** If my map is joined, any published region that I wish for can be had.
5. **I get the publisher's bytes.** Every piece comes with its checksum, and a piece that doesn't match is neither stored nor sent.
6. **I can carry on.** After an interruption, I'm not sent the pieces that I already have.
7. **What's published stays.** An edition appears whole or not at all, only if it joins up, and never changes afterward.
8. **OK means that it's there.** If my PUT is answered `OK`, the server has a sound copy of that piece at that moment.
9. **I can make every COPY.** Whichever other groups I've switched on or thrown away, each COPY names pieces that are on my device, and I end up with exactly the publisher's bytes.
10. **I pay only for what I lack.** With REUSE, I'm never sent a piece that's among its group's sources, and COST is exactly what I'm sent. It's never more than it would be if the group's neighbors weren't sources.
11. **I can list things in any order.** The order of my HAVE lines doesn't change a plan, and with REUSE it changes nothing in the reply. The order of a region's CROSS lines in a new edition changes no reply to a hiker.
12. **Down means down.** I'm never told `ERR down` just because the server is short of memory.

## Other rules
- A forced neighbor moves to the edition that mends the border and upsets the fewest of its other borders, and the oldest of those. The choice looks only at that region's own borders. If working out one plan moves a region more than eight times, it then just takes the oldest edition that mends the border. That bounds a plan's work without refusing any request, and only matters where a border was changed back.
- After a detour is undone, a plan may have a region too many. The map still joins, and the owner has accepted this. Say that a, b and c all border one another, and d borders c. Edition 2 reroutes a–c and detours b–c, edition 3 reroutes a–b, and edition 4 undoes the detour and reroutes c–d. A device at edition 1 that wishes for a is sent all four, though a 3, b 3 and c 2 would join.
- In planning, two regions are neighbors if either lists a crossing to the other. A trail that's renamed counts as a changed crossing.
- A crossing may lead to a region that hasn't been published. That region has to meet it when it is.
- A region that the device neither holds nor wishes for is never added, and a mismatch isn't followed through it.
- A wish for the held edition or an older one moves nothing. If another wish forces that region, it's reported as forced.
- The order of a request's lines doesn't change which regions move together, or how far, but groups come in the order of the wishes that lead to them. Where several things could be blamed for `ERR torn` or `ERR unknown`, the reply names the first. For that, HAVE lines go by name with REUSE and in the request's order without it, and a region's crossings go in their stored order, for a publisher too.
- Without REUSE, a GOT counts only in an UPDATE, and only for a planned edition. With REUSE, it counts in a PLAN too, for any revision of a moving region that had been published when the plan was made. One that counts, and gives more pieces than its revision has, is `ERR bad`, though `ERR torn` and `ERR unknown` come before that. Every other GOT is ignored.
- With REUSE, a group needs the lists of pieces of its planned editions and of its sources, even of a neighbor that it copies nothing from. It needs none if its GOTs leave nothing to send or copy, and a GOT of 0 pieces is no source.
- A request may name a region only once in each kind of line. A PUBLISH needs at least one region, but a region may have no pieces.
- A PUBLISH of an existing edition is `OK` if that edition has each of its regions exactly as sent, and otherwise `ERR edition`.
- A request of 1,000 lines or more is told `ERR busy` at once if clients are using half of their room. That's three quarters of the memory limit, less the stored data.
- Four plans run at once for each power of ten in their count of HAVEs and WANTs. So do four groups with REUSE, for each power of ten in their count of pieces, where each source adds 1,000.
- A large reply waits for memory for up to a minute before it's `ERR busy`.
- A stored piece or a list of pieces that can't be read, as on a disk that's too slow, is treated as a damaged one is. The log gives the reason, and for a list, its region and edition.
