# Notes

## Open questions
SPEC.md is a brief, so these were decided here. The owner may want another answer.
- **How far does a forced neighbor move?** To the edition that mends the border and upsets the fewest of its other borders, and the oldest of those. Taking it to its newest edition would often drag in further regions. A hiker who wants the newest wishes for it. The choice looks only at that region's own borders, so where a border was changed and later changed back, a smaller plan may exist, though no region can be left out of the one that's given. If working out one plan moves a region more than eight times, it then just takes the oldest edition that mends the border. That bounds a plan's work without refusing any request, and only matters where a border was changed back.
- **What if the device's map is torn before the update?** The request is refused, and the reply names the crossing. With two tears, no group could be switched on by itself and leave the map joined. The device can drop one of the two regions, and wish for it again.
- **Must groups be switched on in order?** No. "Separately" is taken to mean any of them, in any order.
- **Who may call?** Anyone may read maps. Publishing takes a token.

## Rules that must always hold
1. **My trails join.** Whichever groups of an update I have switched on, all neighboring regions on my device agree about their shared crossings.
2. **I'm told why.** Every region that I didn't ask for comes with the crossing that forced it, and couldn't have been left out.
3. **I never go back.** No region is moved to an older edition.
4. **I get what I asked for.** If my map is joined, any published region that I wish for can be had.
5. **I get the publisher's bytes.** Every piece comes with its checksum, and a piece that doesn't match is neither stored nor sent.
6. **I can carry on.** After an interruption, I'm not sent the pieces that I already have.
7. **What's published stays.** An edition appears whole or not at all, only if it joins up, and never changes afterward.

## Other rules
- Two regions are neighbors if either lists a crossing to the other. A trail that's renamed counts as a changed crossing.
- A crossing may lead to a region that hasn't been published. That region has to meet it when it is.
- A region that the device neither holds nor wishes for is never added, and a mismatch isn't followed through it.
- A wish for the held edition or an older one moves nothing. If another wish forces that region, it's reported as forced.
- Groups come in the order of the wishes that lead to them.
- A region that moves is sent whole, even if it shares pieces with the held edition.
- A GOT for an edition that isn't in the plan is ignored. In an UPDATE, one that counts more pieces than the planned edition has is `ERR bad`.
- A request may name a region only once in each kind of line. A PUBLISH needs at least one region, but a region may have no pieces.
- A PUBLISH of an existing edition is `OK` if that edition has each of its regions exactly as sent, and otherwise `ERR edition`.
- A request of 1,000 lines or more is told `ERR busy` at once if clients are using half of the memory that stored data leaves them.
- A large reply waits for memory for up to a minute before it's `ERR busy`, and doesn't wait at all if the client has closed its sending side.
- Nothing is ever removed, not even a piece that no edition lists.
