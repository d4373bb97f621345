# Notes

## Open questions
SPEC.md is a brief, so these were decided here. The owner may want another answer.
- **How far does a forced neighbor move?** To the edition that mends the border and upsets the fewest of its other borders, and the oldest of those. Taking it to its newest edition would often drag in further regions. A hiker who wants the newest wishes for it.
- **What if the device's map is torn before the update?** The request is refused, and the reply names the crossing. With two tears, no group could be switched on by itself and leave the map joined. The device can drop one of the two regions, and wish for it again.
- **Must groups be switched on in order?** No. "Separately" is taken to mean any of them, in any order.
- **Who may call?** Anyone may read maps. Publishing takes a token.

## Rules that must always hold
1. **My trails join.** Whichever groups of an update I have switched on, all neighboring regions on my device agree about their shared crossings.
2. **I'm told why.** Every region that I didn't ask for comes with the crossing that forced it, and couldn't have been left out.
3. **I never go back.** No region is moved to an older edition.
4. **I get what I asked for.** If my map is joined, any published region that I wish for can be had.
5. **I get the publisher's bytes.** Every piece comes with its checksum, and a piece that doesn't match is neither stored nor sent.
6. **I can carry on.** After an interruption, I'm not sent the pieces that I already have.
7. **What's published stays.** An edition appears whole or not at all, only if it joins up, and never changes afterward.
