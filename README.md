# Trail Maps That Join

This is a TCP server that keeps the maps on a hiker's device up to date. A hiker updates only the regions that they need, but a rerouted trail may cross into a neighbor that they hold in an older edition. The server then adds that neighbor to the update, and says which crossing forced it. The update comes in groups that can be switched on separately, so an interrupted update still leaves a map whose trails join.

Read [The terms](#the-terms) and [Try it](#try-it) first. After that, each reader has a part:
- To write a device's software, read [Talking to the server](#talking-to-the-server) and [For a device's author](#for-a-devices-author).
- To publish maps, read [Talking to the server](#talking-to-the-server) and [For a publisher](#for-a-publisher).
- To run the server, read [For an operator](#for-an-operator).
- To judge it or change it, read [What's proved and what's tested](#whats-proved-and-whats-tested), [The code](#the-code) and NOTES.md.

## The terms
- A *region* is a named part of the map. The *atlas* is all that has been published of every region.
- A *crossing* is a point where a trail passes from one region into a neighbor. A region's *border* with a neighbor is its crossings to that neighbor. A map is *joined* if any two of its regions list the same crossings between them, and otherwise it's *torn*.
- An *edition* is one publication, which revises some of the regions. Editions are numbered from 1 across the whole atlas.
- A *revision* is one region as one edition drew it, with its crossings and its data. It's named by the region and that edition, so "ridge 2" exists only if edition 2 revised ridge.
- A *piece* is a part of a revision's data, of up to 64 KiB. The data is its pieces, one after another, and the publisher chooses where to cut it. The server never looks inside a piece, and knows it by its *checksum*, which is its SHA-256.
- A device *holds* one revision of each of its regions, and *wishes* for newer ones or for other regions. The server answers with a *plan*, in which each *move* takes one region to a later revision.
- A *group* is some moves that have to take effect together. The device *switches on* a group by starting to use all of its new revisions at once.

## Try it
Build the server and start it. It keeps its maps in the folder `data`, which this example expects to be new.

```bash
stet build
PUBLISHERS=survey:change-me-to-a-random-token tmp/main --listen 127.0.0.1:7400 --data data
```

In another bash shell, act first as a publisher and then as a device:

```bash
exec 3<> /dev/tcp/127.0.0.1/7400

# Sign in, and store one piece, whose three bytes are "map".
sum=$(printf 'map' | sha256sum | cut -c1-64)
echo "AUTH change-me-to-a-random-token
PUT 3 $sum
map" >&3

# Publish two editions of ridge and valley. The second moves the trail between them.
for edition in 1 2; do
  echo "PUBLISH $edition
REGION ridge
CROSS valley high-route 4650000$edition 7800000
PIECE $sum
REGION valley
CROSS ridge high-route 4650000$edition 7800000
PIECE $sum
END" >&3
done

# Update a device that holds the first edition of both, and wishes only for ridge.
printf '%s\n' UPDATE 'HAVE ridge 1' 'HAVE valley 1' 'WANT ridge' END >&3
sed '/^END/q' <&3
```

That prints an `OK` for each of the publisher's four requests, and then the update. Valley comes along, because the trail wouldn't join without it.

```text
OK
OK
OK
OK
OK 1
GROUP 1
MOVE ridge 1 2 3 1 00cedcd7107c0019f2d3c4e5eef2716403212a3c9156c41fa71448dd4ea80322 wished
MOVE valley 1 2 3 1 00cedcd7107c0019f2d3c4e5eef2716403212a3c9156c41fa71448dd4ea80322 forced ridge high-route 46500002 7800000
PIECE ridge 0 3 60be9861750facbfad8758254a2f76c0cfe78d54459a3bc187d49b1401fcd8e8
map
PIECE valley 0 3 60be9861750facbfad8758254a2f76c0cfe78d54459a3bc187d49b1401fcd8e8
map
READY 1
END
```

Stop the server with Ctrl-C.

## Talking to the server
A client sends requests over one TCP connection, and they're answered in order. Anyone may read the maps, but publishing takes a token.

Lines are words separated by spaces, and end in LF or CR LF. A region's or a trail's name is 1 to 64 of `a-z`, `0-9` and `-`. A crossing is written as `trail latitude longitude`, in whole millionths of a degree, and a checksum is written in hex.

There's no TLS, so carry a publisher's connection over a network or a tunnel that you trust. Checksums catch damage, and not forgery.

### Limits
- The atlas may have 10,000 regions.
- A revision may have 1,000 crossings and 65,536 pieces, and a piece may have 64 KiB.
- A line may have 512 bytes, and there may be 250,000 lines between a command and its END.
- A request has two minutes to arrive, and a client that's silent for a minute is dropped.

### Errors
| Reply | Meaning |
|-|-|
| `ERR torn region neighbor crossing` | In the device's map or the new edition, the region has this crossing and the neighbor doesn't. A device can drop one of the two regions, and wish for it again. |
| `ERR unknown region [edition]` | There's no such region, or that edition didn't revise it. |
| `ERR checksum` | The piece doesn't match its checksum. |
| `ERR missing checksum` | The edition lists a piece that hasn't been PUT. |
| `ERR edition number` | The next edition has to have this number. |
| `ERR full` | The atlas would have too many regions. |
| `ERR busy` | The server is short of memory or time, so try later. This may come partway through an update, which can be resumed. A write is then saved whole or not at all, and is safe to send again, and the log says `memory was short`. The connection may be closed. |
| `ERR bad` | The request is malformed or over a limit. The connection is closed. |
| `ERR denied` | The token is wrong or missing. The connection is closed. |
| `ERR down` | The store failed or is damaged, perhaps partway through an update, and a write may or may not have been saved. It never means just a lack of memory. The connection is closed. |

## For a device's author
### Asking for a plan or an update
`LIST` is answered by `OK newest-edition`, a `REGION region edition` for each region's newest revision, and `END`.

`PLAN` asks what an update would change, and `UPDATE` asks for the update itself. Each is followed by any of these lines, and then `END`:

| Line | Meaning |
|-|-|
| `HAVE region edition` | The device has this switched on. List everything that it holds. |
| `WANT region` | It wants the newest edition, whether or not it holds the region. |
| `WANT region edition` | It wants that edition or a later one. |
| `GOT region edition count` | It has the first `count` pieces of that edition. PLAN ignores this, unless there's a REUSE. |
| `REUSE` | It will copy the pieces that it has, so send only the others (see below). |

Both are answered by `OK group-count`, and for each group `GROUP number` and its moves:

    MOVE region from to bytes piece-count checksum wished
    MOVE region from to bytes piece-count checksum forced neighbor crossing

`from` is `-` for a region that isn't held. `bytes` and `piece-count` describe the new revision, and its checksum is that of the pieces' 32-byte checksums, in order. A forcing crossing is in the neighbor's new edition and not in the region's held one, or the other way around.

PLAN then sends `END`. UPDATE first sends each group's pieces, followed by `READY number`. A piece is `PIECE region index size checksum`, counting from 0, and then that many bytes and a LF. Without REUSE, a region that moves is sent whole, apart from the pieces that a GOT counts. Once a group is ready, the device checks its checksums, and switches on all of its regions at once. Any groups may be switched on, in any order.

### Resuming
After a reset, an `ERR busy` or any other interruption, send UPDATE again, with what the device holds now and a GOT for each region that it has pieces of. A request takes one GOT for a region. So a device with pieces of two unfinished editions names just one, and may be sent pieces that it has in the other.

To be sure of finishing the same plan, replace the wishes with a WANT for each remaining move at its `to` edition. The server keeps no session, and never removes an edition, so that works after any delay. The first wishes may lead to other editions, once a newer edition has appeared or a group has been switched on. Without REUSE, their pieces start again from 0.

### Keeping the connection
**A device should keep its sending side open until its reply ends.** The server doesn't wait for memory at all for a client that has closed it, so such a client is told `ERR busy` much sooner in a crowd.

**A device that reads too slowly is reset, as if it had stopped.** Its system only reports what it has read in steps of up to about 360 KB, and the server waits a minute for each step. So a device should read at least 6 KB/s. On loopback, a steady 4 KB/s is enough, and 2 KB/s isn't. While the server is short of memory, it waits just 2 to 8 s for a step of a large reply. **After any reset, a device should resume,** with a GOT for the whole pieces that it has.

### Sending only what the device lacks
Revisions often share pieces, and a device that says `REUSE` is told to copy the ones that it has. Say that ridge's edition 1 has the pieces A B C D, and edition 2 has A X B C D. X has 500 bytes, and the others 1,000. An UPDATE with `HAVE ridge 1`, `WANT ridge 2` and `REUSE` gets this reply, in which the checksums and X's bytes are shortened:

    OK 1
    GROUP 1
    MOVE ridge 1 2 4500 5 db2d7ce4… wished
    COST 500 1
    COPY ridge 0 1 ridge 1 0 b79d5c5d…
    PIECE ridge 1 500 ff915085…
    XXXXX…
    COPY ridge 2 3 ridge 1 1 7d725115…
    READY 1
    END

REUSE doesn't change the groups or the moves, and adds two kinds of line:
- `COST bytes piece-count` follows each group's moves, in a PLAN too. It's the total size and the number of the PIECEs that an UPDATE with the same lines sends for that group.
- `COPY region index count from-region from-edition from-index checksum` tells the device to copy `count` pieces, starting at `from-index` of that revision, to `index` onward. The checksum is made as a MOVE's is, over just those pieces. Copied pieces count toward a later GOT, like sent ones.

Each group is worked out alone, so it never copies from another. Its *sources* are, in this order:
1. The held editions of its regions.
2. The pieces that GOT lines count for its regions, even of an edition that isn't the planned one.
3. The held editions of its neighbors.
4. The pieces that this reply has already sent or copied for it.

A group's *neighbor* is a region outside it that has a HAVE line, and to which one of the group's planned editions lists a crossing. **A neighbor that another group of the plan moves is no source,** since the device may switch that group on first. A device can still get that saving, by updating one group and then asking for the next.

Neighbors go by name, in ASCII order, and the other kinds in the order of the moves. Within a revision, pieces go by index. The order of the HAVE lines doesn't change the reply. Any of the group's regions may copy from any of its sources, and a piece comes as a PIECE only if no source has it. Otherwise a COPY starts at the same index of the region's held edition if the piece is there, or else at the first source that has it. It goes on for as long as that revision's next piece is the next one needed, and was a source before this line.

**Until a group is switched on, the device has to keep all of its sources unchanged,** including its neighbors, and know where each of their pieces begins and ends. So it builds the new editions beside the held ones, and keeps a finished region's old edition and the pieces of an overtaken download, since a later region may copy from them. It may switch on or throw away any other group.

**If a COPY fails its checksum,** the device's own pieces are damaged. It can resume without REUSE, with GOTs that count only the sound pieces before that COPY, and is then sent all the rest.

A GOT is ignored if its region doesn't move, or its revision was never published. With REUSE, any other that counts more pieces than its revision has is `ERR bad`, before any of the plan is sent.

REUSE takes more of the server's memory, so a device that keeps being told `ERR busy` can ask without it.

## For a publisher
A publisher signs in, stores an edition's pieces, and then publishes the edition. Each of these requests is answered by `OK`. A PUT or a PUBLISH is on disk by then, and is safe to send again.
- `AUTH token` comes first, with a token from the server's operator.
- `PUT size checksum`, then that many bytes and a LF, stores a piece. If it's already stored, the answer is `OK` only if the stored copy can be read and matches its checksum, and otherwise `ERR down`.
- `PUBLISH edition` adds the next edition. For each region that it revises, send `REGION region`, a `CROSS neighbor crossing` for each of its crossings, and a `PIECE checksum` for each of its pieces in order. Then send `END`.

If a crossing changes, both of its regions have to be in the edition. The order of a region's CROSS lines doesn't matter, since they're stored by neighbor and then by trail, in ASCII order, and then by latitude and longitude. An edition that an earlier build stored keeps the order in which it was sent.

**Keep all that you publish.** If the server is ever restored from a backup, the later editions have to be sent again exactly as they were.

## For an operator
### Starting and stopping
| Setting | Meaning |
|-|-|
| `--listen HOST:PORT` | Hikers and publishers connect here. It's required. |
| `--data DIR` | This folder holds the maps. It's `data` by default. |
| `PUBLISHERS` | This environment variable is a comma-separated list of `name:token`. Without it, the server is read-only. |
| `STET_MEMORY` | This environment variable is the memory limit, such as `256M` or `1G`. Without it, the limit is the machine's. |

The log goes to standard error. Stop the server with SIGTERM. **Stopping it during a download may log `the store failed`, ending in `the read was canceled`.** That isn't damage, and needs no restore.

| Exit code | Meaning |
|-|-|
| 0 | The server was told to stop. |
| 1 | It failed for a reason that has no code of its own, such as a port that's in use. |
| 2 | A setting is bad or missing. |
| 3 | Another server is using the data. |
| 4 | The data is damaged. |

### Memory
**Nothing is ever removed, and what's stored takes memory for good.** Every revision's borders stay in memory, at 100 to 400 bytes for each crossing and each region. Every stored piece takes some too, whether or not an edition lists it. With 64M, PUTs got `ERR busy` after about 350,000 tiny ones.

Once those and the store's caches would fill half of the memory limit, a new piece or edition gets `ERR busy`, and the log says to raise the limit. Publishing then stops until it's raised. The other half is needed to serve hikers and to start again.

An edition also needs room while it's being saved, so a large one may get `ERR busy` sooner: 10,000 regions of 23 pieces need a limit of about 120 MB, even on an empty server. If trying later doesn't help, raise the limit, or revise fewer regions at once.

With REUSE, the server sets aside 128 bytes of memory for each piece of a group's held, GOT and planned revisions and of its neighbors, and 128 more for each that's still to come. That's 24 MiB for a held region of 65,536 pieces, and 8 MiB for each neighbor of that size. It does that for one group at a time, and says `ERR busy` if there's no room.

A client has no quota, for plans or for memory. Enough unfinished downloads or requests make every request of 1,000 lines or more `ERR busy`, a publisher's too, while small updates go on.

### Heavy requests
Without REUSE, a plan's work grows with the borders and the histories of the regions that it names. **With REUSE, it also grows with the pieces of each group's planned revisions and sources, added up over the groups.** A neighbor counts again for each group that borders it, and an UPDATE does that work twice. So 900 groups that each border eight held regions of 65,536 pieces take about 10 s, where they'd take 0.01 s without REUSE.

Requests take turns at planning, and with REUSE at each group. A plan waits only for plans that name about as many regions, and a group for groups with about as many pieces. So a small update isn't held up by heavy ones, unless it has to wait for memory that they've set aside. One that gets no turn in 30 s is told `ERR busy`. The work goes on after a client hangs up, since it may only have closed its sending side.

### Upgrading
This build opens the data of earlier ones. They can't open it once this one has published an edition, so take a backup first.

A region that repeats a few pieces, as blank sea does, is stored with up to 128 KiB of padding, which keeps the store within the limit as it merges its files. Revisions that an earlier build stored have none. If dozens of those repeat one piece thousands of times, a merge can still take a few hundred megabytes, so give such an atlas 1 GB.

### Damage
If a piece is damaged on disk, a hiker's UPDATE ends with `ERR down` at that piece, and a PUT of it is `ERR down`. The log gives its checksum, and for an UPDATE, where it belongs:

    the store failed: sending ridge, edition 1, index 1: reading piece "c0f34b10…": saved rows can't be read because they're damaged

A piece that the device is told to copy isn't read, so that damage doesn't matter to it. With REUSE, a damaged list of pieces is `ERR down` in a PLAN too, even if it's only a source's, such as a neighbor's.

A PUT doesn't mend a damaged piece, and the cure is a backup. Small pieces that are stored next to it may be lost with it, and the store warns that a damaged file will in time stop writes. Some damage keeps the server from starting, with exit code 4.

**PLAN and PUBLISH don't read the pieces,** so an edition may list a damaged one. To check the pieces, send them again: each `OK` is a sound one, and after an `ERR down`, connect again and go on. Restart the server first, or a piece that was used lately may be checked in memory and not on disk. Sending an edition again checks its lists of pieces in the same way.

### Backups
**To take a backup** of the folder `data`:
1. Check the pieces, since a backup copies any damage.
2. Stop the server with SIGTERM, and wait until it has exited.
3. Run `cp -a data backup-1 && sync`, with a name that's not in use.
4. Start the server, and keep a copy of the backup on another machine.

**A restore loses every edition and piece that came after the backup, and devices may already hold those editions.** They have to be published again exactly as they were, under the same numbers, before anything new. Until then, such a device gets `ERR unknown`. The server can't tell if a number is used again for something else, and those devices would then keep the wrong maps, whose trails may not join.

**To restore:**
1. Have every publisher hold back new editions. Stop the server with SIGTERM, and wait until it has exited.
2. Run `mv data data-damaged && cp -a backup-1 data && sync`, where `data-damaged` is a name that's not in use.
3. Start the server, and check the pieces. `LIST` gives the newest edition that's left.
4. PUT the later editions' pieces, and PUBLISH those editions in order.

## What's proved and what's tested
The compiler has checked what's *proved* for every possible input, and does so again at each change. What's *only tested* has been tried on examples, on random inputs or in simulations.

### Proved
**These hold of every plan,** from the parsed request to the list of groups, with each border as it was published (`plan` in src/planning.stet):
- Whichever of its groups are switched on, any two regions on the device list the same crossings between them.
- Each region either has a wish that wasn't met yet, or names a crossing on which its held edition disagrees with the new edition of an earlier region in its group.
- Each move is to a published revision that's strictly later than the held one, and no region is in two groups.
- Each wish is met by the plan, or was met already. A wish for the newest edition is met only by the newest.
- Given the memory and time, a plan is made exactly when the holdings are published and joined, and each wish is for something that's published.
- Planning ends, and doesn't panic unless the store's own tables are damaged. That says nothing of its time or memory.

**These hold of REUSE,** for each stage of working out one group (src/reuse.stet). That each stage is given the right input is only tested.
- The group's own sources are just its regions' held editions, and the pieces that GOTs count of their published editions. Finding them fails only if a GOT counts too many pieces.
- The regions that stay are just the held ones that no group of the plan moves.
- Of those, the neighbors that it may copy from are just the ones that its planned editions border. Each is the whole held edition, and they go by name.
- Given the sources' lists of pieces, its COPYs and PIECEs complete each planned revision in order. Each COPY names pieces that the device has before that line, with the same checksums as the ones that it needs. Each PIECE is the one that it needs, and is among none of the sources.
- A cost is the total size and the number of those PIECEs.

**These hold of every change to the saved data** (`State.rules` in src/state.stet):
- The atlas stays joined as of each of its editions, and knows each region's newest. The proofs above rely on this.
- No piece or revision is changed or removed, and no revision is added to an earlier edition. These are also checked as each change runs.
- A new revision's crossings are stored sorted, however they were sent. That no reply then depends on their order is only tested.
- Each stored piece matches its checksum, and each revision's pieces are all stored.

It's also proved that a PUBLISH which succeeds leaves the atlas with the borders and the lists of pieces that were parsed from it, that an edition is refused as torn only if it is, and that a connection changes nothing until the library has accepted its token.

It's proved that a PUT is acknowledged only after its change has added the piece, or the stored copy has been read back and has matched its checksum.

The proofs take the store's and the token library's word for what they do. They suppose that the data was saved by this program and reads back unchanged, and nothing checks the atlas again at startup.

### Checked on every call
A piece that's read from disk is checked against its checksum before it's sent, or a PUT of it is acknowledged. It's proved that a `Piece` can't be made otherwise.

### Only tested
- Requests are read and replies are written as this page says. That includes a MOVE's size and checksum, the crossing that `ERR torn` names, and that the pieces sent are the planned revision's.
- No group could be split. If no border has ever gone back to crossings that it had before, no other plan moves fewer regions or moves any less far. These are compared with an exhaustive search on random histories, in which a region may be published late or never. If a border has gone back, a plan sometimes moves more than it needs to (NOTES.md).
- With REUSE, src/hikers.stet and src/copying.stet put the proved stages together rightly. So it's only tested that a reply never copies from a neighbor that another group moves, that the lists of pieces which are read are the sources', and that a COST counts the very PIECEs that are sent.
- The four kinds of source are searched in order, neighbors never add to a COST, and a COPY has the right checksum, start and end. COPYs and PIECEs are compared with a slow model on random groups. test/largest_reuse.py runs revisions of 65,536 pieces while others are served, and test/largest_neighbors.py runs groups with 1,000 neighbors.
- Resuming sends just the missing pieces, and the order of a request's lines doesn't change the editions that are planned. With REUSE, the order of its HAVE lines doesn't change the reply.
- A piece that's PUT is stored. A valid edition is accepted if there's room, and survives crashes and disk faults whole or not at all. A server that has no more room still serves hikers, and starts again. Clients that act at once don't disturb each other.
- However its pieces repeat, publishing an edition stays within the memory limit. test/blank_regions.py measures that.
- A piece or a list of pieces that's damaged on disk gets `ERR down`, and the log names it. test/damaged_piece.py takes a backup and restores it with the commands above.
- What a stranger is told doesn't depend on the publishers' tokens or names, and a token isn't logged or saved. Timing isn't tested.
- The work of choosing editions and groups grows only in step with the borders and histories of the regions that a request names. It's written to read each of their revisions at most nine times as it chooses editions, and test/staircase.py times the worst request that's known. There's no limit on how often a client may ask.
- A small update is complete within a second, while 60 callers' heavy requests are being worked out. test/small_beside_heavy.py tries seven kinds of those.
- A write that runs out of memory is told `ERR busy`, and a lack of memory gets nobody `ERR down`. test/memory_never_err_down.py draws editions, limits and crowds.
- A large request that finds the server short of memory, or gets no turn in 30 s, is told `ERR busy`. Hundreds of unfinished downloads or short requests can still fill a small server's memory, and some clients, even publishers, are then reset with no reply.

## Limits that the owner has accepted
A plan may have a region too many after a detour is undone. A neighbor that another group moves is no source, and a request takes one GOT for a region. A client has no quota, and old borders stay in memory for good.

## The code
`stet test` runs the tests in src/, and `stet test --scripts` also runs the scripts in test/. `stet prove` checks the proofs.

| Files in src/ | What they do |
|-|-|
| main.stet, talk.stet | They start the server, and run each connection's loop. |
| hikers.stet, copying.stet | They answer LIST, PLAN and UPDATE. copying.stet does the part that's only for REUSE. |
| publishers.stet | It answers AUTH, PUT and PUBLISH. |
| lines.stet, requests.stet, replies.stet, refusal.stet | They read, parse and write the protocol's lines. |
| memory.stet, turns.stet | They decide when a request waits, and when it's told `ERR busy`. |
| maps.stet, pieces.stet | They define regions, crossings and pieces. |
| state.stet, atlas.stet, piece_list.stet, stored.stet | They keep what's published, and read it back. |
| planning.stet, mending.stet, groups.stet | They make a plan. mending.stet chooses editions that join, and groups.stet divides the moves and explains them. |
| reuse.stet | It works out what a device can copy. |
| specs/, proofs/ | specs/ defines the terms that each module's claims use, and proofs/ has the lemmas. None of that runs. |
| scenes/ | These tests run the whole server on a simulated network, disk and clock. A module's own tests are next to it. |

The scripts in test/ run the built server, for what needs real sizes, memory, files or time, and test/support/ has their helpers. test/interrupted.py has a small device that resumes, and test/reusing.py has one that copies.
