# Reviews

## 2027-01-06, after margins
No lost edit, panic, missing or repeated shape, or shape of a wrong layer was found. Three answers
are ruled out by NOTES.md. The second and third are slight.

### Bugs, worst first
1. **A viewer that is behind with its reading gets edits that were made after it asked.**
   - Input: put a line of 100,000 points at random across the world, and `PUT pin POINT (2 2)`. A
     viewer sends `TILE 1 0 0 0`, reads nothing, and waits a second. For n from 2 to 6, it sends
     `TILE n 20 0 0`, and a second later another connection moves the pin to (n+1 n+1). Then the
     viewer reads.
   - Right: tile n has `pin POINT (n n)`. By rule 3 of NOTES.md, nothing "that happens after I ask for
     it" changes a tile, and README.md says that `TILE` is for "the map as it is now".
   - Seen: tile 2 was right. Tiles 3 to 6 all had `pin POINT (7 7)`, which was put up to four seconds
     after they were requested. If a tile is meant to date from its `OK`, both pages promise too much.
2. **With margins, neighbors differ by more than a unit on where a polygon passes their edge.**
   - Input: `PUT f POLYGON ((4050 0, 4300 9000, 6000 9000, 6000 0, 4050 0))`, then
     `TILE 1 20 0 0 MARGIN 64` and `TILE 2 20 1 0 MARGIN 64`.
   - Right: the west side passes the edge at y = 1656, and NOTES.md says that the two tiles "may
     differ by up to a unit" on that.
   - Seen: tile 1 has `4050 0,4160 3960`, which passes at 1656. Tile 2 has `-46 0,70 4160`, which
     passes at 1649.7. For `POLYGON ((4090 0, 4103 12288, 6000 12288, 6000 0, 4090 0))`, tile
     `20 0 1 MARGIN 64` passes at 1625.6 and `20 1 1 MARGIN 512` at 1536, where both have 1575 with no
     margin. Measured across the side, the gap is still under a unit, so it would hardly show.
3. **A very long number with a plus sign gets the wrong refusal.**
   - Input: `TILE 1 20 0 0 MARGIN +99999999999999999999`, or `LAYER x +99999999999999999999 0 20`.
   - Right: `ERR out_of_range`, which NOTES.md gives a whole number there "however long it is". The
     server takes `MARGIN +4` as 4, and `MARGIN +513` as out of range.
   - Seen: `ERR bad_syntax`.

### For the owner to decide
README.md or NOTES.md names each of these gaps. Each was tried, and could hurt a user.
- Anyone who can connect can empty the map with `DROP`.
- One slow viewer can stop all uploads. With `STET_MEMORY=256M`, a tile was left waiting after each
  replacement of a line of 100,000 points. The 60th got `ERR not_saved`, as did a single point, until
  the viewer left.
- An upload of 900,000 points (30 MB) that didn't read its answers had 18,194 saved. Its write
  returned with no error after 61 seconds, and only a later read showed the reset.
- Neighbors that are requested on either side of an edit don't meet: a road was at 132 and at 532.
- A long, thin polygon vanishes: `POLYGON ((0 100,4000 100,4000 103,0 103,0 100))` isn't in tile 20 0 0.
- "Roughly from large to small" can hide a shape. Of two equal huts inside a park of the same layer,
  the one that straddled x = 4096 came before the park in tile 19 0 0, and the other came after it.
- The ticket's "little longer" isn't met where a tile of zoom 20 holds a thousand points. There
  `MARGIN 64` took 3 times as long at zoom 19, and 5.6 times at zoom 20 (56 ms for twelve tiles, not
  10). On two cities of 600,000 shapes it took 1.0 to 1.7 times as long, at zooms from 8 to 20.

### What else was tried
- About 24,000 tiles of random maps, against a separate model in exact arithmetic. The zooms were 0 to
  20 and the margins 0 to 512, with shapes on seams, margins' edges and the world's edge, hidden
  layers, replacements, deletes, drops, and a kill and restart. Points, lines and their joins, sampled
  spots of polygons, order and counts all agreed.
- Names such as `IN`, `MARGIN`, `DONE` and `/a`, odd spaces and numbers, an HTTP request, and a `DROP`
  that was cut off before its newline, which wasn't run.
- The largest shapes (random, a zigzag, a spiral and 24,999 holes), requests of 4 MB, 1,024 tiles of
  256 layers, and a `PUT` that took 45 seconds to arrive. Each tile goes through the whole of any line
  whose bounds it touches, so among 600 lines of 100,000 points one took 1.4 seconds.
- Viewers that panned and canceled while their layer was changed and dropped, a kill just after a
  large `DROP`, filling the memory and dropping three times over, and a shutdown with a stalled viewer.
- A second server on one folder, which is refused, and a folder reached by a link. A log that was cut
  short by hand is refused after a clean stop. After a kill, the server starts with what's left, and
  logs only the torn line.

## 2027-01-07, a second look
This looked mostly at memory, the disk, older builds and timing. It found three bugs, and no lost edit
or wrong tile. The bugs above weren't tried again, since the code hasn't changed.

The first two use `STET_MEMORY=256M`, and points at random across the world, each named by 64 random hex
digits. About 621,000 of those fit before a `PUT` is refused.

### Bugs, worst first
1. **Asking for one empty tile before reloading the map turns seconds into minutes, and most of the
   new shapes are refused.**
   - Input: put 600,000 points. One client, which is the only one, then sends `TILE 1 20 0 0`,
     `DROP base` and 40,000 `PUT`s of new points. It doesn't wait for answers, and reads each at once.
   - Right: 40,000 of `OK added`, and `DONE 1`, in seconds. Without the `TILE`, all were added in 4
     seconds. README.md says that you needn't wait for answers. NOTES.md warns of refusals from "a slow
     viewer … until it catches up", but this client is never behind, and has been sent nothing to catch
     up on.
   - Seen: it took 375 seconds, 38,588 got `ERR not_saved`, and `DONE 1` came only after the last of
     them. Sent again, they were all saved in 6 seconds. With 400,000 points, which fill about 40% of
     the memory, it took 191 seconds and 19,647 were refused. With 300,000, all went well.
2. **Deleting shapes while a tile is being sent resets connections, even those of other viewers.**
   - Input: put 600,000 points, all of which are accepted. A viewer sends `TILE 1 0 0 0`, and reads at
     1 MB a second. Meanwhile an editor deletes 100,000 of the points in random order, 100 at a time,
     and reads each answer.
   - Right: each gets `OK deleted`, as it does with no viewer, and the tile is finished. README.md says
     that the 60% limit "leaves room to draw tiles and to delete shapes", and that deleted shapes which
     are kept for a tile don't count against a connection. It does allow resets if connections "together
     need more than is left", but by the server's log each was using under 100 KB. NOTES.md warns only
     that `PUT`s are refused.
   - Seen: after about 27,000 deletes, the server went from 153 MB to 244 MB, and the editor and the
     viewer were both reset, with no `ERR` or `BYE`. The editor was reset in every run with that viewer,
     or a slower one. Up to 56 deletes were saved but never answered. With 621,000 points, a third
     client that only fetched a small tile was reset too. The server stayed up, and a restart lost
     nothing. With 480,000 points, nobody was reset.
3. **With a margin, a connection is reset at 65 part-sent tiles, not at over a hundred.** This is slight.
   - Input: put a line of 99,999 points whose x is 0 and 2³² by turns, and whose y is random in row 32
     of zoom 6. Ask for 299 tiles of that row, in columns 1 to 60, with `MARGIN 512`. After every 100
     frames, send a `VIEW` that keeps them all on the screen and is centered on the next column.
   - Right: README.md says that reaching 256 MiB "takes more than a hundred part-sent tiles of the very
     largest shapes".
   - Seen: a reset when 65 had begun. With no margin, it came at 136.

### For the owner to decide
- NOTES.md lets a `PUT` wait five seconds for a dropped layer's memory, but the waits add up. With a
  viewer on another connection reading tile 0 0 0 at 200 KB a second, bug 1's `DROP` and `PUT`s took
  204 seconds, and 1,632 were refused. While an upload lasts, its own connection gets no frames.
- "A minute without reading" can catch a client that reads steadily. One that read 1 KB every second,
  with the system's usual buffer, was reset after 192 seconds. One that read 4 KB a second wasn't, in
  200 seconds.

### What else was tried
- The builds from before margins and from before layers gave the same answers to 200,000 random edits,
  and the same bytes for 186 tiles of zooms 0 to 20, no faster. Their folders opened with the same
  tiles, even after five kills during startup. So did folders that had filled the older build's memory,
  where only the number of shapes was checked.
- Maps of 18 kinds of shape, from points to 100,000-point lines, were filled to the limit on memory or
  on shapes. Each restarted in the same memory, was served, and made room after a `DROP`. Moving points
  2.8 million times refused none, and left the memory and the folder bounded.
- A limit on the size of files, to make writes fail partway. After a kill, every confirmed shape was
  there, and no refused one was.
- 300 random viewports against a separate model, with ties, edges that only touch, and other zooms. The
  same tiles were canceled, and the rest came in the same order.
- Simplifying walks with pauses, laps, mowing patterns, a shuttle and stairs. No sampled point was more
  than 4.2 units from the drawn line.
- Floods of `LAYERS`, `VIEW`, `CANCEL`, `DROP`, refused `PUT`s and the largest zigzags, on a map of a
  million points. Another viewer never waited more than 0.11 seconds.
- First requests that resemble HTTP, a slow reader that closed its sending side partway through a
  request, an empty line in the middle of an upload, and ten minutes of silence on the real clock.
