# Reviews

## 2027-01-06, after margins
No lost edit, panic, missing or repeated shape, or shape of a wrong layer was found. Three answers
are ruled out by NOTES.md. The second and third are slight.

### Bugs, worst first
1. **A viewer that is behind with its reading gets edits that were made after it asked.**
   - Input: put a line of 100,000 points at random across the world, and `PUT pin POINT (2 2)`. A
     viewer sends `TILE 1 0 0 0`, reads nothing, and waits a second. For n from 2 to 6, it sends
     `TILE n 20 0 0`, and a second later another connection moves the pin to (n+1 n+1). Then the
     viewer reads.
   - Right: tile n has `pin POINT (n n)`. By rule 3 of NOTES.md, nothing "that happens after I ask for
     it" changes a tile, and README.md says that `TILE` is for "the map as it is now".
   - Seen: tile 2 was right. Tiles 3 to 6 all had `pin POINT (7 7)`, which was put up to four seconds
     after they were requested. If a tile is meant to date from its `OK`, both pages promise too much.
2. **With margins, neighbors differ by more than a unit on where a polygon passes their edge.**
   - Input: `PUT f POLYGON ((4050 0, 4300 9000, 6000 9000, 6000 0, 4050 0))`, then
     `TILE 1 20 0 0 MARGIN 64` and `TILE 2 20 1 0 MARGIN 64`.
   - Right: the west side passes the edge at y = 1656, and NOTES.md says that the two tiles "may
     differ by up to a unit" on that.
   - Seen: tile 1 has `4050 0,4160 3960`, which passes at 1656. Tile 2 has `-46 0,70 4160`, which
     passes at 1649.7. For `POLYGON ((4090 0, 4103 12288, 6000 12288, 6000 0, 4090 0))`, tile
     `20 0 1 MARGIN 64` passes at 1625.6 and `20 1 1 MARGIN 512` at 1536, where both have 1575 with no
     margin. Measured across the side, the gap is still under a unit, so it would hardly show.
3. **A very long number with a plus sign gets the wrong refusal.**
   - Input: `TILE 1 20 0 0 MARGIN +99999999999999999999`, or `LAYER x +99999999999999999999 0 20`.
   - Right: `ERR out_of_range`, which NOTES.md gives a whole number there "however long it is". The
     server takes `MARGIN +4` as 4, and `MARGIN +513` as out of range.
   - Seen: `ERR bad_syntax`.

### For the owner to decide
README.md or NOTES.md names each of these gaps. Each was tried, and could hurt a user.
- Anyone who can connect can empty the map with `DROP`.
- One slow viewer can stop all uploads. With `STET_MEMORY=256M`, a tile was left waiting after each
  replacement of a line of 100,000 points. The 60th got `ERR not_saved`, as did a single point, until
  the viewer left.
- An upload of 900,000 points (30 MB) that didn't read its answers had 18,194 saved. Its write
  returned with no error after 61 seconds, and only a later read showed the reset.
- Neighbors that are requested on either side of an edit don't meet: a road was at 132 and at 532.
- A long, thin polygon vanishes: `POLYGON ((0 100,4000 100,4000 103,0 103,0 100))` isn't in tile 20 0 0.
- "Roughly from large to small" can hide a shape. Of two equal huts inside a park of the same layer,
  the one that straddled x = 4096 came before the park in tile 19 0 0, and the other came after it.
- The ticket's "little longer" isn't met where a tile of zoom 20 holds a thousand points. There
  `MARGIN 64` took 3 times as long at zoom 19, and 5.6 times at zoom 20 (56 ms for twelve tiles, not
  10). On two cities of 600,000 shapes it took 1.0 to 1.7 times as long, at zooms from 8 to 20.

### What else was tried
- About 24,000 tiles of random maps, against a separate model in exact arithmetic. The zooms were 0 to
  20 and the margins 0 to 512, with shapes on seams, margins' edges and the world's edge, hidden
  layers, replacements, deletes, drops, and a kill and restart. Points, lines and their joins, sampled
  spots of polygons, order and counts all agreed.
- Names such as `IN`, `MARGIN`, `DONE` and `/a`, odd spaces and numbers, an HTTP request, and a `DROP`
  that was cut off before its newline, which wasn't run.
- The largest shapes (random, a zigzag, a spiral and 24,999 holes), requests of 4 MB, 1,024 tiles of
  256 layers, and a `PUT` that took 45 seconds to arrive. Each tile goes through the whole of any line
  whose bounds it touches, so among 600 lines of 100,000 points one took 1.4 seconds.
- Viewers that panned and canceled while their layer was changed and dropped, a kill just after a
  large `DROP`, filling the memory and dropping three times over, and a shutdown with a stalled viewer.
- A second server on one folder, which is refused, and a folder reached by a link. A log that was cut
  short by hand is refused after a clean stop. After a kill, the server starts with what's left, and
  logs only the torn line.
