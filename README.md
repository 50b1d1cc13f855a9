# Map Squares by Priority

A TCP server that holds points, lines and polygons, and serves them as square tiles, cut to each
square and without the detail that is too small to see. Many tiles share one connection in small
frames. When the viewer says where its screen is, the central tiles move to the front, and those
that have left the screen are canceled.

    stet build
    tmp/main --listen 127.0.0.1:7400 --data data

Shapes are saved in the `--data` folder. There is no sign-in, and anyone who can connect can edit
the map, so listen only where you trust the callers.

In another terminal, with bash, this draws a road, asks for three tiles and pans away from the third:

    exec 3<>/dev/tcp/127.0.0.1/7400
    cat >&3 <<END
    PUT road LINESTRING (4000 100, 4300 200)
    TILE 1 20 0 0
    TILE 2 20 1 0
    TILE 3 20 2 0
    VIEW 20 3000 0 8000 4000
    END
    timeout 1 cat <&3

Tile 2 is the more central, so it comes first. The road meets the shared edge at 132 in both.

    OK added
    OK
    OK
    OK
    CANCELED 3
    OK
    DATA 2 39
    road MULTILINESTRING ((0 132,204 200))

    DONE 2
    DATA 1 43
    road MULTILINESTRING ((4000 100,4096 132))

    DONE 1

## Coordinates
The world is a square of whole numbers from 0 to 2³², with x running east and y south. The client
chooses the projection. Zoom z, from 0 to 20, divides the world into 2ᶻ columns and rows of tiles.
Inside a tile, coordinates run from 0 to 4096, edges included. A tile is meant to be drawn 512
pixels wide.

## Requests
A request is one line. Each gets one `OK` or `ERR reason` line, in order, and you needn't wait for
one before you send the next. But read the answers as you go if you send more than 8 MiB.

| Request | What it does |
|-|-|
| `PUT name shape` | Saves a shape, and answers `OK added` or `OK replaced`. A name is 1 to 64 visible ASCII characters. A shape is `POINT (x y)`, `LINESTRING (x y, …)` or `POLYGON ((x y, …), …)`, whose closed rings are its outline and then its holes. |
| `DELETE name` | Removes a shape, and answers `OK deleted`. |
| `TILE id zoom column row` | Asks for a tile of the map as it is now. Ids start from 1, and each must be greater than the last on its connection. |
| `VIEW zoom left top right bottom` | Says what the screen shows, in the world's coordinates, which here may be from -2⁴⁰ to 2⁴⁰. Unfinished tiles that are off it, or of another zoom, are canceled. The rest are sent from its center outward. |
| `CANCEL id` | Cancels one unfinished tile. |

The reasons are listed in src/refusal.stet. After `ERR unknown_command` the server closes the
connection. When it closes one for a cause of its own, it sends `BYE full`, `BYE idle`,
`BYE shutdown` or `BYE too_long` if it can.

## Frames
These come between the answers. The first four tiles in line take turns, and each round starts again
from the front after at most four.

| Frame | What it means |
|-|-|
| `DATA id size`, then that many bytes and a newline | The tile's next 1 to 1,024 bytes. |
| `DONE id` | The tile is complete. |
| `CANCELED id` | It never will be, so discard what has arrived. |

A tile ends with one `DONE` or one `CANCELED`, unless the connection ends first. If its `DONE` was
already on the way, it's too late to cancel, and `CANCEL` answers `ERR no_such_tile`.

Joined together, a tile's bytes have a line for each shape: its name, and a `POINT`,
`MULTILINESTRING` or `POLYGON`. Fill polygons by the even-odd rule, and don't stroke the parts of
their rings that run along the tile's edge.

## Limits
A map has up to 1,000,000 shapes, a shape 100,000 points, and a request 4 MiB. A connection may
have 1,024 unfinished tiles, and is reset if it needs over 256 MiB. That takes more than a hundred
part-sent tiles of the very largest shapes. It doesn't count the replaced or deleted shapes that are
kept for a waiting tile.

Once shapes, old ones included, fill 60% of the server's memory, every `PUT` gets `ERR not_saved`.
That leaves room to draw tiles and to delete shapes, though connections are still reset if together
they need more than is left. The server's memory is the machine's, unless `STET_MEMORY` sets it.

## What's proved
The proofs are about calls that return, and take the store's library on trust.

**What a tile draws of a shape** (src/shape.stet and src/tile_rules.stet). These start from the shape
as it's simplified and rounded for the zoom, which is the same for every tile. They stop before the
drawing is written as text.
- Where a line crosses or touches the edge between two tiles, both have the same whole-number point,
  and it's the nearest one to the crossing. Between that edge's two corners, neither tile has a
  point of the line that the other lacks.
- A tile has just the line's points that are in its square, and its crossings. Once a line is a pixel
  wide or high, its ends are among its points. The order in which they're joined is only tested.
- A point is in just the tiles that it's rounded into, which include every tile that it lies in.
- A tile fills the same whole-number spots as the polygon does, holes included. That leaves out spots
  on the tile's edge, those within half a unit of a ring, and those where holes overlap or stray
  outside the outline.
- Nothing is drawn outside the tile's square.

**Finding the shapes** (src/atlas.stet and src/cells.stet).
- Every shape that a tile would draw is filed in a part of the index that's on the tile's list to
  search, and no part is on that list twice. Going through the list, and resuming after each piece
  with no shape skipped or repeated, is only tested.

**Sending the tiles** (src/reader.stet and src/schedule.stet). These stop before the frames are
written to the socket.
- A tile's pieces, joined, are exactly the lines of the shapes that were found, all from one snapshot
  of the map. A piece is the last just if the search is over and no byte is left.
- Changing priorities never changes a tile's contents. A turn sends just the piece that it read,
  gives `DONE` only with the last, and leaves the other tiles alone. A request, a notice or a cancel
  changes no tile that stays in line.
- A canceled tile is never marked complete. No tile gets a frame after its `DONE` or `CANCELED`, and
  none is dropped without one.
- The line is always in the order of the latest notice, even for tiles that are requested after it:
  those on the screen first, then the more central, and then by id.
- Turns go round the first four, and at least one in every four goes to the tile that is first in
  line. How long the other three can wait is only tested.
- A notice cancels just the tiles that are judged off the screen, and gives the next turn to the
  first in line. Judging what's on the screen, and how central it is, are only tested.

## What's only tested
- Reading requests, and writing drawings and frames as text.
- A tile's snapshot is taken when it's requested, so later edits don't reach it.
- Simplified paths stay within about half a pixel of the given ones, and drop the points along a
  straight stretch. The proofs would allow all of a path's inner points to be kept, or none.
- A polygon's ring is cut at the same points as a line that follows it.
- A confirmed edit survives crashes, power failures and disk faults.
- The timeouts, and shutting down.
- The largest shapes, a full map and fifty viewers at once work on the built server, and an
  unfinished request doesn't slow a connection's tiles (test/run.stet).
- A map that fills the memory is still served, after a restart too (test/run.stet).

## What's checked at run time
Cutting a line is proved never to panic. Elsewhere, indexes, sums and the ranges of coordinates are
checked as the server runs, wherever the compiler hasn't proved them.
