# Map Squares by Priority

A TCP server that holds points, lines and polygons, and serves them as square tiles, cut to each
square and without the detail that is too small to see. Many tiles share one connection in small
frames. When the viewer says where its screen is, the central tiles move to the front, and those
that have left the screen are canceled.

    stet build
    tmp/main --listen 127.0.0.1:7400 --data data

Shapes are saved in the `--data` folder. There is no sign-in, and anyone who can connect can edit
the map, so listen only where you trust the callers.

In another terminal, with bash, this draws a road, asks for three tiles and pans away from the third:

    exec 3<>/dev/tcp/127.0.0.1/7400
    cat >&3 <<END
    PUT road LINESTRING (4000 100, 4300 200)
    TILE 1 20 0 0
    TILE 2 20 1 0
    TILE 3 20 2 0
    VIEW 20 3000 0 8000 4000
    END
    timeout 1 cat <&3

Tile 2 is the more central, so it comes first. The road meets the shared edge at 132 in both.

    OK added
    OK
    OK
    OK
    CANCELED 3
    OK
    DATA 2 39
    road MULTILINESTRING ((0 132,204 200))

    DONE 2
    DATA 1 43
    road MULTILINESTRING ((4000 100,4096 132))

    DONE 1

## Coordinates
The world is a square of whole numbers from 0 to 2³², with x running east and y south. The client
chooses the projection. Zoom z, from 0 to 20, divides the world into 2ᶻ columns and rows of tiles.
Inside a tile, coordinates run from 0 to 4096, edges included. A tile is meant to be drawn 512
pixels wide.

## Requests
A request is one line. Each gets one `OK` or `ERR reason` line, in order, and you needn't wait for
one before you send the next.

| Request | What it does |
|-|-|
| `PUT name shape` | Saves a shape, and answers `OK added` or `OK replaced`. A name is 1 to 64 visible ASCII characters. A shape is `POINT (x y)`, `LINESTRING (x y, …)` or `POLYGON ((x y, …), …)`, whose closed rings are its outline and then its holes. |
| `DELETE name` | Removes a shape, and answers `OK deleted`. |
| `TILE id zoom column row` | Asks for a tile of the map as it is now. Ids start from 1, and each must be greater than the last on its connection. |
| `VIEW zoom left top right bottom` | Says what the screen shows, in the world's coordinates, which here may be from -2⁴⁰ to 2⁴⁰. Unfinished tiles that are off it, or of another zoom, are canceled. The rest are sent from its center outward. |
| `CANCEL id` | Cancels one unfinished tile. |

The reasons are listed in src/refusal.stet. After `ERR unknown_command` the server closes the
connection. When it closes one for a cause of its own, it sends `BYE full`, `BYE idle`,
`BYE shutdown` or `BYE too_long` if it can.

## Frames
These come between the answers. The first four tiles in line take turns.

| Frame | What it means |
|-|-|
| `DATA id size`, then that many bytes and a newline | The tile's next 1 to 1,024 bytes. |
| `DONE id` | The tile is complete. |
| `CANCELED id` | It never will be, so discard what has arrived. |

A tile ends with one `DONE` or one `CANCELED`, unless the connection ends first. If its `DONE` was
already on the way, it's too late to cancel, and `CANCEL` answers `ERR no_such_tile`.

Joined together, a tile's bytes have a line for each shape: its name, and a `POINT`,
`MULTILINESTRING` or `POLYGON`. Fill polygons by the even-odd rule, and don't stroke the parts of
their rings that run along the tile's edge.

## Limits
A map has up to 1,000,000 shapes, a shape 100,000 points, and a request 4 MiB. A connection may
have 1,024 unfinished tiles, and is reset if it needs over 256 MiB. That takes more than a hundred
part-sent tiles of the very largest shapes.

## What's proved
- When a line is cut to two neighboring squares, both have the same whole-number point wherever it
  crosses their shared edge, and that's the nearest one to the true crossing. Cutting keeps each of
  the line's points that is in the square, and gives none outside it. That both tiles cut the same
  simplified line, and write that point correctly, is only tested.
- A connection's schedule never marks a canceled tile complete. It gives a tile no frame after its
  `DONE` or `CANCELED`, and drops none without one. Writing the frames to the socket is only tested.
- A viewport notice cancels just the tiles that are judged off the screen. It leaves the others
  unchanged, sorts them by their distance from the center, and gives the next turn to the first.
  Judging what's on the screen, and measuring that distance, are only tested.

## What's only tested
- A tile's bytes are the same however it's reordered, and whatever is edited after its request.
- Polygons are cut correctly, simplified paths stay within about half a pixel, and the index misses
  no shape. These are compared with plain versions on generated shapes.
- A confirmed shape survives crashes, power failures and disk faults.
- The largest shapes, a full map and fifty viewers at once work on the built server (test/run.stet).
