# Map Squares by Priority

This is a TCP server for maps that people drag and zoom. It holds points, lines and polygons, sorted
into layers, and serves them as square tiles. Each tile is cut to its square, and leaves out the
detail that is too small to see. A viewer asks for dozens of tiles and soon stops caring about half
of them, so many tiles share one connection in small frames. When the viewer says where its screen
is, the central tiles move to the front, and those that have left the screen are canceled.

## Running it
These commands build the server and start it:

    stet build
    tmp/main --listen 127.0.0.1:7400 --data data

Shapes and layers are saved in the `--data` folder. There is one map and no sign-in. Anyone who can
connect can edit it, so listen only where you trust the callers.

Run this with bash in another terminal. It draws a road, asks for three tiles and pans away from the
third:

    exec 3<>/dev/tcp/127.0.0.1/7400
    cat >&3 <<END
    PUT road LINESTRING (4000 100, 4300 200)
    TILE 1 20 0 0
    TILE 2 20 1 0
    TILE 3 20 2 0
    VIEW 20 3000 0 8000 4000
    END
    timeout 1 cat <&3

Tile 2 is the more central, so it comes first. The road meets the shared edge at 132 in both.

    OK added
    OK
    OK
    OK
    CANCELED 3
    OK
    DATA 2 39
    road MULTILINESTRING ((0 132,204 200))

    DONE 2
    DATA 1 43
    road MULTILINESTRING ((4000 100,4096 132))

    DONE 1

The next sections describe the protocol, and the last says what is proved and what is only tested.
NOTES.md has the finer rules, and AGENTS.md is a guide to the code.

## Coordinates
The world is a square of whole numbers from 0 to 2³², with x running east and y south. The client
chooses the projection. Zoom z, from 0 to 20, divides the world into 2ᶻ columns and rows of tiles.
Inside a tile's square, coordinates run from 0 to 4096, edges included. It's meant to be drawn
512 pixels wide.

## Requests
A request is one line. Each gets one `OK` or `ERR reason` line, in order, and you needn't wait for
one before you send the next. But read the answers as you go if you send more than 8 MiB.

| Request | What it does |
|-|-|
| `PUT name shape` | Saves a shape, and answers `OK added` or `OK replaced`. A name is 1 to 64 visible ASCII characters. A shape is `POINT (x y)`, `LINESTRING (x y, …)` or `POLYGON ((x y, …), …)`, whose closed rings are its outline and then its holes. |
| `PUT name IN layer shape` | The same, in that layer. A plain `PUT` is in `base`. |
| `DELETE name` | Removes a shape from whichever layer has it, and answers `OK deleted`. |
| `LAYER layer order first last` | Makes or changes a layer, and answers `OK added` or `OK replaced`. A changed layer keeps its shapes. |
| `DROP layer` | Removes a layer and all its shapes at once, and answers `OK dropped` and their number. `DROP base` keeps the layer and its settings. |
| `LAYERS` | Answers `OK` and then, on the same line and in painting order, each layer's name, order, first zoom, last zoom and number of shapes. |
| `TILE id zoom column row` | Asks for a tile of the map, at one moment no later than its `OK`. Ids start from 1, and each must be greater than the last on its connection. |
| `TILE id zoom column row IN layer layer …` | The same, with only those layers. Their order doesn't matter, and repeats count once. |
| `TILE id zoom column row MARGIN m` | Asks for a tile with a margin of 0 to 512 of its units on all four sides. `IN layer layer …` may follow. |
| `VIEW zoom left top right bottom` | Says what the screen shows, in the world's coordinates, which here may be from -2⁴⁰ to 2⁴⁰. Unfinished tiles that are off it, or of another zoom, are canceled. The rest are sent from its center outward. |
| `CANCEL id` | Cancels one unfinished tile. |

A tile shows the map at one moment between your sending its request and its `OK`. It has every edit
that was confirmed before you asked, none that was sent after you read its `OK`, and none that follows
it on your own connection. If you're behind with your reading, that moment may be well after you
asked. Panning and zooming never change a tile.

The reasons are listed in src/refusal.stet. After `ERR unknown_command` the server closes the
connection. When it closes one for a cause of its own, it sends `BYE full`, `BYE idle`,
`BYE shutdown` or `BYE too_long` if it can.

## Layers
Every shape is in one layer. Shapes' names are unique across the map, so putting one again in another
layer moves it. A layer is named like a shape, and may share a name with one. A `PUT`, `TILE` or
`DROP` that names an unknown layer gets `ERR no_such_layer`.

A layer has an order from 0 to 1000, and is shown from its first zoom to its last, both included.
Naming it in a request doesn't show it at any other. A tile lists its shapes layer by layer, ready to
paint: the lowest order first, and ties by the layers' names in byte order. It uses the layers as they
were at the moment that it shows, and the shapes of those that it leaves out aren't looked at.

Within a layer, lines and polygons come first, and then points. A line or polygon comes after any
other whose bounding box holds its own, unless the boxes are equal, so a park never hides its huts.
The boxes are those of the whole shapes as they were put, and their edges may touch. Other pairs may
come in either order, but it's the same in every tile.

The layer `base` always exists, and starts with order 0 and zooms 0 to 20. After

    LAYER shops 5 14 20
    PUT cafe IN shops POINT (100 200)
    PUT pin POINT (10 20)

`LAYERS` answers `OK base 0 0 20 1 shops 5 14 20 1`, and `TILE 1 20 0 0` has:

    pin POINT (10 20)
    cafe IN shops POINT (100 200)

Shapes that were saved before there were layers are in `base`. A server from before then won't start
on a folder that this one has used, so copy the folder first if you may want to go back.

## Margins
An icon or a wide road that is just over a tile's edge still reaches into the tile. To paint that
part, ask for a margin. With `MARGIN m`, coordinates run from -m to 4096 + m, both included, and 0 0 is
still the corner of the square. The tile has the points that are rounded into that area, and lines and
polygons carry on to its outer edge, even those that are only in the margin. A pixel is 8 units, so
`MARGIN 64` suits icons that are 16 pixels wide. The world doesn't wrap around.

Shapes are simplified, rounded, ordered and left out for their size as they are without a margin. A
line keeps the point where it crosses the square's edge, so neighbors meet there whatever their
margins. With the road above, `TILE 1 20 0 0 MARGIN 64` and `TILE 2 20 1 0 MARGIN 64` have:

    road MULTILINESTRING ((4000 100,4096 132,4160 153))
    road MULTILINESTRING ((-64 111,0 132,204 200))

A margin belongs to its one request, and `MARGIN 0` is the same as none. A `VIEW` judges a tile by its
square alone. A whole number outside 0 to 512 gets `ERR out_of_range`, and a missing number, a
fraction or a second `MARGIN` gets `ERR bad_syntax`. Every word after `IN` is a layer's name, even
`MARGIN`.

## Frames
These come between the answers. The first four tiles in line take turns, and each round starts again
from the front after at most four.

| Frame | What it means |
|-|-|
| `DATA id size`, then that many bytes and a newline | The tile's next 1 to 1,024 bytes. |
| `DONE id` | The tile is complete. |
| `CANCELED id` | It never will be, so discard what has arrived. |

A tile ends with one `DONE` or one `CANCELED`, unless the connection ends first. If its `DONE` was
already on the way, it's too late to cancel, and `CANCEL` answers `ERR no_such_tile`.

Joined together, a tile's bytes have a line for each shape: its name, then `IN layer` unless it's in
`base`, and a `POINT`, `MULTILINESTRING` or `POLYGON`. Fill polygons by the even-odd rule, and don't
stroke the parts of their rings that run along the tile's edge, or with a margin, its outer edge.

## Limits
A map has up to 1,000,000 shapes and 256 layers, counting `base`. A shape has up to 100,000 points,
and a request 4 MiB. A connection may have 1,024 unfinished tiles, and is reset if it needs over 256
MiB. With the very largest shapes, that took 137 part-sent tiles with no margin, and 66 with `MARGIN
512`. The 256 MiB leaves out the replaced, deleted or dropped shapes that are kept for a waiting
tile.

Once shapes, old ones included, fill 60% of the server's memory, every `PUT` gets `ERR not_saved`.
That leaves room to draw tiles and to delete shapes, though connections are still reset if together
they need more than is left. The server's memory is the machine's, unless `STET_MEMORY` sets it.

While any tile is unfinished, a `DELETE` takes a few kilobytes and frees none, since the old map is
kept for that tile. Once 70% of the memory is used, a `DELETE` waits for its own connection's tiles,
which carry on meanwhile. It doesn't wait for another connection's: it gets `ERR not_saved` and
changes nothing, so send it again later. With no tile unfinished, it works however full the memory
is.

Deleting scattered shapes may make no room at first. With 256 MB full of points, `PUT`s were still
refused after 100,000 had been deleted at random, and worked after another 100,000.

`LAYER` and `DROP` work when the memory is full. A `DROP` is answered at once, however large the
layer. Its shapes' memory is freed in the background. A `PUT` waits for that memory if it needs it,
and its connection's tiles carry on meanwhile. So a client that keeps reading never has such a `PUT`
refused because of its own tiles. Another connection's slow viewer can still get it refused.

## Speed
On a city's map of 300,000 shapes, a screen of tiles with `MARGIN 64` took 1.1 to 1.9 times as long
as one without, depending on the zoom. The index has nothing finer than a tile of zoom 20, so where
each of those holds a thousand shapes, it took about three times as long at zoom 19, and six at zoom
20.

Freeing the memory of a million dropped shapes takes about 20 seconds.

## What's proved and what's only tested
SPEC.md makes three promises, and the heart of each is proved.

1. **A line that crosses between two tiles meets their edge at the same whole-number point.** That
   is the nearest point to the crossing, whatever the tiles' margins. It isn't proved of a polygon's
   rings.
2. **A canceled tile is never marked complete.** No tile gets a frame after its `DONE` or
   `CANCELED`, and none leaves the queue of unfinished tiles without one while its connection lasts.
3. **Changing priorities never changes a tile's contents.** Once a tile is in that queue, no `VIEW`
   changes what it holds, and nor does another tile's request, turn or cancel.

All the proofs are about calls that return, and take the store's library on trust. They leave out
the code that runs a connection, which reads its requests, acts on each and writes the answers as
text. Cutting a line is proved never to panic. Elsewhere, the server checks indexes, sums and
coordinates as it runs, wherever the compiler hasn't proved them.

In each part below, the first paragraph is proved, and the second says where the proofs stop.

### Drawing a shape
A tile draws nothing beyond its area, which is its square with its margin. A point is in just the
tiles whose area it's rounded into, which include every tile that it lies in. A tile has just those
of a line's points that are in its area, and the line's crossings of the square's and the area's
edges. Once a line is a pixel wide or high, its ends are among its points. Between the corners of a
shared edge, neither neighbor has a point of a line that the other lacks. A margin takes no point
from a line, and adds none inside the square. In its area, a tile fills the same whole-number spots
as a polygon does, holes included.

These proofs start from the shape as it's simplified and rounded for the zoom. They would allow all
of a path's inner points to be kept, or none, so it's only tested that simplifying stays within
about half a pixel and drops the points along a straight stretch. Which of a line's points are
joined, and in what order, is only tested. It's also only tested that a ring is cut at the same
points as a line that follows it, and with a margin that holds only at the outer edge. The proof
about filling leaves out spots on the outer edge, within half a unit of a ring, or where holes
overlap or stray outside the outline.

### Finding the shapes
A tile's list of layers is just those that were asked for and are shown at its zoom, each once and
in painting order. Its list of the index's parts has no repeats, and covers every shape that it
would draw. A shape's place in the index is after that of any larger one whose box holds its own.

Going through those lists is only tested. So it isn't proved that a tile gets each of its shapes,
gets it only once, or lists them in order with points last. Each shape's layer is checked against
the list as it's drawn, so a tile has none of another layer, and a failed check would end the
connection.

### Editing the map
There is always a `base` among at most 256 layers, which have their own names and are kept in
painting order. Making, changing or dropping one leaves the others as they were. A `PUT` or a
`DELETE` changes only the shape that it names, a `LAYER` changes no shape, and an edit that the map
refuses changes no shape or layer. A `DROP` takes off all of its layer's shapes and no others, and
the map refuses one only for an unknown layer. No later layer gets a dropped shape, and freeing
dropped shapes removes nothing else.

These proofs are about the map in memory. It's only tested that a confirmed edit survives crashes,
power failures and disk faults, and that none of those leaves part of a `DROP`. Deciding whether to
refuse a `PUT` or a `DELETE` is only tested too, as are the numbers of shapes in `LAYERS` and
`OK dropped`.

### Sending the tiles
A tile's pieces, joined, are exactly the text of the shapes that were found in one snapshot of the
map, and it gets `DONE` just when the search is over and no byte is left. The queue is always in the
order of the latest `VIEW`: those on the screen first, then the more central, and then by id. Turns
go round the first four, and at least one in four goes to the front. A `VIEW` cancels just the tiles
that are judged off the screen, and gives the next turn to the front.

Judging what's on the screen and how central it is are only tested, as is how long the second to
fourth tiles can wait. It's also only tested that a tile's snapshot is taken between its request and
its `OK`.

### Everything else
The rest is only tested. That includes the timeouts, shutting down, all the rules for memory, and
that a shape is drawn the same in any layer. `stet test --scripts` runs the tests, and the scripts
in test/ try the built server on the largest sizes, a full memory, slow viewers, the cost of a
margin and older servers' folders. The two in slow/ use 600,000 and a million points, and are run by
hand.
