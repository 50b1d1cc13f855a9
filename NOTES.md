# Notes

## Open questions
None.

## Rules that always hold
1. A line that crosses from one tile to the next meets their shared edge at the same whole-number
   point in both, whatever their margins.
2. A canceled tile is never marked complete. Each tile ends once, and nothing of it follows.
3. A tile shows the map at one moment between my sending its request and its `OK`. It has every
   edit that was confirmed before I asked, none that was sent after I read its `OK`, and none that
   follows it on my own connection. Panning and zooming never change a tile.
4. A viewport notice cancels just the tiles that are off my screen, and the central ones come next.
   Tiles farther out can't keep a central one waiting, however many there are.
5. A tile has everything in its square or its margin that is large enough to see, of the layers that
   I asked for and that are shown at its zoom. It has each shape once, nothing beyond its margin,
   and nothing of any other layer.
6. An edit that the server has confirmed is not lost in a crash.
7. A shape's layer never changes how it's cut or simplified.
8. A `DROP` is all or nothing. No tile, listing or restart after a crash shows part of one, and no
   shape is ever in a layer that doesn't exist.
9. A line or polygon is never painted before a larger one of its layer whose box holds its own.
10. Deleting shapes never costs anyone their connection.

## Other rules
- There is one map, and whoever can connect may edit it.
- Each tile has its own moment. So two tiles, even if they were requested together, can disagree
  about a shape that was edited between their moments.
- Each waiting tile keeps its version of the map, with no limit but the server's memory. So a slow
  viewer of a map whose shapes are replaced or dropped can fill the memory, and others' `PUT`s are
  refused until it catches up or leaves. So are its own, if nothing was dropped.
- An uploader that sends over 8 MiB without reading is dropped after a minute, with only the first
  part of its upload saved.
- A tile of another zoom is off the screen, so a viewport notice cancels it. A viewer that wants one
  as a stand-in asks for it after the notice.
- A stretch of a path is drawn straight until it strays half a pixel from that. It's then split,
  normally at its farthest point, which may itself be only a slight bend.
- A line, an outline or a hole is left out until it's a pixel wide or high, and a ring also while
  it's so thin that it simplifies to two points. A ring's first point is always kept, so a thin one
  that starts partway along a side appears as a sliver, which may enclose nothing. So a
  narrow river can vanish where a line along it wouldn't.
- A line's point that is on a tile's edge may be written twice in a row.
- A line that simplifies to one point appears as that point, twice.
- Points are never left out or merged, at any zoom that shows their layer.
- Each shape is simplified by itself, so two polygons' common border may differ by up to a pixel.
- A shape is rounded to the zoom's units before it's cut. Halves are rounded east and south.
- What lies on an edge, or is rounded onto it, is in the tiles on both sides. A line that only
  touches a tile appears there as one point, twice. A polygon that only touches one encloses nothing
  there, and doesn't appear. So a tile's edge can show what was up to half a unit outside it.
- A crossing that is rounded to a corner is in the two tiles whose edge the line crosses. A tile
  that the line just misses has nothing of it.
- In a tile with a margin, what these notes say of touching an edge or being rounded onto it goes
  for the margin's outer edge. A margin stops at the world's edge, which is then its outer edge.
- With a margin, a line still has a point wherever it crosses the edge of the tile's own square, to
  keep rule 1. A polygon's ring gets none there, so two tiles with margins may differ by up to a
  unit on where it passes their shared edge.
- A polygon isn't checked for rings that cross, or for holes that stray outside its outline. What a
  tile shows of such a hole is unspecified.
- For the painting order, a polygon's box is its outline's, even if a hole strays outside it.
- Before any viewport notice, tiles are in line by their ids, which also settle ties after one.
- A tile whose square only touches the screen's edge is off the screen, whatever its margin. The
  world doesn't wrap around.
- A tile that is requested while it's off the screen waits behind those that are on it. Only a later
  notice cancels it.
- A request that has fully arrived is answered before another frame is sent, unless it or an earlier
  one is waiting for memory. So a `VIEW` or a `CANCEL` behind such an edit may come too late.
- A refused request changes nothing, and doesn't use up its id. The exception is `ERR maybe_saved`.
- Edits that arrive together are saved together, up to and including a `DROP`, so a fault of the
  disk fails them all. They're saved in parts if there's too little memory to delete so many shapes
  at once. Whether there's memory for a `PUT` is judged before any of them, so a `DELETE` beside it
  doesn't help it.
- A `DELETE` of an unknown shape gets `ERR no_such_shape` even if there's no memory to delete one.
- Dropped shapes stop counting toward the map's limit at once, and their memory is freed afterward.
  A `PUT` that is short of memory waits for that, even if it arrived together with the `DROP`. Once
  its connection's tiles are finished, it gives up if five seconds pass with none being freed.
- A layer that is made again after a `DROP` starts empty.
- `LAYER` works when `PUT`s are refused for lack of memory, and changing a layer works when there
  are 256.
- A layer's name that isn't a valid name gets `ERR bad_name` in any request. Only spaces separate it
  from the words around it.
- A whole number in `LAYER` or after `MARGIN` may have one sign, `+` or `-`, and is out of range
  however long it is. Anywhere else, one that doesn't fit in 64 bits is bad syntax.
- A well-formed request that names an unknown layer gets `ERR no_such_layer` even if its id is
  stale, or the connection, the map or the memory is full.
- A request that is empty or isn't UTF-8 is an unknown command.
- A client that closes only its sending side still gets its tiles.
- A client is dropped after 10 minutes of silence with no tile unfinished, 30 seconds of it partway
  through a request, or a minute without reading what it's sent.
- A shutdown gives unfinished tiles about three seconds.
