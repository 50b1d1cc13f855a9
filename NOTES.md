# Notes

## Open questions
None.

## Rules that always hold
1. A line that crosses from one tile to the next meets their shared edge at the same whole-number
   point in both, whatever their margins.
2. A canceled tile is never marked complete. Each tile ends once, and nothing of it follows.
3. A tile shows the map at one moment between my sending its request and its `OK`. It has every
   edit that was confirmed before I asked, none that was sent after I read its `OK`, and none that
   follows it on my own connection. Panning and zooming never change a tile.
4. A viewport notice cancels just the tiles that are off my screen, and the central ones come next.
   Tiles farther out can't keep a central one waiting, however many there are.
5. A tile has everything in its square or its margin that is large enough to see, of the layers that
   I asked for and that are shown at its zoom. It has each shape once, nothing beyond its margin,
   and nothing of any other layer.
6. An edit that the server has confirmed is not lost in a crash.
7. A shape's layer never changes how it's cut or simplified.
8. A `DROP` is all or nothing. No tile, listing or restart after a crash shows part of one, and no
   shape is ever in a layer that doesn't exist.
9. A line or polygon is never painted before a larger one of its layer whose box holds its own.
10. Deleting shapes never costs anyone their connection.

## Other rules

### What a tile draws
- A stretch of a path is drawn straight until it strays half a pixel from that. It's then split,
  normally at its farthest point, which may itself be only a slight bend. Each shape is simplified by
  itself, so two polygons' common border may differ by up to a pixel.
- Points are never left out for their size, or merged. A line, an outline or a hole is left out until
  it's a pixel wide or high, and a ring also while it's so thin that it simplifies to two points. So a
  narrow river can vanish where a line along it wouldn't. A ring's first point is always kept, so a
  thin one that starts partway along a side appears as a sliver, which may enclose nothing.
- A shape is rounded to the zoom's units before it's cut, with halves going east and south. What then
  lies on an edge is in the tiles on both sides, even if it was up to half a unit outside. A crossing
  that is rounded to a corner is in the two tiles whose edge the line crosses, and not in one that it
  just misses. A polygon that only touches a tile doesn't appear there. With a margin, all this goes
  for the margin's outer edge, which stops at the world's.
- A line that only touches a tile, or simplifies to one point, appears as one point, twice. Any point
  of a line that is on a tile's edge may also be written twice in a row.
- With a margin, a polygon's ring gets no point on the edge of the tile's own square. So two neighbors
  may draw one of its sides up to a unit apart, measured across that side. Along their shared edge the
  gap can be much wider if the side is nearly parallel to it, and 90 units has been measured.
- A polygon isn't checked for rings that cross, or for holes that stray outside its outline. What a
  tile shows of such a hole is unspecified, and the painting order goes by the outline's box alone.

### Which tile is next
- Each tile has its own moment. So two tiles, even if they were requested together, can disagree
  about a shape that was edited between their moments.
- Before any viewport notice, tiles are in line by their ids.
- A tile whose square only touches the screen's edge is off the screen. One that is requested while
  it's off the screen waits behind those that are on it, and only a later notice cancels it. So a
  viewer that wants a stand-in of another zoom asks for it after the notice.
- A request that has fully arrived is answered before another frame is sent, unless it or an earlier
  one is waiting for memory. So a `VIEW` or a `CANCEL` behind such an edit may come too late.

### Saving and memory
- Edits that arrive together are saved together, up to and including a `DROP`, so a fault of the
  disk fails them all. They're saved in parts if there's too little memory to delete so many shapes
  at once. Whether there's memory for a `PUT` is judged before any of them, so a `DELETE` beside it
  doesn't help it.
- Dropped shapes stop counting toward the map's limit at once. A `PUT` that is short of memory waits
  for them to be freed, even if it arrived together with the `DROP`. Once its connection's tiles are
  finished, it gives up if five seconds pass with none being freed.
- Nothing but the server's memory limits the old shapes that waiting tiles keep. So a slow viewer of a
  map whose shapes are replaced or dropped can get others' `PUT`s refused until it catches up or
  leaves. Its own are refused too, if nothing was dropped.

### Refusals
- A refused request changes nothing, and doesn't use up its id. The exception is `ERR maybe_saved`.
- A request that is empty or isn't UTF-8 is an unknown command.
- A layer's name that isn't a valid name gets `ERR bad_name` in any request. Only spaces separate it
  from the words around it.
- A whole number in `LAYER` or after `MARGIN` may have one sign, `+` or `-`, and is out of range
  however long it is. Anywhere else, one that doesn't fit in 64 bits is bad syntax.
- An unknown name is reported ahead of a lack of room. So a well-formed request that names an unknown
  layer gets `ERR no_such_layer` even if the connection, the map or the memory is full, or its id is
  stale. A `DELETE` of an unknown shape gets `ERR no_such_shape` even with no memory to delete one.
- A layer can still be changed when there are 256.

### Ending a connection
- A client that closes only its sending side still gets its tiles, but a last request that lacks its
  newline isn't run.
- A client is dropped after 10 minutes of silence with no tile unfinished, or 30 seconds of it partway
  through a request.
- A client is reset if the server can send it nothing for a minute. The system takes more only once
  much of its buffer has been read, so that can happen to one that reads steadily at 1 KB a second.
  It also happens to an uploader that sends over 8 MiB without reading, and only the first part of its
  upload is then saved.
- A shutdown gives unfinished tiles about three seconds.
