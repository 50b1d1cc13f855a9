# Notes

## Open questions
SPEC.md is a short brief. These are the choices that its owner is likeliest to want changed.

- **Is a tile of another zoom still on the screen?** Taken as no, so a viewport notice cancels it.
  A viewer that wants one as a stand-in asks for it after the notice.
- **What if the map is edited while a tile waits?** The tile shows the map as it was when the tile
  was requested. Otherwise its place in line would decide its contents. So two tiles that were
  requested on either side of an edit can disagree about the edited shape.
- **May a slow viewer keep old shapes in memory?** Taken as yes, with no limit but the server's. Each
  waiting tile keeps its version of the map, so a slow viewer of a map whose large shapes are often
  replaced can fill the memory, and every `PUT` is refused until it catches up or leaves. The
  alternative is to cancel a tile that has waited too long.
- **Must an uploader read as it sends?** Taken as yes, past 8 MiB. One that doesn't is dropped after a
  minute, with only the first part of its upload saved. The alternative is to keep reading, and to
  hold its answers in memory.
- **Is a long polygon that's thinner than a pixel too small to see?** Taken as yes, once it
  simplifies to two points, so a narrow river can vanish where a line along it wouldn't. The
  alternative is to keep a third point of every ring.
- **Is something that is only rounded onto an edge in both tiles?** Taken as yes, for points as well
  as lines. So a tile's edge can show what was up to half a unit outside it.
- **Is a crossing that is rounded to a corner in all four tiles?** Taken as no. It's in the two whose
  edge the line crosses, and a tile that the line just misses has nothing of it.
- **Who may edit?** The brief has no users, so there is one map, and whoever can connect may edit it.
- **Do shapes outlive the server?** Taken as yes. They are saved before an edit is confirmed.

## Rules that always hold
1. A line that crosses from one tile to the next meets their shared edge at the same whole-number
   point in both.
2. A canceled tile is never marked complete. Each tile ends once, and nothing of it follows.
3. Panning and zooming never change what is in a tile, and nor does anything else that happens
   after I ask for it.
4. A viewport notice cancels just the tiles that are off my screen, and the central ones come next.
   Tiles farther out can't keep a central one waiting, however many there are.
5. A tile has everything in its square that is large enough to see, and nothing outside it.
6. A shape that the server has confirmed is not lost in a crash.

## Other rules
- A stretch of a path is drawn straight until it strays half a pixel from that. It's then split,
  normally at its farthest point, which may itself be only a slight bend.
- A line, an outline or a hole is left out until it's a pixel wide or high, and a ring also while
  it's so thin that it simplifies to two points. A ring's first point is always kept, so a thin one
  that starts partway along a side appears as a sliver, which may enclose nothing.
- A line's point that is on a tile's edge may be written twice in a row.
- A line that simplifies to one point appears as that point, twice.
- Points are never left out or merged, at any zoom.
- Each shape is simplified by itself, so two polygons' common border may differ by up to a pixel.
- A shape is rounded to the zoom's units before it's cut. Halves are rounded east and south.
- What lies on an edge, or is rounded onto it, is in the tiles on both sides. A line that only
  touches a tile appears there as one point, twice. A polygon that only touches one encloses nothing
  there, and doesn't appear.
- A polygon isn't checked for rings that cross, or for holes that stray outside its outline. What a
  tile shows of such a hole is unspecified.
- Shapes come in the same order in every tile: lines and polygons, roughly from large to small, and
  then points.
- Before any viewport notice, tiles are in line by their ids, which also settle ties after one.
- A tile that only touches the screen's edge is off the screen. The world doesn't wrap around.
- A tile that is requested while it's off the screen waits behind those that are on it. Only a later
  notice cancels it.
- A request that has fully arrived is answered before another frame is sent.
- A refused request changes nothing, and doesn't use up its id. The exception is `ERR maybe_saved`.
- Edits that arrive together are saved together, so a fault of the disk fails them all. Whether
  there's memory for a `PUT` is judged before any of them, so a `DELETE` beside it doesn't help it.
- A request that is empty or isn't UTF-8 is an unknown command.
- A client that closes only its sending side still gets its tiles.
- A client is dropped after 10 minutes of silence with no tile unfinished, 30 seconds of it partway
  through a request, or a minute without reading what it's sent.
- A shutdown gives unfinished tiles about three seconds.
