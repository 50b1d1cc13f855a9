# Notes

## Open questions
SPEC.md is a short brief. These are the choices that its owner is likeliest to want changed.

- **Is a tile of another zoom still on the screen?** Taken as no, so a viewport notice cancels it.
  A viewer that wants one as a stand-in asks for it after the notice.
- **What if the map is edited while a tile waits?** The tile shows the map as it was when the tile
  was requested. Otherwise its place in line would decide its contents. So two tiles that were
  requested on either side of an edit can disagree about the edited shape.
- **Who may edit?** The brief has no users, so there is one map, and whoever can connect may edit it.
- **Do shapes outlive the server?** Taken as yes. They are saved before an edit is confirmed.

## Rules that always hold
1. A line that crosses from one tile to the next meets their shared edge at the same whole-number
   point in both.
2. A canceled tile is never marked complete. Each tile ends once, and nothing of it follows.
3. Panning and zooming never change what is in a tile, and nor does anything else that happens
   after I ask for it.
4. A viewport notice cancels just the tiles that are off my screen, and the central ones come next.
5. A tile has everything in its square that is large enough to see, and nothing outside it.
6. A shape that the server has confirmed is not lost in a crash.
