// The proof that a segment passes a spot on the same side after it's flattened onto the area.
//
// Each step from one bend to the next either runs along a side of the area, or has both its ends
// within half a unit of the segment. Neither kind can get around a spot that is farther off.
part of clip

// ## A ring

// The outline has come as far as the points have, and has passed each spot as they did.
spec fn follows(outline: [Point], points: [Point], area: Bounds) -> Bool {
  first = points.first() else return outline.is_empty()
  start = area.nearest_to(first)
  (outline.last() else start) == area.nearest_to(points[points.size - 1]) and every spot: Point {
    if is_interior(spot, area)
        and every i in 1..points.size { not is_near(spot, points[i - 1], points[i]) } {
      passes_along(spot, start, outline) == passes_along(spot, first, points)
    }
  }
}

// The outline counts as `before` does, followed by the route.
spec fn walks_on(outline: [Point], before: [Point], route: [Point], area: Bounds) -> Bool {
  outline.last() == (route.last() else before.last()) and every spot: Point {
    every start: Point {
      if is_interior(spot, area) {
        passes_along(spot, start, outline)
          == passes_along(spot, start, before) + passes_along(spot, before.last() else start, route)
      }
    }
  }
}

// The outline counts as `before` does, followed by the uncut segment from a to b.
spec fn is_extended(outline: [Point], before: [Point], a: Point, b: Point, area: Bounds) -> Bool {
  outline.last() == area.nearest_to(b) and every spot: Point {
    every start: Point {
      if is_interior(spot, area)
          and not is_near(spot, a, b)
          and (before.last() else start) == area.nearest_to(a) {
        passes_along(spot, start, outline) == passes_along(spot, start, before) + passes(spot, a, b)
      }
    }
  }
}

// ## A segment

spec fn distance(a: Point, b: Point) -> Int { (b.x - a.x).abs() + (b.y - a.y).abs() }

// `bend` is where flattening puts some point that is near the segment.
spec fn is_flattened(bend: Point, a: Point, b: Point, area: Bounds) -> Bool {
  any point: Point { is_near(point, a, b) and area.nearest_to(point) == bend }
}

spec fn crossing_of_row(a: Point, b: Point, y: Coordinate) -> Point? {
  crossing(a.flipped(), b.flipped(), y)?.flipped()
}

spec fn is_bend(bend: Point, a: Point, b: Point, area: Bounds) -> Bool {
  (crossing(a, b, area.left) is some(west) and area.nearest_to(west) == bend)
    or (crossing(a, b, area.right) is some(east) and area.nearest_to(east) == bend)
    or (crossing_of_row(a, b, area.top) is some(north) and area.nearest_to(north) == bend)
    or (crossing_of_row(a, b, area.bottom) is some(south) and area.nearest_to(south) == bend)
}

// The flattened segment has no bend after `from` and before `to`.
spec fn is_one_step(from: Point, to: Point, a: Point, b: Point, area: Bounds) -> Bool {
  distance(a, from) <= distance(a, to) and every bend: Point {
    if is_bend(bend, a, b, area) { not distance(a, from) < distance(a, bend) < distance(a, to) }
  }
}

// What the segment counts for the spot, from a as far as this point.
spec fn passes_up_to(spot: Point, a: Point, b: Point, point: Point) -> Int {
  if southness(spot, point) == southness(spot, a) { 0 } else { passes(spot, a, b) }
}

spec fn are_bends(found: [Point], a: Point, b: Point, area: Bounds) -> Bool {
  (every bend: Point { found.has(bend) == is_bend(bend, a, b, area) })
    and every i in 0..found.size {
      every j in 0..i { distance(a, found[j]) <= distance(a, found[i]) }
    }
}

proof fn flattening_keeps_passes(spot: Point, a: Point, b: Point, found: [Point], area: Bounds) {
  require is_interior(spot, area), not is_near(spot, a, b), are_bends(found, a, b, area)
  claim passes_along(spot, area.nearest_to(a), found + [area.nearest_to(b)]) == passes(spot, a, b)

  (start, end) = (area.nearest_to(a), area.nearest_to(b))
  route = found + [end]
  prove is_near(a, a, b) and is_near(b, a, b)
  prove every bend in found {
    is_flattened(bend, a, b, area) and distance(a, start) <= distance(a, bend) <= distance(a, end)
  } by {
    bend_is_flattened(bend, a, b, area)
  }

  steps_add_up(spot, a, b, route, area)
}

proof fn steps_add_up(spot: Point, a: Point, b: Point, route: [Point], area: Bounds) {
  require is_interior(spot, area), not is_near(spot, a, b)
  require every i in 0..route.size {
    is_flattened(route[i], a, b, area)
      and is_one_step(if i == 0 { area.nearest_to(a) } else { route[i - 1] }, route[i], a, b, area)
  }

  claim passes_along(spot, area.nearest_to(a), route)
    == passes_up_to(spot, a, b, route.last() else area.nearest_to(a))

  if route.last() is some(to) {
    earlier = route[..route.size - 1]
    from = earlier.last() else area.nearest_to(a)
    steps_add_up(spot, a, b, earlier, area)
    prove every p: Point {
      every q: Point {
        if is_near(p, a, b)
            and is_near(q, a, b)
            and area.nearest_to(p) == from
            and area.nearest_to(q) == to {
          passes(spot, from, to) == passes_up_to(spot, a, b, to) - passes_up_to(spot, a, b, from)
        }
      }
    } by {
      step_passes(spot, p, q, a, b, area)
    }
  }
}

proof fn bend_is_flattened(bend: Point, a: Point, b: Point, area: Bounds) {
  require is_bend(bend, a, b, area)
  claim is_flattened(bend, a, b, area)
  claim distance(a, area.nearest_to(a)) <= distance(a, bend) <= distance(a, area.nearest_to(b))
}

// ## One step

spec fn share_a_side(p: Point, q: Point, area: Bounds) -> Bool {
  are_on_one_side(area.nearest_to(p), area.nearest_to(q), area.nearest_to(q), area)
}

proof fn step_passes(spot: Point, p: Point, q: Point, a: Point, b: Point, area: Bounds) {
  require is_interior(spot, area), not is_near(spot, a, b), is_near(p, a, b), is_near(q, a, b)
  require is_one_step(area.nearest_to(p), area.nearest_to(q), a, b, area)
  claim passes(spot, area.nearest_to(p), area.nearest_to(q))
    == passes_up_to(spot, a, b, area.nearest_to(q)) - passes_up_to(spot, a, b, area.nearest_to(p))

  (from, to) = (area.nearest_to(p), area.nearest_to(q))
  if share_a_side(p, q, area) {
    passes_beside(spot, p, q)
    passes_beside(spot, from, to)
    near_step_passes(spot, p, q, a, b)
  } else {
    prove has_no_bend_within(from, to, a, b, area) by { step_skips_no_bend(p, q, a, b, area) }

    // Once for each end of the step.
    inner_step_starts_near(p, q, a, b, area)
    inner_step_starts_near(q, p, a, b, area)

    // Both ends are near the segment, so the step passes the spot as the segment does.
    near_step_passes(spot, from, to, a, b)
  }
}

proof fn near_step_passes(spot: Point, p: Point, q: Point, a: Point, b: Point) {
  require not is_near(spot, a, b), is_near(p, a, b), is_near(q, a, b)
  claim passes(spot, p, q) == passes_up_to(spot, a, b, q) - passes_up_to(spot, a, b, p)

  passes_beside(spot, p, q)
  passes_beside(spot, a, b)
  off = side_of(a, b, spot.x, spot.y)
  (off_p, off_q) = (side_of(a, b, p.x, p.y) - off, side_of(a, b, q.x, q.y) - off)
  signs_agree(b.y - a.y, side_of(p, q, spot.x, spot.y), p.y - spot.y, q.y - spot.y, off_p, off_q)
}

proof fn signs_agree(dy: Int, side: Int, py: Int, qy: Int, off_p: Int, off_q: Int) {
  require dy * side == py * off_q - qy * off_p
  claim if (py > 0) != (qy > 0) and ((off_p > 0 and off_q > 0) or (off_p < 0 and off_q < 0)) {
    side != 0 and (side > 0) == (((qy > 0) == (off_p < 0)) == (dy > 0))
  }
}

spec fn has_no_bend_within(from: Point, to: Point, a: Point, b: Point, area: Bounds) -> Bool {
  every bend: Point {
    if is_bend(bend, a, b, area) and is_between(bend, from, to) { bend == from or bend == to }
  }
}

proof fn step_skips_no_bend(p: Point, q: Point, a: Point, b: Point, area: Bounds) {
  require is_near(p, a, b), is_near(q, a, b)
  require is_one_step(area.nearest_to(p), area.nearest_to(q), a, b, area)
  claim has_no_bend_within(area.nearest_to(p), area.nearest_to(q), a, b, area)

  near_points_are_in_line(p, q, a, b)
}

// If p is outside the area, the segment crosses back in at a point that is flattened as p is.
proof fn inner_step_starts_near(p: Point, q: Point, a: Point, b: Point, area: Bounds) {
  require is_near(p, a, b), is_near(q, a, b), not share_a_side(p, q, area)
  require has_no_bend_within(area.nearest_to(p), area.nearest_to(q), a, b, area)
  claim is_near(area.nearest_to(p), a, b)

  (from, to) = (area.nearest_to(p), area.nearest_to(q))
  across = if p.x == from.x { p } else { crossing(a, b, from.x) else p }
  if p.x != from.x {
    near_point_is_between(across, p, q, a, b)
    prove is_bend(area.nearest_to(across), a, b, area)
  }

  prove is_near(across, a, b) and across.x == from.x and area.nearest_to(across) == from

  if across.y != from.y {
    down = crossing_of_row(a, b, from.y) else across
    near_point_is_between(down, across, q, a, b)
    prove is_bend(area.nearest_to(down), a, b, area)
  }
}

// ## Points near a segment

// Rounding never makes the way from a to b double back.
proof fn near_points_are_in_line(p: Point, q: Point, a: Point, b: Point) {
  require is_near(p, a, b), is_near(q, a, b)
  claim is_between(p, a, q) or is_between(q, a, p)

  (dx, dy) = (b.x - a.x, b.y - a.y)
  scaling_orders(dx, -1, 1, p.y - q.y)
  scaling_orders(dy, -1, 1, p.x - q.x)
}

proof fn near_point_is_between(middle: Point, p: Point, q: Point, a: Point, b: Point) {
  require is_near(middle, a, b), is_near(p, a, b), is_near(q, a, b)
  require min(p.x, q.x) < middle.x < max(p.x, q.x) or min(p.y, q.y) < middle.y < max(p.y, q.y)
  claim is_between(middle, p, q)

  near_points_are_in_line(middle, p, a, b)
}
