// The terms in which claims say when a boundary can be made, divided or joined.
part of boundary

// A simple ring with no id twice, at most 500 corners, and at most 5 km across.
pub spec fn can_bound(ids: [Id], ring: [Point]) -> Bool {
  opaque
  is_simple(ring) and Set.of(ids).size == ids.size and ring.size <= 500 and every a in ring {
    every b in ring { a.x - b.x <= 500_000 and a.y - b.y <= 500_000 }
  }
}

// Whether the corners from one place forward to another would make a boundary by themselves.
pub spec fn Boundary.can_close(self, from: Int, to: Int) -> Bool {
  require 0 <= from < @corner_ids.size, 0 <= to < @corner_ids.size

  can_bound(arc_of(@corner_ids, from, to), arc_of(@outline.points, from, to))
}

// The two share one run of edges, and the rest of their edges would make a boundary.
pub spec fn Boundary.can_join_along(
  self,
  own: (Int, Int),
  other: Boundary,
  theirs: (Int, Int),
) -> Bool {
  if not (@shares_only(other, own) and other.shares_only(self, theirs)) { return false }
  (points, other_points) = (@outline.points, other.outline.points)
  arc_of(points, own.0, own.1) == arc_of(other_points, theirs.0, theirs.1).reversed()
    and can_bound(
      outer_ring(@corner_ids, own, other.corner_ids, theirs),
      outer_ring(points, own, other_points, theirs),
    )
}

spec fn outer_ring<T: Exact>(one: [T], own: (Int, Int), other: [T], theirs: (Int, Int)) -> [T] {
  require is_run(own, one.size), is_run(theirs, other.size)

  rest = arc_of(other, theirs.1, theirs.0)
  arc_of(one, own.1, own.0) + rest[1..rest.size - 1]
}

spec fn is_run(run: (Int, Int), size: Int) -> Bool {
  run.0 != run.1 and 0 <= run.0 < size and 0 <= run.1 < size
}

// It shares the edges from one place forward to another, and no others.
spec fn Boundary.shares_only(self, other: Boundary, run: (Int, Int)) -> Bool {
  (first, last, size) = (run.0, run.1, @corner_ids.size)
  is_run(run, size) and every at in 0..size {
    @shares_edge(other, at)
      == if first < last { first <= at < last } else { at >= first or at < last }
  }
}

// A neighbor walks a shared edge the other way.
spec fn Boundary.shares_edge(self, other: Boundary, at: Int) -> Bool {
  require 0 <= at < @corner_ids.size

  other.corner_ids.find(next_in(@corner_ids, at)) is some(place)
    and next_in(other.corner_ids, place) == @corner_ids[at]
}

// Only such boundaries can clash, so a search for neighbors may skip the rest.
pub spec fn Boundary.is_near(self, other: Boundary) -> Bool {
  @outline.extent().meets(other.outline.extent())
    or any id in @corner_ids { other.corner_ids.has(id) }
}

// Each of its corners is in the same place in the other boundary, or else isn't on that at all.
pub spec fn Boundary.agrees_with(self, other: Boundary) -> Bool {
  every at, id in @corner_ids {
    if other.corner_ids.has(id) {
      any place, same in other.corner_ids {
        same == id and other.outline.points[place] == @outline.points[at]
      }
    } else {
      not is_on(@outline.points[at], other.outline.points)
    }
  }
}

pub spec fn Boundary.is_moved_from(self, before: Boundary, targets: Map<Text, Point>) -> Bool {
  @corner_ids == before.corner_ids and every at, id in @corner_ids {
    @outline.points[at] == (targets.get(id) else before.outline.points[at])
  }
}
