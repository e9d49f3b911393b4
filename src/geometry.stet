// Points and outlines on a village's flat survey grid. Coordinates are whole centimeters, so every
// answer here is exact.
import json { Json }
import server/store
import ./area_laws { area_under, enclosed }
import ./ring_shape {
  bends_of, edges_meet, has_contact, is_bend, is_between, is_on, is_same_shape, is_simple, next_in,
  turn,
}

// Up to 100 km each way from the village's reference point.
pub type Coordinate = Int where -10_000_000 <= it <= 10_000_000

// x runs east, and y north.
pub data Point { x: Coordinate, y: Coordinate }
pub Point is Json

pub data Edge { from: Point, to: Point }

// Positive if the point is left of the edge's line, negative if it's right of it, and otherwise 0.
pub fn Edge.side_of(self, point: Point) -> Int {
  claim result == turn(@from, @to, point)

  (@to.x - @from.x) * (point.y - @from.y) - (@to.y - @from.y) * (point.x - @from.x)
}

pub fn Edge.extent(self) -> Extent {
  Extent {
    west: min(@from.x, @to.x),
    south: min(@from.y, @to.y),
    east: max(@from.x, @to.x),
    north: max(@from.y, @to.y),
  }
}

// Whether the point is on the edge, other than at one of its ends.
pub fn Edge.passes_through(self, point: Point) -> Bool {
  claim result == is_between(@from, point, @to)

  @side_of(point) == 0 and @extent().has(point) and point != @from and point != @to
}

fn Edge.separates_ends_of(self, other: Edge) -> Bool {
  @side_of(other.from).sign() * @side_of(other.to).sign() < 0
}

fn Edge.crosses(self, other: Edge) -> Bool {
  @separates_ends_of(other) and other.separates_ends_of(self)
}

// Whether two edges of a ring have a point in common, other than where one leads into the other.
fn Edge.meets(self, other: Edge) -> Bool {
  claim result == edges_meet(@from, @to, other.from, other.to)

  @from == other.from
    or @crosses(other)
    or @passes_through(other.from)
    or other.passes_through(@from)
}

// A bounding box, which includes its border.
pub data Extent { west: Coordinate, south: Coordinate, east: Coordinate, north: Coordinate }

pub fn Extent.has(self, point: Point) -> Bool {
  @west <= point.x <= @east and @south <= point.y <= @north
}

pub fn Extent.meets(self, other: Extent) -> Bool {
  @west <= other.east and other.west <= @east and @south <= other.north and other.south <= @north
}

// The smallest extent that holds both.
pub fn Extent.plus(self, other: Extent) -> Extent {
  Extent {
    west: min(@west, other.west),
    south: min(@south, other.south),
    east: max(@east, other.east),
    north: max(@north, other.north),
  }
}

// A ring of points that runs counterclockwise, and never touches or crosses itself. So its land is
// on the left of each edge.
pub type Outline { pub readonly points: List<Point> } where points.size >= 3
pub Outline is store.Row
pub Outline is Equal

// Returns none unless the points make such a ring.
pub fn Outline.of(take points: List<Point>) -> Outline? {
  claim (result is not none) == is_simple(old points)
  claim if result is some(made) { made.points == old points }

  if points.size < 3 or ring_area(points) <= 0 { return none }
  outline = Outline { points }
  if outline.touches_itself() { none } else { outline }
}

pub fn Outline.edge(self, at: Int) -> Edge {
  Edge { from: @points[at], to: @points[if at + 1 == @points.size { 0 } else { at + 1 }] }
}

pub fn Outline.edges(self) -> List<Edge> { List.filled_by(@points.size, at => @edge(at)) }

fn Outline.touches_itself(self) -> Bool {
  claim result == has_contact(@points)

  edges = @edges()
  for at, edge in edges {
    for earlier in edges[..at] {
      if edge.meets(earlier) { return true }
    }
  }

  false
}

pub fn Outline.extent(self) -> Extent {
  claim every point in @points { result.has(point) }
  claim @points.any(point => point.x == result.west)
    and @points.any(point => point.x == result.east)
  claim @points.any(point => point.y == result.south)
    and @points.any(point => point.y == result.north)

  var extent = @edge(0).extent()
  for point in @points {
    extent.west = min(extent.west, point.x)
    extent.south = min(extent.south, point.y)
    extent.east = max(extent.east, point.x)
    extent.north = max(extent.north, point.y)
  }

  extent
}

// Whether the point is one of its corners, or lies on one of its edges.
pub fn Outline.passes_through(self, point: Point) -> Bool {
  claim result == is_on(point, @points)

  for at, corner in @points {
    if corner == point or @edge(at).passes_through(point) { return true }
  }

  false
}

pub proof fn edges_are_in_extent(outline: Outline, point: Point) {
  claim if is_on(point, outline.points) { outline.extent().has(point) }
}

pub fn Outline.is_same_land(self, other: Outline) -> Bool {
  claim result == is_same_shape(@points, other.points)

  (own, theirs) = (@bends(), other.bends())
  for start, point in theirs {
    if own.first() == point and own == theirs[start..] + theirs[..start] { return true }
  }

  false
}

fn Outline.bends(self) -> List<Point> {
  claim result == bends_of(@points)

  var found = List<Point>()
  for at, point in @points {
    invariant found
      == range_list(0, at).filter(done => is_bend(@points, done)).map(done => @points[done])

    before = @points[if at == 0 { @points.size - 1 } else { at - 1 }]
    prove (@edge(at).side_of(before) != 0) == is_bend(@points, at)
    if @edge(at).side_of(before) != 0 { found.push(point) }
  }

  found
}

// Every area is counted in halves of a square centimeter, of which an outline has a whole number.
pub fn Outline.area(self) -> Int { ring_area(@points) }

// The shoelace formula. It's negative for a ring that runs clockwise.
pub fn ring_area(points: [Point]) -> Int {
  claim result == enclosed(points)

  last = points.last() else return 0
  var area = wedge_area(last, points[0])
  for at in 1..points.size {
    invariant area
      == wedge_area(last, points[0])
        + area_under(points[..at])
        + points[at - 1].x * points[at - 1].y
        - points[0].x * points[0].y

    area += wedge_area(points[at - 1], points[at])
  }

  area
}

// The signed area of the triangle that two points make with the grid's origin.
pub fn wedge_area(from: Point, to: Point) -> Int { from.x * to.y - from.y * to.x }
