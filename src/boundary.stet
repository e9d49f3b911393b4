// A field's boundary: an outline whose corners have ids. Neighbors share a corner by using the same
// id, and an edge by sharing both of its corners.
part boundary_terms

import json { Json }
import server/store
import ./area_laws { arc_of }
import ./conflict { Reason }
import ./geometry { Outline, Point, ring_area }
import ./names { Id }
import ./overlay
import ./ring_shape { is_on, is_simple, next_in }

// These are far beyond any real field, and bound the work that checking one takes.
pub const max_corners = 500
const max_span = 500_000

pub data Corner { id: Id, at: Point }
pub Corner is Json

pub type Boundary { pub readonly corner_ids: List<Id>, pub readonly outline: Outline }
  where corner_ids.size == outline.points.size

pub Boundary is store.Row
pub Boundary is Equal

// Every boundary is made here.
fn Boundary.new(take corner_ids: List<Id>, take points: List<Point>) -> Boundary {
  claim succeeds == can_bound(old corner_ids, old points)
  claim if succeeds {
    result.corner_ids == old corner_ids and result.outline.points == old points
  }

  if points.size > max_corners { fail Reason.too_large }
  if Set.of(corner_ids).size < corner_ids.size { fail Reason.bad_outline }
  outline = Outline.of(points) else fail Reason.bad_outline
  extent = outline.extent()
  if max(extent.east - extent.west, extent.north - extent.south) > max_span {
    fail Reason.too_large
  }

  Boundary { corner_ids, outline }
}

// The corners may go around the field in either direction.
pub fn Boundary.around(corners: [Corner]) -> Boundary {
  (ids, points) = (corners.map(corner => corner.id), corners.map(corner => corner.at))
  if ring_area(points) < 0 {
    Boundary(ids.reversed(), points.reversed())
  } else {
    Boundary(ids, points)
  }
}

pub fn Boundary.corners(self) -> List<Corner> {
  List.filled_by(@corner_ids.size, at => Corner { id: @corner_ids[at], at: @outline.points[at] })
}

pub fn Boundary.position_of(self, corner: Id) -> Point? {
  @outline.points[try @corner_ids.find(corner)]
}

// `targets` has the new positions by corner, and may include other fields' corners.
pub fn Boundary.moved(self, targets: Map<Text, Point>) -> Boundary {
  spec ring =
    range_list(0, @corner_ids.size).map(at => targets.get(@corner_ids[at]) else @outline.points[at])
  claim succeeds == can_bound(@corner_ids, ring)
  claim if succeeds { result.is_moved_from(self, targets) }

  points =
    List.filled_by(@corner_ids.size, at => targets.get(@corner_ids[at]) else @outline.points[at])
  Boundary(@corner_ids, points)
}

// No move can open a gap at a corner that two fields share.
pub proof fn neighbors_move_together(
  one: Boundary,
  other: Boundary,
  targets: Map<Text, Point>,
  corner: Id,
) {
  require one.position_of(corner) == other.position_of(corner)
  claim (one.moved(targets).position_of(corner)
      == other.moved(targets).position_of(corner)) catch _ {
    true
  }
}

// The place of the edge that runs from one corner straight to another, in that direction.
fn Boundary.find_edge(self, from: Id, to: Id) -> Int? {
  at = try @corner_ids.find(from)
  if @corner_ids[(at + 1) % @corner_ids.size] == to { at } else { none }
}

// The edge may run either way.
pub fn Boundary.has_edge(self, first: Id, second: Id) -> Bool {
  @find_edge(first, second) is not none or @find_edge(second, first) is not none
}

// Returns none if this boundary has no edge between the two corners.
pub fn Boundary.with_corner(self, corner: Corner, first: Id, second: Id) -> Boundary? {
  at = try (@find_edge(first, second) else @find_edge(second, first))
  var ids = @corner_ids, points = @outline.points
  ids.insert(at + 1, corner.id)
  points.insert(at + 1, corner.at)
  Boundary(ids, points)
}

// Cuts straight from one corner to another, and returns the parts to the cut's left and right. If
// the cut strayed outside the field, one of the parts would cross itself or run clockwise.
pub fn Boundary.divided(self, from: Id, to: Id) -> (Boundary, Boundary) {
  claim succeeds
    == (@corner_ids.find(from) is some(first)
      and @corner_ids.find(to) is some(last)
      and @can_close(first, last)
      and @can_close(last, first))
  claim if succeeds {
    result.0.outline.area() + result.1.outline.area() == @outline.area()
  }

  start = @corner_ids.find(from) else fail Reason.unknown_corner
  end = @corner_ids.find(to) else fail Reason.unknown_corner
  points = @outline.points
  left = Boundary(arc(@corner_ids, end, start), arc(points, end, start)) catch _ {
    fail Reason.bad_cut
  }

  right = Boundary(arc(@corner_ids, start, end), arc(points, start, end)) catch _ {
    fail Reason.bad_cut
  }

  proof area_laws.arcs_add(points, start, end)
  (left, right)
}

// Removes the edges that two fields share, along with any corners between those edges.
pub fn Boundary.joined(self, other: Boundary) -> Boundary {
  claim every own: (Int, Int), theirs: (Int, Int) {
    if @can_join_along(own, other, theirs) { succeeds }
  }

  claim if succeeds {
    result.outline.area() == @outline.area() + other.outline.area()
  }

  (start, end) = @shared_run(other) else fail Reason.not_adjoining
  (other_start, other_end) = other.shared_run(self) else fail Reason.not_adjoining
  (points, other_points) = (@outline.points, other.outline.points)
  if arc(points, start, end) != arc(other_points, other_start, other_end).reversed() {
    fail Reason.unshared_corner
  }

  ids = spliced(arc(@corner_ids, end, start), arc(other.corner_ids, other_end, other_start))
  ring = spliced(arc(points, end, start), arc(other_points, other_end, other_start))
  proof area_laws.arcs_add(points, start, end)
  proof area_laws.arcs_add(other_points, other_start, other_end)
  proof area_laws.way_back_cancels(arc(other_points, other_start, other_end))
  proof area_laws.arcs_close(arc(points, end, start), arc(other_points, other_end, other_start))
  prove ids == outer_ring(@corner_ids, (start, end), other.corner_ids, (other_start, other_end))
  prove ring == outer_ring(points, (start, end), other_points, (other_start, other_end))
  Boundary(ids, ring) catch :bad_outline { fail Reason.not_adjoining }
}

// The places of the first and last corners of the run of edges that's shared with another field.
// Returns none unless there's exactly one run, since two would enclose somebody else's land.
fn Boundary.shared_run(self, other: Boundary) -> (Int, Int)? {
  claim if result is some(run) { is_run(run, @corner_ids.size) }
  claim every run: (Int, Int) {
    if @shares_only(other, run) { result == run }
  }

  size = @corner_ids.size
  is_shared = List.filled_by(
    size,
    at => other.find_edge(@corner_ids[(at + 1) % size], @corner_ids[at]) is not none,
  )

  // This ties the list to the term that the claims use.
  prove every at in 0..size { is_shared[at] == @shares_edge(other, at) }
  var starts = List<Int>(), ends = List<Int>()
  for at in 0..size {
    invariant every run: (Int, Int) {
      if @shares_only(other, run) {
        (if at > run.0 { starts == [run.0] } else { starts.is_empty() })
          and (if at > run.1 { ends == [run.1] } else { ends.is_empty() })
      }
    }

    was_shared = is_shared[(at + size - 1) % size]
    if is_shared[at] and not was_shared { starts.push(at) }
    if was_shared and not is_shared[at] { ends.push(at) }
  }

  if starts is [start] and ends is [end] { (start, end) } else { none }
}

// A ring's items from one place forward to another, including both.
fn arc<T: Copy>(ring: [T], from: Int, to: Int) -> List<T> {
  if from <= to { copy ring[from..to + 1] } else { ring[from..] + ring[..to + 1] }
}

// The ring that two arcs make, when each begins where the other ends.
fn spliced<T: Copy>(first: [T], second: [T]) -> List<T> { first + second[1..second.size - 1] }

// Why two fields can't be on one map, if they can't. Fields that touched without sharing a corner
// would come apart when either one moved.
pub fn Boundary.clash_with(self, other: Boundary) -> Reason? {
  claim if result is not none { @is_near(other) }
  claim if result is none { @agrees_with(other) and other.agrees_with(self) }

  if overlay.share_land([@outline, other.outline]) { return :overlap }
  if @has_stray_corner(other) or other.has_stray_corner(self) { :unshared_corner } else { none }
}

// Whether a corner is on the other boundary without being its corner, or is its corner in another
// place.
fn Boundary.has_stray_corner(self, other: Boundary) -> Bool {
  claim if result { @is_near(other) }
  claim if not result { @agrees_with(other) }

  positions = Map.of(other.corners(), corner => (corner.id, corner.at))
  extent = other.outline.extent()
  prove every point in @outline.points {
    if is_on(point, other.outline.points) { extent.has(point) }
  } by {
    geometry.edges_are_in_extent(other.outline, point)
  }

  @corners().any(corner => match positions.get(corner.id) {
    some(position) => position != corner.at
    none => extent.has(corner.at) and other.outline.passes_through(corner.at)
  })
}
