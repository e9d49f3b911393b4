// What an area is, for claims, and why cutting or joining rings keeps it. It adds up the trapezoids
// under a ring's edges, which is not the way that the code takes.
import ./geometry { Point }

// The signed area between an edge and the x axis, in halves of a square centimeter.
pub spec fn trapezoid(from: Point, to: Point) -> Int { (from.x - to.x) * (from.y + to.y) }

pub spec fn area_under(path: [Point]) -> Int {
  if path.size < 2 { return 0 }
  area_under(path[..path.size - 1]) + trapezoid(path[path.size - 2], path[path.size - 1])
}

pub spec fn enclosed(ring: [Point]) -> Int {
  if ring.is_empty() { 0 } else { area_under(ring) + trapezoid(ring[ring.size - 1], ring[0]) }
}

pub spec fn arc_of<T: Exact>(ring: [T], from: Int, to: Int) -> [T] {
  require 0 <= from < ring.size, 0 <= to < ring.size

  if from <= to { ring[from..to + 1] } else { ring[from..] + ring[..to + 1] }
}

proof fn paths_add(first: [Point], second: [Point]) {
  require first.size > 0, second.size > 0
  claim area_under(first + second)
    == area_under(first) + trapezoid(first[first.size - 1], second[0]) + area_under(second)

  shorter = second[..second.size - 1]
  if second.size > 1 { paths_add(first, shorter) }
}

proof fn path_splits(path: [Point], at: Int) {
  require 0 <= at < path.size
  claim area_under(path) == area_under(path[..at + 1]) + area_under(path[at..])

  if at < path.size - 1 { path_splits(path[..path.size - 1], at) }
}

// The two arcs between two corners go once around the ring.
pub proof fn arcs_add(ring: [Point], one: Int, other: Int) {
  require 0 <= one < ring.size, 0 <= other < ring.size, one != other
  claim area_under(arc_of(ring, one, other)) + area_under(arc_of(ring, other, one))
    == enclosed(ring)

  (low, high) = (min(one, other), max(one, other))
  paths_add(ring[high..], ring[..low + 1])
  path_splits(ring, high)
  path_splits(ring[..high + 1], low)
}

// Neighbors walk their shared edges in opposite directions, so those cancel.
pub proof fn way_back_cancels(path: [Point]) {
  claim area_under(path.reversed()) == -area_under(path)

  if path.size >= 2 {
    shorter = path[..path.size - 1]
    way_back_cancels(shorter)
    paths_add([path[path.size - 1]], shorter.reversed())
  }
}

pub proof fn arcs_close(first: [Point], second: [Point]) {
  require first.size >= 2, second.size >= 2
  require first[first.size - 1] == second[0], second[second.size - 1] == first[0]
  claim enclosed(first + second[1..second.size - 1]) == area_under(first) + area_under(second)

  if second.size > 2 {
    middle = second[1..second.size - 1]
    paths_add([second[0]], middle)
  }
}
