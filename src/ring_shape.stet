// The terms in which claims speak of a ring's shape. They share no code with geometry.stet.
import ./area_laws { enclosed, trapezoid }
import ./geometry { Point }

// Positive if a path through the three points turns left, and negative if it turns right.
pub spec fn turn(a: Point, b: Point, c: Point) -> Int {
  trapezoid(a, b) + trapezoid(b, c) + trapezoid(c, a)
}

pub spec fn next_in<T: Exact>(ring: [T], at: Int) -> T {
  require 0 <= at < ring.size

  ring[if at == ring.size - 1 { 0 } else { at + 1 }]
}

// The ring runs counterclockwise, and never touches or crosses itself.
pub spec fn is_simple(ring: [Point]) -> Bool {
  ring.size >= 3 and enclosed(ring) > 0 and not has_contact(ring)
}

pub spec fn has_contact(ring: [Point]) -> Bool {
  any at in 0..ring.size {
    any earlier in 0..at {
      edges_meet(ring[at], next_in(ring, at), ring[earlier], next_in(ring, earlier))
    }
  }
}

// An edge runs from a to b, and another from c to d. Each one's end belongs to the edge after it.
pub spec fn edges_meet(a: Point, b: Point, c: Point, d: Point) -> Bool {
  opaque
  a == c
    or is_between(a, c, b)
    or is_between(c, a, d)
    or (are_opposite(turn(a, b, c), turn(a, b, d)) and are_opposite(turn(c, d, a), turn(c, d, b)))
}

pub spec fn is_on(point: Point, ring: [Point]) -> Bool {
  any at in 0..ring.size {
    point == ring[at] or is_between(ring[at], point, next_in(ring, at))
  }
}

pub spec fn is_between(a: Point, middle: Point, b: Point) -> Bool {
  turn(a, b, middle) == 0
    and (are_opposite(a.x - middle.x, b.x - middle.x)
      or are_opposite(a.y - middle.y, b.y - middle.y))
}

spec fn are_opposite(one: Int, other: Int) -> Bool { one < 0 < other or other < 0 < one }

// A ring's points, without those that stand in a straight side.
pub spec fn bends_of(ring: [Point]) -> [Point] {
  range_list(0, ring.size).filter(at => is_bend(ring, at)).map(at => ring[at])
}

pub spec fn is_bend(ring: [Point], at: Int) -> Bool {
  require 0 <= at < ring.size

  before = ring[if at == 0 { ring.size - 1 } else { at - 1 }]
  turn(before, ring[at], next_in(ring, at)) != 0
}

// The two rings bend at the same points in the same order, wherever each of them starts.
pub spec fn is_same_shape(one: [Point], other: [Point]) -> Bool {
  bends = bends_of(other)
  any start in 0..bends.size { bends_of(one) == bends[start..] + bends[..start] }
}
