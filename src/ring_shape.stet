// The terms in which claims speak of a ring's shape. They share no code with geometry.stet.
import ./area_laws { trapezoid }
import ./geometry { Point }

// Positive if a path through the three points turns left, and negative if it turns right.
pub spec fn turn(a: Point, b: Point, c: Point) -> Int {
  trapezoid(a, b) + trapezoid(b, c) + trapezoid(c, a)
}

// A ring's points, without those that stand in a straight side.
pub spec fn bends_of(ring: [Point]) -> [Point] {
  range_list(0, ring.size).filter(at => is_bend(ring, at)).map(at => ring[at])
}

pub spec fn is_bend(ring: [Point], at: Int) -> Bool {
  require 0 <= at < ring.size

  before = ring[if at == 0 { ring.size - 1 } else { at - 1 }]
  after = ring[if at == ring.size - 1 { 0 } else { at + 1 }]
  turn(before, ring[at], after) != 0
}

// The two rings bend at the same points in the same order, wherever each of them starts.
pub spec fn is_same_shape(one: [Point], other: [Point]) -> Bool {
  bends = bends_of(other)
  any start in 0..bends.size { bends_of(one) == bends[start..] + bends[..start] }
}
