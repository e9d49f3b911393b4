// Shapes for tests.
import random { Rng }
import ./boundary { Boundary, Corner }
import ./geometry { Outline, Point }

// Reads a ring such as "0,0 4,0 0,3".
pub fn points(text: Str) -> List<Point> { text.words().map(word => point(word)) }

pub fn point(text: Str) -> Point {
  (x, y) = text.cut(',')
  Point { x: x.to_int() else panic("bad x"), y: y?.to_int() else panic("bad y") }
}

pub fn outline(text: Str) -> Outline { Outline.of(points(text)) else panic("not an outline") }

pub fn rectangle(west: Int, south: Int, east: Int, north: Int) -> Outline {
  outline("{west},{south} {east},{south} {east},{north} {west},{north}")
}

// The grid is so small that outlines often share corners, or run along each other's edges.
pub fn random_outline(edit rng: Rng) -> Outline {
  (size, west) = (rng.between(3, 7), rng.between(-3, 0))
  loop {
    ring = List.filled_by(size, _ => Point { x: west + rng.below(4), y: rng.between(-2, 2) })
    if Outline.of(ring) is some(found) { return found }
  }
}

// Reads a corner such as "a@0,0".
pub fn corner(text: Str) -> Corner {
  (id, at) = text.cut('@')
  Corner { id, at: point(at else panic("no position")) }
}

pub fn boundary_of(text: Str) -> Boundary {
  Boundary.around(text.words().map(word => corner(word)))
}
