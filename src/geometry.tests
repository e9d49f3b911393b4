import random
import ./plain_area
import ./shapes { outline, points, random_outline, rectangle }

test "an area is exact, down to half a square centimeter and up to the whole grid" {
  expect outline("0,0 1,0 0,1").area() == 1
  expect outline("0,0 4,0 4,1 1,1 1,3 0,3").area() == 2 * 6
  expect rectangle(9_999_997, 9_999_998, 10_000_000, 10_000_000).area() == 2 * 6
  expect rectangle(-10_000_000, -10_000_000, 10_000_000, 10_000_000).area() == 8 * 10.pow(14)
}

test "a corner may stand in a straight side" {
  expect Outline.of(points("0,0 2,0 4,0 4,4")) is not none
}

test "a ring that doesn't enclose one piece of land counterclockwise is no outline" {
  ring = each(
    "",
    "0,0 1,1",
    "0,0 1,1 2,2",              // It's flat.
    "0,0 0,4 4,0",              // It runs clockwise.
    "0,0 9,0 0,4 2,4",          // It crosses itself.
    "0,0 4,0 4,4 2,0 0,4",      // A corner touches an edge.
    "0,0 4,0 2,2 4,4 0,4 2,2",  // It's pinched at a corner.
    "0,0 6,0 4,0 4,4",          // It doubles back.
    "0,0 4,0 4,0 0,4",          // An edge has no length.
    "0,0 4,0 0,4 0,0 4,0 0,4",  // It goes around twice.
  )
  expect Outline.of(points(ring)) is none
}

test "an extent holds all of an outline's corners" {
  expect outline("0,0 2,-1 5,3 -2,4").extent() == Extent { west: -2, south: -1, east: 5, north: 4 }
}

test "two outlines are the same land just when each has all of the other's area" (seed: u32) {
  var rng = random.new(seed)
  ring = random_outline(edit rng).points.map(at => Point { x: 2 * at.x, y: 2 * at.y })
  first = Outline.of(ring) else panic("stretching keeps an outline")
  for at, edge in first.edges() {
    // The second starts elsewhere, and has another corner at or near the middle of an edge.
    middle = Point {
      x: (edge.from.x + edge.to.x) / 2 + rng.below(2),
      y: (edge.from.y + edge.to.y) / 2 - rng.below(2),
    }

    second = Outline.of(ring[at + 1..] + ring[..at + 1] + [middle]) else continue
    is_same = F64(max(first.area(), second.area())) - plain_area.common([first, second]) < 1e-9
    expect first.is_same_land(second) == is_same and second.is_same_land(first) == is_same
  }
}
