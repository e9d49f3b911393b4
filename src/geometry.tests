import ./shapes { outline, points, rectangle }

test "an area is exact, down to half a square centimeter and up to the whole grid" {
  expect outline("0,0 1,0 0,1").area() == 1
  expect outline("0,0 4,0 4,1 1,1 1,3 0,3").area() == 2 * 6
  expect rectangle(9_999_997, 9_999_998, 10_000_000, 10_000_000).area() == 2 * 6
  expect rectangle(-10_000_000, -10_000_000, 10_000_000, 10_000_000).area() == 8 * 10.pow(14)
}

test "a corner may stand in a straight side" {
  expect Outline.of(points("0,0 2,0 4,0 4,4")) is not none
}

test "a ring that doesn't enclose one piece of land counterclockwise is no outline" {
  ring = each(
    "",
    "0,0 1,1",
    "0,0 1,1 2,2",              // It's flat.
    "0,0 0,4 4,0",              // It runs clockwise.
    "0,0 9,0 0,4 2,4",          // It crosses itself.
    "0,0 4,0 4,4 2,0 0,4",      // A corner touches an edge.
    "0,0 4,0 2,2 4,4 0,4 2,2",  // It's pinched at a corner.
    "0,0 6,0 4,0 4,4",          // It doubles back.
    "0,0 4,0 4,0 0,4",          // An edge has no length.
    "0,0 4,0 0,4 0,0 4,0 0,4",  // It goes around twice.
  )
  expect Outline.of(points(ring)) is none
}

test "an extent holds all of an outline's corners" {
  expect outline("0,0 2,-1 5,3 -2,4").extent() == Extent { west: -2, south: -1, east: 5, north: 4 }
}
