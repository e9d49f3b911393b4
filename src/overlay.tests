import random
import ./geometry { Point }
import ./plain_area
import ./shapes { outline, random_outline, rectangle }

test "neighbors that share an edge, part of one or a corner share no land" {
  neighbor = each(rectangle(4, 0, 8, 4), rectangle(4, 1, 8, 3), rectangle(4, 4, 8, 8))
  expect not share_land([rectangle(0, 0, 4, 4), neighbor])
}

test "outlines can overlap though no edges cross" {
  inner = each(rectangle(0, 0, 4, 4), rectangle(1, 1, 2, 2), outline("0,0 4,0 4,4"))
  outer = rectangle(0, 0, 4, 4)
  expect share_land([outer, inner]) and share_land([inner, outer]) and contains(outer, inner)
  expect common_area([outer, inner]) == inner.area()
}

test "an overlap is found even if it's far too small to measure" {
  below = outline("-10000000,-10000000 10000000,-10000000 10000000,9999999")
  above = outline("9999999,9999998 9999999,10000000 9999998,10000000")
  expect share_land([below, above]) and common_area([below, above]) == 0
}

// Stretches a small outline over the whole grid, where products are at their largest.
fn enlarged(small: Outline) -> Outline {
  Outline.of(small.points.map(at => Point { x: at.x * 3_333_333, y: at.y * 4_999_999 }))
    else panic("stretching keeps an outline")
}

test "the overlay agrees with clipping triangles" (seed: u32) {
  var rng = random.new(seed)
  for _ in 0..20 {
    outlines = List.filled_by(rng.between(1, 3), _ => random_outline(edit rng))
    expected = plain_area.common(outlines)
    expect (F64(common_area(outlines)) - expected).abs() <= 0.5001
    expect share_land(outlines) == (expected > 1e-9)
    expect share_land(outlines.map(small => enlarged(small))) == (expected > 1e-9)

    large_area = common_area(outlines.map(small => enlarged(small)))
    expect (F64(large_area) / (3_333_333.0 * 4_999_999.0) - expected).abs() < 1e-9
    if outlines is [outer, inner] {
      expect contains(outer, inner) == (F64(inner.area()) - expected < 1e-9)
    }
  }
}

test "two parts fill an outline just when they leave none of its area over" (seed: u32) {
  var rng = random.new(seed)
  for _ in 0..20 {
    // Each part is one side of a slanting line, often less what's outside some other outline.
    whole = random_outline(edit rng)
    (south, north) = (rng.between(-3, 3), rng.between(-3, 3))
    var parts: List<List<Outline>> = [
      [outline("-4,-3 {south},-3 {north},3 -4,3")],
      [outline("{south},-3 4,-3 4,3 {north},3")],
    ]
    for edit part in parts {
      if rng.chance(0.4) { part.push(random_outline(edit rng)) }
    }

    covered = parts.sum(part => plain_area.common(part + [whole]))
    expect fill(parts, whole) == (F64(whole.area()) - covered < 1e-9)
  }
}

test "land that no part covers is found even if it's far too small to measure" {
  whole = outline("9999999,9999998 9999999,10000000 9999998,10000000")
  above = outline("-10000000,-10000000 10000000,9999999 10000000,10000000 -10000000,10000000")
  below = outline("-10000000,-10000000 10000000,-10000000 10000000,9999999")
  expect fill([[above], [below]], whole) and not fill([[above]], whole) and not fill([], whole)
}
