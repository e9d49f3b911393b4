import random
import sim
import tasks
import ./geometry { Point }
import ./plain_area
import ./shapes { outline, random_outline, rectangle }

fn common_area(outlines: [Outline]) -> Int { common_land(outlines).area() }

fn contains(outer: Outline, inner: Outline) -> Bool { Patch.of(outer).covers(Patch.of(inner)) }

// A part is the land that its outlines have in common.
fn fill(parts: [List<Outline>], whole: Outline) -> Bool {
  var land = Patch.empty()
  for part in parts { land = land.plus(common_land(part)) }
  land.covers(Patch.of(whole))
}

test "neighbors that share an edge, part of one or a corner share no land" {
  neighbor = each(rectangle(4, 0, 8, 4), rectangle(4, 1, 8, 3), rectangle(4, 4, 8, 8))
  expect not share_land([rectangle(0, 0, 4, 4), neighbor])
}

test "outlines can overlap though no edges cross" {
  inner = each(rectangle(0, 0, 4, 4), rectangle(1, 1, 2, 2), outline("0,0 4,0 4,4"))
  outer = rectangle(0, 0, 4, 4)
  expect share_land([outer, inner]) and share_land([inner, outer]) and contains(outer, inner)
  expect common_area([outer, inner]) == inner.area()
}

test "an overlap is found even if it's far too small to measure" {
  below = outline("-10000000,-10000000 10000000,-10000000 10000000,9999999")
  above = outline("9999999,9999998 9999999,10000000 9999998,10000000")
  expect share_land([below, above]) and common_area([below, above]) == 0
}

// Stretches a small outline over the whole grid, where products are at their largest.
fn enlarged(small: Outline) -> Outline {
  Outline.of(small.points.map(at => Point { x: at.x * 3_333_333, y: at.y * 4_999_999 }))
    else panic("stretching keeps an outline")
}

test "the overlay agrees with clipping triangles" (seed: u32) {
  var rng = random.new(seed)
  for _ in 0..20 {
    outlines = List.filled_by(rng.between(1, 3), _ => random_outline(edit rng))
    expected = plain_area.common(outlines)
    expect (F64(common_area(outlines)) - expected).abs() <= 0.5001
    expect share_land(outlines) == (expected > 1e-9)
    expect share_land(outlines.map(small => enlarged(small))) == (expected > 1e-9)

    large_area = common_area(outlines.map(small => enlarged(small)))
    expect (F64(large_area) / (3_333_333.0 * 4_999_999.0) - expected).abs() < 1e-9
    if outlines is [outer, inner] {
      expect contains(outer, inner) == (F64(inner.area()) - expected < 1e-9)
    }
  }
}

test "two parts fill an outline just when they leave none of its area over" (seed: u32) {
  var rng = random.new(seed)
  for _ in 0..20 {
    // Each part is one side of a slanting line, often less what's outside some other outline.
    whole = random_outline(edit rng)
    (south, north) = (rng.between(-3, 3), rng.between(-3, 3))
    var parts: List<List<Outline>> = [
      [outline("-4,-3 {south},-3 {north},3 -4,3")],
      [outline("{south},-3 4,-3 4,3 {north},3")],
    ]
    for edit part in parts {
      if rng.chance(0.4) { part.push(random_outline(edit rng)) }
    }

    covered = parts.sum(part => plain_area.common(part + [whole]))
    expect fill(parts, whole) == (F64(whole.area()) - covered < 1e-9)
  }
}

test "land that no part covers is found even if it's far too small to measure" {
  whole = outline("9999999,9999998 9999999,10000000 9999998,10000000")
  above = outline("-10000000,-10000000 10000000,9999999 10000000,10000000 -10000000,10000000")
  below = outline("-10000000,-10000000 10000000,-10000000 10000000,9999999")
  expect fill([[above], [below]], whole) and not fill([[above]], whole) and not fill([], whole)
}

// Whether the patch has the area that clipping triangles gives, and is empty just when that's 0.
fn has_area(patch: Patch, expected: F64, scale: F64) -> Bool {
  (F64(patch.area()) / scale - expected).abs() <= 0.5 / scale + 1e-9
    and patch.is_empty() == (expected < 1e-9)
}

test "patches that are cut and added up agree with clipping triangles" (seed: u32) {
  var rng = random.new(seed)
  is_large = each(false, true)
  scale = if is_large { 3_333_333.0 * 4_999_999.0 } else { 1.0 }
  for _ in 0..20 {
    small = List.filled_by(5, _ => random_outline(edit rng))
    sized = small.map(one => if is_large { enlarged(one) } else { copy one })
    (first, second, third) = (common_land(sized[..2]), common_land(sized[2..4]), Patch.of(sized[4]))
    both = plain_area.common(small[..4])
    either = plain_area.common(small[..2]) + plain_area.common(small[2..4]) - both
    expect has_area(first.within(second), both, scale)
    expect has_area(first.plus(second), either, scale)
    expect first.covers(second) == (either - plain_area.common(small[..2]) < 1e-9)

    // A sum may have holes and pinched corners, and has to work as either operand.
    inside = plain_area.common(small[..2] + small[4..])
      + plain_area.common(small[2..])
      - plain_area.common(small)
    expect has_area(first.plus(second).within(third), inside, scale)
    expect has_area(third.within(first.plus(second)), inside, scale)
    expect has_area(third.plus(first.plus(second)), either + F64(small[4].area()) - inside, scale)
    expect third.covers(first.plus(second)) == (either - inside < 1e-9)
  }
}

test "a patch with a hole doesn't cover the land around that hole" {
  whole = Patch.of(rectangle(0, 0, 9, 9))
  frame = Patch.of(outline("0,0 9,0 9,9 6,9 6,3 3,3 3,9 0,9")).plus(Patch.of(rectangle(0, 6, 9, 9)))
  expect frame.area() == 2 * 72 and whole.covers(frame) and not frame.covers(whole)
}

test "a cut leaves no trace once its parts are added up" {
  patch = Patch.of(rectangle(0, 0, 9, 9))
  (west, east) = (outline("-1,-1 2,-1 7,10 -1,10"), outline("2,-1 10,-1 10,10 7,10"))
  again = patch.within(Patch.of(west)).plus(patch.within(Patch.of(east)))
  expect Set.of(again.border) == Set.of(patch.border)
}

test "a patch that has lost a side fails, and gives no area" {
  var open = Patch.of(rectangle(0, 0, 10_000, 10_000))
  open.border.retain(line => line.edge.from.x == 0 or line.edge.to.x == 0)
  middle = Patch.of(rectangle(2_000, 2_000, 8_000, 8_000))
  expect open.border.size == 3
  sim.allow_panics(1)
  expect tasks.isolated(() => open.within(middle).area()) fails tasks.StopReport {
    reason: :panic,
    ..,
  }
}

test "no operation answers once an edge passes through a gap in a border" (seed: u32) {
  var rng = random.new(seed)
  var open = Patch.of(enlarged(random_outline(edit rng)))
  Edge { from, to } = open.border.remove(rng.below(open.border.size)).edge

  // A small triangle, whose first edge runs out through the middle of the gap.
  (x, y) = ((from.x + to.x) / 2, (from.y + to.y) / 2)
  (east, north) = ((to.x - from.x).sign(), (to.y - from.y).sign())
  probe = Patch.of(outline("{x - north},{y + east} {x + north},{y - east} {x + east},{y + north}"))

  (one, other) = if each(false, true) { (copy open, copy probe) } else { (copy probe, copy open) }
  sim.allow_panics(3)
  expect tasks.isolated(() => one.within(other)) fails tasks.StopReport { reason: :panic, .. }
  expect tasks.isolated(() => one.plus(other)) fails tasks.StopReport { reason: :panic, .. }
  expect tasks.isolated(() => open.covers(probe)) fails tasks.StopReport { reason: :panic, .. }
}
