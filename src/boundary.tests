import random
import ./plain_area
import ./shapes { boundary_of, random_outline }

const square = "a@0,0 b@4,0 c@4,4 d@0,4"

test "a boundary may be walked in either direction" {
  expect boundary_of("d@0,4 c@4,4 b@4,0 a@0,0") == boundary_of(square)
}

test "a corner can't be in two places" {
  expect boundary_of("a@0,0 b@4,0 a@4,4") fails :bad_outline
}

test "a field is at most 5 km across, with at most 500 corners" {
  expect boundary_of("a@0,0 b@500000,0 c@0,500000") succeeds
  expect boundary_of(each("a@-1,0 b@500000,0 c@0,1", "a@0,-1 b@1,0 c@0,500000")) fails :too_large

  curve = List.filled_by(501, x => Corner { id: "c{x}", at: Point { x, y: x * x } })
  expect Boundary.around(curve[..500]) succeeds
  expect Boundary.around(curve) fails :too_large
}

fn clashes_with_square(text: Str, reason: Reason?) -> Bool {
  (own, other) = (boundary_of(square), boundary_of(text))
  own.clash_with(other) == reason and other.clash_with(own) == reason
}

test "fields may only touch at the corners and edges that they share" {
  expect clashes_with_square("b@4,0 e@8,0 c@4,4", none)
  expect clashes_with_square("c@4,4 e@8,4 f@8,8", none)
  expect clashes_with_square("e@5,0 f@8,0 g@5,4", none)
  expect clashes_with_square("a@0,0 b@4,0 c@4,4", :overlap)
  expect clashes_with_square("e@4,2 f@8,0 g@8,4", :unshared_corner)
  expect clashes_with_square("e@4,4 f@8,4 g@8,8", :unshared_corner)
  expect clashes_with_square("c@5,5 e@8,5 f@8,8", :unshared_corner)
}

test "a cut has a left part and a right part" {
  (left, right) = boundary_of(square).divided("a", "c")
  expect left.corner_ids == ["c", "d", "a"] and right.corner_ids == ["a", "b", "c"]
}

// Its arms point north.
const horseshoe = "a@0,0 b@6,0 c@6,6 d@4,6 e@4,2 f@2,2 g@2,6 h@0,6"

test "a cut has to stay inside its field" {
  field = boundary_of(horseshoe)
  (from, to) = each(("a", "a"), ("a", "b"), ("d", "g"), ("a", "c"), ("a", "d"), ("c", "h"))
  expect field.divided(from, to) fails :bad_cut
  expect field.divided("a", "x") fails :unknown_corner
}

test "a join drops the corners inside the shared run" {
  whole = boundary_of(horseshoe).joined(boundary_of("d@4,6 e@4,2 f@2,2 g@2,6"))
  expect whole.corner_ids == ["g", "h", "a", "b", "c", "d"] and whole.outline.area() == 2 * 36
}

test "a join never takes in land that neither field had" {
  other = each(
    "x@9,0 y@12,0 z@9,3",             // It's apart.
    "c@6,6 y@9,6 z@9,9",              // It only shares a corner.
    "h@0,6 g@2,6 d@4,6 c@6,6 x@3,9",  // It closes the gap between the arms.
    "h@0,6 g@2,6 d@4,6 x@3,9",        // It does so with just a corner.
  )
  expect boundary_of(horseshoe).joined(boundary_of(other)) fails :not_adjoining
}

test "any field can be divided, into parts that tile it and can be joined again" (seed: u32) {
  var rng = random.new(seed), cuts = 0
  outline = random_outline(edit rng)
  field = Boundary(List.filled_by(outline.points.size, at => "c{at}"), outline.points)
  for from in field.corner_ids {
    for to in field.corner_ids {
      (left, right) = field.divided(from, to) catch _ { continue }
      cuts += 1
      expect left.outline.area() + right.outline.area() == outline.area()
      expect (plain_area.common([left.outline, outline]) - F64(left.outline.area())).abs() < 1e-9
      expect left.clash_with(right) is none
      expect Set.of(left.joined(right).outline.edges()) == Set.of(outline.edges())
    }
  }

  // Every outline can be cut into triangles, and each cut was tried both ways.
  expect cuts >= 2 * (outline.points.size - 3)
}
