import ./shapes { boundary_of }

const square = "a@0,0 b@4,0 c@4,4 d@0,4"

test "a boundary may be walked in either direction" {
  expect boundary_of("d@0,4 c@4,4 b@4,0 a@0,0") == boundary_of(square)
}

test "a corner can't be in two places" {
  expect boundary_of("a@0,0 b@4,0 a@4,4") fails :bad_outline
}

test "a field is at most 5 km across, with at most 500 corners" {
  expect boundary_of("a@0,0 b@500000,0 c@0,500000") succeeds
  expect boundary_of(each("a@-1,0 b@500000,0 c@0,1", "a@0,-1 b@1,0 c@0,500000")) fails :too_large

  curve = List.filled_by(501, x => Corner { id: "c{x}", at: Point { x, y: x * x } })
  expect Boundary.around(curve[..500]) succeeds
  expect Boundary.around(curve) fails :too_large
}

fn clashes_with_square(text: Str, reason: Reason?) -> Bool {
  (own, other) = (boundary_of(square), boundary_of(text))
  own.clash_with(other) == reason and other.clash_with(own) == reason
}

test "fields may only touch at the corners and edges that they share" {
  expect clashes_with_square("b@4,0 e@8,0 c@4,4", none)
  expect clashes_with_square("c@4,4 e@8,4 f@8,8", none)
  expect clashes_with_square("e@5,0 f@8,0 g@5,4", none)
  expect clashes_with_square("a@0,0 b@4,0 c@4,4", :overlap)
  expect clashes_with_square("e@4,2 f@8,0 g@8,4", :unshared_corner)
  expect clashes_with_square("e@4,4 f@8,4 g@8,8", :unshared_corner)
  expect clashes_with_square("c@5,5 e@8,5 f@8,8", :unshared_corner)
}
