import ./actions { draw, two_fields }

fn FieldMap.run(edit self, steps: [Action]) {
  for step in steps { @apply("khed", step) }
}

fn sample_map() -> FieldMap {
  var map = FieldMap()
  map.run(two_fields())
  map
}

fn FieldMap.square_meters(self, id: Str) -> Int {
  @field("khed", id).boundary.outline.area() / 20_000
}

// Tries an action on a copy of the map, and describes its conflict.
fn FieldMap.refusal(self, step: Action) -> Text {
  var trial = copy self
  trial.apply("khed", step) catch found { return "{found.reason.name} {found.about.join(" ")}" }
  "none"
}

test "a field is drawn on its neighbor's corners" {
  map = sample_map()
  expect map.square_meters("west") == 10_000 and map.square_meters("east") == 10_000
  expect map.fields_at("khed", "b") == ["east", "west"] and map.revision("khed") == 2
}

test "a drawing that doesn't fit is refused" {
  map = sample_map()
  expect map.refusal(draw("new", "x@5,5 y@9,5 z@9,9")) == "overlap new west"
  expect map.refusal(draw("new", "x@-90000,-9 y@90000,-9 z@0,90000")).starts_with("overlap new")
  expect map.refusal(draw("new", "x@50,0 y@0,-50 z@90,-50")) == "unshared_corner new west"
  expect map.refusal(draw("new", "a b x")) == "unknown_corner x"
  expect map.refusal(draw("new", "a b@9000,0 x@0,-50")) == "corner_moved b"
  expect map.refusal(draw("new", "a b e")) == "bad_outline new"
  expect map.refusal(draw("west", "a b x@0,-50")) == "id_taken west"
}

test "each village has its own ground and its own ids" {
  var map = sample_map()
  expect map.apply("wai", draw("west", "a@5,5 b@9,5 c@9,9")) succeeds
  expect map.revision("wai") == 1 and map.square_meters("west") == 10_000
}
