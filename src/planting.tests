import ./shapes { rectangle }

const wheat = Sowing { crop: "wheat", season: "rabi 2026", rate: 100 }

fn parcel(field: Str, west: Int, south: Int, east: Int, north: Int) -> Parcel {
  Parcel { field, outline: rectangle(west, south, east, north) }
}

fn Planting.square_cm(self, place: Parcel) -> Int { @area_in(place.field, place.outline) / 2 }

// It's on the western half of a field that's 20 by 10.
fn joined_planting() -> Planting {
  var planting = Planting(wheat, "west", none)
  (first, second) = (parcel("west", 0, 0, 10, 10), parcel("east", 10, 0, 20, 10))
  planting.follow(:join(Join { first, second, whole: "whole" }))
  planting
}

test "a planting grows with its field, unless it came late" {
  (grown, shrunk) = (parcel("west", 0, 0, 12, 10), parcel("west", 0, 0, 7, 10))
  in_time = Planting(wheat, "west", none)
  late = Planting(wheat, "west", rectangle(0, 0, 10, 10))
  expect in_time.square_cm(grown) == 120 and in_time.square_cm(shrunk) == 70
  expect late.square_cm(grown) == 100 and late.square_cm(shrunk) == 70
}

test "a join doesn't spread a planting to the other field's land" {
  planting = joined_planting()
  expect planting.fields() == ["whole"] and planting.square_cm(parcel("whole", 0, 0, 20, 10)) == 100
}

test "a cut across the old edge leaves each part its share" {
  var planting = joined_planting()
  (left, right) = (parcel("north", 0, 3, 20, 10), parcel("south", 0, 0, 20, 3))
  planting.follow(:division(Division { whole: "whole", left, right }))
  expect planting.square_cm(left) == 70 and planting.square_cm(right) == 30

  planting.follow(:join(Join { first: left, second: right, whole: "whole" }))
  expect planting == joined_planting()
}

test "a planting leaves a part that has none of it, and follows one that it fills" {
  var planting = joined_planting()
  (left, right) = (parcel("near", 0, 0, 10, 10), parcel("far", 10, 0, 20, 10))
  planting.follow(:division(Division { whole: "whole", left, right }))
  expect planting.fields() == ["near"] and planting.square_cm(parcel("near", 0, 0, 11, 10)) == 110
}

test "a planting that covers part of a field never grows onto land that it didn't have" {
  // The joined field loses its southern strip to a neighbor, and is then joined to that neighbor.
  var planting = joined_planting()
  (first, second) = (parcel("whole", 0, 3, 20, 10), parcel("strip", 0, 0, 20, 3))
  planting.follow(:join(Join { first, second, whole: "again" }))
  (left, right) = (parcel("near", 0, 0, 10, 10), parcel("far", 10, 0, 20, 10))
  planting.follow(:division(Division { whole: "again", left, right }))
  expect planting.square_cm(left) == 70 and planting.square_cm(parcel("near", 0, 0, 15, 10)) == 70
}

// It's on the western half of a field that's 20 by 10, as a northern and a southern plot.
fn planting_in_two_plots() -> Planting {
  var planting = Planting(wheat, "west", none)
  (north, south) = (parcel("north", 0, 3, 10, 10), parcel("south", 0, 0, 10, 3))
  planting.follow(:division(Division { whole: "west", left: north, right: south }))
  planting.follow(:join(Join { first: north, second: parcel("x", 10, 3, 20, 10), whole: "upper" }))
  planting.follow(:join(Join { first: south, second: parcel("y", 10, 0, 20, 3), whole: "lower" }))
  (first, second) = (parcel("upper", 0, 3, 20, 10), parcel("lower", 0, 0, 20, 3))
  planting.follow(:join(Join { first, second, whole: "whole" }))
  planting
}

test "a planting whose plots together fill a part follows its corners" {
  var planting = planting_in_two_plots()
  (left, right) = (parcel("near", 0, 0, 10, 10), parcel("far", 10, 0, 20, 10))
  planting.follow(:division(Division { whole: "whole", left, right }))
  expect planting.square_cm(parcel("near", 0, 0, 11, 10)) == 110
}

test "a planting that fills both sides of a join follows the joined field's corners" {
  // The southern part has shrunk to the crop's own land by the time that the two are joined.
  var planting = joined_planting()
  (left, right) = (parcel("north", 0, 3, 10, 10), parcel("south", 0, 0, 20, 3))
  planting.follow(:division(Division { whole: "whole", left, right }))
  planting.follow(:join(Join { first: left, second: parcel("south", 0, 0, 10, 3), whole: "again" }))
  expect planting.square_cm(parcel("again", 0, 0, 11, 10)) == 110
}

test "a planting that was stored as many plots keeps its land" {
  (south, north) = (rectangle(0, 0, 10, 3), rectangle(0, 3, 20, 10))
  plots: List<PlotV1> = [
    PlotV1 { field: "part", bounds: [south] },
    PlotV1 { field: "all", bounds: [] },
    PlotV1 { field: "part", bounds: [rectangle(0, 0, 10, 10), north] },
  ]
  planting = PlantingV1 { sowing: wheat, limit: rectangle(1, 0, 50, 10), plots }.upgraded()
  expect planting.fields() == ["part", "all"] and planting.sowing == wheat
  expect planting.square_cm(parcel("part", 0, 0, 20, 10)) == 90
  expect planting.square_cm(parcel("all", 30, 0, 60, 10)) == 200
  expect PlantingV1 {
    sowing: wheat,
    limit: none,
    is_withdrawn: true,
    plots: [],
  }.upgraded().is_withdrawn
}
