// Actions as a device sends them. They don't use the server's own types, so that the scripts notice
// a change to the API.
import json { Json }

pub type Kilograms = Decimal(3)
pub type SquareMeters = Decimal(5)

pub data Point is Json { x: Int, y: Int }
pub data Corner is Json { id: Text, at: Point }
data NewField is Json { id: Text, name: Text, farmer: Text? }
pub data Sowing is Json { crop: Text, season: Text, seed_kg_per_hectare: Kilograms }

pub fn Point.id(self) -> Text { "c{@x}_{@y}" }

fn new_field(id: Str, farmer: Str? = none) -> NewField { NewField { id, name: id, farmer } }

pub fn draw(field: Str, corners: [Corner], farmer: Str? = none) -> Text {
  json.object()
    .put("type", "draw_field")
    .put("field", new_field(field, farmer))
    .put("corners", copy corners)
    .finish()
}

pub fn divide(field: Str, from: Str, to: Str, left: Str, right: Str) -> Text {
  json.object()
    .put("type", "divide_field")
    .put("field", field)
    .put("from", from)
    .put("to", to)
    .put("left", new_field(left))
    .put("right", new_field(right))
    .finish()
}

pub fn join(first: Str, second: Str, whole: Str) -> Text {
  fields: List<Text> = [first, second]
  json.object()
    .put("type", "join_fields")
    .put("fields", fields)
    .put("into", new_field(whole))
    .finish()
}

pub fn plant(id: Str, field: Str, seen: [Point], crop: Str, season: Str) -> Text {
  json.object()
    .put("type", "record_planting")
    .put("id", id)
    .put("field", field)
    .put("seen", copy seen)
    .put("crop", crop)
    .put("season", season)
    .put("seed_kg_per_hectare", 100)
    .finish()
}

pub fn amend(planting: Str, from: Sowing, to: Sowing) -> Text {
  json.object()
    .put("type", "amend_planting")
    .put("planting", planting)
    .put("from", from)
    .put("to", to)
    .finish()
}
