// The maps of all villages. Only this module changes them, and only through `FieldMap.apply`.
part map_actions, map_plantings, map_search

import server/store
import ./action { Action }
import ./boundary { Boundary, Corner }
import ./conflict { Conflict, Reason }
import ./geometry { Extent, Outline, Point }
import ./lineage { Parcel, Replacement }
import ./names { Id, Name }
import ./overlay
import ./planting { Planting, Sowing }

pub data Field {
  name: Name,
  farmer: Id?,
  boundary: Boundary,
  revision: Int = 0,  // The village's revision when this field last changed.
  // A replaced field is off the map. It's kept, as it last was, for plantings that arrive late.
  replacement: Replacement? = none,
}

// Every key begins with the village. A replaced field is only found by its revision.
pub data FieldIndexes {
  revision: store.Index<(Text, Int)>,
  farmer: store.Index<(Text, Text)>,
  corner: store.Index<(Text, Text)>,
  cell: store.Index<(Text, Int, Int)>,
}

pub FieldIndexes is store.Indexes<(Text, Text), Field> {
  fn add_keys(edit self, key: (Text, Text), field: Field) {
    spec is_current = field.replacement is none
    claim every other: (Text, Text) {
      @corner.has(other)
        == ((old @corner).has(other)
          or (is_current
            and other.0 == key.0
            and any id in field.boundary.corner_ids { id == other.1 }))
    }

    claim every other: (Text, Int, Int) {
      @cell.has(other)
        == ((old @cell).has(other)
          or (is_current
            and other.0 == key.0
            and reaches(field.boundary.outline.extent(), other.1, other.2)))
    }

    village = key.0
    @revision.add((village, field.revision))
    if field.replacement is not none { return }
    if field.farmer is some(farmer) { @farmer.add((village, farmer)) }
    for id in field.boundary.corner_ids { @corner.add((village, id)) }
    spec keyed = copy self
    places = cells(field.boundary.outline.extent())
    for done, (column, row) in places {
      invariant every other: (Text, Int, Int) {
        @cell.has(other)
          == (keyed.cell.has(other)
            or (other.0 == village and places[..done].has((other.1, other.2))))
      }

      @cell.add((village, column, row))
    }
  }
}

pub type FieldMap {
  // By village and id.
  pub readonly fields: store.Table<(Text, Text), Field, store.InMemory, FieldIndexes> =
    store.Table(),
  pub readonly plantings: store.Table<(Text, Text), Planting, store.InMemory, PlantingIndexes> =
    store.Table(),
  revisions: store.Table<Text, Int> = store.Table(),
}

pub FieldMap is store.Tables

pub fn FieldMap.new() -> FieldMap { FieldMap {} }

// How many times a village's fields have changed.
pub fn FieldMap.revision(self, village: Str) -> Int { @revisions.get(village) else 0 }

// For an id that came from an index or another row.
fn FieldMap.field(self, village: Str, id: Str) -> Field {
  @fields.get((village, id)) else panic("fields are never removed")
}

// A field that's on the map, and not one that has been replaced.
pub spec fn FieldMap.current(self, village: Str, id: Str) -> Field? {
  field = try @fields.row((village, id))
  if field.replacement is none { field } else { none }
}

// The fields that one action adds or alters, by id.
type Changes = Map<Text, Field>

// What would be wrong with the map after these changes, if anything.
fn FieldMap.clash(self, village: Str, changes: Changes) -> Conflict? {
  var checked = Map<Text, Extent>()
  for id, field in changes {
    if field.replacement is not none { continue }

    // The indexes only know where the changed fields used to be.
    extent = field.boundary.outline.extent()
    neighbors = @fields_near(village, field.boundary).keys().filter(other => not changes.has(other))
      + checked.filter_map((other, place) => if place.meets(extent) { some(other) } else { none })
    for other in neighbors {
      boundary = changes.get(other)?.boundary else @field(village, other).boundary
      if field.boundary.clash_with(boundary) is some(reason) {
        return Conflict { reason, about: [id, other] }
      }
    }

    checked[id] = extent
  }

  none
}

// Whether a saved field fits with all of its neighbors.
pub fn FieldMap.fits(self, village: Str, id: Str) -> Bool {
  var alone = Changes()
  alone[id] = @field(village, id)
  @clash(village, alone) is none
}

// Saves all of the changes, or fails and saves none.
fn FieldMap.save(edit self, village: Str, changes: Changes) {
  if @clash(village, changes) is some(found) { fail found }
  @write(village, changes)
}

fn FieldMap.write(edit self, village: Str, changes: Changes) {
  revision = @revision(village) + 1
  @revisions.put(village, revision)
  for id, field in changes { @fields.put((village, id), Field { ..field, revision }) }
}
