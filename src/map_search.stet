// Finding the fields at a corner or near a boundary, by the map's indexes.
part of field_map

// Neighbors are found on a grid of 200 m squares, so an edit costs no more in a larger village.
const cell_size = 20_000

spec fn reaches(extent: Extent, column: Int, row: Int) -> Bool {
  extent.west.floor_div(cell_size) <= column <= extent.east.floor_div(cell_size)
    and extent.south.floor_div(cell_size) <= row <= extent.north.floor_div(cell_size)
}

fn cells(extent: Extent) -> List<(Int, Int)> {
  claim every cell: (Int, Int) { result.has(cell) == reaches(extent, cell.0, cell.1) }

  var found = List<(Int, Int)>()
  for column in extent.west.floor_div(cell_size)..=extent.east.floor_div(cell_size) {
    for row in extent.south.floor_div(cell_size)..=extent.north.floor_div(cell_size) {
      invariant every cell: (Int, Int) {
        found.has(cell)
          == (reaches(extent, cell.0, cell.1)
            and (cell.0 < column or (cell.0 == column and cell.1 < row)))
      }

      found.push((column, row))
    }
  }

  found
}

fn FieldMap.fields_at(self, village: Str, corner: Str) -> List<Text> {
  claim every id: Text {
    result.has(id)
      == (@current(village, id) is some(field)
        and any own in field.boundary.corner_ids { own == corner })
  }

  @fields.all_with_key(it => it.corner, (village, corner)).keys().map(((_, id)) => id)
}

pub fn FieldMap.position_of(self, village: Str, corner: Id) -> Point? {
  @field(village, try @fields_at(village, corner).first()).boundary.position_of(corner)
}

// One corner follows the other in some field that's on the map.
spec fn FieldMap.is_edge(self, village: Str, first: Id, second: Id) -> Bool {
  any id: Text {
    @current(village, id) is some(field) and any at, corner in field.boundary.corner_ids {
      (corner == first and next_in(field.boundary.corner_ids, at) == second)
        or (corner == second and next_in(field.boundary.corner_ids, at) == first)
    }
  }
}

fn FieldMap.has_edge(self, village: Str, first: Id, second: Id) -> Bool {
  claim if result { @is_edge(village, first, second) }

  @fields_at(village, first).any(id => {
    @fields.read((village, id), field => field.boundary.has_edge(first, second)) == true
  })
}

// The ids of all fields that could clash with a boundary, and of some that are only near it.
fn FieldMap.fields_near(self, village: Str, boundary: Boundary) -> Set<Text> {
  claim every id: Text {
    if @current(village, id) is some(field) and boundary.is_near(field.boundary) { result.has(id) }
  }

  claim every id in result { @current(village, id) is not none }

  var ids = Set<Text>()
  for done, corner in boundary.corner_ids {
    invariant every id in ids { @current(village, id) is not none }
    invariant every id: Text {
      if @current(village, id) is some(field)
          and any at in 0..done { field.boundary.corner_ids.has(boundary.corner_ids[at]) } {
        ids.has(id)
      }
    }

    ids.extend(@fields_at(village, corner))
  }

  ids.add_all(@fields_meeting(village, boundary.outline.extent()))
  ids
}

fn FieldMap.fields_meeting(self, village: Str, extent: Extent) -> Set<Text> {
  require extent.west <= extent.east and extent.south <= extent.north
  claim every id: Text {
    result.has(id)
      == (@current(village, id) is some(field) and field.boundary.outline.extent().meets(extent))
  }

  var ids = Set<Text>(), in_cells = Set<(Text, Text)>()
  places = cells(extent)
  for done, (column, row) in places {
    invariant every key in in_cells { key.0 == village and @current(village, key.1) is not none }
    invariant every id: Text {
      if @current(village, id) is some(field) and any at in 0..done {
        reaches(field.boundary.outline.extent(), places[at].0, places[at].1)
      } {
        in_cells.has((village, id))
      }
    }

    in_cells.extend(@fields.all_with_key(it => it.cell, (village, column, row)).keys())
  }

  // Two extents that meet both reach the cell at the southwest corner of what they have in common.
  prove every id: Text {
    if @current(village, id) is some(field) and field.boundary.outline.extent().meets(extent) {
      in_cells.has((village, id))
    }
  } by {
    if @current(village, id) is some(field) and field.boundary.outline.extent().meets(extent) {
      spec own = field.boundary.outline.extent()
      spec cell = (
        max(own.west, extent.west).floor_div(cell_size),
        max(own.south, extent.south).floor_div(cell_size),
      )
      prove reaches(own, cell.0, cell.1) and reaches(extent, cell.0, cell.1)
    }
  }

  for key in in_cells {
    invariant every id: Text {
      ids.has(id)
        == (in_cells.has((village, id))
          and not _rest.has((village, id))
          and @current(village, id) is some(field)
          and field.boundary.outline.extent().meets(extent))
    }

    if @fields.read(key, field => field.boundary.outline.extent().meets(extent)) == true {
      ids.add(key.1)
    }
  }

  ids
}
