// The routes that show fields and their crops: a village's map for its advisers, and each farmer's
// own fields.
import error
import json { Json }
import server/http { Request, SignedIn }
import server/verbs { Verbs }
import ./access
import ./boundary { Corner }
import ./field_map { Field, FieldMap }
import ./measures { Kilograms, SquareMeters, square_meters }
import ./names { Id }
import ./paging { Paging }
import ./season_lines { Cover }
import ./state { database }

pub fn add_routes(edit router: http.Router<Text>) {
  router.read("GET /villages/:village/fields", list_changes)
  router.read("GET /villages/:village/fields/:id", show)
  router.read("GET /villages/:village/my-fields", list_own)
  router.read("GET /villages/:village/plantings/:id", show_planting)
}

pub data CoverView is Json {
  planting: Text,
  field: Text,
  crop: Text,
  season: Text,
  area_m2: SquareMeters,
  seed_kg_per_hectare: Kilograms,
  seed_kg: Kilograms,
}

pub fn cover_view(cover: Cover) -> CoverView {
  CoverView {
    planting: cover.planting,
    field: cover.field,
    crop: cover.sowing.crop,
    season: cover.sowing.season,
    area_m2: cover.area_m2(),
    seed_kg_per_hectare: cover.sowing.rate,
    seed_kg: cover.seed_kg(),
  }
}

data FieldView is Json {
  id: Text,
  name: Text,
  farmer: Text?,
  corners: List<Corner>,
  area_m2: SquareMeters,
  crops: List<CoverView>,
  replaced_by: List<Text>?,
}

fn field_view(map: FieldMap, key: (Text, Text), field: Field) -> FieldView {
  FieldView {
    id: key.1,
    name: field.name,
    farmer: field.farmer,
    corners: field.boundary.corners(),
    area_m2: square_meters(field.boundary.outline.area()),
    crops: map.covers_of_field(key.0, key.1).map(cover => cover_view(cover)),
    replaced_by: field.replacement?.new_fields(),
  }
}

data Since is http.Query { since: Size = 0 }

data MapPage is Json {
  revision: Int,
  fields: List<FieldView>,
  replaced: List<FieldView>,
  next: Text?,
}

// The fields come in the order of their last change. One that changes during a download comes
// again, so a device that reaches the last page has the whole map as it was at that moment.
fn list_changes(
  caller: SignedIn<Text>,
  request: Request,
  village: Id,
  query: Since,
  paging: Paging,
) -> MapPage {
  // A device is never brought "up to date" with an older map than it has.
  claim if succeeds { result.revision >= query.since }

  database.read(request, state => {
    access.permit(state, caller.id, village, :see_village)
    revision = state.map.revision(village)
    if query.since > revision {
      fail error.conflict(
        "The map is older than `since`. Download it afresh, and send your edits again.",
        code: "since_ahead",
      )
    }

    rows = state.map.changed.all_by(it => it.revision).under(village).after((village, query.since))
    page = rows.page(paging.from, paging.limit, (key, _) => {
      field_view(state.map, key, state.map.field(key.0, key.1))
    })

    MapPage {
      revision,
      fields: page.items.filter(view => view.replaced_by is none),
      replaced: page.items.filter(view => view.replaced_by is not none),
      next: page.next,
    }
  })
}

fn show(caller: SignedIn<Text>, request: Request, village: Id, id: Id) -> FieldView {
  database.read(request, state => {
    access.permit(state, caller.id, village, :see_village)
    field_view(state.map, (village, id), error.found(state.map.fields.get((village, id))))
  })
}

data OwnFields is Json { fields: List<FieldView>, next: Text? }

fn list_own(caller: SignedIn<Text>, request: Request, village: Id, paging: Paging) -> OwnFields {
  database.read(request, state => {
    access.permit(state, caller.id, village, :see_own_fields)
    own_fields(state.map, village, caller.id, paging)
  })
}

fn own_fields(map: FieldMap, village: Str, farmer: Str, paging: Paging) -> OwnFields {
  claim if succeeds {
    every view in result.fields {
      map.current(village, view.id)?.farmer is some(owner) and owner == farmer
    }
  }

  rows = map.fields.all_with_key(it => it.farmer, (village, farmer))
  page = rows.page(paging.from, paging.limit, (key, field) => (key, field))
  OwnFields {
    fields: page.items.map(((key, field)) => field_view(map, key, field)),
    next: page.next,
  }
}

data PlantingView is Json {
  id: Text,
  is_late: Bool,
  is_withdrawn: Bool,
  is_closed: Bool,
  crops: List<CoverView>,
}

fn show_planting(caller: SignedIn<Text>, request: Request, village: Id, id: Id) -> PlantingView {
  database.read(request, state => {
    access.permit(state, caller.id, village, :see_village)
    record = error.found(state.map.plantings.get((village, id)))
    crops = state.map.covers_of_planting(village, id, record).map(cover => cover_view(cover))
    PlantingView {
      id,
      is_late: record.limit is not none,
      is_withdrawn: record.is_withdrawn,
      is_closed: state.map.is_closed(village, record),
      crops,
    }
  })
}
