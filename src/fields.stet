// The routes that show fields: a village's map for its advisers, and a farmer's own fields.
import error
import json { Json }
import server/http { Request, SignedIn }
import server/verbs { Verbs }
import ./access
import ./boundary { Corner }
import ./field_map { Field }
import ./measures { SquareMeters, square_meters }
import ./names { Id }
import ./paging { Paging }
import ./state { database }

pub fn add_routes(edit router: http.Router<Text>) {
  router.read("GET /villages/:village/fields", list_changes)
  router.read("GET /villages/:village/fields/:id", show)
  router.read("GET /villages/:village/my-fields", list_own)
}

data FieldView is Json {
  id: Text,
  name: Text,
  farmer: Text?,
  corners: List<Corner>,
  area_m2: SquareMeters,
  replaced_by: List<Text>?,
}

fn field_view(id: Str, field: Field) -> FieldView {
  FieldView {
    id,
    name: field.name,
    farmer: field.farmer,
    corners: field.boundary.corners(),
    area_m2: square_meters(field.boundary.outline.area()),
    replaced_by: field.replacement?.new_fields(),
  }
}

data Since is http.Query { since: Size = 0 }

data MapPage is Json {
  revision: Int,
  fields: List<FieldView>,
  replaced: List<FieldView>,
  next: Text?,
}

// The fields come in the order of their last change. One that changes during a download comes
// again, so a device that reaches the last page has the whole map as it was at that moment.
fn list_changes(
  caller: SignedIn<Text>,
  request: Request,
  village: Id,
  query: Since,
  paging: Paging,
) -> MapPage {
  database.read(request, state => {
    access.permit(state, caller.id, village, :see_village)
    rows = state.map.fields.all_by(it => it.revision).under(village).after((village, query.since))
    page = rows.page(paging.from, paging.limit, ((_, id), field) => field_view(id, field))
    MapPage {
      revision: state.map.revision(village),
      fields: page.items.filter(view => view.replaced_by is none),
      replaced: page.items.filter(view => view.replaced_by is not none),
      next: page.next,
    }
  })
}

fn show(caller: SignedIn<Text>, request: Request, village: Id, id: Id) -> FieldView {
  database.read(request, state => {
    access.permit(state, caller.id, village, :see_village)
    field_view(id, error.found(state.map.fields.get((village, id))))
  })
}

data OwnFields is Json { fields: List<FieldView>, next: Text? }

fn list_own(caller: SignedIn<Text>, request: Request, village: Id, paging: Paging) -> OwnFields {
  database.read(request, state => {
    access.permit(state, caller.id, village, :see_own_fields)
    rows = state.map.fields.all_with_key(it => it.farmer, (village, caller.id))
    page = rows.page(paging.from, paging.limit, ((_, id), field) => field_view(id, field))
    OwnFields { fields: page.items, next: page.next }
  })
}
