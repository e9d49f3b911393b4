// The maps of all villages. Only this module changes them: by `apply`, `close` and `reopen` for a
// request, and by `upgrade` at startup.
part map_actions, map_closing, map_lines, map_plantings, map_revisions, map_search, map_upgrade

import system
import server/store
import ./action { Action }
import ./boundary { Boundary, Corner }
import ./closed_seasons { ClosedSeasons }
import ./conflict { Conflict, Reason }
import ./geometry { Extent, Outline, Point }
import ./lineage { Parcel, Replacement }
import ./names { Id, Name, SeasonKey, name_key }
import ./planting { Planting, Sowing }
import ./ring_shape { is_same_shape, next_in }
import ./season_lines { Cover, Line, LineKey, Share, before_all_lines }

pub data Field {
  name: Name,
  farmer: Id?,
  boundary: Boundary,
  // The village's revision when this row was last saved. A replaced field is never saved again, so
  // a late planting follows replacements in this order. Syncing goes by `FieldMap.changed`.
  saved_in: Int = 0,
  // A replaced field is off the map. It's kept, as it last was, for plantings that arrive late.
  replacement: Replacement? = none,
}

pub Field is store.Row { saved_in as "revision" }

// Every key begins with the village. A replaced field has none.
pub data FieldIndexes {
  farmer: store.Index<(Text, Text)>,
  corner: store.Index<(Text, Text)>,
  cell: store.Index<(Text, Int, Int)>,
}

pub FieldIndexes is store.Indexes<(Text, Text), Field> {
  fn add_keys(edit self, key: (Text, Text), field: Field) {
    spec is_current = field.replacement is none
    claim every other: (Text, Text) {
      @farmer.has(other)
        == ((old @farmer).has(other)
          or (is_current and other.0 == key.0 and field.farmer is some(id) and id == other.1))
    }

    claim every other: (Text, Text) {
      @corner.has(other)
        == ((old @corner).has(other)
          or (is_current
            and other.0 == key.0
            and any id in field.boundary.corner_ids { id == other.1 }))
    }

    claim every other: (Text, Int, Int) {
      @cell.has(other)
        == ((old @cell).has(other)
          or (is_current
            and other.0 == key.0
            and reaches(field.boundary.outline.extent(), other.1, other.2)))
    }

    village = key.0
    if field.replacement is not none { return }
    if field.farmer is some(farmer) { @farmer.add((village, farmer)) }
    for id in field.boundary.corner_ids { @corner.add((village, id)) }
    spec keyed = copy self
    places = cells(field.boundary.outline.extent())
    for done, (column, row) in places {
      invariant every other: (Text, Int, Int) {
        @cell.has(other)
          == (keyed.cell.has(other)
            or (other.0 == village and places[..done].has((other.1, other.2))))
      }

      @cell.add((village, column, row))
    }
  }
}

pub type FieldMap {
  // By village and id.
  pub readonly fields: store.Table<(Text, Text), Field, store.InMemory, FieldIndexes> =
    store.Table(),
  pub readonly plantings: store.Table<(Text, Text), Planting, store.InMemory, PlantingIndexes> =
    store.Table(),
  // For syncing, the village's revision when each field, or its crops, last changed. It's apart
  // from the field, so that closing a season doesn't save thousands of boundaries again.
  pub readonly changed: store.Table<(Text, Text), Int, store.InMemory, RevisionIndexes> =
    store.Table(),
  pub readonly closed: ClosedSeasons = ClosedSeasons(),
  revisions: store.Table<Text, Int> = store.Table(),
}

pub FieldMap is store.Tables

pub fn FieldMap.new() -> FieldMap { FieldMap {} }

// For an id that came from an index or another row.
pub fn FieldMap.field(self, village: Str, id: Str) -> Field {
  @fields.get((village, id)) else panic("fields are never removed")
}

fn FieldMap.planting(self, village: Str, id: Str) -> Planting {
  @plantings.get((village, id)) else panic("plantings are never removed")
}

// A field that's on the map, and not one that has been replaced.
pub spec fn FieldMap.current(self, village: Str, id: Str) -> Field? {
  field = try @fields.row((village, id))
  if field.replacement is none { field } else { none }
}

// No two fields of a village overlap, or disagree about a corner.
pub spec fn FieldMap.is_valid(self) -> Bool {
  every village: Text, one: Text, other: Text {
    if one != other {
      can_both_stand(@fields.row((village, one)), @fields.row((village, other)))
    }
  }
}

// Each pair is compared one way round. That the other way gives the same answer is only tested.
spec fn can_both_stand(one: Field?, other: Field?) -> Bool {
  clash_between(one, other) is none or clash_between(other, one) is none
}

spec fn clash_between(one: Field?, other: Field?) -> Reason? {
  (first, second) = (try one, try other)
  if first.replacement is not none or second.replacement is not none { return none }

  // A comparison that panicked would have stopped its change from being saved.
  if not (first.boundary.clash_with(second.boundary) returns _) { return none }
  first.boundary.clash_with(second.boundary)
}

// The fields that one action adds or alters, by id.
type Changes = Map<Text, Field>

spec fn FieldMap.field_after(self, village: Str, changes: Changes, id: Str) -> Field? {
  changes.get(id) else @fields.row((village, id))
}

// Whether each changed field can stand beside every other in its village, however far away.
spec fn FieldMap.has_room_for(self, village: Str, changes: Changes) -> Bool {
  every id: Text, other: Text {
    if id != other {
      can_both_stand(changes.get(id), @field_after(village, changes, other))
    }
  }
}

// What would be wrong with the map after these changes, if anything.
fn FieldMap.clash(self, village: Str, changes: Changes) -> Conflict? {
  claim if result is none { @has_room_for(village, changes) }
  claim if result is some(found) {
    found.about is [id, other]
      and id != other
      and clash_between(changes.get(id), @field_after(village, changes, other)) == found.reason
  }

  // This map's indexes only know where the changed fields used to be, so those get a map of their
  // own.
  var checked = FieldMap()
  changed = Set.of(changes.keys())
  for id, field in changes {
    invariant every done: Text {
      checked.fields.row((village, done)) == if _rest.has(done) { none } else { changes.get(done) }
    }

    invariant every done: Text, other: Text {
      if done != other and not _rest.has(done) and not _rest.has(other) {
        can_both_stand(changes.get(done), @field_after(village, changes, other))
      }
    }

    found = @obstacle(village, field, except: changed)
      else checked.obstacle(village, field, except: Set())
    if found is some((other, reason)) { return Conflict { reason, about: [id, other] } }

    // allow(lost-edit): this map is only for the search.
    checked.fields.put((village, id), field)
  }

  none
}

// A field that this one clashes with, and why.
fn FieldMap.obstacle(self, village: Str, field: Field, except: Set<Text>) -> (Text, Reason)? {
  claim match result {
    some((id, reason)) =>
      not except.has(id) and clash_between(field, @fields.row((village, id))) == reason
    none => every id: Text {
      except.has(id) or clash_between(field, @fields.row((village, id))) is none
    }
  }

  if field.replacement is not none { return none }
  for id in @fields_near(village, field.boundary) {
    if except.has(id) { continue }
    if field.boundary.clash_with(@field(village, id).boundary) is some(reason) {
      return (id, reason)
    }
  }

  none
}

// Whether a saved field fits with all of its neighbors.
pub fn FieldMap.fits(self, village: Str, id: Str) -> Bool {
  claim result == every other: Text {
    other == id or clash_between(@fields.row((village, id)), @fields.row((village, other))) is none
  }

  @obstacle(village, @field(village, id), except: Set.of([id])) is none
}

// Whether the fields are those of `before`, with these changes and no others.
spec fn FieldMap.follows(self, before: FieldMap, village: Str, changes: Changes) -> Bool {
  every key: (Text, Text) {
    if key.0 == village and changes.get(key.1) is some(field) {
      @fields.row(key) == Field { ..field, saved_in: @revision(village) }
    } else {
      @fields.row(key) == before.fields.row(key)
    }
  }
}

pub spec fn FieldMap.keeps_fields_outside(self, before: FieldMap, village: Str) -> Bool {
  every key: (Text, Text) {
    key.0 == village or @fields.row(key) == before.fields.row(key)
  }
}

// Saves all of the changes, or fails and saves none. `unseen` is something that the edit's author
// didn't know of, and is the reason for failing only if there's no clash.
fn FieldMap.save(edit self, village: Str, changes: Changes, unseen: Conflict? = none) {
  claim if (old self).is_valid() { @is_valid() }
  claim @keeps_fields_outside(old self, village)
  claim succeeds == ((old self).clash(village, changes) is none and unseen is none)

  if (@clash(village, changes) else unseen) is some(found) { fail found }
  @write(village, changes)
}

fn FieldMap.write(edit self, village: Str, changes: Changes) {
  claim @follows(old self, village, changes)
  claim @revision(village) == (old self).revision(village) + 1

  @mark_changed(village, changes.keys())
  revision = @revision(village)
  for id, field in changes {
    invariant every key: (Text, Text) {
      if key.0 == village and not _rest.has(key.1) and changes.get(key.1) is some(done) {
        @fields.row(key) == Field { ..done, saved_in: revision }
      } else {
        @fields.row(key) == (old @fields).row(key)
      }
    }

    @fields.put((village, id), Field { ..field, saved_in: revision })
  }
}
