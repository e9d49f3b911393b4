// The plantings on a map.
part of field_map

pub data PlantingIndexes { crop: store.Index<CropKey>, season: store.Index<(Text, Text)> }

// A village, a field, and the `name_key` of a season and of a crop.
pub type CropKey = (Text, Text, Text, Text)

pub PlantingIndexes is store.Indexes<(Text, Text), Planting> {
  fn add_keys(edit self, key: (Text, Text), record: Planting) {
    (season, crop) = (name_key(record.sowing.season), name_key(record.sowing.crop))
    for id in record.fields() { @crop.add((key.0, id, season, crop)) }
    @season.add((key.0, season))
  }
}

pub fn FieldMap.is_closed(self, village: Str, record: Planting) -> Bool {
  @closed.has(village, record.sowing.season_key())
}

// Only those of open seasons.
pub fn FieldMap.covers_of_field(self, village: Str, field: Str) -> List<Cover> {
  rows = @plantings.all_by(it => it.crop).under((village, field)).to_list()
  covers = rows.filter_map((((_, id), record)) => {
    if @is_closed(village, record) { none } else { @cover(village, id, record, field) }
  })

  covers.sorted_by(cover => cover.planting[..])
}

// As they are today, or as they were when its season closed.
pub fn FieldMap.covers_of_planting(self, village: Str, id: Str, record: Planting) -> List<Cover> {
  if @is_closed(village, record) { return @closed.covers_of_planting(village, id) }
  record.fields().filter_map(field => @cover(village, id, record, field))
}

// It's worked out on each read, so that there's no stored area to go stale.
fn FieldMap.cover(self, village: Str, id: Str, record: Planting, field: Str) -> Cover? {
  cover_in(id, record, field, @field(village, field))
}

fn cover_in(id: Str, record: Planting, field_id: Str, field: Field) -> Cover? {
  area = record.area_in(field_id, field.boundary.outline)
  if area > 0 {
    Cover { planting: id, field: field_id, sowing: record.sowing, area }
  } else {
    none
  }
}

// The field is still on the map, and has this shape.
spec fn FieldMap.has_as_seen(self, village: Str, id: Str, seen: [Point]) -> Bool {
  @current(village, id) is some(field) and is_same_shape(seen, field.boundary.outline.points)
}

fn FieldMap.plant(edit self, village: Str, new: action.NewPlanting) {
  // A record is limited to what its author saw just when its field has been reshaped or replaced.
  claim if succeeds {
    @plantings.row((village, new.id)) is some(saved) and match saved.limit {
      some(limit) => (limit.points == new.seen or limit.points == new.seen.reversed())
        and not (old self).has_as_seen(village, new.field, limit.points)
      none => (old self).has_as_seen(village, new.field, new.seen)
        or (old self).has_as_seen(village, new.field, new.seen.reversed())
    }
  }

  claim if (old @closed).has(village, SeasonKey(new.season)) {
    fails Conflict { reason: :season_closed, .. }
  }

  if @closed.has(village, SeasonKey(new.season)) { fail Reason.season_closed.about(new.id) }
  if @plantings.has((village, new.id)) { fail Reason.id_taken.about(new.id) }
  field = @fields.get((village, new.field)) else fail Reason.unknown_field.about(new.field)
  seen = Outline.of(new.seen)
    else Outline.of(new.seen.reversed())
    else fail Reason.bad_outline.about(new.id)

  is_late = field.replacement is not none or not seen.is_same_land(field.boundary.outline)
  sowing = Sowing { crop: new.crop, season: new.season, rate: new.seed_kg_per_hectare }
  var record = Planting(sowing, new.field, limit: if is_late { seen } else { none })
  while @next_replacement(village, record) is some(replacement) { record.follow(replacement) }
  if @covers_of_planting(village, new.id, record).is_empty() { fail Reason.no_land.about(new.id) }
  @refuse_duplicate(village, record)
  @save_planting(village, new.id, record)
}

fn FieldMap.save_planting(edit self, village: Str, id: Str, take record: Planting) {
  @mark_changed(village, record.fields())
  @plantings.put((village, id), record)
}

// Fails if plantings of the same crop and season cover any of a record's land.
fn FieldMap.refuse_duplicate(self, village: Str, record: Planting) {
  (season, crop) = (name_key(record.sowing.season), name_key(record.sowing.crop))
  var ids = Set<Text>()
  for field in record.fields() {
    rivals = @plantings.all_with_key(it => it.crop, (village, field, season, crop)).to_list()
    if rivals.is_empty() { continue }
    land = record.land_in(field, @field(village, field).boundary.outline)
    for ((_, id), rival) in rivals {
      if rival.covers_any_of(field, land) { ids.add(id) }
    }
  }

  if not ids.is_empty() {
    fail Conflict { reason: :duplicate_planting, about: ids.keys().sorted() }
  }
}

// The earliest division or join that a late planting has yet to catch up with.
fn FieldMap.next_replacement(self, village: Str, record: Planting) -> Replacement? {
  replaced =
    record.fields().map(id => @field(village, id)).filter(field => field.replacement is not none)
  (try replaced.min_by(field => field.saved_in)).replacement
}

fn FieldMap.withdraw(edit self, village: Str, id: Str, seen: Sowing?) {
  claim match (old @plantings).row((village, id)) {
    none => fails Conflict { reason: :unknown_planting, .. }
    some(was) if (old self).is_closed(village, was) => fails Conflict { reason: :season_closed, .. }
    some(was) if was.is_withdrawn or seen is none or seen == was.sowing =>
      succeeds and @plantings.row((village, id))?.is_withdrawn == true
    some(_) => fails Conflict { reason: :planting_changed, .. }
  }

  var record = @plantings.get((village, id)) else fail Reason.unknown_planting.about(id)
  if @is_closed(village, record) { fail Reason.season_closed.about(id) }
  if not record.is_withdrawn and seen is some(values) and record.sowing != values {
    fail Reason.planting_changed.about(id)
  }

  @mark_changed(village, record.fields())
  record.withdraw()
  @plantings.put((village, id), record)
}

fn FieldMap.amend(edit self, village: Str, amendment: action.Amendment) {
  spec earlier = (old @plantings).row((village, amendment.planting))

  // No land changes: not this planting's, nor another's, nor a field's.
  claim identical(@fields, old @fields)
  claim every key: (Text, Text) {
    (key.0 == village and key.1 == amendment.planting)
      or @plantings.row(key) == (old @plantings).row(key)
  }

  claim if succeeds {
    earlier is some(was)
      and @plantings.row((village, amendment.planting)) is some(now)
      and now.sowing == amendment.to
      and now.differs_only_in_sowing(was)
  }

  // It overwrites nothing that its author hadn't seen, and leaves closed seasons alone.
  claim if earlier?.sowing != amendment.from { identical(self, old self) }
  spec touches_closed = (old @closed).has(village, amendment.to.season_key())
    or (earlier is some(was) and (old self).is_closed(village, was))
  claim if touches_closed { identical(self, old self) }

  claim match earlier {
    none => fails Conflict { reason: :unknown_planting, .. }
    some(was) if was.is_withdrawn => fails Conflict { reason: :planting_withdrawn, .. }
    some(was) if was.sowing == amendment.to => succeeds and identical(self, old self)
    some(was) if was.sowing != amendment.from => fails Conflict { reason: :planting_changed, .. }
    some(_) if touches_closed => fails Conflict { reason: :season_closed, .. }
    some(_) => succeeds or fails Conflict { reason: :duplicate_planting, .. }
  }

  action.Amendment { planting: id, from, to } = amendment
  var record = @planting_to_amend(village, amendment) else return
  if @is_closed(village, record) or @closed.has(village, to.season_key()) {
    fail Reason.season_closed.about(id)
  }

  record.amend(to)

  // With the same names it would repeat itself, and any duplicate that it already has may stay.
  if name_key(to.crop) != name_key(from.crop) or name_key(to.season) != name_key(from.season) {
    @refuse_duplicate(village, record)
  }

  @save_planting(village, id, record)
}

// Returns none if it has the new values already.
fn FieldMap.planting_to_amend(self, village: Str, amendment: action.Amendment) -> Planting? {
  action.Amendment { planting: id, from, to } = amendment
  record = @plantings.get((village, id)) else fail Reason.unknown_planting.about(id)
  if record.is_withdrawn { fail Reason.planting_withdrawn.about(id) }
  if record.sowing == to { return none }  // Two advisers who agree aren't in conflict.
  if record.sowing != from { fail Reason.planting_changed.about(id) }
  record
}

fn FieldMap.carry_plantings(edit self, village: Str, replacement: Replacement) {
  claim @keeps_plantings_of(old self, village) and @keeps_sowings_of(old self)

  for field in replacement.old_fields() {
    invariant @keeps_plantings_of(old self, village) and @keeps_sowings_of(old self)

    for (_, id) in @plantings.all_by(it => it.crop).under((village, field)).keys() {
      _ = @plantings.update((village, id), record => record.follow(replacement))
    }
  }
}

// Each planting is still there with the limit that it had, and those of other villages are
// untouched.
pub spec fn FieldMap.keeps_plantings_of(self, before: FieldMap, village: Str) -> Bool {
  every key: (Text, Text) {
    if key.0 != village {
      @plantings.row(key) == before.plantings.row(key)
    } else if before.plantings.row(key) is some(earlier) {
      @plantings.row(key) is some(record) and record.limit == earlier.limit
    }
  }
}

spec fn FieldMap.keeps_sowings_of(self, before: FieldMap) -> Bool {
  every key: (Text, Text) {
    if before.plantings.row(key) is some(earlier) { @plantings.row(key)?.sowing == earlier.sowing }
  }
}
