// Closing and reopening a season. Its plantings go on following their land while it's closed, so
// reopening it has nothing to catch up with.
part of field_map

pub data EmptySeason {}

// allow(slow-guard): the `require` goes through just one name.
pub fn FieldMap.close(edit self, village: Str, season: SeasonKey) {
  // The key's text is stored as a spelling, so it has to name the same season. Every key's does.
  require SeasonKey(season.text) == season

  claim @keeps_land_of(old self)
  claim if (old self).is_valid() { @is_valid() }
  claim if succeeds { @closed.has_spelling_of(village, season) }
  claim if fails or (old @closed).has(village, season) { identical(self, old self) }

  if @closed.has(village, season) { return }
  lines = @lines(Share { village, season })
  if lines.is_empty() { fail EmptySeason {} }
  @closed.add(village, season.text, lines)
  @mark_changed(village, field_ids_in(lines))
}

pub fn FieldMap.reopen(edit self, village: Str, season: SeasonKey) {
  claim @keeps_land_of(old self)
  claim if (old self).is_valid() { @is_valid() }
  claim not @closed.has(village, season)
  claim if not (old @closed).has(village, season) { identical(self, old self) }

  if not @closed.has(village, season) { return }
  @closed.remove(village, season)
  @mark_changed(village, @fields_sown_in(village, season))
}

// It doesn't gather the season's lines, since divisions may have made far more than it closed with.
fn FieldMap.fields_sown_in(self, village: Str, season: SeasonKey) -> List<Text> {
  var sown = Set<Text>()
  for row in @plantings.all_with_key(it => it.season, (village, season.text)) {
    ((_, id), record) = (row.key(), row.value())
    for field in record.fields() {
      if not sown.has(field) and @cover(village, id, record, field) is not none { sown.add(field) }
    }
  }

  sown.keys()
}

// No field's row changes, nor any planting's. Those hold outlines, and a change that saved them
// again for a whole season could be too large to make.
spec fn FieldMap.keeps_land_of(self, before: FieldMap) -> Bool {
  identical(@plantings, before.plantings) and identical(@fields, before.fields)
}

fn field_ids_in(lines: [Line]) -> List<Text> { Set.of(lines.map(line => line.cover.field)).keys() }
