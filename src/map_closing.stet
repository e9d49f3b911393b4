// Closing and reopening a season. Its plantings go on following their land while it's closed, so
// reopening it has nothing to catch up with.
part of field_map

pub data EmptySeason {}

pub fn FieldMap.close(edit self, village: Str, season: Str) {
  if @closed.has(village, season) { return }
  lines = @lines(Share { village, season })
  if lines.is_empty() { fail EmptySeason {} }
  @closed.add(village, season, lines)
  @mark_changed(village, fields_of(lines))
}

pub fn FieldMap.reopen(edit self, village: Str, season: Str) {
  if not @closed.has(village, season) { return }
  @closed.remove(village, season)
  @mark_changed(village, fields_of(@lines(Share { village, season })))
}

fn fields_of(lines: [Line]) -> List<Text> { Set.of(lines.map(line => line.cover.field)).keys() }
