// Bringing up to date, at startup, a village that was saved before there was a table `changed`.
part of field_map

pub fn FieldMap.villages_to_upgrade(self) -> List<Text> {
  @revisions.all().keys().filter(village => @changed.count_under(village) == 0)
}

// Both steps have to be in one change, since the village counts as upgraded after the first.
pub fn FieldMap.upgrade(edit self, village: Str) {
  claim if (old self).is_valid() { @is_valid() }
  claim @keeps_land_of(old self)

  @fill_changed(village)
  @resend_newly_closed(village)
}

// Earlier releases synced by `saved_in`, so starting from that keeps each device's `since` good.
fn FieldMap.fill_changed(edit self, village: Str) {
  for row in @fields.all().under(village) { @changed.put(row.key(), row.value().saved_in) }
}

// They also matched fewer names, so devices may have crops whose season now matches a closed one.
fn FieldMap.resend_newly_closed(edit self, village: Str) {
  var stale = List<Text>()
  for row in @plantings.all().under(village) {
    record = row.value()
    was_closed = @closed.seasons.has((village, old_spelling(record.sowing.season)))
    if @is_closed(village, record) and not was_closed { stale.append(record.fields()) }
  }

  if not stale.is_empty() { @mark_changed(village, stale) }
}

// What those releases stored a closing under.
fn old_spelling(typed: Str) -> Text { typed.trim().lower_ascii() }
