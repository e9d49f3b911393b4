// Which fields a device has to fetch again.
part of field_map

pub data RevisionIndexes { revision: store.Index<(Text, Int)> }

pub RevisionIndexes is store.Indexes<(Text, Text), Int> {
  fn add_keys(edit self, key: (Text, Text), revision: Int) { @revision.add((key.0, revision)) }
}

// How many times a village's fields have changed.
pub fn FieldMap.revision(self, village: Str) -> Int { @revisions.get(village) else 0 }

// Devices get a field's crops along with the field, so a change to those counts too.
fn FieldMap.mark_changed(edit self, village: Str, ids: [Text]) {
  claim if (old self).is_valid() { @is_valid() }
  claim @keeps_land_of(old self)
  claim @revision(village) == (old self).revision(village) + 1

  revision = @revision(village) + 1
  @revisions.put(village, revision)
  for id in ids { @changed.put((village, id), revision) }
}

// Those that an earlier release saved, which had no table of what `changed`.
pub fn FieldMap.villages_to_upgrade(self) -> List<Text> {
  @revisions.all().keys().filter(village => @changed.count_under(village) == 0)
}

pub fn FieldMap.upgrade(edit self, village: Str) {
  claim if (old self).is_valid() { @is_valid() }
  claim @keeps_land_of(old self)

  for row in @fields.all().under(village) { @changed.put(row.key(), row.value().revision) }

  // That release only ignored outer spaces and the case of A to Z, so devices may have crops whose
  // season now matches a closed one.
  var stale = List<Text>()
  for row in @plantings.all().under(village) {
    record = row.value()
    was_closed = @closed.seasons.has((village, record.sowing.season.trim().lower_ascii()))
    if @is_closed(village, record) and not was_closed { stale.append(record.fields()) }
  }

  if not stale.is_empty() { @mark_changed(village, stale) }
}
