// Which fields a device has to fetch again.
part of field_map

pub data RevisionIndexes { revision: store.Index<(Text, Int)> }

pub RevisionIndexes is store.Indexes<(Text, Text), Int> {
  fn add_keys(edit self, key: (Text, Text), revision: Int) { @revision.add((key.0, revision)) }
}

// How many times a village's fields have changed.
pub fn FieldMap.revision(self, village: Str) -> Int { @revisions.get(village) else 0 }

// Devices get a field's crops along with the field, so a change to those counts too.
fn FieldMap.mark_changed(edit self, village: Str, ids: [Text]) {
  claim if (old self).is_valid() { @is_valid() }
  claim @keeps_land_of(old self)
  claim @revision(village) == (old self).revision(village) + 1

  revision = @revision(village) + 1
  @revisions.put(village, revision)
  for id in ids { @changed.put((village, id), revision) }
}
