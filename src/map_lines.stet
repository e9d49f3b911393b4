// Reading a season's lines from a map.
part of field_map

// The first `limit` lines that come after a key, in order.
pub fn FieldMap.lines(
  self,
  share: Share,
  after: LineKey = before_all_lines,
  limit: Size = system.no_limit,
) -> List<Line> {
  // A farmer's share has nobody else's land in it.
  claim if share.farmer is some(farmer) {
    every line in result { line.is_for(farmer) }
  }

  if @closed.has(share.village, share.season) {
    @closed.lines(share, after, limit)
  } else {
    @lines_today(share, after, limit)
  }
}

// The line names the farmer that its field has today, who is the share's if that has one.
spec fn FieldMap.is_in_share(self, line: Line, share: Share) -> Bool {
  @fields.row((share.village, line.cover.field)) is some(field)
    and field.farmer == line.farmer
    and if share.farmer is some(farmer) { line.is_for(farmer) }
}

fn FieldMap.lines_today(self, share: Share, after: LineKey, limit: Size) -> List<Line> {
  claim every line in result { @is_in_share(line, share) }

  // A planting that has followed many divisions is large, and is in many fields, so it's read once.
  var lines = List<Line>(), records = Map<Text, Planting>()
  for (village, field_id) in @field_keys(share.village, share.farmer, from: after.0) {
    // Without these two invariants, the proof takes a long search.
    invariant every line in lines { @is_in_share(line, share) }

    keys = @plantings.all_by(it => it.crop).under((village, field_id, share.season.text)).keys()
    if keys.is_empty() { continue }
    field = @field(village, field_id)
    for (_, id) in keys.sorted() {
      invariant every line in lines { @is_in_share(line, share) }

      if field_id == after.0 and id <= after.1 { continue }
      if lines.size == limit { return lines }
      edit record = records.get_or_insert_by(id, () => @planting(village, id))
      cover = cover_in(id, record, field_id, field) else continue
      rank = record.rank_of(field_id)
      lines.push(Line { cover, field_name: field.name, farmer: field.farmer, rank })
    }
  }

  lines
}

// Those of one farmer's fields, or with no farmer, of all that the village has had.
fn FieldMap.field_keys(self, village: Str, farmer: Text?, from: Str) -> List<(Text, Text)> {
  match farmer {
    some(id) => @fields.all_with_key(it => it.farmer, (village, id)).from((village, from)).keys()
    none => @fields.all().under(village).from((village, from)).keys()
  }
}

// The seasons in which a farmer has a line, or with no farmer, the village does, in order.
pub fn FieldMap.seasons(self, village: Str, farmer: Text?) -> List<SeasonKey> {
  match farmer {
    some(id) => (@open_seasons_of(village, id) + @closed.seasons_of(village, id)).sorted()
    none => @all_seasons(village)
  }
}

fn FieldMap.open_seasons_of(self, village: Str, farmer: Str) -> List<SeasonKey> {
  var found = Set<Text>()
  for (_, field) in @field_keys(village, farmer, from: "") {
    for row in @plantings.all_by(it => it.crop).under((village, field)) {
      ((_, id), (_, _, name, _)) = (row.key(), row.walk_key())
      if found.has(name) or @closed.has(village, SeasonKey(name)) { continue }
      if @cover(village, id, row.value(), field) is not none { found.add(name) }
    }
  }

  found.map(name => SeasonKey(name))
}

// It skips from one season to the next, so it usually reads just one planting of each.
fn FieldMap.all_seasons(self, village: Str) -> List<SeasonKey> {
  var seasons = List<SeasonKey>(), name: Text = ""
  while @plantings.all_by(it => it.season).under(village).after((village, name)).first()
      is some(next) {
    name = next.walk_key().1
    rows = @plantings.all_with_key(it => it.season, (village, name))
    if rows.any(row => not @covers_of_planting(village, row.key().1, row.value()).is_empty()) {
      seasons.push(SeasonKey(name))
    }
  }

  seasons
}
