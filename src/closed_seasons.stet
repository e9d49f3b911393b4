// The seasons that are closed, and the lines that they had at closing. Nothing here can see a map.
import server/store
import ./names { name_key }
import ./season_lines { Cover, Line, LineKey, Share }

pub data Closed {}

spec fn is_spelling_of(spelling: Str, key: Str) -> Bool {
  (name_key(spelling) returns _) and name_key(spelling) == key
}

pub data SeasonIndexes { name: store.Index<(Text, Text)> }

pub SeasonIndexes is store.Indexes<(Text, Text), Closed> {
  fn add_keys(edit self, key: (Text, Text), _row: Closed) {
    claim every other: (Text, Text) {
      @name.has(other)
        == ((old @name).has(other) or (other.0 == key.0 and is_spelling_of(key.1, other.1)))
    }

    @name.add((key.0, name_key(key.1)))
  }
}

// A key of `seasons`, followed by a LineKey.
pub type KeptKey = (Text, Text, Text, Text)

pub data LineIndexes {
  farmer: store.Index<(Text, Text, Text)>,
  planting: store.Index<(Text, Text, Int)>,
}

pub LineIndexes is store.Indexes<KeptKey, Line> {
  fn add_keys(edit self, key: KeptKey, line: Line) {
    if line.farmer is some(farmer) { @farmer.add((key.0, key.1, farmer)) }
    @planting.add((key.0, line.cover.planting, line.rank))
  }
}

pub type ClosedSeasons {
  // By village and spelling, which is the season's `name_key` as that was at closing. Earlier
  // releases matched fewer names, so one season may be stored under several spellings.
  pub readonly seasons: store.Table<(Text, Text), Closed, store.InMemory, SeasonIndexes> =
    store.Table(),
  pub readonly kept: store.Table<KeptKey, Line, store.InMemory, LineIndexes> = store.Table(),
}

pub ClosedSeasons is store.Tables

pub fn ClosedSeasons.new() -> ClosedSeasons { ClosedSeasons {} }

fn ClosedSeasons.spellings(self, village: Str, season: Str) -> List<Text> {
  claim every spelling: Text {
    result.has(spelling)
      == (@seasons.row((village, spelling)) is not none
        and is_spelling_of(spelling, name_key(season)))
  }

  keys = @seasons.all_with_key(it => it.name, (village, name_key(season))).keys()
  keys.map(((_, spelling)) => spelling)
}

pub spec fn ClosedSeasons.has_spelling_of(self, village: Str, key: Str) -> Bool {
  any spelling: Text {
    @seasons.row((village, spelling)) is not none and is_spelling_of(spelling, key)
  }
}

pub fn ClosedSeasons.has(self, village: Str, season: Str) -> Bool {
  claim result == @has_spelling_of(village, name_key(season))

  not @spellings(village, season).is_empty()
}

pub fn ClosedSeasons.add(edit self, village: Str, season: Str, lines: [Line]) {
  claim if name_key(season) returns key { @has_spelling_of(village, key) }
  claim every key: KeptKey {
    @kept.row(key) == (old @kept).row(key) or (key.0 == village and key.1 == season)
  }

  @seasons.insert((village, season), Closed {})
  for line in lines {
    @kept.insert((village, season, line.cover.field, line.cover.planting), line)
  }
}

pub fn ClosedSeasons.remove(edit self, village: Str, season: Str) {
  claim not @has_spelling_of(village, name_key(season))
  claim every key: KeptKey {
    @kept.row(key) == (old @kept).row(key)
      or (key.0 == village and is_spelling_of(key.1, name_key(season)))
  }

  for spelling in @spellings(village, season) {
    @seasons.remove((village, spelling))
    _ = @kept.remove_range(:under((village, spelling)))
  }
}

// The first `limit` lines that come after a key, in order.
pub fn ClosedSeasons.lines(self, share: Share, after: LineKey, limit: Size) -> List<Line> {
  claim if share.farmer is some(id) {
    every line in result { line.is_for(id) }
  }

  var lines = @spellings(share.village, share.season)
    .flat_map(season => { @lines_as_spelled(Share { ..share, season }, after, limit) })

  lines.sort_by(line => (line.cover.field[..], line.cover.planting[..]))
  lines.truncate(limit)
  lines
}

fn ClosedSeasons.lines_as_spelled(self, share: Share, after: LineKey, limit: Size) -> List<Line> {
  claim if share.farmer is some(id) {
    every line in result { line.is_for(id) }
  }

  Share { village, season, farmer } = share
  start = (village, season, after.0, after.1)
  match farmer {
    some(id) =>
      @kept.all_with_key(it => it.farmer, (village, season, id)).after(start).limit(limit).values()
    none => @kept.all().under((village, season)).after(start).limit(limit).values()
  }
}

pub fn ClosedSeasons.covers_of_planting(self, village: Str, id: Str) -> List<Cover> {
  @kept.all_by(it => it.planting).under((village, id)).values().map(line => line.cover)
}

// Those in which a farmer has a line.
pub fn ClosedSeasons.seasons_of(self, village: Str, farmer: Str) -> List<Text> {
  spellings = @seasons.all().under(village).keys().map(((_, spelling)) => spelling)
  own = spellings.filter(season => @kept.count_by(it => it.farmer, (village, season, farmer)) > 0)
  Set.of(own.map(spelling => name_key(spelling))).keys()
}
