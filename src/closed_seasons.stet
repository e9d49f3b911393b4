// The seasons that are closed, and the lines that they had at closing. Nothing here can see a map.
//
// A closing is stored under a `spelling`, which is its season's key by the rule of the release that
// closed it. Earlier releases matched fewer names, so one season may have several spellings.
import server/store
import ./names { SeasonKey, name_key }
import ./season_lines { Cover, Line, LineKey, Share }

pub data Closed {}

spec fn is_spelling_of(spelling: Str, key: Str) -> Bool {
  (name_key(spelling) returns _) and name_key(spelling) == key
}

pub data SeasonIndexes { name: store.Index<(Text, Text)> }

pub SeasonIndexes is store.Indexes<(Text, Text), Closed> {
  fn add_keys(edit self, key: (Text, Text), _row: Closed) {
    claim every other: (Text, Text) {
      @name.has(other)
        == ((old @name).has(other) or (other.0 == key.0 and is_spelling_of(key.1, other.1)))
    }

    @name.add((key.0, name_key(key.1)))
  }
}

// A village and a spelling, followed by a LineKey.
pub type KeptKey = (Text, Text, Text, Text)

pub data LineIndexes {
  farmer: store.Index<(Text, Text, Text)>,
  planting: store.Index<(Text, Text, Int)>,
}

pub LineIndexes is store.Indexes<KeptKey, Line> {
  fn add_keys(edit self, key: KeptKey, line: Line) {
    if line.farmer is some(farmer) { @farmer.add((key.0, key.1, farmer)) }
    @planting.add((key.0, line.cover.planting, line.rank))
  }
}

pub type ClosedSeasons {
  // By village and spelling.
  pub readonly seasons: store.Table<(Text, Text), Closed, store.InMemory, SeasonIndexes> =
    store.Table(),
  pub readonly kept: store.Table<KeptKey, Line, store.InMemory, LineIndexes> = store.Table(),
}

pub ClosedSeasons is store.Tables

pub fn ClosedSeasons.new() -> ClosedSeasons { ClosedSeasons {} }

fn ClosedSeasons.spellings(self, village: Str, season: SeasonKey) -> List<Text> {
  claim every spelling: Text {
    result.has(spelling)
      == (@seasons.row((village, spelling)) is not none and is_spelling_of(spelling, season.text))
  }

  keys = @seasons.all_with_key(it => it.name, (village, season.text)).keys()
  keys.map(((_, spelling)) => spelling)
}

pub spec fn ClosedSeasons.has_spelling_of(self, village: Str, season: SeasonKey) -> Bool {
  any spelling: Text {
    @seasons.row((village, spelling)) is not none and is_spelling_of(spelling, season.text)
  }
}

pub fn ClosedSeasons.has(self, village: Str, season: SeasonKey) -> Bool {
  claim result == @has_spelling_of(village, season)

  not @spellings(village, season).is_empty()
}

pub fn ClosedSeasons.add(edit self, village: Str, spelling: Str, lines: [Line]) {
  claim if SeasonKey(spelling) returns season { @has_spelling_of(village, season) }
  claim every key: KeptKey {
    @kept.row(key) == (old @kept).row(key) or (key.0 == village and key.1 == spelling)
  }

  @seasons.insert((village, spelling), Closed {})
  for line in lines {
    @kept.insert((village, spelling, line.cover.field, line.cover.planting), line)
  }
}

pub fn ClosedSeasons.remove(edit self, village: Str, season: SeasonKey) {
  claim not @has_spelling_of(village, season)
  claim every key: KeptKey {
    @kept.row(key) == (old @kept).row(key)
      or (key.0 == village and is_spelling_of(key.1, season.text))
  }

  for spelling in @spellings(village, season) {
    @seasons.remove((village, spelling))
    _ = @kept.remove_range(:under((village, spelling)))
  }
}

// The first `limit` lines that come after a key, in order.
pub fn ClosedSeasons.lines(self, share: Share, after: LineKey, limit: Size) -> List<Line> {
  claim if share.farmer is some(id) {
    every line in result { line.is_for(id) }
  }

  var lines = @spellings(share.village, share.season)
    .flat_map(spelling => @lines_as_spelled(share.village, spelling, share.farmer, after, limit))

  lines.sort_by(line => (line.cover.field[..], line.cover.planting[..]))
  lines.truncate(limit)
  lines
}

fn ClosedSeasons.lines_as_spelled(
  self,
  village: Text,
  spelling: Text,
  farmer: Text?,
  after: LineKey,
  limit: Size,
) -> List<Line> {
  claim if farmer is some(id) {
    every line in result { line.is_for(id) }
  }

  start = (village, spelling, after.0, after.1)
  match farmer {
    some(id) => @kept
      .all_with_key(it => it.farmer, (village, spelling, id))
      .after(start)
      .limit(limit)
      .values()
    none => @kept.all().under((village, spelling)).after(start).limit(limit).values()
  }
}

pub fn ClosedSeasons.covers_of_planting(self, village: Str, id: Str) -> List<Cover> {
  @kept.all_by(it => it.planting).under((village, id)).values().map(line => line.cover)
}

// Those in which a farmer has a line.
pub fn ClosedSeasons.seasons_of(self, village: Str, farmer: Str) -> List<SeasonKey> {
  spellings = @seasons.all().under(village).keys().map(((_, spelling)) => spelling)
  own = spellings.filter(
    spelling => @kept.count_by(it => it.farmer, (village, spelling, farmer)) > 0
  )
  Set.of(own.map(spelling => SeasonKey(spelling))).keys()
}
