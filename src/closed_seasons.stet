// The seasons that are closed, and the lines that they had at closing. Nothing here can see a map.
import server/store
import ./season_lines { Cover, Line, LineKey, Share }

pub data Closed {}

// A village and a season, followed by a LineKey.
pub type KeptKey = (Text, Text, Text, Text)

pub data LineIndexes {
  farmer: store.Index<(Text, Text, Text)>,
  planting: store.Index<(Text, Text, Int)>,
}

pub LineIndexes is store.Indexes<KeptKey, Line> {
  fn add_keys(edit self, key: KeptKey, line: Line) {
    if line.farmer is some(farmer) { @farmer.add((key.0, key.1, farmer)) }
    @planting.add((key.0, line.cover.planting, line.rank))
  }
}

pub type ClosedSeasons {
  // By village and the season's `name_key`.
  pub readonly seasons: store.Table<(Text, Text), Closed> = store.Table(),
  pub readonly kept: store.Table<KeptKey, Line, store.InMemory, LineIndexes> = store.Table(),
}

pub ClosedSeasons is store.Tables

pub fn ClosedSeasons.new() -> ClosedSeasons { ClosedSeasons {} }

pub fn ClosedSeasons.has(self, village: Str, season: Str) -> Bool {
  @seasons.has((village, season))
}

pub fn ClosedSeasons.add(edit self, village: Str, season: Str, lines: [Line]) {
  @seasons.insert((village, season), Closed {})
  for line in lines {
    @kept.insert((village, season, line.cover.field, line.cover.planting), line)
  }
}

pub fn ClosedSeasons.remove(edit self, village: Str, season: Str) {
  @seasons.remove((village, season))
  _ = @kept.remove_range(:under((village, season)))
}

// The first `limit` lines that come after a key, in order.
pub fn ClosedSeasons.lines(self, share: Share, after: LineKey, limit: Size) -> List<Line> {
  Share { village, season, farmer } = share
  start = (village, season, after.0, after.1)
  match farmer {
    some(id) =>
      @kept.all_with_key(it => it.farmer, (village, season, id)).after(start).limit(limit).values()
    none => @kept.all().under((village, season)).after(start).limit(limit).values()
  }
}

pub fn ClosedSeasons.covers_of_planting(self, village: Str, id: Str) -> List<Cover> {
  @kept.all_by(it => it.planting).under((village, id)).values().map(line => line.cover)
}

// Those in which a farmer has a line.
pub fn ClosedSeasons.seasons_of(self, village: Str, farmer: Str) -> List<Text> {
  names = @seasons.all().under(village).keys().map(((_, season)) => season)
  names.filter(season => @kept.count_by(it => it.farmer, (village, season, farmer)) > 0)
}
