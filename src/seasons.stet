// The routes that show a season's seed.
import format { Flat }
import json { Json }
import server/http { Request, SignedIn }
import server/verbs { Verbs }
import ./access
import ./fields { CoverView, cover_view }
import ./names { Id, name_key }
import ./paging { Paging }
import ./season_lines { Line, LineKey, Share, Total, before_all_lines, totals }
import ./state { database, State }

pub fn add_routes(edit router: http.Router<Text>) {
  router.read("GET /villages/:village/seasons", list)
  router.read("GET /villages/:village/seasons/lines", list_lines)
  router.read("GET /villages/:village/seasons/totals", list_totals)
}

data Filter is http.Query { farmer: Id? }
data SeasonView is Json { season: Text, is_closed: Bool }
data Seasons is Json { seasons: List<SeasonView>, next: Text? }

fn list(
  caller: SignedIn<Text>,
  request: Request,
  village: Id,
  filter: Filter,
  paging: Paging,
) -> Seasons {
  database.read(request, state => {
    farmer = access.permit_lines(state, caller.id, village, asked: filter.farmer)
    page = paging.page(state.map.seasons(village, farmer), season => season)
    Seasons {
      seasons: page.items.map(season => SeasonView { season, is_closed: false }),
      next: page.next,
    }
  })
}

// It may be too long for any planting to have, and is then just an unknown season.
type SeasonName = Text where not it.is_blank(), "can't be blank"

data Selection is http.Query { season: SeasonName, farmer: Id? }

fn Selection.share_for(self, state: State, member: Str, village: Str) -> Share {
  farmer = access.permit_lines(state, member, village, asked: @farmer)
  Share { village, season: name_key(@season), farmer }
}

data LineView is Json { cover: Flat<CoverView>, field_name: Text, farmer: Text? }

fn line_view(line: Line) -> LineView {
  LineView { cover: Flat(cover_view(line.cover)), field_name: line.field_name, farmer: line.farmer }
}

data Lines is Json { season: Text, is_closed: Bool, lines: List<LineView>, next: Text? }

fn list_lines(
  caller: SignedIn<Text>,
  request: Request,
  village: Id,
  selection: Selection,
  paging: Paging,
) -> Lines {
  database.read(request, state => {
    share = selection.share_for(state, caller.id, village)
    after = paging.after<LineKey>() else before_all_lines
    page = paging.page(state.map.lines(share, after, paging.limit + 1), line => line.key())
    Lines {
      season: share.season,
      is_closed: false,
      lines: page.items.map(line => line_view(line)),
      next: page.next,
    }
  })
}

data Totals is Json { season: Text, is_closed: Bool, crops: List<Total>, next: Text? }

fn list_totals(
  caller: SignedIn<Text>,
  request: Request,
  village: Id,
  selection: Selection,
  paging: Paging,
) -> Totals {
  database.read(request, state => {
    share = selection.share_for(state, caller.id, village)
    page = paging.page(totals(state.map.lines(share)), total => total.crop)
    Totals { season: share.season, is_closed: false, crops: page.items, next: page.next }
  })
}
