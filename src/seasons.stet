// The routes that show a season's seed, and close and reopen the season.
import error
import format { Flat }
import json { Json }
import server/http { Request, Response, SignedIn }
import server/verbs { Verbs }
import ./access
import ./field_map { EmptySeason }
import ./fields { CoverView, cover_view }
import ./names { Id, SeasonKey }
import ./paging { Paging }
import ./refusal { refuse }
import ./season_holds { first_held_in }
import ./season_lines { Line, LineKey, Share, Total, before_all_lines, totals }
import ./state { database, State }

pub fn add_routes(edit router: http.Router<Text>) {
  router.read("GET /villages/:village/seasons", list)
  router.read("GET /villages/:village/seasons/lines", list_lines)
  router.with(http.Options { cpu: 5s }, group => {
    group.read("GET /villages/:village/seasons/totals", list_totals)
  })

  // Unlike a batch of edits, these can't be sent in smaller parts, so they get all of a request's
  // time.
  router.with(http.Options { cpu: 30s }, group => {
    group.write("POST /villages/:village/seasons/close", close)
    group.write("POST /villages/:village/seasons/reopen", reopen)
  })
}

data Filter is http.Query { farmer: Id? }
data SeasonView is Json { season: Text, is_closed: Bool }
data Seasons is Json { seasons: List<SeasonView>, next: Text? }

fn list(
  caller: SignedIn<Text>,
  request: Request,
  village: Id,
  filter: Filter,
  paging: Paging,
) -> Seasons {
  database.read(request, state => {
    farmer = access.permit_lines(state, caller.id, village, asked: filter.farmer)
    page = paging.page(state.map.seasons(village, farmer), season => season.text)
    Seasons {
      seasons: page.items.map(season => SeasonView {
        season: season.text,
        is_closed: state.map.closed.has(village, season),
      }),
      next: page.next,
    }
  })
}

// It may be too long for any planting to have, and is then just an unknown season.
type SeasonName = Text where not it.is_blank(), "can't be blank"

data Selection is http.Query { season: SeasonName, farmer: Id? }

fn Selection.share_for(self, state: State, member: Str, village: Str) -> Share {
  farmer = access.permit_lines(state, member, village, asked: @farmer)
  Share { village, season: SeasonKey(@season), farmer }
}

data LineView is Json { cover: Flat<CoverView>, field_name: Text, farmer: Text? }

fn line_view(line: Line) -> LineView {
  LineView { cover: Flat(cover_view(line.cover)), field_name: line.field_name, farmer: line.farmer }
}

data Lines is Json { season: Text, is_closed: Bool, lines: List<LineView>, next: Text? }

fn list_lines(
  caller: SignedIn<Text>,
  request: Request,
  village: Id,
  selection: Selection,
  paging: Paging,
) -> Lines {
  database.read(request, state => {
    share = selection.share_for(state, caller.id, village)
    after = paging.after<LineKey>() else before_all_lines
    page = paging.page(state.map.lines(share, after, paging.limit + 1), line => line.key())
    Lines {
      season: share.season.text,
      is_closed: state.map.closed.has(village, share.season),
      lines: page.items.map(line => line_view(line)),
      next: page.next,
    }
  })
}

data Totals is Json { season: Text, is_closed: Bool, crops: List<Total>, next: Text? }

fn list_totals(
  caller: SignedIn<Text>,
  request: Request,
  village: Id,
  selection: Selection,
  paging: Paging,
) -> Totals {
  database.read(request, state => {
    share = selection.share_for(state, caller.id, village)
    page = paging.page(totals(state.map.lines(share)), total => total.crop)
    Totals {
      season: share.season.text,
      is_closed: state.map.closed.has(village, share.season),
      crops: page.items,
      next: page.next,
    }
  })
}

data Named is Json { season: SeasonName }

fn close(caller: SignedIn<Text>, request: Request, village: Id, named: Named) -> Response {
  season = SeasonKey(named.season)
  database.write(request, caller, (state, tx) => {
    access.permit(state, tx.user_id, village, :close_seasons)
    if not state.map.closed.has(village, season)
        and first_held_in(state, village, season) is some(held) {
      return refuse(
        "edits_held",
        "A held edit would record, amend or withdraw one of the season's plantings. Decide it first.",
        about: [held],
      )
    }

    state.map.close(village, season) catch EmptySeason(_) {
      fail error.conflict("The season has no lines.", code: "empty_season")
    }

    http.json_of(200, SeasonView { season: season.text, is_closed: true })
  })
}

fn reopen(caller: SignedIn<Text>, request: Request, village: Id, named: Named) -> Response {
  season = SeasonKey(named.season)
  database.write(request, caller, (state, tx) => {
    access.permit(state, tx.user_id, village, :close_seasons)
    state.map.reopen(village, season)
    http.json_of(200, SeasonView { season: season.text, is_closed: false })
  })
}
