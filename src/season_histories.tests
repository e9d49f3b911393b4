// Plays random histories on two maps. Seasons are closed and reopened on one, and never on its
// twin, which is the kind of map that histories.tests checks. What the first should show is worked
// out plainly from the twin's fields, and from copies of the twin that were made at each closing.
import random { Rng }
import ./action { Action }
import ./actions { plant }
import ./conflict { Conflict, Reason }
import ./field_map { EmptySeason, FieldMap }
import ./names { Id, SeasonKey }
import ./plain_map { PlainMap }
import ./random_edits { Advisers, checkerboard, is_same_name, plain_checkerboard }
import ./season_lines { Cover, Line, Share, totals }

const farmers: List<Id> = ["ravi", "uma"]

// The names that random_edits uses, as replies give and sort them.
const seasons: List<Text> = ["rabi 2026", "rabi2026"]
const crops: List<Text> = ["ble", "blé", "wheat"]

data PlainLine { cover: Cover, field_name: Text, farmer: Text? }

fn plain(lines: [Line]) -> List<PlainLine> {
  lines.map(line => PlainLine {
    cover: line.cover,
    field_name: line.field_name,
    farmer: line.farmer,
  })
}

type Model { twin: FieldMap, at_closing: Map<Text, FieldMap> = Map() }

fn Model.source_of(self, season: Str) -> read FieldMap { @at_closing.get(season) else @twin }

fn Model.lines(self, season: Text) -> List<PlainLine> {
  source = @source_of(season)
  source.fields.all().under("khed").to_list().flat_map((((_, id), field)) => {
    source.covers_of_field("khed", id)
      .filter(cover => is_same_name(cover.sowing.season, season))
      .map(cover => PlainLine { cover, field_name: field.name, farmer: field.farmer })
  })
}

fn season_named(spelling: Text) -> Text {
  seasons.first_where(season => is_same_name(season, spelling)) else panic("unknown season")
}

// Returns why the step is held, if it is.
fn Model.apply(edit self, step: Action) -> Conflict? {
  touched: (Text, Text)? = match step {
    :record_planting(new) => (new.id, new.season)
    :withdraw_planting(withdrawal) => @twin.plantings.get(("khed", withdrawal.planting))
      .map(record => (withdrawal.planting, record.sowing.season))
    else => none
  }

  if touched is some((id, season)) and @at_closing.has(season_named(season)) {
    return Reason.season_closed.about(id)
  }

  if step is :amend_planting(action.Amendment { planting: id, from, to })
      and @twin.plantings.get(("khed", id)) is some(record)
      and not record.is_withdrawn
      and record.sowing == from
      and from != to
      and [from, to].any(sowing => @at_closing.has(season_named(sowing.season))) {
    return Reason.season_closed.about(id)
  }

  conflict_of(edit @twin, step)
}

fn conflict_of(edit map: FieldMap, step: Action) -> Conflict? {
  map.apply("khed", step) catch found { return found }
  none
}

fn close_or_reopen(edit map: FieldMap, edit model: Model, season: Text) {
  before = copy map
  if model.at_closing.swap_remove(season) is not none {
    map.reopen("khed", SeasonKey(season))
  } else if model.lines(season).is_empty() {
    expect map.close("khed", SeasonKey(season)) fails EmptySeason {}
  } else {
    map.close("khed", SeasonKey(season))
    model.at_closing[season] = copy model.twin
  }

  // A device is sent just the fields whose crops changed.
  expect map.changed.all().keys() == map.fields.all().keys()
  for ((village, id), revision) in map.changed.all().to_list() {
    expect (revision > before.revision(village))
      == (map.covers_of_field(village, id) != before.covers_of_field(village, id))
  }
}

fn expect_same_lines(map: FieldMap, model: Model, farmer: Text?, edit rng: Rng) {
  var listed = List<Text>()
  for season in seasons {
    share = Share { village: "khed", season: SeasonKey(season), farmer }
    lines = map.lines(share)
    expect plain(lines)
      == model.lines(season).filter(line => farmer is none or line.farmer == farmer)
    if lines.is_empty() { continue }
    listed.push(season)

    (at, limit) = (rng.below(lines.size), rng.between(1, 4))
    expect map.lines(share, lines[at].key(), limit) == lines[at + 1..].first_items(limit)
    expect_totals(lines)
  }

  expect map.seasons("khed", farmer).map(season => season.text) == listed
}

fn expect_totals(lines: [Line]) {
  expected = crops.filter_map(crop => {
    covers = lines.map(line => line.cover).filter(cover => is_same_name(cover.sowing.crop, crop))
    if covers.is_empty() { return none }

    // A hectare has 200,000,000 halves of a square centimeter.
    grams = covers.sum(cover => (cover.area * cover.sowing.rate.units).ceil_div(200_000_000))
    some((crop, 5 * covers.sum(cover => Int(cover.area)), grams))
  })

  expect totals(lines).map(total => (total.crop, total.area_m2.units, total.seed_kg.units))
    == expected
}

fn expect_same_crops(map: FieldMap, model: Model) {
  expect map.plantings.all().to_list() == model.twin.plantings.all().to_list()
  for ((_, id), record) in map.plantings.all().under("khed").to_list() {
    source = model.source_of(season_named(record.sowing.season))
    then = source.plantings.get(("khed", id)) else panic("it was recorded while open")
    expect map.covers_of_planting("khed", id, record) == source.covers_of_planting("khed", id, then)
  }

  for (village, id) in model.twin.fields.all().keys() {
    expect map.covers_of_field(village, id)
      == model.twin.covers_of_field(village, id).filter(cover => {
        village == "wai" or not model.at_closing.has(season_named(cover.sowing.season))
      })
  }
}

test "a closed season stays as it was, and a reopened one is as if it had never closed" (
  seed: u32,
) {
  var advisers = Advisers { rng: random.new(seed), farmers }, rng = random.stream(seed, 1)
  var map = FieldMap(), views: List<PlainMap> = [plain_checkerboard(farmers)]
  for step in checkerboard(farmers) {
    for village in ["khed", "wai"] { map.apply(village, step) }
  }

  // The village next door has the same season, which has to stay open.
  map.apply("wai", plant("n1", "f0_0", seen: "0,0 20000,0 20000,20000 0,20000"))
  var model = Model { twin: copy map }
  for _ in 0..30 {
    for _ in 0..10 {
      step = advisers.next_edit(views)
      found = conflict_of(edit map, step)
      expect found == model.apply(step)
      if found is none {
        views.push(views[views.size - 1].after(step) else panic("it was merged"))
      }
    }

    season = seasons[rng.below(seasons.size)]
    if rng.chance(if model.at_closing.has(season) { 0.8 } else { 0.4 }) {
      close_or_reopen(edit map, edit model, season)
    }

    expect_same_crops(map, model)
    expect_same_lines(map, model, none, edit rng)
    expect_same_lines(map, model, farmers[rng.below(farmers.size)], edit rng)
  }
}
