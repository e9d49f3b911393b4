// Which held edits stop a season from closing.
import ./action { Action }
import ./edit_log { Status }
import ./names { SeasonKey }
import ./state { State }

// The id of the earliest held edit that would record, amend or withdraw a planting of a season.
pub fn first_held_in(state: State, village: Str, season: SeasonKey) -> Text? {
  for row in state.edits.all_by(it => it.status).under((village, Status.held.name)) {
    if touches(state, village, row.value().action, season) { return row.key().1 }
  }

  none
}

fn touches(state: State, village: Str, step: Action, season: SeasonKey) -> Bool {
  match step {
    :record_planting(new) => SeasonKey(new.season) == season
    :withdraw_planting(withdrawal) => season_of(state, village, withdrawal.planting) == season
    :amend_planting(amendment) =>
      amendment.to.season_key() == season or season_of(state, village, amendment.planting) == season
    :draw_field(_)
      | :move_corners(_)
      | :add_corner(_)
      | :relabel_field(_)
      | :divide_field(_)
      | :join_fields(_) => false
  }
}

fn season_of(state: State, village: Str, planting: Str) -> SeasonKey? {
  state.map.plantings.read((village, planting), record => record.sowing.season_key())
}
