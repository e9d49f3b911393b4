// A crop record, and the land that it covers as fields are divided and joined.
//
// That land is kept exactly, and never with rounded corners. So no number of divisions and joins
// can make it creep, and what's kept depends on its shape and not on how it came about.
part planting_v1

import json { Json }
import server/store
import ./geometry { Outline }
import ./lineage { Division, Join, Parcel, Replacement }
import ./measures { SeedRate }
import ./names { Name, SeasonKey }
import ./overlay { Patch }

// The names are as their author typed them.
pub data Sowing { crop: Name, season: Name, rate: SeedRate }
pub Sowing is Json { rate as "seed_kg_per_hectare" }

pub fn Sowing.season_key(self) -> SeasonKey { SeasonKey(@season) }

// The part of a field, as that is now, which lies in `patch`. With none, it's the whole field. A
// planting has at most one plot in each field.
data Plot { field: Text, patch: Patch? }

pub type Planting {
  pub readonly sowing: Sowing,
  // For a late record, the outline that its author saw.
  pub readonly limit: Outline?,
  pub readonly is_withdrawn: Bool = false,
  plots: List<Plot>,
}
  claim every method { @limit == old @limit }

pub Planting is Equal

pub Planting is store.Row {
  version = 2
  fn upgrade(take old: PlantingV1) -> Planting { old.upgraded() }
}

// Covers all of one field, or as much of it as is inside `limit`.
pub fn Planting.new(take sowing: Sowing, field: Str, take limit: Outline?) -> Planting {
  Planting { sowing, limit, plots: [Plot { field, patch: none }] }
}

pub fn Planting.fields(self) -> List<Text> { @plots.map(plot => plot.field) }

// The place of one of its `fields` in that list.
pub fn Planting.rank_of(self, field: Str) -> Size {
  @plots.find_where(plot => plot.field == field) else panic("the planting isn't in that field")
}

// The area that it covers in a field that now has this outline.
pub fn Planting.area_in(self, field: Str, outline: Outline) -> Size {
  claim before overlay.common_land(measured) {
    measured.has(outline) and if @limit is some(seen) { measured.has(seen) }
  }

  claim if result > 0 { overlay.common_land returned _ }

  plot = @plot_in(field) else return 0
  @land(plot, outline).area()
}

pub fn Planting.land_in(self, field: Str, outline: Outline) -> Patch {
  plot = @plot_in(field) else return Patch.empty()
  @land(plot, outline)
}

// `ground` has to lie inside the field.
pub fn Planting.covers_any_of(self, field: Str, ground: Patch) -> Bool {
  plot = @plot_in(field) else return false
  var land = plot.part_of(ground)
  if @limit is some(seen) { land = land.within(Patch.of(seen)) }
  not land.is_empty()
}

fn Planting.land(self, plot: Plot, field_outline: Outline) -> Patch {
  var outlines: List<Outline> = [field_outline]
  if @limit is some(seen) { outlines.push(seen) }
  plot.part_of(overlay.common_land(outlines))
}

fn Plot.part_of(self, ground: Patch) -> Patch {
  if @patch is some(patch) { patch.within(ground) } else { copy ground }
}

pub fn Planting.amend(edit self, take sowing: Sowing) { @sowing = sowing }

// It has the same plots and limit, and is withdrawn just if the other is.
pub spec fn Planting.differs_only_in_sowing(self, other: Planting) -> Bool {
  identical(Planting { ..self, sowing: other.sowing }, other)
}

pub fn Planting.withdraw(edit self) {
  claim @sowing == old @sowing

  @is_withdrawn = true
  @plots.clear()
}

// Moves it from the old fields to the new ones, on exactly the land that it had.
pub fn Planting.follow(edit self, replacement: Replacement) {
  claim @sowing == old @sowing

  old_fields = replacement.old_fields()
  moved = match replacement {
    :division(division) => @plots_after_division(division)
    :join(join) => @plots_after_join(join)
  }

  @plots.retain(plot => not old_fields.has(plot.field))
  @plots.append(moved)
}

fn Planting.plot_in(self, field: Str) -> read Plot? {
  @plots.first_where(plot => plot.field == field)
}

// A crop that fills a new field follows that field's corners from then on.
fn Plot.fills(self, outline: Outline) -> Bool { @patch?.covers(Patch.of(outline)) != false }

fn Planting.plots_after_division(self, division: Division) -> List<Plot> {
  plot = @plot_in(division.whole) else return []
  [division.left, division.right]
    .filter(piece => not @land(plot, piece.outline).is_empty())
    .map(piece => Plot {
      field: piece.field,
      patch: if plot.fills(piece.outline) { none } else { plot.patch },
    })
}

fn Planting.plots_after_join(self, join: Join) -> List<Plot> {
  sides = [join.first, join.second].filter_map(piece => (copy try @plot_in(piece.field), piece))
  if sides.is_empty() { return [] }
  if sides.count(((plot, piece)) => plot.fills(piece.outline)) == 2 {
    return [Plot { field: join.whole, patch: none }]
  }

  // A patch that carries on across the old edge stays as it is.
  if sides is [(one, _), (other, _)] and one.patch == other.patch {
    return [Plot { ..one, field: join.whole }]
  }

  var patch = Patch.empty()
  for (plot, piece) in sides { patch = patch.plus(plot.part_of(Patch.of(piece.outline))) }
  [Plot { field: join.whole, patch }]
}
