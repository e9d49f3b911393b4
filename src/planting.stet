// A crop record, and the land that it covers as fields are divided and joined.
//
// That land is kept as the outlines that it lies within, and never as a shape of its own, whose
// corners would have to be rounded. So no number of divisions and joins can make it creep.
import server/store
import ./geometry { Outline }
import ./lineage { Division, Join, Parcel, Replacement }
import ./measures { SeedRate }
import ./names { Name }
import ./overlay

pub data Sowing { crop: Name, season: Name, rate: SeedRate }

// The part of a field, as that is now, which lies inside all of `bounds`. Each bound is the outline
// of an earlier field that was joined to another. Two plots of one planting never share land.
data Plot { field: Text, bounds: List<Outline> }

pub type Planting {
  pub readonly sowing: Sowing,
  // For a late record, the outline that its author saw.
  pub readonly limit: Outline?,
  pub readonly is_withdrawn: Bool = false,
  plots: List<Plot>,
}
  claim every method { @limit == old @limit and @sowing == old @sowing }

pub Planting is store.Row
pub Planting is Equal

// Covers all of one field, or as much of it as is inside `limit`.
pub fn Planting.new(take sowing: Sowing, field: Str, take limit: Outline?) -> Planting {
  Planting { sowing, limit, plots: [Plot { field, bounds: [] }] }
}

pub fn Planting.fields(self) -> List<Text> { Set.of(@plots.map(plot => plot.field)).keys() }

// The area that it covers in a field that now has this outline.
pub fn Planting.area_in(self, field: Str, outline: Outline) -> Int {
  claim before overlay.common_area(measured) {
    measured.has(outline) and if @limit is some(seen) { measured.has(seen) }
  }

  @plots_in(field).sum(plot => overlay.common_area(@land(plot, outline)))
}

// The outlines whose common land is the plot's.
fn Planting.land(self, plot: Plot, field_outline: Outline) -> List<Outline> {
  claim result.has(field_outline)
  claim if @limit is some(seen) { result.has(seen) }

  var outlines = plot.bounds
  outlines.push(field_outline)
  if @limit is some(seen) { outlines.push(seen) }
  outlines
}

pub fn Planting.withdraw(edit self) {
  @is_withdrawn = true
  @plots.clear()
}

// Moves it from the old fields to the new ones, on exactly the land that it had.
pub fn Planting.follow(edit self, replacement: Replacement) {
  old_fields = replacement.old_fields()
  moved = match replacement {
    :division(division) => @plots_after_division(division)
    :join(join) => @plots_after_join(join)
  }

  @plots.retain(plot => not old_fields.has(plot.field))
  @plots.append(moved)
}

fn Planting.plots_in(self, field: Str) -> List<Plot> { @plots.filter(plot => plot.field == field) }

// A crop that fills a new field follows that field's corners from then on.
fn Planting.fills(self, field: Str, outline: Outline) -> Bool {
  plots = @plots_in(field)
  plots.any(plot => plot.bounds.is_empty()) or overlay.fill(plots.map(plot => plot.bounds), outline)
}

fn Planting.plots_after_division(self, division: Division) -> List<Plot> {
  var plots = List<Plot>()
  for piece in [division.left, division.right] {
    present =
      @plots_in(division.whole).filter(plot => overlay.share_land(@land(plot, piece.outline)))
    if not present.is_empty() and @fills(division.whole, piece.outline) {
      plots.push(Plot { field: piece.field, bounds: [] })
    } else {
      plots.append(present.map(plot => Plot { ..plot, field: piece.field }))
    }
  }

  plots
}

fn Planting.plots_after_join(self, join: Join) -> List<Plot> {
  if [join.first, join.second].all(piece => @fills(piece.field, piece.outline)) {
    return [Plot { field: join.whole, bounds: [] }]
  }

  var plots = List<Plot>()
  for (piece, other) in [(join.first, join.second), (join.second, join.first)] {
    for plot in @plots_in(piece.field) {
      // A plot that carries on across the old edge becomes one again.
      carries_on = @plots.has(Plot { field: other.field, bounds: plot.bounds })
      bounds = if carries_on { plot.bounds } else { kept_within(plot.bounds, piece) }
      plots.push_unique(Plot { field: join.whole, bounds })
    }
  }

  plots
}

// A bound may only be dropped for a tighter one, or a later move could take the crop past it.
fn kept_within(bounds: [Outline], piece: Parcel) -> List<Outline> {
  if bounds.any(bound => overlay.contains(piece.outline, bound)) { return copy bounds }
  bounds.filter(bound => not overlay.contains(bound, piece.outline)) + [piece.outline]
}
