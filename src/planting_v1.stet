// A planting as it was first stored, which could have many plots in one field.
part of planting

data PlantingV1 { sowing: Sowing, limit: Outline?, is_withdrawn: Bool = false, plots: List<PlotV1> }
pub PlantingV1 is store.Row

// The part of a field that lies inside all of `bounds`.
data PlotV1 { field: Text, bounds: List<Outline> }

fn PlantingV1.upgraded(self) -> Planting {
  plots =
    Set.of(@plots.map(plot => plot.field)).map(field => Plot { field, patch: @patch_in(field) })
  Planting { sowing: @sowing, limit: @limit, is_withdrawn: @is_withdrawn, plots }
}

fn PlantingV1.patch_in(self, field: Str) -> Patch? {
  var patch = Patch.empty()
  for plot in @plots {
    if plot.field != field { continue }
    if plot.bounds.is_empty() { return none }
    patch = patch.plus(overlay.common_land(plot.bounds, :carry_on), :carry_on)
  }

  patch
}
