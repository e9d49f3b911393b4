// A plain model of the land that a planting covers, written from NOTES.md.
//
// The rules leave one thing open. A crop that covers part of a field may or may not get back land
// that it once had, when a move brings that land into the field. So the model works out both the
// least and the most that the crop may cover, which are otherwise the same.
import ./action { NewPlanting }
import ./geometry { Point }
import ./plain_area { Land, inside }
import ./plain_map { PlainField, PlainMap, Replacement }
import ./planting { Sowing }

// Anything smaller is an error of floating point.
pub const speck = 0.01

// In one field, a crop either follows the corners, or stays on patches of land.
type Cover = whole | patches(List<Land>)

const nothing = Cover.patches([])

// Both maps are by field.
pub type PlainCrop {
  pub sowing: Sowing,
  pub readonly limit: List<Point>?,
  pub readonly is_withdrawn: Bool = false,
  least: Map<Text, Cover>,
  most: Map<Text, Cover>,
}

// A late planting goes through all of the divisions and joins that it missed.
pub fn PlainCrop.new(map: PlainMap, new: NewPlanting) -> PlainCrop {
  seen = if inside(new.seen).area() > 0.0 { copy new.seen } else { new.seen.reversed() }
  is_in_time = map.fields.get(new.field) is some(field)
    and inside(seen).within(field.ring()).area()
      > max(inside(seen).area(), inside(field.ring()).area()) - speck

  var start = Map<Text, Cover>()
  start[new.field] = :whole
  var crop = PlainCrop {
    sowing: Sowing { crop: new.crop, season: new.season, rate: new.seed_kg_per_hectare },
    limit: if is_in_time { none } else { seen },
    least: start,
    most: start,
  }

  for replacement in map.lineage { crop.follow(replacement) }
  crop
}

// The least and the most that it covers in a field, in halves of a square centimeter.
pub fn PlainCrop.area_in(self, id: Str, field: PlainField) -> (F64, F64) {
  (least, most) = @land_in(id, field)
  (total(least), total(most))
}

// The same, for the land that both crops cover.
pub fn PlainCrop.area_shared(self, other: PlainCrop, id: Str, field: PlainField) -> (F64, F64) {
  (own, theirs) = (@land_in(id, field), other.land_in(id, field))
  (total(shared(own.0, theirs.0)), total(shared(own.1, theirs.1)))
}

fn PlainCrop.land_in(self, id: Str, field: PlainField) -> (List<Land>, List<Land>) {
  least = @limited((@least.get(id) else nothing).land_in(field))
  most = @limited((@most.get(id) else nothing).land_in(field))
  (least, most)
}

pub fn PlainCrop.follow(edit self, replacement: Replacement) {
  Replacement { old_fields, new_fields } = replacement
  if not old_fields.any((id, _) => @most.has(id)) { return }
  for id, field in new_fields {
    @least[id] = @least_after(old_fields, field)
    @most[id] = @most_after(old_fields, field)
  }
}

pub fn PlainCrop.withdraw(edit self) {
  @is_withdrawn = true
  @least.clear()
  @most.clear()
}

// It has just the land that it had a moment before.
fn PlainCrop.least_after(self, old_fields: Map<Text, PlainField>, field: PlainField) -> Cover {
  earlier = old_fields.map((id, old_field) => (@least.get(id) else nothing).land_in(old_field))
  patches = @limited(cut(earlier.flat_map(land => land), field.ring()))
  was_whole = old_fields.all((id, _) => @least.get(id) == :whole)
  if (was_whole and not patches.is_empty()) or fill(patches, field) {
    :whole
  } else {
    :patches(patches)
  }
}

// Its patches aren't cut to fit the new field, except to keep them off the other side of a join.
fn PlainCrop.most_after(self, old_fields: Map<Text, PlainField>, field: PlainField) -> Cover {
  is_on_all_sides = old_fields.all((id, _) => @most.get(id) is some(:patches([_, ..])))
  var patches = List<Land>()
  for id, old_field in old_fields {
    cover = @most.get(id) else nothing
    kept = if is_on_all_sides and cover is :patches(uncut) {
      copy uncut
    } else {
      cover.land_in(old_field)
    }

    for patch in kept { patches.push_unique(patch) }
  }

  present = cut(patches, field.ring())
  if @limited(present).is_empty() and old_fields.size == 1 { return nothing }
  if fill(present, field) { :whole } else { :patches(patches) }
}

fn Cover.land_in(self, field: PlainField) -> List<Land> {
  match self {
    :whole => [inside(field.ring())]
    :patches(patches) => cut(patches, field.ring())
  }
}

fn PlainCrop.limited(self, patches: [Land]) -> List<Land> {
  if @limit is some(seen) { cut(patches, seen) } else { copy patches }
}

fn cut(patches: [Land], ring: [Point]) -> List<Land> {
  patches.filter_map(patch => {
    rest = patch.within(ring)
    if rest.area() < speck { return none }
    if rest.area() > patch.area() - speck { patch } else { rest }
  })
}

fn shared(patches: [Land], others: [Land]) -> List<Land> {
  patches.flat_map(patch => others.map(other => patch.shared_with(other)))
}

fn fill(patches: [Land], field: PlainField) -> Bool {
  total(patches) > inside(field.ring()).area() - speck
}

fn total(patches: [Land]) -> F64 { patches.sum(patch => patch.area()) }
