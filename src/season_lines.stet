// What a season's seed is ordered from: a line for each planting in each field that it covers.
import ./measures { Kilograms, SquareMeters, seed_for, square_meters }
import ./names { Id, Name, name_key }
import ./planting { Sowing }

// How much of one field a planting covers.
pub data Cover { planting: Text, field: Text, sowing: Sowing, area: Size }

pub fn Cover.area_m2(self) -> SquareMeters { square_meters(@area) }
pub fn Cover.seed_kg(self) -> Kilograms { seed_for(@area, @sowing.rate) }

pub data Line {
  cover: Cover,
  field_name: Name,
  farmer: Id?,
  rank: Size,  // Its place among its planting's own crops, which aren't sorted.
}

// Lines are listed by field, and then by planting.
pub type LineKey = (Text, Text)
pub const before_all_lines: LineKey = ("", "")

pub fn Line.key(self) -> LineKey { (@cover.field, @cover.planting) }

// One farmer's lines of a season, or with no farmer, all of them. `season` is a `name_key`.
pub data Share { village: Text, season: Text, farmer: Text? = none }

pub data Total { crop: Text, area_m2: SquareMeters, seed_kg: Kilograms }

// One for each crop, in order. It adds up seed that's already rounded, so that no field runs short.
pub fn totals(lines: [Line]) -> List<Total> {
  by_crop = lines.group_by(line => name_key(line.cover.sowing.crop))
  by_crop.keys().sorted().map(crop => Total {
    crop,
    area_m2: by_crop[crop].sum(line => line.cover.area_m2()),
    seed_kg: by_crop[crop].sum(line => line.cover.seed_kg()),
  })
}
