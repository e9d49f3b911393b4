// What a season's seed is ordered from: a line for each planting in each field that it covers.
import ./measures { Kilograms, SquareMeters, seed_for, square_meters }
import ./names { Id, Name, SeasonKey, name_key }
import ./planting { Sowing }

// How much of one field a planting covers.
pub data Cover { planting: Text, field: Text, sowing: Sowing, area: Size }

pub fn Cover.area_m2(self) -> SquareMeters {
  claim result.units == @exact_area()

  square_meters(@area)
}

pub fn Cover.seed_kg(self) -> Kilograms {
  claim result.units == @exact_seed()

  seed_for(@area, @sowing.rate)
}

pub data Line {
  cover: Cover,
  field_name: Name,
  farmer: Id?,
  rank: Size,  // Its place among its planting's own crops, which aren't sorted.
}

pub spec fn Line.is_for(self, farmer: Str) -> Bool { @farmer is some(own) and own == farmer }

// Lines are listed by field, and then by planting.
pub type LineKey = (Text, Text)
pub const before_all_lines: LineKey = ("", "")

pub fn Line.key(self) -> LineKey { (@cover.field, @cover.planting) }

// One farmer's lines of a season, or with no farmer, all of them.
pub data Share { village: Text, season: SeasonKey, farmer: Text? = none }

pub data Total { crop: Text, area_m2: SquareMeters, seed_kg: Kilograms }

// In units of the last decimal place that replies have.
spec fn Cover.exact_area(self) -> Int { 5 * @area }
spec fn Cover.exact_seed(self) -> Int { (@area * @sowing.rate.units).ceil_div(200_000_000) }

spec fn Total.is_sum_of(self, lines: [Line]) -> Bool {
  opaque
  @area_m2.units == lines.sum(line => line.cover.exact_area())
    and @seed_kg.units == lines.sum(line => line.cover.exact_seed())
}

// One for each crop, in order. It adds up seed that's already rounded, so that no field runs short.
pub fn totals(lines: [Line]) -> List<Total> {
  claim every total in result {
    total.is_sum_of(lines.filter(line => line.crop() == total.crop))
  }

  // Each line is in one total, and only one.
  claim every line in lines {
    any total in result { total.crop == line.crop() }
  }

  claim every at in 1..result.size { result[at - 1].crop < result[at].crop }

  by_crop = lines.group_by(line => line.crop())
  by_crop.keys().sorted().map(crop => total_of(crop, by_crop[crop]))
}

fn Line.crop(self) -> Text { name_key(@cover.sowing.crop) }

fn total_of(crop: Str, lines: [Line]) -> Total {
  claim result.crop == crop and result.is_sum_of(lines)

  var total = Total { crop, area_m2: 0, seed_kg: 0 }
  for line in lines {
    total.area_m2 += line.cover.area_m2()
    total.seed_kg += line.cover.seed_kg()
  }

  total
}
