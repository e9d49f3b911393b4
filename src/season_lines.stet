// What a season's seed is ordered from: a line for each planting in each field that it covers.
import ./names { Id, Name }
import ./planting { Sowing }

// How much of one field a planting covers.
pub data Cover { planting: Text, field: Text, sowing: Sowing, area: Size }

pub data Line { cover: Cover, field_name: Name, farmer: Id? }

// Lines are listed by field, and then by planting.
pub type LineKey = (Text, Text)
pub const before_all_lines: LineKey = ("", "")

pub fn Line.key(self) -> LineKey { (@cover.field, @cover.planting) }

// One farmer's lines of a season, or with no farmer, all of them. `season` is a `name_key`.
pub data Share { village: Text, season: Text, farmer: Text? = none }
