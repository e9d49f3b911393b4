// Turns areas, which are counted in halves of a square centimeter, into what people use.

// Five places hold any such area exactly.
pub type SquareMeters = Decimal(5)

pub fn square_meters(area: Int) -> SquareMeters { SquareMeters.units(area * 5) }

expect square_meters(1) == 0.00005
expect square_meters(2 * 100 * 100) == 1
