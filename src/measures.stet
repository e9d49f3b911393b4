// Turns areas, which are counted in halves of a square centimeter, into what people use.

// Five places hold any such area exactly.
pub type SquareMeters = Decimal(5)

pub fn square_meters(area: Int) -> SquareMeters { SquareMeters.units(area * 5) }

expect square_meters(1) == 0.00005
expect square_meters(2 * 100 * 100) == 1

pub type Kilograms = Decimal(3)

// In kilograms per hectare. Sugarcane, among the heaviest, takes about a tenth of the limit.
pub type SeedRate = Kilograms where 0 < it <= 100_000

const hectare = 2 * 10_000 * 10_000

// Rounded up to a gram, so that the seed never runs short.
pub fn seed_for(area: Size, rate: SeedRate) -> Kilograms {
  // In grams, for a hectare of 200,000,000 half square centimeters.
  claim (result.units - 1) * 200_000_000 < area * rate.units <= result.units * 200_000_000

  Kilograms.units(Int((i128(area) * rate.units + (hectare - 1)) / hectare))
}

test seed_for {
  hectare, 100             => 100
  hectare / 4, 0.5         => 0.125
  hectare / 3, 100         => 33.334
  1, 0.001                 => 0.001
  0, 100                   => 0
  2_500 * hectare, 100_000 => 250_000_000
}
