// What one segment was overcharged by. `due` is the rate of the class that was claimed or found.

// Cents per kilometre, to a hundredth of a cent.
pub type Rate = Decimal(2) where it >= 0

// A distance, to the metre.
pub type Kilometres = Decimal(3) where it >= 0

// A Rate's units times a distance's units are hundred-thousandths of a cent.
const parts_per_cent = 100_000

// The whole number of cents that is nearest to the rate difference times the distance.
pub spec fn rounded_difference(charged: Rate, due: Rate, distance: Kilometres) -> Int {
  ((charged.units - due.units) * distance.units + 50_000).floor_div(100_000)
}

// Returns the rate difference times the distance, in cents, with halves going up. It's negative if
// the due rate is the higher one, and none if it doesn't fit in an Int.
pub fn overcharge(charged: Rate, due: Rate, distance: Kilometres) -> Int? {
  spec exact = (charged.units - due.units) * distance.units
  spec rounded = rounded_difference(charged, due, distance)

  claim (result is not none) == (Int.min_value() <= rounded <= Int.max_value())
  claim if result is some(cents) { cents == rounded }

  // Rounding costs the driver less than half a cent, and the operator at most half.
  claim if result is some(cents) { -50_000 <= exact - cents * 100_000 < 50_000 }

  parts = i128(charged.units - due.units) * i128(distance.units)
  Int.of((parts + parts_per_cent / 2).floor_div(parts_per_cent))
}
