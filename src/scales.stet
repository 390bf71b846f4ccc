// Temperature scales, and the one unit in which they can all be compared exactly.
//
// That unit is the tick, 1/144,000,000 of a Celsius degree, counted from the freezing point of
// water. A millionth of a degree on any scale is a whole number of ticks, so converting never
// rounds. It's also a multiple of four, so every mark on a scale and every halfway point is an even
// tick, and each odd tick can stand for all the real temperatures between its two neighbors.

part proofs/scales

pub type Degrees = Decimal(6)

// A number that's small enough to be converted to ticks.
pub type Temperature = Degrees where -1_000_000 <= it <= 1_000_000

pub const absolute_zero = -273_150_000 * 144

pub table Scale | symbol: Str | ticks_per_millionth: Int | zero: Int {
  celsius       | "C"         | 144                      | 0
  fahrenheit    | "F"         | 80                       | -32_000_000 * 80
  reaumur       | "R"         | 180                      | 0
  kelvin        | "K"         | 144                      | absolute_zero
}

pub fn Scale.ticks(self, degrees: Degrees) -> Int { @zero + degrees.units * @ticks_per_millionth }

// The tick that stands for `total / parts` ticks: that number itself if it's an even tick, and
// otherwise the odd one between the even ticks on either side.
pub spec fn tick_of(total: Int, parts: Int) -> Int {
  opaque
  if parts <= 0 { return 0 }

  below = 2 * total.floor_div(2 * parts)
  if below * parts == total { below } else { below + 1 }
}

// That tick compares with each mark and halfway point just as the exact fraction does, so every
// step rounds the two alike.
pub proof fn tick_is_exact(total: Int, parts: Int, even: Int) {
  require parts > 0, even % 2 == 0
  claim (tick_of(total, parts) >= even) == (total >= even * parts)
  claim (tick_of(total, parts) > even) == (total > even * parts)
}

// The floor and the ceiling count pairs of ticks. If the quotient is an even tick, each is half of
// it. Otherwise they're halves of the even ticks on either side, and add up to the odd one between.
pub fn divide_ticks(total: Int, parts: Int) -> Int {
  require parts > 0
  claim result == tick_of(total, parts)

  if parts == 1 { total } else { total.floor_div(2 * parts) + total.ceil_div(2 * parts) }
}

// Two numbers are the same count of ticks exactly when the textbook formula converts one to the
// other.
pub proof fn conversions_are_exact(celsius: Temperature, other: Temperature) {
  spec ticks = Scale.celsius.ticks(celsius)
  claim (Scale.fahrenheit.ticks(other) == ticks)
    == (5 * (other.units - 32_000_000) == 9 * celsius.units)
  claim (Scale.reaumur.ticks(other) == ticks) == (5 * other.units == 4 * celsius.units)
  claim (Scale.kelvin.ticks(other) == ticks) == (other.units == celsius.units + 273_150_000)
}

// Below -90 °C or above 60 °C, as each scale writes those.
pub spec fn is_beyond_weather(value: Degrees, scale: Scale) -> Bool {
  match scale {
    :celsius => value < -90 or value > 60
    :fahrenheit => value < -130 or value > 140
    :reaumur => value < -72 or value > 48
    :kelvin => value < 183.15 or value > 333.15
  }
}

// How many decimal places it takes to write this number exactly.
pub fn places_of(degrees: Degrees) -> Int {
  (_, fraction) = degrees.text().without_trailing_zeros().cut('.')
  fraction?.size else 0
}

// Writes a number with this many decimal places, or with more if it needs them.
pub fn with_places(degrees: Degrees, places: Int) -> Text {
  text = degrees.text()
  shown = max(places, places_of(degrees))
  text[..text.size - (Degrees.places - shown)].trim_suffix(".")
}
