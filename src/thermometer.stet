// The boiling point of water, and the thermometer that reads it.

// Metres above the sea.
pub type Height = Int where 0 <= it <= 4000

// The weather's part of the air pressure, as a barometer at sea level would show it, in tenths of
// a hectopascal.
pub type Pressure = Int where 9500 <= it <= 10_700

// Hundredths of a degree Celsius, which is the finest that the scale can be read.
pub type Temperature = Int where 8000 <= it <= 10_300

pub const standard_pressure = 10_130

// The error that's engraved on the thermometer, in hundredths of a degree either way.
pub const stated_error = 2

// Each hundredth of a degree is worth this much height.
pub const metres_per_mark = 3

// How far off the mercury stands at one boiling, in thirtieths of a mark. Rounding to the nearest
// mark can add another half of one, which makes up the stated error.
pub const max_slip = 45
pub type Slip = Int where -max_slip <= it <= max_slip

// Water boils at 100 °C, less 1 °C for every 300 m, plus 0.03 °C for every hectopascal above 1013.
// A reading is true if it's within 0.02 °C of that. This counts in 3000ths of a degree.
pub spec fn is_true_reading(temperature: Int, height: Int, pressure: Int) -> Bool {
  exact = 100 * 3000 - height * 10 + (pressure - 10_130) * 9
  exact - 60 <= temperature * 30 <= exact + 60
}

pub fn measure(height: Height, pressure: Pressure, slip: Slip) -> Temperature {
  claim is_true_reading(result, height, pressure)

  decimetres = 10 * height + false_decimetres(pressure) + slip
  10_000 - (decimetres + 15).floor_div(30)
}

// How much higher than the truth this pressure makes a place seem.
pub fn false_decimetres(pressure: Pressure) -> Int { 9 * (standard_pressure - pressure) }

// The height that a reading would mean if there were no weather.
pub fn raw_height(temperature: Temperature) -> Int { (10_000 - temperature) * metres_per_mark }

// In the same weather, a place that's more than 12 m higher never seems as low.
pub proof fn higher_never_seems_lower(low: Height, high: Height, air: Pressure, a: Slip, b: Slip) {
  require high > low + 12
  claim raw_height(measure(high, air, a)) > raw_height(measure(low, air, b))
}
