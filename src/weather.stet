// The true weather of one survey: a pressure for each hour, which is the same all over the range.
import math { tau }
import random { Rng }
import ./calendar { Hour, hour_count }
import ./thermometer { Pressure, standard_pressure }

// What she can see of the weather. `sight` is in map squares.
pub table Sky | title: Str | sight: Int {
  clear       | "Clear"    | 5
  fair        | "Fair"     | 4
  overcast    | "Overcast" | 4
  rain        | "Rain"     | 3
  storm       | "Storm"    | 2
}

pub data Weather { pressures: [Pressure; hour_count], skies: [Sky; hour_count] }

// `size` is in tenths of a hectopascal, and `period` is in hours.
data Wave { size: F64, period: F64, phase: F64 }

// Long swells carry the highs and lows, and short ones keep a trend from being a safe bet.
const swells = [(110.0, 240.0), (120.0, 150.0), (75.0, 95.0), (14.0, 55.0), (2.0, 20.0)]

fn Wave.new(edit rng: Rng, size: F64, period: F64) -> Wave {
  Wave {
    size: size * (0.7 + 0.6 * rng.float()),
    period: period * (0.8 + 0.4 * rng.float()),
    phase: tau * rng.float(),
  }
}

fn Wave.at(self, hour: Int) -> F64 { @size * (tau * F64(hour) / @period + @phase).sin() }

table sky_for(fairness: Int) -> Sky {
  120..     => :clear
  20..120   => :fair
  -70..20   => :overcast
  -160..-70 => :rain
  else      => :storm
}

pub fn Weather.new(edit rng: Rng) -> Weather {
  waves = swells.map(((size, period)) => Wave(edit rng, size, period))

  // Damp air clouds the sky too, so the sky hints at the pressure and doesn't measure it.
  damp = Wave(edit rng, 90.0, 37.0)
  var weather = Weather { pressures: [standard_pressure; hour_count], skies: [:fair; hour_count] }
  for hour in 0..hour_count {
    swing = whole(waves.sum(wave => wave.at(hour)))
    weather.pressures[hour] = standard_pressure + swing
    weather.skies[hour] = sky_for(swing - whole(damp.at(hour)))
  }

  weather
}

fn whole(swing: F64) -> Int { swing.round().to_int() else panic("a wave's size is finite") }
