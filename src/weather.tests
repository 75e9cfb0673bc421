import random

fn weather_of(seed: Int) -> Weather {
  var rng = random.new(seed)
  Weather(edit rng)
}

test "the pressure never jumps by more than 2.5 hPa in an hour" (seed: Int) {
  pressures = weather_of(seed).pressures
  for hour in 1..hour_count { expect (pressures[hour] - pressures[hour - 1]).abs() <= 25 }
}

test "every survey has enough weather to pass for 60 m of height" {
  for seed in 0..500 {
    pressures = weather_of(seed).pressures
    expect pressures.max() is some(high) and pressures.min() is some(low) and high - low > 67
  }
}

test "storms come with low pressure, and clear skies with high" (seed: Int) {
  weather = weather_of(seed)
  for hour, sky in weather.skies {
    if sky is :storm { expect weather.pressures[hour] < standard_pressure }
    if sky is :clear { expect weather.pressures[hour] > standard_pressure }
  }
}
