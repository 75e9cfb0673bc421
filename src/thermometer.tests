test "water boils at 100 degrees by the sea, and a degree lower every 300 m" {
  expect measure(0, standard_pressure, 0) == 10_000
  expect measure(2400, standard_pressure, 0) == 9200
  expect raw_height(9200) == 2400
}

test "a storm of 10 hPa passes for a climb of 90 m" {
  expect measure(2400, standard_pressure - 100, 0) == 9170
  expect raw_height(9170) == 2490
}

test "a reading is within the stated error" (height: Height, pressure: Pressure, slip: Slip) {
  exact = 100.0 - F64(height) / 300.0 + 0.03 * (F64(pressure) / 10.0 - 1013.0)
  degrees = F64(measure(height, pressure, slip)) / 100.0
  expect (degrees - exact).abs() <= F64(stated_error) / 100.0 + 1e-9
}
