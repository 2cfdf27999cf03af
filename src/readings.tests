fn spikes(values: [Celsius?]) -> List<Int> {
  var readings = values.map(value => Reading.of(value))
  mark_spikes(edit readings)
  var found = List<Int>()
  for sensor, reading in readings {
    if reading is :spike(_) { found.push(sensor) }
  }

  found
}

test "the codes that failed sensors send are out of range" {
  expect Reading.of(each(85.0, -99.0, -127.0, 60.0001, -80.0001)) is :out_of_range(_)
  expect Reading.of(each(-80.0, -1.8, 60.0)) is :good(_)
  expect Reading.of(none) == :missing
}

test "the bends of a winter profile aren't spikes" {
  expect spikes([-30, -30, -30, -24, -18, -12, -10, -8, -6, -4, -2, -2, -2]).is_empty()
}

test "one wrong sensor is found wherever it is, and no other is blamed" {
  var values: List<Celsius?> = [-30, -30, -30, -24, -18, -12, -10, -8, -6, -4, -2, -2, -2]
  sensor = each(0..13)
  values[sensor] = each(15.0, -50.0)
  expect spikes(values) == [sensor]
}

test "in steep snow, the sensor that's out of line is the one that's blamed" {
  expect spikes([-30, -28, -26, -24, -25, -20, -18, -16, -14]) == [4]
}

test "two wrong sensors side by side are both found" {
  expect spikes([-9, -8, -7, 0, 0, -4, -3, -2]) == [3, 4]
}

test "a block of wrong sensors, or a cold layer in the snow, doesn't make its neighbors spikes" {
  expect spikes([0, 0, 0, -20, -15, -10, -9, -8, -7, -6]).is_empty()
  expect spikes([-10, -10, -10, -13, -16, -19, -16, -13, -10, -9, -8]).is_empty()
}

test "the step across a missing line isn't a spike" {
  expect spikes([-30, -30, -30, none, none, none, none, -2, -2, -2]).is_empty()
  expect spikes([-30, -30, -30, none, none, none, none, -2]).is_empty()
}

test "any values can be screened" (values: List<Celsius?>) { _ = spikes(values) }

test "a spike is more than 0.5 °C out" {
  expect spikes([-9, -9, -9, each(-9.5, -8.5), -9, -9, -9]).is_empty()
  expect spikes([-9, -9, -9, each(-9.51, -8.49), -9, -9, -9]) == [3]
}
