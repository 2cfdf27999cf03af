const hundred = Chain { sensors: 100, per_line: 10, spacing: 0.02 }

// Air down to 0.3 m, snow down to 0.5 m and ice down to 1.7 m. `cold` is the ice's slope in °C/m.
fn column(cold: Celsius) -> List<Reading> {
  step = cold.div(50, :half_even)
  List.filled_by(100, sensor => {
    Reading.of(-1.8 - step * (85 - sensor).clamp(0, 60) - step * 7 * (25 - sensor).clamp(0, 10))
  })
}

const truth = Boundaries { surface: 0.3, ice_top: 0.5, ice_bottom: 1.7 }

test "a winter profile gives both thicknesses" {
  found = locate(column(each(3.0, 10.0, 25.0)), hundred)
  expect found == truth
  expect found.snow() == 0.2 and found.ice() == 1.2
}

test "temperatures that are too uniform give none" {
  found = locate(column(each(0.0, 0.1, 1.0)), hundred)
  expect found.snow() is none and found.ice() is none
}

test "a few failed sensors anywhere, whatever they read, move nothing" {
  var profile = column(10)
  first = each(0..98)
  for sensor in first..first + 3 { profile[sensor] = :stuck(-40) }
  expect locate(profile, hundred) == truth
}

test "a missing line may hide a boundary, but never moves one" {
  var profile = column(10)
  first = each(0..80)
  for sensor in first..first + 20 { profile[sensor] = :missing }
  found = locate(profile, hundred)
  expect found.surface is none or found.surface == truth.surface
  expect found.ice_top is none or found.ice_top == truth.ice_top
  expect found.ice_bottom is none or found.ice_bottom == truth.ice_bottom
  if 30 <= first <= 60 { expect found == truth }
}

test "a boundary in the middle of a missing line is unknown" {
  var profile = column(10)
  for sensor in 75..95 { profile[sensor] = :missing }
  expect locate(profile, hundred) == Boundaries { ..truth, ice_bottom: none }
}

test "any readings can be searched" (profile: [Reading; 12], spacing: chain.Spacing) {
  _ = locate(profile, Chain { sensors: 12, per_line: 12, spacing })
}
