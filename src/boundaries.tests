import random

const hundred = Chain { sensors: 100, per_line: 10, spacing: 0.02 }

// Air down to 0.3 m, snow down to 0.5 m and ice down to 1.7 m. `cold` is the ice's slope in °C/m.
fn column(cold: Celsius) -> List<Reading> {
  step = cold.div(50, :half_even)
  List.filled_by(100, sensor => {
    Reading.of(-1.8 - step * (85 - sensor).clamp(0, 60) - step * 7 * (25 - sensor).clamp(0, 10))
  })
}

const truth = Boundaries { surface: 0.3, ice_top: 0.5, ice_bottom: 1.7 }

test "a winter profile gives both thicknesses" {
  found = locate(column(each(3.0, 10.0, 25.0)), hundred)
  expect found == truth
  expect found.snow() == 0.2 and found.ice() == 1.2
}

test "temperatures that are too uniform give none" {
  found = locate(column(each(0.0, 0.1, 1.0)), hundred)
  expect found.snow() is none and found.ice() is none
}

fn locate_values(values: [Celsius], spacing: chain.Spacing) -> Boundaries {
  profile = values.map(value => Reading.of(value))
  locate(profile, Chain { sensors: profile.size, per_line: profile.size, spacing })
}

test "a cold night in summer gives no thickness" {
  // The cold has gone 0.15 m into wet snow, and the bend there looks like the top of the ice.
  snow: List<Celsius> = [-1.27, -0.74, -0.21, -0.11, -0.01, 0.09, 0.19]
  ice = List<Celsius>.filled_by(10, at => 0.01 - Celsius.units(1800 * at))
  sea = List<Celsius>.filled(2, each(-1.8, -2.4))
  found = locate_values(List<Celsius>.filled(11, -1.8) + snow + ice + sea, 0.05)
  expect found == Boundaries { surface: 0.5, ice_top: none, ice_bottom: none }
}

// Air that's `span` colder than the sea, over 0.1 m of snow and 0.5 m of ice that share the span.
fn young_ice(span: Celsius, sea: Celsius) -> Boundaries {
  values = List<Celsius>.filled_by(50, sensor => {
    sea - (span * (5 * (15 - sensor).clamp(0, 5) + (40 - sensor).clamp(0, 25))).div(50, :half_even)
  })

  locate_values(values, 0.02)
}

test "a thickness needs readings that span 2.5 °C" {
  expect young_ice(2.5, -1.8) == Boundaries { surface: 0.2, ice_top: 0.3, ice_bottom: 0.8 }
  expect young_ice(2.49, -1.8) == Boundaries { surface: 0.2, ice_top: none, ice_bottom: 0.8 }
}

test "and one that's colder than any seawater" {
  expect young_ice(2.6, 0.09).snow() == 0.1
  expect young_ice(2.6, 0.1).snow() is none
}

test "a few failed sensors anywhere, whatever they read, move nothing" {
  var profile = column(10)
  first = each(0..98)
  for sensor in first..first + 3 { profile[sensor] = :stuck(-40) }
  expect locate(profile, hundred) == truth
}

// This profile is exact, and its sensors are close. In others, a missing line can move a boundary.
test "in one clean profile, 20 missing sensors may hide a boundary, but don't move one" {
  var profile = column(10)
  first = each(0..80)
  for sensor in first..first + 20 { profile[sensor] = :missing }
  found = locate(profile, hundred)
  expect found.surface is none or found.surface == truth.surface
  expect found.ice_top is none or found.ice_top == truth.ice_top
  expect found.ice_bottom is none or found.ice_bottom == truth.ice_bottom
  if 30 <= first <= 60 { expect found == truth }
}

test "a boundary in the middle of a missing line is unknown" {
  var profile = column(10)
  for sensor in 75..95 { profile[sensor] = :missing }
  expect locate(profile, hundred) == Boundaries { ..truth, ice_bottom: none }
}

test "boundaries are crossed if any two are out of order, but bare ice isn't" {
  expect not truth.is_crossed() and not Boundaries { ..truth, surface: 0.5 }.is_crossed()
  expect Boundaries { ..truth, surface: 0.501 }.is_crossed()
  expect Boundaries { ..truth, ice_bottom: 0.5 }.is_crossed()
  expect Boundaries { surface: 1.7, ice_top: none, ice_bottom: 1.7 }.is_crossed()
}

test "any readings can be searched" (profile: [Reading; 12], spacing: chain.Spacing) {
  _ = locate(profile, Chain { sensors: 12, per_line: 12, spacing })
}

// A steady winter profile, and where its snow really begins and ends.
data Floe {
  chain: Chain,
  profile: List<Reading>,
  surface: Meters,
  ice_top: Meters,
  ice_slope: F64,  // in °C/m
  noise: Celsius,
}

const spacings: List<chain.Spacing> = [0.01, 0.02, 0.05, 0.1, 0.2]

// The snow is seven times as steep as the ice, and each sensor is off by up to `noise`.
fn draw_floe(edit rng: random.Rng, spacing: chain.Spacing, snow_mm: Int, noise: Celsius) -> Floe {
  surface_mm = rng.between(400, 800)
  ice_top_mm = surface_mm + snow_mm
  ice_mm = rng.between(900, 1500)
  chill = Celsius.units(rng.between(100_000, 360_000))
  sensors = (ice_top_mm + ice_mm + 600) / spacing.units
  profile = List.filled_by(sensors, sensor => {
    snow_below = (ice_top_mm - sensor * spacing.units).clamp(0, snow_mm)
    ice_below = (ice_top_mm + ice_mm - sensor * spacing.units).clamp(0, ice_mm)
    cooling = (chill * (7 * snow_below + ice_below)).div(7 * snow_mm + ice_mm, :half_even)
    Reading.of(-1.8 - cooling + Celsius.units(rng.between(-noise.units, noise.units)))
  })

  Floe {
    chain: Chain { sensors, per_line: sensors, spacing },
    profile,
    surface: Meters.units(surface_mm),
    ice_top: Meters.units(ice_top_mm),
    ice_slope: F64(chill.units) / 10.0 / F64(7 * snow_mm + ice_mm),
    noise,
  }
}

// The snow holds up to three sensors, and one sensor near it may have failed.
fn draw_thin_snow(edit rng: random.Rng, spacing: chain.Spacing, noise: Celsius) -> Floe {
  snow_mm = rng.below(3 * spacing.units)
  var floe = draw_floe(edit rng, spacing, snow_mm, noise)
  failed = floe.surface.units / spacing.units + rng.between(-2, 4)
  if rng.chance(0.25) { floe.profile[failed] = :stuck(-40) }
  floe
}

fn Floe.good_depths(self) -> List<Meters> {
  readings.good_samples(@profile).map(sample => @chain.depth_of(sample.sensor))
}

// NOTES.md lets a sensor be 1 cm on the wrong side of a boundary, or half a spacing if that's less.
fn Floe.is_at_boundary(self, distance: Meters) -> Bool {
  distance <= 0.01 and distance * 2 <= @chain.spacing
}

// Further off, a sensor in the air has to match the line beneath the surface to within 0.15 °C.
// Noise can move both its reading and the air's mean.
fn Floe.matches_snow(self, depth: Meters) -> Bool {
  spacing = spacing_of(@chain)
  points = points_of(readings.good_samples(@profile), spacing)
  surface = layers.propose(points, spacing).surface else return false
  point = points[@good_depths().find(depth) else return false]
  off_line = (point.temperature - surface.lower.temperature_at(point.depth)).abs()
  off_line <= 0.15 + 2.0 * F64(@noise.units) / 10_000.0
}

// For one in the ice, the true slope has to change its reading by at most `margin` °C on the way.
// The depth was rounded, and noise moves the reading against each of two lines that it moves too.
fn Floe.matches_above(self, distance: Meters, margin: F64) -> Bool {
  unrounded = (F64(distance.units) - 0.5) / 1000.0
  unrounded * @ice_slope <= margin + 4.0 * F64(@noise.units) / 10_000.0
}

// The noise in the readings, and how far on the wrong side it may hide a sensor on any slope.
const noise_and_leeway: List<(Celsius, Meters)> = [(0, 0.02), (0.05, 0.04)]

test "no surface has a sensor that's in the air clearly below it" (seed: u64) {
  var rng = random.new(seed)
  for spacing in spacings {
    for (noise, leeway) in noise_and_leeway {
      floe = draw_thin_snow(edit rng, spacing, noise)
      found = locate(floe.profile, floe.chain)
      air = floe.good_depths().filter(depth => depth <= floe.surface)
      if found.ice_top is some(top) { expect air.all(depth => depth <= top + leeway) }
      surface = found.surface else continue
      expect air.all(depth => depth <= surface + leeway)
      expect air.all(depth => floe.is_at_boundary(depth - surface) or floe.matches_snow(depth))
    }
  }
}

fn expect_no_ice_above_top(floe: Floe, leeway: Meters, margin: F64) {
  top = locate(floe.profile, floe.chain).ice_top else return
  ice = floe.good_depths().filter(depth => depth >= floe.ice_top)
  expect ice.all(depth => depth >= top - leeway)
  expect ice.all(
    depth => floe.is_at_boundary(top - depth) or floe.matches_above(top - depth, margin)
  )
}

test "no top of the ice has a sensor that's in the ice clearly above it" (seed: u64) {
  var rng = random.new(seed)
  for spacing in spacings {
    for (noise, leeway) in noise_and_leeway {
      for _ in 0..5 {
        expect_no_ice_above_top(draw_thin_snow(edit rng, spacing, noise), leeway, 0.15)
      }
    }
  }
}

test "nor does the top of bare ice, when the air has just turned warmer" (seed: u64) {
  var rng = random.new(seed)
  for spacing in spacings {
    var floe = draw_floe(edit rng, spacing, 0, 0)
    air = floe.profile[0].value() else panic("the top sensor has a value")
    warmer = Reading.of(air + Celsius.units(rng.below(30_000)))
    for sensor in 0..floe.ice_top.units.ceil_div(spacing.units) { floe.profile[sensor] = warmer }
    expect_no_ice_above_top(floe, 0.05, 0.3)
  }
}

test "noise on a coarse chain never turns most of the ice into snow" (seed: u64) {
  var rng = random.new(seed)
  for _ in 0..50 {
    floe = draw_thin_snow(edit rng, if rng.chance(0.5) { 0.1 } else { 0.2 }, 0.15)
    top = locate(floe.profile, floe.chain).ice_top else continue
    expect floe.good_depths().all(depth => depth < floe.ice_top or depth >= top - 0.5)
  }
}

// This knows nothing of the fit or of the air's mean, which the claims share with the code.
test "in any weather, no surface is far above a sensor that reads the same as all above it" (
  seed: u64,
) {
  var rng = random.new(seed)
  for spacing in spacings {
    var floe = draw_thin_snow(edit rng, spacing, 0.1)
    change = Celsius.units(rng.between(-80_000, 80_000))
    for sensor in 0..=floe.surface.units / spacing.units {
      floe.profile[sensor] = Reading.of(floe.profile[sensor].if_good().map(air => change + air))
    }

    surface = locate(floe.profile, floe.chain).surface else continue
    first_below = (surface + 0.04).units / spacing.units + 1
    samples = readings.good_samples(floe.profile)
    end = samples.find_where(sample => sample.sensor >= first_below) else continue
    values = samples[..end + 1].map(sample => Celsius(sample.temperature)).sorted()
    expect values[end] - values[0] >= 0.3
  }
}

// Refusing everything would pass the tests of thin snow.
test "ordinary noise seldom empties a row with bare ice or deep snow" {
  spacing = each(spacings)
  is_bare = each(true, false)
  var rng = random.new(1), known = 0
  for _ in 0..100 {
    snow_mm = if is_bare { 0 } else { 3 * spacing.units + rng.below(100) }
    floe = draw_floe(edit rng, spacing, snow_mm, 0.1)
    if locate(floe.profile, floe.chain).snow() is not none { known += 1 }
  }

  expect known >= 88  // On a coarse chain, the fit misses up to 10 that no sensor contradicts.
}

test "a surface that's dropped leaves the top of the ice under the snow, and the bottom" {
  // With air this cold, the snow's line meets it a whole sensor too high.
  var profile = column(10)
  for sensor in 0..=15 { profile[sensor] = :good(-29.2) }
  expect locate(profile, hundred) == Boundaries { ..truth, surface: none }
}

test "noise in the air doesn't hide that a sensor below the surface is in it" {
  var profile = column(10)
  for sensor in 0..=15 { profile[sensor] = :good(-29.2) }
  profile[each(0..=15)] = :good(each(-29.4, -29.0))
  expect locate(profile, hundred).surface is none
}

test "snow under warm air may pass through the air's temperature further down" {
  var profile = column(10)
  for sensor in 0..20 {
    profile[sensor] = :good(-13.8 - Celsius.units(14_000) * max(sensor - 15, 0))
  }

  expect locate(profile, hundred) == truth
}

test "air isn't ice just because the ice's line, drawn far up, crosses its temperature" {
  // The snow puts the air at -16.2 °C, which the ice's line reaches at 0.26 m.
  var profile = column(10)
  for sensor in 0..25 {
    profile[sensor] = :good(-13.8 - Celsius.units(8000) * min(25 - sensor, 3))
  }

  expect locate(profile, hundred) == Boundaries { ..truth, surface: 0.44 }
}

test "the bottom of the ice isn't taken for its top" {
  profiles: List<List<Celsius?>> = [
    [-35.43, -35.43, -35.41, -35.4, -21.8, -17.12, -12.5, none, -3.08, -1.84, -1.81],
    [-20.1, -19.99, -20, -19.61, -12.69, -9.6, none, -3.92, -1.76, -1.89],
  ]
  profile = each(profiles).map(value => Reading.of(value))
  coarse = Chain { sensors: profile.size, per_line: profile.size, spacing: 0.2 }
  expect locate(profile, coarse).ice_top is none
}

test "snow that's deeper than 0.6 m still has a top of the ice, on ice that's colder than the sea" {
  var rng = random.new(1)
  floe = draw_floe(edit rng, each(0.02, 0.1), 800, 0)
  expect locate(floe.profile, floe.chain).ice_top is some(top)
    and (top - floe.ice_top).abs() <= 0.01
}

test "a sensor from the snow in the air's line doesn't hide that one below the surface is air" {
  // The air's line takes in the sensor at 0.8 m, and meets the ice's 3 cm above the one at 0.6 m.
  air = List<Celsius>.filled(4, -16.3)
  found = locate_values(air + [-15.64, -11.86, -9.73, -7.6, -5.47, -3.34, -1.8, -1.8], 0.2)
  expect found == Boundaries { surface: none, ice_top: none, ice_bottom: 1.945 }
}

test "deep snow on ice that's as warm as the sea isn't thin snow on thin ice" {
  // The snow runs from 0.15 to 0.7 m, and its slope eases all the way. The ice can't be seen.
  snow: List<Celsius> = [-5.38, -4.5, -3.88, -3.44, -3.06, -2.75, -2.56, -2.31, -2.12, -2, -1.81]
  ice = List<Celsius>.filled(8, -1.75)
  found = locate_values(List<Celsius>.filled(4, -6.44) + snow + [-1.81] + ice, 0.05)
  expect found.ice_top is none and found.ice_bottom is none
}

// From the air to the sea, the slope eases from `gentle + extra` toward `gentle`, in °C/m. It
// changes by less than threefold in any 0.2 m.
fn draw_curve(edit rng: random.Rng, spacing: chain.Spacing) -> List<Celsius> {
  (surface, thickness) = (0.3 + 0.2 * rng.float(), 0.4 + 1.6 * rng.float())
  (gentle, extra) = (1.0 + 2.0 * rng.float(), 10.0 + 20.0 * rng.float())
  easing = 0.19 + 0.1 * rng.float()
  List.filled_by(3000 / spacing.units, sensor => {
    depth = (F64(sensor * spacing.units) / 1000.0 - surface).clamp(0.0, thickness)
    curve = (-depth / easing).exp() - (-thickness / easing).exp()
    chill = gentle * (thickness - depth) + extra * easing * curve
    Celsius.from_float(-1.8 - chill, :half_even) else panic("it's a few tens of degrees at most")
  })
}

test "a slope that eases smoothly has no top of the ice part of the way down" (seed: u64) {
  var rng = random.new(seed)
  for spacing in spacings[..4] {
    for _ in 0..5 {
      found = locate_values(draw_curve(edit rng, spacing), spacing)
      expect found.ice_top is none or found.ice_top == found.surface
    }
  }
}

// A sensor that's close under the true top may still draw it down to itself.
test "one sensor under the snow that's up to 2 °C off never takes the top far down" (seed: u64) {
  var rng = random.new(seed)
  for spacing in spacings {
    for noise in List<Celsius>.filled_by(10, at => Celsius.units(at % 2 * 500)) {
      snow_mm = rng.below(4) * 100
      var floe = draw_floe(edit rng, spacing, snow_mm, noise)
      sensor = rng.between(floe.ice_top.units.ceil_div(spacing.units), floe.chain.sensors - 1)
      error = Celsius.units(rng.between(-20_000, 20_000))
      floe.profile[sensor] = Reading.of(floe.profile[sensor].value().map(real => real + error))
      readings.mark_spikes(edit floe.profile)
      top = locate(floe.profile, floe.chain).ice_top else continue
      expect top - floe.ice_top <= max(0.1, Meters(spacing) * 4)
    }
  }
}

// Bare ice's line runs on up from 0.5 m, except that the sensor at 0.48 m is `odd` °C off it, and
// those above that are `above` °C off it, from the lowest up. The air reads the same as the last.
fn top_under(odd: Celsius, above: [Celsius]) -> Meters? {
  values = List<Celsius>.filled_by(100, at => {
    sensor = max(at, 24 - above.size)
    off: Celsius = if sensor > 24 { 0 } else if sensor == 24 { odd } else { above[23 - sensor] }
    -1.8 - Celsius.units(3000 * max(85 - sensor, 0)) + off
  })

  locate_values(values, 0.02).ice_top
}

// Refusing every top under a short line of snow would pass the test before.
test "snow that's two spacings deep still has a top" {
  expect top_under(each(-0.9, -1.5, -3.0), [each(-1.5, -2.0, -4.0)]) == 0.5
}

test "a bend is one sensor's if the two above it are within 0.6 °C of the ice's line" {
  near: Celsius = each(-0.59, 0.59)
  far: Celsius = each(-0.61, 0.61)
  expect top_under(-3, [near, each(-0.59, 0.59), -3]) is none
  expect top_under(-3, [near, far, -3]) == 0.5
  expect top_under(-3, [far, near, -3]) == 0.5
}

// The claim would also hold if every top were emptied.
test "whatever made a gap, it empties just a top that's within two spacings, and nothing else" {
  failed = each(Reading.missing, Reading.stuck(-40), Reading.spike(0), Reading.out_of_range(85))
  first = each(27, 28, 29)
  count = each(10, 11, 12)
  var profile = column(10)
  for sensor in first..first + count { profile[sensor] = failed }
  ice_top: Meters? = if first <= 27 and count >= 11 { none } else { truth.ice_top }
  expect locate(profile, hundred) == Boundaries { ..truth, ice_top }
}

test "so does a gap above the top, or one at either end of the chain" {
  (first, end, is_beside) = each(
    (13, 24, true),
    (12, 23, false),
    (0, 24, true),
    (0, 23, false),
    (27, 100, true),
    (28, 100, false),
  )
  var profile = column(10)
  for sensor in first..end { profile[sensor] = :missing }
  expect locate(profile, hundred).ice_top == if is_beside { none } else { truth.ice_top }
}

test "one cold sensor at the bottom of the ice, or just under it, doesn't make that its top" {
  lower_chains: List<List<Celsius>> = [
    [-29.0016, -22.5474, -16.2247, -9.842, -3.4322, -2.622, -1.7861],
    [-13.61, -11.6, -9.58, -7.57, -5.55, -4.88, -1.8, -1.8, -1.8, -1.8],
  ]
  lower_chain = each(lower_chains)
  air = List.filled(4, lower_chain[0] - 2)
  expect locate_values(air + lower_chain, 0.2).ice_top is none
}

// Why the top is emptied in a profile whose values are written as in a log.
fn reason_for(values: Str, spacing: chain.Spacing) -> empty_top.Reason? {
  profile = values.split(',').map(value => Reading.of(Celsius.read(value)))
  whole_chain = Chain { sensors: profile.size, per_line: profile.size, spacing }
  empty_top.find_reason(examine(readings.good_samples(profile), whole_chain))
}

test "each reason for an empty top has a profile that shows it" {
  sea = ",-1.8,-1.8,-1.8,-1.8"
  ice = ",-9,-8,-7,-6,-5,-4,-3" + sea
  expect reason_for("-24,-24,-24,-24,-17,-10{ice}", 0.1) is none
  expect reason_for("-2.4,-2.4,-2.4,-1.4,-0.4,-0.2,0,0.2,0.4", 0.1) == :too_uniform
  expect reason_for("-35.43,-35.43,-35.41,-35.4,-21.8,-17.12,-12.5,,-3.08,-1.84,-1.81", 0.2)
    == :at_the_sea
  expect reason_for("-12,-12,-12,-12,-10{ice}", 0.1) == :at_wrong_surface
  expect reason_for("-9,-9,-9,-9,-10{ice}", 0.1) == :ice_above
  expect reason_for("-14,-14,-14,-13,-12,-14,-10{ice}", 0.1) == :from_one_sensor
  expect reason_for("-21.9,-21.9,-21.9,-20.4,-17.4,-14.4,-11.4,-8.4,,,,,,,,{sea}{sea}", 0.1)
    == :bare_without_bottom
  expect reason_for("-24,-24,-24,-24,-17,-10,-9,,,,-5,-4,-3{sea}", 0.1) == :beside_a_gap
}
