// The boundaries that a profile really shows. src/layers.stet proposes them in floating point, and
// this module keeps only those that the readings bear out, in exact arithmetic. The top of
// the ice has more to pass, in src/empty_top.stet.
import ./chain { Celsius, Chain, Meters }
import ./empty_top { Evidence }
import ./layers { Bend, Proposal }
import ./readings { Reading, Sample }
import ./segments { Point }
import ./wrong_side

// Depths below the top sensor. Each is none if the profile doesn't show it.
pub data Boundaries { surface: Meters?, ice_top: Meters?, ice_bottom: Meters? }

// A boundary needs two good readings within `contrast_reach` of it that differ by this much.
const least_contrast: Celsius = 0.5
const contrast_reach: Meters = 0.3

// It also needs a good sensor this close on each side, so that it's never placed in a missing line.
const support_reach: Meters = 0.1

// The top of the ice needs good readings that span this much. A summer profile spans about 2 °C.
const least_span: Celsius = 2.5

// Both thicknesses are known just when their two boundaries are.
pub fn Boundaries.snow(self) -> Meters? { (try @ice_top) - (try @surface) }

pub fn Boundaries.ice(self) -> Meters? { (try @ice_bottom) - (try @ice_top) }

fn Boundaries.is_crossed(self) -> Bool {
  (@snow() is some(snow) and snow < 0)
    or (@ice() is some(ice) and ice <= 0)
    or (@surface is some(surface) and @ice_bottom is some(bottom) and bottom <= surface)
}

pub fn locate(profile: [Reading], chain: Chain) -> Boundaries {
  require profile.size == chain.sensors

  claim if result.surface is some(depth) { is_evident(profile, chain, depth) }
  claim if result.ice_top is some(depth) { is_evident(profile, chain, depth) }
  claim if result.ice_bottom is some(depth) { is_evident(profile, chain, depth) }
  claim if has_narrow_span(profile) or is_summer(profile) {
    result.snow() is none and result.ice() is none
  }

  claim if result.snow() is some(thickness) { thickness >= 0 }
  claim if result.ice() is some(thickness) { thickness > 0 }
  claim if result.surface is some(surface) and result.ice_bottom is some(bottom) {
    surface < bottom
  }

  // A row only says that there's no snow if it shows the ice all the way down.
  claim if result.snow() == 0 { result.ice() is not none }

  // Whatever the fit makes of the sensors around a gap, the top isn't put in it or beside it.
  claim if result.ice_top is some(depth) { is_clear_of_gaps(profile, chain, depth) }

  // This carries the claims of `locate_among` over to every good sensor.
  claim result == locate_among(readings.good_samples(profile), chain)

  locate_among(readings.good_samples(profile), chain)
}

// What a failed sensor reads, and how it failed, make no difference to any boundary.
pub proof fn failed_sensors_are_ignored(a: [Reading], b: [Reading], chain: Chain) {
  require a.size == chain.sensors and readings.agree_where_good(a, b)
  claim if locate(a, chain) returns in_a and locate(b, chain) returns in_b { in_a == in_b }

  readings.same_good_samples(a, b)
}

fn locate_among(samples: [Sample], chain: Chain) -> Boundaries {
  spec step = spacing_of(chain)
  spec sensors = points_of(samples, step)
  spec fit = layers.propose(sensors, step)
  spec confirmed = confirm_all(fit, samples, chain)
  spec is_surface_wrong = wrong_side.is_surface_contradicted(fit, sensors, step)
  spec is_top_wrong = wrong_side.is_top_contradicted(fit, sensors, step)
    or empty_top.is_from_one_sensor(fit, sensors)
    or empty_top.is_at_the_sea(fit, sensors)
    or (is_surface_wrong and confirmed.ice_top == confirmed.surface)
  spec is_top_unseen = not shows_heat_flow(samples)
    or (confirmed.ice_top == confirmed.surface and confirmed.ice_bottom is none)
    or (confirmed.ice_top is some(top) and empty_top.is_beside_a_gap(top, samples, chain))

  // A depth is emptied if a sensor contradicts it, and so is a top that wasn't really seen. No
  // other is emptied with it.
  claim result.surface == if is_surface_wrong { none } else { confirmed.surface }
  claim result.ice_top == if is_top_wrong or is_top_unseen { none } else { confirmed.ice_top }
  claim result.ice_bottom == confirmed.ice_bottom
  claim if result.ice_top is some(top) {
    empty_top.has_no_gap_beside(top, samples, chain, chain.sensors)
  }

  // No depth is moved from the bend that was checked.
  claim is_unmoved(result.surface, fit.surface)
    and is_unmoved(result.ice_top, fit.ice_top)
    and is_unmoved(result.ice_bottom, fit.ice_bottom)

  evidence = examine(samples, chain)
  var found = evidence.confirmed
  if evidence.is_surface_wrong { found.surface = none }
  if empty_top.find_reason(evidence) is not none { found.ice_top = none }
  found
}

// The depths are confirmed before any is emptied for another reason, which could hide a crossing.
fn examine(samples: [Sample], chain: Chain) -> Evidence {
  spacing = spacing_of(chain)
  points = points_of(samples, spacing)
  proposal = layers.propose(points, spacing)
  confirmed = confirm_all(proposal, samples, chain)
  is_surface_wrong = wrong_side.has_air_below_surface(proposal, points, spacing)
  Evidence { chain, samples, spacing, points, proposal, confirmed, is_surface_wrong }
}

fn spacing_of(chain: Chain) -> F64 { F64(chain.spacing.units) / 1000.0 }

fn points_of(samples: [Sample], spacing: F64) -> List<Point> {
  samples.map(sample => Point {
    depth: F64(sample.sensor) * spacing,
    temperature: F64(sample.temperature.units) / 10_000.0,
  })
}

fn confirm_all(proposal: Proposal, samples: [Sample], chain: Chain) -> Boundaries {
  found = Boundaries {
    surface: confirm(proposal.surface?.depth, samples, chain),
    ice_top: confirm(proposal.ice_top?.depth, samples, chain),
    ice_bottom: confirm(proposal.ice_bottom?.depth, samples, chain),
  }

  // If two boundaries cross, nothing says which of them is wrong.
  if found.is_crossed() {
    Boundaries { surface: none, ice_top: none, ice_bottom: none }
  } else {
    found
  }
}

// Such a profile gives no thickness. The mark `uniform` goes by another span.
pub fn is_too_uniform(profile: [Reading]) -> Bool {
  claim result == (has_narrow_span(profile) or is_summer(profile))

  not shows_heat_flow(readings.good_samples(profile))
}

// The top of the ice shows by the heat that flows up through it from the sea. Without that, a bend
// is only how far a night's cold has gone into wet snow. It takes a reading that's colder than the
// sea, and a wide enough span.
pub fn shows_heat_flow(samples: [Sample]) -> Bool {
  coldest = samples.min_by(sample => sample.temperature) else return false
  coldest.temperature < readings.coldest_seawater
    and samples.any(sample => sample.temperature >= least_span + coldest.temperature)
}

fn confirm(proposed: F64?, samples: [Sample], chain: Chain) -> Meters? {
  claim every profile: List<Reading> {
    if are_good_in(samples, profile) and result is some(depth) { is_evident(profile, chain, depth) }
  }

  depth = try Meters.from_float(try proposed, :half_even)

  // On a coarse chain, each reach stretches to two sensors.
  close = max(support_reach, Meters(chain.spacing) * 2)
  near = max(contrast_reach, Meters(chain.spacing) * 2)
  _above = try extremes(samples, chain, depth - close, depth)
  _below = try extremes(samples, chain, depth, depth + close)
  nearby = try extremes(samples, chain, depth - near, depth + near)
  if nearby.warmest.temperature >= least_contrast + nearby.coldest.temperature {
    depth
  } else {
    none
  }
}

data Extremes { coldest: Sample, warmest: Sample }

// Looks at the good sensors from one depth down to another, and returns none if there aren't any.
fn extremes(samples: [Sample], chain: Chain, top: Meters, bottom: Meters) -> Extremes? {
  claim if result is some(found) {
    is_between(found.coldest, samples, chain, top, bottom)
      and is_between(found.warmest, samples, chain, top, bottom)
  }

  between = samples.filter(sample => top <= chain.depth_of(sample.sensor) <= bottom)
  Extremes {
    coldest: try between.min_by(sample => sample.temperature),
    warmest: try between.max_by(sample => sample.temperature),
  }
}

spec fn is_between(
  sample: Sample,
  samples: [Sample],
  chain: Chain,
  top: Meters,
  bottom: Meters,
) -> Bool {
  samples.has(sample) and top.units <= chain.spacing.units * sample.sensor <= bottom.units
}

spec fn are_good_in(samples: [Sample], profile: [Reading]) -> Bool {
  every sample in samples {
    sample.sensor < profile.size and profile[sample.sensor] == :good(sample.temperature)
  }
}

spec fn is_unmoved(depth: Meters?, proposed: Bend?) -> Bool {
  depth is none or (proposed is some(bend) and depth == Meters.from_float(bend.depth, :half_even))
}

// The specs spell out their own numbers, in millimeters and degrees, so that they check the code's.

spec fn offset_mm(chain: Chain, sensor: Int, depth: Meters) -> Int {
  chain.spacing.units * sensor - depth.units
}

spec fn differ(a: Reading, b: Reading, least: Celsius) -> Bool {
  a is :good(cold) and b is :good(warm) and warm - cold >= least
}

pub spec fn has_narrow_span(profile: [Reading]) -> Bool {
  every a in profile {
    every b in profile { not differ(a, b, 2.5) }
  }
}

// Nothing is colder than the sea can be, however warm the air is.
pub spec fn is_summer(profile: [Reading]) -> Bool {
  every reading in profile {
    if reading is :good(temperature) { temperature >= -2.5 }
  }
}

spec fn is_evident(profile: [Reading], chain: Chain, depth: Meters) -> Bool {
  close = max(100, 2 * chain.spacing.units)
  near = max(300, 2 * chain.spacing.units)
  (any i in 0..profile.size {
    profile[i] is :good(_) and -close <= offset_mm(chain, i, depth) <= 0
  })
    and (any i in 0..profile.size {
      profile[i] is :good(_) and 0 <= offset_mm(chain, i, depth) <= close
    })
    and any i in 0..profile.size {
      any j in 0..profile.size {
        differ(profile[i], profile[j], 0.5)
          and offset_mm(chain, i, depth).abs() <= near
          and offset_mm(chain, j, depth).abs() <= near
      }
    }
}

// No sensor that's within two spacings of this depth is in a run of 0.2 m with no good reading.
spec fn is_clear_of_gaps(profile: [Reading], chain: Chain, depth: Meters) -> Bool {
  every first in 0..profile.size {
    every last in first..profile.size {
      if chain.spacing.units * last - chain.spacing.units * first >= 200
          and every sensor in first..=last { profile[sensor] is not :good(_) } {
        every sensor in first..=last {
          offset_mm(chain, sensor, depth).abs() > 2 * chain.spacing.units
        }
      }
    }
  }
}
