// Decides which bends in a profile are the boundaries between air, snow, ice and water.
//
// Air and water are mixed, so they're flat. The same heat flows through the snow and the ice, and
// snow conducts about a seventh as well, so it's much the steeper. Slopes are in °C per meter, and
// are positive where it gets warmer downward.
import ./chain
import ./readings
import ./segments { Point, Segment }

// These are only proposals, which src/boundaries.stet checks.
pub data Proposal {
  surface: Bend?,
  ice_top: Bend?,
  ice_bottom: Bend?,
  is_bare: Bool = false,  // The top of the ice is the surface's own bend.
  top_of_slope: F64?,     // Where the temperature first changes in earnest, even with no surface.
}

// The corner below the segment at `index`. Its depth is in meters.
pub data Bend { index: Size, depth: F64, upper: Segment, lower: Segment }

// At a boundary, one side is at least this many times as steep as the other.
const least_slope_ratio = 3.0

// At the top of the ice, that also holds for just this many meters of each side.
const corner_reach = 0.1

const least_ice_slope = 2.0
const least_snow_slope = 8.0

// The steep side has to span this many °C. Noise, or one sensor that's a little off, can make a
// short line as steep as snow.
const least_rise = 0.95

// The air's sensors agree to within this many °C of their mean.
pub const air_scatter = 0.6

// A sensor reads a layer's temperature if it's within this many °C of it.
pub const layer_noise = 0.3

// Without a bend for the top of the ice, a thinner layer than this might be snow on warm ice.
pub const deepest_snow = 0.6

// Neighboring slopes that are within this ratio of each other may be in one material.
const smooth_ratio = 1.8

// Weather curves the snow far more tightly than the ice, where a line runs for at least this long.
const least_ice_line = 0.21

// Fewer sensors than this, sloping down to the sea, may just be failed ones in the water.
const least_bottom_sensors = 4

// The first `tail_length` meters of the sea are at most `tail_chill` °C colder than what's below.
const tail_length = 0.25
const tail_chill = 0.07

// How many meters of failed sensors a line may be drawn across.
const longest_bridge = 0.11

pub fn propose(points: [Point], spacing: F64) -> Proposal {
  lines = fit_each_run(points, spacing)
  bends = find_bends(lines, spacing)

  surface = bends.first_where(bend => is_surface(bend, points))
  bottom = bends.last_where(bend => is_ice_bottom(bend, points))
  first = surface.map(bend => bend.index + 1) else 0
  end = bottom.map(bend => bend.index + 1) else lines.size
  ice_top = bends.last_where(bend => {
    first <= bend.index < end - 1
      and is_ice_top(bend, lines[bend.index + 1..end])
      and is_corner(bend, points, spacing)
  })

  top_of_slope = lines.first_where(line => rise(line) >= least_rise)?.top
  var proposal = Proposal { surface, ice_top, ice_bottom: bottom, top_of_slope }
  if ice_top is not none { return proposal }
  if bottom is some(bend) and bend.depth - (top_of_slope else bend.depth) < deepest_snow {
    return Proposal { ..proposal, ice_bottom: none }
  }

  // A slope that changes only gently from the air to the sea means that there's no snow.
  if surface is not none
      and bottom is not none
      and first < end
      and is_one_material(lines[first..end], spacing) {
    proposal.ice_top = surface
    proposal.is_bare = true
  }

  proposal
}

// A run of points ends where the next is too far off, since a boundary may be hidden between them.
fn fit_each_run(points: [Point], spacing: F64) -> List<Segment> {
  var lines = List<Segment>(), first = 0
  for end in 1..=points.size {
    if end == points.size
        or is_too_far_to_bridge(points[end - 1].depth, points[end].depth, spacing) {
      lines.append(segments.fit(points[first..end]))
      first = end
    }
  }

  lines
}

fn is_too_far_to_bridge(top: F64, bottom: F64, spacing: F64) -> Bool {
  bottom - top > longest_bridge + spacing
}

fn rise(line: Segment) -> F64 { line.slope.abs() * (line.bottom - line.top) }

fn is_one_material(lines: [Segment], spacing: F64) -> Bool {
  for i in 1..lines.size {
    (upper, lower) = (lines[i - 1], lines[i])
    if upper.slope > smooth_ratio * lower.slope or lower.slope > smooth_ratio * upper.slope {
      return false
    }

    may_be_snow = upper.bottom - lines[0].top < deepest_snow
    if may_be_snow and is_too_far_to_bridge(upper.bottom, lower.top, spacing) { return false }
  }

  true
}

// Two lines make a bend only if they cross about where one gives way to the other. Otherwise
// there's a step between them, from a failed sensor or a layer that's too thin to see.
fn find_bends(lines: [Segment], spacing: F64) -> List<Bend> {
  var bends = List<Bend>()
  for index in 0..lines.size - 1 {
    upper = lines[index]
    lower = lines[index + 1]
    if upper.slope == lower.slope { continue }
    depth = (lower.intercept - upper.intercept) / (upper.slope - lower.slope)
    slack = spacing + 0.03
    if upper.bottom - slack <= depth <= lower.top + slack {
      bends.push(Bend { index, depth, upper, lower })
    }
  }

  bends
}

type Side = upper | lower

fn is_steeper(bend: Bend, side: Side, least_slope: F64) -> Bool {
  (steep, gentle, length) = match side {
    :upper => (bend.upper.slope.abs(), bend.lower.slope.abs(), bend.depth - bend.upper.top)
    :lower => (bend.lower.slope.abs(), bend.upper.slope.abs(), bend.lower.bottom - bend.depth)
  }

  steep >= max(least_slope, least_slope_ratio * gentle) and steep * length >= least_rise
}

fn is_surface(bend: Bend, points: [Point]) -> Bool {
  mean = air_temperature(bend, points)
  is_steeper(bend, :lower, least_snow_slope)
    and air_above(bend, points).all(point => (point.temperature - mean).abs() <= air_scatter)
}

pub fn air_temperature(surface: Bend, points: [Point]) -> F64 {
  mean_temperature(air_above(surface, points))
}

fn air_above(surface: Bend, points: [Point]) -> List<Point> {
  points.filter(point => point.depth <= surface.upper.bottom)
}

// Heat has to be flowing up on both sides, since a thaw soaking down into the snow makes a bend
// that looks the same. Nothing in the ice is nearly as steep as the snow.
fn is_ice_top(bend: Bend, ice: [Segment]) -> Bool {
  is_steeper(bend, :upper, least_snow_slope)
    and bend.upper.slope > 0.0
    and bend.lower.slope >= least_ice_slope
    and (ice.size == 1 or ice[1].top - bend.lower.top >= least_ice_line)
    and ice.all(line => rise(line) < least_rise or line.slope.abs() * 2.0 <= bend.upper.slope.abs())
}

// Two long lines through a smooth curve can differ threefold too, but not where they meet.
fn is_corner(bend: Bend, points: [Point], spacing: F64) -> Bool {
  steps = (corner_reach / spacing).round().to_int() else panic("the spacing is at least 1 mm")
  count = max(steps + 1, 2)
  snow = segments.fit_line(points_on(bend.upper, points).last_items(count))
  ice = segments.fit_line(points_on(bend.lower, points).first_items(count))
  snow.slope >= least_slope_ratio * ice.slope
}

fn points_on(line: Segment, points: [Point]) -> List<Point> {
  points.filter(point => line.top <= point.depth <= line.bottom)
}

fn is_ice_bottom(bend: Bend, points: [Point]) -> Bool {
  is_seawater(bend.lower.temperature_at(bend.depth))
    and bend.lower.slope.abs() < least_ice_slope
    and bend.upper.slope > 0.0
    and bend.upper.count >= least_bottom_sensors
    and is_steeper(bend, :upper, least_ice_slope)
    and not has_cold_tail(points, bend.depth)
}

// In autumn, the cold works its way down through ice that's as warm as the sea, and its front looks
// like the bottom. But it trails off gradually, where the sea is level right up to the ice.
fn has_cold_tail(points: [Point], depth: F64) -> Bool {
  just_below = mean_seawater(points, depth, depth + tail_length) else return false
  deeper = mean_seawater(points, depth + tail_length, depth + 4.0 * tail_length) else return false
  deeper - just_below > tail_chill
}

fn mean_seawater(points: [Point], top: F64, bottom: F64) -> F64? {
  water = points.filter(point => top < point.depth <= bottom and is_seawater(point.temperature))
  if water.is_empty() { none } else { mean_temperature(water) }
}

pub fn mean_temperature(points: [Point]) -> F64 {
  points.sum(point => point.temperature) / F64(points.size)
}

pub fn is_seawater(temperature: F64) -> Bool {
  chain.Celsius.from_float(temperature, :half_even) is some(exact) and readings.is_seawater(exact)
}
