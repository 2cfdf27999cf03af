// Finds the sensors that are plainly on the wrong side of a proposed boundary.
//
// Depths are in meters, and temperatures in °C.
import ./layers { Bend, Proposal, air_scatter, air_temperature, layer_noise }
import ./segments { Point, Segment }

// A sensor that's more than this many °C off the ice's line shows that the ice has ended.
pub const ice_scatter = 0.6

// A sensor is at a boundary, and belongs to both layers, if it's within `boundary_width` meters of
// it, or if the layer across it isn't a better match than its own by `telling_margin` °C.
const boundary_width = 0.01
const telling_margin = 0.15

// This many meters below the surface, even the gentlest snow would differ from the air by more than
// `layer_noise`. So a sensor there isn't at the surface, however well the snow's line matches it.
const surface_width = 0.04

// Snow that's too thin for a line of its own leaves a step, so the line beneath it meets the air's
// too high up.
pub fn has_air_below_surface(proposal: Proposal, points: [Point], spacing: F64) -> Bool {
  claim result == is_surface_contradicted(proposal, points, spacing)

  surface = proposal.surface else return false
  has_air_below(surface, air_temperature(surface, points), points, spacing)
    or (mean_above(surface, points) is some(air) and has_air_below(surface, air, points, spacing))
}

// The air's line may take in a sensor from the snow, which pulls its mean away from the air's. This
// one leaves that out, but has less to go on if the surface is much too high. So both are tried.
fn mean_above(surface: Bend, points: [Point]) -> F64? {
  above = points.filter(point => point.depth <= surface.depth)
  if above.is_empty() { none } else { layers.mean_temperature(above) }
}

fn has_air_below(surface: Bend, air: F64, points: [Point], spacing: F64) -> Bool {
  claim result == any at in 0..points.size { is_air_below(points, at, surface, air, spacing) }

  for point in points {
    off_air = (point.temperature - air).abs()
    if off_air > air_scatter { break }

    below = point.depth - surface.depth
    is_clear = below > surface_width
      or (is_past_boundary(below, spacing)
        and off_line(point, surface.lower) > off_air + telling_margin)
    if off_air <= layer_noise and is_clear { return true }
  }

  false
}

pub fn has_ice_above_top(proposal: Proposal, points: [Point], spacing: F64) -> Bool {
  claim result == is_top_contradicted(proposal, points, spacing)

  top = proposal.ice_top else return false
  if proposal.is_bare {
    has_ice_in_air(top, points, spacing)
  } else {
    has_ice_in_snow(top, points, spacing)
  }
}

// A line through a sensor or two of snow is too gentle, so it meets the ice's too low down.
fn has_ice_in_snow(top: Bend, points: [Point], spacing: F64) -> Bool {
  on_ice_line_above(top, points, spacing).any(point => {
    off_line(point, top.upper) > off_line(point, top.lower) + telling_margin
  })
}

// The line of bare ice that's colder than the air meets the air's too low down as well.
fn has_ice_in_air(top: Bend, points: [Point], spacing: F64) -> Bool {
  air = air_temperature(top, points)
  on_ice_line_above(top, points, spacing).any(point => {
    (point.temperature - air).abs() > max(layer_noise, off_line(point, top.lower) + telling_margin)
  })
}

// It stops where the profile leaves the ice's line, which may cross it again by chance further up.
fn on_ice_line_above(top: Bend, points: [Point], spacing: F64) -> List<Point> {
  claim every at, point in points {
    if is_on_ice_line(points, at, top, spacing) {
      any kept in result { identical(kept, point) }
    }
  }

  claim every kept in result {
    any at, point in points {
      is_on_ice_line(points, at, top, spacing) and identical(kept, point)
    }
  }

  var found = List<Point>()
  for point in reverse points {
    if not is_past_boundary(top.depth - point.depth, spacing) { continue }

    off_ice = off_line(point, top.lower)
    if off_ice > ice_scatter { break }
    if off_ice <= layer_noise { found.push(point) }
  }

  found
}

// On a fine chain the boundary narrows, so that it never holds two sensors.
fn is_past_boundary(distance: F64, spacing: F64) -> Bool {
  distance > min(boundary_width, spacing / 2.0)
}

pub fn off_line(point: Point, line: Segment) -> F64 {
  (point.temperature - line.temperature_at(point.depth)).abs()
}

// The specs are the rules in NOTES.md. They spell out their own numbers, so that they check the
// code's. Distances are from a bend's depth before it's rounded to the millimeter.

spec fn is_clear_of_boundary(distance: F64, spacing: F64) -> Bool {
  distance > min(0.01, spacing / 2.0)
}

spec fn miss(point: Point, line: Segment) -> F64 {
  (point.temperature - (line.intercept + line.slope * point.depth)).abs()
}

spec fn is_air_below(points: [Point], at: Int, surface: Bend, air: F64, spacing: F64) -> Bool {
  point = points.get(at) else return false
  off_air = (point.temperature - air).abs()
  below = point.depth - surface.depth
  off_air <= 0.3
    and (below > 0.04
      or (is_clear_of_boundary(below, spacing) and miss(point, surface.lower) > off_air + 0.15))
    and every above in 0..at { not ((points[above].temperature - air).abs() > 0.6) }
}

pub spec fn is_surface_contradicted(proposal: Proposal, points: [Point], spacing: F64) -> Bool {
  surface = proposal.surface else return false
  any at in 0..points.size {
    is_air_below(points, at, surface, air_temperature(surface, points), spacing)
      or (mean_above(surface, points) is some(air)
        and is_air_below(points, at, surface, air, spacing))
  }
}

spec fn is_on_ice_line(points: [Point], at: Int, top: Bend, spacing: F64) -> Bool {
  point = points.get(at) else return false
  is_clear_of_boundary(top.depth - point.depth, spacing)
    and miss(point, top.lower) <= 0.3
    and every lower in at + 1..points.size {
      not (is_clear_of_boundary(top.depth - points[lower].depth, spacing)
        and miss(points[lower], top.lower) > 0.6)
    }
}

pub spec fn is_top_contradicted(proposal: Proposal, points: [Point], spacing: F64) -> Bool {
  top = proposal.ice_top else return false
  any at, point in points {
    is_on_ice_line(points, at, top, spacing)
      and if proposal.is_bare {
        (point.temperature - air_temperature(top, points)).abs()
          > max(0.3, miss(point, top.lower) + 0.15)
      } else {
        miss(point, top.upper) > miss(point, top.lower) + 0.15
      }
  }
}
