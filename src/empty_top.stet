// The reasons for leaving a profile's own top of the ice empty.
//
// Like any depth, a top first has to be proposed by src/layers.stet, and then confirmed by the
// readings around it, in src/boundaries.stet. These are all the reasons that come after that.
import ./boundaries { Boundaries }
import ./chain { Chain, Meters }
import ./layers { Proposal, deepest_snow, is_seawater, layer_noise }
import ./readings { Sample }
import ./segments { Point }
import ./wrong_side { ice_scatter, off_line }

pub type Reason =
  | too_uniform          // No heat is seen to flow up through the ice.
  | at_the_sea           // The bend is really the bottom of the ice.
  | at_wrong_surface     // It's right at a surface that has air below it.
  | ice_above            // A sensor above it is plainly in the ice.
  | from_one_sensor      // The bend is only one sensor's.
  | bare_without_bottom  // It's at the surface, and the slope isn't seen to reach the sea.
  | beside_a_gap         // The real top may be among sensors that have no good reading.

// One profile's good readings, and what has been made of them so far.
pub data Evidence {
  chain: Chain,
  samples: [Sample],
  spacing: F64,            // the chain's, in meters
  points: List<Point>,     // the samples, as the fit takes them
  proposal: Proposal,      // the bends that the fit found
  confirmed: Boundaries,   // the proposed depths that the readings bear out
  is_surface_wrong: Bool,  // whether a sensor below the surface is plainly in the air
}

// How many sensors above a cold one have to be on the ice's line to show that it's in the ice too.
const ice_witnesses = 2

// Neighboring sensors with no good reading are a gap if the first and the last are this far apart.
const least_gap: Meters = 0.2

// The top of the ice has to be more than this many spacings from every sensor in a gap.
const gap_clearance = 2

// Returns the first reason that applies to the confirmed top, if there is one. No reason depends on
// another, so their order only decides which is named.
pub fn find_reason(evidence: Evidence) -> Reason? {
  Evidence { chain, samples, spacing, points, proposal, confirmed, is_surface_wrong } = evidence
  top = confirmed.ice_top else return none
  is_at_surface = confirmed.surface == top

  if not boundaries.shows_heat_flow(samples) { return :too_uniform }
  if is_at_the_sea(proposal, points) { return :at_the_sea }
  if is_at_surface and is_surface_wrong { return :at_wrong_surface }
  if wrong_side.has_ice_above_top(proposal, points, spacing) { return :ice_above }
  if is_from_one_sensor(proposal, points) { return :from_one_sensor }

  // Bare ice is known by one slope from the air to the sea. If its end wasn't seen, it may be snow.
  if is_at_surface and confirmed.ice_bottom is none { return :bare_without_bottom }
  if is_beside_a_gap(top, samples, chain) { return :beside_a_gap }
  none
}

// A short line through the first sensors of the sea can slope enough to pass for ice. But then the
// slope above it runs down to the sea, and if that's too thick to be snow, it's the ice's.
pub fn is_at_the_sea(proposal: Proposal, points: [Point]) -> Bool {
  top = proposal.ice_top else return false
  if proposal.is_bare { return false }

  beneath = points.filter(point => point.depth >= top.lower.top)

  // If the first is still on the slope above, a cold second one could be all of the bend.
  needed = if off_line(beneath[0], top.upper) <= layer_noise { 3 } else { 2 }
  in_ice = beneath.first_items(needed).count(point => not is_seawater(point.temperature))
  if in_ice == needed { return false }

  // On a coarse chain, the slope may begin well above its first sensor.
  first_on_slope = proposal.top_of_slope else top.depth
  start = points.last_where(point => point.depth < first_on_slope)?.depth else first_on_slope
  top.depth - start >= deepest_snow
}

// One sensor that reads too cold, though not cold enough to be a spike, begins a short line that's
// as steep as snow. But snow doesn't come back to the ice's line further up.
pub fn is_from_one_sensor(proposal: Proposal, points: [Point]) -> Bool {
  top = proposal.ice_top else return false
  above = points.filter(point => point.depth < top.upper.top)
  beneath = points.filter(point => top.upper.top < point.depth <= top.upper.bottom)
  not proposal.is_bare
    and not above.is_empty()
    and (above.last_items(ice_witnesses) + beneath).all(
      point => off_line(point, top.lower) <= ice_scatter
    )
}

// If the top is in a gap, the lines on either side can still meet at its edge.
pub fn is_beside_a_gap(depth: Meters, samples: [Sample], chain: Chain) -> Bool {
  claim result or has_no_gap_beside(depth, samples, chain, chain.sensors)

  var first = 0
  for sample in samples {
    // The run that begins at `first` follows a good sensor, and those above it have been tried.
    invariant first == 0 or any above in samples { above.sensor == first - 1 }
    invariant has_no_gap_beside(depth, samples, chain, first)

    if is_gap_beside(depth, first, sample.sensor - 1, chain) { return true }
    first = sample.sensor + 1
  }

  is_gap_beside(depth, first, chain.sensors - 1, chain)
}

// The sensors from `first` to `last` have no good reading. There may be none of them.
fn is_gap_beside(depth: Meters, first: Int, last: Int, chain: Chain) -> Bool {
  spacing = chain.spacing.units
  (top, bottom) = (spacing * first, spacing * last)
  bottom - top >= least_gap.units
    and top - gap_clearance * spacing <= depth.units <= bottom + gap_clearance * spacing
}

// This looks at every run of sensors above the sensor `end`.
pub spec fn has_no_gap_beside(depth: Meters, samples: [Sample], chain: Chain, end: Int) -> Bool {
  spacing = chain.spacing.units
  every first in 0..end {
    every last in first..end {
      (any sample in samples { first <= sample.sensor <= last })
        or spacing * last - spacing * first < 200
        or not (spacing * first - 2 * spacing <= depth.units <= spacing * last + 2 * spacing)
    }
  }
}
