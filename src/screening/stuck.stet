// Decides from a hold's surroundings whether its sensor is stuck.
part of screening

// Snow can swing while the ice just under it stays put. So if the ice below a sensor moved by less
// than `steady_move`, the neighbor above has to move by `snow_move`.
const steady_move: Celsius = 0.25
const snow_move: Celsius = 2

// Ice that's steady is no steeper than this, which is 30 °C/m.
const steepest_ice_per_mm: Celsius = 0.03

// How far down to look for a sign that a sensor isn't in the sea. If there were no limit, one
// erratic sensor at the end of the chain would condemn every steady one in the water above it.
const sea_reach: Meters = 0.2

// How many sensors have to read seawater to show that the next one down is in the sea.
const sea_witnesses = 3

spec fn is_over_ice(hold: Hold, history: [List<Reading>], chain: Chain, at: Int) -> Bool {
  0 <= at < history.size and any lower, reading in history[at] {
    0 <= (lower - hold.sensor - 1) * chain.spacing.units < 200
      and reading is :good(cold)
      and cold + 1 <= hold.temperature
  }
}

spec fn is_twice_over_ice(hold: Hold, history: [List<Reading>], chain: Chain) -> Bool {
  any one in hold.profiles {
    any other in hold.profiles {
      one != other
        and is_over_ice(hold, history, chain, one)
        and is_over_ice(hold, history, chain, other)
    }
  }
}

// The sensors above have to be judged already, and those beneath aren't taken to be.
fn is_stuck(hold: Hold, history: [List<Reading>], chain: Chain, min_repeats: Repeats) -> Bool {
  proved require is_rising(hold.profiles)
  claim if result and -2.5 <= hold.temperature <= -1 { is_twice_over_ice(hold, history, chain) }

  if is_wrong_for_the_sea(hold, history) { return true }

  is_seawater = readings.is_seawater(hold.temperature)
  reach = if is_seawater { sea_reach.units.ceil_div(chain.spacing.units) } else { chain.sensors }
  below = find_move(hold, history, :down, min(reach, chain.sensors - 1 - hold.sensor), :unjudged)

  // Freezing or melting can hold a sensor still whatever happens above it, but not with colder ice
  // changing right beneath it.
  if may_be_freezing_or_melting(hold.temperature) {
    return below is some(move)
      and has_moved(below, telling_move)
      and move.low + telling_step <= hold.temperature
      and (not is_seawater or has_ice_beneath_twice(hold, history, reach))
  }

  if has_moved(below, telling_move) { return true }

  above = find_move(hold, history, :up, hold.sensor, :judged(min_repeats))
  has_moved(above, snow_move)
    or (has_moved(above, telling_move) and not is_on_steady_ice(hold, below, history, chain))
}

// The sea holds a sensor still for months, so one bad profile mustn't condemn it for all that time.
fn has_ice_beneath_twice(hold: Hold, history: [List<Reading>], reach: Size) -> Bool {
  over_ice = hold.profiles.filter(at => {
    history[at][hold.sensor + 1..].first_items(reach)
      .any(reading => reading is :good(ice) and telling_step + ice <= hold.temperature)
  })

  over_ice.size >= 2
}

fn may_be_freezing_or_melting(temperature: Celsius) -> Bool {
  readings.coldest_seawater <= temperature <= warmest_melt
}

fn is_on_steady_ice(hold: Hold, below: Move?, history: [List<Reading>], chain: Chain) -> Bool {
  if has_moved(below, steady_move) { return false }
  if below is some(move) and move.high < readings.coldest_seawater { return true }

  // No ice changed at all, so only its shape tells it from a block that's stuck at a wrong value.
  hold.profiles.any(at => is_ice_down_to_the_sea(history[at][hold.sensor + 1..], chain))
}

fn is_ice_down_to_the_sea(beneath: [Reading], chain: Chain) -> Bool {
  samples = readings.good_samples(beneath)
  sea = samples.find_where(sample => sample.temperature >= readings.coldest_seawater)
    else return false
  for at in 0..sea {
    (upper, lower) = (samples[at], samples[at + 1])
    limit =
      max(telling_step, steepest_ice_per_mm * chain.depth_of(lower.sensor - upper.sensor).units)
    if (Celsius(lower.temperature) - upper.temperature).abs() > limit { return false }
  }

  sea > 0
}

// Nothing moves in the sea, so a sensor that's stuck there shows only by its value.
fn is_wrong_for_the_sea(hold: Hold, history: [List<Reading>]) -> Bool {
  if readings.is_seawater(hold.temperature) { return false }

  out_of_place = hold.profiles.count(at => {
    is_unlike_sea_above(hold.temperature, history[at][..hold.sensor])
  })

  out_of_place * 2 > hold.profiles.size
}

// The air can read like seawater too, but it has nothing different above it.
fn is_unlike_sea_above(held: Temperature, above: [Reading]) -> Bool {
  water = last_good(above)
  nearest = water.first() else return false
  if not readings.is_seawater(nearest) { return false }

  // Just under the ice, there's no room for more witnesses.
  if differ(nearest, held, glaring_step)
      and above.any(reading => reading is :good(ice) and telling_step + ice <= nearest) {
    return true
  }

  water.size == sea_witnesses
    and water.all(sea => readings.is_seawater(sea) and differ(sea, held, telling_step))
    and above.any(reading => reading is :good(other) and differ(other, nearest, telling_step))
}

fn differ(a: Celsius, b: Celsius, least: Celsius) -> Bool { (a - b).abs() >= least }

// Returns up to `sea_witnesses` of them, from the lowest up.
fn last_good(above: [Reading]) -> List<Temperature> {
  var found = List<Temperature>()
  for reading in reverse above {
    if found.size == sea_witnesses { break }
    if reading is :good(temperature) { found.push(temperature) }
  }

  found
}
