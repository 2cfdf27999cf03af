// Judges every reading in the log, and finds the sensors that are stuck.
//
// Repeating a value isn't enough to be stuck, since the sea holds a healthy sensor at one
// temperature for months. The sensors around it have to show that it should have moved.
part screening/moves

import ./assembly { Profile }
import ./chain { Celsius, Chain, Meters }
import ./readings { Reading, Temperature }

pub type Repeats = Int where it >= 2

// A sensor's neighbor has to move by this much to show that the sensor should have moved too.
const telling_move: Celsius = 0.5

// Snow can swing while the ice just under it stays put. So if the ice below a sensor moved by less
// than `steady_move`, the neighbor above has to move by `snow_move`.
const steady_move: Celsius = 0.25
const snow_move: Celsius = 2

// Ice that's steady is no steeper than this, which is 30 °C/m.
const steepest_ice_per_mm: Celsius = 0.03

// A held value is out of place if it's this far from its surroundings.
const telling_step: Celsius = 1

// Ice doesn't change by this much from one profile to the next, or sit steadily this far from the
// sensor above it.
const glaring_step: Celsius = 5

// Melting snow and ice stay at about 0 °C, which a sensor may read as high as this.
const warmest_melt: Celsius = 0.5

// How far down to look for a sign that a sensor isn't in the sea. If there were no limit, one
// erratic sensor at the end of the chain would condemn every steady one in the water above it.
const sea_reach: Meters = 0.2

// How many sensors have to read seawater to show that the next one down is in the sea.
const sea_witnesses = 3

// One sensor's value, and the consecutive profiles that gave it. A profile in which the sensor is
// missing or out of range is skipped, and doesn't end the hold.
data Hold { sensor: Size, temperature: Temperature, profiles: List<Size> }

// Each sensor has its own value, in its own place.
pub spec fn is_reading_of(row: [Reading], profile: Profile) -> Bool {
  row.size == profile.temperatures.size
    and every sensor, reading in row { reading.value() == profile.temperatures[sensor] }
}

spec fn keeps_values(history: [List<Reading>], profiles: [Profile]) -> Bool {
  history.size == profiles.size and every at, row in history { is_reading_of(row, profiles[at]) }
}

// Every reading keeps its value, and any that's judged differently is now of the allowed kind.
spec fn changes_only_to(
  before: [List<Reading>],
  after: [List<Reading>],
  is_allowed: fn(Reading) -> Bool,
) -> Bool {
  after.size == before.size and every at, row in after {
    row.size == before[at].size and every sensor, reading in row {
      reading.value() == before[at][sensor].value()
        and (reading == before[at][sensor] or is_allowed(reading))
    }
  }
}

// The sensor has this value, and one beneath it reads at least 1 °C colder. That one is within
// 0.2 m, or is the first that's past it.
spec fn has_colder_beneath(profile: Profile, chain: Chain, sensor: Int, held: Celsius) -> Bool {
  profile.temperatures.get(sensor) == some(some(held))
    and any lower, value in profile.temperatures {
      0 <= (lower - sensor - 1) * chain.spacing.units < 200
        and value is some(cold)
        and cold + 1 <= held
    }
}

spec fn is_rising(profiles: [Size]) -> Bool {
  every j in 0..profiles.size {
    every i in 0..j { profiles[i] < profiles[j] }
  }
}

spec fn is_over_ice(hold: Hold, history: [List<Reading>], chain: Chain, at: Int) -> Bool {
  0 <= at < history.size and any lower, reading in history[at] {
    0 <= (lower - hold.sensor - 1) * chain.spacing.units < 200
      and reading is :good(cold)
      and cold + 1 <= hold.temperature
  }
}

spec fn is_twice_over_ice(hold: Hold, history: [List<Reading>], chain: Chain) -> Bool {
  any one in hold.profiles {
    any other in hold.profiles {
      one != other
        and is_over_ice(hold, history, chain, one)
        and is_over_ice(hold, history, chain, other)
    }
  }
}

spec fn spares_the_sea(history: [List<Reading>], profiles: [Profile], chain: Chain) -> Bool {
  every row in history {
    every sensor, reading in row {
      if reading is :stuck(held) and -2.5 <= held <= -1 {
        any one in 0..profiles.size {
          any other in 0..profiles.size {
            one != other
              and has_colder_beneath(profiles[one], chain, sensor, held)
              and has_colder_beneath(profiles[other], chain, sensor, held)
          }
        }
      }
    }
  }
}

// Returns each profile's readings. It looks at the whole log, so that a sensor is marked from the
// profile in which it stuck, and not only from the one that gave it away.
pub fn screen(profiles: [Profile], chain: Chain, min_repeats: Repeats) -> List<List<Reading>> {
  claim keeps_values(result, profiles)

  // A sensor that reads seawater is only called stuck if two profiles show ice beneath it.
  claim spares_the_sea(result, profiles, chain)

  // Whatever was set aside has been judged.
  claim every row in result {
    every reading in row { reading is not :set_aside(_) }
  }

  var history = profiles.map(profile => profile.temperatures.map(value => Reading.of(value)))

  // Each pass goes by the readings that the earlier ones left as good, so their order matters.
  //
  // 1 and 2. Spikes and sudden jumps go first, or they'd count as moves against a steady neighbor.
  mark_spikes(edit history)
  for sensor in 0..chain.sensors { set_aside_sudden_holds(edit history, sensor, min_repeats) }

  // 3. Most stuck sensors are found from the top down, so that those above each are judged already.
  for sensor in 0..chain.sensors {
    // Marking a sensor changes no value, and spares the sea.
    invariant keeps_values(history, profiles) and spares_the_sea(history, profiles, chain)

    mark_by_surroundings(edit history, sensor, chain, min_repeats)
  }

  // 4. The sensors beneath weren't judged in that pass, so one that changed and then stuck could
  // hide a move further down. So the search downward is made again, from the bottom up.
  for sensor in reverse 0..chain.sensors {
    mark_by_moves_beneath(edit history, sensor, min_repeats)
  }

  // 5. With the stuck sensors gone, a spike or a reading that was set aside may be good after all.
  // False melts are found by good readings, so they come after that. Each one that's found can
  // change which readings are spikes, so the two take turns until there are no more.
  loop {
    mark_spikes(edit history)
    var has_found = false
    for sensor in 0..chain.sensors {
      if mark_false_melts(edit history, sensor, min_repeats) { has_found = true }
    }

    if not has_found { return history }
  }
}

fn mark_spikes(edit history: [List<Reading>]) {
  for edit row in history { readings.mark_spikes(edit row) }
}

// A sensor that jumps to a value and holds it, or holds one and jumps away, may have failed. It's
// set aside until it's judged, so that its jump can't count against a steady neighbor. One that
// holds seawater is kept, since it shows where the sea is.
fn set_aside_sudden_holds(edit history: [List<Reading>], sensor: Size, min_repeats: Repeats) {
  // It changes no value, and calls nothing stuck.
  claim changes_only_to(old history, history, reading => reading is :set_aside(_))

  found = holds(history, sensor)
  for index, hold in found {
    if readings.is_seawater(hold.temperature) { continue }

    // Weather makes small jumps between values that don't last.
    jump = if hold.profiles.size < min_repeats { glaring_step } else { telling_move }
    is_sudden = found[max(index - 1, 0)..min(index + 2, found.size)].any(
      other => differ(other.temperature, hold.temperature, jump)
    )
    if is_sudden { mark(edit history, hold, :set_aside(hold.temperature)) }
  }
}

// Marks each of a sensor's holds that its neighbors give away, or that's wrong for the sea.
fn mark_by_surroundings(
  edit history: [List<Reading>],
  sensor: Size,
  chain: Chain,
  min_repeats: Repeats,
) {
  // It changes no value, and spares the sea.
  claim every profiles: List<Profile> {
    if keeps_values(old history, profiles) and spares_the_sea(old history, profiles, chain) {
      keeps_values(history, profiles) and spares_the_sea(history, profiles, chain)
    }
  }

  for hold in holds(history, sensor) {
    if hold.profiles.size >= min_repeats and is_stuck(hold, history, chain, min_repeats) {
      mark(edit history, hold, :stuck(hold.temperature))
    }
  }
}

// Marks each hold that's given away by a move beneath it. Those sensors have to be judged already.
fn mark_by_moves_beneath(edit history: [List<Reading>], sensor: Size, min_repeats: Repeats) {
  // It changes no value, and leaves alone whatever reads seawater.
  claim changes_only_to(
    old history,
    history,
    reading => reading is :stuck(held) and not (-2.5 <= held <= -1),
  )

  for hold in holds(history, sensor) {
    first = history[hold.profiles[0]]
    if hold.profiles.size < min_repeats
        or first[sensor] is :stuck(_)
        or may_be_freezing_or_melting(hold.temperature) {
      continue
    }

    below = find_move(hold, history, :down, first.size - 1 - sensor, :judged(min_repeats))
    if has_moved(below, telling_move) { mark(edit history, hold, :stuck(hold.temperature)) }
  }
}

// A sensor that fails to 0 °C looks like meltwater, but nothing melts in a hard frost. Returns
// whether it marked anything that wasn't stuck already.
fn mark_false_melts(edit history: [List<Reading>], sensor: Size, min_repeats: Repeats) -> Bool {
  // It changes no value, and leaves alone whatever reads seawater.
  claim changes_only_to(old history, history, reading => reading is :stuck(held) and held > -1)

  var last_trusted: Temperature? = none, has_found = false
  for hold in holds(history, sensor) {
    first = history[hold.profiles[0]]
    if first[sensor] is :stuck(_) { continue }

    if hold.profiles.size >= min_repeats
        and readings.warmest_seawater < hold.temperature <= warmest_melt
        and last_trusted is some(before)
        and telling_step + before <= hold.temperature
        and readings.shows_hard_frost(first[..sensor]) {
      mark(edit history, hold, :stuck(hold.temperature))
      has_found = true
    } else if hold.profiles.any(at => history[at][sensor] is :good(_)) {
      last_trusted = hold.temperature
    }
  }

  has_found
}

// Gives the hold's sensor this verdict, in each of the hold's profiles.
fn mark(edit history: [List<Reading>], hold: Hold, verdict: Reading) {
  claim history.size == (old history).size and every at, row in history {
    row.size == (old history)[at].size and every sensor, reading in row {
      reading == (old history)[at][sensor]
        or (reading == verdict and sensor == hold.sensor and hold.profiles.has(at))
    }
  }

  for at in hold.profiles { history[at][hold.sensor] = verdict }
}

fn holds(history: [List<Reading>], sensor: Size) -> List<Hold> {
  claim every hold in result {
    hold.sensor == sensor and every at in hold.profiles {
      at < history.size and history[at].get(sensor)?.value() == Celsius(hold.temperature)
    }
  }

  claim every hold in result { is_rising(hold.profiles) }

  var found = List<Hold>()
  for at, row in history {
    (:good(temperature) | :spike(temperature) | :stuck(temperature) | :set_aside(temperature)) =
      row[sensor] else continue
    if found.last()?.temperature == temperature {
      found[found.size - 1].profiles.push(at)
    } else {
      found.push(Hold { sensor, temperature, profiles: [at] })
    }
  }

  found
}

fn is_stuck(hold: Hold, history: [List<Reading>], chain: Chain, min_repeats: Repeats) -> Bool {
  proved require is_rising(hold.profiles)
  claim if result and -2.5 <= hold.temperature <= -1 { is_twice_over_ice(hold, history, chain) }

  if is_wrong_for_the_sea(hold, history) { return true }

  is_seawater = readings.is_seawater(hold.temperature)
  reach = if is_seawater { sea_reach.units.ceil_div(chain.spacing.units) } else { chain.sensors }
  below = find_move(hold, history, :down, min(reach, chain.sensors - 1 - hold.sensor), :unjudged)

  // Freezing or melting can hold a sensor still whatever happens above it, but not with colder ice
  // changing right beneath it.
  if may_be_freezing_or_melting(hold.temperature) {
    return below is some(move)
      and has_moved(below, telling_move)
      and move.low + telling_step <= hold.temperature
      and (not is_seawater or has_ice_beneath_twice(hold, history, reach))
  }

  if has_moved(below, telling_move) { return true }

  above = find_move(hold, history, :up, hold.sensor, :judged(min_repeats))
  has_moved(above, snow_move)
    or (has_moved(above, telling_move) and not is_on_steady_ice(hold, below, history, chain))
}

// The sea holds a sensor still for months, so one bad profile mustn't condemn it for all that time.
fn has_ice_beneath_twice(hold: Hold, history: [List<Reading>], reach: Size) -> Bool {
  over_ice = hold.profiles.filter(at => {
    history[at][hold.sensor + 1..].first_items(reach)
      .any(reading => reading is :good(ice) and telling_step + ice <= hold.temperature)
  })

  over_ice.size >= 2
}

fn may_be_freezing_or_melting(temperature: Celsius) -> Bool {
  readings.coldest_seawater <= temperature <= warmest_melt
}

fn is_on_steady_ice(hold: Hold, below: Move?, history: [List<Reading>], chain: Chain) -> Bool {
  if has_moved(below, steady_move) { return false }
  if below is some(move) and move.high < readings.coldest_seawater { return true }

  // No ice changed at all, so only its shape tells it from a block that's stuck at a wrong value.
  hold.profiles.any(at => is_ice_down_to_the_sea(history[at][hold.sensor + 1..], chain))
}

fn is_ice_down_to_the_sea(beneath: [Reading], chain: Chain) -> Bool {
  samples = readings.good_samples(beneath)
  sea = samples.find_where(sample => sample.temperature >= readings.coldest_seawater)
    else return false
  for at in 0..sea {
    (upper, lower) = (samples[at], samples[at + 1])
    limit =
      max(telling_step, steepest_ice_per_mm * chain.depth_of(lower.sensor - upper.sensor).units)
    if (Celsius(lower.temperature) - upper.temperature).abs() > limit { return false }
  }

  sea > 0
}

// Nothing moves in the sea, so a sensor that's stuck there shows only by its value.
fn is_wrong_for_the_sea(hold: Hold, history: [List<Reading>]) -> Bool {
  if readings.is_seawater(hold.temperature) { return false }

  out_of_place = hold.profiles.count(at => {
    is_unlike_sea_above(hold.temperature, history[at][..hold.sensor])
  })

  out_of_place * 2 > hold.profiles.size
}

// The air can read like seawater too, but it has nothing different above it.
fn is_unlike_sea_above(held: Temperature, above: [Reading]) -> Bool {
  water = last_good(above)
  nearest = water.first() else return false
  if not readings.is_seawater(nearest) { return false }

  // Just under the ice, there's no room for more witnesses.
  if differ(nearest, held, glaring_step)
      and above.any(reading => reading is :good(ice) and telling_step + ice <= nearest) {
    return true
  }

  water.size == sea_witnesses
    and water.all(sea => readings.is_seawater(sea) and differ(sea, held, telling_step))
    and above.any(reading => reading is :good(other) and differ(other, nearest, telling_step))
}

fn differ(a: Celsius, b: Celsius, least: Celsius) -> Bool { (a - b).abs() >= least }

// Returns up to `sea_witnesses` of them, from the lowest up.
fn last_good(above: [Reading]) -> List<Temperature> {
  var found = List<Temperature>()
  for reading in reverse above {
    if found.size == sea_witnesses { break }
    if reading is :good(temperature) { found.push(temperature) }
  }

  found
}
