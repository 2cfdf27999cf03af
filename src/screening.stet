// Judges every reading in the log, and finds the sensors that are stuck.
//
// Repeating a value isn't enough to be stuck, since the sea holds a healthy sensor at one
// temperature for months. The sensors around it have to show that it should have moved.
part screening/moves, screening/stuck

import ./assembly { Profile }
import ./chain { Celsius, Chain, Meters }
import ./readings { Reading, Temperature }

pub type Repeats = Int where it >= 2

// A sensor's neighbor has to move by this much to show that the sensor should have moved too.
const telling_move: Celsius = 0.5

// A held value is out of place if it's this far from its surroundings.
const telling_step: Celsius = 1

// Ice doesn't change by this much from one profile to the next, or sit steadily this far from the
// sensor above it.
const glaring_step: Celsius = 5

// Melting snow and ice stay at about 0 °C, which a sensor may read as high as this.
const warmest_melt: Celsius = 0.5

// One sensor's value, and the consecutive profiles that gave it. A profile in which the sensor is
// missing or out of range is skipped, and doesn't end the hold.
data Hold { sensor: Size, temperature: Temperature, profiles: List<Size> }

// Each sensor has its own value, in its own place.
pub spec fn is_reading_of(row: [Reading], profile: Profile) -> Bool {
  row.size == profile.temperatures.size
    and every sensor, reading in row { reading.value() == profile.temperatures[sensor] }
}

spec fn keeps_values(history: [List<Reading>], profiles: [Profile]) -> Bool {
  history.size == profiles.size and every at, row in history { is_reading_of(row, profiles[at]) }
}

// Every reading keeps its value, and any that's judged differently is now of the allowed kind.
spec fn changes_only_to(
  before: [List<Reading>],
  after: [List<Reading>],
  is_allowed: fn(Reading) -> Bool,
) -> Bool {
  after.size == before.size and every at, row in after {
    row.size == before[at].size and every sensor, reading in row {
      reading.value() == before[at][sensor].value()
        and (reading == before[at][sensor] or is_allowed(reading))
    }
  }
}

// The sensor has this value, and one beneath it reads at least 1 °C colder. That one is within
// 0.2 m, or is the first that's past it.
spec fn has_colder_beneath(profile: Profile, chain: Chain, sensor: Int, held: Celsius) -> Bool {
  profile.temperatures.get(sensor) == some(some(held))
    and any lower, value in profile.temperatures {
      0 <= (lower - sensor - 1) * chain.spacing.units < 200
        and value is some(cold)
        and cold + 1 <= held
    }
}

spec fn is_rising(profiles: [Size]) -> Bool {
  every j in 0..profiles.size {
    every i in 0..j { profiles[i] < profiles[j] }
  }
}

spec fn spares_the_sea(history: [List<Reading>], profiles: [Profile], chain: Chain) -> Bool {
  every row in history {
    every sensor, reading in row {
      if reading is :stuck(held) and -2.5 <= held <= -1 {
        any one in 0..profiles.size {
          any other in 0..profiles.size {
            one != other
              and has_colder_beneath(profiles[one], chain, sensor, held)
              and has_colder_beneath(profiles[other], chain, sensor, held)
          }
        }
      }
    }
  }
}

// Returns each profile's readings. It looks at the whole log, so that a sensor is marked from the
// profile in which it stuck, and not only from the one that gave it away.
pub fn screen(profiles: [Profile], chain: Chain, min_repeats: Repeats) -> List<List<Reading>> {
  claim keeps_values(result, profiles)

  // A sensor that reads seawater is only called stuck if two profiles show ice beneath it.
  claim spares_the_sea(result, profiles, chain)

  // Whatever was set aside has been judged.
  claim every row in result {
    every reading in row { reading is not :set_aside(_) }
  }

  var history = profiles.map(profile => profile.temperatures.map(value => Reading.of(value)))

  // Each pass goes by the readings that the earlier ones left as good, so their order matters.
  //
  // 1 and 2. Spikes and sudden jumps go first, or they'd count as moves against a steady neighbor.
  mark_spikes(edit history)
  for sensor in 0..chain.sensors { set_aside_sudden_holds(edit history, sensor, min_repeats) }

  // 3. Most stuck sensors are found from the top down, so that those above each are judged already.
  for sensor in 0..chain.sensors {
    // Marking a sensor changes no value, and spares the sea.
    invariant keeps_values(history, profiles) and spares_the_sea(history, profiles, chain)

    mark_by_surroundings(edit history, sensor, chain, min_repeats)
  }

  // 4. The sensors beneath weren't judged in that pass, so one that changed and then stuck could
  // hide a move further down. So the search downward is made again, from the bottom up.
  for sensor in reverse 0..chain.sensors {
    mark_by_moves_beneath(edit history, sensor, min_repeats)
  }

  // 5. With the stuck sensors gone, a spike or a reading that was set aside may be good after all.
  // False melts are found by good readings, so they come after that. Each one that's found can
  // change which readings are spikes, so the two take turns until there are no more.
  loop {
    mark_spikes(edit history)
    var has_found = false
    for sensor in 0..chain.sensors {
      if mark_false_melts(edit history, sensor, min_repeats) { has_found = true }
    }

    if not has_found { return history }
  }
}

fn mark_spikes(edit history: [List<Reading>]) {
  for edit row in history { readings.mark_spikes(edit row) }
}

// A sensor that jumps to a value and holds it, or holds one and jumps away, may have failed. It's
// set aside until it's judged, so that its jump can't count against a steady neighbor. One that
// holds seawater is kept, since it shows where the sea is.
fn set_aside_sudden_holds(edit history: [List<Reading>], sensor: Size, min_repeats: Repeats) {
  // It changes no value, and calls nothing stuck.
  claim changes_only_to(old history, history, reading => reading is :set_aside(_))

  found = holds(history, sensor)
  for index, hold in found {
    if readings.is_seawater(hold.temperature) { continue }

    // Weather makes small jumps between values that don't last.
    jump = if hold.profiles.size < min_repeats { glaring_step } else { telling_move }
    is_sudden = found[max(index - 1, 0)..min(index + 2, found.size)].any(
      other => differ(other.temperature, hold.temperature, jump)
    )
    if is_sudden { mark(edit history, hold, :set_aside(hold.temperature)) }
  }
}

// Marks each of a sensor's holds that its neighbors give away, or that's wrong for the sea.
fn mark_by_surroundings(
  edit history: [List<Reading>],
  sensor: Size,
  chain: Chain,
  min_repeats: Repeats,
) {
  // It changes no value, and spares the sea.
  claim every profiles: List<Profile> {
    if keeps_values(old history, profiles) and spares_the_sea(old history, profiles, chain) {
      keeps_values(history, profiles) and spares_the_sea(history, profiles, chain)
    }
  }

  for hold in holds(history, sensor) {
    if hold.profiles.size >= min_repeats and is_stuck(hold, history, chain, min_repeats) {
      mark(edit history, hold, :stuck(hold.temperature))
    }
  }
}

// Marks each hold that's given away by a move beneath it. Those sensors have to be judged already.
fn mark_by_moves_beneath(edit history: [List<Reading>], sensor: Size, min_repeats: Repeats) {
  // It changes no value, and leaves alone whatever reads seawater.
  claim changes_only_to(
    old history,
    history,
    reading => reading is :stuck(held) and not (-2.5 <= held <= -1),
  )

  for hold in holds(history, sensor) {
    first = history[hold.profiles[0]]
    if hold.profiles.size < min_repeats
        or first[sensor] is :stuck(_)
        or may_be_freezing_or_melting(hold.temperature) {
      continue
    }

    below = find_move(hold, history, :down, first.size - 1 - sensor, :judged(min_repeats))
    if has_moved(below, telling_move) { mark(edit history, hold, :stuck(hold.temperature)) }
  }
}

// A sensor that fails to 0 °C looks like meltwater, but nothing melts in a hard frost. Returns
// whether it marked anything that wasn't stuck already.
fn mark_false_melts(edit history: [List<Reading>], sensor: Size, min_repeats: Repeats) -> Bool {
  // It changes no value, and leaves alone whatever reads seawater.
  claim changes_only_to(old history, history, reading => reading is :stuck(held) and held > -1)

  var last_trusted: Temperature? = none, has_found = false
  for hold in holds(history, sensor) {
    first = history[hold.profiles[0]]
    if first[sensor] is :stuck(_) { continue }

    if hold.profiles.size >= min_repeats
        and readings.warmest_seawater < hold.temperature <= warmest_melt
        and last_trusted is some(before)
        and telling_step + before <= hold.temperature
        and readings.shows_hard_frost(first[..sensor]) {
      mark(edit history, hold, :stuck(hold.temperature))
      has_found = true
    } else if hold.profiles.any(at => history[at][sensor] is :good(_)) {
      last_trusted = hold.temperature
    }
  }

  has_found
}

// Gives the hold's sensor this verdict, in each of the hold's profiles.
fn mark(edit history: [List<Reading>], hold: Hold, verdict: Reading) {
  claim history.size == (old history).size and every at, row in history {
    row.size == (old history)[at].size and every sensor, reading in row {
      reading == (old history)[at][sensor]
        or (reading == verdict and sensor == hold.sensor and hold.profiles.has(at))
    }
  }

  for at in hold.profiles { history[at][hold.sensor] = verdict }
}

fn holds(history: [List<Reading>], sensor: Size) -> List<Hold> {
  claim every hold in result {
    hold.sensor == sensor and every at in hold.profiles {
      at < history.size and history[at].get(sensor)?.value() == Celsius(hold.temperature)
    }
  }

  claim every hold in result { is_rising(hold.profiles) }

  var found = List<Hold>()
  for at, row in history {
    (:good(temperature) | :spike(temperature) | :stuck(temperature) | :set_aside(temperature)) =
      row[sensor] else continue
    if found.last()?.temperature == temperature {
      found[found.size - 1].profiles.push(at)
    } else {
      found.push(Hold { sensor, temperature, profiles: [at] })
    }
  }

  found
}
