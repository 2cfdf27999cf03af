// The tops of the ice that are given by `--ice-top`, from the deployment sheet.
//
// The top stays put until summer melts it down, so a thaw ends a given top.
import big
import ./boundaries { Boundaries }
import ./chain { Celsius, Chain, Meters }
import ./readings { Reading, Temperature }

// Each given depth, by the number of the profile at which it starts. Profiles count from 1.
pub type Sheet = Map<Int, Meters>

// A drill hole starts warm, so the ice has to freeze before it can thaw.
pub type Ice = unfrozen | frozen | thawed

// A given top, and the state of the ice at its depth as of some profile.
pub data Top { depth: Meters, start: Int, ice: Ice }

// Where a row's top of the ice comes from.
pub type Source =
  | own        // No given top is in force, or the profile is too uniform to use it.
  | confirmed  // The profile's own top is close to the given one, and stands.
  | filled     // The profile shows no top, and gets the given one.
  | replaced   // The profile shows another top, and gets the given one.

// A profile's own top stands if it's at most this far from the given one.
const tolerance: Meters = 0.06

const frozen_below: Celsius = -2.5
const thawed_above: Celsius = -1

pub table Mistake | message: LogLine {
  bad_depth       | "--ice-top needs a depth from 0 to the last sensor's, with at most 3 decimals"
  bad_profile     | "--ice-top needs a profile number of 1 or more after its @"
  not_rising      | "each --ice-top has to start at a later profile than the one before"
}

// Each value is METERS or METERS@PROFILE.
pub fn read_sheet(values: [Text], chain: Chain) -> Sheet {
  var sheet = Sheet(), previous = big.Nat.zero()
  for value in values {
    (meters, profile) = value.cut('@')
    depth = Meters.read(meters) else fail Mistake.bad_depth
    if not (0 <= depth <= chain.depth_of(chain.sensors - 1)) { fail Mistake.bad_depth }

    digits = profile else "1"
    start = big.Nat.parse_decimal(digits, digits.size) else fail Mistake.bad_profile
    if start.is_zero() { fail Mistake.bad_profile }
    if start.compare(previous) <= 0 { fail Mistake.not_rising }
    previous = start

    // A number that's too large for an Int is past the end of any log, so that top never starts.
    if digits.to_int() is some(number) { sheet[number] = depth }
  }

  sheet
}

// For each profile, finds the latest given top that has started, and the state of the ice there.
pub fn follow(sheet: Sheet, history: [List<Reading>], chain: Chain) -> List<Top?> {
  claim result.size == history.size
  claim every at, top in result { is_latest(top, sheet, history, chain, at + 1) }

  var tops = List<Top?>(), latest: Top? = none
  for at, profile in history {
    invariant is_latest(latest, sheet, history, chain, at)

    if sheet.get(at + 1) is some(depth) { latest = Top { depth, start: at + 1, ice: :unfrozen } }
    if edit latest is some(top) { top.ice = next_state(top, profile, chain) }
    tops.push(latest)
  }

  tops
}

fn next_state(top: Top, profile: [Reading], chain: Chain) -> Ice {
  claim result == match top.ice {
    :unfrozen => if shows_freeze(profile, chain, top.depth) { :frozen } else { :unfrozen }
    :frozen => if shows_thaw(profile, chain, top.depth) { :thawed } else { :frozen }
    :thawed => :thawed
  }

  temperature = first_good_from(top.depth, profile, chain) else return top.ice
  match top.ice {
    :unfrozen if temperature < frozen_below => :frozen

    // In a hard frost, a warm reading is a sensor that has failed.
    :frozen if temperature > thawed_above and not readings.shows_hard_frost(profile) => :thawed
    else => top.ice
  }
}

fn first_good_from(depth: Meters, profile: [Reading], chain: Chain) -> Temperature? {
  claim if result is some(temperature) {
    any sensor, reading in profile {
      is_first_good(profile, chain, depth, sensor) and reading == :good(temperature)
    }
  }

  claim every sensor, reading in profile {
    if is_first_good(profile, chain, depth, sensor) { result == reading.if_good() }
  }

  for sensor, reading in profile {
    if reading is :good(temperature) and chain.depth_of(sensor) >= depth { return temperature }
  }

  none
}

// Returns the depth that's in force, if there is one.
pub fn in_force(latest: Top?) -> Meters? {
  claim result == if latest?.ice == :thawed { none } else { latest?.depth }

  if latest is some(top) and top.ice is not :thawed { top.depth } else { none }
}

// Returns the depths to print, for a profile with the depths `own`, under the top that's in force.
pub fn apply(given_top: Meters?, own: Boundaries, profile: [Reading]) -> (Boundaries, Source) {
  claim is_applied(given_top, own, profile, result.0, result.1)

  top = given_top else return (own, :own)
  if boundaries.is_too_uniform(profile) { return (own, :own) }
  if own.ice_top is some(seen) and (seen - top).abs() <= tolerance { return (own, :confirmed) }

  var printed = Boundaries { ..own, ice_top: top }
  if own.surface is some(surface) and surface > top { printed.surface = none }
  if own.ice_bottom is some(bottom) and bottom <= top { printed.ice_bottom = none }
  (printed, if own.ice_top is none { :filled } else { :replaced })
}

// The specs spell out their own numbers, so that they check the code's. Their profiles count
// from 1.

// As of the profile `number`, this is the last top that has started, and its ice is in this state.
pub spec fn is_latest(
  latest: Top?,
  sheet: Sheet,
  history: [List<Reading>],
  chain: Chain,
  number: Int,
) -> Bool {
  top = latest else return every start in 1..=number { not sheet.has(start) }
  1 <= top.start <= number
    and sheet.get(top.start) == top.depth
    and (every later in top.start + 1..=number { not sheet.has(later) })
    and (top.ice is not :unfrozen) == has_frozen(history, chain, top.depth, top.start, number)
    and (top.ice is :thawed) == has_thawed(history, chain, top.depth, top.start, number)
}

// The given top is used just when it's in force, the profile isn't too uniform, and the profile has
// no top within 60 mm of it. Then just the depths that cross it are emptied.
pub spec fn is_applied(
  given_top: Meters?,
  own: Boundaries,
  profile: [Reading],
  printed: Boundaries,
  source: Source,
) -> Bool {
  top = given_top else return source is :own and printed == own
  if boundaries.has_narrow_span(profile) or boundaries.is_summer(profile) {
    return source is :own and printed == own
  }

  if own.ice_top is some(seen) and -60 <= seen.units - top.units <= 60 {
    return source is :confirmed and printed == own
  }

  source == (if own.ice_top is none { :filled } else { :replaced })
    and printed.ice_top == top
    and printed.surface
      == (if own.surface is some(surface) and surface <= top { surface } else { none })
    and printed.ice_bottom
      == (if own.ice_bottom is some(bottom) and bottom > top { bottom } else { none })
}

spec fn has_frozen(
  history: [List<Reading>],
  chain: Chain,
  depth: Meters,
  start: Int,
  last: Int,
) -> Bool {
  any at, profile in history {
    start <= at + 1 <= last and shows_freeze(profile, chain, depth)
  }
}

pub spec fn has_thawed(
  history: [List<Reading>],
  chain: Chain,
  depth: Meters,
  start: Int,
  last: Int,
) -> Bool {
  any at, profile in history {
    at + 1 <= last
      and shows_thaw(profile, chain, depth)
      and has_frozen(history, chain, depth, start, at)
  }
}

spec fn shows_freeze(profile: [Reading], chain: Chain, depth: Meters) -> Bool {
  any sensor, reading in profile {
    is_first_good(profile, chain, depth, sensor) and reading is :good(cold) and cold < -2.5
  }
}

spec fn shows_thaw(profile: [Reading], chain: Chain, depth: Meters) -> Bool {
  (any sensor, reading in profile {
    is_first_good(profile, chain, depth, sensor) and reading is :good(warm) and warm > -1
  })
    and every reading in profile {
      if reading is :good(temperature) { temperature > -12 }
    }
}

spec fn is_first_good(profile: [Reading], chain: Chain, depth: Meters, sensor: Int) -> Bool {
  is_good_from(profile, chain, depth, sensor)
    and every above in 0..sensor { not is_good_from(profile, chain, depth, above) }
}

spec fn is_good_from(profile: [Reading], chain: Chain, depth: Meters, sensor: Int) -> Bool {
  profile.get(sensor) is some(:good(_)) and chain.spacing.units * sensor >= depth.units
}
