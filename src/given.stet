// The tops of the ice that are given by `--ice-top`, from the deployment sheet.
//
// The top stays put until summer melts it down, so a thaw ends a given top.
import big
import ./boundaries { Boundaries }
import ./chain { Celsius, Chain, Meters }
import ./readings { Reading, Temperature }

// Each given depth, by the number of the profile at which it starts. Profiles count from 1.
pub type Sheet = Map<Int, Meters>

// A drill hole starts warm, so the ice has to freeze before it can thaw.
pub type Ice = unfrozen | frozen | thawed

// A given top, and the state of the ice at its depth as of some profile.
pub data Top { depth: Meters, start: Int, ice: Ice }

// Where a row's top of the ice comes from.
pub type Source =
  | own        // No given top is in force, or the profile is too uniform to use it.
  | confirmed  // The profile's own top is close to the given one, and stands.
  | filled     // The profile shows no top, and gets the given one.
  | replaced   // The profile shows another top, and gets the given one.

// A profile's own top stands if it's at most this far from the given one.
const tolerance: Meters = 0.06

const frozen_below: Celsius = -2.5
const thawed_above: Celsius = -1

pub table Mistake | message: LogLine {
  bad_depth       | "--ice-top needs a depth from 0 to the last sensor's, with at most 3 decimals"
  bad_profile     | "--ice-top needs a profile number of 1 or more after its @"
  not_rising      | "each --ice-top has to start at a later profile than the one before"
}

// Each value is METERS or METERS@PROFILE.
pub fn read_sheet(values: [Text], chain: Chain) -> Sheet {
  var sheet = Sheet(), previous = big.Nat.zero()
  for value in values {
    (meters, profile) = value.cut('@')
    depth = Meters.read(meters) else fail Mistake.bad_depth
    if not (0 <= depth <= chain.depth_of(chain.sensors - 1)) { fail Mistake.bad_depth }

    digits = profile else "1"
    start = big.Nat.parse_decimal(digits, digits.size) else fail Mistake.bad_profile
    if start.is_zero() { fail Mistake.bad_profile }
    if start.compare(previous) <= 0 { fail Mistake.not_rising }
    previous = start

    // A number that's too large for an Int is past the end of any log, so that top never starts.
    if digits.to_int() is some(number) { sheet[number] = depth }
  }

  sheet
}

// For each profile, finds the latest given top that has started, and the state of the ice there.
pub fn follow(sheet: Sheet, history: [List<Reading>], chain: Chain) -> List<Top?> {
  var tops = List<Top?>(), latest: Top? = none
  for at, profile in history {
    if sheet.get(at + 1) is some(depth) { latest = Top { depth, start: at + 1, ice: :unfrozen } }
    if edit latest is some(top) { top.ice = next_state(top, profile, chain) }
    tops.push(latest)
  }

  tops
}

fn next_state(top: Top, profile: [Reading], chain: Chain) -> Ice {
  temperature = first_good_from(top.depth, profile, chain) else return top.ice
  match top.ice {
    :unfrozen if temperature < frozen_below => :frozen

    // In a hard frost, a warm reading is a sensor that has failed.
    :frozen if temperature > thawed_above and not readings.shows_hard_frost(profile) => :thawed
    else => top.ice
  }
}

fn first_good_from(depth: Meters, profile: [Reading], chain: Chain) -> Temperature? {
  for sensor, reading in profile {
    if reading is :good(temperature) and chain.depth_of(sensor) >= depth { return temperature }
  }

  none
}

// Returns the depth that's in force, if there is one.
pub fn in_force(latest: Top?) -> Meters? {
  if latest is some(top) and top.ice is not :thawed { top.depth } else { none }
}

// Returns the depths to print, for a profile with the depths `own`, under the top that's in force.
pub fn apply(given_top: Meters?, own: Boundaries, profile: [Reading]) -> (Boundaries, Source) {
  top = given_top else return (own, :own)
  if boundaries.is_too_uniform(profile) { return (own, :own) }
  if own.ice_top is some(seen) and (seen - top).abs() <= tolerance { return (own, :confirmed) }

  var printed = Boundaries { ..own, ice_top: top }
  if own.surface is some(surface) and surface > top { printed.surface = none }
  if own.ice_bottom is some(bottom) and bottom <= top { printed.ice_bottom = none }
  (printed, if own.ice_top is none { :filled } else { :replaced })
}
