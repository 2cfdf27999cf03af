// The tops of the ice that are given by `--ice-top`, from the deployment sheet.
import big
import ./chain { Chain, Meters }

// Each given depth, by the number of the profile at which it starts. Profiles count from 1.
pub type Sheet = Map<Int, Meters>

pub table Mistake | message: LogLine {
  bad_depth       | "--ice-top needs a depth from 0 to the last sensor's, with at most 3 decimals"
  bad_profile     | "--ice-top needs a profile number of 1 or more after its @"
  not_rising      | "each --ice-top has to start at a later profile than the one before"
}

// Each value is METERS or METERS@PROFILE.
pub fn read_sheet(values: [Text], chain: Chain) -> Sheet {
  var sheet = Sheet(), previous = big.Nat.zero()
  for value in values {
    (meters, profile) = value.cut('@')
    depth = Meters.read(meters) else fail Mistake.bad_depth
    if not (0 <= depth <= chain.depth_of(chain.sensors - 1)) { fail Mistake.bad_depth }

    digits = profile else "1"
    start = big.Nat.parse_decimal(digits, digits.size) else fail Mistake.bad_profile
    if start.is_zero() { fail Mistake.bad_profile }
    if start.compare(previous) <= 0 { fail Mistake.not_rising }
    previous = start

    // A number that's too large for an Int is past the end of any log, so that top never starts.
    if digits.to_int() is some(number) { sheet[number] = depth }
  }

  sheet
}
