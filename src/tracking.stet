// Follows a boundary from profile to profile, and finds where it jumped.
//
// One profile can mislead. A cold wave on its way down through warm ice looks like the bottom, and
// so can a sensor that has just failed. The profiles around it show where the boundary really is.
import ./chain { Meters }

pub data Sighting { time: Moment, depth: Meters? }

// Two sightings agree if they're within the error of a fit, plus what could grow or melt meanwhile.
const fit_error: Meters = 0.06
const most_change_per_day: Meters = 0.02

// The profiles that get a say: those within five days, up to this many on each side.
const window = 120h
const max_witnesses = 120

// Fewer sightings than this can't overrule one.
const least_dissent = 3

// For each sighting, says whether it's outvoted by more than two to one. A real step, such as a
// fall of snow, has about half of the votes on each side, so it isn't a jump.
pub fn find_jumps(track: [Sighting]) -> List<Bool> {
  claim result.size == track.size

  List.filled_by(track.size, at => is_outvoted(track, at))
}

fn is_outvoted(track: [Sighting], at: Size) -> Bool {
  depth = track[at].depth else return false
  var agreeing = 0, dissenting = 0
  for other in track[max(at - max_witnesses, 0)..min(at + max_witnesses + 1, track.size)] {
    other_depth = other.depth else continue
    elapsed = time_apart(other.time, track[at].time)
    if elapsed > window { continue }
    if could_move((other_depth - depth).abs(), elapsed) { agreeing += 1 } else { dissenting += 1 }
  }

  dissenting >= least_dissent and dissenting > 2 * agreeing
}

fn could_move(distance: Meters, elapsed: Duration) -> Bool {
  distance <= fit_error + (most_change_per_day * elapsed.seconds()).div(86_400, :down)
}

pub fn time_apart(a: Moment, b: Moment) -> Duration {
  if a < b { b - a } else { a - b }
}
