// Finds out whether a sensor's neighbors moved while it held its value.
part of screening

// The coldest and the warmest good readings of a sensor that changed.
data Move { low: Celsius, high: Celsius }

table Direction | step: Int {
  up            | -1
  down          | 1
}

// Whether the stuck sensors among those that a search meets have been marked yet.
type Neighbors = unjudged | judged(min_repeats: Repeats)

// Asks one neighbor after another, up to `reach` of them, until all of the hold's profiles are
// answered for. Returns the widest move among those that were asked, or none if none changed.
fn find_move(
  hold: Hold,
  history: [List<Reading>],
  direction: Direction,
  reach: Int,
  neighbors: Neighbors,
) -> Move? {
  var widest: Move? = none
  var spells: List<[Size]> = [hold.profiles]
  for distance in 1..=reach {
    neighbor = hold.sensor + direction.step * distance
    var unanswered = List<[Size]>()
    for spell in spells {
      move = move_of(history, neighbor, spell)
      if width(move) > width(widest) { widest = move }

      match neighbors {
        // One that stands still may be part of the same stuck block, so only a change is an answer.
        :unjudged => if move is none { unanswered.push(spell) }

        // Now standing still is an answer too. But a sensor says nothing while it has failed.
        :judged(min_repeats) if move is not none or can_show_calm(history, neighbor, spell) => {
          failures = spell.split_where(at => history[at][neighbor] is :good(_))
          unanswered.append(failures.filter(failure => failure.size >= min_repeats))
        }
        :judged(_) => unanswered.push(spell)
      }
    }

    if unanswered.is_empty() { break }
    spells = unanswered
  }

  widest
}

// Returns none if the sensor's good readings in these profiles are all the same.
fn move_of(history: [List<Reading>], sensor: Int, profiles: [Size]) -> Move? {
  var low: Celsius? = none, high: Celsius? = none
  for at in profiles {
    :good(temperature) = history[at][sensor] else continue
    low = min(low else temperature, temperature)
    high = max(high else temperature, temperature)
  }

  if low == high { none } else { Move { low: try low, high: try high } }
}

// The sensor is mostly trusted in these profiles, and isn't in the sea, which never changes.
fn can_show_calm(history: [List<Reading>], sensor: Int, profiles: [Size]) -> Bool {
  trusted = profiles.count(at => {
    history[at][sensor] is :good(temperature) and not readings.is_seawater(temperature)
  })

  trusted * 2 > profiles.size
}

fn width(move: Move?) -> Celsius { move.map(found => found.high - found.low) else 0 }

fn has_moved(move: Move?, least: Celsius) -> Bool { width(move) >= least }
