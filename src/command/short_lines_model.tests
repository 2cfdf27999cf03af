// Compares `--keep-short` with a model, on drawn copies of lines that are cut in any place.
import server/scenarios { CommandResult, run_command }
import ../main { with_tool }
import ../records
import ../report
import ./helpers { new_year, noon }
import ./short_lines { seven_kept }

type Place = Int where 0 <= it <= 20
type Mishap = cut(Place) | cut_by_a_restart(Place) | lost_a_value(Place)

// One of a reading's two lines. A rival reading has the same time, and other values for most
// sensors.
data Transmission { is_later: Bool, is_rival: Bool, is_second: Bool, mishap: Mishap? }

type Transmissions = List<Transmission> where it.size <= 8

fn Transmission.stamp(self) -> Text {
  if @is_later { new_year } else { noon }
}

// None is a spike, and the start of each is another number.
fn Transmission.sent(self) -> List<(Int, Text)> {
  sensors: List<Int> = if @is_second { [4, 5, 6] } else { [0, 1, 2, 3] }
  sensors.map(sensor => {
    last_digit = if @is_rival and sensor % 4 > 0 { 2 } else { 1 }
    (sensor, if sensor == 1 { "" } else { "-5.{sensor}{last_digit}" })
  })
}

// Returns the line as it arrived, and how many of its values can be relied on.
fn Transmission.arrived(self) -> (Text, Int) {
  head = "T,{@stamp()},{if @is_second { 2 } else { 1 }}"
  var values = @sent().map(((_, value)) => value)
  match @mishap {
    none => ("{head},{values.join(",")};\n", values.size)
    some(:cut(place)) | some(:cut_by_a_restart(place)) => {
      left = copy values.join(",").first_bytes(place)
      ("{head},{left}{if @mishap is some(:cut(_)) { "" } else { "R;" }}\n", left.count(","))
    }
    some(:lost_a_value(place)) => {
      _ = values.remove(place % values.size)
      ("{head},{values.join(",")};\n", 0)
    }
  }
}

test "however copies of lines are cut, each sensor gets the value that was sent, or none" (
  copies: Transmissions,
) with scenarios {
  var input = "", stderr = "", profiles = List<(Text, Map<Int, Text>)>(), can_join = false
  for at, line in copies {
    (text, count) = line.arrived()
    input.add(text)
    if line.mishap is some(mishap) {
      damage: records.Damage = match mishap {
        :cut(_) => :cut_short
        :cut_by_a_restart(_) if count == line.sent().size - 1 => :bad_temperature
        else => :value_count
      }

      outcome = if count > 0 { "kept" } else { "skipped" }
      stderr.add("icebuoy: {outcome} line {at + 1}: {damage.message}\n")
    }

    if count > 0 {
      said = line.sent()
      joins = can_join
        and profiles.last() is some((stamp, known))
        and stamp == line.stamp()
        and said[..count].all(((sensor, value)) => not known.has(sensor) or known[sensor] == value)
      if not joins { profiles.push((line.stamp(), Map())) }
      for (sensor, value) in said[..count] { profiles[profiles.size - 1].1[sensor] = value }
      can_join = true
    }

    if line.mishap is some(:cut_by_a_restart(_)) { can_join = false }
  }

  var stdout: Text = report.temperatures_header
  for at, (stamp, known) in profiles {
    for sensor in 0..7 {
      cells = if known.get(sensor) is some(value) and value != "" {
        "{value},good"
      } else {
        ",missing"
      }

      stdout.add("{at + 1},{stamp},{sensor + 1},0.{sensor}00,{cells}\n")
    }
  }

  with_tool(() => {
    expect run_command("{seven_kept} --stuck-after 99", input: input)
      == CommandResult { exit_code: if stderr == "" { 0 } else { 1 }, stdout, stderr }
  })
}
