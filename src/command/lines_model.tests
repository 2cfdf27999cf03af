// Compares the command with a model, on drawn logs with restarts and with damaged lines.
import server/scenarios { run_command }
import ../main { with_tool }
import ../report

type Fate = whole | lost | twice | cut_short | lacks_a_value
type Restart = whole | cut_short | lacks_its_mark | on_a_cut_line | on_a_comment

// What became of one of a reading's three lines, and whether the logger then restarted.
data Sending { fate: Fate, restart: Restart? }

type Deployment = List<[Sending; 3]> where it.size <= 5

const line_sensors: List<List<Int>> = [[1, 2], [3, 4], [5]]

// Each value tells which reading and which sensor it's from, and none is a spike.
fn value_of(reading: Int, sensor: Int) -> Text { "-{reading + 1}.{sensor}" }

fn sent_lines(head: Str, values: [Text], fate: Fate) -> Text {
  line = "{head},{values.join(",")}"
  match fate {
    :whole => "{line};\n"
    :lost => ""
    :twice => "{line};\n{line};\n"
    :cut_short => "{line[..line.size - 1]}\n"
    :lacks_a_value => ([copy head] + values[1..]).join(",") + ";\n"
  }
}

table restart_line(restart: Restart) -> Str {
  :whole          => "R,no clock,watchdog;\n"
  :cut_short      => "R,no\n"
  :lacks_its_mark => "?,no clock,watchdog;\n"
  :on_a_cut_line  => "P,2026-11R;\n"
  :on_a_comment   => "# battery loR,watchdog;\n"
}

// The claims cover each step, and this covers the command that joins them and prints the result.
test "whatever happens to the lines, each value is printed once, at its own depth" (
  deployment: Deployment,
) with scenarios {
  var input = "", stdout: Text = report.temperatures_header, profiles = 0, has_damage = false
  var hour = 0
  for reading, sendings in deployment {
    stamp = "2026-11-03T0{hour}:00:00Z"
    var arrived = List<Int>()
    hour += 1
    for line, sending in sendings {
      values = line_sensors[line].map(sensor => value_of(reading, sensor))
      input.add(sent_lines("T,{stamp},{line + 1}", values, sending.fate))
      if sending.fate is :whole | :twice { arrived.extend(line_sensors[line]) }
      if sending.fate is :cut_short | :lacks_a_value { has_damage = true }

      // A restart between readings sets the clock back, so the same time can come again.
      if sending.restart is some(restart) {
        input.add(restart_line(restart))
        if restart != :whole { has_damage = true }
        if line == 2 { hour = 0 }
      }

      if arrived.is_empty() or (sending.restart is none and line < 2) { continue }
      profiles += 1
      for sensor in 1..=5 {
        cells = if arrived.has(sensor) { "{value_of(reading, sensor)},good" } else { ",missing" }
        stdout.add("{profiles},{stamp},{sensor},0.{sensor - 1}00,{cells}\n")
      }

      arrived.clear()
    }
  }

  five = "--sensors 5 --per-line 2 --spacing 0.1"
  with_tool(() => {
    printed = run_command("{five} --temperatures", input: input)
    expect printed.stdout == stdout and printed.exit_code == if has_damage { 1 } else { 0 }
    expect run_command(five, input: input).stdout.lines().size == 1 + profiles
  })
}
