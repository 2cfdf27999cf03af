// These tests run the real main on a simulated machine.
import server/scenarios { CommandResult, run_command, start_command }

const three = "--sensors 3 --per-line 2 --spacing 0.1"
const noon = "2026-11-03T12:00:00Z"
const whole_log = "T,{noon},1,-20.5,;\r\nT,{noon},2,-1.8125;\r\n"

fn with_tool(scene: fn()) {
  scenarios.run(main, autostart: false, files: [("log", whole_log)], scene)
}

test "prints each sensor at its depth, from a file or from standard input" with scenarios {
  stdout = """
    profile,time,sensor,depth_m,temperature_c,status
    1,{noon},1,0.000,-20.5,good
    1,{noon},2,0.100,,missing
    1,{noon},3,0.200,-1.8125,good

    """
  with_tool(() => {
    expect run_command("{three} --temperatures log") == CommandResult { stdout }
    expect run_command("{three} --temperatures", input: whole_log) == CommandResult { stdout }
    expect run_command("{three} --temperatures -", input: whole_log) == CommandResult { stdout }
  })
}

test "a restart on the end of a cut line still separates the parts" with scenarios {
  input = "T,{noon},1,-20,-19;\nT,{noon},2,-1R,{noon},watchdog;\nT,{noon},2,-2;\n"
  stdout = """
    profile,time,sensor,depth_m,temperature_c,status
    1,{noon},1,0.000,-20,good
    1,{noon},2,0.100,-19,good
    1,{noon},3,0.200,,missing
    2,{noon},1,0.000,,missing
    2,{noon},2,0.100,,missing
    2,{noon},3,0.200,-2,good

    """
  stderr = "icebuoy: skipped line 2: {records.Damage.value_count.message}\n"
  with_tool(() => {
    expect run_command("{three} --temperatures", input: input)
      == CommandResult { exit_code: 1, stdout, stderr }
  })
}

test "records that are swallowed by a cut restart or a comment are reported" with scenarios {
  input = each("R,{noon},watchT,{noon},1,-20,-19;\n", "# Buoy 7\rT,{noon},1,-20,-19;\r")
  stderr = "icebuoy: skipped line 1: {records.Damage.run_together.message}\n"
  with_tool(() => {
    expect run_command(three, input: input)
      == CommandResult { exit_code: 1, stdout: report.summary_header, stderr }
  })
}

test "prints one row for each profile" with scenarios {
  input = "P,{noon},84.5,-0.25;\n{whole_log}R;\nT,2000-01-01T00:00:00Z,1,-20,85;\n"
  stdout = report.summary_header
    + "1,{noon},84.5,-0.25,{noon},,,,,,2,,,unclear incomplete\n"
    + "2,2000-01-01T00:00:00Z,84.5,-0.25,{noon},,,,,,3,,2,uniform incomplete bad_sensors restart clock old_position\n"
  with_tool(() => {
    expect run_command(three, input: input) == CommandResult { stdout }
    expect run_command(three, input: "") == CommandResult { stdout: report.summary_header }
  })
}

test "prints thicknesses in winter, and leaves them empty in summer" with scenarios {
  input = """
    P,{noon},84.5,10;
    T,{noon},1,-30,-30,-30,-30,-23,-16,-9,-8,-7;
    T,{noon},2,-6,-5,-4,-3,-2,-2,-2,-2;
    T,2027-07-01T00:00:00Z,1,0.1,0.1,0.1,0,0,0,-0.1,-0.3,-0.5;
    T,2027-07-01T00:00:00Z,2,-0.7,-0.9,-1.1,-1.3,-1.5,-1.5,-1.5,-1.5;
    """
  stdout = report.summary_header
    + "1,{noon},84.5,10,{noon},0.300,0.600,1.300,0.300,0.700,,,,ok\n"
    + "2,2027-07-01T00:00:00Z,84.5,10,{noon},,,,,,,,,uniform old_position\n"
  with_tool(() => {
    expect run_command("--sensors 17 --per-line 9 --spacing 0.1", input: input)
      == CommandResult { stdout }
  })
}

test "a spike and a value out of range are both rejected, and printed as they were" with scenarios {
  input = "T,{noon},1,-9,-9,-5,-9,-9,85;\n"
  six = "--sensors 6 --per-line 6 --spacing 0.1"
  with_tool(() => {
    expect run_command(six, input: input).stdout
      == report.summary_header + "1,{noon},,,,,,,,,,,3 6,uniform bad_sensors no_position\n"
    lines = run_command("{six} --temperatures", input: input).stdout.lines().map(line => copy line)
    expect lines[3] == "1,{noon},3,0.200,-5,spike"
    expect lines[6] == "1,{noon},6,0.500,85,out_of_range"
  })
}

test "a missing file or a wrong option exits with 2" with scenarios {
  with_tool(() => {
    expect run_command("{three} x")
      == CommandResult { exit_code: 2, stderr: "icebuoy: \"x\": no such file or folder\n" }
    expect run_command("log").exit_code == 2
    expect run_command("--sensors 0 --per-line 2 --spacing 0.1 log").exit_code == 2
    expect run_command("--sensors 3 --per-line 2 --spacing 0 log").exit_code == 2
    expect run_command("--help").stdout.contains("usage")
  })
}

test "a wrong --ice-top exits with 2, names the option and prints no rows" with scenarios {
  value = each("2.301", "-0.1", "0.5001", "0.5@0", "0.5@2 --ice-top 0.6@2", "")
  mode = each("", "--temperatures ")
  with_tool(() => {
    printed =
      run_command("{example_chain} {mode}--ice-top {value}", input: example_log.utf8_lossy())
    expect printed.exit_code == 2 and printed.stdout == ""
    expect printed.stderr.contains("--ice-top")
  })
}

test "a reader that goes away ends the tool with 141" with scenarios {
  with_tool(() => {
    process = start_command("{three} log")
    process.close_output()
    expect process.wait_for_exit(1m) == 141
  })
}

const example_log: [u8] = embed "../examples/buoy.log"
const example_rows: [u8] = embed "../examples/buoy.csv"
const example_chain = "--sensors 24 --per-line 8 --spacing 0.1"

test "the README's example, whose stuck sensor repeats seven times" with scenarios {
  input = example_log.utf8_lossy()
  stdout = example_rows.utf8_lossy()
  with_tool(() => {
    expect run_command(example_chain, input: input) == CommandResult { stdout }
    expect run_command("{example_chain} --stuck-after 7", input: input).stdout == stdout
    expect not run_command("{example_chain} --stuck-after 8 --temperatures", input: input).stdout
      .contains("stuck")
  })
}

test "the README's example of a given top" with scenarios {
  stdout = example_rows.utf8_lossy().replace(
    ",,1.838,,,1..8,12,,unclear mild",
    ",0.600,1.838,,1.238,1..8,12,,unclear mild given_top",
  )
  stderr = "icebuoy: --ice-top 0.600@1 ended with a thaw in profile 9\n"
  with_tool(() => {
    expect run_command("{example_chain} --ice-top 0.6", input: example_log.utf8_lossy())
      == CommandResult { stdout, stderr }
  })
}

// One reading in a log: its time, and each of its `T` lines from the part number on.
data Logged { time: Text, lines: List<Text> }

// Each part is the values of one whole line. An empty one is a line that was lost.
fn at_time(time: Str, parts: [Text]) -> Logged {
  var lines = List<Text>()
  for index, values in parts {
    if not values.is_empty() { lines.push("{index + 1},{values};") }
  }

  Logged { time, lines }
}

fn on_day(date: Str, parts: [Text]) -> Logged { at_time("{date}T00:00:00Z", parts) }

// One reading a day, from the 1st of a month in 2027.
fn daily(profiles: [List<Text>], month: Str = "01") -> List<Logged> {
  List.filled_by(profiles.size, at => on_day("2027-{month}-{(at + 1).zero_pad(2)}", profiles[at]))
}

// Each reading comes after a position with its own time.
fn log_of(days: [Logged]) -> Text {
  var log = ""
  for day in days {
    log.add("P,{day.time},85,10;\n")
    for line in day.lines { log.add("T,{day.time},{line}\n") }
  }

  log
}

// Checks all that the command prints for these readings. Each row is given from `surface_m` on.
fn expect_rows(
  days: [Logged],
  rows: [Text],
  chain_options: Str = example_chain,
  options: Str = "",
  exit_code: u8 = 0,
  stderr: Str = "",
) {
  require rows.size == days.size

  var stdout: Text = report.summary_header
  for at, day in days {
    stdout.add("{at + 1},{day.time},85,10,{day.time},{rows[at]}\n")
  }

  with_tool(() => {
    expect run_command("{chain_options} {options}", input: log_of(days))
      == CommandResult { exit_code, stdout, stderr }
  })
}

// Air down to 0.4 m, over a line that runs from -25.8 °C at 0.5 m to the sea at 2 m.
fn ice_under_air(air: Str) -> List<Text> {
  [
    "{air},{air},{air},{air},{air},-25.8,-24.2,-22.6",
    "-21,-19.4,-17.8,-16.2,-14.6,-13,-11.4,-9.8",
    "-8.2,-6.6,-5,-3.4,-1.8,-1.8,-1.8,-1.8",
  ]
}

test "air over thin snow isn't counted as ice" with scenarios {
  expect_rows(daily([ice_under_air("-29")]), [",,2.000,,,,,,unclear"])
  parts: List<Text> = [
    "-17.8,-17.8,-17.8,-17.8,-15.8,-14.8,-13.8,-12.8",
    "-11.8,-10.8,-9.8,-8.8,-7.8,-6.8,-5.8,-4.8",
    "-3.8,-2.8,-1.8,-1.8,-1.8,-1.8,-1.8,-1.8",
  ]
  expect_rows(daily([parts]), [",,1.800,,,,,,unclear"])
}

test "a boundary at a sensor, or between the right two, is printed" with scenarios {
  expect_rows(daily([ice_under_air("-27.4")]), ["0.400,0.400,2.000,0.000,1.600,,,,bare_ice"])
  expect_rows(daily([ice_under_air("-26.6")]), ["0.450,0.450,2.000,0.000,1.550,,,,bare_ice"])
  parts: List<Text> = [
    "-36.8,-36.8,-36.8,-36.8,-29.8,-22.8,-15.8,-14.8",
    "-13.8,-12.8,-11.8,-10.8,-9.8,-8.8,-7.8,-6.8",
    "-5.8,-4.8,-3.8,-2.8,-1.8,-1.8,-1.8,-1.8",
  ]
  expect_rows(daily([parts]), ["0.300,0.600,2.000,0.300,1.400,,,,ok"])
}

test "ice under thin snow isn't counted as snow" with scenarios {
  parts: List<Text> = [
    "-30,-30,-30,-30,-30,-25.8,-18.6,-17.4",
    "-16.2,-15,-13.8,-12.6,-11.4,-10.2,-9,-7.8",
    "-6.6,-5.4,-4.2,-3,-1.8,-1.8,-1.8,-1.8",
  ]
  expect_rows(daily([parts]), ["0.400,,2.000,,,,,,unclear"])
}

test "bare ice that's colder than the air isn't counted as air" with scenarios {
  expect_rows(daily([ice_under_air("-24.6")]), ["0.575,,2.000,,,,,,unclear"])
}

test "1.08 m of autumn ice, which passes for 0.633 m, is marked as mild" with scenarios {
  october: List<Text> = [
    "-7,-6.9375,-6.9375,-6.9375,-7,-7.1875,-7.1875,-6.5",
    "-3.5625,-3.1875,-2.9375,-2.5625,-2.3125,-2.125,-2,-1.875",
    "-1.8125,-1.8125,-1.8125,-1.75,-1.75,-1.75,-1.8125,-1.8125",
    "-1.8125,-1.75,-1.8125,-1.75,-1.875,-1.8125,-1.8125,-1.75",
    "-1.75,-1.8125,-1.8125,-1.8125,-1.75,-1.8125,-1.75,-1.8125",
  ]
  expect_rows(
    daily([october], month: "10"),
    ["0.677,0.807,1.440,0.130,0.633,,,,mild"],
    chain_options: "--sensors 40 --per-line 8 --spacing 0.1",
  )
}

test "a row is mild if it has either side of the ice, and nothing good at -12 °C" with scenarios {
  upper_ice = "-5.1,-4.8,-4.5,-4.2,-3.9,-3.6,-3.3,-3"
  lower_ice = "-2.7,-2.4,-2.1,-1.8,-1.8,-1.8,-1.8,-1.8"
  may: List<List<Text>> = [
    ["-12,-12,-12,-12,-12,-8.85,-5.7,-5.4", upper_ice, lower_ice],
    ["-11.9,-11.9,-11.9,-11.9,-11.9,-8.8,-5.7,-5.4", upper_ice, lower_ice],
    [
      "-11.7,-30,-11.7,-11.7,-11.7,-8.7,-5.7,-5.4",
      upper_ice,
      "-2.7,-2.4,-2.1,-1.8,-1.8,-1.8,-1.8,",
    ],
    ["-11.5,-11.5,-11.5,-11.5,-11.5,-8.6,-5.7,-5.4", upper_ice, ",,,,,,,"],
    [
      ",,,,,,,",
      "-5.21,-4.9,-4.59,-4.28,-3.97,-3.66,-3.35,-3.04",
      "-2.73,-2.42,-2.11,-1.8,-1.8,-1.8,-1.8,-1.8",
    ],
    [
      "0.2,0.2,0.2,0.2,0.2,-0.1,-0.2,-0.3",
      "-0.4,-0.5,-0.6,-0.7,-0.8,-0.9,-1,-1.1",
      "-1.2,-1.3,-1.4,-1.5,-1.6,-1.7,-1.8,-1.8",
    ],
  ]
  expect_rows(daily(may, month: "05"), [
    "0.400,0.600,1.900,0.200,1.300,,,,ok",
    "0.400,0.600,1.900,0.200,1.300,,,,mild",
    "0.400,0.600,1.900,0.200,1.300,24,,2,mild incomplete bad_sensors",
    "0.400,0.600,,0.200,,17..24,,,unclear mild incomplete",
    ",,1.900,,,1..8,,,uniform mild incomplete",
    ",,,,,,,,uniform",
  ])
}

test "mild comes after bare_ice" with scenarios {
  parts: List<Text> = [
    "-10.8,-10.8,-10.8,-10.8,-10.8,-9.9,-9,-8.1",
    "-7.2,-6.3,-5.4,-4.5,-3.6,-2.7,-1.8,-1.8",
    "-1.8,-1.8,-1.8,-1.8,-1.8,-1.8,-1.8,-1.8",
  ]
  expect_rows(daily([parts]), ["0.400,0.400,1.400,0.000,1.000,,,,bare_ice mild"])
}

// The first two lines of a winter profile, by the temperature of the air.
const at_minus_25: List<Text> = [
  "-24.9,-24.9,-24.9,-24.9,-20,-15.1,-10.2,-9.5",
  "-8.8,-8.1,-7.4,-6.7,-6,-5.3,-4.6,-3.9",
]

const at_minus_28: List<Text> = [
  "-28.2,-28.2,-28.2,-28.2,-22.6,-17,-11.4,-10.6",
  "-9.8,-9,-8.2,-7.4,-6.6,-5.8,-5,-4.2",
]

const at_minus_31: List<Text> = [
  "-31.5,-31.5,-31.5,-31.5,-25.2,-18.9,-12.6,-11.7",
  "-10.8,-9.9,-9,-8.1,-7.2,-6.3,-5.4,-4.5",
]

const at_minus_35: List<Text> = [
  "-34.8,-34.8,-34.8,-34.8,-27.8,-20.8,-13.8,-12.8",
  "-11.8,-10.8,-9.8,-8.8,-7.8,-6.8,-5.8,-4.8",
]

test "a lower chain that fails to 0 °C in winter is stuck from that day on" with scenarios {
  failed = [at_minus_31, at_minus_28, at_minus_25, at_minus_28, at_minus_31, at_minus_35]
  january = [at_minus_28 + ["-3.4,-2.6,-1.8,-1.8,-1.8,-1.8,-1.8,-1.8"]]
    + failed.map(upper => upper + ["0,0,0,0,0,0,0,0"])
  rows: List<Text> = ["0.300,0.600,1.800,0.300,1.200,,,,ok"]
    + failed.map(_ => "0.300,0.600,,0.300,,,17..24,,unclear bad_sensors")
  expect_rows(daily(january), rows)
}

test "sensors in the sea that fail to about 0 °C don't cost the thickness" with scenarios {
  january = [
    at_minus_28 + ["-3.4,-2.6,-1.8,-1.8,-1.8,-1.8,-1.8,-1.8"],
    at_minus_31 + ["-3.6,-2.7,-1.8,-1.8,-0.06,-0.06,-0.06,-0.06"],
    at_minus_28 + ["-3.4,-2.6,-1.8,-1.8,-0.06,-0.06,-0.06,-0.06"],
    at_minus_25 + ["-3.2,-2.5,-1.8,-1.8,-0.06,-0.06,-0.06,-0.06"],
  ]
  rows: List<Text> = ["0.300,0.600,1.800,0.300,1.200,,,,ok"]
    + january[1..].map(_ => "0.300,0.600,1.800,0.300,1.200,,21..24,,bad_sensors")
  expect_rows(daily(january), rows, options: "--stuck-after 3")
}

test "a pond that formed in mild weather isn't stuck when the cold comes" with scenarios {
  tops: List<Text> = [
    "-0.5,-0.5,-0.5,-0.5,-1,-1,-1,-0.2",
    "1,1,1,1,0,0,0,-0.2",
    "-6,-6,-6,-6,0,0,0,-0.2",
    "-13,-13,-13,-13,0,0,0,-0.2",
  ]
  beneath: List<Text> = [
    "-0.3,-0.5,-0.6,-0.8,-0.9,-1.1,-1.2,-1.4",
    "-1.5,-1.7,-1.8,-1.8,-1.8,-1.8,-1.8,-1.8",
  ]
  expect_rows(
    daily(tops.map(top => [top] + beneath), month: "09"),
    [",,,,,,,,uniform", ",,,,,,,,uniform", ",,,,,,,,unclear", ",,,,,,,,unclear"],
    options: "--stuck-after 3",
  )
}

const four = "--sensors 4 --per-line 2 --spacing 0.1"

fn parts_around(comments: Str) -> Text {
  "P,{noon},85,10;\nT,{noon},1,-20,-19;\n{comments}\nT,{noon},2,-18,-17;\n"
}

test "a restart on the end of a comment separates the parts, and is reported" with scenarios {
  with_tool(() => {
    printed = run_command(four, input: parts_around("# battery loR,watchdog;"))
    expect printed.stdout
      == report.summary_header
        + "1,{noon},85,10,{noon},,,,,,3..4,,,uniform incomplete\n"
        + "2,{noon},85,10,{noon},,,,,,1..2,,,uniform incomplete restart clock\n"
    expect printed.exit_code == 1 and printed.stderr.contains("line 3")
  })
}

test "other comments change nothing, so a part can be commented out" with scenarios {
  input = parts_around("# Redeployed by RV POLAR, leg 2\n#T,{noon},2,-8,-7;")
  stdout = report.summary_header + "1,{noon},85,10,{noon},,,,,,,,,uniform\n"
  with_tool(() => {
    expect run_command(four, input: input) == CommandResult { stdout }
  })
}

type Fate = whole | lost | twice | cut_short | lacks_a_value
type Restart = whole | cut_short | lacks_its_mark | on_a_cut_line | on_a_comment

// What became of one of a reading's three lines, and whether the logger then restarted.
data Sending { fate: Fate, restart: Restart? }

type Deployment = List<[Sending; 3]> where it.size <= 5

const line_sensors: List<List<Int>> = [[1, 2], [3, 4], [5]]

// Each value tells which reading and which sensor it's from, and none is a spike.
fn value_of(reading: Int, sensor: Int) -> Text { "-{reading + 1}.{sensor}" }

fn sent_lines(head: Str, values: [Text], fate: Fate) -> Text {
  line = "{head},{values.join(",")}"
  match fate {
    :whole => "{line};\n"
    :lost => ""
    :twice => "{line};\n{line};\n"
    :cut_short => "{line[..line.size - 1]}\n"
    :lacks_a_value => ([copy head] + values[1..]).join(",") + ";\n"
  }
}

table restart_line(restart: Restart) -> Str {
  :whole          => "R,no clock,watchdog;\n"
  :cut_short      => "R,no\n"
  :lacks_its_mark => "?,no clock,watchdog;\n"
  :on_a_cut_line  => "P,2026-11R;\n"
  :on_a_comment   => "# battery loR,watchdog;\n"
}

// The claims cover each step, and this covers the command that joins them and prints the result.
test "whatever happens to the lines, each value is printed once, at its own depth" (
  deployment: Deployment,
) with scenarios {
  var input = "", stdout: Text = report.temperatures_header, profiles = 0, has_damage = false
  var hour = 0
  for reading, sendings in deployment {
    stamp = "2026-11-03T0{hour}:00:00Z"
    var arrived = List<Int>()
    hour += 1
    for line, sending in sendings {
      values = line_sensors[line].map(sensor => value_of(reading, sensor))
      input.add(sent_lines("T,{stamp},{line + 1}", values, sending.fate))
      if sending.fate is :whole | :twice { arrived.extend(line_sensors[line]) }
      if sending.fate is :cut_short | :lacks_a_value { has_damage = true }

      // A restart between readings sets the clock back, so the same time can come again.
      if sending.restart is some(restart) {
        input.add(restart_line(restart))
        if restart != :whole { has_damage = true }
        if line == 2 { hour = 0 }
      }

      if arrived.is_empty() or (sending.restart is none and line < 2) { continue }
      profiles += 1
      for sensor in 1..=5 {
        cells = if arrived.has(sensor) { "{value_of(reading, sensor)},good" } else { ",missing" }
        stdout.add("{profiles},{stamp},{sensor},0.{sensor - 1}00,{cells}\n")
      }

      arrived.clear()
    }
  }

  five = "--sensors 5 --per-line 2 --spacing 0.1"
  with_tool(() => {
    printed = run_command("{five} --temperatures", input: input)
    expect printed.stdout == stdout and printed.exit_code == if has_damage { 1 } else { 0 }
    expect run_command(five, input: input).stdout.lines().size == 1 + profiles
  })
}

fn slip(top: Str, replaced: Int, seen: Int) -> Text {
  "icebuoy: --ice-top {top} differs from {replaced} of the {seen} tops that were seen, so check it\n"
}

const sea = "-1.8,-1.8,-1.8,-1.8,-1.8,-1.8,-1.8,-1.8"

// These two show the surface at 0.3 m, the top of the ice at 0.5 m and its bottom at 1.5 m.
const snowy: List<Text> = [
  "-25.8,-25.8,-25.8,-25.8,-18.8,-11.8,-10.8,-9.8",
  "-8.8,-7.8,-6.8,-5.8,-4.8,-3.8,-2.8,-1.8",
  sea,
]

const snowy_and_colder: List<Text> = [
  "-28.2,-28.2,-28.2,-28.2,-20.5,-12.8,-11.7,-10.6",
  "-9.5,-8.4,-7.3,-6.2,-5.1,-4,-2.9,-1.8",
  sea,
]

// The same ice, under snow that's too thin to show its top.
const thin_snow: List<Text> = [
  "-28.8,-28.8,-28.8,-28.8,-28.8,-21.8,-19.8,-17.8",
  "-15.8,-13.8,-11.8,-9.8,-7.8,-5.8,-3.8,-1.8",
  sea,
]

test "a given top fills in for thin snow and for a lost line" with scenarios {
  profiles: List<List<Text>> = [
    snowy,
    thin_snow,
    [snowy_and_colder[0], "", sea],
    ["", snowy[1], sea],
  ]
  expect_rows(
    daily(profiles),
    [
      "0.300,0.500,1.500,0.200,1.000,,,,ok",
      ",0.500,1.500,,1.000,,,,unclear given_top",
      "0.300,0.500,,0.200,,9..16,,,unclear incomplete",
      ",0.500,1.500,,1.000,1..8,,,unclear mild given_top incomplete",
    ],
    options: "--ice-top 0.5",
  )
}

test "each given top ends the one before, and replaces a top over 0.06 m away" with scenarios {
  tops = "--ice-top 0.56 --ice-top 0.561@2 --ice-top 0.44@3"
  expect_rows(
    daily([snowy, snowy_and_colder, snowy]),
    [
      "0.300,0.500,1.500,0.200,1.000,,,,ok",
      "0.300,0.561,1.500,0.261,0.939,,,,given_top top_differs",
      "0.300,0.500,1.500,0.200,1.000,,,,ok",
    ],
    options: tops,
    stderr: slip("0.561@2", 1, 1),
  )
}

test "a given top takes thin snow out of what passed for bare ice" with scenarios {
  profiles: List<List<Text>> = [
    [
      "-17.8,-17.8,-17.8,-17.8,-16.49,-14.99,-14.06,-13.12",
      "-12.19,-11.25,-10.31,-9.38,-8.44,-7.51,-6.57,-5.64",
      "-4.7,-3.76,-2.83,-1.89,-1.8,-1.8,-1.8,-1.8",
    ],
    [
      "-25.8,-25.8,-25.8,-25.8,-25.8,-24.36,-22.76,-21.16",
      "-19.56,-17.96,-16.36,-14.76,-13.16,-11.56,-9.96,-8.36",
      "-6.76,-5.16,-3.56,-1.96,-1.8,-1.8,-1.8,-1.8",
    ],
    [
      "-27.8,-27.8,-27.8,-27.8,-27.8,-26.24,-24.51,-22.77",
      "-21.04,-19.31,-17.57,-15.84,-14.11,-12.37,-10.64,-8.91",
      "-7.17,-5.44,-3.71,-1.97,-1.8,-1.8,-1.8,-1.8",
    ],
  ]
  expect_rows(
    daily(profiles),
    [
      "0.313,0.410,1.910,0.097,1.500,,,,given_top top_differs",
      "0.410,0.410,1.910,0.000,1.500,,,,bare_ice",
      "0.410,0.410,1.910,0.000,1.500,,,,bare_ice",
    ],
    options: "--ice-top 0.41",
  )
}

test "a given top waits for its start, and empties a depth that crosses it" with scenarios {
  profiles = daily([snowy, snowy_and_colder, snowy, snowy_and_colder, snowy])
  expect_rows(
    profiles,
    [
      "0.300,0.500,1.500,0.200,1.000,,,,ok",
      ",0.200,1.500,,1.300,,,,unclear given_top top_differs",
      ",0.200,1.500,,1.300,,,,unclear given_top top_differs",
      ",0.200,1.500,,1.300,,,,unclear given_top top_differs",
      "0.300,1.500,,1.200,,,,,unclear given_top top_differs",
    ],
    options: "--ice-top 0.2@2 --ice-top 1.5@5",
    stderr: slip("0.200@2", 3, 3) + slip("1.500@5", 1, 1),
  )
}

test "a top that starts past the end of the log changes nothing" with scenarios {
  expect_rows(daily([thin_snow]), [",,1.500,,,,,,unclear"], options: "--ice-top 0.5@2")
}

const thin_snow_in_mild_air: List<Text> = [
  "-9.8,-9.8,-9.8,-9.8,-9.8,-7.73,-7.13,-6.54",
  "-5.95,-5.36,-4.76,-4.17,-3.58,-2.99,-2.39,-1.8",
  sea,
]

test "a warm drill hole isn't a thaw, and uniform profiles still give no thickness" with scenarios {
  autumn: List<Logged> = [
    on_day("2026-09-01", [
      "0,0,0,0,0,-0.2,-0.36,-0.52",
      "-0.68,-0.84,-1,-1.16,-1.32,-1.48,-1.64,-1.8",
      sea,
    ]),
    on_day("2026-09-10", [
      "-2.4,-2.4,-2.4,-2.4,-2.4,-1.2,-1.26,-1.32",
      "-1.38,-1.44,-1.5,-1.56,-1.62,-1.68,-1.74,-1.8",
      sea,
    ]),
    on_day("2026-10-10", thin_snow_in_mild_air),
    on_day("2026-10-20", [
      "-2.4,-2.4,-2.4,-2.4,-2.4,-2.2,-2.16,-2.12",
      "-2.08,-2.04,-2,-1.96,-1.92,-1.88,-1.84,-1.8",
      sea,
    ]),
    on_day("2026-12-01", thin_snow),
  ]
  expect_rows(
    autumn,
    [
      ",,,,,,,,uniform",
      ",,,,,,,,uniform",
      ",0.500,1.500,,1.000,,,,unclear mild given_top",
      ",,,,,,,,uniform",
      ",0.500,1.500,,1.000,,,,unclear given_top",
    ],
    options: "--ice-top 0.5",
  )
}

test "after a thaw, no top is given until the next one starts" with scenarios {
  year: List<Logged> = [
    on_day("2027-03-01", thin_snow),
    on_day("2027-06-01", [
      "-0.5,-0.5,-0.5,-0.5,-0.5,-1,-1.08,-1.16",
      "-1.24,-1.32,-1.4,-1.48,-1.56,-1.64,-1.72,-1.8",
      sea,
    ]),
    on_day("2027-06-10", thin_snow_in_mild_air),
    on_day("2027-07-01", [
      "0,0,0,0,0,-0.9,-0.99,-1.08",
      "-1.17,-1.26,-1.35,-1.44,-1.53,-1.62,-1.71,-1.8",
      sea,
    ]),
    on_day("2027-11-01", [
      "-23.4,-23.4,-23.4,-23.4,-23.4,-23.4,-23.4,-23.4",
      "-17.8,-16.2,-14.6,-13,-11.4,-9.8,-8.2,-6.6", "-5,-3.4,-1.8,-1.8,-1.8,-1.8,-1.8,-1.8",
    ]),
    on_day("2027-12-01", [
      "-28.8,-28.8,-28.8,-28.8,-28.8,-28.8,-28.8,-28.8",
      "-21.8,-19.8,-17.8,-15.8,-13.8,-11.8,-9.8,-7.8", "-5.8,-3.8,-1.8,-1.8,-1.8,-1.8,-1.8,-1.8",
    ]),
  ]
  expect_rows(
    year,
    [
      ",0.500,1.500,,1.000,,,,unclear given_top",
      ",,,,,,,,uniform",
      ",0.500,1.500,,1.000,,,,unclear mild given_top",
      ",,,,,,,,uniform",
      ",,1.800,,,,,,unclear",
      ",0.800,1.800,,1.000,,,,unclear given_top",
    ],
    options: "--ice-top 0.5 --ice-top 0.8@6",
    stderr: "icebuoy: --ice-top 0.500@1 ended with a thaw in profile 4\n",
  )
}

test "neither a spike nor sensors that fail to 0 °C in a hard frost are a thaw" with scenarios {
  winter: List<Logged> = [
    on_day("2027-01-01", thin_snow),
    on_day("2027-02-01", ["-9.8,-9.8,-9.8,-9.8,-9.8,0,-7.13,-6.54", thin_snow_in_mild_air[1], sea]),
    on_day("2027-03-01", [
      "-28.8,-28.8,-28.8,-28.8,-28.8,0,0,0",
      "0,-13.8,-11.8,-9.8,-7.8,-5.8,-3.8,-1.8",
      sea,
    ]),
    on_day("2027-04-01", [
      "-23.4,-23.4,-23.4,-23.4,-23.4,-17.8,-16.2,-14.6",
      "-13,-11.4,-9.8,-8.2,-6.6,-5,-3.4,-1.8",
      sea,
    ]),
  ]
  expect_rows(
    winter,
    [
      ",0.500,1.500,,1.000,,,,unclear given_top",
      ",0.500,1.500,,1.000,,,6,unclear mild given_top bad_sensors",
      ",0.500,,,,,,,unclear given_top",
      ",0.500,1.500,,1.000,,,,unclear given_top",
    ],
    options: "--ice-top 0.5",
  )
}

// The same ice under deeper snow, so that its top shows at 0.6 m.
const deep_snow: List<Text> = [
  "-31.8,-31.8,-31.8,-31.8,-24.8,-17.8,-10.8,-9.8",
  "-8.8,-7.8,-6.8,-5.8,-4.8,-3.8,-2.8,-1.8",
  sea,
]

const melting: List<Text> = ["0,0,0,0,0,0,-0.1,-0.2", "-0.4,-0.6,-0.8,-1,-1.2,-1.4,-1.6,-1.8", sea]

test "a slip is suspected if more tops differ than agree, while it's in force" with scenarios {
  (profiles, stderr) = each(
    ([snowy, deep_snow, thin_snow], Text("")),
    ([snowy, deep_snow, deep_snow], slip("0.500@1", 2, 3)),
    (
      [deep_snow, melting, snowy],
      "icebuoy: --ice-top 0.500@1 ended with a thaw in profile 2\n" + slip("0.500@1", 1, 1),
    ),
  )
  with_tool(() => {
    printed = run_command("{example_chain} --ice-top 0.5", input: log_of(daily(profiles)))
    expect printed.exit_code == 0 and printed.stderr == stderr
  })
}

test "each thaw is reported once, even if the same depth is given again" with scenarios {
  input = log_of(daily([snowy, snowy, melting, melting, snowy, melting]))
  with_tool(() => {
    expect run_command("{example_chain} --ice-top 0.5@2 --ice-top 0.5@5", input: input).stderr
      == "icebuoy: --ice-top 0.500@2 ended with a thaw in profile 3\n"
        + "icebuoy: --ice-top 0.500@5 ended with a thaw in profile 6\n"
  })
}

test "a given top changes nothing with --temperatures, and gets no warning" with scenarios {
  input = log_of(daily([deep_snow, melting]))
  with_tool(() => {
    expect run_command("{example_chain} --temperatures --ice-top 0.5", input: input)
      == run_command("{example_chain} --temperatures", input: input)
  })
}

const new_year = "2027-01-01T00:00:00Z"
const seven_kept = "--sensors 7 --per-line 4 --spacing 0.1 --keep-short --temperatures"

fn listed(outcome: Str, lines: [Int]) -> Text {
  lines.map(line => "icebuoy: {outcome} line {line}: no ; at the end\n").join("")
}

// Checks the time and the values of each profile of seven sensors. A missing value is written as _.
fn expect_kept(input: Str, profiles: [(Text, Text)], stderr: Str) {
  var stdout: Text = report.temperatures_header
  for at, (stamp, values) in profiles {
    for sensor, value in values.words().list() {
      cells = if value == "_" { ",missing" } else { "{value},good" }
      stdout.add("{at + 1},{stamp},{sensor + 1},0.{sensor}00,{cells}\n")
    }
  }

  with_tool(() => {
    expect run_command(seven_kept, input: input) == CommandResult { exit_code: 1, stdout, stderr }
  })
}

test "a short line saves the thickness, but only with --keep-short" with scenarios {
  lines: List<Text> = ["1,{snowy[0]};", "2,{snowy[1]};", "3,-1.8,-1.8,-1.8,-1.8,-1.8,-1.8,-1"]
  (option, cells, outcome) = each(
    ("--keep-short", "0.300,0.500,1.500,0.200,1.000,23..24,,,incomplete", "kept"),
    ("", "0.300,0.500,,0.200,,17..24,,,unclear incomplete", "skipped"),
  )
  expect_rows(
    [Logged { time: new_year, lines }],
    [cells],
    options: option,
    exit_code: 1,
    stderr: listed(outcome, [4]),
  )
}

test "what follows a short line's last comma is never a reading" with scenarios {
  next_day = "2027-01-02T00:00:00Z"
  input = "T,{new_year},1,-20,-19.5,-19,-18.5\nT,{new_year},2,-18,-17.5,\n"
    + "T,{next_day},1,-21,,-20,-1\r\nT,{next_day},2,-19,-1"
  expect_kept(
    input,
    [(new_year, "-20 -19.5 -19 _ -18 -17.5 _"), (next_day, "-21 _ -20 _ -19 _ _")],
    listed("kept", [1, 2, 3, 4]),
  )
}

test "another copy supplies the rest of a short line, before or after it" with scenarios {
  lines: List<Text> = [
    "1,-25.8,-25.8,-2",
    "1,{snowy[0]};",
    "2,{snowy[1]};",
    "2,-8.8,-7.8,-6.8,-",
    "3,{sea};",
  ]
  stderr = listed("kept", [2, 5])
  expect_rows(
    [Logged { time: new_year, lines }],
    ["0.300,0.500,1.500,0.200,1.000,,,,ok"],
    options: "--keep-short",
    exit_code: 1,
    stderr: stderr,
  )
}

test "a short line that contradicts its profile starts a new one" with scenarios {
  input = """
    T,{new_year},1,-20,-19.5,-19,-18.5;
    T,{new_year},1,-21,-20.5,-2
    T,{new_year},2,-19,-18.5,-18;

    """
  expect_kept(
    input,
    [(new_year, "-20 -19.5 -19 -18.5 _ _ _"), (new_year, "-21 -20.5 _ _ -19 -18.5 -18")],
    listed("kept", [2]),
  )
}

test "an empty whole value contradicts a copy that has a number there" with scenarios {
  expect_kept(
    "T,{new_year},2,-18,,-1\nT,{new_year},2,-18,-17.5,-17;\n",
    [(new_year, "_ _ _ _ -18 _ _"), (new_year, "_ _ _ _ -18 -17.5 -17")],
    listed("kept", [1]),
  )
}

test "other damaged lines are still skipped with --keep-short" with scenarios {
  input = """
    P,{new_year},85,1
    T,{new_year},1,-20,-19.5,-19,-18.5;
    T,{new_year},2,-18
    T,{new_year},2,-18,-1x.5,-1
    T,{new_year},2,-18,-17.5,-17,-1
    T,{new_year},3,-16,-1
    T,2027-01-01T0:Z,2,-18,-1

    """
  stderr = listed("skipped", [1, 3, 4, 5, 6, 7])
  expect_kept(input, [(new_year, "-20 -19.5 -19 -18.5 _ _ _")], stderr)
}

test "so is one that lost a value from its middle, which would shift the rest" with scenarios {
  expect_kept(
    "T,{new_year},1,-20,-19,-18.5;\nT,{new_year},2,-18,-17.5,-17;\n",
    [(new_year, "_ _ _ _ -18 -17.5 -17")],
    "icebuoy: skipped line 1: {records.Damage.value_count.message}\n",
  )
}

test "a restart on the end of a kept line still separates the parts" with scenarios {
  expect_kept(
    "T,{new_year},1,-20,-19.5,-1R;\nT,{new_year},2,-18,-17.5,-17;\n",
    [(new_year, "-20 -19.5 _ _ _ _ _"), (new_year, "_ _ _ _ -18 -17.5 -17")],
    "icebuoy: kept line 1: {records.Damage.value_count.message}\n",
  )
}

test "kept values are used with a given top" with scenarios {
  expect_rows(
    [Logged { time: new_year, lines: ["2,{snowy[1]};", "3,{sea}"] }],
    [",0.500,1.500,,1.000,1..8 24,,,unclear mild given_top incomplete"],
    options: "--keep-short --ice-top 0.5",
    exit_code: 1,
    stderr: listed("kept", [3]),
  )
}

test "--keep-short changes nothing on a log with no short line" with scenarios {
  options = "{example_chain} {each("", "--temperatures", "--ice-top 0.6")}"
  input = example_log.utf8_lossy() + each("", "P,{noon},85,1\nT,{noon},1,-2\nR,wat")
  with_tool(() => {
    expect run_command("{options} --keep-short", input: input) == run_command(options, input: input)
  })
}

type Place = Int where 0 <= it <= 20
type Mishap = cut(Place) | cut_by_a_restart(Place) | lost_a_value(Place)

// One of a reading's two lines. A rival reading has the same time, and other values for most
// sensors.
data Transmission { is_later: Bool, is_rival: Bool, is_second: Bool, mishap: Mishap? }

type Transmissions = List<Transmission> where it.size <= 8

fn Transmission.stamp(self) -> Text {
  if @is_later { new_year } else { noon }
}

// None is a spike, and the start of each is another number.
fn Transmission.sent(self) -> List<(Int, Text)> {
  sensors: List<Int> = if @is_second { [4, 5, 6] } else { [0, 1, 2, 3] }
  sensors.map(sensor => {
    last_digit = if @is_rival and sensor % 4 > 0 { 2 } else { 1 }
    (sensor, if sensor == 1 { "" } else { "-5.{sensor}{last_digit}" })
  })
}

// Returns the line as it arrived, and how many of its values can be relied on.
fn Transmission.arrived(self) -> (Text, Int) {
  head = "T,{@stamp()},{if @is_second { 2 } else { 1 }}"
  var values = @sent().map(((_, value)) => value)
  match @mishap {
    none => ("{head},{values.join(",")};\n", values.size)
    some(:cut(place)) | some(:cut_by_a_restart(place)) => {
      left = copy values.join(",").first_bytes(place)
      ("{head},{left}{if @mishap is some(:cut(_)) { "" } else { "R;" }}\n", left.count(","))
    }
    some(:lost_a_value(place)) => {
      _ = values.remove(place % values.size)
      ("{head},{values.join(",")};\n", 0)
    }
  }
}

test "however copies of lines are cut, each sensor gets the value that was sent, or none" (
  copies: Transmissions,
) with scenarios {
  var input = "", stderr = "", profiles = List<(Text, Map<Int, Text>)>(), can_join = false
  for at, line in copies {
    (text, count) = line.arrived()
    input.add(text)
    if line.mishap is some(mishap) {
      damage: records.Damage = match mishap {
        :cut(_) => :cut_short
        :cut_by_a_restart(_) if count == line.sent().size - 1 => :bad_temperature
        else => :value_count
      }

      outcome = if count > 0 { "kept" } else { "skipped" }
      stderr.add("icebuoy: {outcome} line {at + 1}: {damage.message}\n")
    }

    if count > 0 {
      said = line.sent()
      joins = can_join
        and profiles.last() is some((stamp, known))
        and stamp == line.stamp()
        and said[..count].all(((sensor, value)) => not known.has(sensor) or known[sensor] == value)
      if not joins { profiles.push((line.stamp(), Map())) }
      for (sensor, value) in said[..count] { profiles[profiles.size - 1].1[sensor] = value }
      can_join = true
    }

    if line.mishap is some(:cut_by_a_restart(_)) { can_join = false }
  }

  var stdout: Text = report.temperatures_header
  for at, (stamp, known) in profiles {
    for sensor in 0..7 {
      cells = if known.get(sensor) is some(value) and value != "" {
        "{value},good"
      } else {
        ",missing"
      }

      stdout.add("{at + 1},{stamp},{sensor + 1},0.{sensor}00,{cells}\n")
    }
  }

  with_tool(() => {
    expect run_command("{seven_kept} --stuck-after 99", input: input)
      == CommandResult { exit_code: if stderr == "" { 0 } else { 1 }, stdout, stderr }
  })
}

test "a lower chain that freezes is stuck, though its first sensor stopped last" with scenarios {
  first_line = snowy[0].split(',').map(value => chain.Celsius.read(value) else panic("a number"))
  january = List<List<Text>>.filled_by(10, day => {
    chill = chain.Celsius.units(5000 * max(day - 2, 0))
    ninth = ["-8.6", "-8.7"].get(day) else "-8.8"
    [
      first_line.map(value => "{value - chill}").join(","),
      "{ninth},-7.8,-6.8,-5.8,-4.8,-3.8,-2.8,-1.8",
      sea,
    ]
  })

  rows: List<Text> = [
    "0.300,0.498,,0.198,,,10..15,,unclear bad_sensors",
    "0.300,0.499,,0.199,,,10..15,,unclear bad_sensors",
    "0.300,0.500,,0.200,,,9..15,,unclear bad_sensors unchanged",
  ]
  later = List<Text>.filled(7, "0.300,0.500,,0.200,,,9..15,,unclear bad_sensors")
  expect_rows(daily(january), rows + later)
}

test "one sensor that reads 0.7 °C too cold isn't the top of the ice" with scenarios {
  // Bare ice from 0.3 to 1.8 m, which is this much colder at each sensor than at the next.
  steps: List<chain.Celsius> = [0.28, 0.29, 0.27]
  january = steps.map(step => {
    values = List<Text>.filled_by(120, sensor => {
      error: chain.Celsius = if sensor == 82 { -0.7 } else { 0 }
      "{-1.8 - step * (90 - sensor).clamp(0, 75) + error}"
    })

    values.chunks(8).map(part => part.join(","))
  })

  rows = List<Text>.filled(3, "0.300,,1.800,,,,,,unclear")
  expect_rows(daily(january), rows, chain_options: "--sensors 120 --per-line 8 --spacing 0.02")
}

// Under 0.5 m of snow, the lost line held both sides of the ice.
const only_snow_and_sea: List<Text> = ["-21.9,-21.9,-21.9,-20.4,-17.4,-14.4,-11.4,-8.4", "", sea]

test "a lost line doesn't turn snow into none, and a given top fills in" with scenarios {
  (tops, cells) = each(
    ("", "0.250,,,,,9..16,,,unclear incomplete"),
    ("--ice-top 0.75", "0.250,0.750,,0.500,,9..16,,,unclear given_top incomplete"),
  )
  expect_rows(daily([only_snow_and_sea]), [cells], options: tops)
}

test "a cut line that held the top doesn't move it" with scenarios {
  lines: List<Text> = [
    "1,-26.9,-26.9,-26.9,-24.2,-18",
    "2,-10.6,-9.9,-9.1,-8.4,-7.7,-6.9,-6.2,-5.5;",
    "3,-4.7,-4,-3.3,-2.5,-1.8,-1.8,-1.8,-1.8;",
  ]
  cells = "0.200,,1.999,,,5..8,,,unclear incomplete"
  expect_rows(
    [Logged { time: new_year, lines }],
    [cells],
    options: "--keep-short",
    exit_code: 1,
    stderr: listed("kept", [2]),
  )
}

test "a top is empty within two spacings of a gap of 0.2 m, and no further" with scenarios {
  january: List<List<Text>> = [
    ["-25.8,-25.8,-25.8,-25.8,-18.8,-11.8,-10.8,", ",,-6.8,-5.8,-4.8,-3.8,-2.8,-1.8", sea],
    ["-28.2,-28.2,-28.2,-28.2,-20.5,-12.8,-11.7,-10.6", ",,,-6.2,-5.1,-4,-2.9,-1.8", sea],
    ["-30.6,-30.6,-30.6,-30.6,-22.2,-13.8,-12.6,", ",-9,-7.8,-6.6,-5.4,-4.2,-3,-1.8", sea],
  ]
  expect_rows(daily(january), [
    "0.300,,1.500,,,8..10,,,unclear incomplete",
    "0.300,0.500,1.500,0.200,1.000,9..11,,,incomplete",
    "0.300,0.500,1.500,0.200,1.000,8..9,,,incomplete",
  ])
}

test "one bad profile doesn't make the sea stuck" with scenarios {
  coldest: List<Text> = [
    "-30.6,-30.6,-30.6,-30.6,-22.2,-13.8,-12.6,-11.4",
    "-10.2,-9,-7.8,-6.6,-5.4,-4.2,-3,-1.8",
    sea,
  ]
  var january = List.filled_by(10, day => [snowy, snowy_and_colder, coldest][day % 3])
  var rows = List<Text>.filled(10, "0.300,0.500,1.500,0.200,1.000,,,,ok")
  if each("two sensors", "a spike beside a lost line") == "two sensors" {
    january[4][2] = "-1.8,-1.8,-1.8,-1.8,-1.8,-1.8,-3.3,-3.3"
  } else {
    january[4][1] = ",,,,,,,"
    january[4][2] = "-1.8,-3.3,-1.8,-1.8,-1.8,-1.8,-1.8,-1.8"

    // With so little around it, the spike's neighbor is the one that's rejected, in that row alone.
    rows[4] = "0.300,0.500,,0.200,,9..16,,17,unclear incomplete bad_sensors"
  }

  expect_rows(daily(january), rows)
}

test "a spike just under the ice isn't its top, though its neighbor is blamed" with scenarios {
  parts: List<Text> = [
    "-36.3,-36.3,-36.3,-36.3,-33.3,-30.3,-27.3,-24.3",
    "-21.3,-18.3,-15.3,-12.3,-9.3,-6.3,-3.3,-1.8",
    "-2.8,-1.8,-1.8,-1.8,-1.8,-1.8,-1.8,-1.8",
  ]
  expect_rows(daily([parts]), ["0.300,,,,,,,16,unclear bad_sensors"])
}
