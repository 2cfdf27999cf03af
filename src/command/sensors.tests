// Which sensors are rejected or called stuck, and what that costs the rows.
import server/scenarios { CommandResult, run_command, write_file }
import ../chain
import ../main { with_tool }
import ../report
import ./helpers { daily, expect_rows, noon }
import ./profiles { sea, snowy, snowy_and_colder }

// The first two lines of a winter profile, by the temperature of the air.
const at_minus_25: List<Text> = [
  "-24.9,-24.9,-24.9,-24.9,-20,-15.1,-10.2,-9.5",
  "-8.8,-8.1,-7.4,-6.7,-6,-5.3,-4.6,-3.9",
]

const at_minus_28: List<Text> = [
  "-28.2,-28.2,-28.2,-28.2,-22.6,-17,-11.4,-10.6",
  "-9.8,-9,-8.2,-7.4,-6.6,-5.8,-5,-4.2",
]

const at_minus_31: List<Text> = [
  "-31.5,-31.5,-31.5,-31.5,-25.2,-18.9,-12.6,-11.7",
  "-10.8,-9.9,-9,-8.1,-7.2,-6.3,-5.4,-4.5",
]

const at_minus_35: List<Text> = [
  "-34.8,-34.8,-34.8,-34.8,-27.8,-20.8,-13.8,-12.8",
  "-11.8,-10.8,-9.8,-8.8,-7.8,-6.8,-5.8,-4.8",
]

// The same ice as in `snowy`.
const snowy_and_coldest: List<Text> = [
  "-30.6,-30.6,-30.6,-30.6,-22.2,-13.8,-12.6,-11.4",
  "-10.2,-9,-7.8,-6.6,-5.4,-4.2,-3,-1.8",
  sea,
]

test "a spike and a value out of range are both rejected, and printed as they were" with scenarios {
  input = "T,{noon},1,-9,-9,-5,-9,-9,85;\n"
  six = "--sensors 6 --per-line 6 --spacing 0.1"
  with_tool(() => {
    expect run_command(six, input: input).stdout
      == report.summary_header + "1,{noon},,,,,,,,,,,3 6,uniform bad_sensors no_position\n"
    lines = run_command("{six} --temperatures", input: input).stdout.lines().map(line => copy line)
    expect lines[3] == "1,{noon},3,0.200,-5,spike"
    expect lines[6] == "1,{noon},6,0.500,85,out_of_range"
  })
}

test "--temperatures prints each of the five statuses" with scenarios {
  log = """
    T,2027-01-01T00:00:00Z,1,-20,-19,-18,-17;
    T,2027-01-01T00:00:00Z,2,-16,-15,-14,-13;
    T,2027-01-02T00:00:00Z,1,-20.3,-19.3,-18,-17.3;
    T,2027-01-02T00:00:00Z,2,-16.3,-10,-14.3,85;
    T,2027-01-03T00:00:00Z,1,-20.6,-19.6,-18,-17.6;
    T,2027-01-03T00:00:00Z,2,-16.6,-15.6,,-13.6;

    """
  depths = "0.000 0.250 0.500 0.750 1.000 1.250 1.500 1.750".words().list()
  days: List<Text> = [
    "-20,good -19,good -18,stuck -17,good -16,good -15,good -14,good -13,good",
    "-20.3,good -19.3,good -18,stuck -17.3,good -16.3,good -10,spike -14.3,good 85,out_of_range",
    "-20.6,good -19.6,good -18,stuck -17.6,good -16.6,good -15.6,good ,missing -13.6,good",
  ]
  var stdout: Text = report.temperatures_header
  for at, day in days {
    for sensor, cells in day.words().list() {
      stdout.add("{at + 1},2027-01-0{at + 1}T00:00:00Z,{sensor + 1},{depths[sensor]},{cells}\n")
    }
  }

  options = "--sensors 8 --per-line 4 --spacing 0.25 --stuck-after 3 --temperatures"
  with_tool(() => {
    write_file("buoy.log", log)
    expect run_command("{options} buoy.log") == CommandResult { stdout }
  })
}

test "a lower chain that freezes is stuck, though its first sensor stopped last" with scenarios {
  first_line = snowy[0].split(',').map(value => chain.Celsius.read(value) else panic("a number"))
  january = List<List<Text>>.filled_by(10, day => {
    chill = chain.Celsius.units(5000 * max(day - 2, 0))
    ninth = ["-8.6", "-8.7"].get(day) else "-8.8"
    [
      first_line.map(value => "{value - chill}").join(","),
      "{ninth},-7.8,-6.8,-5.8,-4.8,-3.8,-2.8,-1.8",
      sea,
    ]
  })

  rows: List<Text> = [
    "0.300,0.498,,0.198,,,10..15,,unclear bad_sensors",
    "0.300,0.499,,0.199,,,10..15,,unclear bad_sensors",
    "0.300,0.500,,0.200,,,9..15,,unclear bad_sensors unchanged",
  ]
  later = List<Text>.filled(7, "0.300,0.500,,0.200,,,9..15,,unclear bad_sensors")
  expect_rows(daily(january), rows + later)
}

test "a lower chain that fails to 0 °C in winter is stuck from that day on" with scenarios {
  failed = [at_minus_31, at_minus_28, at_minus_25, at_minus_28, at_minus_31, at_minus_35]
  january = [at_minus_28 + ["-3.4,-2.6,-1.8,-1.8,-1.8,-1.8,-1.8,-1.8"]]
    + failed.map(upper => upper + ["0,0,0,0,0,0,0,0"])
  rows: List<Text> = ["0.300,0.600,1.800,0.300,1.200,,,,ok"]
    + failed.map(_ => "0.300,0.600,,0.300,,,17..24,,unclear bad_sensors")
  expect_rows(daily(january), rows)
}

test "sensors in the sea that fail to about 0 °C don't cost the thickness" with scenarios {
  january = [
    at_minus_28 + ["-3.4,-2.6,-1.8,-1.8,-1.8,-1.8,-1.8,-1.8"],
    at_minus_31 + ["-3.6,-2.7,-1.8,-1.8,-0.06,-0.06,-0.06,-0.06"],
    at_minus_28 + ["-3.4,-2.6,-1.8,-1.8,-0.06,-0.06,-0.06,-0.06"],
    at_minus_25 + ["-3.2,-2.5,-1.8,-1.8,-0.06,-0.06,-0.06,-0.06"],
  ]
  rows: List<Text> = ["0.300,0.600,1.800,0.300,1.200,,,,ok"]
    + january[1..].map(_ => "0.300,0.600,1.800,0.300,1.200,,21..24,,bad_sensors")
  expect_rows(daily(january), rows, options: "--stuck-after 3")
}

test "a pond that formed in mild weather isn't stuck when the cold comes" with scenarios {
  tops: List<Text> = [
    "-0.5,-0.5,-0.5,-0.5,-1,-1,-1,-0.2",
    "1,1,1,1,0,0,0,-0.2",
    "-6,-6,-6,-6,0,0,0,-0.2",
    "-13,-13,-13,-13,0,0,0,-0.2",
  ]
  beneath: List<Text> = [
    "-0.3,-0.5,-0.6,-0.8,-0.9,-1.1,-1.2,-1.4",
    "-1.5,-1.7,-1.8,-1.8,-1.8,-1.8,-1.8,-1.8",
  ]
  expect_rows(
    daily(tops.map(top => [top] + beneath), month: "09"),
    [",,,,,,,,uniform", ",,,,,,,,uniform", ",,,,,,,,unclear", ",,,,,,,,unclear"],
    options: "--stuck-after 3",
  )
}

test "wet snow at 0 °C is called stuck if the ice beneath it warms" with scenarios {
  ice_by_day: List<Text> = ["-1.5", "-1.36", "-1.22", "-1.08", "-0.94", "-0.8"]
  var june = List<List<Text>>()
  for day, ice in ice_by_day {
    air = "0.{3 + day % 2}"
    june.push(["{air},{air},{air},0,0,0,{ice},{ice}", List.filled(8, ice).join(","), sea])
  }

  expect_rows(daily(june, month: "06"), List<Text>.filled(6, ",,,,,,4..6,,uniform bad_sensors"))
}

test "one bad profile doesn't make the sea stuck" with scenarios {
  var january = List.filled_by(10, day => [snowy, snowy_and_colder, snowy_and_coldest][day % 3])
  var rows = List<Text>.filled(10, "0.300,0.500,1.500,0.200,1.000,,,,ok")
  if each("two sensors", "a spike beside a lost line") == "two sensors" {
    january[4][2] = "-1.8,-1.8,-1.8,-1.8,-1.8,-1.8,-3.3,-3.3"
  } else {
    january[4][1] = ",,,,,,,"
    january[4][2] = "-1.8,-3.3,-1.8,-1.8,-1.8,-1.8,-1.8,-1.8"

    // With so little around it, the spike's neighbor is the one that's rejected, in that row alone.
    rows[4] = "0.300,0.500,,0.200,,9..16,,17,unclear incomplete bad_sensors"
  }

  expect_rows(daily(january), rows)
}

test "two bad profiles do, for as long as it holds its value" with scenarios {
  bad = snowy_and_coldest[..2] + ["-1.8,-1.8,-1.8,-1.8,-1.8,-1.8,-3.3,-3.3"]
  expect_rows(
    daily([snowy_and_colder, bad, snowy, snowy_and_colder, bad, snowy]),
    List<Text>.filled(6, "0.300,0.500,1.500,0.200,1.000,,21..22,,bad_sensors"),
  )
}
