// Which of a profile's own depths are printed, and which are left empty.
import server/scenarios
import ../chain
import ./helpers { Logged, daily, expect_rows, listed, new_year }
import ./profiles { sea }

// Under 0.5 m of snow, the lost line held both sides of the ice.
const only_snow_and_sea: List<Text> = ["-21.9,-21.9,-21.9,-20.4,-17.4,-14.4,-11.4,-8.4", "", sea]

// Air down to 0.4 m, over a line that runs from -25.8 °C at 0.5 m to the sea at 2 m.
fn ice_under_air(air: Str) -> List<Text> {
  [
    "{air},{air},{air},{air},{air},-25.8,-24.2,-22.6",
    "-21,-19.4,-17.8,-16.2,-14.6,-13,-11.4,-9.8",
    "-8.2,-6.6,-5,-3.4,-1.8,-1.8,-1.8,-1.8",
  ]
}

test "a boundary at a sensor, or between the right two, is printed" with scenarios {
  expect_rows(daily([ice_under_air("-27.4")]), ["0.400,0.400,2.000,0.000,1.600,,,,bare_ice"])
  expect_rows(daily([ice_under_air("-26.6")]), ["0.450,0.450,2.000,0.000,1.550,,,,bare_ice"])
  parts: List<Text> = [
    "-36.8,-36.8,-36.8,-36.8,-29.8,-22.8,-15.8,-14.8",
    "-13.8,-12.8,-11.8,-10.8,-9.8,-8.8,-7.8,-6.8",
    "-5.8,-4.8,-3.8,-2.8,-1.8,-1.8,-1.8,-1.8",
  ]
  expect_rows(daily([parts]), ["0.300,0.600,2.000,0.300,1.400,,,,ok"])
}

test "air over thin snow isn't counted as ice" with scenarios {
  expect_rows(daily([ice_under_air("-29")]), [",,2.000,,,,,,unclear"])
  parts: List<Text> = [
    "-17.8,-17.8,-17.8,-17.8,-15.8,-14.8,-13.8,-12.8",
    "-11.8,-10.8,-9.8,-8.8,-7.8,-6.8,-5.8,-4.8",
    "-3.8,-2.8,-1.8,-1.8,-1.8,-1.8,-1.8,-1.8",
  ]
  expect_rows(daily([parts]), [",,1.800,,,,,,unclear"])
}

test "ice under thin snow isn't counted as snow" with scenarios {
  parts: List<Text> = [
    "-30,-30,-30,-30,-30,-25.8,-18.6,-17.4",
    "-16.2,-15,-13.8,-12.6,-11.4,-10.2,-9,-7.8",
    "-6.6,-5.4,-4.2,-3,-1.8,-1.8,-1.8,-1.8",
  ]
  expect_rows(daily([parts]), ["0.400,,2.000,,,,,,unclear"])
}

test "bare ice that's colder than the air isn't counted as air" with scenarios {
  expect_rows(daily([ice_under_air("-24.6")]), ["0.575,,2.000,,,,,,unclear"])
}

test "one sensor that reads 0.7 °C too cold isn't the top of the ice" with scenarios {
  // Bare ice from 0.3 to 1.8 m, which is this much colder at each sensor than at the next.
  steps: List<chain.Celsius> = [0.28, 0.29, 0.27]
  january = steps.map(step => {
    values = List<Text>.filled_by(120, sensor => {
      error: chain.Celsius = if sensor == 82 { -0.7 } else { 0 }
      "{-1.8 - step * (90 - sensor).clamp(0, 75) + error}"
    })

    values.chunks(8).map(part => part.join(","))
  })

  rows = List<Text>.filled(3, "0.300,,1.800,,,,,,unclear")
  expect_rows(daily(january), rows, chain_options: "--sensors 120 --per-line 8 --spacing 0.02")
}

test "a spike just under the ice isn't its top, though its neighbor is blamed" with scenarios {
  parts: List<Text> = [
    "-36.3,-36.3,-36.3,-36.3,-33.3,-30.3,-27.3,-24.3",
    "-21.3,-18.3,-15.3,-12.3,-9.3,-6.3,-3.3,-1.8",
    "-2.8,-1.8,-1.8,-1.8,-1.8,-1.8,-1.8,-1.8",
  ]
  expect_rows(daily([parts]), ["0.300,,,,,,,16,unclear bad_sensors"])
}

test "a lost line doesn't turn snow into none, and a given top fills in" with scenarios {
  (tops, cells) = each(
    ("", "0.250,,,,,9..16,,,unclear incomplete"),
    ("--ice-top 0.75", "0.250,0.750,,0.500,,9..16,,,unclear given_top incomplete"),
  )
  expect_rows(daily([only_snow_and_sea]), [cells], options: tops)
}

test "a cut line that held the top doesn't move it" with scenarios {
  lines: List<Text> = [
    "1,-26.9,-26.9,-26.9,-24.2,-18",
    "2,-10.6,-9.9,-9.1,-8.4,-7.7,-6.9,-6.2,-5.5;",
    "3,-4.7,-4,-3.3,-2.5,-1.8,-1.8,-1.8,-1.8;",
  ]
  cells = "0.200,,1.999,,,5..8,,,unclear incomplete"
  expect_rows(
    [Logged { time: new_year, lines }],
    [cells],
    options: "--keep-short",
    exit_code: 1,
    stderr: listed("kept", [2]),
  )
}

test "a top is empty within two spacings of a gap of 0.2 m, and no further" with scenarios {
  january: List<List<Text>> = [
    ["-25.8,-25.8,-25.8,-25.8,-18.8,-11.8,-10.8,", ",,-6.8,-5.8,-4.8,-3.8,-2.8,-1.8", sea],
    ["-28.2,-28.2,-28.2,-28.2,-20.5,-12.8,-11.7,-10.6", ",,,-6.2,-5.1,-4,-2.9,-1.8", sea],
    ["-30.6,-30.6,-30.6,-30.6,-22.2,-13.8,-12.6,", ",-9,-7.8,-6.6,-5.4,-4.2,-3,-1.8", sea],
  ]
  expect_rows(daily(january), [
    "0.300,,1.500,,,8..10,,,unclear incomplete",
    "0.300,0.500,1.500,0.200,1.000,9..11,,,incomplete",
    "0.300,0.500,1.500,0.200,1.000,8..9,,,incomplete",
  ])
}
