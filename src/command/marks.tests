// The marks that say how far a row can be relied on.
import server/scenarios
import ./helpers { daily, expect_rows }

test "1.08 m of autumn ice, which passes for 0.633 m, is marked as mild" with scenarios {
  october: List<Text> = [
    "-7,-6.9375,-6.9375,-6.9375,-7,-7.1875,-7.1875,-6.5",
    "-3.5625,-3.1875,-2.9375,-2.5625,-2.3125,-2.125,-2,-1.875",
    "-1.8125,-1.8125,-1.8125,-1.75,-1.75,-1.75,-1.8125,-1.8125",
    "-1.8125,-1.75,-1.8125,-1.75,-1.875,-1.8125,-1.8125,-1.75",
    "-1.75,-1.8125,-1.8125,-1.8125,-1.75,-1.8125,-1.75,-1.8125",
  ]
  expect_rows(
    daily([october], month: "10"),
    ["0.677,0.807,1.440,0.130,0.633,,,,mild"],
    chain_options: "--sensors 40 --per-line 8 --spacing 0.1",
  )
}

test "a row is mild if it has either side of the ice, and nothing good at -12 °C" with scenarios {
  upper_ice = "-5.1,-4.8,-4.5,-4.2,-3.9,-3.6,-3.3,-3"
  lower_ice = "-2.7,-2.4,-2.1,-1.8,-1.8,-1.8,-1.8,-1.8"
  may: List<List<Text>> = [
    ["-12,-12,-12,-12,-12,-8.85,-5.7,-5.4", upper_ice, lower_ice],
    ["-11.9,-11.9,-11.9,-11.9,-11.9,-8.8,-5.7,-5.4", upper_ice, lower_ice],
    [
      "-11.7,-30,-11.7,-11.7,-11.7,-8.7,-5.7,-5.4",
      upper_ice,
      "-2.7,-2.4,-2.1,-1.8,-1.8,-1.8,-1.8,",
    ],
    ["-11.5,-11.5,-11.5,-11.5,-11.5,-8.6,-5.7,-5.4", upper_ice, ",,,,,,,"],
    [
      ",,,,,,,",
      "-5.21,-4.9,-4.59,-4.28,-3.97,-3.66,-3.35,-3.04",
      "-2.73,-2.42,-2.11,-1.8,-1.8,-1.8,-1.8,-1.8",
    ],
    [
      "0.2,0.2,0.2,0.2,0.2,-0.1,-0.2,-0.3",
      "-0.4,-0.5,-0.6,-0.7,-0.8,-0.9,-1,-1.1",
      "-1.2,-1.3,-1.4,-1.5,-1.6,-1.7,-1.8,-1.8",
    ],
  ]
  expect_rows(daily(may, month: "05"), [
    "0.400,0.600,1.900,0.200,1.300,,,,ok",
    "0.400,0.600,1.900,0.200,1.300,,,,mild",
    "0.400,0.600,1.900,0.200,1.300,24,,2,mild incomplete bad_sensors",
    "0.400,0.600,,0.200,,17..24,,,unclear mild incomplete",
    ",,1.900,,,1..8,,,uniform mild incomplete",
    ",,,,,,,,uniform",
  ])
}

test "mild comes after bare_ice" with scenarios {
  parts: List<Text> = [
    "-10.8,-10.8,-10.8,-10.8,-10.8,-9.9,-9,-8.1",
    "-7.2,-6.3,-5.4,-4.5,-3.6,-2.7,-1.8,-1.8",
    "-1.8,-1.8,-1.8,-1.8,-1.8,-1.8,-1.8,-1.8",
  ]
  expect_rows(daily([parts]), ["0.400,0.400,1.400,0.000,1.000,,,,bare_ice mild"])
}
