// The marks that say how far a row can be relied on.
import server/scenarios { CommandResult, run_command }
import ../main { with_tool }
import ../report
import ./helpers { at_time, daily, example_chain, expect_rows, four, log_of, new_year }
import ./profiles { sea, snowy, snowy_and_colder }

test "1.08 m of autumn ice, which passes for 0.633 m, is marked as mild" with scenarios {
  october: List<Text> = [
    "-7,-6.9375,-6.9375,-6.9375,-7,-7.1875,-7.1875,-6.5",
    "-3.5625,-3.1875,-2.9375,-2.5625,-2.3125,-2.125,-2,-1.875",
    "-1.8125,-1.8125,-1.8125,-1.75,-1.75,-1.75,-1.8125,-1.8125",
    "-1.8125,-1.75,-1.8125,-1.75,-1.875,-1.8125,-1.8125,-1.75",
    "-1.75,-1.8125,-1.8125,-1.8125,-1.75,-1.8125,-1.75,-1.8125",
  ]
  expect_rows(
    daily([october], month: "10"),
    ["0.677,0.807,1.440,0.130,0.633,,,,mild"],
    chain_options: "--sensors 40 --per-line 8 --spacing 0.1",
  )
}

test "a row is mild if it has either side of the ice, and nothing good at -12 °C" with scenarios {
  upper_ice = "-5.1,-4.8,-4.5,-4.2,-3.9,-3.6,-3.3,-3"
  lower_ice = "-2.7,-2.4,-2.1,-1.8,-1.8,-1.8,-1.8,-1.8"
  may: List<List<Text>> = [
    ["-12,-12,-12,-12,-12,-8.85,-5.7,-5.4", upper_ice, lower_ice],
    ["-11.9,-11.9,-11.9,-11.9,-11.9,-8.8,-5.7,-5.4", upper_ice, lower_ice],
    [
      "-11.7,-30,-11.7,-11.7,-11.7,-8.7,-5.7,-5.4",
      upper_ice,
      "-2.7,-2.4,-2.1,-1.8,-1.8,-1.8,-1.8,",
    ],
    ["-11.5,-11.5,-11.5,-11.5,-11.5,-8.6,-5.7,-5.4", upper_ice, ",,,,,,,"],
    [
      ",,,,,,,",
      "-5.21,-4.9,-4.59,-4.28,-3.97,-3.66,-3.35,-3.04",
      "-2.73,-2.42,-2.11,-1.8,-1.8,-1.8,-1.8,-1.8",
    ],
    [
      "0.2,0.2,0.2,0.2,0.2,-0.1,-0.2,-0.3",
      "-0.4,-0.5,-0.6,-0.7,-0.8,-0.9,-1,-1.1",
      "-1.2,-1.3,-1.4,-1.5,-1.6,-1.7,-1.8,-1.8",
    ],
  ]
  expect_rows(daily(may, month: "05"), [
    "0.400,0.600,1.900,0.200,1.300,,,,ok",
    "0.400,0.600,1.900,0.200,1.300,,,,mild",
    "0.400,0.600,1.900,0.200,1.300,24,,2,mild incomplete bad_sensors",
    "0.400,0.600,,0.200,,17..24,,,unclear mild incomplete",
    ",,1.900,,,1..8,,,uniform mild incomplete",
    ",,,,,,,,uniform",
  ])
}

test "mild comes after bare_ice" with scenarios {
  parts: List<Text> = [
    "-10.8,-10.8,-10.8,-10.8,-10.8,-9.9,-9,-8.1",
    "-7.2,-6.3,-5.4,-4.5,-3.6,-2.7,-1.8,-1.8",
    "-1.8,-1.8,-1.8,-1.8,-1.8,-1.8,-1.8,-1.8",
  ]
  expect_rows(daily([parts]), ["0.400,0.400,1.400,0.000,1.000,,,,bare_ice mild"])
}

test "each depth that jumps gets its own mark, and is still printed" with scenarios {
  usual = "-32.8,-32.8,-32.8,-32.8,-25.8,-18.8,-11.8,-10.8"
  ice = "-9.8,-8.8,-7.8,-6.8,-5.8,-4.8,-3.8,-2.8"
  hours = [
    at_time("2027-01-01T00:00:00Z", [usual, ice, sea]),
    at_time("2027-01-01T04:00:00Z", ["-39.8,-39.8,-39.8,-32.8,-25.8,-18.8,-11.8,-10.8", ice, sea]),
    at_time("2027-01-01T08:00:00Z", ["-38.8,-38.8,-38.8,-38.8,-31.8,-24.8,-17.8,-10.8", ice, sea]),
    at_time("2027-01-01T12:00:00Z", [
      "-35.8,-35.8,-35.8,-35.8,-28.8,-21.8,-14.8,-13.8",
      "-12.8,-11.8,-10.8,-9.8,-8.8,-7.8,-6.8,-5.8",
      "-4.8,-3.8,-2.8,-1.8,-1.8,-1.8,-1.8,-1.8",
    ]),
    at_time("2027-01-01T16:00:00Z", [usual, ice, sea]),
  ]
  expect_rows(hours, [
    "0.300,0.600,1.600,0.300,1.000,,,,ok",
    "0.200,0.600,1.600,0.400,1.000,,,,surface_jump",
    "0.300,0.700,1.600,0.400,0.900,,,,ice_top_jump",
    "0.300,0.600,1.900,0.300,1.300,,,,ice_bottom_jump",
    "0.300,0.600,1.600,0.300,1.000,,,,ok",
  ])
}

test "0.8 m of snow on 0.1 m of ice passes for bare ice, with no warning" with scenarios {
  parts: List<Text> = [
    "-24.6,-24.6,-24.6,-24.6,-21.8,-19,-16.2,-13.4",
    "-10.6,-7.8,-5,-2.2,-1.8,-1.8,-1.8,-1.8",
    sea,
  ]
  expect_rows(daily([parts]), ["0.300,0.300,1.114,0.000,0.814,,,,bare_ice"])
}

test "a clock that restarts from the same date can make a right depth a jump" with scenarios {
  weeks_later: List<Text> = [
    "-28.8,-28.8,-28.8,-28.8,-21.8,-14.8,-13.8,-12.8",
    "-11.8,-10.8,-9.8,-8.8,-7.8,-6.8,-5.8,-4.8",
    "-3.8,-2.8,-1.8,-1.8,-1.8,-1.8,-1.8,-1.8",
  ]
  input = log_of(daily([snowy, snowy_and_colder, snowy])) + "R;\n" + log_of(daily([weeks_later]))
  with_tool(() => {
    expect run_command(example_chain, input: input).stdout.lines()[4]
      == "4,{new_year},85,10,{new_year},0.300,0.500,1.800,0.200,1.300,,,,"
        + "restart clock ice_bottom_jump"
  })
}

test "such a clock can give a row the position from before the restart" with scenarios {
  input = "P,{new_year},85,10;\nR;\nT,{new_year},1,-20,-19;\nP,2027-01-01T00:02:00Z,86,20;\n"
  stdout =
    report.summary_header + "1,{new_year},85,10,{new_year},,,,,,3..4,,,uniform incomplete restart\n"
  with_tool(() => {
    expect run_command(four, input: input) == CommandResult { stdout }
  })
}
