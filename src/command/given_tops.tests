// How `--ice-top` changes the rows, when it ends, and what it warns of.
import server/scenarios { run_command }
import ../main { with_tool }
import ./helpers { Logged, daily, example_chain, example_log, expect_rows, log_of, on_day }
import ./profiles { sea, snowy, snowy_and_colder }

// The same ice as in `snowy`, under snow that's too thin to show its top.
const thin_snow: List<Text> = [
  "-28.8,-28.8,-28.8,-28.8,-28.8,-21.8,-19.8,-17.8",
  "-15.8,-13.8,-11.8,-9.8,-7.8,-5.8,-3.8,-1.8",
  sea,
]

const thin_snow_in_mild_air: List<Text> = [
  "-9.8,-9.8,-9.8,-9.8,-9.8,-7.73,-7.13,-6.54",
  "-5.95,-5.36,-4.76,-4.17,-3.58,-2.99,-2.39,-1.8",
  sea,
]

// The same ice under deeper snow, so that its top shows at 0.6 m.
const deep_snow: List<Text> = [
  "-31.8,-31.8,-31.8,-31.8,-24.8,-17.8,-10.8,-9.8",
  "-8.8,-7.8,-6.8,-5.8,-4.8,-3.8,-2.8,-1.8",
  sea,
]

const melting: List<Text> = ["0,0,0,0,0,0,-0.1,-0.2", "-0.4,-0.6,-0.8,-1,-1.2,-1.4,-1.6,-1.8", sea]

fn slip(top: Str, replaced: Int, seen: Int) -> Text {
  "icebuoy: --ice-top {top} differs from {replaced} of the {seen} tops that were seen, so check it\n"
}

test "a wrong --ice-top exits with 2, names the option and prints no rows" with scenarios {
  value = each("2.301", "-0.1", "0.5001", "0.5@0", "0.5@2 --ice-top 0.6@2", "")
  mode = each("", "--temperatures ")
  with_tool(() => {
    printed =
      run_command("{example_chain} {mode}--ice-top {value}", input: example_log.utf8_lossy())
    expect printed.exit_code == 2 and printed.stdout == ""
    expect printed.stderr.contains("--ice-top")
  })
}

test "a given top fills in for thin snow and for a lost line" with scenarios {
  profiles: List<List<Text>> = [
    snowy,
    thin_snow,
    [snowy_and_colder[0], "", sea],
    ["", snowy[1], sea],
  ]
  expect_rows(
    daily(profiles),
    [
      "0.300,0.500,1.500,0.200,1.000,,,,ok",
      ",0.500,1.500,,1.000,,,,unclear given_top",
      "0.300,0.500,,0.200,,9..16,,,unclear incomplete",
      ",0.500,1.500,,1.000,1..8,,,unclear mild given_top incomplete",
    ],
    options: "--ice-top 0.5",
  )
}

test "each given top ends the one before, and replaces a top over 0.06 m away" with scenarios {
  tops = "--ice-top 0.56 --ice-top 0.561@2 --ice-top 0.44@3"
  expect_rows(
    daily([snowy, snowy_and_colder, snowy]),
    [
      "0.300,0.500,1.500,0.200,1.000,,,,ok",
      "0.300,0.561,1.500,0.261,0.939,,,,given_top top_differs",
      "0.300,0.500,1.500,0.200,1.000,,,,ok",
    ],
    options: tops,
    stderr: slip("0.561@2", 1, 1),
  )
}

test "a given top takes thin snow out of what passed for bare ice" with scenarios {
  profiles: List<List<Text>> = [
    [
      "-17.8,-17.8,-17.8,-17.8,-16.49,-14.99,-14.06,-13.12",
      "-12.19,-11.25,-10.31,-9.38,-8.44,-7.51,-6.57,-5.64",
      "-4.7,-3.76,-2.83,-1.89,-1.8,-1.8,-1.8,-1.8",
    ],
    [
      "-25.8,-25.8,-25.8,-25.8,-25.8,-24.36,-22.76,-21.16",
      "-19.56,-17.96,-16.36,-14.76,-13.16,-11.56,-9.96,-8.36",
      "-6.76,-5.16,-3.56,-1.96,-1.8,-1.8,-1.8,-1.8",
    ],
    [
      "-27.8,-27.8,-27.8,-27.8,-27.8,-26.24,-24.51,-22.77",
      "-21.04,-19.31,-17.57,-15.84,-14.11,-12.37,-10.64,-8.91",
      "-7.17,-5.44,-3.71,-1.97,-1.8,-1.8,-1.8,-1.8",
    ],
  ]
  expect_rows(
    daily(profiles),
    [
      "0.313,0.410,1.910,0.097,1.500,,,,given_top top_differs",
      "0.410,0.410,1.910,0.000,1.500,,,,bare_ice",
      "0.410,0.410,1.910,0.000,1.500,,,,bare_ice",
    ],
    options: "--ice-top 0.41",
  )
}

test "a given top right at the surface isn't bare_ice without a bottom" with scenarios {
  january: List<List<Text>> = [
    [
      "-22.8,-22.8,-22.8,-22.8,-21.4,-20,-18.6,-17.2",
      "-15.8,-14.4,-13,-11.6,-10.2,-8.8,-7.4,-6",
      "-4.6,-3.2,-1.8,-1.8,-1.8,-1.8,-1.8,-1.8",
    ],
    [
      "-24.3,-24.3,-24.3,-24.3,-22.8,-21.3,-19.8,-18.3",
      "-16.8,-15.3,-13.8,-12.3,-10.8,-9.3,-7.8,-6.3",
      "",
    ],
  ]
  rows: List<Text> = [
    "0.300,0.300,1.800,0.000,1.500,,,,bare_ice",
    "0.300,0.300,,0.000,,17..24,,,unclear given_top incomplete",
  ]
  expect_rows(daily(january), rows, options: "--ice-top 0.3")
}

test "a given top waits for its start, and empties a depth that crosses it" with scenarios {
  profiles = daily([snowy, snowy_and_colder, snowy, snowy_and_colder, snowy])
  expect_rows(
    profiles,
    [
      "0.300,0.500,1.500,0.200,1.000,,,,ok",
      ",0.200,1.500,,1.300,,,,unclear given_top top_differs",
      ",0.200,1.500,,1.300,,,,unclear given_top top_differs",
      ",0.200,1.500,,1.300,,,,unclear given_top top_differs",
      "0.300,1.500,,1.200,,,,,unclear given_top top_differs",
    ],
    options: "--ice-top 0.2@2 --ice-top 1.5@5",
    stderr: slip("0.200@2", 3, 3) + slip("1.500@5", 1, 1),
  )
}

test "a top that starts past the end of the log changes nothing" with scenarios {
  expect_rows(daily([thin_snow]), [",,1.500,,,,,,unclear"], options: "--ice-top 0.5@2")
}

test "a warm drill hole isn't a thaw, and uniform profiles still give no thickness" with scenarios {
  autumn: List<Logged> = [
    on_day("2026-09-01", [
      "0,0,0,0,0,-0.2,-0.36,-0.52",
      "-0.68,-0.84,-1,-1.16,-1.32,-1.48,-1.64,-1.8",
      sea,
    ]),
    on_day("2026-09-10", [
      "-2.4,-2.4,-2.4,-2.4,-2.4,-1.2,-1.26,-1.32",
      "-1.38,-1.44,-1.5,-1.56,-1.62,-1.68,-1.74,-1.8",
      sea,
    ]),
    on_day("2026-10-10", thin_snow_in_mild_air),
    on_day("2026-10-20", [
      "-2.4,-2.4,-2.4,-2.4,-2.4,-2.2,-2.16,-2.12",
      "-2.08,-2.04,-2,-1.96,-1.92,-1.88,-1.84,-1.8",
      sea,
    ]),
    on_day("2026-12-01", thin_snow),
  ]
  expect_rows(
    autumn,
    [
      ",,,,,,,,uniform",
      ",,,,,,,,uniform",
      ",0.500,1.500,,1.000,,,,unclear mild given_top",
      ",,,,,,,,uniform",
      ",0.500,1.500,,1.000,,,,unclear given_top",
    ],
    options: "--ice-top 0.5",
  )
}

test "after a thaw, no top is given until the next one starts" with scenarios {
  year: List<Logged> = [
    on_day("2027-03-01", thin_snow),
    on_day("2027-06-01", [
      "-0.5,-0.5,-0.5,-0.5,-0.5,-1,-1.08,-1.16",
      "-1.24,-1.32,-1.4,-1.48,-1.56,-1.64,-1.72,-1.8",
      sea,
    ]),
    on_day("2027-06-10", thin_snow_in_mild_air),
    on_day("2027-07-01", [
      "0,0,0,0,0,-0.9,-0.99,-1.08",
      "-1.17,-1.26,-1.35,-1.44,-1.53,-1.62,-1.71,-1.8",
      sea,
    ]),
    on_day("2027-11-01", [
      "-23.4,-23.4,-23.4,-23.4,-23.4,-23.4,-23.4,-23.4",
      "-17.8,-16.2,-14.6,-13,-11.4,-9.8,-8.2,-6.6", "-5,-3.4,-1.8,-1.8,-1.8,-1.8,-1.8,-1.8",
    ]),
    on_day("2027-12-01", [
      "-28.8,-28.8,-28.8,-28.8,-28.8,-28.8,-28.8,-28.8",
      "-21.8,-19.8,-17.8,-15.8,-13.8,-11.8,-9.8,-7.8", "-5.8,-3.8,-1.8,-1.8,-1.8,-1.8,-1.8,-1.8",
    ]),
  ]
  expect_rows(
    year,
    [
      ",0.500,1.500,,1.000,,,,unclear given_top",
      ",,,,,,,,uniform",
      ",0.500,1.500,,1.000,,,,unclear mild given_top",
      ",,,,,,,,uniform",
      ",,1.800,,,,,,unclear",
      ",0.800,1.800,,1.000,,,,unclear given_top",
    ],
    options: "--ice-top 0.5 --ice-top 0.8@6",
    stderr: "icebuoy: --ice-top 0.500@1 ended with a thaw in profile 4\n",
  )
}

test "neither a spike nor sensors that fail to 0 °C in a hard frost are a thaw" with scenarios {
  winter: List<Logged> = [
    on_day("2027-01-01", thin_snow),
    on_day("2027-02-01", ["-9.8,-9.8,-9.8,-9.8,-9.8,0,-7.13,-6.54", thin_snow_in_mild_air[1], sea]),
    on_day("2027-03-01", [
      "-28.8,-28.8,-28.8,-28.8,-28.8,0,0,0",
      "0,-13.8,-11.8,-9.8,-7.8,-5.8,-3.8,-1.8",
      sea,
    ]),
    on_day("2027-04-01", [
      "-23.4,-23.4,-23.4,-23.4,-23.4,-17.8,-16.2,-14.6",
      "-13,-11.4,-9.8,-8.2,-6.6,-5,-3.4,-1.8",
      sea,
    ]),
  ]
  expect_rows(
    winter,
    [
      ",0.500,1.500,,1.000,,,,unclear given_top",
      ",0.500,1.500,,1.000,,,6,unclear mild given_top bad_sensors",
      ",0.500,,,,,,,unclear given_top",
      ",0.500,1.500,,1.000,,,,unclear given_top",
    ],
    options: "--ice-top 0.5",
  )
}

test "a slip is suspected if more tops differ than agree, while it's in force" with scenarios {
  (profiles, stderr) = each(
    ([snowy, deep_snow, thin_snow], Text("")),
    ([snowy, deep_snow, deep_snow], slip("0.500@1", 2, 3)),
    (
      [deep_snow, melting, snowy],
      "icebuoy: --ice-top 0.500@1 ended with a thaw in profile 2\n" + slip("0.500@1", 1, 1),
    ),
  )
  with_tool(() => {
    printed = run_command("{example_chain} --ice-top 0.5", input: log_of(daily(profiles)))
    expect printed.exit_code == 0 and printed.stderr == stderr
  })
}

test "each thaw is reported once, even if the same depth is given again" with scenarios {
  input = log_of(daily([snowy, snowy, melting, melting, snowy, melting]))
  with_tool(() => {
    expect run_command("{example_chain} --ice-top 0.5@2 --ice-top 0.5@5", input: input).stderr
      == "icebuoy: --ice-top 0.500@2 ended with a thaw in profile 3\n"
        + "icebuoy: --ice-top 0.500@5 ended with a thaw in profile 6\n"
  })
}

test "a given top changes nothing with --temperatures, and gets no warning" with scenarios {
  input = log_of(daily([deep_snow, melting]))
  with_tool(() => {
    expect run_command("{example_chain} --temperatures --ice-top 0.5", input: input)
      == run_command("{example_chain} --temperatures", input: input)
  })
}
