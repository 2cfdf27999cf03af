// These tests run the real main on a simulated machine. Its options, files and exit codes are here,
// and src/command/ has a file for each other subject.
import server/scenarios { CommandResult, run_command, start_command }
import ./command/helpers { example_chain, example_log, noon, three }

const whole_log = "T,{noon},1,-20.5,;\r\nT,{noon},2,-1.8125;\r\n"
const example_rows: [u8] = embed "../examples/buoy.csv"

pub fn with_tool(scene: fn()) {
  scenarios.run(main, autostart: false, files: [("log", whole_log)], scene)
}

test "prints each sensor at its depth, from a file or from standard input" with scenarios {
  stdout = """
    profile,time,sensor,depth_m,temperature_c,status
    1,{noon},1,0.000,-20.5,good
    1,{noon},2,0.100,,missing
    1,{noon},3,0.200,-1.8125,good

    """
  with_tool(() => {
    expect run_command("{three} --temperatures log") == CommandResult { stdout }
    expect run_command("{three} --temperatures", input: whole_log) == CommandResult { stdout }
    expect run_command("{three} --temperatures -", input: whole_log) == CommandResult { stdout }
  })
}

test "prints one row for each profile" with scenarios {
  input = "P,{noon},84.5,-0.25;\n{whole_log}R;\nT,2000-01-01T00:00:00Z,1,-20,85;\n"
  stdout = report.summary_header
    + "1,{noon},84.5,-0.25,{noon},,,,,,2,,,unclear incomplete\n"
    + "2,2000-01-01T00:00:00Z,84.5,-0.25,{noon},,,,,,3,,2,uniform incomplete bad_sensors restart clock old_position\n"
  with_tool(() => {
    expect run_command(three, input: input) == CommandResult { stdout }
    expect run_command(three, input: "") == CommandResult { stdout: report.summary_header }
  })
}

test "prints thicknesses in winter, and leaves them empty in summer" with scenarios {
  input = """
    P,{noon},84.5,10;
    T,{noon},1,-30,-30,-30,-30,-23,-16,-9,-8,-7;
    T,{noon},2,-6,-5,-4,-3,-2,-2,-2,-2;
    T,2027-07-01T00:00:00Z,1,0.1,0.1,0.1,0,0,0,-0.1,-0.3,-0.5;
    T,2027-07-01T00:00:00Z,2,-0.7,-0.9,-1.1,-1.3,-1.5,-1.5,-1.5,-1.5;
    """
  stdout = report.summary_header
    + "1,{noon},84.5,10,{noon},0.300,0.600,1.300,0.300,0.700,,,,ok\n"
    + "2,2027-07-01T00:00:00Z,84.5,10,{noon},,,,,,,,,uniform old_position\n"
  with_tool(() => {
    expect run_command("--sensors 17 --per-line 9 --spacing 0.1", input: input)
      == CommandResult { stdout }
  })
}

test "a missing file or a wrong option exits with 2" with scenarios {
  with_tool(() => {
    expect run_command("{three} x")
      == CommandResult { exit_code: 2, stderr: "icebuoy: \"x\": no such file or folder\n" }
    expect run_command("{example_chain} absent.log")
      == CommandResult { exit_code: 2, stderr: "icebuoy: \"absent.log\": no such file or folder\n" }
    expect run_command("log").exit_code == 2
    expect run_command("--sensors 0 --per-line 2 --spacing 0.1 log").exit_code == 2
    expect run_command("--sensors 3 --per-line 2 --spacing 0 log").exit_code == 2
    expect run_command("--help").stdout.contains("usage")
  })
}

test "a reader that goes away ends the tool with 141" with scenarios {
  with_tool(() => {
    process = start_command("{three} log")
    process.close_output()
    expect process.wait_for_exit(1m) == 141
  })
}

test "the README's example, whose stuck sensor repeats seven times" with scenarios {
  input = example_log.utf8_lossy()
  stdout = example_rows.utf8_lossy()
  with_tool(() => {
    expect run_command(example_chain, input: input) == CommandResult { stdout }
    expect run_command("{example_chain} --stuck-after 7", input: input).stdout == stdout
    expect not run_command("{example_chain} --stuck-after 8 --temperatures", input: input).stdout
      .contains("stuck")
  })
}

test "the README's example of a given top" with scenarios {
  stdout = example_rows.utf8_lossy().replace(
    ",,1.838,,,1..8,12,,unclear mild",
    ",0.600,1.838,,1.238,1..8,12,,unclear mild given_top",
  )
  stderr = "icebuoy: --ice-top 0.600@1 ended with a thaw in profile 9\n"
  with_tool(() => {
    expect run_command("{example_chain} --ice-top 0.6", input: example_log.utf8_lossy())
      == CommandResult { stdout, stderr }
  })
}
