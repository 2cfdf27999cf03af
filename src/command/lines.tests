// How damaged lines, restarts, comments and positions are read.
import server/scenarios { CommandResult, run_command }
import ../main { with_tool }
import ../records
import ../report
import ./helpers { example_chain, four, new_year, noon, three }

fn parts_around(comments: Str) -> Text {
  "P,{noon},85,10;\nT,{noon},1,-20,-19;\n{comments}\nT,{noon},2,-18,-17;\n"
}

test "a restart on the end of a cut line still separates the parts" with scenarios {
  input = "T,{noon},1,-20,-19;\nT,{noon},2,-1R,{noon},watchdog;\nT,{noon},2,-2;\n"
  stdout = """
    profile,time,sensor,depth_m,temperature_c,status
    1,{noon},1,0.000,-20,good
    1,{noon},2,0.100,-19,good
    1,{noon},3,0.200,,missing
    2,{noon},1,0.000,,missing
    2,{noon},2,0.100,,missing
    2,{noon},3,0.200,-2,good

    """
  stderr = "icebuoy: skipped line 2: {records.Damage.value_count.message}\n"
  with_tool(() => {
    expect run_command("{three} --temperatures", input: input)
      == CommandResult { exit_code: 1, stdout, stderr }
  })
}

test "records that are swallowed by a cut restart or a comment are reported" with scenarios {
  input = each("R,{noon},watchT,{noon},1,-20,-19;\n", "# Buoy 7\rT,{noon},1,-20,-19;\r")
  stderr = "icebuoy: skipped line 1: {records.Damage.run_together.message}\n"
  with_tool(() => {
    expect run_command(three, input: input)
      == CommandResult { exit_code: 1, stdout: report.summary_header, stderr }
  })
}

test "a restart on the end of a comment separates the parts, and is reported" with scenarios {
  with_tool(() => {
    printed = run_command(four, input: parts_around("# battery loR,watchdog;"))
    expect printed.stdout
      == report.summary_header
        + "1,{noon},85,10,{noon},,,,,,3..4,,,uniform incomplete\n"
        + "2,{noon},85,10,{noon},,,,,,1..2,,,uniform incomplete restart clock\n"
    expect printed.exit_code == 1 and printed.stderr.contains("line 3")
  })
}

test "other comments change nothing, so a part can be commented out" with scenarios {
  input = parts_around("# Redeployed by RV POLAR, leg 2\n#T,{noon},2,-8,-7;")
  stdout = report.summary_header + "1,{noon},85,10,{noon},,,,,,,,,uniform\n"
  with_tool(() => {
    expect run_command(four, input: input) == CommandResult { stdout }
  })
}

test "a log with no temperatures gives just the header" with scenarios {
  input = "# Deployed today\n\nR;\nP,{new_year},85,10;\n"
  with_tool(() => {
    expect run_command(example_chain, input: input)
      == CommandResult { stdout: report.summary_header }
  })
}

test "parts may come in any order, but one that's sent again late splits a reading" with scenarios {
  next_day = "2027-01-02T00:00:00Z"
  input = """
    T,{new_year},2,-19,-18.5;
    T,{new_year},1,-20,-19.5;
    T,{next_day},1,-21,-20.5;
    T,{new_year},2,-19,-18.5;
    T,{next_day},2,-20,-19.5;

    """
  stdout = report.summary_header
    + "1,{new_year},,,,,,,,,,,,uniform no_position\n"
    + "2,{next_day},,,,,,,,,3..4,,,uniform incomplete no_position\n"
    + "3,{new_year},,,,,,,,,1..2,,,uniform incomplete clock unchanged no_position\n"
    + "4,{next_day},,,,,,,,,1..2,,,uniform incomplete no_position\n"
  with_tool(() => {
    expect run_command(four, input: input) == CommandResult { stdout }
  })
}

test "a position of 0,0 is printed, and a longitude past 180 is skipped" with scenarios {
  input = """
    P,2027-01-01T00:00:00Z,0,0;
    T,2027-01-01T06:00:00Z,1,-20,-19.5;
    T,2027-01-01T06:00:00Z,2,-19,-18.5;
    T,2027-01-02T00:00:00Z,1,-21,-20.5;
    T,2027-01-02T00:00:00Z,2,-20,-19.5;
    P,2027-01-02T06:00:00Z,85.10,-170.50;
    T,2027-01-03T06:00:00Z,1,-22,-21.5;
    T,2027-01-03T06:00:00Z,2,-21,-20.5;
    T,2027-01-03T06:00:01Z,1,-23,-22.5;
    T,2027-01-03T06:00:01Z,2,-22,-21.5;
    P,2027-01-03T07:00:00Z,85.2,189.5;

    """
  fix = "85.1,-170.5,2027-01-02T06:00:00Z"
  stdout = report.summary_header
    + "1,2027-01-01T06:00:00Z,0,0,2027-01-01T00:00:00Z,,,,,,,,,uniform\n"
    + "2,2027-01-02T00:00:00Z,{fix},,,,,,,,,uniform\n"
    + "3,2027-01-03T06:00:00Z,{fix},,,,,,,,,uniform\n"
    + "4,2027-01-03T06:00:01Z,{fix},,,,,,,,,uniform old_position\n"
  stderr = "icebuoy: skipped line 11: {records.Damage.bad_position.message}\n"
  with_tool(() => {
    expect run_command(four, input: input) == CommandResult { exit_code: 1, stdout, stderr }
  })
}
