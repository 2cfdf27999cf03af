// How damaged lines, restarts and comments are read.
import server/scenarios { CommandResult, run_command }
import ../main { with_tool }
import ../records
import ../report
import ./helpers { four, noon, three }

fn parts_around(comments: Str) -> Text {
  "P,{noon},85,10;\nT,{noon},1,-20,-19;\n{comments}\nT,{noon},2,-18,-17;\n"
}

test "a restart on the end of a cut line still separates the parts" with scenarios {
  input = "T,{noon},1,-20,-19;\nT,{noon},2,-1R,{noon},watchdog;\nT,{noon},2,-2;\n"
  stdout = """
    profile,time,sensor,depth_m,temperature_c,status
    1,{noon},1,0.000,-20,good
    1,{noon},2,0.100,-19,good
    1,{noon},3,0.200,,missing
    2,{noon},1,0.000,,missing
    2,{noon},2,0.100,,missing
    2,{noon},3,0.200,-2,good

    """
  stderr = "icebuoy: skipped line 2: {records.Damage.value_count.message}\n"
  with_tool(() => {
    expect run_command("{three} --temperatures", input: input)
      == CommandResult { exit_code: 1, stdout, stderr }
  })
}

test "records that are swallowed by a cut restart or a comment are reported" with scenarios {
  input = each("R,{noon},watchT,{noon},1,-20,-19;\n", "# Buoy 7\rT,{noon},1,-20,-19;\r")
  stderr = "icebuoy: skipped line 1: {records.Damage.run_together.message}\n"
  with_tool(() => {
    expect run_command(three, input: input)
      == CommandResult { exit_code: 1, stdout: report.summary_header, stderr }
  })
}

test "a restart on the end of a comment separates the parts, and is reported" with scenarios {
  with_tool(() => {
    printed = run_command(four, input: parts_around("# battery loR,watchdog;"))
    expect printed.stdout
      == report.summary_header
        + "1,{noon},85,10,{noon},,,,,,3..4,,,uniform incomplete\n"
        + "2,{noon},85,10,{noon},,,,,,1..2,,,uniform incomplete restart clock\n"
    expect printed.exit_code == 1 and printed.stderr.contains("line 3")
  })
}

test "other comments change nothing, so a part can be commented out" with scenarios {
  input = parts_around("# Redeployed by RV POLAR, leg 2\n#T,{noon},2,-8,-7;")
  stdout = report.summary_header + "1,{noon},85,10,{noon},,,,,,,,,uniform\n"
  with_tool(() => {
    expect run_command(four, input: input) == CommandResult { stdout }
  })
}
