// What `--keep-short` keeps, and what it still skips.
import server/scenarios { CommandResult, run_command }
import ../main { with_tool }
import ../records
import ../report
import ./helpers { Logged, example_chain, example_log, expect_rows, listed, new_year, noon }
import ./profiles { sea, snowy }

pub const seven_kept = "--sensors 7 --per-line 4 --spacing 0.1 --keep-short --temperatures"

// Checks the time and the values of each profile of seven sensors. A missing value is written as _.
fn expect_kept(input: Str, profiles: [(Text, Text)], stderr: Str) {
  var stdout: Text = report.temperatures_header
  for at, (stamp, values) in profiles {
    for sensor, value in values.words().list() {
      cells = if value == "_" { ",missing" } else { "{value},good" }
      stdout.add("{at + 1},{stamp},{sensor + 1},0.{sensor}00,{cells}\n")
    }
  }

  with_tool(() => {
    expect run_command(seven_kept, input: input) == CommandResult { exit_code: 1, stdout, stderr }
  })
}

test "a short line saves the thickness, but only with --keep-short" with scenarios {
  lines: List<Text> = ["1,{snowy[0]};", "2,{snowy[1]};", "3,-1.8,-1.8,-1.8,-1.8,-1.8,-1.8,-1"]
  (option, cells, outcome) = each(
    ("--keep-short", "0.300,0.500,1.500,0.200,1.000,23..24,,,incomplete", "kept"),
    ("", "0.300,0.500,,0.200,,17..24,,,unclear incomplete", "skipped"),
  )
  expect_rows(
    [Logged { time: new_year, lines }],
    [cells],
    options: option,
    exit_code: 1,
    stderr: listed(outcome, [4]),
  )
}

test "what follows a short line's last comma is never a reading" with scenarios {
  next_day = "2027-01-02T00:00:00Z"
  input = "T,{new_year},1,-20,-19.5,-19,-18.5\nT,{new_year},2,-18,-17.5,\n"
    + "T,{next_day},1,-21,,-20,-1\r\nT,{next_day},2,-19,-1"
  expect_kept(
    input,
    [(new_year, "-20 -19.5 -19 _ -18 -17.5 _"), (next_day, "-21 _ -20 _ -19 _ _")],
    listed("kept", [1, 2, 3, 4]),
  )
}

test "another copy supplies the rest of a short line, before or after it" with scenarios {
  lines: List<Text> = [
    "1,-25.8,-25.8,-2",
    "1,{snowy[0]};",
    "2,{snowy[1]};",
    "2,-8.8,-7.8,-6.8,-",
    "3,{sea};",
  ]
  stderr = listed("kept", [2, 5])
  expect_rows(
    [Logged { time: new_year, lines }],
    ["0.300,0.500,1.500,0.200,1.000,,,,ok"],
    options: "--keep-short",
    exit_code: 1,
    stderr: stderr,
  )
}

test "a short line that contradicts its profile starts a new one" with scenarios {
  input = """
    T,{new_year},1,-20,-19.5,-19,-18.5;
    T,{new_year},1,-21,-20.5,-2
    T,{new_year},2,-19,-18.5,-18;

    """
  expect_kept(
    input,
    [(new_year, "-20 -19.5 -19 -18.5 _ _ _"), (new_year, "-21 -20.5 _ _ -19 -18.5 -18")],
    listed("kept", [2]),
  )
}

test "an empty whole value contradicts a copy that has a number there" with scenarios {
  expect_kept(
    "T,{new_year},2,-18,,-1\nT,{new_year},2,-18,-17.5,-17;\n",
    [(new_year, "_ _ _ _ -18 _ _"), (new_year, "_ _ _ _ -18 -17.5 -17")],
    listed("kept", [1]),
  )
}

test "other damaged lines are still skipped with --keep-short" with scenarios {
  input = """
    P,{new_year},85,1
    T,{new_year},1,-20,-19.5,-19,-18.5;
    T,{new_year},2,-18
    T,{new_year},2,-18,-1x.5,-1
    T,{new_year},2,-18,-17.5,-17,-1
    T,{new_year},3,-16,-1
    T,2027-01-01T0:Z,2,-18,-1

    """
  stderr = listed("skipped", [1, 3, 4, 5, 6, 7])
  expect_kept(input, [(new_year, "-20 -19.5 -19 -18.5 _ _ _")], stderr)
}

test "so is one that lost a value from its middle, which would shift the rest" with scenarios {
  expect_kept(
    "T,{new_year},1,-20,-19,-18.5;\nT,{new_year},2,-18,-17.5,-17;\n",
    [(new_year, "_ _ _ _ -18 -17.5 -17")],
    "icebuoy: skipped line 1: {records.Damage.value_count.message}\n",
  )
}

test "a restart on the end of a kept line still separates the parts" with scenarios {
  expect_kept(
    "T,{new_year},1,-20,-19.5,-1R;\nT,{new_year},2,-18,-17.5,-17;\n",
    [(new_year, "-20 -19.5 _ _ _ _ _"), (new_year, "_ _ _ _ -18 -17.5 -17")],
    "icebuoy: kept line 1: {records.Damage.value_count.message}\n",
  )
}

test "kept values are used with a given top" with scenarios {
  expect_rows(
    [Logged { time: new_year, lines: ["2,{snowy[1]};", "3,{sea}"] }],
    [",0.500,1.500,,1.000,1..8 24,,,unclear mild given_top incomplete"],
    options: "--keep-short --ice-top 0.5",
    exit_code: 1,
    stderr: listed("kept", [3]),
  )
}

test "--keep-short changes nothing on a log with no short line" with scenarios {
  options = "{example_chain} {each("", "--temperatures", "--ice-top 0.6")}"
  input = example_log.utf8_lossy() + each("", "P,{noon},85,1\nT,{noon},1,-2\nR,wat")
  with_tool(() => {
    expect run_command("{options} --keep-short", input: input) == run_command(options, input: input)
  })
}
