// What the tests of the whole command share: ways to write a log, and to check what's printed.
import server/scenarios { CommandResult, run_command }
import ../main { with_tool }
import ../report

pub const noon = "2026-11-03T12:00:00Z"
pub const new_year = "2027-01-01T00:00:00Z"

pub const three = "--sensors 3 --per-line 2 --spacing 0.1"
pub const four = "--sensors 4 --per-line 2 --spacing 0.1"

pub const example_chain = "--sensors 24 --per-line 8 --spacing 0.1"
pub const example_log: [u8] = embed "../../examples/buoy.log"

// One reading in a log: its time, and each of its `T` lines from the part number on.
pub data Logged { time: Text, lines: List<Text> }

// Each part is the values of one whole line. An empty one is a line that was lost.
pub fn at_time(time: Str, parts: [Text]) -> Logged {
  var lines = List<Text>()
  for index, values in parts {
    if not values.is_empty() { lines.push("{index + 1},{values};") }
  }

  Logged { time, lines }
}

pub fn on_day(date: Str, parts: [Text]) -> Logged { at_time("{date}T00:00:00Z", parts) }

// One reading a day, from the 1st of a month in 2027.
pub fn daily(profiles: [List<Text>], month: Str = "01") -> List<Logged> {
  List.filled_by(profiles.size, at => on_day("2027-{month}-{(at + 1).zero_pad(2)}", profiles[at]))
}

// Each reading comes after a position with its own time.
pub fn log_of(days: [Logged]) -> Text {
  var log = ""
  for day in days {
    log.add("P,{day.time},85,10;\n")
    for line in day.lines { log.add("T,{day.time},{line}\n") }
  }

  log
}

// Checks all that the command prints for these readings. Each row is given from `surface_m` on.
pub fn expect_rows(
  days: [Logged],
  rows: [Text],
  chain_options: Str = example_chain,
  options: Str = "",
  exit_code: u8 = 0,
  stderr: Str = "",
) {
  require rows.size == days.size

  var stdout: Text = report.summary_header
  for at, day in days {
    stdout.add("{at + 1},{day.time},85,10,{day.time},{rows[at]}\n")
  }

  with_tool(() => {
    expect run_command("{chain_options} {options}", input: log_of(days))
      == CommandResult { exit_code, stdout, stderr }
  })
}

pub fn listed(outcome: Str, lines: [Int]) -> Text {
  lines.map(line => "icebuoy: {outcome} line {line}: no ; at the end\n").join("")
}
