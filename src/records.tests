const five = Chain { sensors: 5, per_line: 2, spacing: 0.02 }
const noon = "2026-11-03T12:00:00Z"

fn read_line(line: Str) -> Record? { read_record(five, line) }

test "a part is placed by its number, and the last may be short" {
  at = read_time(noon)
  expect read_line("T,{noon},1,-20.5,-19.0625;")
    == :part(Part { time: at, first_sensor: 0, values: [-20.5, -19.0625] })
  expect read_line(" T, {noon}, 3, -1.8; ")
    == :part(Part { time: at, first_sensor: 4, values: [-1.8] })
}

test "a sensor that didn't answer keeps its place" {
  expect read_line("T,{noon},2,,-3;")
    == :part(Part { time: read_time(noon), first_sensor: 2, values: [none, -3.0] })
}

test "positions, restarts, comments and blank lines" {
  expect read_line("P,{noon},84.5,-120.25;")
    == :position(Fix { time: read_time(noon), latitude: 84.5, longitude: -120.25 })
  expect read_line(each("R;", "R,{noon},watchdog;", "R,no clock;")) == :restart
  expect read_line(each("", "  ", "# deployed today")) is none
}

test "a damaged line is refused whole" {
  expect read_line(
    each("T,{noon},1,-20;", "T,{noon},1,1,2,3;", "T,{noon},3,1,2;")
  ) fails :value_count
  expect read_line(
    "T,{noon},{each("0", "4", "-1", "x", "9223372036854775807")},1,2;"
  ) fails :bad_part_number
  expect read_line(
    "T,{noon},1,1,{each("nan", "1.23456", "-", "99999999999999999999")};"
  ) fails :bad_temperature
  expect read_line("T,2026-02-30T00:00:00Z,1,1,2;") fails :bad_time
  expect read_line(
    "P,{noon},{each("90.1,0", "-90.1,0", "80,181", "80,-181", "80,", "N,0")};"
  ) fails :bad_position
  expect read_line(each("T;", "P,{noon},80;")) fails :field_count
  expect read_line("X,{noon};") fails :unknown_kind
  expect read_line("R;{each("", "\r")}T,{noon},1,1,2;") fails :run_together
}

test "a line that's cut anywhere is refused" {
  line = "T,{noon},1,-20.5,-19.25;"
  expect read_line(line[..each(1..line.size)]) fails :cut_short
}

test "a restart is suspected wherever a damaged line could have held one" {
  expect may_hide_restart(each("R,2026-11", "?,{noon};", "T,{noon},1,-2R,{noon};"))
  expect not may_hide_restart(each("T,{noon},1,-2", "P,{noon},8"))
}

fn log_of(line: [u8]) -> List<Record> {
  var log = List<Record>()
  _ = add_line(edit log, five, line)
  log
}

test "a restart that's cut anywhere, or lands anywhere in another line, is still a restart" {
  restart = "R,{noon},watchdog;"
  cut_line = each("T,{noon},1,-20.5,-19.25;", "P,{noon},84.5,10;")
  for kept in 0..=cut_line.size {
    for size in 1..=restart.size {
      expect log_of(cut_line[..kept] + restart[..size]) == [:restart]
    }
  }
}

test "a restart that has lost its R is still one, unless it now looks like another kind of line" {
  for byte in 0..256 {
    is_disguised = byte is 'T' | 'P' | '#'
    line = concat([[u8(byte)], ",{noon},watchdog;"])
    expect log_of(line) == if is_disguised { [] } else { [:restart] }
  }
}

test "no bytes make the reader panic" (position: u8, new_byte: u8) {
  var line = copy "T,{noon},1,-20.5,-19.25;".bytes
  line[Int(position) % line.size] = new_byte
  _ = read_record(five, line) catch _ { none }
}

fn is_reported(line: [u8]) -> Bool {
  var log = List<Record>()
  add_line(edit log, five, line) is not none
}

test "a record that shares its line with anything before it is reported" {
  record = each("T,{noon},1,-20.5,-19.25;", "T,{noon},3,;", "P,{noon},84.5,10;")
  before = each("R,{noon},watchdog;", "R,WDT,{noon};", "T,{noon},2,-9,-8;", "P,{noon},84.5,10;")
  for kept in 1..=before.size { expect is_reported(before[..kept] + record) }
  expect is_reported("{each(before, "# Buoy 7", "#")}\r{record}")
}

test "a whole restart that lands anywhere in any line is still one, and is reported" {
  restart = each("R;", "R,;", "R,{noon},watchdog;", "R,watchdog; \r")
  before =
    each("# battery low; RV POLAR, leg 2", " #T,{noon},3,1;", "T,{noon},3,1;", "P,{noon},84,1;")
  for kept in 2..=before.size {
    expect log_of(before[..kept] + restart) == [:restart] and is_reported(before[..kept] + restart)
  }

  expect log_of("#{restart}") == [:restart] and is_reported("#{restart}")
}

test "but not a restart whose fields look a little like one, or a record that's commented out" {
  expect not is_reported(each("R,WDT,{noon};", "R,WDT,{noon},3,12.1,0;", "R,STOP,{noon},1;"))
  expect not is_reported(each("#T,{noon},1,-20.5,-19.25;", "# Buoy 7\r"))
}

test "a comment only counts as a restart if it ends in a whole one, even one that's commented out" {
  expect read_line(each("# R;", "# RV POLAR;", "#R,{noon},watchdog;")) fails :hidden_restart
  comment = each("# RV ODEN;", "# POLAR, leg 2", "# R; then more", "# r;", "#P,{noon},84.5,10;")
  expect log_of(comment) == [] and not is_reported(comment)
}

const seven = Chain { sensors: 7, per_line: 4, spacing: 0.02 }

fn kept_values(line: [u8]) -> List<Celsius?>? { read_short(seven, line)?.values }

test "a short line's whole values are placed by its number, and an empty one counts" {
  at = read_time(noon)
  expect read_short(seven, "T,{noon},1,-21,,-20,-1")
    == Part { time: at, first_sensor: 0, values: [-21.0, none, -20.0] }
  expect read_short(seven, " T, {noon}, 2, -18 , \r")
    == Part { time: at, first_sensor: 4, values: [-18.0] }
  expect read_short(seven, "T,{noon},2,,") == Part { time: at, first_sensor: 4, values: [none] }
}

test "a line that's cut anywhere keeps just the values that a comma follows" {
  sent: List<Celsius?> = [-20.5, none, -19.25, -1.0]
  line = "T,{noon},1,-20.5,,-19.25,-1;"
  arrived = line[..each(0..line.size)]
  whole = arrived.count(",") - 3
  expect kept_values(arrived) == if whole > 0 { copy sent[..whole] } else { none }
}

test "what follows the last comma is dropped, whatever it is" {
  rest = each("", "-1", "-", "x", "R", "-1R;", "-1T", "# note")
  expect kept_values("T,{noon},1,-20,{rest}") == [-20.0]
  expect kept_values(concat(["T,{noon},1,-20,-1", [0xff]])) == [-20.0]
}

test "a line isn't short if it has no whole value, or as many as its part should have" {
  values = each("1", "1,", "1,-20", "1,-20;", "1,1,2,3,4,", "2,1,2,3,", "2,1,2,3,4;", "2,1,2,3,4,5")
  expect kept_values("T,{noon},{values}") is none
}

test "nor is it if its kind, its time or its part number is wrong" {
  head = each("P,{noon},1", "#T,{noon},1", "R,{noon},1", "T,2026-11-0,1", "T,{noon},3", "T,{noon},")
  expect kept_values("{head},-20,-1") is none
}

test "a whole value that can't be read costs the line, as when another record runs on from it" {
  rest = each("-1x.5,-1", "1.23456,", "-1R,watchdog;", "-1T,{noon},2", "-19;,", "-1P,{noon},8")
  expect kept_values("T,{noon},1,-20,{rest}") is none
  expect kept_values(concat(["T,{noon},1,-20,-1", [0xff], ","])) is none
}

test "a line that lost values and kept its ; isn't kept, since the rest may be displaced" {
  values = each("-19,-18,-17;", "-20,-17;", "-20-19,-18,-17;", "-19,-18,;", "-19,-17;R;", "-19,7;x")
  expect kept_values("T,{noon},1,{values}") is none
}

test "but one that has the right number of values is, if only its end is damaged" {
  expect kept_values("T,{noon},2,-20,-19,{each("-18", "-1x;", "-18;;", "-18;R;")}")
    == [-20.0, -19.0]
}

test "a restart that lands on a short line comes after what's kept of it" {
  var log = List<Record>()
  fault =
    add_line(edit log, seven, "T,{noon},1,-20,{each("R", "R;", "-1R;", "-1Rx")}", keep_short: true)
  expect fault?.is_kept == true
  expect log == [:part(Part { time: read_time(noon), first_sensor: 0, values: [-20.0] }), :restart]
}

test "wherever a restart is cut or lands, keeping short lines neither loses it nor a value's end" {
  sent: List<Celsius?> = [-20.5, none, -19.25, -1.5]
  line = "T,{noon},1,-20.5,,-19.25,-1.5;"
  restart = each("R;", "R,;", "R,12,3;", "R,{noon},watchdog;")
  for kept in 0..=line.size {
    for size in 1..=restart.size {
      var log = List<Record>()
      _ = add_line(edit log, seven, line[..kept] + restart[..size], keep_short: true)
      expect log.pop() == :restart
      expect log.all(record => record is :part(part) and sent.starts_with(part.values))
    }
  }
}
