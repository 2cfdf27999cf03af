// Reads the logger's lines. README.md describes their format.
part records/restarts, records/short_lines

import time
import ./chain { Celsius, Chain, Stretch }

pub type Degrees = Decimal(6)

// One numbered line of a reading. A value is none where the sensor didn't answer. The values of a
// short line stop early, so it says nothing of the sensors after them.
pub data Part { time: Moment, first_sensor: Size, values: List<Celsius?> }

pub data Fix { time: Moment, latitude: Degrees, longitude: Degrees }

pub type Record = part(Part) | position(Fix) | restart

pub table Damage  | message: Str {
  unknown_kind    | "not a T, P or R record"
  cut_short       | "no ; at the end"
  run_together    | "more than one record on the line"
  hidden_restart  | "a comment that ends in a restart record"
  field_count     | "wrong number of fields"
  bad_time        | "the time isn't like 2026-11-03T06:00:00Z"
  bad_part_number | "the chain has no such part (see --sensors and --per-line)"
  value_count     | "wrong number of temperatures for this part (see --sensors and --per-line)"
  bad_temperature | "a temperature isn't a number with at most 4 decimals"
  bad_position    | "the position isn't a latitude and a longitude with at most 6 decimals"
}

// Why a line is reported, and whether its whole values were kept all the same.
pub data Fault { damage: Damage, is_kept: Bool = false }

// What a `T` line says before its values: when they were read, and which sensors they're for.
data Head { time: Moment, stretch: Stretch }

// The head's fields are the `T`, the time and the part number.
const head_size = 3

fn read_time(field: [u8]) -> Moment { time.parse(field) else fail Damage.bad_time }

fn read_value(field: Str) -> Celsius? {
  if field.is_empty() { return none }
  value = Celsius.read(field) else fail Damage.bad_temperature
  value
}

spec fn is_readable(field: Str) -> Bool { field.is_empty() or Celsius.read(field) is not none }

// An empty field is a sensor that didn't answer, and any other is the number that's written in it.
spec fn is_value_of(value: Celsius?, field: [u8]) -> Bool {
  if field.size == 0 { return value is none }
  value is not none and field.utf8() is some(text) and value == Celsius.read(text)
}

fn read_head(chain: Chain, stamp: [u8], digits: [u8]) -> Head {
  // A line's place on the chain comes from its own number alone.
  claim if succeeds {
    time.parse(stamp) == result.time
      and parsed_int(digits) is some(number)
      and result.stretch.first == (number - 1) * chain.per_line
      and result.stretch.end == min(number * chain.per_line, chain.sensors)
  }

  // A head is refused only if its time is unreadable, or the chain has no such part.
  claim succeeds
    == (time.parse(stamp) is not none
      and parsed_int(digits) is some(number)
      and 0 <= (number - 1) * chain.per_line < chain.sensors)

  part_number = digits.to_int() else fail Damage.bad_part_number
  taken_at = read_time(stamp)
  stretch = chain.stretch_of(part_number) else fail Damage.bad_part_number
  Head { time: taken_at, stretch }
}

// A line with too few or too many values is refused whole, since nothing says which are displaced.
fn read_part(head: Head, fields: [Str]) -> Part {
  // A part fills its head's place exactly.
  claim if succeeds {
    result.first_sensor == head.stretch.first
      and result.first_sensor + result.values.size == head.stretch.end
      and result.values.size == fields.size
  }

  // Each value is the one in its own field.
  claim if succeeds {
    result.time == head.time and every at, field in fields { is_value_of(result.values[at], field) }
  }

  // A part is refused only if it isn't the size of that place, or a field is unreadable.
  claim succeeds
    == (fields.size == head.stretch.end - head.stretch.first
      and every field in fields { is_readable(field) })

  if fields.size != head.stretch.size() { fail Damage.value_count }

  var values = List<Celsius?>()
  for field in fields { values.push(read_value(field)) }
  Part { time: head.time, first_sensor: head.stretch.first, values }
}

fn read_fix(taken_at: Moment, north: Str, east: Str) -> Fix {
  latitude = Degrees.read(north) else fail Damage.bad_position
  longitude = Degrees.read(east) else fail Damage.bad_position
  if not (-90 <= latitude <= 90 and -180 <= longitude <= 180) { fail Damage.bad_position }
  Fix { time: taken_at, latitude, longitude }
}

// A line's fields lie between its commas, and end at its last character.
spec fn fields_of(line: [u8]) -> List<[u8]> {
  text = line.trim().utf8_lossy().bytes
  text[..max(text.size - 1, 0)].parts(',').map(field => field.trim())
}

// The part has the line's time, the place that its number gives, and each field's value in turn.
spec fn is_part_of(part: Part, fields: [[u8]], chain: Chain) -> Bool {
  fields.size == 3 + part.values.size
    and fields[0] == "T"
    and time.parse(fields[1]) == part.time
    and parsed_int(fields[2]) is some(number)
    and part.first_sensor == (number - 1) * chain.per_line
    and part.first_sensor + part.values.size == min(number * chain.per_line, chain.sensors)
    and every at, value in part.values { is_value_of(value, fields[3 + at]) }
}

// Returns none for a blank line or a comment.
fn read_record(chain: Chain, raw_line: [u8]) -> Record? {
  claim if succeeds and result is some(:part(part)) {
    raw_line.trim().utf8_lossy().ends_with(";") and is_part_of(part, fields_of(raw_line), chain)
  }

  trimmed = raw_line.trim()

  // If a log's lines end in a bare CR, they all arrive as one, which may begin like a comment.
  if trimmed.starts_with("#") and trimmed.has('\r') { fail Damage.run_together }
  if trimmed.starts_with("#") and ends_in_restart(trimmed) { fail Damage.hidden_restart }
  if trimmed.is_empty() or trimmed.starts_with("#") { return none }

  line = trimmed.utf8_lossy()

  // Without the mark at the end, a line that was cut inside its last number would look whole.
  body = line.strip_suffix(";") else fail Damage.cut_short
  if body.has(';') { fail Damage.run_together }
  fields = body.split(',').map(field => field.trim())
  match fields {
    ["T", stamp, digits, ..] =>
      :part(read_part(read_head(chain, stamp, digits), fields[head_size..]))
    ["P", stamp, north, east] => :position(read_fix(read_time(stamp), north, east))
    // The clock may be unset after a restart, so the rest of this record isn't read.
    ["R", ..] => :restart
    ["T" | "P", ..] => fail Damage.field_count
    else => fail Damage.unknown_kind
  }
}

spec fn is_blank_or_comment(line: [u8]) -> Bool {
  text = line.trim()
  text.size == 0 or (text[0] == '#' and not text.has('\r') and not has_restart_at_end(line))
}

spec fn begins_as(line: [u8], kind: u8) -> Bool {
  text = line.trim()
  text.size >= 2 and text[0] == kind and text[1] == ','
}

// Adds a line's record to the log, and returns its fault if it's damaged. A damaged line is left
// out, apart from the whole values of a short one if `keep_short` is set.
pub fn add_line(
  edit log: List<Record>,
  chain: Chain,
  line: [u8],
  keep_short: Bool = false,
) -> Fault? {
  // A damaged line's values are kept just when that's asked for, and it's short. Nothing else
  // depends on `keep_short`.
  spec short = if keep_short and read_record(chain, line) fails _ {
    read_short(chain, line)
  } else {
    none
  }

  spec kept = if short is some(part) { [Record.part(part)] } else { List<Record>() }
  claim (result is some(fault) and fault.is_kept) == (short is not none)

  // A whole restart record is never lost, whatever it landed on.
  claim if has_restart_at_end(line) { log == old log + kept + [:restart] }

  // One that landed on a comment is reported too.
  claim if has_restart_at_end(line) and line.trim()[0] == '#' { result is not none }

  // A restart line becomes a restart record, however it's damaged, as long as its R is left. So
  // does a damaged line that's lost the mark of its kind. Any other damaged line adds only what's
  // kept of it. What's kept comes before the restart.
  claim if is_blank_or_comment(line) {
    result is none and log == old log
  } else if line.has('R') {
    log == old log + kept + [:restart]
  } else if result is none {
    read_record(chain, line) returns some(record) and log == old log + [record]
  } else if begins_as(line, 'T') or begins_as(line, 'P') {
    log == old log + kept
  } else {
    log == old log + kept + [:restart]
  }

  // A line is reported just when it can't be read, or is a restart that has swallowed a record.
  claim (result is none)
    == (read_record(chain, line) returns record
      and not (record is some(:restart) and ends_in_another_record(chain, line)))

  found = read_record(chain, line) catch damage {
    salvaged = if keep_short { read_short(chain, line) } else { none }
    if salvaged is some(part) { log.push(:part(part)) }
    if may_hide_restart(line) { log.push(:restart) }
    return Fault { damage, is_kept: salvaged is not none }
  }

  // No time or number has an R in it today. This keeps a restart from depending on that.
  if found is some(record) {
    log.push(if line.has('R') { :restart } else { record })
  }

  has_swallowed = found is some(:restart) and ends_in_another_record(chain, line)
  if has_swallowed { Fault { damage: :run_together } } else { none }
}
