// Reads the logger's lines. README.md describes their format.
import time
import ./chain { Celsius, Chain, Stretch }

pub type Degrees = Decimal(6)

// One numbered line of a reading. A value is none where the sensor didn't answer. The values of a
// short line stop early, so it says nothing of the sensors after them.
pub data Part { time: Moment, first_sensor: Size, values: List<Celsius?> }

pub data Fix { time: Moment, latitude: Degrees, longitude: Degrees }

pub type Record = part(Part) | position(Fix) | restart

pub table Damage  | message: Str {
  unknown_kind    | "not a T, P or R record"
  cut_short       | "no ; at the end"
  run_together    | "more than one record on the line"
  hidden_restart  | "a comment that ends in a restart record"
  field_count     | "wrong number of fields"
  bad_time        | "the time isn't like 2026-11-03T06:00:00Z"
  bad_part_number | "the chain has no such part (see --sensors and --per-line)"
  value_count     | "wrong number of temperatures for this part (see --sensors and --per-line)"
  bad_temperature | "a temperature isn't a number with at most 4 decimals"
  bad_position    | "the position isn't a latitude and a longitude with at most 6 decimals"
}

// Why a line is reported, and whether its whole values were kept all the same.
pub data Fault { damage: Damage, is_kept: Bool = false }

// What a `T` line says before its values: when they were read, and which sensors they're for.
data Head { time: Moment, stretch: Stretch }

// The head's fields are the `T`, the time and the part number.
const head_size = 3

fn read_time(field: [u8]) -> Moment { time.parse(field) else fail Damage.bad_time }

fn read_value(field: Str) -> Celsius? {
  if field.is_empty() { return none }
  value = Celsius.read(field) else fail Damage.bad_temperature
  value
}

spec fn is_readable(field: Str) -> Bool { field.is_empty() or Celsius.read(field) is not none }

// An empty field is a sensor that didn't answer, and any other is the number that's written in it.
spec fn is_value_of(value: Celsius?, field: [u8]) -> Bool {
  if field.size == 0 { return value is none }
  value is not none and field.utf8() is some(text) and value == Celsius.read(text)
}

fn read_head(chain: Chain, stamp: [u8], digits: [u8]) -> Head {
  // A line's place on the chain comes from its own number alone.
  claim if succeeds {
    time.parse(stamp) == result.time
      and parsed_int(digits) is some(number)
      and result.stretch.first == (number - 1) * chain.per_line
      and result.stretch.end == min(number * chain.per_line, chain.sensors)
  }

  // A head is refused only if its time is unreadable, or the chain has no such part.
  claim succeeds
    == (time.parse(stamp) is not none
      and parsed_int(digits) is some(number)
      and 0 <= (number - 1) * chain.per_line < chain.sensors)

  part_number = digits.to_int() else fail Damage.bad_part_number
  taken_at = read_time(stamp)
  stretch = chain.stretch_of(part_number) else fail Damage.bad_part_number
  Head { time: taken_at, stretch }
}

// A line with too few or too many values is refused whole, since nothing says which are displaced.
fn read_part(head: Head, fields: [Str]) -> Part {
  // A part fills its head's place exactly.
  claim if succeeds {
    result.first_sensor == head.stretch.first
      and result.first_sensor + result.values.size == head.stretch.end
      and result.values.size == fields.size
  }

  // Each value is the one in its own field.
  claim if succeeds {
    result.time == head.time and every at, field in fields { is_value_of(result.values[at], field) }
  }

  // A part is refused only if it isn't the size of that place, or a field is unreadable.
  claim succeeds
    == (fields.size == head.stretch.end - head.stretch.first
      and every field in fields { is_readable(field) })

  if fields.size != head.stretch.size() { fail Damage.value_count }

  var values = List<Celsius?>()
  for field in fields { values.push(read_value(field)) }
  Part { time: head.time, first_sensor: head.stretch.first, values }
}

fn read_fix(taken_at: Moment, north: Str, east: Str) -> Fix {
  latitude = Degrees.read(north) else fail Damage.bad_position
  longitude = Degrees.read(east) else fail Damage.bad_position
  if not (-90 <= latitude <= 90 and -180 <= longitude <= 180) { fail Damage.bad_position }
  Fix { time: taken_at, latitude, longitude }
}

// A line's fields lie between its commas, and end at its last character.
spec fn fields_of(line: [u8]) -> List<[u8]> {
  text = line.trim().utf8_lossy().bytes
  text[..max(text.size - 1, 0)].parts(',').map(field => field.trim())
}

// The part has the line's time, the place that its number gives, and each field's value in turn.
spec fn is_part_of(part: Part, fields: [[u8]], chain: Chain) -> Bool {
  fields.size == 3 + part.values.size
    and fields[0] == "T"
    and time.parse(fields[1]) == part.time
    and parsed_int(fields[2]) is some(number)
    and part.first_sensor == (number - 1) * chain.per_line
    and part.first_sensor + part.values.size == min(number * chain.per_line, chain.sensors)
    and every at, value in part.values { is_value_of(value, fields[3 + at]) }
}

// Returns none for a blank line or a comment.
fn read_record(chain: Chain, raw_line: [u8]) -> Record? {
  claim if succeeds and result is some(:part(part)) {
    raw_line.trim().utf8_lossy().ends_with(";") and is_part_of(part, fields_of(raw_line), chain)
  }

  trimmed = raw_line.trim()

  // If a log's lines end in a bare CR, they all arrive as one, which may begin like a comment.
  if trimmed.starts_with("#") and trimmed.has('\r') { fail Damage.run_together }
  if trimmed.starts_with("#") and ends_in_restart(trimmed) { fail Damage.hidden_restart }
  if trimmed.is_empty() or trimmed.starts_with("#") { return none }

  line = trimmed.utf8_lossy()

  // Without the mark at the end, a line that was cut inside its last number would look whole.
  body = line.strip_suffix(";") else fail Damage.cut_short
  if body.has(';') { fail Damage.run_together }
  fields = body.split(',').map(field => field.trim())
  match fields {
    ["T", stamp, digits, ..] =>
      :part(read_part(read_head(chain, stamp, digits), fields[head_size..]))
    ["P", stamp, north, east] => :position(read_fix(read_time(stamp), north, east))
    // The clock may be unset after a restart, so the rest of this record isn't read.
    ["R", ..] => :restart
    ["T" | "P", ..] => fail Damage.field_count
    else => fail Damage.unknown_kind
  }
}

// The part has the line's time, and starts at the place that its number gives. It stops before that
// place does, and each of its values is in its own field, with a comma after it.
spec fn is_start_of(part: Part, line: [u8], chain: Chain) -> Bool {
  fields = line.parts(',')
  fields.size > 3 + part.values.size
    and fields[0].trim() == "T"
    and time.parse(fields[1].trim()) == part.time
    and parsed_int(fields[2].trim()) is some(number)
    and part.first_sensor == (number - 1) * chain.per_line
    and part.first_sensor + part.values.size < min(number * chain.per_line, chain.sensors)
    and every at, value in part.values { is_value_of(value, fields[3 + at].trim()) }
}

spec fn has_own_end(last_field: [u8]) -> Bool {
  any at in 0..last_field.size {
    last_field[at] == ';' and every before in 0..at { last_field[before] != 'R' }
  }
}

// The line is short, its whole values can be read, and it hasn't lost any while keeping its `;`.
spec fn can_be_kept(line: [u8], chain: Chain) -> Bool {
  fields = line.parts(',')
  whole = fields.size - 4
  if whole < 1 { return false }
  number = parsed_int(fields[2].trim()) else return false
  expected = min(chain.per_line, chain.sensors - (number - 1) * chain.per_line)
  fields[0].trim() == "T"
    and time.parse(fields[1].trim()) is not none
    and number >= 1
    and whole < expected
    and (whole + 1 == expected or not has_own_end(fields[fields.size - 1]))
    and every at in 0..whole {
      fields[3 + at].trim().utf8() is some(text) and is_readable(text)
    }
}

// Returns the whole values of a damaged line, which are those that a comma follows. Returns none
// if the line isn't short, or can't be kept.
fn read_short(chain: Chain, line: [u8]) -> Part? {
  claim (result is not none) == can_be_kept(line, chain)
  claim if result is some(part) {
    is_start_of(part, line, chain) and part.values.size == line.parts(',').size - 4
  }

  fields = line.split(',').list()
  [kind, stamp, digits, _, ..] = fields else return none
  if kind.trim() != "T" { return none }
  head = read_head(chain, stamp.trim(), digits.trim()) catch _ { return none }

  // No comma follows the last field, so it may have been cut.
  last = fields.size - 1
  whole = fields[head_size..last]
  lacking = head.stretch.size() - whole.size
  if whole.is_empty() or lacking < 1 { return none }

  // A line that kept its end lost its values somewhere else, so the rest may be displaced.
  if lacking > 1 and closes_its_line(fields[last]) { return none }

  var values = List<Celsius?>()
  for field in whole {
    value = read_value(try field.trim().utf8()) catch _ { return none }
    values.push(value)
  }

  Part { time: head.time, first_sensor: head.stretch.first, values }
}

// A `;` after an R closes the restart record that landed on the line, and not the line itself.
fn closes_its_line(last_field: [u8]) -> Bool { last_field[..last_field.find_or_end('R')].has(';') }

// A value that was cut off never becomes a reading. Whatever was lost from the end of a line, each
// value that's kept is just what the line had for that sensor when it was sent.
pub proof fn keeps_only_what_was_sent(chain: Chain, arrived: [u8], lost: [u8]) {
  claim if read_short(chain, arrived) is some(part) { is_start_of(part, arrived + lost, chain) }

  whole_fields_stay(arrived, lost)
}

proof fn whole_fields_stay(arrived: [u8], lost: [u8]) {
  spec fields = arrived.parts(',')
  spec sent = (arrived + lost).parts(',')
  claim sent.size >= fields.size and every at in 0..fields.size - 1 { sent[at] == fields[at] }

  if arrived.find_last(',') is some(comma) {
    (whole, rest) = (arrived[..comma], arrived[comma + 1..])
    parts_join(whole, ',', rest)
    parts_join(whole, ',', rest + lost)
  }
}

// The power can fail in the middle of a comment too, and the restart record then lands on its end.
fn ends_in_restart(comment: [u8]) -> Bool {
  comment.ends_with("R;") or (comment.contains("R,") and comment.ends_with(";"))
}

// Says whether a damaged line has to be taken for a restart. When the power fails in the middle of
// a line, the restart record lands on the end of it, and no other record has an R in it.
fn may_hide_restart(damaged_line: [u8]) -> Bool {
  line = damaged_line.trim()
  line.has('R') or not (line.starts_with("T,") or line.starts_with("P,"))
}

// A restart may have any fields, so a record that runs on from one that was cut short looks like
// more of them.
fn ends_in_another_record(chain: Chain, line: [u8]) -> Bool {
  for at in 1..line.size {
    if not (line[at..].starts_with("T,") or line[at..].starts_with("P,")) { continue }
    tail = read_record(chain, line[at..]) catch _ { none }
    if tail is not none { return true }
  }

  false
}

spec fn is_blank_or_comment(line: [u8]) -> Bool {
  text = line.trim()
  text.size == 0 or (text[0] == '#' and not text.has('\r') and not has_restart_at_end(line))
}

spec fn begins_as(line: [u8], kind: u8) -> Bool {
  text = line.trim()
  text.size >= 2 and text[0] == kind and text[1] == ','
}

// The line ends in `R;`, or has `R,` in it and ends in `;`.
spec fn has_restart_at_end(line: [u8]) -> Bool {
  text = line.trim()
  last = text.size - 1
  last >= 1
    and text[last] == ';'
    and (text[last - 1] == 'R' or any at in 0..last { text[at] == 'R' and text[at + 1] == ',' })
}

// Adds a line's record to the log, and returns its fault if it's damaged. A damaged line is left
// out, apart from the whole values of a short one if `keep_short` is set.
pub fn add_line(
  edit log: List<Record>,
  chain: Chain,
  line: [u8],
  keep_short: Bool = false,
) -> Fault? {
  // A damaged line's values are kept just when that's asked for, and it's short. Nothing else
  // depends on `keep_short`.
  spec short = if keep_short and read_record(chain, line) fails _ {
    read_short(chain, line)
  } else {
    none
  }

  spec kept = if short is some(part) { [Record.part(part)] } else { List<Record>() }
  claim (result is some(fault) and fault.is_kept) == (short is not none)

  // A whole restart record is never lost, whatever it landed on.
  claim if has_restart_at_end(line) { log == old log + kept + [:restart] }

  // One that landed on a comment is reported too.
  claim if has_restart_at_end(line) and line.trim()[0] == '#' { result is not none }

  // A restart line becomes a restart record, however it's damaged, as long as its R is left. So
  // does a damaged line that's lost the mark of its kind. Any other damaged line adds only what's
  // kept of it. What's kept comes before the restart.
  claim if is_blank_or_comment(line) {
    result is none and log == old log
  } else if line.has('R') {
    log == old log + kept + [:restart]
  } else if result is none {
    read_record(chain, line) returns some(record) and log == old log + [record]
  } else if begins_as(line, 'T') or begins_as(line, 'P') {
    log == old log + kept
  } else {
    log == old log + kept + [:restart]
  }

  // A line is reported just when it can't be read, or is a restart that has swallowed a record.
  claim (result is none)
    == (read_record(chain, line) returns record
      and not (record is some(:restart) and ends_in_another_record(chain, line)))

  found = read_record(chain, line) catch damage {
    salvaged = if keep_short { read_short(chain, line) } else { none }
    if salvaged is some(part) { log.push(:part(part)) }
    if may_hide_restart(line) { log.push(:restart) }
    return Fault { damage, is_kept: salvaged is not none }
  }

  // No time or number has an R in it today. This keeps a restart from depending on that.
  if found is some(record) {
    log.push(if line.has('R') { :restart } else { record })
  }

  has_swallowed = found is some(:restart) and ends_in_another_record(chain, line)
  if has_swallowed { Fault { damage: :run_together } } else { none }
}
