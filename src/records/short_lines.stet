// Keeps what it can of a `T` line that lost its end, for `--keep-short`.
part of records

// The part has the line's time, and starts at the place that its number gives. It stops before that
// place does, and each of its values is in its own field, with a comma after it.
spec fn is_start_of(part: Part, line: [u8], chain: Chain) -> Bool {
  fields = line.parts(',')
  fields.size > 3 + part.values.size
    and fields[0].trim() == "T"
    and time.parse(fields[1].trim()) == part.time
    and parsed_int(fields[2].trim()) is some(number)
    and part.first_sensor == (number - 1) * chain.per_line
    and part.first_sensor + part.values.size < min(number * chain.per_line, chain.sensors)
    and every at, value in part.values { is_value_of(value, fields[3 + at].trim()) }
}

spec fn has_own_end(last_field: [u8]) -> Bool {
  any at in 0..last_field.size {
    last_field[at] == ';' and every before in 0..at { last_field[before] != 'R' }
  }
}

// The line is short, its whole values can be read, and it hasn't lost any while keeping its `;`.
spec fn can_be_kept(line: [u8], chain: Chain) -> Bool {
  fields = line.parts(',')
  whole = fields.size - 4
  if whole < 1 { return false }
  number = parsed_int(fields[2].trim()) else return false
  expected = min(chain.per_line, chain.sensors - (number - 1) * chain.per_line)
  fields[0].trim() == "T"
    and time.parse(fields[1].trim()) is not none
    and number >= 1
    and whole < expected
    and (whole + 1 == expected or not has_own_end(fields[fields.size - 1]))
    and every at in 0..whole {
      fields[3 + at].trim().utf8() is some(text) and is_readable(text)
    }
}

// Returns the whole values of a damaged line, which are those that a comma follows. Returns none
// if the line isn't short, or can't be kept.
fn read_short(chain: Chain, line: [u8]) -> Part? {
  claim (result is not none) == can_be_kept(line, chain)
  claim if result is some(part) {
    is_start_of(part, line, chain) and part.values.size == line.parts(',').size - 4
  }

  fields = line.split(',').list()
  [kind, stamp, digits, _, ..] = fields else return none
  if kind.trim() != "T" { return none }
  head = read_head(chain, stamp.trim(), digits.trim()) catch _ { return none }

  // No comma follows the last field, so it may have been cut.
  last = fields.size - 1
  whole = fields[head_size..last]
  lacking = head.stretch.size() - whole.size
  if whole.is_empty() or lacking < 1 { return none }

  // A line that kept its end lost its values somewhere else, so the rest may be displaced.
  if lacking > 1 and closes_its_line(fields[last]) { return none }

  var values = List<Celsius?>()
  for field in whole {
    value = read_value(try field.trim().utf8()) catch _ { return none }
    values.push(value)
  }

  Part { time: head.time, first_sensor: head.stretch.first, values }
}

// A `;` after an R closes the restart record that landed on the line, and not the line itself.
fn closes_its_line(last_field: [u8]) -> Bool { last_field[..last_field.find_or_end('R')].has(';') }

// A value that was cut off never becomes a reading. Whatever was lost from the end of a line, each
// value that's kept is just what the line had for that sensor when it was sent.
pub proof fn keeps_only_what_was_sent(chain: Chain, arrived: [u8], lost: [u8]) {
  claim if read_short(chain, arrived) is some(part) { is_start_of(part, arrived + lost, chain) }

  whole_fields_stay(arrived, lost)
}

proof fn whole_fields_stay(arrived: [u8], lost: [u8]) {
  spec fields = arrived.parts(',')
  spec sent = (arrived + lost).parts(',')
  claim sent.size >= fields.size and every at in 0..fields.size - 1 { sent[at] == fields[at] }

  if arrived.find_last(',') is some(comma) {
    (whole, rest) = (arrived[..comma], arrived[comma + 1..])
    parts_join(whole, ',', rest)
    parts_join(whole, ',', rest + lost)
  }
}
