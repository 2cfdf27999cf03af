const pair = Chain { sensors: 2, per_line: 1, spacing: 0.1 }

fn hour(number: Int) -> Moment { Moment.epoch() + 1h * number }

fn reading_at(at_hour: Int, upper: chain.Celsius) -> List<Record> {
  [
    :part(records.Part { time: hour(at_hour), first_sensor: 0, values: [upper] }),
    :part(records.Part { time: hour(at_hour), first_sensor: 1, values: [-2.0] }),
  ]
}

fn fix_at(at_hour: Int) -> List<Record> {
  [:position(Fix { time: hour(at_hour), latitude: 85, longitude: 0 })]
}

fn rows_with(mark: Mark, log: [Record]) -> List<Bool> {
  survey(log, pair, 6).map(row => row.marks.any(each => each == mark))
}

test "a profile gets the nearer in time of the fixes before and after it" {
  log = reading_at(0, -5) + fix_at(1) + reading_at(2, -6) + reading_at(6, -7) + fix_at(7)
  expect survey(log, pair, 6).map(row => row.fix?.time) == [hour(1), hour(1), hour(7)]
}

test "a position that's missing, or more than a day off, is marked" {
  expect rows_with(:no_position, reading_at(0, -5)) == [true]
  expect rows_with(:old_position, fix_at(0) + reading_at(24, -5) + reading_at(25, -6))
    == [false, true]
}

test "a restart, a clock that went back and a repeated profile are marked" {
  log = reading_at(5, -5) + [:restart] + reading_at(0, -6) + reading_at(1, -6)
  expect rows_with(:restart, log) == [false, true, false]
  expect rows_with(:clock, log) == [false, true, false]
  expect rows_with(:unchanged, log) == [false, false, true]
}

test "missing and failed sensors are marked" {
  log = reading_at(0, -5)[..1] + reading_at(1, 85)
  expect rows_with(:incomplete, log) == [true, false]
  expect rows_with(:bad_sensors, log) == [false, true]
}

// Air, snow and ice at 0.1 m spacing, with the sea from the sensor `bottom` on.
fn winter_at(at_hour: Int, bottom: Int, surface: Int = 3, top: Int = 6) -> Record {
  values = List<chain.Celsius?>.filled_by(30, sensor => {
    chain.Celsius.units(
      -18_000
        - 10_000 * (bottom - sensor).clamp(0, bottom - top)
        - 70_000 * (top - sensor).clamp(0, top - surface)
    )
  })

  :part(records.Part { time: hour(at_hour), first_sensor: 0, values })
}

test "a bottom that jumps is marked, and is still reported" {
  log = [winter_at(0, 20), winter_at(6, 20), winter_at(12, 14), winter_at(18, 20)]
  rows = survey(log, Chain { sensors: 30, per_line: 30, spacing: 0.1 }, 6)
  expect rows.map(row => row.boundaries.ice()) == [1.4, 1.4, 0.8, 1.4]
  expect rows.map(row => row.marks.any(mark => mark == :ice_bottom_jump))
    == [false, false, true, false]
}

test "a jump is marked for the boundary that jumped, and no other" {
  (stray, mark) = each(
    (winter_at(12, 20, surface: 2), Mark.surface_jump),
    (winter_at(12, 20, top: 7), Mark.ice_top_jump),
  )
  log = [winter_at(0, 20), winter_at(6, 20), stray, winter_at(18, 20)]
  rows = survey(log, Chain { sensors: 30, per_line: 30, spacing: 0.1 }, 6)
  expect rows[2].marks == [:no_position, mark]
}

test "an unknown thickness is put down to uniform temperatures if they span less than 4 °C" {
  log = reading_at(0, -5.99) + reading_at(1, -6)
  expect rows_with(:uniform, log) == [true, false]
  expect rows_with(:unclear, log) == [false, true]
}

test "a chain that has frozen is still marked after a lost line" {
  log = reading_at(0, -5) + reading_at(1, -5)[..1] + reading_at(2, -5)
  expect rows_with(:unchanged, log) == [false, true, true]
}

type Sensor = Int where 0 <= it < 30

// In each hour the whole chain cools, or else it stands still and one sensor may have a mishap.
type Hour = cooled | still | lost(Sensor) | out_of_range(Sensor) | spike(Sensor)
type Hours = List<Hour> where it.size <= 5

test "whatever is lost or rejected, a row is unchanged just when the chain stood still" (
  hours: Hours,
) {
  var log: List<Record> = [winter_at(0, 20)], chill: Celsius = 0
  for index, event in hours {
    if event is :cooled { chill += 0.0625 }
    :part(part) = winter_at(index + 1, 20) else panic("it's a part")
    var values = part.values.map(value => value.map(real => real - chill))
    match event {
      :cooled | :still => {}
      :lost(sensor) => values[sensor] = none
      :out_of_range(sensor) => values[sensor] = 85
      :spike(sensor) => values[sensor] = 20
    }

    log.push(:part(records.Part { ..part, values }))
  }

  rows = survey(log, Chain { sensors: 30, per_line: 30, spacing: 0.1 }, 6)
  expect rows[1..].map(row => row.marks.has(:unchanged)) == hours.map(event => event is not :cooled)
}

const thirty = Chain { sensors: 30, per_line: 30, spacing: 0.1 }

// The profiles are an hour apart, and each has its surface and its top at these sensors.
fn marks_under(sheet: [(Int, Meters)], layers: [(Int, Int)]) -> List<List<Mark>> {
  var log = fix_at(0)
  for index, (surface, top) in layers { log.push(winter_at(index, 20, surface, top)) }
  rows = survey(log, thirty, 99, Map.of_pairs(sheet))
  rows.map(row => row.marks.filter(mark => mark != :unchanged))
}

test "a given top never jumps, however many tops disagree with it" {
  marks = marks_under([(5, 0.9)], List.filled(5, (3, 6)))
  expect marks == [[], [], [], [], [:given_top, :top_differs]]
}

test "neither a given top nor the top that it replaced can outvote another" {
  marks = marks_under([(2, 0.9)], [(3, 6), (3, 7), (3, 7), (3, 7)])
  expect marks[0].is_empty() and marks[1..].all(each => each == [:given_top, :top_differs])
}

test "a top that agrees with the given one still has its say, and can still jump" {
  layers = [(3, 6), (3, 7), (3, 7), (3, 7)]
  expect marks_under([(each(1, 2), 0.65)], layers) == [[:ice_top_jump], [], [], []]
}

test "a surface or a bottom that a given top emptied has no say" {
  log = fix_at(0)
    + [winter_at(0, 24, surface: 2), winter_at(1, 20), winter_at(2, 20), winter_at(3, 20)]
  expect survey(log, thirty, 6)[0].marks == [:surface_jump, :ice_bottom_jump]
  expect survey(log, thirty, 6, Map.of_pairs([(2, 0.1)]))[0].marks == [:ice_bottom_jump]
  expect survey(log, thirty, 6, Map.of_pairs([(2, 2.0)]))[0].marks == [:surface_jump]
}

test "a given top right at the surface makes bare ice, if the bottom is known" {
  expect marks_under([(1, 0.3)], [(3, 6)]) == [[:bare_ice, :given_top, :top_differs]]
}
