fn hour(number: Int) -> Moment { Moment.epoch() + 1h * number }

// A line of a chain of six sensors, two to a line.
fn line(at_hour: Int, number: Int, upper: Celsius, lower: Celsius) -> Record {
  :part(Part { time: hour(at_hour), first_sensor: (number - 1) * 2, values: [upper, lower] })
}

// Shows each profile as its temperatures, with _ for those that are missing.
fn shown(log: [Record]) -> List<Text> {
  assemble(log, 6).map(profile => {
    profile.temperatures.map(value => value.map(t => "{t.to_int(:down)}") else "_").join(" ")
  })
}

test "a missing line leaves a hole, and moves nothing" {
  expect shown([line(0, 1, 1, 2), line(0, 3, 5, 6)]) == ["1 2 _ _ 5 6"]
  expect shown([line(0, 2, 3, 4), line(0, 3, 5, 6)]) == ["_ _ 3 4 5 6"]
}

test "parts from either side of a restart aren't joined, even with the same time" {
  expect shown([line(0, 1, 1, 2), :restart, line(0, 2, 3, 4)]) == ["1 2 _ _ _ _", "_ _ 3 4 _ _"]
}

test "the start of one reading isn't joined to the end of the next" {
  expect shown([line(0, 1, 1, 2), line(6, 2, 3, 4)]) == ["1 2 _ _ _ _", "_ _ 3 4 _ _"]
}

test "parts may be repeated, out of order, or have a position between them" {
  fix = Record.position(records.Fix { time: hour(0), latitude: 85, longitude: 0 })
  expect shown([line(0, 3, 5, 6), fix, line(0, 1, 1, 2), line(0, 3, 5, 6), line(0, 2, 3, 4)])
    == ["1 2 3 4 5 6"]
}

test "a part that contradicts the profile starts a new one" {
  expect shown([line(0, 1, 1, 2), line(0, 1, 1, 9), line(0, 2, 3, 4)])
    == ["1 2 _ _ _ _", "1 9 3 4 _ _"]
}

test "a log without parts has no profiles" {
  expect shown([]).is_empty() and shown([:restart]).is_empty()
}

type PartNumber = Int where 1 <= it <= 3

// What the logger did for one reading: the lines that arrived, and whether it then restarted.
data Reading { arrived: List<PartNumber>, then_restarts: Bool }

test "whichever lines arrive, each reading gives one profile of just those" (
  readings: List<Reading>,
) {
  var log = List<Record>(), expected = List<Text>(), clock = 0
  for index, reading in readings {
    for number in reading.arrived {
      log.push(line(clock, number, Celsius.units(index * 10_000), Celsius.units(number * 10_000)))
    }

    if not reading.arrived.is_empty() {
      expected.push(
        [1, 2, 3]
          .map(number => {
            if reading.arrived.any(n => n == number) { "{index} {number}" } else { "_ _" }
          })
          .join(" ")
      )
    }

    clock += 1
    if reading.then_restarts {
      log.push(:restart)
      clock = 0
    }
  }

  expect shown(log) == expected
}
