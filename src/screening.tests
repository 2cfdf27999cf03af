// Twenty sensors: air down to 3, snow down to 5, ice down to 13, and then the sea.
const twenty = Chain { sensors: 20, per_line: 20, spacing: 0.1 }

fn true_temperature(day: Int, sensor: Int) -> Celsius {
  air: Celsius = Celsius.units(-200_000 - day * 10_000)
  ice_top = air.div(2, :down)
  if sensor <= 3 { return air }
  if sensor <= 5 { return air + (ice_top - air).div(2, :down) * (sensor - 3) }
  if sensor < 13 {
    return ice_top + (-1.8 - ice_top).div(8, :down) * (sensor - 5)
  }

  -1.8
}

// Screens ten days of cooling, with `fault` deciding what each sensor reports.
fn screened(fault: fn(Int, Int, Celsius) -> Celsius?) -> List<List<Reading>> {
  profiles = List.filled_by(10, day => Profile {
    time: Moment.epoch() + 24h * day,
    first_record: day,
    end_record: day + 1,
    temperatures: List.filled_by(20, sensor => fault(day, sensor, true_temperature(day, sensor))),
  })

  screen(profiles, twenty, 6)
}

fn with_status(row: [Reading], status: Str) -> List<Int> {
  List.filled_by(row.size, sensor => Int(sensor)).filter(sensor => row[sensor].status() == status)
}

test "sensors that the sea holds still aren't stuck" {
  expect screened((_, _, real) => real).all(row => row.all(reading => reading is :good(_)))
}

test "a sensor in the air, snow or ice is marked from the day that it stuck" {
  failed = each(0..13)
  history = screened((day, sensor, real) => {
    if sensor == failed and day >= 3 { true_temperature(3, sensor) } else { real }
  })

  for day, row in history {
    expect with_status(row, "stuck") == if day >= 3 { [failed] } else { [] }
    expect with_status(row, "spike").is_empty()
  }
}

test "a block that sticks at a wrong value is found, wherever it is" {
  first = each(0, 6, 17)
  wrong: Celsius = each(0.0, -45.0, 12.5)
  history = screened((_, sensor, real) => if first <= sensor < first + 3 { wrong } else { real })
  expect history.all(row => with_status(row, "stuck") == [first, first + 1, first + 2])
}

test "a sensor that still reads seawater after it's frozen in is stuck" {
  history = screened((_, sensor, real) => if sensor == 9 { -1.8 } else { real })
  expect history.all(row => with_status(row, "stuck") == [9])
}

test "missing lines don't hide a stuck sensor" {
  history = screened((day, sensor, real) => {
    if day % 4 == 2 { none } else if sensor == 8 { -9.0 } else { real }
  })

  for day, row in history {
    expect with_status(row, "stuck") == if day % 4 == 2 { [] } else { [8] }
  }
}

test "five repeats aren't enough, and a sensor that recovers is trusted again" {
  days = each(5, 6)
  history = screened((day, sensor, real) => if sensor == 1 and day < days { -20.0 } else { real })
  for day, row in history {
    expect with_status(row, "stuck") == if days == 6 and day < 6 { [1] } else { [] }
  }
}

test "the top of steady ice isn't stuck because the snow on it moved" {
  history = screened((day, sensor, _) => {
    if sensor == 5 { return true_temperature(0, 5) }
    true_temperature(0, sensor) - Celsius.units(if sensor < 5 { day * 1000 } else { day % 2 * 625 })
  })

  expect history.all(row => with_status(row, "stuck").is_empty())
}

test "an erratic sensor in the sea doesn't condemn the steady ones" {
  erratic = each(15..20)
  history = screened((day, sensor, real) => {
    if sensor == erratic { Celsius.units(-50_000 - day * 7000) } else { real }
  })

  expect history.all(row => with_status(row, "stuck").is_empty())
  expect history.all(row => with_status(row, "spike") == [erratic])
}

test "screening changes no value" (values: [[Celsius?; 20]; 10]) {
  for day, row in screened((day, sensor, _) => values[day][sensor]) {
    for sensor, reading in row { expect reading.value() == values[day][sensor] }
  }
}

// Screens six profiles of a short chain, and returns the first.
fn first_of_six(values_on: fn(Int) -> List<Celsius>) -> List<Reading> {
  profiles = List.filled_by(6, day => Profile {
    time: Moment.epoch() + 24h * day,
    first_record: day,
    end_record: day + 1,
    temperatures: values_on(day).map(value => some(value)),
  })

  sensors = profiles[0].temperatures.size
  screen(profiles, Chain { sensors, per_line: sensors, spacing: 0.1 }, 6)[0]
}

// A sensor holds its value on a slope, while those above and below it swing by the given amounts.
fn is_stuck_between(held: Celsius, step: Celsius, above: Celsius, below: Celsius) -> Bool {
  row = first_of_six(day => [
    held - step + above * (day % 2),
    held,
    held + step + below * (day % 2),
  ])
  row[1] is :stuck(_)
}

test is_stuck_between {
  // Either neighbor has to move by 0.5 °C.
  -15, 5, 0, 0.5     => true
  -15, 5, 0.5, 0.25  => true
  -15, 5, 0.49, 0.49 => false
  // Over steady ice, the one above has to move by 2 °C.
  -15, 5, 2, 0.24    => true
  -15, 5, 1.99, 0.24 => false
  // From -2.5 to 0.5 °C the one above doesn't count, and the one below has to be 1 °C colder.
  -2.51, -5, 3, 0    => true
  -2.5, -5, 3, 0     => false
  0.5, -5, 3, 0      => false
  0.51, -5, 3, 0     => true
  0, -1, 0, 0.5      => true
  0, -0.99, 0, 0.5   => false
}

test "a sensor in the sea is stuck if it's mostly 1 °C from three that read seawater above it" {
  expect first_of_six(_ => [-2.8, -2.8, -1.8, -1.8, -1.8, -0.8])[5] is :stuck(_)
  expect first_of_six(_ => [-2.8, -2.8, -1.8, -1.8, -1.8, -0.81])[5] is not :stuck(_)
  expect first_of_six(_ => [-2.8, -2.8, -2.6, -1.8, -1.8, -0.8])[5] is not :stuck(_)

  // Unless something above them is 1 °C different, they could be in the air.
  expect first_of_six(_ => [-2.79, -2.79, -1.8, -1.8, -1.8, -0.8])[5] is not :stuck(_)

  days = each(3, 4)
  row = first_of_six(day => [-2.8, -2.8, -1.8, -1.8, if day < days { -1.8 } else { -1.7 }, -0.8])
  expect (row[5] is :stuck(_)) == (days == 4)
}

test "whatever a block sticks at, the other sensors are judged as if it were missing" {
  first = each(0..18)
  wrong: Celsius = each(0.0, -45.0, 12.5, 85.0)
  failed = screened((_, sensor, real) => if first <= sensor < first + 3 { wrong } else { real })
  absent = screened((_, sensor, real) => if first <= sensor < first + 3 { none } else { real })

  // At 0 °C from the start it could be meltwater, unless good ice changes beneath it or seawater
  // lies above it. The last sensor in the ice is no witness, since the block makes it look like a
  // spike.
  if wrong == 0 and 9 <= first < 16 {
    expect failed.all(row => with_status(row, "stuck").is_empty())
    expect failed.all(row => with_status(row, "spike") == if first == 9 { [12] } else { [] })
    return
  }

  for day, row in failed {
    expect row.map(reading => reading.if_good()) == absent[day].map(reading => reading.if_good())
  }
}

test "sensors that fail in the sea don't condemn the steady ones above them" {
  history = screened((day, sensor, real) => if sensor >= 17 and day >= 3 { -45.0 } else { real })
  for day, row in history {
    expect with_status(row, "stuck") == if day >= 3 { [17, 18, 19] } else { [] }
  }
}

// A block reads `wrong` from the day `failure` until `recovery`, in weather that's calm or cooling.
fn expect_no_other_stuck(wrong: Celsius, failure: Int, recovery: Int) {
  first = each(0..18)
  is_calm = each(false, true)
  history = screened((day, sensor, real) => {
    if first <= sensor < first + 3 and failure <= day < recovery { return wrong }
    if is_calm { true_temperature(0, sensor) } else { real }
  })

  for day, row in history {
    expect with_status(row, "stuck")
      .all(sensor => first <= sensor < first + 3 and failure <= day < recovery)
  }
}

test "whenever a block fails or recovers, no healthy sensor is called stuck" {
  (failure, recovery) = each((3, 10), (0, 7), (2, 8))
  expect_no_other_stuck(each(0.0, -45.0, 12.5), failure, recovery)
}

test "nor when it's far off for too few profiles to be called stuck itself" {
  (failure, recovery) = each((5, 6), (0, 1), (9, 10), (2, 7))
  expect_no_other_stuck(each(-45.0, 12.5), failure, recovery)
}

test "ice that doesn't move at all isn't stuck because the snow on it moved" {
  history = screened((day, sensor, _) => {
    true_temperature(0, sensor) - Celsius.units(if sensor < 5 { day * 1000 } else { 0 })
  })

  expect with_status(history[0], "stuck").is_empty()
}

// The air and the snow swing by less than 2 °C, and any few sensors beneath them flicker by 1/16
// °C.
type Swing = Celsius where 0 <= it < 2
type Flickering = List<u8> where it.size <= 3

test "no sensor in steady ice is stuck, whichever of them flicker" (
  swing: Swing,
  flickering: Flickering,
) {
  history = screened((day, sensor, _) => {
    flicker: Celsius = if flickering.any(pick => 6 + Int(pick) % 14 == sensor) { 0.0625 } else { 0 }
    true_temperature(0, sensor) + (if sensor < 5 { Celsius(swing) } else { flicker }) * (day % 2)
  })

  expect history.all(row => with_status(row, "stuck").is_empty())
}

// Sparing every steady sensor would pass that test.
test "a block at the bottom of the ice that's stuck at a wrong value is still found" {
  first = each(10..13)
  wrong: Celsius = each(-45.0, -12.0, 12.5)
  history = screened((_, sensor, real) => if first <= sensor < first + 3 { wrong } else { real })
  expect history.all(row => with_status(row, "stuck") == [first, first + 1, first + 2])
}

test "wet snow isn't stuck because the air above it is as warm as the sea" {
  row = first_of_six(_ => [-1.8, -1.8, -1.8, 0, 0, -0.3, -0.6, -0.9, -1.2, -1.5, -1.8, -1.8])
  expect with_status(row, "stuck").is_empty()
}

test "whatever the air reads, no sensor is stuck on a chain where nothing moves" {
  air = Celsius.units(2500 * each(-16..=4))
  scatter: Celsius = each(0.0, 0.2)
  ice_top: Celsius = each(0.0, -0.5, -4.0, -8.0)
  ice = List<Celsius>.filled_by(12, at => ice_top + ((-1.8 - ice_top) * at).div(12, :down))
  row = first_of_six(_ => [air + scatter, air - scatter, air, air, air] + ice + [-1.8, -1.8, -1.8])
  expect with_status(row, "stuck").is_empty()
}

// The sea's sensors flicker by 1/16 °C, and three from `first` on are stuck at `wrong`.
fn block_in_the_sea(first: Int, wrong: Celsius) -> List<List<Reading>> {
  screened((day, sensor, real) => {
    if first <= sensor < first + 3 { return wrong }
    real + Celsius.units(if sensor >= 13 { day % 2 * 625 } else { 0 })
  })
}

test "a block that's stuck at -45 °C just under the ice is found" {
  expect with_status(block_in_the_sea(15, -45)[0], "stuck") == [15, 16, 17]
}

test "a block that's far from the sea's temperature is found at any depth in it" {
  first = each(13..18)
  history = block_in_the_sea(first, each(-80.0, -45.0, -7.0, 3.5, 12.5, 60.0))
  expect history.all(row => with_status(row, "stuck") == [first, first + 1, first + 2])
}

test "steady ice isn't stuck because the snow on it reads like seawater" {
  air: Celsius = each(-8.0, -3.0, 0.0)
  ice_top: Celsius = each(0.0, -3.0, -6.5)
  ice = List<Celsius>.filled_by(12, at => ice_top + ((-1.8 - ice_top) * at).div(12, :down))
  row = first_of_six(_ => [air, air, air, -1.8, -1.8] + ice + [-1.8, -1.8, -1.8])
  expect with_status(row, "stuck").is_empty()
}

test "fewer sensors of seawater, under colder ones, are enough for a step of 5 °C" {
  expect first_of_six(_ => [-2.8, -2.8, -2.8, -1.8, -1.8, -6.8])[5] is :stuck(_)
  expect first_of_six(_ => [-2.8, -2.8, -2.8, -1.8, -1.8, -6.79])[5] is not :stuck(_)
  expect first_of_six(_ => [0, 0, 0, -1.8, -1.8, -6.8])[5] is not :stuck(_)
}

test "three sensors that are wrong just once don't condemn the sea above them" {
  history = screened((day, sensor, real) => if sensor >= 17 and day == 5 { -45.0 } else { real })
  expect history.all(row => with_status(row, "stuck").is_empty())
}

test "any block that fails to about 0 °C in winter is stuck from that day, and costs no other" {
  first = each(2..20)
  end = first + each(1, 3, 20)
  failure = each(1, 4)
  wrong: Celsius = each(-0.8, 0.0, 0.5)
  failed = screened((day, sensor, real) => {
    if first <= sensor < end and day >= failure { wrong } else { real }
  })

  absent = screened((day, sensor, real) => {
    if first <= sensor < end and day >= failure { none } else { real }
  })

  for day, row in absent {
    expect with_status(row, "stuck").is_empty()
    expect failed[day]
      == row.map(reading => if reading is :missing { :stuck(wrong) } else { reading })
  }
}

// The last three sensors read `before` until `failure`, and then `held`. The air stands at `air`,
// and the ice runs evenly from there to the sea.
fn is_stuck_after(air: Celsius, before: Celsius, held: Celsius, failure: Int) -> Bool {
  history = screened((day, sensor, _) => {
    if sensor >= 17 {
      return if day < failure { before } else { held }
    }

    air + ((-1.8 - air) * max(sensor - 3, 0)).div(14, :down)
  })

  history[9][18] is :stuck(_)
}

test is_stuck_after {
  // Something above has to read -12 °C.
  -12, -1.8, 0, 4     => true
  -11.99, -1.8, 0, 4  => false
  // The value has to be 1 °C warmer than the last good one.
  -20, -1.8, -0.8, 4  => true
  -20, -1.8, -0.81, 4 => false
  // It has to be warmer than the sea can be, and no warmer than meltwater.
  -20, -2.1, -0.99, 4 => true
  -20, -2.1, -1, 4    => false
  -20, -1.8, 0.5, 4   => true
  -20, -1.8, 0.51, 4  => false
  // It has to be held six times, and not from the start of the log.
  -20, -1.8, 0, 5     => false
  -20, -1.8, 0, 0     => false
}

test "only a good sensor above, on the day that the value came, shows that it was too cold to melt" {
  cold = each("good", "the next day", "a spike", "stuck", "out of range", "beneath")
  history = screened((day, sensor, _) => {
    match cold {
      "good" if sensor < 3 and day == 3 => -13.0
      "the next day" if sensor < 3 and day == 4 => -13.0
      "a spike" if sensor == 2 and day == 3 => -13.0
      "stuck" if sensor < 3 => -45.0
      "out of range" if sensor < 3 and day == 3 => -99.0
      "beneath" if sensor >= 17 and day == 3 => -13.0
      _ if sensor < 6 => Celsius.units(-40_000 - day * 1000)
      _ if sensor < 10 and day >= 3 => 0.0
      else => -2.0
    }
  })

  expect history[9][6..10].all(reading => (reading is :stuck(_)) == (cold == "good"))
}

// What a sensor in the lower chain does for a few days, and then until the end of the log.
data Decline { from_day: Day, days: Day, meanwhile: Report, at_last: Report }

type Day = Int where 0 <= it <= 3

table Report   | value: Celsius? {
  silent       | none
  error_code   | 85.0
  far_too_cold | -45.0
  seawater     | -1.8
  slush        | -0.5
  zero         | 0.0
  nearly_zero  | 0.0625
}

// This goes by the statuses that are printed, and so knows nothing of the order of the work.
test "whatever else befalls the chain, no jump to 0 °C in the cold is left unmarked" (
  declines: [Decline; 5],
) {
  history = screened((day, sensor, real) => {
    decline = declines.get(sensor / 2 - 5) else return real
    if day < decline.from_day { return real }
    if day < decline.from_day + decline.days {
      decline.meanwhile.value
    } else {
      decline.at_last.value
    }
  })

  for sensor in 0..20 {
    for start in 0..10 {
      (:good(held) | :spike(held)) = history[start][sensor] else continue
      since = history[start..].filter_map(row => row[sensor].value()).filter(value => value != 85)
      before = history[..start].filter_map(row => row[sensor].if_good()).last() else continue
      expect not (-1 < held <= 0.5
        and since.size >= 6
        and since[..6].all(value => value == held)
        and before + 1 <= held
        and history[start][..sensor].any(above => above is :good(air) and air <= -12))
    }
  }
}

test "a spike that's hidden by a failed block isn't its sensor's last good reading" {
  history = screened((day, sensor, real) => {
    if (sensor > 9 and day >= 1) or (sensor == 9 and day >= 4) { return 0.0 }
    if sensor == 9 and day == 3 { -0.3 } else { real }
  })

  expect history[2..5].map(row => row[9].status()) == ["good", "spike", "stuck"]
}

test "a sea that warms past -1 °C by steps of less than 1 °C isn't stuck" {
  steps: List<Celsius> = [-1.8, -0.9, 0.0]
  last = each(1, 2)
  history = screened((day, sensor, real) => if sensor >= 13 { steps[min(day, last)] } else { real })
  expect history.all(row => with_status(row, "stuck").is_empty())
}

// The last day on which a sensor's value changes, or on which it answers at all.
data Ending { day: Day, falls_silent: Bool }

// Until the fourth day, everything above the sea drifts by 1/16 °C a day. Then it cools by 3 °C.
fn drifting_then_cooling(day: Int, sensor: Int) -> Celsius {
  chill = Celsius.units(625 * min(day, 3) + 5000 * max(day - 3, 0))
  true_temperature(0, sensor) - if sensor < 13 { chill } else { 0 }
}

test "in whatever order a block's sensors stop, each is stuck from its first repeated value" (
  endings: [Ending; 13],
) {
  // The block is the lower chain, the upper chain or the middle.
  for (first, end) in [(3, 13), (6, 13), (10, 13), (0, 4), (0, 10), (4, 9)] {
    history = screened((day, sensor, _) => {
      if not (first <= sensor < end) { return drifting_then_cooling(day, sensor) }
      ending = endings[sensor]
      if ending.falls_silent and day > ending.day { return none }
      drifting_then_cooling(min(day, ending.day), sensor)
    })

    for day, row in history {
      frozen = List<Int>
        .filled_by(end - first, at => first + at)
        .filter(sensor => day >= endings[sensor].day and not endings[sensor].falls_silent)
      expect with_status(row, "stuck") == frozen
    }
  }
}

// Calling everything stuck that's beyond a failed sensor would pass that test.
test "steady ice is spared if the snow only swings while the sensor between them works" {
  failure = each("frozen", "stuck far off", "silent")
  history = screened((day, sensor, _) => {
    real = true_temperature(0, sensor)
    if sensor < 5 { return real - Celsius.units(10_000 * min(day, 3)) }
    if sensor > 5 { return real }
    if day <= 3 { return real + Celsius.units(day % 2 * 625) }
    match failure {
      "frozen" => real
      "stuck far off" => -45.0
      else => none
    }
  })

  expect history.all(row => row[6..].all(reading => reading is :good(_)))
}

test "the search only goes past a sensor that's lost for six profiles in a row" {
  lost: List<Int> = each([2, 3, 4, 5, 6], [1, 2, 3, 5, 6, 7], [2, 3, 4, 5, 6, 7])
  history = screened((day, sensor, _) => {
    real = true_temperature(0, sensor)
    if sensor < 5 { return real - Celsius.units(10_000 * day) }
    if sensor > 5 { return real }
    if lost.has(day) { none } else { real + Celsius.units(day % 2 * 625) }
  })

  expect with_status(history[0], "stuck")
    == if lost == [2, 3, 4, 5, 6, 7] { [6, 7, 8, 9, 10, 11, 12] } else { [] }
}

type AnyDay = Int where 0 <= it < 10
type Error = Celsius where -5 <= it <= 5

// The last sensor flickers, which is colder than the rest of the sea but far from ice.
test "whatever one profile reads, no sensor is stuck at the sea's temperature" (
  bad_day: AnyDay,
  errors: [Error?; 20],
) {
  history = screened((day, sensor, real) => {
    if day == bad_day { return errors[sensor].map(error => real + error) }
    real - Celsius.units(if sensor == 19 { day % 2 * 625 } else { 0 })
  })

  expect history.all(row => not row.has(:stuck(-1.8)))
}

// Never calling seawater stuck would pass that test.
test "a second profile that's 1 °C colder beneath is enough" {
  (second, stuck) = each((Celsius.units(-28_000), true), (Celsius.units(-27_900), false))
  history = screened((day, sensor, real) => {
    if sensor >= 18 and day == 2 { -3.3 } else if sensor >= 18 and day == 7 { second } else { real }
  })

  expect history.all(row => with_status(row, "stuck") == if stuck { [16, 17] } else { [] })
}
