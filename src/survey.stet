// Puts together all that's known about each profile.
import ./assembly { Profile }
import ./boundaries { Boundaries }
import ./chain { Celsius, Chain, Meters }
import ./given { Sheet, Source }
import ./readings { Reading, Temperature }
import ./records { Fix, Record }
import ./screening { Repeats }
import ./tracking { Sighting, time_apart }

// README.md explains each of these, by the same name.
pub type Mark =
  | uniform
  | unclear
  | bare_ice
  | mild
  | given_top
  | top_differs
  | incomplete
  | bad_sensors
  | restart
  | clock
  | unchanged
  | no_position
  | old_position
  | surface_jump
  | ice_top_jump
  | ice_bottom_jump

pub data Row {
  time: Moment,
  fix: Fix?,
  readings: List<Reading>,
  boundaries: Boundaries,
  latest_given: given.Top?,  // It may have thawed.
  top_source: Source,
  marks: List<Mark>,
}

// Ice drifts some kilometers in a day.
const max_fix_age = 24h

// An unknown thickness is marked `unclear` if the good readings span this much. The melt season
// spans less, with the air just above 0 °C and the sea just above -2 °C, and is marked `uniform`.
const least_unclear_span: Celsius = 4

// There's a top or a bottom of the ice, and no good reading of -12 °C or colder.
spec fn is_mild(found: Boundaries, screened: [Reading]) -> Bool {
  (found.ice_top is not none or found.ice_bottom is not none) and every reading in screened {
    if reading is :good(temperature) { temperature > -12 }
  }
}

spec fn is_marked_truly(row: Row) -> Bool {
  row.marks.has(:mild) == is_mild(row.boundaries, row.readings)
    and row.marks.has(:given_top) == (row.top_source is :filled | :replaced)
    and row.marks.has(:top_differs) == (row.top_source is :replaced)
}

spec fn is_possible(found: Boundaries, screened: [Reading]) -> Bool {
  is_too_uniform = boundaries.has_narrow_span(screened) or boundaries.is_summer(screened)
  (if found.surface is some(surface) and found.ice_top is some(top) {
    surface <= top and not is_too_uniform
  })
    and (if found.ice_top is some(top) and found.ice_bottom is some(bottom) {
      top < bottom and not is_too_uniform
    })
    and (if found.surface is some(surface) and found.ice_bottom is some(bottom) {
      surface < bottom
    })
}

pub fn survey(
  log: [Record],
  chain: Chain,
  min_repeats: Repeats,
  sheet: Sheet = Sheet(),
) -> List<Row> {
  // Each profile gets one row, in order, in which each sensor has its own value and place.
  spec assembled = assembly.assemble(log, chain.sensors)
  claim result.size == assembled.size and every at, row in result {
    row.time == assembled[at].time and screening.is_reading_of(row.readings, assembled[at])
  }

  // The readings are judged by the whole log, but a row's depths come from its own readings alone,
  // and from the given top that's in force.
  spec judged = screening.screen(assembled, chain, min_repeats)
  claim every at, row in result { row.readings == judged[at] }
  claim every at, row in result {
    given.is_latest(row.latest_given, sheet, judged, chain, at + 1)
  }

  claim every row in result {
    row.readings.size == chain.sensors
      and given.is_applied(
        given.in_force(row.latest_given),
        boundaries.locate(row.readings, chain),
        row.readings,
        row.boundaries,
        row.top_source,
      )
  }

  claim every row in result { is_marked_truly(row) }

  // A top that's printed as given is one from the sheet that has started, and hasn't thawed since.
  claim every at, row in result {
    if row.marks.has(:given_top) {
      row.latest_given is some(top)
        and row.boundaries.ice_top == top.depth
        and sheet.get(top.start) == top.depth
        and top.start <= at + 1
        and not given.has_thawed(judged, chain, top.depth, top.start, at + 1)
    } else {
      row.boundaries == boundaries.locate(row.readings, chain)
    }
  }

  // Whatever is given, no thickness is negative, and none comes from a profile that's too uniform.
  claim every row in result { is_possible(row.boundaries, row.readings) }

  profiles = assembly.assemble(log, chain.sensors)
  history = screening.screen(profiles, chain, min_repeats)
  fixes = find_fixes(log)
  tops = given.follow(sheet, history, chain)

  var rows = List<Row>(), latest = List<Temperature?>.filled(chain.sensors, none)
  for index, screened in take history {
    invariant every row in rows { is_marked_truly(row) }

    profile = profiles[index]
    fix = nearest_fix(fixes, profile)
    own = boundaries.locate(screened, chain)
    latest_given = tops[index]
    (found, top_source) = given.apply(given.in_force(latest_given), own, screened)
    marks = boundary_marks(found, screened)
      + weather_marks(found, screened)
      + source_marks(top_source)
      + sensor_marks(screened)
      + logger_marks(log, profiles, index)
      + change_marks(screened, edit latest)
      + fix_marks(fix, profile.time)

    // These lead to `is_marked_truly`. Each of its marks can only come from one of those lists, and
    // `weather_marks` gives `mild` just when it's due.
    prove marks.has(:mild) == weather_marks(found, screened).has(:mild)
    prove marks.has(:mild) == is_mild(found, screened)
    prove marks.has(:given_top) == source_marks(top_source).has(:given_top)
    prove marks.has(:top_differs) == source_marks(top_source).has(:top_differs)

    rows.push(Row {
      time: profile.time,
      fix,
      readings: screened,
      boundaries: found,
      latest_given,
      top_source,
      marks,
    })
  }

  mark_jumps(edit rows, :surface_jump, row => row.boundaries.surface)
  mark_jumps(edit rows, :ice_top_jump, seen_top)
  mark_jumps(edit rows, :ice_bottom_jump, row => row.boundaries.ice_bottom)
  rows
}

// A given top isn't a sighting, so it neither jumps nor outvotes a top that was seen.
fn seen_top(row: Row) -> Meters? {
  match row.top_source {
    :own | :confirmed => row.boundaries.ice_top
    :filled | :replaced => none
  }
}

// A depth that jumped is marked and not changed, since ice does sometimes ridge or raft overnight.
fn mark_jumps(edit rows: [Row], mark: Mark, depth_of: fn(Row) -> Meters?) {
  claim every at, row in rows { row == Row { ..(old rows)[at], marks: row.marks } }
  claim every at, row in rows {
    if mark is not :mild | :given_top | :top_differs {
      is_marked_truly(row) == is_marked_truly((old rows)[at])
    }
  }

  track = rows.map(row => Sighting { time: row.time, depth: depth_of(row) })
  for at, is_jump in tracking.find_jumps(track) {
    if is_jump { rows[at].marks.push(mark) }
  }
}

data LoggedFix { record: Size, fix: Fix }

fn find_fixes(log: [Record]) -> List<LoggedFix> {
  var fixes = List<LoggedFix>()
  for at, record in log {
    if record is :position(fix) { fixes.push(LoggedFix { record: at, fix }) }
  }

  fixes
}

// Only the fixes on either side of the profile in the log are considered, since the same time can
// come round again after the clock is reset.
fn nearest_fix(fixes: [LoggedFix], profile: Profile) -> Fix? {
  after = fixes.partition_point(logged => logged.record < profile.first_record)
  beside = fixes[max(after - 1, 0)..min(after + 1, fixes.size)]
  beside.min_by(logged => time_apart(logged.fix.time, profile.time))?.fix
}

fn boundary_marks(found: Boundaries, screened: [Reading]) -> List<Mark> {
  if found.snow() is some(snow) and found.ice() is not none {
    return if snow == 0 { [:bare_ice] } else { [] }
  }

  good = screened.filter_map(reading => reading.if_good())
  if good.min() is some(low) and good.max() is some(high) and high < least_unclear_span + low {
    return [:uniform]
  }

  [:unclear]
}

// In autumn and spring, a bend inside the snow or the ice can pass for a boundary, and one profile
// can't tell them apart.
fn weather_marks(found: Boundaries, screened: [Reading]) -> List<Mark> {
  claim result.has(:mild) == is_mild(found, screened)

  shows_ice = found.ice_top is not none or found.ice_bottom is not none
  if shows_ice and not readings.shows_hard_frost(screened) { [:mild] } else { [] }
}

table source_marks(source: Source) -> List<Mark> {
  :own or :confirmed => []
  :filled            => [:given_top]
  :replaced          => [:given_top, :top_differs]
}

fn sensor_marks(screened: [Reading]) -> List<Mark> {
  var marks = List<Mark>()
  if screened.any(reading => reading is :missing) { marks.push(:incomplete) }
  if screened.any(reading => reading is :spike(_) | :stuck(_) | :out_of_range(_)) {
    marks.push(:bad_sensors)
  }

  marks
}

fn logger_marks(log: [Record], profiles: [Profile], index: Size) -> List<Mark> {
  profile = profiles[index]
  previous = profiles.get(index - 1)
  since_previous = log[(previous?.end_record else 0)..profile.first_record]

  var marks = List<Mark>()
  if since_previous.any(record => record is :restart) { marks.push(:restart) }
  if previous is some(before) and profile.time <= before.time { marks.push(:clock) }
  marks
}

// When the whole chain freezes, no sensor is left to show that the others are stuck. Each is
// compared with its own latest good reading, so that a lost line or a spike doesn't pass for a
// change.
fn change_marks(screened: [Reading], edit latest: [Temperature?]) -> List<Mark> {
  claim every mark in result { mark is :unchanged }

  samples = readings.good_samples(screened)
  has_changed = samples.any(sample => latest[sample.sensor] != sample.temperature)
  for sample in samples { latest[sample.sensor] = sample.temperature }
  if has_changed or samples.is_empty() { [] } else { [:unchanged] }
}

fn fix_marks(fix: Fix?, taken_at: Moment) -> List<Mark> {
  found = fix else return [:no_position]
  if time_apart(found.time, taken_at) > max_fix_age { [:old_position] } else { [] }
}
