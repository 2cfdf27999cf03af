// Writes the results as CSV, and words the warnings. No cell holds text from the log, so none needs
// quoting.
import time
import ./chain { Chain, Meters }
import ./readings { Reading }
import ./survey { Row }

pub const summary_header = "profile,time,latitude,longitude,position_time,"
  + "surface_m,ice_top_m,ice_bottom_m,snow_m,ice_m,"
  + "missing_sensors,stuck_sensors,rejected_sensors,marks\n"

pub const temperatures_header = "profile,time,sensor,depth_m,temperature_c,status\n"

// Profiles are numbered from 1.
pub fn summary_line(number: Int, row: Row) -> Text {
  cells: List<Text> = [
    "{number}",
    time_cell(row.time),
    row.fix.map(fix => fix.latitude.text().without_trailing_zeros()) else "",
    row.fix.map(fix => fix.longitude.text().without_trailing_zeros()) else "",
    row.fix.map(fix => time_cell(fix.time)) else "",
    meters_cell(row.boundaries.surface),
    meters_cell(row.boundaries.ice_top),
    meters_cell(row.boundaries.ice_bottom),
    meters_cell(row.boundaries.snow()),
    meters_cell(row.boundaries.ice()),
    sensors_cell(row.readings, reading => reading is :missing),
    sensors_cell(row.readings, reading => reading is :stuck(_)),
    sensors_cell(row.readings, reading => reading is :spike(_) | :out_of_range(_)),
    if row.marks.is_empty() { "ok" } else { row.marks.map(mark => mark.name).join(" ") },
  ]

  cells.join(",") + "\n"
}

// Returns a line for each sensor.
pub fn temperature_lines(number: Int, row: Row, chain: Chain) -> Text {
  taken_at = time_cell(row.time)
  var lines = ""
  for sensor, reading in row.readings {
    depth = chain.depth_of(sensor)
    temperature = reading.value().map(t => t.text().without_trailing_zeros()) else ""
    lines.add("{number},{taken_at},{sensor + 1},{depth},{temperature},{reading.status()}\n")
  }

  lines
}

// Returns a line for each given top that thawed, and one for each that's a likely typing slip.
pub fn warnings(rows: [Row]) -> List<Text> {
  var lines = List<Text>()
  for term in rows.chunks_by(row => row.latest_given?.start) {
    top = term[0].latest_given else continue
    name = "--ice-top {top.depth}@{top.start}"
    if term.find_where(row => row.latest_given?.ice == :thawed) is some(offset) {
      lines.push("{name} ended with a thaw in profile {top.start + offset}")
    }

    replaced = term.count(row => row.top_source is :replaced)
    confirmed = term.count(row => row.top_source is :confirmed)
    if replaced > confirmed {
      lines.push(
        "{name} differs from {replaced} of the {replaced + confirmed} tops that were seen, so check it"
      )
    }
  }

  lines
}

fn meters_cell(length: Meters?) -> Text { length.map(meters => meters.text()) else "" }

fn time_cell(moment: Moment) -> Text { time.format(moment).replace(".000Z", "Z") }

// Lists sensors as in "3 7..9". A spreadsheet would take "7-9" for a date.
fn sensors_cell(profile: [Reading], is_listed: fn(Reading) -> Bool) -> Text {
  var runs = List<Text>(), first = 1
  for run in profile.chunks_by(reading => is_listed(reading)) {
    if is_listed(run[0]) {
      runs.push(if run.size == 1 { "{first}" } else { "{first}..{first + run.size - 1}" })
    }

    first += run.size
  }

  runs.join(" ")
}

test "sensors are listed from 1, with runs shortened" {
  profile: List<Reading> = [:missing, :good(0), :missing, :missing, :missing, :good(0), :missing]
  expect sensors_cell(profile, reading => reading is :missing) == "1 3..5 7"
  expect sensors_cell(profile, reading => reading is :stuck(_)) == ""
}
