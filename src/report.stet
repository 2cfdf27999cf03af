// Writes the results as CSV. No cell holds text from the log, so none needs quoting.
import time
import ./chain { Chain }
import ./readings { Reading }

pub const temperatures_header = "profile,time,sensor,depth_m,temperature_c,status\n"

fn time_cell(moment: Moment) -> Text { time.format(moment).replace(".000Z", "Z") }

// Returns a line for each sensor. Profiles are numbered from 1.
pub fn temperature_lines(chain: Chain, number: Int, moment: Moment, profile: [Reading]) -> Text {
  taken_at = time_cell(moment)
  var lines = ""
  for sensor, reading in profile {
    depth = chain.depth_of(sensor)
    temperature = reading.value().map(t => t.text().without_trailing_zeros()) else ""
    lines.add("{number},{taken_at},{sensor + 1},{depth},{temperature},{reading.status()}\n")
  }

  lines
}
