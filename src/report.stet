// Writes the results as CSV. No cell holds text from the log, so none needs quoting.
import time
import ./assembly { Profile }
import ./chain { Chain }

pub const temperatures_header = "profile,time,sensor,depth_m,temperature_c\n"

fn time_cell(moment: Moment) -> Text { time.format(moment).replace(".000Z", "Z") }

// Returns a line for each sensor. Profiles are numbered from 1.
pub fn temperature_lines(chain: Chain, number: Int, profile: Profile) -> Text {
  taken_at = time_cell(profile.time)
  var lines = ""
  for sensor, value in profile.temperatures {
    temperature = value.map(t => t.text().without_trailing_zeros()) else ""
    lines.add("{number},{taken_at},{sensor + 1},{chain.depth_of(sensor)},{temperature}\n")
  }

  lines
}
