// Joins the parts of each reading into one profile.
import ./chain { Celsius, SensorCount }
import ./records { Part, Record }

// A reading of the whole chain, made from the records from `first_record` up to `end_record`.
pub data Profile {
  time: Moment,
  first_record: Size,
  end_record: Size,
  temperatures: List<Celsius?>,  // one for each sensor, from the top
}

fn fits_chain(record: Record, sensors: SensorCount) -> Bool {
  :part(part) = record else return true
  part.first_sensor + part.values.size <= sensors
}

spec fn covers(record: Record, sensor: Int) -> Bool {
  record is :part(part) and part.first_sensor <= sensor < part.first_sensor + part.values.size
}

// No restart falls among a profile's records, and all of its parts have its time.
spec fn is_one_reading(profile: Profile, log: [Record]) -> Bool {
  profile.first_record < profile.end_record <= log.size
    and every at in profile.first_record..profile.end_record {
      log[at] is not :restart and (if log[at] is :part(part) { part.time == profile.time })
    }
}

// A sensor has the value that each record covering it gives, and none if no record covers it.
spec fn is_in_place(value: Celsius?, sensor: Int, log: [Record], first: Int, end: Int) -> Bool {
  0 <= first <= end <= log.size
    and (every at in first..end {
      if log[at] is :part(part) and covers(log[at], sensor) {
        value == part.values[sensor - part.first_sensor]
      }
    })
    and (value is none or any at in first..end { covers(log[at], sensor) })
}

spec fn is_faithful(profile: Profile, log: [Record], sensors: Int) -> Bool {
  is_one_reading(profile, log)
    and profile.temperatures.size == sensors
    and every sensor, value in profile.temperatures {
      is_in_place(value, sensor, log, profile.first_record, profile.end_record)
    }
}

// A profile only ends with the log, at a restart, or at a part that has another time or gives a
// sensor another value. So the parts of one reading do get joined.
spec fn is_whole(profile: Profile, log: [Record]) -> Bool {
  next = log.get(profile.end_record) else return true
  :part(part) = next else return next is :restart
  part.time != profile.time or any sensor, value in profile.temperatures {
    covers(next, sensor)
      and value != part.values[sensor - part.first_sensor]
      and any at in profile.first_record..profile.end_record { covers(log[at], sensor) }
  }
}

// Starts a profile with the part at `first`, and adds to it for as long as the reading lasts.
fn gather(log: [Record], first: Size, sensors: SensorCount) -> Profile {
  proved require first < log.size and log[first] is :part(_)
  proved require every record in log { fits_chain(record, sensors) }
  claim result.first_record == first and is_faithful(result, log, sensors)
  claim is_whole(result, log)

  :part(opening) = log[first] else panic("a profile starts with a part")
  var temperatures = List<Celsius?>.filled(sensors, none)
  var is_written = List.filled(sensors, false)
  var end = first
  while end < log.size {
    // So far, each sensor holds just what the records that were taken give it.
    invariant every sensor, value in temperatures { is_in_place(value, sensor, log, first, end) }
    invariant every sensor in 0..sensors {
      is_written[sensor] == any at in first..end { covers(log[at], sensor) }
    }

    match log[end] {
      :restart => break
      :position(_) => {}
      :part(part) => {
        if part.time != opening.time or contradicts(part, temperatures, is_written) { break }
        place(part, edit temperatures, edit is_written)
      }
    }

    end += 1
  }

  Profile { time: opening.time, first_record: first, end_record: end, temperatures }
}

fn place(part: Part, edit temperatures: [Celsius?], edit is_written: [Bool]) {
  proved require part.first_sensor + part.values.size <= temperatures.size == is_written.size
  claim every sensor in 0..temperatures.size {
    if covers(:part(part), sensor) {
      is_written[sensor] and temperatures[sensor] == part.values[sensor - part.first_sensor]
    } else {
      is_written[sensor] == (old is_written)[sensor]
        and temperatures[sensor] == (old temperatures)[sensor]
    }
  }

  for sensor in part.first_sensor..part.first_sensor + part.values.size {
    temperatures[sensor] = part.values[sensor - part.first_sensor]
    is_written[sensor] = true
  }
}

// A line that's merely sent twice agrees with itself. One that disagrees belongs to another
// reading, as when the clock was reset and the restart record was lost.
fn contradicts(part: Part, temperatures: [Celsius?], is_written: [Bool]) -> Bool {
  for sensor in part.first_sensor..part.first_sensor + part.values.size {
    value = part.values[sensor - part.first_sensor]
    if is_written[sensor] and temperatures[sensor] != value { return true }
  }

  false
}

pub fn assemble(log: [Record], sensors: SensorCount) -> List<Profile> {
  require log.all(record => fits_chain(record, sensors))
  claim every profile in result { is_faithful(profile, log, sensors) }
  claim every profile in result {
    log[profile.first_record] is :part(_) and is_whole(profile, log)
  }

  // Every part is in exactly one profile, and the profiles are in the log's order.
  claim every at, record in log {
    if record is :part(_) {
      any profile in result { profile.first_record <= at < profile.end_record }
    }
  }

  claim every i in 1..result.size { result[i - 1].end_record <= result[i].first_record }

  var profiles = List<Profile>(), next = 0
  while next < log.size {
    if log[next] is :part(_) {
      profile = gather(log, next, sensors)
      next = profile.end_record
      profiles.push(profile)
    } else {
      next += 1
    }
  }

  profiles
}
