// What each sensor reported in one profile, and whether it can be believed.
import ./chain { Celsius }

// Wider than any weather at sea, but without the codes that failed sensors send, such as 85 or -99.
pub type Temperature = Celsius where -80 <= it <= 60

pub type Reading =
  | good(Temperature)
  | spike(Temperature)
  | stuck(Temperature)
  | set_aside(Temperature)  // This only lasts while src/screening.stet looks for stuck sensors.
  | out_of_range(Celsius)
  | missing

// A good reading, and the sensor that it came from.
pub data Sample { sensor: Size, temperature: Temperature }

// A reading is a spike if it's further than this from what its neighbors allow.
const spike_limit: Celsius = 0.5

// A sensor at the end of a profile is only judged by a neighbor that's within this many places.
const end_reach = 3

// Water under sea ice is near its freezing point, about -1.8 °C. This allows for fresher water, and
// for a sensor's own error.
pub const coldest_seawater: Celsius = -2.5
pub const warmest_seawater: Celsius = -1

pub fn is_seawater(temperature: Celsius) -> Bool {
  coldest_seawater <= temperature <= warmest_seawater
}

// The weather counts as mild unless a good reading is at least this cold.
const hard_frost: Celsius = -12

pub fn shows_hard_frost(readings: [Reading]) -> Bool {
  readings.any(reading => reading is :good(temperature) and temperature <= hard_frost)
}

pub fn Reading.of(value: Celsius?) -> Reading {
  claim result.value() == value

  logged = value else return :missing
  if Temperature.of(logged) is some(plausible) { :good(plausible) } else { :out_of_range(logged) }
}

// Returns what the logger wrote, whether or not it's believed.
pub fn Reading.value(self) -> Celsius? {
  match self {
    :good(temperature) | :spike(temperature) | :stuck(temperature) => temperature
    :set_aside(temperature) => temperature
    :out_of_range(logged) => logged
    :missing => none
  }
}

pub fn Reading.if_good(self) -> Temperature? {
  if self is :good(temperature) { temperature } else { none }
}

pub fn Reading.status(self) -> Str {
  match self {
    :good(_) => "good"
    :spike(_) => "spike"
    :stuck(_) => "stuck"
    :set_aside(_) => "set_aside"
    :out_of_range(_) => "out_of_range"
    :missing => "missing"
  }
}

pub fn good_samples(readings: [Reading]) -> List<Sample> {
  claim every sample in result {
    sample.sensor < readings.size and readings[sample.sensor] == :good(sample.temperature)
  }

  // None is left out, and they're in order.
  claim every sensor, reading in readings {
    if reading is :good(_) {
      any sample in result { sample.sensor == sensor }
    }
  }

  claim every j in 0..result.size {
    every i in 0..j { result[i].sensor < result[j].sensor }
  }

  var samples = List<Sample>()
  for sensor, reading in readings {
    if reading is :good(temperature) { samples.push(Sample { sensor, temperature }) }
  }

  samples
}

// The two profiles differ only in sensors that have failed, or are missing, in both.
pub spec fn agree_where_good(a: [Reading], b: [Reading]) -> Bool {
  a.size == b.size and every sensor in 0..a.size {
    if a[sensor] is :good(_) or b[sensor] is :good(_) { a[sensor] == b[sensor] }
  }
}

pub proof fn same_good_samples(a: [Reading], b: [Reading]) {
  require agree_where_good(a, b)
  claim good_samples(a) == good_samples(b)
}

// Judges afresh which readings are spikes, including those that were set aside. It takes out the
// worst first, since a spike makes its neighbors look wrong too.
pub fn mark_spikes(edit readings: [Reading]) {
  claim every sensor, reading in readings { reading.value() == (old readings)[sensor].value() }
  claim every sensor, reading in readings {
    if reading is :stuck(_) or (old readings)[sensor] is :stuck(_) {
      reading == (old readings)[sensor]
    }
  }

  claim every reading in readings { reading is not :set_aside(_) }

  for edit reading in readings {
    if reading is :spike(temperature) | :set_aside(temperature) { reading = :good(temperature) }
  }

  loop {
    samples = good_samples(readings)
    worst = samples[worst_spike(samples) else return]
    readings[worst.sensor] = :spike(worst.temperature)
  }
}

// The ends are judged last, since a spike beside one would take it down too.
fn worst_spike(samples: [Sample]) -> Size? {
  if samples.size < 3 { return none }

  last = samples.size - 1
  var worst: Size? = none, worst_excess = spike_limit
  for at in 1..last {
    excess = (running_median(samples, at) - samples[at].temperature).abs()
    if excess > worst_excess and not follows_a_trend(samples, at) {
      worst = at
      worst_excess = excess
    }
  }

  if worst is not none { return worst }
  if is_stray_end(samples[0], samples[1], samples[2]) { return 0 }
  if is_stray_end(samples[last], samples[last - 1], samples[last - 2]) { return last }
  none
}

// Wherever the temperature only rises or only falls, this is the reading itself, so the bends at
// the boundaries aren't taken for spikes.
fn running_median(samples: [Sample], at: Size) -> Celsius {
  radius = min(2, min(at, samples.size - 1 - at))
  median(samples[at - radius..at + radius + 1].map(sample => Celsius(sample.temperature)))
}

// The coldest point of the snow, or a sensor beside a block of failed ones, is far from its median
// too. But unlike a spike, it's in line with two of the readings next to it.
fn follows_a_trend(samples: [Sample], at: Size) -> Bool {
  is_in_line(samples[at], samples[at - 1], samples[at + 1])
    or (at >= 2 and is_in_line(samples[at], samples[at - 2], samples[at - 1]))
    or (at + 2 < samples.size and is_in_line(samples[at], samples[at + 1], samples[at + 2]))
}

fn is_in_line(sample: Sample, upper: Sample, lower: Sample) -> Bool {
  rise = (Celsius(lower.temperature) - upper.temperature) * (sample.sensor - upper.sensor)
  expected = rise.div(lower.sensor - upper.sensor, :half_even) + upper.temperature
  (expected - sample.temperature).abs() <= spike_limit
}

// Tukey's rule: the end may carry on the trend of the two before it, at up to twice their slope.
fn is_stray_end(end: Sample, next: Sample, after_next: Sample) -> Bool {
  distance = (end.sensor - next.sensor).abs()
  if distance > end_reach { return false }

  step = Celsius(next.temperature) - after_next.temperature
  expected = median([end.temperature, next.temperature, step * (2 * distance) + next.temperature])
  (expected - end.temperature).abs() > spike_limit
}

fn median(values: [Celsius]) -> Celsius { values.sorted()[values.size / 2] }
