// What each sensor reported in one profile, and whether it can be believed.
import ./chain { Celsius }

// Wider than any weather at sea, but without the codes that failed sensors send, such as 85 or -99.
pub type Temperature = Celsius where -80 <= it <= 60

pub type Reading = good(Temperature) | spike(Temperature) | out_of_range(Celsius) | missing

// A good reading, and the sensor that it came from.
pub data Sample { sensor: Size, temperature: Temperature }

// A reading is a spike if it's further than this from what its neighbors allow.
const spike_limit: Celsius = 0.5

// A sensor at the end of a profile is only judged by a neighbor that's within this many places.
const end_reach = 3

pub fn Reading.of(value: Celsius?) -> Reading {
  claim result.value() == value

  logged = value else return :missing
  if Temperature.of(logged) is some(plausible) { :good(plausible) } else { :out_of_range(logged) }
}

// Returns what the logger wrote, whether or not it's believed.
pub fn Reading.value(self) -> Celsius? {
  match self {
    :good(temperature) | :spike(temperature) => temperature
    :out_of_range(logged) => logged
    :missing => none
  }
}

pub fn Reading.status(self) -> Str {
  match self {
    :good(_) => "good"
    :spike(_) => "spike"
    :out_of_range(_) => "out_of_range"
    :missing => "missing"
  }
}

pub fn good_samples(readings: [Reading]) -> List<Sample> {
  claim every sample in result {
    sample.sensor < readings.size and readings[sample.sensor] == :good(sample.temperature)
  }

  var samples = List<Sample>()
  for sensor, reading in readings {
    if reading is :good(temperature) { samples.push(Sample { sensor, temperature }) }
  }

  samples
}

// Takes out the worst spike first, since a spike makes its neighbors look wrong too.
pub fn mark_spikes(edit readings: [Reading]) {
  claim every sensor, reading in readings { reading.value() == (old readings)[sensor].value() }

  loop {
    samples = good_samples(readings)
    worst = samples[worst_spike(samples) else return]
    readings[worst.sensor] = :spike(worst.temperature)
  }
}

fn worst_spike(samples: [Sample]) -> Size? {
  if samples.size < 3 { return none }

  var worst: Size? = none, worst_score: Celsius = 0
  for at, sample in samples {
    excess = (Celsius(sample.temperature) - expected_at(samples, at)).abs()
    if excess <= spike_limit { continue }
    score = excess + bulge(samples, at)
    if score > worst_score {
      worst = at
      worst_score = score
    }
  }

  worst
}

// The running median. Wherever the temperature only rises or only falls, that's the reading itself,
// so the bends at the boundaries are never taken for spikes.
fn expected_at(samples: [Sample], at: Size) -> Celsius {
  if at == 0 { return expected_at_end(samples[0], samples[1], samples[2]) }
  if at == samples.size - 1 {
    return expected_at_end(samples[at], samples[at - 1], samples[at - 2])
  }

  radius = min(2, min(at, samples.size - 1 - at))
  median(samples[at - radius..at + radius + 1].map(sample => Celsius(sample.temperature)))
}

// Tukey's rule: the end may carry on the trend of the two before it, at up to twice their slope.
fn expected_at_end(end: Sample, next: Sample, after_next: Sample) -> Celsius {
  distance = (end.sensor - next.sensor).abs()
  if distance > end_reach { return end.temperature }

  step = Celsius(next.temperature) - after_next.temperature
  median([end.temperature, next.temperature, step * (2 * distance) + next.temperature])
}

// How far a reading is from the mean of the two beside it. In steep snow, a bad reading and its
// neighbor are equally far from their medians, and this tells them apart.
fn bulge(samples: [Sample], at: Size) -> Celsius {
  if at == 0 or at == samples.size - 1 { return 0 }

  mean = (Celsius(samples[at - 1].temperature) + samples[at + 1].temperature).div(2, :half_even)
  (mean - samples[at].temperature).abs()
}

fn median(values: [Celsius]) -> Celsius { values.sorted()[values.size / 2] }
