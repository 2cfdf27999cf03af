// The shape of the thermometer chain, and how the logger divides it among its lines.

pub type Celsius = Decimal(4)
pub type Meters = Decimal(3)

// Real chains have a few hundred sensors. The work for a profile grows as the square of this.
pub type SensorCount = Int where 1 <= it <= 2000
pub type Spacing = Meters where 0.001 <= it <= 1

// In the code, sensors are counted from 0 at the top. The user sees them counted from 1.
pub data Chain { sensors: SensorCount, per_line: SensorCount, spacing: Spacing }

// The sensors that one line covers, from `first` up to but not including `end`.
pub data Stretch { first: Size, end: Size }

pub fn Stretch.size(self) -> Int { @end - @first }

// Returns none if the chain has no such part. Parts are counted from 1, and the last may be short.
pub fn Chain.stretch_of(self, part_number: Int) -> Stretch? {
  spec sensors_above = (part_number - 1) * @per_line
  claim (result is not none) == (0 <= sensors_above < @sensors)
  claim if result is some(stretch) {
    stretch.first == sensors_above and stretch.end == min(sensors_above + @per_line, @sensors)
  }

  if not (1 <= part_number <= @sensors) { return none }
  first = (part_number - 1) * @per_line
  if first >= @sensors { return none }
  Stretch { first, end: min(first + @per_line, @sensors) }
}

// Depths are measured down from the top sensor.
pub fn Chain.depth_of(self, sensor: Size) -> Meters {
  require sensor < @sensors

  Meters.units(@spacing.units * sensor)
}
