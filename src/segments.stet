// Fits a profile with as few straight lines as its noise allows.
//
// The number of lines isn't fixed at one for each layer, because weather bends the profile inside
// the snow and the ice, and such a fit would spend a corner on that curve.

// Depths are in meters, and temperatures in °C.
pub data Point { depth: F64, temperature: F64 }

// A least-squares line through `count` neighboring points, from the depth `top` down to `bottom`.
pub data Segment { top: F64, bottom: F64, count: Size, slope: F64, intercept: F64 }

// A chain's sensors resolve 1/16 °C, so a profile that looks smoother than this isn't trusted to
// be.
const least_noise = 0.05

// A new line has to remove this many times the noise's variance from the squared error.
const line_cost = 20.0

pub fn Segment.temperature_at(self, depth: F64) -> F64 { @intercept + @slope * depth }

// The points have to be in order of depth. Each line gets at least two.
pub fn fit(points: [Point]) -> List<Segment> {
  if points.size < 2 { return [] }

  starts = best_starts(points, line_cost * noise(points).powi(2))
  var segments = List<Segment>(), end = points.size
  while end > 0 {
    segments.push(fit_line(points[starts[end]..end]))
    end = starts[end]
  }

  segments.reversed()
}

// Finds the cheapest division of each prefix of the points, and returns where its last line starts.
fn best_starts(points: [Point], penalty: F64) -> List<Size> {
  var costs = List.filled(points.size + 1, F64.infinity())
  var starts = List<Size>.filled(points.size + 1, 0)
  costs[0] = 0.0
  for end in 2..=points.size {
    var sums = Sums {}
    sums.add(points[end - 1])
    for start in reverse 0..end - 1 {
      sums.add(points[start])
      error = sums.squared_error()
      if error + penalty >= costs[end] { break }  // A longer line can only fit worse.
      if costs[start] + error + penalty < costs[end] {
        costs[end] = costs[start] + error + penalty
        starts[end] = start
      }
    }
  }

  starts
}

// It needs at least two points.
pub fn fit_line(points: [Point]) -> Segment {
  var sums = Sums {}
  for point in points { sums.add(point) }
  slope = sums.covariance() / sums.depth_variance()
  Segment {
    top: points[0].depth,
    bottom: points[points.size - 1].depth,
    count: points.size,
    slope,
    intercept: (sums.y - slope * sums.x) / sums.count,
  }
}

// Estimates the sensors' scatter from the second differences. Their median ignores the few bends.
fn noise(points: [Point]) -> F64 {
  if points.size < least_points_for_noise { return least_noise }

  var bends = List.filled_by(points.size - 2, at => {
    (points[at].temperature - 2.0 * points[at + 1].temperature + points[at + 2].temperature).abs()
  })

  bends.sort_by(bend => bend)
  max(least_noise, bends[bends.size / 2] / median_bend_of_unit_noise)
}

// In a shorter profile, the bends may be most of the points.
const least_points_for_noise = 20

// For normal noise, this is 0.6745 × √6.
const median_bend_of_unit_noise = 1.652

// Running sums for a least-squares fit, in which x is the depth and y is the temperature.
type Sums {
  count: F64 = 0.0,
  x: F64 = 0.0,
  y: F64 = 0.0,
  xx: F64 = 0.0,
  xy: F64 = 0.0,
  yy: F64 = 0.0,
}

fn Sums.add(edit self, point: Point) {
  @count += 1.0
  @x += point.depth
  @y += point.temperature
  @xx += point.depth * point.depth
  @xy += point.depth * point.temperature
  @yy += point.temperature * point.temperature
}

fn Sums.depth_variance(self) -> F64 { (@xx - @x * @x / @count) / @count }

fn Sums.covariance(self) -> F64 { (@xy - @x * @y / @count) / @count }

fn Sums.squared_error(self) -> F64 {
  @yy - @y * @y / @count - @count * @covariance().powi(2) / @depth_variance()
}
