import random

fn sampled(temperature: fn(F64) -> F64) -> List<Point> {
  List.filled_by(100, at => Point {
    depth: F64(at) * 0.02,
    temperature: temperature(F64(at) * 0.02),
  })
}

fn winter(depth: F64) -> F64 {
  -30.0 + 70.0 * (depth - 0.31).clamp(0.0, 0.2) + 10.0 * (depth - 0.51).clamp(0.0, 1.2)
}

test "four layers give four lines, each with its own points and slope" {
  segments = fit(sampled(winter))
  expect segments.map(segment => Int(segment.count)) == [16, 10, 60, 14]
  expect segments.map(segment => segment.slope.round()) == [0.0, 70.0, 10.0, 0.0]
  expect (segments[3].temperature_at(2.0) + 4.0).abs() < 0.001
}

test "noise alone doesn't break a line" {
  var rng = random.new(each(0..20))
  scatter = each(0.03, 0.3)
  expect fit(sampled(depth => 5.0 * depth + scatter * rng.normal())).size == 1
}

test "a line carries on across missing sensors" {
  expect fit(sampled(winter).filter(point => not (0.8 < point.depth < 1.3))).size == 4
}

fn division_cost(points: [Point], segments: [Segment]) -> F64 {
  segments.sum(segment => {
    own = points.filter(point => segment.top <= point.depth <= segment.bottom)
    errors = own.sum(point => (point.temperature - segment.temperature_at(point.depth)).powi(2))
    errors + line_cost * least_noise * least_noise
  })
}

fn every_division_cost(points: [Point]) -> List<F64> {
  if points.is_empty() { return [0.0] }

  var costs = List<F64>()
  for size in 2..=points.size {
    first = division_cost(points[..size], [fit_line(points[..size])])
    for rest in every_division_cost(points[size..]) { costs.push(first + rest) }
  }

  costs
}

test "every point is in one line, and no other division is cheaper" (sixteenths: [i8; 9]) {
  points =
    List.filled_by(9, at => Point { depth: F64(at) * 0.1, temperature: F64(sixteenths[at]) / 16.0 })
  segments = fit(points)
  expect segments.sum(segment => segment.count) == 9
  expect every_division_cost(points).all(cost => division_cost(points, segments) < cost + 0.000001)
}

test "fewer than two points give no line" { expect fit(sampled(winter)[..each(0, 1)]).is_empty() }
