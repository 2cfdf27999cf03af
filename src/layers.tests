// Samples, every 2 cm down to 3 m, straight lines between these depths and temperatures.
fn through(corners: [(F64, F64)]) -> List<Point> {
  List.filled_by(151, at => {
    depth = F64(at) * 0.02
    var temperature = corners[0].1
    for i in 1..corners.size {
      share = (depth - corners[i - 1].0) / (corners[i].0 - corners[i - 1].0)
      temperature += (corners[i].1 - corners[i - 1].1) * share.clamp(0.0, 1.0)
    }

    Point { depth, temperature }
  })
}

// Shows the surface, the top of the ice and its bottom, with ? for those that weren't found.
fn found(points: [Point]) -> Text {
  proposal = propose(points, 0.02)
  [proposal.surface, proposal.ice_top, proposal.ice_bottom]
    .map(found => found.map(bend => bend.depth.to_fixed(2)) else "?")
    .join(" ")
}

const winter = [(0.41, -30.0), (0.63, -16.0), (2.15, -1.8)]

test "a winter profile has three boundaries, which may fall between sensors" {
  expect found(through(winter)) == "0.41 0.63 2.15"
}

test "a bend that weather made inside the snow or the ice isn't a boundary" {
  expect found(through([(0.41, -10.0), (0.51, -19.0), (0.71, -12.0), (2.15, -1.8)]))
    == "0.41 0.71 2.15"
  expect found(through([(0.41, -35.0), (0.63, -15.0), (1.1, -8.0), (2.15, -1.8)]))
    == "0.41 0.63 2.15"
}

test "one straight line from the air to the sea is bare ice" {
  expect found(through([(0.41, -30.0), (2.15, -1.8)])) == "0.41 0.41 2.15"
}

test "snow on ice that's as warm as the sea isn't taken for thin ice" {
  expect found(through([(0.41, -15.0), (0.71, -1.8)])) == "0.41 ? ?"
}

test "a chain that stops short of the air or the sea shows the other boundaries" {
  expect found(through(winter)[23..]) == "? 0.63 2.15"
  expect found(through(winter)[..90]) == "0.41 0.63 ?"
  expect found(through(winter)[50..]) == "? ? 2.15"
}

test "sensors that failed at the end of the chain don't move the bottom" {
  expect found(through(winter + [(2.6, -1.8), (2.62, 0.0)])) == "0.41 0.63 2.15"
}

test "a sensor that's a little off, in the air, the ice or the sea, isn't a boundary" {
  var points = through(winter)
  points[each(8, 60, 100, 130)].temperature += each(-0.45, 0.45)
  expect found(points) == "0.41 0.63 2.15"
}

test "bare ice may be curved" {
  expect found(through([(0.41, -30.0), (0.91, -19.0), (2.15, -1.8)])) == "0.41 0.41 2.15"
}

test "snow on warm ice isn't taken for ice when the air is uneven either" {
  expect found(through([(0.2, -13.0), (0.22, -15.0), (0.51, -15.0), (0.81, -1.8)])) == "? ? ?"
}

test "the front of autumn's cold, on its way down through warm ice, isn't the bottom" {
  expect found(through([(0.41, -12.0), (0.63, -4.0), (1.2, -2.0), (1.9, -1.8)])) == "0.41 0.63 ?"
}

test "a thaw that's soaking down into the snow isn't the top of the ice" {
  expect found(through([(0.41, 0.0), (0.55, -3.5), (0.85, -4.5), (2.15, -4.5)])) == "0.41 ? ?"
}

test "ice isn't called bare if a missing line could hide its top" {
  bare = through([(0.41, -30.0), (2.15, -1.8)])
  expect found(bare.filter(point => not (0.6 < point.depth < 0.9))) == "0.41 ? 2.15"
  expect found(bare.filter(point => not (1.3 < point.depth < 1.6))) == "0.41 0.41 2.15"
}

test "a summer profile shows nothing" {
  expect found(through([(0.6, 0.2), (2.15, -1.6)])) == "? ? ?"
  expect found(through([(0.0, -1.8)])[..each(0, 1, 2, 151)]) == "? ? ?"
}

test "snow has to slope by 8 °C/m" {
  expect found(through([(0.4, -8.24), (0.8, -5.0), (2.3, -1.8)])) == "0.40 0.80 2.30"
  expect found(through([(0.4, -8.16), (0.8, -5.0), (2.3, -1.8)])) == "? ? 2.30"
}

test "ice has to slope by 2 °C/m" {
  expect found(through([(0.4, -10.0), (0.6, -3.9), (1.6, -1.8)])) == "0.40 0.60 1.60"
  expect found(through([(0.4, -10.0), (0.6, -3.7), (1.6, -1.8)])) == "0.40 ? ?"
}

test "bare ice has to be 0.6 m thick" {
  expect found(through([(0.4, -15.0), (1.04, -1.8)])) == "0.40 0.40 1.04"
  expect found(through([(0.4, -15.0), (0.98, -1.8)])) == "0.40 ? ?"
}

test "the bottom is only found over seawater, from -2.5 to -1 °C" {
  expect found(through(winter[..2] + [(2.15, each(-2.49, -1.01))])) == "0.41 0.63 2.15"
  expect found(through(winter[..2] + [(2.15, each(-2.51, -0.99))])) == "0.41 0.63 ?"
}
