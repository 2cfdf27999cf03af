// Returns the positions of the jumps among sightings that are `interval` apart.
fn jumps(interval: Duration, depths: [Meters?]) -> List<Int> {
  track = List.filled_by(depths.size, at => Sighting {
    time: Moment.epoch() + interval * at,
    depth: depths[at],
  })

  is_jump = find_jumps(track)
  List.filled_by(depths.size, at => Int(at)).filter(at => is_jump[at])
}

test "steady growth isn't a jump" {
  expect jumps(24h, List<Meters?>.filled_by(40, day => Meters.units(1000 + 30 * day))).is_empty()
}

test "one stray sighting is a jump wherever it falls, and the others aren't" {
  var depths: List<Meters?> = [2.0, 2.01, none, 2.0, 2.02, 2.01]
  stray = each(0..6)
  depths[stray] = 1.5
  expect jumps(6h, depths) == [stray]
}

test "a fall of snow isn't a jump" {
  expect jumps(6h, List<Meters?>.filled_by(200, at => if at < 100 { 0.7 } else { 0.3 })).is_empty()
}

test "the ice may have melted during a summer in which it wasn't seen" {
  expect jumps(24h, [2.0, 2.0, 2.0, 2.0, 2.0] + List<Meters?>.filled(60, none) + [1.2]).is_empty()
}

test "two sightings can't overrule a third" { expect jumps(6h, [2.0, 1.0, 2.0]).is_empty() }

test "two depths agree within 6 cm, plus 2 cm for each day between them" {
  expect jumps(0s, [2.0, 2.0, 2.0, 2.0, each(1.94, 2.06)]).is_empty()
  expect jumps(0s, [2.0, 2.0, 2.0, 2.0, each(1.939, 2.061)]) == [4]
  expect not is_jump_after(48h, 2.1) and is_jump_after(48h, 2.101)
}

// Three sightings at 2 m are followed by one at `depth`.
fn is_jump_after(elapsed: Duration, depth: Meters) -> Bool {
  earlier = List.filled(3, Sighting { time: Moment.epoch(), depth: 2.0 })
  find_jumps(earlier + [Sighting { time: Moment.epoch() + elapsed, depth }])[3]
}

test "only the sightings within five days get a say" {
  expect is_jump_after(120h, 1.0) and not is_jump_after(121h, 1.0)
}

test "a jump has to be outvoted by more than two to one" {
  expect jumps(0s, [1.0, 1.0, 2.0, 2.0, 2.0, 2.0]).is_empty()
  expect jumps(0s, [1.0, 1.0, 2.0, 2.0, 2.0, 2.0, 2.0]) == [0, 1]
}
