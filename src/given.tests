// The last sensor is at 2.3 m.
const short_chain = Chain { sensors: 24, per_line: 8, spacing: 0.1 }

test "a top starts at its profile, or else at the first" {
  expect read_sheet([], short_chain).is_empty()
  expect read_sheet(["0.5", "0@2", "2.3@900"], short_chain)
    == Map.of_pairs([(1, 0.5), (2, 0), (900, 2.3)])
}

test "a depth has to be on the chain, in whole millimeters" {
  value: Text = each("-0.001", "2.301", "0.5001", "", "@2", "0,5", "0.5m", " 0.5", "nan", "1e99")
  expect read_sheet([value], short_chain) fails :bad_depth
}

test "a profile number is digits alone, and at least 1" {
  profile = each("", "0", "-1", "+1", "1.0", "x", "2@3", " 2", "1_000")
  expect read_sheet(["0.5@{profile}"], short_chain) fails :bad_profile
}

test "profile numbers have to rise" {
  expect read_sheet(["0.5", each("0.6", "0.6@1")], short_chain) fails :not_rising
  expect read_sheet(["0.5@10", each("0.6", "0.6@9", "0.6@010")], short_chain) fails :not_rising
}

test "a profile number may be past the end of any log" {
  huge = "9".repeat(30)
  expect read_sheet(["0.5", "0.6@{huge}", "0.7@1{huge}"], short_chain) == Map.of_pairs([(1, 0.5)])
  expect read_sheet(["0.6@{huge}", "0.7@2"], short_chain) fails :not_rising
}

// The profile is cold enough to use a given top, whatever depths it's said to have.
const cold: List<Reading> = [:good(-20), :good(-1.8)]
const seen = Boundaries { surface: 0.3, ice_top: 0.5, ice_bottom: 1.5 }

test "a profile's own top stands if it's within 0.06 m of the given one" {
  expect apply(each(0.44, 0.5, 0.56), seen, cold) == (seen, :confirmed)
  top: Meters = each(0.439, 0.561)
  expect apply(top, seen, cold) == (Boundaries { ..seen, ice_top: top }, :replaced)
}

test "a surface below the given top is emptied, and so is a bottom at or above it" {
  expect apply(0.3, seen, cold).0.snow() == 0 and apply(1.499, seen, cold).0.ice() == 0.001
  expect apply(0.299, seen, cold).0 == Boundaries { ..seen, surface: none, ice_top: 0.299 }
  expect apply(1.5, seen, cold).0 == Boundaries { ..seen, ice_top: 1.5, ice_bottom: none }
}

test "a given top fills a gap, unless the good readings are too uniform" {
  own = Boundaries { ..seen, ice_top: none }
  expect apply(0.5, own, [:good(-2.5001), :good(-0.0001)]) == (seen, :filled)
  uniform: List<Reading> = each(
    [:good(-2.5001), :good(-0.0002)],
    [:good(-2.5), :good(5)],
    [:stuck(-20), :spike(-20), :good(-1.8)],
    [:missing],
  )
  expect apply(0.5, own, uniform) == (own, :own)
}
