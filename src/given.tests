// The last sensor is at 2.3 m.
const short_chain = Chain { sensors: 24, per_line: 8, spacing: 0.1 }

test "a top starts at its profile, or else at the first" {
  expect read_sheet([], short_chain).is_empty()
  expect read_sheet(["0.5", "0@2", "2.3@900"], short_chain)
    == Map.of_pairs([(1, 0.5), (2, 0), (900, 2.3)])
}

test "a depth has to be on the chain, in whole millimeters" {
  value: Text = each("-0.001", "2.301", "0.5001", "", "@2", "0,5", "0.5m", " 0.5", "nan", "1e99")
  expect read_sheet([value], short_chain) fails :bad_depth
}

test "a profile number is digits alone, and at least 1" {
  profile = each("", "0", "-1", "+1", "1.0", "x", "2@3", " 2", "1_000")
  expect read_sheet(["0.5@{profile}"], short_chain) fails :bad_profile
}

test "profile numbers have to rise" {
  expect read_sheet(["0.5", each("0.6", "0.6@1")], short_chain) fails :not_rising
  expect read_sheet(["0.5@10", each("0.6", "0.6@9", "0.6@010")], short_chain) fails :not_rising
}

test "a profile number may be past the end of any log" {
  huge = "9".repeat(30)
  expect read_sheet(["0.5", "0.6@{huge}", "0.7@1{huge}"], short_chain) == Map.of_pairs([(1, 0.5)])
  expect read_sheet(["0.6@{huge}", "0.7@2"], short_chain) fails :not_rising
}
