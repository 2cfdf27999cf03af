// The last sensor is at 2.3 m.
const short_chain = Chain { sensors: 24, per_line: 8, spacing: 0.1 }

test "a top starts at its profile, or else at the first" {
  expect read_sheet([], short_chain).is_empty()
  expect read_sheet(["0.5", "0@2", "2.3@900"], short_chain)
    == Map.of_pairs([(1, 0.5), (2, 0), (900, 2.3)])
}

test "a depth has to be on the chain, in whole millimeters" {
  value: Text = each("-0.001", "2.301", "0.5001", "", "@2", "0,5", "0.5m", " 0.5", "nan", "1e99")
  expect read_sheet([value], short_chain) fails :bad_depth
}

test "a profile number is digits alone, and at least 1" {
  profile = each("", "0", "-1", "+1", "1.0", "x", "2@3", " 2", "1_000")
  expect read_sheet(["0.5@{profile}"], short_chain) fails :bad_profile
}

test "profile numbers have to rise" {
  expect read_sheet(["0.5", each("0.6", "0.6@1")], short_chain) fails :not_rising
  expect read_sheet(["0.5@10", each("0.6", "0.6@9", "0.6@010")], short_chain) fails :not_rising
}

test "a profile number may be past the end of any log" {
  huge = "9".repeat(30)
  expect read_sheet(["0.5", "0.6@{huge}", "0.7@1{huge}"], short_chain) == Map.of_pairs([(1, 0.5)])
  expect read_sheet(["0.6@{huge}", "0.7@2"], short_chain) fails :not_rising
}

// The profile is cold enough to use a given top, whatever depths it's said to have.
const cold: List<Reading> = [:good(-20), :good(-1.8)]
const seen = Boundaries { surface: 0.3, ice_top: 0.5, ice_bottom: 1.5 }

test "a profile's own top stands if it's within 0.06 m of the given one" {
  expect apply(each(0.44, 0.5, 0.56), seen, cold) == (seen, :confirmed)
  top: Meters = each(0.439, 0.561)
  expect apply(top, seen, cold) == (Boundaries { ..seen, ice_top: top }, :replaced)
}

test "a surface below the given top is emptied, and so is a bottom at or above it" {
  expect apply(0.3, seen, cold).0.snow() == 0 and apply(1.499, seen, cold).0.ice() == 0.001
  expect apply(0.299, seen, cold).0 == Boundaries { ..seen, surface: none, ice_top: 0.299 }
  expect apply(1.5, seen, cold).0 == Boundaries { ..seen, ice_top: 1.5, ice_bottom: none }
}

test "a given top fills a gap, unless the good readings are too uniform" {
  own = Boundaries { ..seen, ice_top: none }
  expect apply(0.5, own, [:good(-2.5001), :good(-0.0001)]) == (seen, :filled)
  uniform: List<Reading> = each(
    [:good(-2.5001), :good(-0.0002)],
    [:good(-2.5), :good(5)],
    [:stuck(-20), :spike(-20), :good(-1.8)],
    [:missing],
  )
  expect apply(0.5, own, uniform) == (own, :own)
}

const four = Chain { sensors: 4, per_line: 4, spacing: 0.1 }

// The air is at 0 m, and the top of the ice at 0.1 m.
fn ice_at(top: Temperature, air: Temperature = -5) -> List<Reading> {
  [:good(air), :good(top), :good(-1.8), :good(-1.8)]
}

fn depths_in_force(sheet: [Text], history: [List<Reading>]) -> List<Meters?> {
  follow(read_sheet(sheet, four), history, four).map(top => in_force(top))
}

test "a thaw ends a given top for good" {
  history = [ice_at(-2.5001), ice_at(-1), ice_at(-0.9999), ice_at(-9)]
  expect depths_in_force(["0.1"], history) == [0.1, 0.1, none, none]
}

test "warmth doesn't count until the ice has frozen, since the top's own start" {
  expect depths_in_force(["0.1"], [ice_at(0), ice_at(-2.5), ice_at(0)]) == [0.1, 0.1, 0.1]
  expect depths_in_force(["0.1@2"], [ice_at(-9), ice_at(0)]) == [none, 0.1]
  expect depths_in_force(["0.1", "0.1@2"], [ice_at(-9), ice_at(0)]) == [0.1, 0.1]
}

test "the next top starts after a thaw, and freezes and thaws afresh" {
  history = [ice_at(-9), ice_at(0), ice_at(0), ice_at(-9), ice_at(0)]
  expect depths_in_force(["0.1", "0.05@3"], history) == [0.1, none, 0.05, 0.05, none]
}

test "there's no thaw while a good reading is -12 °C or colder" {
  history = [ice_at(-9), ice_at(0, air: -12), ice_at(0, air: -11.9999)]
  expect depths_in_force(["0.1"], history) == [0.1, 0.1, none]
}

test "the ice is read by the first good sensor at or below the top" {
  history = [ice_at(-9), ice_at(0)]
  expect depths_in_force([each("0.001", "0.1")], history)[1] is none
  expect depths_in_force([each("0", "0.101")], history)[1] is not none

  failed: Reading = each(:missing, :stuck(0), :spike(0), :out_of_range(85), :stuck(-20))
  expect depths_in_force(["0.1"], [ice_at(-9), [:good(0), failed, :good(-2), :good(0)]])[1] == 0.1
  expect depths_in_force(["0.1"], [ice_at(-9), [:good(0), failed, failed, failed]])[1] == 0.1
  expect depths_in_force(["0.1"], [ice_at(-9), [:good(0), failed, failed, :good(0)]])[1] is none
}
