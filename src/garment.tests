import ./fixtures { bodysuit, date, steady_growth, summer, winter }

test "both ends of the maker's range fit" {
  expect bodysuit(56, 62).fits(each(560_000, 620_000))
  expect not bodysuit(56, 62).fits(each(559_999, 620_001))
}

test "a garment is worn from the first day that it fits in its season" {
  expect bodysuit(56, 62).advice(steady_growth()) == :wear(date("2027-03-02"))
  expect bodysuit(62, 68, summer).advice(steady_growth()) == :wear(date("2027-06-01"))
}

test "a winter garment that fits only in summer is passed along" {
  expect bodysuit(62, 68, winter).advice(steady_growth()) == :out_of_season
}

test "only the remaining days count, and one is enough" {
  snug = bodysuit(50, 62, winter)
  expect snug.advice(steady_growth("2027-02-28")) == :wear(date("2027-02-28"))
  expect snug.advice(steady_growth(each("2027-03-01", "2027-05-01"))) == :out_of_season
  expect snug.advice(steady_growth("2027-05-02")) == :outgrown
}

test "what isn't outgrown when the estimate ends is kept" {
  expect bodysuit(74, 80, winter).advice(steady_growth()) == :too_early
  expect bodysuit(86, 92).advice(steady_growth()) == :too_early
  expect bodysuit(74, 79, winter).advice(steady_growth()) == :out_of_season
}
