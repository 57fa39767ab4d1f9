import ./fixtures { bodysuit, date, steady_growth, summer, winter }

// In March the baby grows from 55.9 to 58.9 cm.
fn in_march(garments: [Garment], wanted: Int, today: Str = "2027-03-01") -> Supply {
  want = Want { kind: "bodysuit", season: season.all_year, season_name: "any", count: wanted }
  months(steady_growth(today))[0].supply("bodysuit", garments, [want])
}

fn several(count: Int, from_cm: Int, to_cm: Int) -> Garment {
  Garment { ..bodysuit(from_cm, to_cm), count }
}

test "the forecast is split into calendar months" {
  sizes = months(steady_growth("2027-07-30")).map(month => ("{month.name()}", month.days.size))
  expect sizes == [("2027-07", 2), ("2027-08", 31), ("2027-09", 30), ("2027-10", 28)]
}

test "the shortage is what's wanted minus what suits, and never below zero" {
  expect [0, 3, 4, 7].map(wanted => in_march([several(3, 50, 62)], wanted).shortage) == [0, 0, 1, 4]
}

test "the wrong size, season or kind doesn't count" {
  others = [bodysuit(59, 68), bodysuit(50, 62, summer), Garment { ..bodysuit(50, 62), kind: "hat" }]
  expect in_march(others, 2).suitable == 0
}

test "the days of this month that are over don't count" {
  expect in_march([bodysuit(50, 56)], 1, today: "2027-03-02").shortage == 0
  expect in_march([bodysuit(50, 56)], 1, today: "2027-03-03").shortage == 1
}

test "a count is wanted only in its season" {
  wants = [
    Want { kind: "hat", season: winter, season_name: "winter", count: 2 },
    Want { kind: "hat", season: summer, season_name: "summer", count: 1 },
    Want { kind: "bib", season: season.all_year, season_name: "any", count: 9 },
  ]
  wanted = months(steady_growth()).map(month => month.supply("hat", [], wants).wanted)
  expect wanted == [2, 2, 0, 0, 0, 1, 1, 1, 0, 0]
}

test "running low partway through a month is pointed out" {
  march = in_march([several(5, 50, 56), several(2, 50, 62)], 6)
  expect march.shortage == 0 and march.lean_day == LeanDay { date: date("2027-03-03"), count: 2 }
}

test "there's no warning if the next size takes over, or the shortage says it all" {
  expect in_march([several(6, 50, 56), several(6, 56, 62)], 6).lean_day is none
  expect in_march([several(2, 50, 62)], 6).lean_day is none
}
