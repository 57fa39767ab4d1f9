import system { FakeDisk }
import ./app { App }
import ./fixtures {
  baby_folder, disk_with, example, late_bags, late_bags_with_coats, no_bags, plan_on, three_bags,
  two_vests,
}
import ./lists
import ./model { Answer, Family, written }

test "the report gives the next bag, the shortages, what to buy and what to pass along" {
  expected = """
    Baby clothes from 20 Feb 2027 to 28 Oct 2027

    Open next
      Bo  needed from 2 Mar 2027, for 4 × bodysuit

    Still needed
      Feb 2027  1 × bodysuit
                1 × coat
      Mar 2027  (only 3 × bodysuit on 1 Mar)
      May 2027  (no bodysuit on 2 May)
      Jun 2027  4 × bodysuit
      Jul 2027  4 × bodysuit
      Aug 2027  4 × bodysuit
      Sep 2027  4 × bodysuit
      Oct 2027  4 × bodysuit

    To buy
      now              1 × bodysuit, Lune 3m (54–60 cm), for 10 days
                       1 × coat, Lune 3m (54–60 cm), for 9 days
      from 2 May 2027  4 × bodysuit, Wren 6m (62–68 cm), for 60 days
      from 1 Jul 2027  bodysuit, no size listed, for 120 days

    Pass along
      Ann  1 × coat, red (wren 6M): wrong season
      Bo   1 × hat (Lune 3m): wrong season

    """
  expect text(plan_on("2027-02-20", three_bags()), Set.of(["Ann"])) == expected
}

test "a bag that was outgrown unopened is passed along, and isn't next" {
  report = text(plan_on("2027-03-03", three_bags()), Set())
  expect report.contains("Bo  needed now, for 4 × bodysuit\n")
  expect report.contains("Ann  the whole bag, unopened (4 garments)\n")
}

test "the same day of a later month isn't now" {
  report = text(plan_on("2027-02-02", three_bags()), Set.of(["Ann"]))
  expect report.contains("Bo  needed from 2 Mar 2027, for 4 × bodysuit\n")
}

test "an empty section says so" {
  expected = """
    Baby clothes from 20 Feb 2027 to 28 Oct 2027

    Open next
      No unopened bag has anything to wear by 28 Oct 2027.

    Still needed
      Nothing, up to 28 Oct 2027.

    To buy
      Nothing, up to 28 Oct 2027.

    Pass along
      Nothing yet.

    """
  expect text(plan_on("2027-02-20", no_bags()), Set()) == expected
}

fn printed(title: Str, answer: Answer, if_empty: Str) -> Text {
  if answer.is_empty() { return "\n{title}\n  {if_empty}\n" }
  width = answer.map(((heading, _)) => heading.size).max() else 0
  entries = answer.map(((heading, lines)) => {
    "  {heading.pad_end(width)}  " + lines.join("\n" + " ".repeat(width + 4))
  })

  "\n{title}\n{entries.join("\n")}\n"
}

test "the printed plan says what the model works out, word for word" (family: Family) {
  model = family.model()
  end = written(model.dates[model.dates.size - 1])
  expect text(family.plan(), family.opened_bags())
    == "Baby clothes from {written(model.today)} to {end}\n"
      + printed("Open next", model.open_next(), "No unopened bag has anything to wear by {end}.")
      + printed("Still needed", model.still_needed(), "Nothing, up to {end}.")
      + printed("To buy", model.to_buy(), "Nothing, up to {end}.")
      + printed("Pass along", model.pass_along(), "Nothing yet.")
}

test "a kind that was pasted with a character that can't be seen isn't short" {
  kind = each("warm\u{a0}hat", "warm hat\u{200b}", "\u{200e}warm hat")
  sources = lists.Sources {
    ..three_bags(),
    garments: "bag,kind,count,maker,label,season\nAnn,{kind},1,Wren,newborn,any",
    wanted: "kind,count,season\nwarm hat,1,winter",
  }

  expect still_needed(plan_on("2027-02-20", sources)).entries == []
}

test "the example's shopping list comes between what's needed and what to pass along" {
  expected = """
    To buy
      now               3 × trousers, Petit Lune 3 months (54–60 cm), for 17 days
                        2 × cardigan, Petit Lune 3 months (54–60 cm), for 53 days
                        1 × warm hat, Petit Lune 3 months (54–60 cm), for 8 days
                        1 × snowsuit, Petit Lune 3 months (54–60 cm), for 17 days
      from 1 Mar 2027   2 × bodysuit, Petit Lune 6 months (60–67 cm), for 9 days
      from 26 Mar 2027  1 × warm hat, Little Wren 3-6 months (61–68 cm), for 6 days
      from 1 Jul 2027   3 × romper, Nordvik 74 (68–74 cm), for 61 days
      from 15 Oct 2027  3 × bodysuit, Little Wren 9-12 months (72–80 cm), for 22 days
      from 29 Nov 2027  1 × sleepsuit, Little Wren 9-12 months (72–80 cm), for 93 days
    """
  sections = text(plan_on("2027-01-07", example()), Set()).split_text("\n\n").list()
  expect sections[2].starts_with("Still needed\n") and sections[4].starts_with("Pass along\n")
  expect sections[3] == expected
}

test "a line gives a first size's range, the days that no size fits, and one day as such" {
  (from, gap, date, days) = each(("58", "9 days", "10 Feb", 21), ("56.4", "1 day", "2 Feb", 29))
  var sources = two_vests()
  sources.sizes = sources.sizes.replace("55,62", "{from},62")
  expect to_buy(plan_on("2027-01-07", sources)).entries == [
    Entry { heading: "now", lines: ["3 × vest, Wren newborn (up to 56 cm), for 25 days"] },
    Entry { heading: "from 1 Feb 2027", lines: ["vest, no size listed, for {gap}"] },
    Entry {
      heading: "from {date} 2027",
      lines: ["3 × vest, Wren 3m ({from}–62 cm), for {days} days"],
    },
  ]
}

const jo_and_kit_go_whole = """
  Pass along
    Jo   the whole bag, unopened (5 garments)
    Sam  1 × vest (Lune 1m): outgrown
    Kit  the whole bag, unopened (1 garment)

  """

test "an unopened bag with nothing left to wear has one line, in its own place" {
  expected = """
    Baby clothes from 1 Feb 2027 to 22 Mar 2027

    Open next
      Sam  needed now, for 3 × vest

    Still needed
      Mar 2027  (no vest on 3 Mar)

    To buy
      from 3 Mar 2027  vest, no size listed, for 20 days

    {jo_and_kit_go_whole}
    """
  expect text(plan_on("2027-02-01", late_bags()), Set()) == expected
}

test "a bag goes whole only after the last day on which something in it can be worn" {
  last_day = text(plan_on("2027-01-21", late_bags()), Set())
  expect last_day.contains("Open next\n  Jo  needed now, for 2 × vest\n")
  expect last_day.ends_with("Pass along\n  Jo  3 × romper, lemons (Wren 3m): wrong season\n")

  day_after = text(plan_on("2027-01-22", late_bags()), Set())
  expect day_after.contains("Open next\n  Sam  needed from 26 Jan 2027, for 3 × vest\n")
  expect day_after.ends_with(jo_and_kit_go_whole)
}

test "once all is outgrown, no bag is next and every bag goes whole" {
  report = text(plan_on("2027-03-03", late_bags()), Set())
  expect report.contains("Open next\n  No unopened bag has anything to wear by 22 Mar 2027.\n")
  expect report.ends_with("""
    Pass along
      Jo   the whole bag, unopened (5 garments)
      Sam  the whole bag, unopened (4 garments)
      Kit  the whole bag, unopened (1 garment)

    """)
}

test "Bought never goes whole" with Fs, Disk, FileInfo, FileControl = FakeDisk.new() {
  sources = lists.Sources {
    ..late_bags(),
    bought: "kind,count,maker,label,season\nvest,2,Lune,1m,any",
  }

  Fs.files = disk_with(sources).files
  app = App.load(baby_folder("2027-02-01"))
  expect text(app.plan, app.opened).ends_with("""
    Pass along
      Jo      the whole bag, unopened (5 garments)
      Sam     1 × vest (Lune 1m): outgrown
      Kit     the whole bag, unopened (1 garment)
      Bought  2 × vest (Lune 1m): outgrown

    """)
}

test "a bag with something to keep for after the estimate doesn't go whole" {
  expect text(plan_on("2027-02-01", late_bags_with_coats()), Set()).ends_with("""
    Pass along
      Jo   2 × vest (Lune 1m): outgrown
           3 × romper, lemons (Wren 3m): wrong season
      Sam  1 × vest (Lune 1m): outgrown
      Kit  the whole bag, unopened (1 garment)

    """)
}
