import ./fixtures { no_bags, plan_on, three_bags }
import ./lists
import ./model { Answer, Family, written }

test "the report gives the next bag, the shortages and what to pass along" {
  expected = """
    Baby clothes from 20 Feb 2027 to 28 Oct 2027

    Open next
      Bo  needed from 2 Mar 2027, for 4 × bodysuit

    Still needed
      Feb 2027  1 × bodysuit
                1 × coat
      Mar 2027  (only 3 × bodysuit on 1 Mar)
      May 2027  (no bodysuit on 2 May)
      Jun 2027  4 × bodysuit
      Jul 2027  4 × bodysuit
      Aug 2027  4 × bodysuit
      Sep 2027  4 × bodysuit
      Oct 2027  4 × bodysuit

    Pass along
      Ann  1 × coat, red (wren 6M): wrong season
      Bo   1 × hat (Lune 3m): wrong season

    """
  expect text(plan_on("2027-02-20", three_bags()), Set.of(["Ann"])) == expected
}

test "a bag that was outgrown unopened is passed along, and isn't next" {
  report = text(plan_on("2027-03-03", three_bags()), Set())
  expect report.contains("Bo  needed now, for 4 × bodysuit\n")
  expect report.contains("Ann  3 × bodysuit (Wren newborn): outgrown\n")
}

test "the same day of a later month isn't now" {
  report = text(plan_on("2027-02-02", three_bags()), Set.of(["Ann"]))
  expect report.contains("Bo  needed from 2 Mar 2027, for 4 × bodysuit\n")
}

test "an empty section says so" {
  expected = """
    Baby clothes from 20 Feb 2027 to 28 Oct 2027

    Open next
      No unopened bag has anything to wear by 28 Oct 2027.

    Still needed
      Nothing, up to 28 Oct 2027.

    Pass along
      Nothing yet.

    """
  expect text(plan_on("2027-02-20", no_bags()), Set()) == expected
}

// The model's headings in one answer are all of one width.
fn printed(title: Str, answer: Answer, if_empty: Str) -> Text {
  if answer.is_empty() { return "\n{title}\n  {if_empty}\n" }
  entries = answer.map(((heading, lines)) => {
    "  {heading}  " + lines.join("\n" + " ".repeat(heading.size + 4))
  })

  "\n{title}\n{entries.join("\n")}\n"
}

test "the printed plan says what the model works out, word for word" (family: Family) {
  model = family.model()
  end = written(model.dates[model.dates.size - 1])
  expect text(family.plan(), family.opened_bags())
    == "Baby clothes from {written(model.today)} to {end}\n"
      + printed("Open next", model.open_next(), "No unopened bag has anything to wear by {end}.")
      + printed("Still needed", model.still_needed(), "Nothing, up to {end}.")
      + printed("Pass along", model.pass_along(), "Nothing yet.")
}

test "a kind that was pasted with a character that can't be seen isn't short" {
  kind = each("warm\u{a0}hat", "warm hat\u{200b}", "\u{200e}warm hat")
  sources = lists.Sources {
    ..three_bags(),
    garments: "bag,kind,count,maker,label,season\nAnn,{kind},1,Wren,newborn,any",
    wanted: "kind,count,season\nwarm hat,1,winter",
  }

  expect still_needed(plan_on("2027-02-20", sources)).entries == []
}
