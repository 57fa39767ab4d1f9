import ./fixtures { bodysuit, date }

fn item(bag: Str, advice: Advice) -> Item {
  Item { garment: Garment { ..bodysuit(50, 56), bag }, advice }
}

fn four_bags() -> List<Bag> {
  pack([
    item("Ann", :wear(date("2027-05-01"))),
    item("Bo", :wear(date("2027-06-01"))),
    item("Cy", :outgrown),
    item("Bo", :wear(date("2027-03-01"))),
    item("Di", :wear(date("2027-05-01"))),
    item("Cy", :too_early),
  ])
}

test "bags keep the order of the list" {
  sizes = four_bags().map(bag => "{bag.name} {bag.items.size}")
  expect sizes == ["Ann 1", "Bo 2", "Cy 2", "Di 1"]
}

test "the next bag is the one that's needed soonest" {
  expect next_opening(four_bags(), Set()) == Opening { bag: 1, date: date("2027-03-01") }
}

test "an opened bag is passed over, and a tie goes to the first listed" {
  expect next_opening(four_bags(), Set.of(["Bo"])) == Opening { bag: 0, date: date("2027-05-01") }
}

test "a bag with nothing to wear is never next" {
  expect next_opening(four_bags(), Set.of(["Ann", "Bo", "Di"])) is none
  expect next_opening([], Set()) is none
}
