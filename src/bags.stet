// Sorts the garments into their bags, and chooses the bag to open next.
import time { Date }
import ./garment { Advice, Garment }
import ./names

// The bag for what the parents have bought.
pub const bought = "Bought"

pub fn is_bought(bag: Str) -> Bool { names.key(bag) == names.key(bought) }

pub data Item { garment: Garment, advice: Advice }

pub data Bag { name: Text, items: List<Item> }

// A bag, by its position, and the first day on which something in it can be worn.
pub data Opening { bag: Size, date: Date }

// Every item is in the one bag that has its name, and no bag has anything else.
pub spec fn are_bags_of(bags: [Bag], items: [Item]) -> Bool {
  bags.all_distinct(bag => bag.name)
    and (every item in items {
      any bag in bags { bag.name == item.garment.bag }
    })
    and every bag in bags {
      bag.items.size > 0 and bag.items == items.filter(item => item.garment.bag == bag.name)
    }
}

// The bags come in the order in which the parents first listed them.
pub fn pack(items: [Item]) -> List<Bag> {
  claim are_bags_of(result, items)

  items.group_by(item => copy item.garment.bag).map((name, inside) => Bag { name, items: inside })
}

pub fn Item.first_wear(self) -> Date? {
  if @advice is :wear(date) { date } else { none }
}

pub fn Bag.first_wear(self) -> Date? {
  claim if result is some(first) {
    any item in @items { item.advice == :wear(first) }
  }

  claim every item in @items {
    if item.advice is :wear(date) {
      result is some(first) and first.day_number() <= date.day_number()
    }
  }

  @items.filter_map(item => item.first_wear()).min_by(date => date.day_number())
}

// Having nothing to wear isn't enough, since what's kept for later may be worn after the estimate.
pub fn Bag.goes_whole(self, opened: Set<Text>) -> Bool {
  claim result
    == not (opened.has(@name) or @items.any(item => item.advice is :wear(_) | :too_early))

  not opened.has(@name) and @items.all(item => item.advice.is_pass_along())
}

// Of two bags that are needed on the same day, this chooses the one that's listed first.
pub fn next_opening(bags: [Bag], opened: Set<Text>) -> Opening? {
  claim if result is some(next) {
    next.bag < bags.size
      and not opened.has(bags[next.bag].name)
      and bags[next.bag].first_wear() == next.date
  }

  // Nothing that could be worn sooner is left waiting in another bag.
  claim every bag in bags {
    if not opened.has(bag.name) and bag.first_wear() is some(date) {
      result is some(next) and next.date.day_number() <= date.day_number()
    }
  }

  var soonest: Opening? = none
  for position, bag in bags {
    if opened.has(bag.name) { continue }
    date = bag.first_wear() else continue
    if soonest is some(best) and best.date.day_number() <= date.day_number() { continue }
    soonest = Opening { bag: position, date }
  }

  soonest
}
