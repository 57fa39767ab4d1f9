part of shopping

spec fn are_in_order(needs: [Need]) -> Bool {
  every i in 0..needs.size {
    every j in i..needs.size { needs[i].day.length <= needs[j].day.length }
  }
}

spec fn are_met(needs: [Need], bought: [Purchase], sizes: [ListedSize]) -> Bool {
  (every one in bought { sizes.has(one.size) }) and every need in needs {
    if has_size_for(sizes, need.day.length) { count_at(bought, need.day.length) >= need.count }
  }
}

spec fn outgrown_at(bought: [Purchase], length: Int) -> Int {
  bought.sum(one => if one.size.range.longest < length { one.count } else { 0 })
}

// However long the baby is, no more of these garments have been outgrown than of the others.
spec fn is_ahead(bought: [Purchase], other: [Purchase]) -> Bool {
  every length: Int { outgrown_at(bought, length) <= outgrown_at(other, length) }
}

// No size goes past `max_length`, so just beyond it every garment is outgrown.
proof fn ahead_is_fewer(bought: [Purchase], other: [Purchase]) {
  require is_ahead(bought, other)
  claim count_of(bought) <= count_of(other)

  prove outgrown_at(bought, max_length + 1) == count_of(bought)
  prove outgrown_at(other, max_length + 1) == count_of(other)
}

// What's missing at `length` is bought in a size that ends at `end`. The other list has as many
// that fit at `length`, and none of them lasts longer.
proof fn stays_ahead(
  before: [Purchase],
  after: [Purchase],
  other: [Purchase],
  length: Length,
  end: Length,
  missing: Int,
) {
  require is_ahead(before, other), length <= end
  require every one in before { one.size.range.shortest <= length }
  require every one in other {
    if one.size.range.shortest <= length <= one.size.range.longest { one.size.range.longest <= end }
  }

  require count_at(before, length) + missing <= count_at(other, length)
  require every later: Int {
    outgrown_at(after, later) == outgrown_at(before, later) + if end < later { missing } else { 0 }
  }

  claim is_ahead(after, other)

  prove every later: Int {
    if end < later { outgrown_at(after, later) <= outgrown_at(other, later) }
  } by {
    // All that we'd bought either fits at `length`, or is outgrown by then.
    prove outgrown_at(before, later) <= outgrown_at(before, length) + count_at(before, length)

    // All of theirs that fit at `length` are outgrown by `later`.
    prove outgrown_at(other, later) >= outgrown_at(other, length) + count_at(other, length)
  }
}

proof fn never_shrinks(days: Forecast) {
  claim every i in 0..days.size {
    every j in i..days.size { days[i].length <= days[j].length }
  }
}

proof fn only_purchases_count(lines: [Line], unsized: [Line], bought: [Purchase], kind: Str) {
  require lines.size == bought.size
  require every i, line in lines { line.kind == kind and line.purchase == bought[i] }
  require every line in unsized { line.purchase is none }
  claim of_kind(lines + unsized, kind) == bought
}

proof fn kinds_stay_apart(lines: [Line], more: [Line], kind: Str, asked: Str) {
  require every line in lines { line.kind != kind }
  require every line in more { line.kind == kind }
  claim of_kind(lines + more, asked)
    == if asked == kind { of_kind(more, kind) } else { of_kind(lines, asked) }
}

proof fn unwanted_needs_nothing(
  lines: [Line],
  kind: Str,
  days: [Day],
  garments: [Garment],
  wants: [Want],
  sizes: [ListedSize],
) {
  require every line in lines { line.kind != kind }
  require every want in wants { want.kind != kind }
  claim is_least_enough(of_kind(lines, kind), kind, days, garments, wants, sizes)
}

proof fn order_is_ignored(
  lines: [Line],
  sorted: [Line],
  kind: Str,
  days: [Day],
  garments: [Garment],
  wants: [Want],
  sizes: [ListedSize],
) {
  require is_permutation(sorted, lines)
  require is_least_enough(of_kind(lines, kind), kind, days, garments, wants, sizes)
  claim is_least_enough(of_kind(sorted, kind), kind, days, garments, wants, sizes)

  sums_ignore_order(lines, sorted, kind, one => one.count)
  prove every length: Int {
    count_at(of_kind(sorted, kind), length) == count_at(of_kind(lines, kind), length)
  } by {
    sums_ignore_order(
      lines,
      sorted,
      kind,
      one => if one.size.range.shortest <= length <= one.size.range.longest {
        one.count
      } else {
        0
      },
    )
  }
}

proof fn sums_ignore_order(lines: [Line], sorted: [Line], kind: Str, f: fn(Purchase) -> Int) {
  require is_permutation(sorted, lines)
  claim of_kind(sorted, kind).sum(f) == of_kind(lines, kind).sum(f)

  // Each side is a sum over the lines, and sorting doesn't change one of those.
  sum_by_lines(lines, kind, f)
}

proof fn sum_by_lines(lines: [Line], kind: Str, f: fn(Purchase) -> Int) {
  claim of_kind(lines, kind).sum(f)
    == lines.sum(line => if line.kind == kind and line.purchase is some(one) { f(one) } else { 0 })
}
