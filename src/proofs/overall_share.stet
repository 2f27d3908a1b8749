// Why the search misses nothing. A kept choice covers a dropped one, as it's no worse and has no
// less surplus, and that stays so whatever is added to both for the later stretches.
part of overall_share

// A Choice's figures, with no limit on their size.
spec data Tally { bay_counts: List<Size>, cars: Int, painted: Int, holding: Int, surplus: Int }

spec fn tally_of(choice: Choice) -> Tally {
  Tally {
    bay_counts: choice.bay_counts,
    cars: choice.cars.value(),
    painted: choice.painted,
    holding: choice.holding,
    surplus: choice.surplus,
  }
}

spec fn joined(a: Tally, b: Tally) -> Tally {
  Tally {
    bay_counts: a.bay_counts + b.bay_counts,
    cars: a.cars + b.cars,
    painted: a.painted + b.painted,
    holding: a.holding + b.holding,
    surplus: a.surplus + b.surplus,
  }
}

spec fn beats(a: Tally, b: Tally) -> Bool {
  if a.cars != b.cars { return a.cars > b.cars }
  if a.painted != b.painted { return a.painted < b.painted }
  if a.holding != b.holding { return a.holding > b.holding }
  a.bay_counts > b.bay_counts
}

spec fn covers(a: Tally, b: Tally) -> Bool { a.surplus >= b.surplus and not beats(b, a) }

spec fn is_covered(kept: [Choice], other: Tally) -> Bool {
  any choice in kept { covers(tally_of(choice), other) }
}

spec fn get_better(kept: [Choice]) -> Bool {
  every i in 0..kept.size {
    every j in 0..i { not beats(tally_of(kept[j]), tally_of(kept[i])) }
  }
}

spec fn is_by_count(menu: [Choice]) -> Bool {
  every count, choice in menu {
    choice.bay_counts.size == 1 and choice.bay_counts[0] == count
  }
}

// Each of the first `done` counts is on its stretch's menu.
spec fn are_on(menus: [List<Choice>], counts: [Size], done: Int) -> Bool {
  0 <= done <= min(menus.size, counts.size) and every at in 0..done { counts[at] < menus[at].size }
}

// What the first `done` counts come to.
spec fn tally(menus: [List<Choice>], counts: [Size], done: Int) -> Tally {
  if 0 < done <= min(menus.size, counts.size) and counts[done - 1] < menus[done - 1].size {
    joined(tally(menus, counts, done - 1), tally_of(menus[done - 1][counts[done - 1]]))
  } else {
    Tally { bay_counts: [], cars: 0, painted: 0, holding: 0, surplus: 0 }
  }
}

spec fn is_taken_from(menus: [List<Choice>], done: Int, choice: Choice) -> Bool {
  choice.bay_counts.size == done
    and are_on(menus, choice.bay_counts, done)
    and tally_of(choice) == tally(menus, choice.bay_counts, done)
}

spec fn loses_nothing(menus: [List<Choice>], done: Int, kept: [Choice]) -> Bool {
  every other: List<Size> {
    if are_on(menus, other, done) { is_covered(kept, tally(menus, other, done)) }
  }
}

spec fn is_a_pair(earlier: [Choice], next: [Choice], pair: Choice) -> Bool {
  any first in earlier {
    any second in next { tally_of(pair) == joined(tally_of(first), tally_of(second)) }
  }
}

proof fn later_counts_dont_matter(menus: [List<Choice>], a: [Size], b: [Size], done: Int) {
  require 0 <= done <= min(a.size, b.size), every at in 0..done { a[at] == b[at] }
  claim tally(menus, a, done) == tally(menus, b, done)

  if done > 0 { later_counts_dont_matter(menus, a, b, done - 1) }
}

proof fn counts_are_tallied(menus: [List<Choice>], counts: [Size], done: Int) {
  require are_on(menus, counts, done), every menu in menus { is_by_count(menu) }
  claim tally(menus, counts, done).bay_counts == counts[..done]

  if done > 0 { counts_are_tallied(menus, counts, done - 1) }
}

proof fn covering_is_transitive(a: Tally, b: Tally, c: Tally) {
  require covers(a, b), covers(b, c)
  claim covers(a, c)
}

proof fn covering_carries_over(seen: [Choice], before: [Choice], after: [Choice]) {
  require every choice in seen { is_covered(before, tally_of(choice)) }
  require before.size <= after.size
  require every at, choice in before { covers(tally_of(after[at]), tally_of(choice)) }
  claim every choice in seen { is_covered(after, tally_of(choice)) }
}

proof fn pairs_are_taken(
  menus: [List<Choice>],
  done: Int,
  kept: [Choice],
  next: [Choice],
  longer: [Choice],
) {
  require 0 <= done < menus.size, is_by_count(menus[done])
  require every choice in kept { is_taken_from(menus, done, choice) }
  require every choice in next { menus[done].has(choice) }
  require every pair in longer { is_a_pair(kept, next, pair) }
  claim every pair in longer { is_taken_from(menus, done + 1, pair) } by {
    prove every first in kept {
      every second in next {
        if tally_of(pair) == joined(tally_of(first), tally_of(second)) {
          is_taken_from(menus, done + 1, pair)
        }
      }
    } by {
      later_counts_dont_matter(menus, first.bay_counts, pair.bay_counts, done)
    }
  }
}

proof fn pairs_lose_nothing(
  menus: [List<Choice>],
  done: Int,
  kept: [Choice],
  next: [Choice],
  longer: [Choice],
) {
  require 0 <= done < menus.size, every menu in menus { is_by_count(menu) }
  require loses_nothing(menus, done, kept), every choice in kept { choice.bay_counts.size == done }
  require every choice in menus[done] { is_covered(next, tally_of(choice)) }
  require covers_all_pairs(longer, kept, next)
  claim every other: List<Size> {
    if are_on(menus, other, done + 1) { is_covered(longer, tally(menus, other, done + 1)) }
  } by {
    earlier = tally(menus, other, done)
    last = tally_of(menus[done][other[done]])
    counts_are_tallied(menus, other, done)
    if kept.first_where(each => covers(tally_of(each), earlier)) is some(first)
        and next.first_where(each => covers(tally_of(each), last)) is some(second) {
      pair = joined(tally_of(first), tally_of(second))
      if longer.first_where(each => covers(tally_of(each), pair)) is some(cover) {
        covering_is_transitive(tally_of(cover), pair, joined(earlier, last))
      }
    }
  }
}

spec fn covers_all_pairs(longer: [Choice], earlier: [Choice], next: [Choice]) -> Bool {
  every first in earlier {
    every second in next {
      is_covered(longer, joined(tally_of(first), tally_of(second)))
    }
  }
}

// The rest is why whole numbers over one denominator can stand in for the exact averages.

spec fn is_menu_for(options: Options, share: Int, denominator: Int, menu: [Choice]) -> Bool {
  menu.size == options.most_holding.size and every count, choice in menu {
    cars = if count == 0 {
      ratio(options.open_cars)
    } else {
      Ratio { numerator: count, denominator: 1 }
    }

    are_equal(Ratio { numerator: choice.cars.value(), denominator }, cars)
      and choice.painted == (if count == 0 { 0 } else { 1 })
      and choice.holding == options.most_holding[count]
      and choice.surplus == 100 * choice.holding - share * count
  }
}

proof fn tally_agrees(
  stretches: [Options],
  share: Int,
  denominator: Int,
  menus: [List<Choice>],
  counts: [Size],
  done: Int,
) {
  require denominator > 0, menus.size == stretches.size, are_on(menus, counts, done)
  require every at, menu in menus { is_menu_for(stretches[at], share, denominator, menu) }
  require every menu in menus { is_by_count(menu) }
  claim are_equal(
    Ratio { numerator: tally(menus, counts, done).cars, denominator },
    added_up(range_list(0, done).map(at => cars_on(stretches, counts, at))),
  )
  claim tally(menus, counts, done).painted == counts[..done].count(count => count > 0)
  claim tally(menus, counts, done).holding
    == range_list(0, done).sum(at => holding_on(stretches, counts, at))
  claim tally(menus, counts, done).surplus
    == 100 * tally(menus, counts, done).holding - share * counts[..done].sum()
  claim tally(menus, counts, done).bay_counts == counts[..done]

  counts_are_tallied(menus, counts, done)
  if done > 0 {
    tally_agrees(stretches, share, denominator, menus, counts, done - 1)
    earlier = range_list(0, done - 1).map(at => cars_on(stretches, counts, at))
    next = cars_on(stretches, counts, done - 1)
    prove range_list(0, done).map(at => cars_on(stretches, counts, at)) == earlier + [next]
    fraction.one_more_numerator_is_added(
      earlier,
      next,
      tally(menus, counts, done - 1).cars,
      menus[done - 1][counts[done - 1]].cars.value(),
      denominator,
    )
  }
}
