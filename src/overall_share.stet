// Chooses how many bays to paint on each stretch, so that the street meets an overall share and
// parks the most cars.
//
// The stretches are added one at a time. All that the later ones need to know of a choice for the
// earlier ones is its surplus, so a choice is dropped if a better one has at least as much.
part proofs/overall_share

import big { Nat }
import ./fraction {
  Fraction, Ratio, added_up, are_equal, common_denominator, is_more, ratio, whole,
}
import ./traffic { Percent }

// What can be done with a stretch. With n bays, `most_holding[n]` can hold the share's vehicle.
// A stretch with no bays is open curb.
pub data Options { open_cars: Fraction, most_holding: List<Size> }

// A number of bays for each of some stretches, and what they come to.
type Choice {
  bay_counts: List<Size>,
  cars: Nat,      // This is the average, times a denominator that all the stretches share.
  painted: Size,  // This counts stretches.
  holding: Size,
  surplus: Int,  // See `surplus_of`.
}

// All that a choice for the whole street is judged by.
pub spec data Standing { cars: Ratio, painted: Int, holding: Int, bay_counts: List<Size> }

pub spec fn ranks_above(a: Standing, b: Standing) -> Bool {
  if is_more(a.cars, b.cars) or is_more(b.cars, a.cars) { return is_more(a.cars, b.cars) }
  if a.painted != b.painted { return a.painted < b.painted }
  if a.holding != b.holding { return a.holding > b.holding }
  a.bay_counts > b.bay_counts
}

pub spec fn meets_share(standing: Standing, share: Int) -> Bool {
  100 * standing.holding >= share * standing.bay_counts.sum()
}

pub spec fn are_possible(stretches: [Options], counts: [Size]) -> Bool {
  counts.size == stretches.size
    and every at, count in counts { count < stretches[at].most_holding.size }
}

pub spec fn cars_on(stretches: [Options], counts: [Size], at: Int) -> Ratio {
  count = counts.get(at) else 0
  if count == 0 and stretches.get(at) is some(options) { return ratio(options.open_cars) }
  Ratio { numerator: count, denominator: 1 }
}

pub spec fn holding_on(stretches: [Options], counts: [Size], at: Int) -> Int {
  options = stretches.get(at) else return 0
  options.most_holding.get(counts.get(at) else 0) else 0
}

pub spec fn standing(stretches: [Options], counts: [Size]) -> Standing {
  Standing {
    cars: added_up(range_list(0, counts.size).map(at => cars_on(stretches, counts, at))),
    painted: counts.count(count => count > 0),
    holding: range_list(0, counts.size).sum(at => holding_on(stretches, counts, at)),
    bay_counts: counts,
  }
}

pub spec fn are_best(stretches: [Options], share: Int, counts: [Size]) -> Bool {
  are_possible(stretches, counts)
    and meets_share(standing(stretches, counts), share)
    and every other: List<Size> {
      if are_possible(stretches, other) and meets_share(standing(stretches, other), share) {
        not ranks_above(standing(stretches, other), standing(stretches, counts))
      }
    }
}

// Returns how far the bays that hold the vehicle are above its share, in hundredths of a bay.
pub fn surplus_of(holding: Size, bay_count: Size, share: Percent) -> Int {
  100 * holding - share * bay_count
}

// Returns the number of bays for each stretch.
pub fn best_bay_counts(stretches: [Options], share: Percent) -> List<Size> {
  claim are_best(stretches, share, result)

  denominator = common_denominator(stretches.map(options => options.open_cars))
  menus = stretches.map(options => choices_for(options, share, denominator))
  best = best_of(menus)
  proof tally_agrees(stretches, share, denominator.value(), menus, best.bay_counts, menus.size)
  prove every other: List<Size> {
    if are_possible(stretches, other) and meets_share(standing(stretches, other), share) {
      not ranks_above(standing(stretches, other), standing(stretches, best.bay_counts))
    }
  } by {
    tally_agrees(stretches, share, denominator.value(), menus, other, menus.size)
    fraction.numerators_decide(
      standing(stretches, other).cars,
      standing(stretches, best.bay_counts).cars,
      tally(menus, other, menus.size).cars,
      best.cars.value(),
      denominator.value(),
    )
    prove not beats(tally(menus, other, menus.size), tally_of(best))
  }

  best.bay_counts
}

// Returns the best way to take one choice from each stretch's menu, and meet the share.
fn best_of(menus: [List<Choice>]) -> Choice {
  proved require every menu in menus { is_by_count(menu) }
  claim is_taken_from(menus, menus.size, result) and result.surplus >= 0
  claim every other: List<Size> {
    if are_on(menus, other, menus.size) and tally(menus, other, menus.size).surplus >= 0 {
      not beats(tally(menus, other, menus.size), tally_of(result))
    }
  }

  var kept: List<Choice> = [
    Choice { bay_counts: [], cars: whole(0), painted: 0, holding: 0, surplus: 0 },
  ]
  for done, menu in menus {
    invariant every choice in kept { is_taken_from(menus, done, choice) }
    invariant loses_nothing(menus, done, kept) and get_better(kept)

    next = worth_keeping(menu)
    longer = worth_keeping(all_pairs(kept, next))
    proof pairs_are_taken(menus, done, kept, next, longer)
    proof pairs_lose_nothing(menus, done, kept, next, longer)
    kept = longer
  }

  kept.last_where(choice => choice.surplus >= 0) else panic("open curb meets the share")
}

fn choices_for(options: Options, share: Percent, denominator: Nat) -> List<Choice> {
  proved require denominator.value() > 0
  claim is_by_count(result) and is_menu_for(options, share, denominator.value(), result)

  open_cars = options.open_cars.numerator_over(denominator)
  List.filled_by(options.most_holding.size, count => {
    holding = options.most_holding[count]
    Choice {
      bay_counts: [count],
      cars: if count == 0 { open_cars } else { denominator.mul(whole(count)) },
      painted: if count == 0 { 0 } else { 1 },
      holding,
      surplus: surplus_of(holding, count, share),
    }
  })
}

fn all_pairs(earlier: [Choice], next: [Choice]) -> List<Choice> {
  claim every pair in result { is_a_pair(earlier, next, pair) }
  claim every first in earlier {
    every second in next {
      any pair in result { tally_of(pair) == joined(tally_of(first), tally_of(second)) }
    }
  }

  earlier.flat_map(first => next.map(second => first.followed_by(second)))
}

fn Choice.followed_by(self, next: Choice) -> Choice {
  claim tally_of(result) == joined(tally_of(self), tally_of(next))

  Choice {
    bay_counts: @bay_counts + next.bay_counts,
    cars: @cars.add(next.cars),
    painted: @painted + next.painted,
    holding: @holding + next.holding,
    surplus: @surplus + next.surplus,
  }
}

// Returns the choices from most surplus to least, each of them better than all that come before it.
fn worth_keeping(take choices: List<Choice>) -> List<Choice> {
  claim every choice in result { (old choices).has(choice) }
  claim every choice in old choices { is_covered(result, tally_of(choice)) }
  claim get_better(result)

  choices.sort_with((a, b) => a.surplus > b.surplus)
  var kept = List<Choice>()
  spec sorted = choices
  prove every i in 0..sorted.size {
    every j in 0..i { sorted[j].surplus >= sorted[i].surplus }
  }

  for at, choice in take choices {
    invariant every each in kept { sorted[..at].has(each) }
    invariant every each in sorted[..at] { is_covered(kept, tally_of(each)) }
    invariant get_better(kept)

    spec before = kept
    if kept.last() is some(best) {
      if not choice.is_better_than(best) { continue }
      if choice.surplus == best.surplus { _ = kept.pop() }
    }

    kept.push(choice)
    prove covers(tally_of(kept[kept.size - 1]), tally_of(sorted[at]))
    proof covering_carries_over(sorted[..at], before, kept)
  }

  kept
}

// More cars are better, then fewer painted stretches, then more bays that hold the vehicle, and
// then more bays on the first stretch where the numbers differ.
fn Choice.is_better_than(self, other: Choice) -> Bool {
  claim result == beats(tally_of(self), tally_of(other))

  order = @cars.compare(other.cars)
  if order != 0 { return order > 0 }
  if @painted != other.painted { return @painted < other.painted }
  if @holding != other.holding { return @holding > other.holding }
  @bay_counts > other.bay_counts
}
