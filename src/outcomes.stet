// All the ways that a length of curb can end up, with their exact chances.
//
// Every result is built here, from vehicles and empty space that are laid end to end. So nothing
// can overlap, and nothing can be counted twice or left out.
import big { Nat }
import ./curb { Length }
import ./fraction { Fraction, Ratio, divide_exactly, least_common_multiple, plus, ratio, whole }
import ./scenes { Measure, Scene, pairs, pairs_with_cars, repeated, total_amount, with_cars }

// Think of `total` equally likely cases, which keeps all the arithmetic in whole numbers.
pub type Outcomes {
  pub readonly length: Length,
  pub readonly total: Nat,
  pub readonly cases: List<Nat>,  // `cases[n]` of them park n cars.
  // These are in half meters, added up over all the cases. Neither is derived from the other.
  pub readonly occupied: Nat,
  pub readonly wasted: Nat,
  pub readonly scenes: ProofOnly<List<Scene>>,  // This is what stands on the curb in each case.
}
  // Occupied and wasted lengths add up exactly to the curb.
  claim @occupied.value() + @wasted.value() == @length * @total.value()
  // The chances add up to 100%.
  claim count_cases(@cases) == @total.value()
  claim @total.value() > 0
  // Each figure is counted from the scenes, so a claim about those is about what's reported.
  claim @scenes.size == @total.value()
  claim are_counted(@scenes, @cases)
  claim @occupied.value() == total_amount(@scenes, :occupied)
  claim @wasted.value() == total_amount(@scenes, :wasted)
  // The lengths add up in each case, and not just on average.
  claim every scene in @scenes { scene.vehicles.sum() + scene.gaps.sum() == @length }

// How likely something is, compared with the others in its list.
pub type Weight = Size where it > 0

pub data Possibility { weight: Weight, outcomes: Outcomes }

spec fn count_cases(cases: [Nat]) -> Int { cases.sum(count => count.value()) }

spec fn cases_with(cases: [Nat], cars: Int) -> Int {
  if 0 <= cars < cases.size { cases[cars].value() } else { 0 }
}

spec fn are_counted(scenes: [Scene], cases: [Nat]) -> Bool {
  (every scene in scenes { scene.vehicles.size < cases.size })
    and every cars: Size { cases_with(cases, cars) == with_cars(scenes, cars) }
}

pub spec fn mean(outcomes: Outcomes, measure: Measure) -> Ratio {
  Ratio { numerator: total_amount(outcomes.scenes, measure), denominator: outcomes.scenes.size }
}

// Space where nothing parks.
pub fn empty(length: Length) -> Outcomes {
  claim result.length == length and result.occupied.value() == 0
  claim result.scenes == [Scene { vehicles: [], gaps: [length] }]

  Outcomes {
    length,
    total: whole(1),
    cases: [whole(1)],
    occupied: whole(0),
    wasted: whole(length),
    scenes: proof_only([Scene { vehicles: [], gaps: [length] }]),
  }
}

// One vehicle, whose footprint includes its maneuvering space.
pub fn parked(footprint: Length) -> Outcomes {
  claim result.length == footprint and result.wasted.value() == 0
  claim result.scenes == [Scene { vehicles: [footprint], gaps: [] }]

  Outcomes {
    length: footprint,
    total: whole(1),
    cases: [whole(0), whole(1)],
    occupied: whole(footprint),
    wasted: whole(0),
    scenes: proof_only([Scene { vehicles: [footprint], gaps: [] }]),
  }
}

// Adds `factor` times each of `cases` to `sums`, as cases that park `extra_cars` more cars.
fn add_scaled(edit sums: List<Nat>, cases: [Nat], factor: Nat, extra_cars: Size) {
  claim count_cases(sums) == count_cases(old sums) + factor.value() * count_cases(cases)
  claim sums.size == max(old sums.size, extra_cars + cases.size)
  claim every cars: Size {
    cases_with(sums, cars)
      == cases_with(old sums, cars) + factor.value() * cases_with(cases, cars - extra_cars)
  }

  sums.grow_to(extra_cars + cases.size, whole(0))
  for cars, count in cases {
    invariant every at: Size {
      cases_with(sums, at)
        == cases_with(old sums, at)
          + if at - extra_cars < cars {
            factor.value() * cases_with(cases, at - extra_cars)
          } else {
            0
          }
    }

    if count.is_zero() { continue }
    sums[extra_cars + cars] = sums[extra_cars + cars].add(count.mul(factor))
  }
}

// Lays two lengths of curb end to end. Each fills up regardless of the other.
pub fn Outcomes.beside(self, other: Outcomes) -> Outcomes {
  claim result.length == @length + other.length
  claim result.scenes == pairs(@scenes, other.scenes)
  claim every measure: Measure {
    mean(result, measure) == plus(mean(self, measure), mean(other, measure))
  }

  var cases = List<Nat>()
  for cars, count in @cases {
    invariant count_cases(cases) == count_cases(@cases[..cars]) * count_cases(other.cases)

    // The pairs that are counted so far are those with fewer than `cars` cars on this side.
    invariant every in_all: Size {
      cases_with(cases, in_all) == pairs_with_cars(@scenes, other.scenes, in_all, cars)
    }

    invariant every scene in @scenes {
      if scene.vehicles.size < cars { scene.vehicles.size + other.cases.size <= cases.size }
    }

    prove count.value() == with_cars(@scenes, cars)
    if not count.is_zero() { add_scaled(edit cases, other.cases, count, cars) }
    prove every in_all: Size {
      cases_with(cases, in_all) == pairs_with_cars(@scenes, other.scenes, in_all, cars + 1)
    } by {
      scenes.more_pairs_are_counted(@scenes, other.scenes, in_all, cars)
      prove cases_with(other.cases, in_all - cars) == with_cars(other.scenes, in_all - cars)
    }
  }

  prove every in_all: Size {
    cases_with(cases, in_all) == with_cars(pairs(@scenes, other.scenes), in_all)
  } by {
    scenes.all_pairs_are_counted(@scenes, other.scenes, in_all, @cases.size)
  }

  proof scenes.pairs_add_up(@scenes, other.scenes, :cars)
  proof scenes.pairs_add_up(@scenes, other.scenes, :occupied)
  proof scenes.pairs_add_up(@scenes, other.scenes, :wasted)
  Outcomes {
    length: @length + other.length,
    total: @total.mul(other.total),
    cases,
    occupied: @occupied.mul(other.total).add(other.occupied.mul(@total)),
    wasted: @wasted.mul(other.total).add(other.wasted.mul(@total)),
    scenes: proof_only(pairs(@scenes, other.scenes)),
  }
}

// Returns the least common multiple of the totals.
fn common_total(possibilities: [Possibility]) -> Nat {
  claim result.value() > 0

  var multiple = whole(1)
  for possibility in possibilities {
    multiple = least_common_multiple(multiple, possibility.outcomes.total)
  }

  multiple
}

// Exactly one of the possibilities happens. Each has to account for the whole length.
pub fn one_of(length: Length, possibilities: [Possibility]) -> Outcomes {
  proved require not possibilities.is_empty()
  proved require every possibility in possibilities { possibility.outcomes.length == length }
  claim result.length == length
  claim every scene in result.scenes {
    any possibility in possibilities { possibility.outcomes.scenes.has(scene) }
  }

  cases_per_weight = common_total(possibilities)
  var total = whole(0), cases = List<Nat>(), occupied = whole(0), wasted = whole(0)
  spec var so_far = List<Scene>()
  for possibility in possibilities {
    invariant so_far.size == total.value() and are_counted(so_far, cases)

    outcomes = possibility.outcomes
    share = cases_per_weight.mul(whole(possibility.weight))
    factor = divide_exactly(share, outcomes.total)
    total = total.add(share)
    add_scaled(edit cases, outcomes.cases, factor, 0)
    occupied = occupied.add(outcomes.occupied.mul(factor))
    wasted = wasted.add(outcomes.wasted.mul(factor))

    spec so_far += repeated(outcomes.scenes, factor.value())
    proof scenes.repeats_add_up(outcomes.scenes, factor.value(), :occupied)
    proof scenes.repeats_add_up(outcomes.scenes, factor.value(), :wasted)
    prove every cars: Size { cases_with(cases, cars) == with_cars(so_far, cars) } by {
      scenes.repeats_are_counted(outcomes.scenes, factor.value(), cars)
    }
  }

  Outcomes { length, total, cases, occupied, wasted, scenes: proof_only(so_far) }
}

// Returns each number of cars that can come about, from fewest to most, with its chance.
pub fn Outcomes.distribution(self) -> List<(Int, Fraction)> {
  claim every row in result {
    ratio(row.1) == Ratio { numerator: with_cars(@scenes, row.0), denominator: @scenes.size }
  }

  claim every i in 1..result.size { result[i - 1].0 < result[i].0 }

  // None is left out, so they add up to 100%.
  claim result.sum(row => row.1.numerator.value()) == @scenes.size

  var chances = List<(Int, Fraction)>()
  for cars, count in @cases {
    invariant chances.sum(row => row.1.numerator.value()) == count_cases(@cases[..cars])

    if not count.is_zero() { chances.push((cars, @per_case(count))) }
  }

  chances
}

pub fn Outcomes.mean_cars(self) -> Fraction {
  claim result.numerator.value()
    == range_list(0, @cases.size).sum(cars => cars * @cases[cars].value())
  claim ratio(result) == mean(self, :cars)
  claim result.denominator == @total

  proof scenes.cars_are_counted(@scenes, @cases.size)
  var all_cars = whole(0)
  for cars, count in @cases { all_cars = all_cars.add(count.mul(whole(cars))) }
  @per_case(all_cars)
}

pub fn Outcomes.mean_occupied(self) -> Fraction {
  claim ratio(result) == mean(self, :occupied)

  @per_case(@occupied)
}

pub fn Outcomes.mean_wasted(self) -> Fraction {
  claim ratio(result) == mean(self, :wasted)

  @per_case(@wasted)
}

fn Outcomes.per_case(self, amount: Nat) -> Fraction {
  Fraction { numerator: amount, denominator: @total }
}
