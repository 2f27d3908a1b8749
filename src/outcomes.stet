// All the ways that a length of curb can end up, with their exact chances.
//
// Every result is built here, from vehicles and empty space that are laid end to end. So nothing
// can overlap, and nothing can be counted twice or left out.
import big { Nat }
import ./curb { Length }
import ./fraction { Fraction, divide_exactly, whole }

// Think of `total` equally likely cases, which keeps all the arithmetic in whole numbers.
pub type Outcomes {
  pub readonly length: Length,
  pub readonly total: Nat,
  pub readonly cases: List<Nat>,  // `cases[n]` of them park n cars.
  // These are in half meters, added up over all the cases. Neither is derived from the other.
  pub readonly occupied: Nat,
  pub readonly wasted: Nat,
}
  // Occupied and wasted lengths add up exactly to the curb.
  claim @occupied.value() + @wasted.value() == @length * @total.value()
  // The chances add up to 100%.
  claim sum_of(@cases) == @total.value()
  claim @total.value() > 0

// How likely something is, compared with the others in its list.
pub type Weight = Size where it > 0

pub data Possibility { weight: Weight, outcomes: Outcomes }

spec fn sum_of(numbers: [Nat]) -> Int { numbers.sum(number => number.value()) }

// Space where nothing parks.
pub fn empty(length: Length) -> Outcomes {
  claim result.length == length and result.occupied.value() == 0

  Outcomes { length, total: whole(1), cases: [whole(1)], occupied: whole(0), wasted: whole(length) }
}

// One vehicle, whose footprint includes its maneuvering space.
pub fn parked(footprint: Length) -> Outcomes {
  claim result.length == footprint and result.wasted.value() == 0

  Outcomes {
    length: footprint,
    total: whole(1),
    cases: [whole(0), whole(1)],
    occupied: whole(footprint),
    wasted: whole(0),
  }
}

// Adds `factor` times each of `cases` to `sums`, as cases that park `extra_cars` more cars.
fn add_scaled(edit sums: List<Nat>, cases: [Nat], factor: Nat, extra_cars: Size) {
  claim sum_of(sums) == sum_of(old sums) + factor.value() * sum_of(cases)

  sums.grow_to(extra_cars + cases.size, whole(0))
  for cars, count in cases {
    if count.is_zero() { continue }
    sums[extra_cars + cars] = sums[extra_cars + cars].add(count.mul(factor))
  }
}

// Lays two lengths of curb end to end. Each fills up regardless of the other.
pub fn Outcomes.beside(self, other: Outcomes) -> Outcomes {
  claim result.length == @length + other.length

  var cases = List<Nat>()
  for cars, count in @cases {
    invariant sum_of(cases) == sum_of(@cases[..cars]) * sum_of(other.cases)

    if not count.is_zero() { add_scaled(edit cases, other.cases, count, cars) }
  }

  Outcomes {
    length: @length + other.length,
    total: @total.mul(other.total),
    cases,
    occupied: @occupied.mul(other.total).add(other.occupied.mul(@total)),
    wasted: @wasted.mul(other.total).add(other.wasted.mul(@total)),
  }
}

// Returns the least common multiple of the totals.
fn common_total(possibilities: [Possibility]) -> Nat {
  claim result.value() > 0

  var multiple = whole(1)
  for possibility in possibilities {
    total = possibility.outcomes.total
    multiple = multiple.mul(divide_exactly(total, multiple.gcd(total)))
  }

  multiple
}

// Exactly one of the possibilities happens. Each has to account for the whole length.
pub fn one_of(length: Length, possibilities: [Possibility]) -> Outcomes {
  proved require not possibilities.is_empty()
  proved require every possibility in possibilities { possibility.outcomes.length == length }
  claim result.length == length

  cases_per_weight = common_total(possibilities)
  var total = whole(0), cases = List<Nat>(), occupied = whole(0), wasted = whole(0)
  for possibility in possibilities {
    outcomes = possibility.outcomes
    share = cases_per_weight.mul(whole(possibility.weight))
    factor = divide_exactly(share, outcomes.total)
    total = total.add(share)
    add_scaled(edit cases, outcomes.cases, factor, 0)
    occupied = occupied.add(outcomes.occupied.mul(factor))
    wasted = wasted.add(outcomes.wasted.mul(factor))
  }

  Outcomes { length, total, cases, occupied, wasted }
}

// Returns each number of cars that can come about, from fewest to most, with its chance.
pub fn Outcomes.distribution(self) -> List<(Int, Fraction)> {
  var chances = List<(Int, Fraction)>()
  for cars, count in @cases {
    if not count.is_zero() { chances.push((cars, @per_case(count))) }
  }

  chances
}

pub fn Outcomes.mean_cars(self) -> Fraction {
  claim result.numerator.value()
    == range_list(0, @cases.size).sum(cars => cars * @cases[cars].value())
  claim result.denominator == @total

  var all_cars = whole(0)
  for cars, count in @cases { all_cars = all_cars.add(count.mul(whole(cars))) }
  @per_case(all_cars)
}

pub fn Outcomes.mean_occupied(self) -> Fraction { @per_case(@occupied) }
pub fn Outcomes.mean_wasted(self) -> Fraction { @per_case(@wasted) }

fn Outcomes.per_case(self, amount: Nat) -> Fraction {
  Fraction { numerator: amount, denominator: @total }
}
