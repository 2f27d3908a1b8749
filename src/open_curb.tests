import ./fraction
import ./samples { town }
import ./traffic { Percent, Vehicle }

// Each vehicle is a length and a weight.
fn traffic_of(mix: [(Int, Int)], maneuvering_space: Length = 0, pull_up: Percent = 0) -> Traffic {
  vehicles = mix.map(((length, weight)) => Vehicle { name: "car", length, weight })
  Traffic { vehicles, maneuvering_space, pull_up }
}

fn filled(traffic: Traffic, length: Length) -> Outcomes { fill_gaps(traffic, length)[length] }

fn chances(outcomes: Outcomes) -> List<Text> {
  outcomes.distribution().map(((cars, chance)) => "{cars}: {chance.exact_text()}")
}

test "a vehicle needs room for its maneuvering space too" {
  traffic = traffic_of([(9, 1)], maneuvering_space: 2)
  expect chances(filled(traffic, 10)) == ["0: 1"]
  expect chances(filled(traffic, 11)) == ["1: 1"]
}

test "where two would just fit, the first has to stop at an end" {
  expect chances(filled(traffic_of([(10, 1)]), 20)) == ["1: 9/11", "2: 2/11"]
  expect chances(filled(traffic_of([(10, 1)], pull_up: 50), 20)) == ["1: 9/22", "2: 13/22"]
}

test "drivers who all pull up waste less than one space" {
  outcomes = filled(traffic_of([(9, 1)], maneuvering_space: 2, pull_up: 100), 120)
  expect chances(outcomes) == ["10: 1"]
  expect outcomes.mean_wasted().exact_text() == "10"
}

test "a gap goes to a vehicle that fits, however rare" {
  expect chances(filled(traffic_of([(8, 1), (14, 999)]), 13)) == ["1: 1"]
}

// Flory (1939) showed that pairs on a long chain cover 1 - 1/e^2 of it. On n sites, the cover
// approaches (n + 2)(1 - 1/e^2) - 2, which is 86.196 for 100.
test "vehicles of length 2 match Flory's result" {
  expect filled(traffic_of([(2, 1)]), 100).mean_occupied().rounded_text() == "86.20"
}

// The model below parks one car at a time on a row of half meters, and follows every choice that a
// driver has. It knows nothing of mirror images, or that gaps fill up independently.

// `taken` marks the half meters that a vehicle or its maneuvering space is on.
data Row { taken: List<Bool>, cars: Int }

// Returns the start and end of the first gap that some vehicle fits.
fn first_usable_gap(traffic: Traffic, taken: [Bool]) -> (Int, Int)? {
  for start in 0..taken.size {
    var end = start
    while end < taken.size and not taken[end] { end += 1 }
    if traffic.vehicles.any(vehicle => vehicle.length + traffic.maneuvering_space <= end - start) {
      return (start, end)
    }
  }

  none
}

// Returns each row that can follow when a driver parks in the gap, with its chance.
fn next_rows(traffic: Traffic, row: Row, start: Int, end: Int) -> List<(Row, F64)> {
  fitting =
    traffic.vehicles.filter(vehicle => vehicle.length + traffic.maneuvering_space <= end - start)
  pull_up = F64(traffic.pull_up) / 100.0
  var rows = List<(Row, F64)>()
  for vehicle in fitting {
    share = F64(vehicle.weight) / F64(fitting.sum(other => other.weight))
    needed = vehicle.length + traffic.maneuvering_space
    last = end - needed
    for at in start..=last {
      var chance = (1.0 - pull_up) / F64(last - start + 1)
      if at == start { chance += pull_up / 2.0 }
      if at == last { chance += pull_up / 2.0 }
      var taken = copy row.taken
      for cell in at..at + needed {
        expect not taken[cell]
        taken[cell] = true
      }

      if chance > 0.0 {
        rows.push((Row { taken, cars: row.cars + 1 }, share * chance))
      }
    }
  }

  rows
}

fn full_rows(traffic: Traffic, length: Length) -> Map<Row, F64> {
  var filling = Map.of_pairs([(Row { taken: List.filled(length, false), cars: 0 }, 1.0)])
  var full = Map<Row, F64>()
  while not filling.is_empty() {
    var next = Map<Row, F64>()
    for row, chance in filling {
      if first_usable_gap(traffic, row.taken) is some((start, end)) {
        for (after, step) in next_rows(traffic, row, start, end) {
          next.get_or_insert(after, 0.0) += chance * step
        }
      } else {
        full[row] = chance
      }
    }

    filling = next
  }

  full
}

fn is_close(exact: fraction.Fraction, model: F64) -> Bool {
  value = exact.numerator.to_integer().divide_to_float(exact.denominator.to_integer())
  value is some(float) and (float - model).abs() < 1e-11
}

type Small = Int where 1 <= it <= 6
type SmallMix = List<(Small, Small)> where it.size <= 3
type SmallSpace = Int where 0 <= it <= 2
type ShortCurb = Int where 0 <= it <= 15

test "matches a model that parks each car in turn" (
  mix: SmallMix,
  space: SmallSpace,
  pull_up: Percent,
  length: ShortCurb,
) {
  traffic = traffic_of(mix.map(((size, weight)) => (Int(size), Int(weight))), space, pull_up)
  check_against_each_car(traffic, length)
}

test "matches that model with real vehicles, where up to four park" {
  check_against_each_car(town, each(21, 32, 42))
}

fn check_against_each_car(traffic: Traffic, length: Length) {
  var by_cars = Map<Int, F64>(), occupied = 0.0, wasted = 0.0
  for row, chance in full_rows(traffic, length) {
    by_cars.get_or_insert(row.cars, 0.0) += chance
    occupied += chance * F64(row.taken.count(is_taken => is_taken))
    wasted += chance * F64(row.taken.count(is_taken => not is_taken))
  }

  outcomes = filled(traffic, length)
  expect outcomes.distribution().map(((cars, _)) => cars) == by_cars.keys().sorted()
  for (cars, chance) in outcomes.distribution() { expect is_close(chance, by_cars[cars]) }
  expect is_close(outcomes.mean_occupied(), occupied)
  expect is_close(outcomes.mean_wasted(), wasted)
}

// That model is too slow for a long curb. This one takes it that gaps fill up independently, but
// still tries every position, and needs no common denominators. `chances[n]` is for n cars.
data Estimate { chances: List<F64>, occupied: F64 }

fn estimate(traffic: Traffic, longest: Length) -> Estimate {
  pull_up = F64(traffic.pull_up) / 100.0
  var by_length = List<Estimate>()
  for length in 0..=longest {
    fitting =
      traffic.vehicles.filter(vehicle => vehicle.length + traffic.maneuvering_space <= length)
    var chances: List<F64> = [if fitting.is_empty() { 1.0 } else { 0.0 }], occupied = 0.0
    for vehicle in fitting {
      share = F64(vehicle.weight) / F64(fitting.sum(other => other.weight))
      needed = vehicle.length + traffic.maneuvering_space
      last = length - needed
      for at in 0..=last {
        ends = Int(at == 0) + Int(at == last)
        chance = share * ((1.0 - pull_up) / F64(last + 1) + F64(ends) * pull_up / 2.0)
        behind = by_length[at]
        ahead = by_length[last - at]
        occupied += chance * (behind.occupied + F64(needed) + ahead.occupied)
        chances.grow_to(behind.chances.size + ahead.chances.size, 0.0)
        for cars_behind, first in behind.chances {
          for cars_ahead, second in ahead.chances {
            chances[cars_behind + 1 + cars_ahead] += chance * first * second
          }
        }
      }
    }

    by_length.push(Estimate { chances, occupied })
  }

  by_length[longest]
}

fn check_against_estimate(traffic: Traffic, length: Length) {
  model = estimate(traffic, length)
  outcomes = filled(traffic, length)
  expect outcomes.distribution().size == model.chances.count(chance => chance > 0.0)
  for (cars, chance) in outcomes.distribution() { expect is_close(chance, model.chances[cars]) }
  expect is_close(outcomes.mean_occupied(), model.occupied)
}

type RealLength = Int where 4 <= it <= 36
type RealWeight = Int where 1 <= it <= 1000
type RealMix = List<(RealLength, RealWeight)> where it.size <= 6
type RealSpace = Int where 0 <= it <= 5
type RealCurb = Int where 0 <= it <= 100

test "matches a model that splits gaps, from motorcycles to buses" (
  mix: RealMix,
  space: RealSpace,
  pull_up: Percent,
  length: RealCurb,
) {
  traffic = traffic_of(mix.map(((size, weight)) => (Int(size), Int(weight))), space, pull_up)
  check_against_estimate(traffic, length)
}

test "matches that model on a block of 150 m" { check_against_estimate(town, 300) }

type Scale = Int where 1 <= it <= 1_000_000_000_000

test "counts of vehicles give the same figures as their proportions" (
  mix: SmallMix,
  scale: Scale,
  length: ShortCurb,
) {
  few = filled(traffic_of(mix.map(((size, weight)) => (Int(size), Int(weight)))), length)
  many = filled(traffic_of(mix.map(((size, weight)) => (Int(size), scale * weight))), length)
  expect chances(many) == chances(few)
  expect many.mean_occupied().exact_text() == few.mean_occupied().exact_text()
}
