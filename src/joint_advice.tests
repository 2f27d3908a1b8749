import ./bays { Policy }
import ./fraction { Fraction }
import ./open_curb
import ./samples { Kind, family, small, street_of, town, van, vans_need, vans_overall }
import ./street_advice { advise, bays_advised }
import ./traffic { Percent }

test "one stretch's van bay counts for another, with an overall share" {
  expect bays_advised(street_of([58, 55], vans_overall(10)))
    == [[14, 11, 11, 11, 11], [11, 11, 11, 11, 11]]
  expect bays_advised(street_of([58, 55], vans_overall(11))) == [[14, 11, 11, 11, 11], []]
}

test "an overall share of 0% still prefers bays for its vehicle" {
  expect bays_advised(street_of([35], vans_overall(0, [10, 11, 14]))) == [[14, 11, 10]]
  expect bays_advised(street_of([35], vans_need(0, [10, 11, 14]))) == [[11, 11, 11]]
}

test "with an overall share, the recommended layout comes first, and then each length once" {
  all_advice = advise(street_of([58, 15, 18, 9], vans_overall(30)))
  expect all_advice.map(advice => advice.layouts.map(layout => layout.bays)) == [
    [[14, 11, 11, 11, 11], [11, 11, 11, 11, 11], [14, 14, 14, 14]],
    [[14], [11]],
    [[11], [14]],
    [],
  ]
}

// The rest of this file is a slow model of an overall share, which tries every choice of bays.

// Returns every choice of these bays that fits, in whatever numbers, with the last length first.
fn all_bays(lengths: [Int], room: Int) -> List<List<Int>> {
  bay = lengths.last() else return [[]]
  var choices = List<List<Int>>()
  for count in 0..=room / bay {
    for rest in all_bays(lengths[..lengths.size - 1], room - count * bay) {
      choices.push(List.filled(count, bay) + rest)
    }
  }

  choices
}

fn held(bays: [Int], requirement: Requirement) -> Int {
  bays.count(bay => bay >= requirement.vehicle.length + 2)
}

pub fn has_share(bays: [Int], requirement: Requirement) -> Bool {
  100 * held(bays, requirement) >= requirement.share * bays.size
}

// Leftover curb takes the shortest bays, one at a time, up to the next length that holds more.
fn with_leftover_spent(shortest: [Int], lengths: [Int], room: Int) -> List<Int> {
  steps = [10, 11, 14].filter_map(needed => lengths.first_where(bay => bay >= needed))
  var bays = copy shortest
  for step in 1..steps.size {
    for at in 0..bays.size {
      if bays[at] == steps[step - 1] and bays.sum() - bays[at] + steps[step] <= room {
        bays[at] = steps[step]
      }
    }
  }

  bays
}

// Returns the shortest bays for each pair of counts that a stretch can have.
fn model_choices(policy: Policy, overall: Requirement, room: Int) -> List<List<Int>> {
  usable = policy.bay_lengths.map(bay => Int(bay)).filter(bay => bay >= 10)
  var shortest = Map<(Int, Int), List<Int>>()
  for bays in all_bays(usable, room).sorted_by(bays => -bays.sum()) {
    if policy.requirements.all(each => each.is_overall or has_share(bays, each)) {
      shortest[(bays.size, held(bays, overall))] = bays
    }
  }

  shortest.values()
}

fn model_advice(street: Street, overall: Requirement) -> List<List<Int>> {
  rooms = street.curbs.map(curb => curb.length)
  gaps = open_curb.fill_gaps(town, rooms.max() else 0)
  var streets: List<(List<List<Int>>, Fraction)> = [([], Fraction(0))]
  for room in rooms {
    choices = model_choices(street.policy, overall, room)
    open = gaps[room].mean_cars()
    streets = streets.flat_map(((earlier, cars)) => choices.map(bays => {
      (earlier + [bays], added(cars, if bays.is_empty() { open } else { Fraction(bays.size) }))
    }))
  }

  allowed = streets.filter(((choice, _)) => has_share(choice.flat_map(bays => bays), overall))
  var most = Fraction(0)
  for (_, cars) in allowed {
    if cars.is_above(most) { most = cars }
  }

  tied = allowed.filter(((_, cars)) => not most.is_above(cars)).map(((choice, _)) => choice)
  best = tied.max_by(choice => {
    painted = choice.count(bays => not bays.is_empty())
    (-painted, choice.sum(bays => held(bays, overall)), choice.map(bays => bays.size))
  }) else panic("open curb is allowed")

  lengths = street.policy.bay_lengths.map(bay => Int(bay))
  List.filled_by(rooms.size, at => with_leftover_spent(best[at], lengths, rooms[at]))
}

pub fn added(a: Fraction, b: Fraction) -> Fraction {
  Fraction {
    numerator: a.numerator.mul(b.denominator).add(b.numerator.mul(a.denominator)),
    denominator: a.denominator.mul(b.denominator),
  }
}

type Room = Int where 8 <= it <= 48
type Rooms = List<Room> where 1 <= it.size <= 4

// `offered` says which of the bays from 4.5 m to 7.5 m may be painted.
test "an overall share gets the advice of a model that tries every choice" (
  rooms: Rooms,
  offered: [Bool; 7],
  shares: [Percent?; 3],
  kind: Kind,
  share: Percent,
) {
  overall = Requirement { vehicle: town.vehicles[kind], share, is_overall: true }
  var requirements = List<Requirement>(), bay_lengths = List<PositiveLength>()
  for at, vehicle in [small, family, van] {
    if at == kind {
      requirements.push(overall)
    } else if shares[at] is some(ordinary) {
      requirements.push(Requirement { vehicle, share: ordinary })
    }
  }

  for at, is_chosen in offered {
    if is_chosen { bay_lengths.push(9 + at) }
  }

  street = street_of(rooms, Policy { bay_lengths, requirements })
  expect bays_advised(street).map(bays => bays.map(bay => Int(bay)))
    == model_advice(street, overall)
}
