import ./curb { Curb }
import ./bays { Requirement }
import ./samples {
  Hundredths, Kind, family, policy_of, small, street_of, street_with, town, van, vans_need,
  vans_overall, with_min_gain,
}
import ./totals { totals }
import ./traffic { Percent, PositiveLength }

fn advice_for(length: Length, policy: Policy, traffic: Traffic = town) -> Advice {
  advise(street_of([length], policy, traffic))[0]
}

// Returns no bays for open curb.
fn Advice.bays(self) -> List<PositiveLength> {
  if @verdict is :paint(layout, _) { layout.bays } else { [] }
}

test "bays are recommended where they park more" {
  expect advice_for(58, vans_need(20)).bays() == [14, 11, 11, 11, 11]
}

test "the layout with the most bays is passed over if too few hold a van" {
  advice = advice_for(55, vans_need(20))
  expect advice.layouts.map(layout => layout.bays.size) == [4, 5, 3]
  expect advice.verdict is :leave_open(:no_better_layout)
  expect advice_for(55, vans_need(0)).bays() == [11, 11, 11, 11, 11]
}

test "open curb wins a tie" {
  tidy = Traffic { vehicles: [family], maneuvering_space: 2, pull_up: 100 }
  eleven = policy_of([], [11])
  expect advice_for(110, eleven, tidy).verdict is :leave_open(:no_better_layout)
  expect advice_for(110, eleven, Traffic { ..tidy, pull_up: 99 }).bays().size == 10
}

test "the mix wins a tie with bays of one length, since more drivers can use it" {
  advice = advice_for(58, vans_need(0))
  expect advice.layouts.map(layout => layout.cars(town)) == [5, 5, 4]
  expect advice.bays() == [14, 11, 11, 11, 11]
}

test "bays that no vehicle fits are never recommended" {
  expect advice_for(60, vans_need(0, [5])).verdict is :leave_open(:no_better_layout)
}

test "a stretch that's too short for anything stays open" {
  advice = advice_for(9, vans_need(20))
  expect advice.layouts.is_empty() and advice.verdict is :leave_open(:no_better_layout)
}

test "each stretch of each curb gets its own advice" {
  curbs = [
    Curb { name: "north", length: 60, driveways: [Span { start: 25, end: 35 }] },
    Curb { name: "blocked", length: 8, driveways: [Span { start: 0, end: 8 }] },
    Curb { name: "south", length: 40 },
  ]
  all_advice = advise(street_with(curbs, vans_need(20)))
  expect all_advice.map(advice => "{advice.curb_name} {advice.stretch.start} {advice.open.length}")
    == ["north 0 25", "north 35 25", "south 0 40"]
}

test "the totals follow each stretch's own recommendation" {
  // Bays win on the stretch of 58, and open curb on the one of 55.
  curbs = [Curb { name: "Elm", length: 122, driveways: [Span { start: 58, end: 67 }] }]
  all_advice = advise(street_with(curbs, vans_need(20)))
  whole = totals(town, all_advice)
  expect whole.open.length == 113
  expect whole.open.distribution().map(((cars, _)) => cars) == [5, 6, 7, 8, 9, 10]
  expect whole.recommended.distribution().map(((cars, chance)) => (cars - 5, chance.exact_text()))
    == all_advice[1].open.distribution().map(((cars, chance)) => (cars, chance.exact_text()))
}

fn bays_advised(street: Street) -> List<List<PositiveLength>> {
  advise(street).map(advice => advice.bays())
}

test "one stretch's van bay counts for another, with an overall share" {
  expect bays_advised(street_of([58, 55], vans_overall(10)))
    == [[14, 11, 11, 11, 11], [11, 11, 11, 11, 11]]
  expect bays_advised(street_of([58, 55], vans_overall(11))) == [[14, 11, 11, 11, 11], []]
}

test "an overall share of 0% still prefers bays for its vehicle" {
  expect bays_advised(street_of([35], vans_overall(0, [10, 11, 14]))) == [[14, 11, 10]]
  expect bays_advised(street_of([35], vans_need(0, [10, 11, 14]))) == [[11, 11, 11]]
}

test "with an overall share, the recommended layout comes first, and then each length once" {
  all_advice = advise(street_of([58, 15, 18, 9], vans_overall(30)))
  expect all_advice.map(advice => advice.layouts.map(layout => layout.bays)) == [
    [[14, 11, 11, 11, 11], [11, 11, 11, 11, 11], [14, 14, 14, 14]],
    [[14], [11]],
    [[11], [14]],
    [],
  ]
}

// Says for each stretch what gains less than min-gain, if that's why it's left open.
fn reasons(street: Street) -> List<Text> {
  advise(street).map(advice => match advice.verdict {
    :leave_open(:small_gain(layout, _)) => "{layout.bays}"
    :leave_open(:small_street_gain(_)) => "street"
    else => ""
  })
}

test "a stretch that gains less than min-gain is left open, and the others keep their advice" {
  // Bays gain 0.05 cars on the first stretch, 0.74 on the second, and nothing on the third.
  street = with_min_gain(street_of([54, 58, 18], vans_need(20)), 25)
  expect bays_advised(street) == [[], [14, 11, 11, 11, 11], []]
  expect reasons(street) == ["[14, 14, 14, 11]", "", ""]
}

test "a gain that's exactly min-gain is enough" {
  // Two bays park 1/4 of a car more than open curb.
  traffic = Traffic { vehicles: [family], maneuvering_space: 1, pull_up: 0 }
  street = street_of([25], policy_of([], [10]), traffic)
  expect bays_advised(with_min_gain(street, 25)) == [[10, 10]]
  expect bays_advised(with_min_gain(street, 26)) == [[]]
}

test "a small gain stays painted if the overall share needs it, and the others don't" {
  // The last two stretches gain 0.12 and 0.08 cars, and either has the van bay that the first
  // needs.
  street = street_of([56, 27, 41], vans_overall(10))
  five: List<PositiveLength> = [11, 11, 11, 11, 11]
  expect bays_advised(street) == [five, [14, 11], [14, 14, 11]]
  expect bays_advised(with_min_gain(street, 25)) == [five, [], [14, 14, 11]]
  expect bays_advised(with_min_gain(street, 100)) == [[], [], []]
}

test "of stretches that help the share alike, the first that gains most stays painted" {
  street = with_min_gain(street_of([56, 27, 26, 26], vans_overall(10)), 25)
  expect bays_advised(street) == [[11, 11, 11, 11, 11], [], [14, 11], []]
}

test "a small gain that keeps the street ahead of open curb is left open only with the street" {
  // These gain 0.28, -0.34 and 0.16 cars, and the first needs the second's van bays.
  street = street_of([24, 46, 26], vans_overall(60, [10, 14]))
  expect bays_advised(street) == [[14, 10], [14, 14, 14], [14, 10]]
  expect bays_advised(with_min_gain(street, 25)) == [[], [], []]
  expect reasons(with_min_gain(street, 25)) == ["street", "street", "street"]
}

test "a street's gain that's exactly min-gain is enough" {
  // The first stretch gains half a car. It needs the second's van bay, which gains nothing.
  vehicles = [traffic.Vehicle { ..family, weight: van.weight }, van]
  tidy = Traffic { vehicles, maneuvering_space: 1, pull_up: 100 }
  street = street_of([20, 13], vans_overall(30, [10, 13]), tidy)
  expect bays_advised(with_min_gain(street, 50)) == [[10, 10], [13]]
  expect bays_advised(with_min_gain(street, 51)) == [[], []]
}

// The rest of this file is a slow model of an overall share, which tries every choice of bays.

// Returns every choice of these bays that fits, in whatever numbers, with the last length first.
fn all_bays(lengths: [Int], room: Int) -> List<List<Int>> {
  bay = lengths.last() else return [[]]
  var choices = List<List<Int>>()
  for count in 0..=room / bay {
    for rest in all_bays(lengths[..lengths.size - 1], room - count * bay) {
      choices.push(List.filled(count, bay) + rest)
    }
  }

  choices
}

fn held(bays: [Int], requirement: Requirement) -> Int {
  bays.count(bay => bay >= requirement.vehicle.length + 2)
}

fn has_share(bays: [Int], requirement: Requirement) -> Bool {
  100 * held(bays, requirement) >= requirement.share * bays.size
}

// Leftover curb takes the shortest bays, one at a time, up to the next length that holds more.
fn with_leftover_spent(shortest: [Int], lengths: [Int], room: Int) -> List<Int> {
  steps = [10, 11, 14].filter_map(needed => lengths.first_where(bay => bay >= needed))
  var bays = copy shortest
  for step in 1..steps.size {
    for at in 0..bays.size {
      if bays[at] == steps[step - 1] and bays.sum() - bays[at] + steps[step] <= room {
        bays[at] = steps[step]
      }
    }
  }

  bays
}

// Returns the shortest bays for each pair of counts that a stretch can have.
fn model_choices(policy: Policy, overall: Requirement, room: Int) -> List<List<Int>> {
  usable = policy.bay_lengths.map(bay => Int(bay)).filter(bay => bay >= 10)
  var shortest = Map<(Int, Int), List<Int>>()
  for bays in all_bays(usable, room).sorted_by(bays => -bays.sum()) {
    if policy.requirements.all(each => each.is_overall or has_share(bays, each)) {
      shortest[(bays.size, held(bays, overall))] = bays
    }
  }

  shortest.values()
}

fn model_advice(street: Street, overall: Requirement) -> List<List<Int>> {
  rooms = street.curbs.map(curb => curb.length)
  gaps = open_curb.fill_gaps(town, rooms.max() else 0)
  var streets: List<(List<List<Int>>, Fraction)> = [([], Fraction(0))]
  for room in rooms {
    choices = model_choices(street.policy, overall, room)
    open = gaps[room].mean_cars()
    streets = streets.flat_map(((earlier, cars)) => choices.map(bays => {
      (earlier + [bays], added(cars, if bays.is_empty() { open } else { Fraction(bays.size) }))
    }))
  }

  allowed = streets.filter(((choice, _)) => has_share(choice.flat_map(bays => bays), overall))
  var most = Fraction(0)
  for (_, cars) in allowed {
    if cars.is_above(most) { most = cars }
  }

  tied = allowed.filter(((_, cars)) => not most.is_above(cars)).map(((choice, _)) => choice)
  best = tied.max_by(choice => {
    painted = choice.count(bays => not bays.is_empty())
    (-painted, choice.sum(bays => held(bays, overall)), choice.map(bays => bays.size))
  }) else panic("open curb is allowed")

  lengths = street.policy.bay_lengths.map(bay => Int(bay))
  List.filled_by(rooms.size, at => with_leftover_spent(best[at], lengths, rooms[at]))
}

fn added(a: Fraction, b: Fraction) -> Fraction {
  Fraction {
    numerator: a.numerator.mul(b.denominator).add(b.numerator.mul(a.denominator)),
    denominator: a.denominator.mul(b.denominator),
  }
}

type Room = Int where 8 <= it <= 48
type Rooms = List<Room> where 1 <= it.size <= 4

// `offered` says which of the bays from 4.5 m to 7.5 m may be painted.
test "an overall share gets the advice of a model that tries every choice" (
  rooms: Rooms,
  offered: [Bool; 7],
  shares: [Percent?; 3],
  kind: Kind,
  share: Percent,
) {
  overall = Requirement { vehicle: town.vehicles[kind], share, is_overall: true }
  var requirements = List<Requirement>(), bay_lengths = List<PositiveLength>()
  for at, vehicle in [small, family, van] {
    if at == kind {
      requirements.push(overall)
    } else if shares[at] is some(ordinary) {
      requirements.push(Requirement { vehicle, share: ordinary })
    }
  }

  for at, is_chosen in offered {
    if is_chosen { bay_lengths.push(9 + at) }
  }

  street = street_of(rooms, Policy { bay_lengths, requirements })
  expect bays_advised(street).map(bays => bays.map(bay => Int(bay)))
    == model_advice(street, overall)
}

// Painting these bays meets the share, and parks more than open curb, unless there are none.
fn keeps_the_rules(choice: [List<Int>], open_cars: [Fraction], overall: Requirement) -> Bool {
  bays = choice.flat_map(painted => painted)
  var replaced = Fraction(0)
  for at, painted in choice {
    if not painted.is_empty() { replaced = added(replaced, open_cars[at]) }
  }

  has_share(bays, overall) and (bays.is_empty() or Fraction(bays.size).is_above(replaced))
}

type Block = Int where 14 <= it <= 62
type Blocks = List<Block> where 1 <= it.size <= 6

test "small gains are left open unless that breaks a rule, then a small street, and nothing else" (
  blocks: Blocks,
  share: Percent,
  is_overall: Bool,
  hundredths: Hundredths,
) {
  vans = Requirement { vehicle: van, share, is_overall }
  street = street_of(blocks, policy_of([vans], [10, 11, 14]))
  before = advise(street)
  after = advise(with_min_gain(street, hundredths))
  open_cars = before.map(advice => advice.open.mean_cars())
  var wanted = List<List<Int>>(), advised = List<List<Int>>(), kept = List<Advice>()
  for at, advice in before {
    bays = advice.bays().map(bay => Int(bay))
    is_small =
      not bays.is_empty() and open_cars[at].is_above(Fraction(100 * bays.size - hundredths, 100))
    is_left_open = after[at].verdict is :leave_open(:small_gain(_, _))
    expect is_small or not is_left_open
    expect after[at].layouts == advice.layouts
    wanted.push(if is_small { [] } else { bays })
    advised.push(if is_left_open { [] } else { bays })
    if not is_left_open { kept.push(advice) }
  }

  expect keeps_the_rules(advised, open_cars, vans)
  if not is_overall or keeps_the_rules(wanted, open_cars, vans) { expect advised == wanted }
  for at in 0..advised.size {
    var one_fewer = copy advised
    one_fewer[at] = wanted[at]
    expect one_fewer == advised or not keeps_the_rules(one_fewer, open_cars, vans)
  }

  is_small_street = gains_under(hundredths, kept)
  min_gain = Fraction(hundredths, 100)
  for at, advice in before {
    :paint(layout, _) = advice.verdict else {
      expect advice.verdict is :leave_open(:no_better_layout | :best_for_street)
      expect after[at].verdict == advice.verdict
      continue
    }

    if advised[at].is_empty() {
      expect after[at].verdict == :leave_open(:small_gain(layout, min_gain))
    } else if is_small_street {
      expect after[at].verdict == :leave_open(:small_street_gain(min_gain))
    } else {
      gains_enough =
        not wanted[at].is_empty() and Fraction(layout.bays.size).is_above(open_cars[at])
      expect after[at].verdict
        == :paint(layout, if gains_enough { :own_gain } else { :overall_share })
    }
  }
}

// The stretches that are painted park less than this many hundredths of a car more than open curb.
fn gains_under(hundredths: Size, all_advice: [Advice]) -> Bool {
  var needed = Fraction(hundredths, 100), bays = 0
  for advice in all_advice {
    :paint(layout, _) = advice.verdict else continue
    needed = added(needed, advice.open.mean_cars())
    bays += layout.bays.size
  }

  needed.is_above(Fraction(bays))
}

test "whatever min-gain is, a street that's painted gains that much, and meets its share" (
  blocks: Blocks,
  share: Percent,
  is_overall: Bool,
) {
  vans = Requirement { vehicle: van, share, is_overall }
  street = street_of(blocks, policy_of([vans]))
  for hundredths in 0..=100 by 10 {
    all_advice = advise(with_min_gain(street, hundredths))
    bays = all_advice.flat_map(advice => advice.bays().map(bay => Int(bay)))
    expect bays.is_empty() or not gains_under(hundredths, all_advice)
    expect has_share(bays, vans)
  }
}
