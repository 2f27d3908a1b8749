import ./joint_advice { added, has_share }
import ./samples {
  Hundredths, family, policy_of, street_of, van, vans_need, vans_overall, with_min_gain,
}
import ./street_advice { advise, bays_advised, bays_of }
import ./traffic { Percent, PositiveLength }

// Says for each stretch what gains less than min-gain, if that's why it's left open.
fn reasons(street: Street) -> List<Text> {
  advise(street).map(advice => match advice.verdict {
    :leave_open(:small_gain(layout, _)) => "{layout.bays}"
    :leave_open(:small_street_gain(_)) => "street"
    else => ""
  })
}

test "a stretch that gains less than min-gain is left open, and the others keep their advice" {
  // Bays gain 0.05 cars on the first stretch, 0.74 on the second, and nothing on the third.
  street = with_min_gain(street_of([54, 58, 18], vans_need(20)), 25)
  expect bays_advised(street) == [[], [14, 11, 11, 11, 11], []]
  expect reasons(street) == ["[14, 14, 14, 11]", "", ""]
}

test "a gain that's exactly min-gain is enough" {
  // Two bays park 1/4 of a car more than open curb.
  traffic = Traffic { vehicles: [family], maneuvering_space: 1, pull_up: 0 }
  street = street_of([25], policy_of([], [10]), traffic)
  expect bays_advised(with_min_gain(street, 25)) == [[10, 10]]
  expect bays_advised(with_min_gain(street, 26)) == [[]]
}

test "a small gain stays painted if the overall share needs it, and the others don't" {
  // The last two stretches gain 0.12 and 0.08 cars, and either has the van bay that the first
  // needs.
  street = street_of([56, 27, 41], vans_overall(10))
  five: List<PositiveLength> = [11, 11, 11, 11, 11]
  expect bays_advised(street) == [five, [14, 11], [14, 14, 11]]
  expect bays_advised(with_min_gain(street, 25)) == [five, [], [14, 14, 11]]
  expect bays_advised(with_min_gain(street, 100)) == [[], [], []]
}

test "of stretches that help the share alike, the first that gains most stays painted" {
  street = with_min_gain(street_of([56, 27, 26, 26], vans_overall(10)), 25)
  expect bays_advised(street) == [[11, 11, 11, 11, 11], [], [14, 11], []]
}

test "a small gain that keeps the street ahead of open curb is left open only with the street" {
  // These gain 0.28, -0.34 and 0.16 cars, and the first needs the second's van bays.
  street = street_of([24, 46, 26], vans_overall(60, [10, 14]))
  expect bays_advised(street) == [[14, 10], [14, 14, 14], [14, 10]]
  expect bays_advised(with_min_gain(street, 25)) == [[], [], []]
  expect reasons(with_min_gain(street, 25)) == ["street", "street", "street"]
}

test "a street's gain that's exactly min-gain is enough" {
  // The first stretch gains half a car. It needs the second's van bay, which gains nothing.
  vehicles = [traffic.Vehicle { ..family, weight: van.weight }, van]
  tidy = Traffic { vehicles, maneuvering_space: 1, pull_up: 100 }
  street = street_of([20, 13], vans_overall(30, [10, 13]), tidy)
  expect bays_advised(with_min_gain(street, 50)) == [[10, 10], [13]]
  expect bays_advised(with_min_gain(street, 51)) == [[], []]
}

// Painting these bays meets the share, and parks more than open curb, unless there are none.
fn keeps_the_rules(choice: [List<Int>], open_cars: [Fraction], overall: Requirement) -> Bool {
  bays = choice.flat_map(painted => painted)
  var replaced = Fraction(0)
  for at, painted in choice {
    if not painted.is_empty() { replaced = added(replaced, open_cars[at]) }
  }

  has_share(bays, overall) and (bays.is_empty() or Fraction(bays.size).is_above(replaced))
}

type Block = Int where 14 <= it <= 62
type Blocks = List<Block> where 1 <= it.size <= 6

test "small gains are left open unless that breaks a rule, then a small street, and nothing else" (
  blocks: Blocks,
  share: Percent,
  is_overall: Bool,
  hundredths: Hundredths,
) {
  vans = Requirement { vehicle: van, share, is_overall }
  street = street_of(blocks, policy_of([vans], [10, 11, 14]))
  before = advise(street)
  after = advise(with_min_gain(street, hundredths))
  open_cars = before.map(advice => advice.open.mean_cars())
  var wanted = List<List<Int>>(), advised = List<List<Int>>(), kept = List<Advice>()
  for at, advice in before {
    bays = bays_of(advice).map(bay => Int(bay))
    is_small =
      not bays.is_empty() and open_cars[at].is_above(Fraction(100 * bays.size - hundredths, 100))
    is_left_open = after[at].verdict is :leave_open(:small_gain(_, _))
    expect is_small or not is_left_open
    expect after[at].layouts == advice.layouts
    wanted.push(if is_small { [] } else { bays })
    advised.push(if is_left_open { [] } else { bays })
    if not is_left_open { kept.push(advice) }
  }

  expect keeps_the_rules(advised, open_cars, vans)
  if not is_overall or keeps_the_rules(wanted, open_cars, vans) { expect advised == wanted }
  for at in 0..advised.size {
    var one_fewer = copy advised
    one_fewer[at] = wanted[at]
    expect one_fewer == advised or not keeps_the_rules(one_fewer, open_cars, vans)
  }

  is_small_street = gains_under(hundredths, kept)
  min_gain = Fraction(hundredths, 100)
  for at, advice in before {
    :paint(layout, _) = advice.verdict else {
      expect advice.verdict is :leave_open(:no_better_layout | :best_for_street)
      expect after[at].verdict == advice.verdict
      continue
    }

    if advised[at].is_empty() {
      expect after[at].verdict == :leave_open(:small_gain(layout, min_gain))
    } else if is_small_street {
      expect after[at].verdict == :leave_open(:small_street_gain(min_gain))
    } else {
      gains_enough =
        not wanted[at].is_empty() and Fraction(layout.bays.size).is_above(open_cars[at])
      expect after[at].verdict
        == :paint(layout, if gains_enough { :own_gain } else { :overall_share })
    }
  }
}

// The stretches that are painted park less than this many hundredths of a car more than open curb.
fn gains_under(hundredths: Size, all_advice: [Advice]) -> Bool {
  var needed = Fraction(hundredths, 100), bays = 0
  for advice in all_advice {
    :paint(layout, _) = advice.verdict else continue
    needed = added(needed, advice.open.mean_cars())
    bays += layout.bays.size
  }

  needed.is_above(Fraction(bays))
}

test "whatever min-gain is, a street that's painted gains that much, and meets its share" (
  blocks: Blocks,
  share: Percent,
  is_overall: Bool,
) {
  vans = Requirement { vehicle: van, share, is_overall }
  street = street_of(blocks, policy_of([vans]))
  for hundredths in 0..=100 by 10 {
    all_advice = advise(with_min_gain(street, hundredths))
    bays = all_advice.flat_map(advice => bays_of(advice).map(bay => Int(bay)))
    expect bays.is_empty() or not gains_under(hundredths, all_advice)
    expect has_share(bays, vans)
  }
}
