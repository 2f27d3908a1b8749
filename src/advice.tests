import ./bays { Requirement }
import ./samples { family, town, van }
import ./traffic { Percent, PositiveLength }

fn policy(bay_lengths: List<PositiveLength>, van_share: Percent) -> Policy {
  Policy { bay_lengths, requirements: [Requirement { vehicle: van, share: van_share }] }
}

fn advice_for(traffic: Traffic, policy: Policy, length: Length) -> Advice {
  Street { curbs: [Curb { name: "Elm", length }], traffic, policy }.advise()[0]
}

test "bays are recommended where they park more" {
  expect advice_for(town, policy([11, 14], 20), 58).recommended?.bays == [14, 11, 11, 11, 11]
}

test "the layout with the most bays is passed over if too few hold a van" {
  advice = advice_for(town, policy([11, 14], 20), 55)
  expect advice.layouts.map(layout => layout.bays.size) == [4, 5, 3]
  expect advice.recommended is none
  expect advice_for(town, policy([11, 14], 0), 55).recommended?.bays == [11, 11, 11, 11, 11]
}

test "open curb wins a tie" {
  tidy = Traffic { vehicles: [family], maneuvering_space: 2, pull_up: 100 }
  eleven = Policy { bay_lengths: [11], requirements: [] }
  expect advice_for(tidy, eleven, 110).recommended is none
  expect advice_for(Traffic { ..tidy, pull_up: 99 }, eleven, 110).recommended?.bays.size == 10
}

test "the mix wins a tie with bays of one length, since more drivers can use it" {
  advice = advice_for(town, policy([11, 14], 0), 58)
  expect advice.layouts.map(layout => layout.cars(town)) == [5, 5, 4]
  expect advice.recommended?.bays == [14, 11, 11, 11, 11]
}

test "bays that no vehicle fits are never recommended" {
  expect advice_for(town, policy([5], 0), 60).recommended is none
}

test "a stretch that's too short for anything stays open" {
  advice = advice_for(town, policy([11, 14], 20), 9)
  expect advice.layouts.is_empty() and advice.recommended is none
}

test "each stretch of each curb gets its own advice" {
  curbs = [
    Curb { name: "north", length: 60, driveways: [Span { start: 25, end: 35 }] },
    Curb { name: "blocked", length: 8, driveways: [Span { start: 0, end: 8 }] },
    Curb { name: "south", length: 40 },
  ]
  all_advice = Street { curbs, traffic: town, policy: policy([11, 14], 20) }.advise()
  expect all_advice.map(advice => "{advice.curb_name} {advice.stretch.start} {advice.open.length}")
    == ["north 0 25", "north 35 25", "south 0 40"]
}

test "the totals follow each stretch's own recommendation" {
  // Bays win on the stretch of 58, and open curb on the one of 55.
  curbs = [Curb { name: "Elm", length: 122, driveways: [Span { start: 58, end: 67 }] }]
  all_advice = Street { curbs, traffic: town, policy: policy([11, 14], 20) }.advise()
  whole = totals(town, all_advice)
  expect whole.open.length == 113
  expect whole.open.distribution().map(((cars, _)) => cars) == [5, 6, 7, 8, 9, 10]
  expect whole.recommended.distribution().map(((cars, chance)) => (cars - 5, chance.exact_text()))
    == all_advice[1].open.distribution().map(((cars, chance)) => (cars, chance.exact_text()))
}
