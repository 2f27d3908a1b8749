import ./samples { family, policy_of, street_of, town, vans_need }
import ./street_advice { advise, bays_of }
import ./traffic { Traffic }

fn advice_for(length: Length, policy: Policy, traffic: Traffic = town) -> Advice {
  advise(street_of([length], policy, traffic))[0]
}

test "bays are recommended where they park more" {
  expect bays_of(advice_for(58, vans_need(20))) == [14, 11, 11, 11, 11]
}

test "the layout with the most bays is passed over if too few hold a van" {
  advice = advice_for(55, vans_need(20))
  expect advice.layouts.map(layout => layout.bays.size) == [4, 5, 3]
  expect advice.verdict is :leave_open(:no_better_layout)
  expect bays_of(advice_for(55, vans_need(0))) == [11, 11, 11, 11, 11]
}

test "open curb wins a tie" {
  tidy = Traffic { vehicles: [family], maneuvering_space: 2, pull_up: 100 }
  eleven = policy_of([], [11])
  expect advice_for(110, eleven, tidy).verdict is :leave_open(:no_better_layout)
  expect bays_of(advice_for(110, eleven, Traffic { ..tidy, pull_up: 99 })).size == 10
}

test "the mix wins a tie with bays of one length, since more drivers can use it" {
  advice = advice_for(58, vans_need(0))
  expect advice.layouts.map(layout => layout.cars(town)) == [5, 5, 4]
  expect bays_of(advice) == [14, 11, 11, 11, 11]
}

test "bays that no vehicle fits are never recommended" {
  expect advice_for(60, vans_need(0, [5])).verdict is :leave_open(:no_better_layout)
}

test "a stretch that's too short for anything stays open" {
  advice = advice_for(9, vans_need(20))
  expect advice.layouts.is_empty() and advice.verdict is :leave_open(:no_better_layout)
}
