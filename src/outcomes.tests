fn Outcomes.summary(self) -> Text {
  chances = @distribution().map(((cars, chance)) => "{cars}: {chance.exact_text()}").join(", ")
  "{chances}; occupied {@mean_occupied().exact_text()}, wasted {@mean_wasted().exact_text()}"
}

// Ten half meters that hold one vehicle of 8 in `one` cases, for every `two` with two of 5.
fn one_or_two(one: Weight, two: Weight) -> Outcomes {
  one_of(10, [
    Possibility { weight: one, outcomes: parked(8).beside(empty(2)) },
    Possibility { weight: two, outcomes: parked(5).beside(parked(5)) },
  ])
}

test "vehicles and empty space are laid end to end" {
  expect empty(3).summary() == "0: 1; occupied 0, wasted 3"
  expect parked(8).beside(empty(3)).beside(parked(9)).summary() == "2: 1; occupied 17, wasted 3"
}

test "possibilities count by their weights" {
  expect one_or_two(1, 2).summary() == "1: 1/3, 2: 2/3; occupied 28/3, wasted 2/3"
  expect one_or_two(1, 2).mean_cars().exact_text() == "5/3"
}

test "a possibility with more cases doesn't count for more" {
  either = one_of(10, [
    Possibility { weight: 1, outcomes: one_or_two(1, 5) },
    Possibility { weight: 1, outcomes: one_or_two(3, 1) },
  ])
  expect either.summary() == "1: 11/24, 2: 13/24; occupied 109/12, wasted 11/12"
}

test "two lengths of curb fill up independently" {
  expect one_or_two(1, 2).beside(one_or_two(1, 1)).summary()
    == "2: 1/6, 3: 1/2, 4: 1/3; occupied 55/3, wasted 5/3"
}
