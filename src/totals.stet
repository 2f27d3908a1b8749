// Adds up the figures of a street's stretches.
part proofs/totals

import ./advice { Advice, layout_of }
import ./fraction { Fraction, Ratio, added_up, are_equal, plus, ratio, sum_of }
import ./outcomes { Outcomes, empty, mean }
import ./scenes { Measure }
import ./traffic { Traffic, is_usable }

// How the whole street ends up if it's all left open, and if the advice is followed.
pub data Totals { open: Outcomes, recommended: Outcomes }

pub fn totals(traffic: Traffic, all_advice: [Advice]) -> Totals {
  claim result.open.length == usable_length(all_advice)
  claim result.recommended.length == usable_length(all_advice)

  // The street's averages are the sums of its stretches'.
  claim is_sum_of_open(result.open, all_advice)
  claim parks_as_promised(traffic, result.recommended, all_advice)

  var open = empty(0), recommended = empty(0)
  for at, advice in all_advice {
    invariant open.length == usable_length(all_advice[..at]) and recommended.length == open.length
    invariant is_sum_of_open(open, all_advice[..at])
    invariant parks_as_promised(traffic, recommended, all_advice[..at])

    followed = outcomes_if_followed(traffic, advice)
    proof open_means_add_up(open, all_advice, at)
    proof promised_cars_add_up(traffic, recommended, followed, all_advice, at)
    open = open.beside(advice.open)
    recommended = recommended.beside(followed)
  }

  Totals { open, recommended }
}

// The whole street's average numbers of cars, which take far less work than `totals`.
pub data TotalCars { open: Fraction, recommended: Fraction }

pub fn total_cars(traffic: Traffic, all_advice: [Advice]) -> TotalCars {
  claim are_equal(ratio(result.open), open_sum(all_advice, :cars))
  claim are_equal(ratio(result.recommended), promised_sum(traffic, all_advice))

  TotalCars {
    open: sum_of(all_advice.map(advice => advice.open.mean_cars())),
    recommended: sum_of(all_advice.map(advice => cars_if_followed(traffic, advice))),
  }
}

spec fn usable_length(all_advice: [Advice]) -> Int {
  all_advice.sum(advice => advice.stretch.end - advice.stretch.start)
}

spec fn is_sum_of_open(combined: Outcomes, all_advice: [Advice]) -> Bool {
  every measure: Measure {
    are_equal(mean(combined, measure), open_sum(all_advice, measure))
  }
}

pub spec fn open_sum(all_advice: [Advice], measure: Measure) -> Ratio {
  added_up(all_advice.map(advice => mean(advice.open, measure)))
}

spec fn parks_as_promised(traffic: Traffic, combined: Outcomes, all_advice: [Advice]) -> Bool {
  are_equal(mean(combined, :cars), promised_sum(traffic, all_advice))
}

pub spec fn promised_sum(traffic: Traffic, all_advice: [Advice]) -> Ratio {
  added_up(all_advice.map(advice => promised_cars(traffic, advice)))
}

// The number of cars that the recommendation was made on.
pub spec fn promised_cars(traffic: Traffic, advice: Advice) -> Ratio {
  chosen = layout_of(advice) else return mean(advice.open, :cars)
  Ratio { numerator: chosen.bays.count(bay => is_usable(traffic, bay)), denominator: 1 }
}

fn cars_if_followed(traffic: Traffic, advice: Advice) -> Fraction {
  claim ratio(result) == promised_cars(traffic, advice)

  if advice.verdict is :paint(layout, _) {
    Fraction(layout.cars(traffic))
  } else {
    advice.open.mean_cars()
  }
}

fn outcomes_if_followed(traffic: Traffic, advice: Advice) -> Outcomes {
  claim result.length == advice.stretch.length()
  claim are_equal(mean(result, :cars), promised_cars(traffic, advice))

  if advice.verdict is :paint(layout, _) { layout.fill(traffic) } else { advice.open }
}
