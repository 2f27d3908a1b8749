// One more stretch keeps the street's averages the sums of its stretches'.
part of totals

proof fn open_means_add_up(combined: Outcomes, all_advice: [Advice], at: Int) {
  require 0 <= at < all_advice.size, is_sum_of_open(combined, all_advice[..at])
  claim every measure: Measure {
    are_equal(
      plus(mean(combined, measure), mean(all_advice[at].open, measure)),
      open_sum(all_advice[..at + 1], measure),
    )
  } by {
    earlier = all_advice[..at].map(advice => mean(advice.open, measure))
    next = mean(all_advice[at].open, measure)
    fraction.one_more_is_added(earlier, mean(combined, measure), next, next)
  }
}

proof fn promised_cars_add_up(
  traffic: Traffic,
  combined: Outcomes,
  followed: Outcomes,
  all_advice: [Advice],
  at: Int,
) {
  require 0 <= at < all_advice.size, parks_as_promised(traffic, combined, all_advice[..at])
  require are_equal(mean(followed, :cars), promised_cars(traffic, all_advice[at]))
  claim are_equal(
    plus(mean(combined, :cars), mean(followed, :cars)),
    promised_sum(traffic, all_advice[..at + 1]),
  )

  earlier = all_advice[..at].map(advice => promised_cars(traffic, advice))
  next = promised_cars(traffic, all_advice[at])
  fraction.one_more_is_added(earlier, mean(combined, :cars), next, mean(followed, :cars))
}
