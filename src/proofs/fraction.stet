// Equal fractions have equal sums, and compare alike.
part of fraction

pub proof fn one_more_is_added(ratios: [Ratio], sum: Ratio, next: Ratio, same: Ratio) {
  require are_equal(sum, added_up(ratios)), are_equal(same, next)
  claim are_equal(plus(sum, same), added_up(ratios + [next]))
}

pub proof fn numerators_decide(a: Ratio, b: Ratio, scaled_a: Int, scaled_b: Int, denominator: Int) {
  require are_equal(Ratio { numerator: scaled_a, denominator }, a)
  require are_equal(Ratio { numerator: scaled_b, denominator }, b)
  claim is_more(a, b) == (scaled_a > scaled_b) and is_more(b, a) == (scaled_b > scaled_a)
}

pub proof fn one_more_numerator_is_added(
  ratios: [Ratio],
  next: Ratio,
  scaled_sum: Int,
  scaled_next: Int,
  denominator: Int,
) {
  require are_equal(Ratio { numerator: scaled_sum, denominator }, added_up(ratios))
  require are_equal(Ratio { numerator: scaled_next, denominator }, next)
  claim are_equal(
    Ratio { numerator: scaled_sum + scaled_next, denominator },
    added_up(ratios + [next]),
  )
}

pub proof fn differences_add_up(
  a: Ratio,
  b: Ratio,
  next_a: Ratio,
  next_b: Ratio,
  scaled: Int,
  scaled_next: Int,
  denominator: Int,
) {
  require are_equal(Ratio { numerator: scaled, denominator }, minus(a, b))
  require are_equal(Ratio { numerator: scaled_next, denominator }, minus(next_a, next_b))
  claim are_equal(
    Ratio { numerator: scaled + scaled_next, denominator },
    minus(plus(a, next_a), plus(b, next_b)),
  )
}

pub proof fn equal_gains_compare_alike(
  minimum: Ratio,
  cars: Ratio,
  open: Ratio,
  same_cars: Ratio,
  same_open: Ratio,
) {
  require are_equal(cars, same_cars), are_equal(open, same_open), minimum.denominator > 0
  claim is_more(plus(open, minimum), cars) == is_more(minimum, minus(same_cars, same_open))

  equals_compare_alike(plus(open, minimum), plus(same_open, minimum), cars)
}

proof fn equals_compare_alike(a: Ratio, same: Ratio, other: Ratio) {
  require are_equal(a, same), other.denominator > 0
  claim is_more(a, other) == is_more(same, other) and is_more(other, a) == is_more(other, same)
}
