// Equal fractions have equal sums.
part of fraction

pub proof fn one_more_is_added(ratios: [Ratio], sum: Ratio, next: Ratio, same: Ratio) {
  require are_equal(sum, added_up(ratios)), are_equal(same, next)
  claim are_equal(plus(sum, same), added_up(ratios + [next]))

  equals_add_up(sum, added_up(ratios), same, next)
}

proof fn equals_add_up(a: Ratio, like_a: Ratio, b: Ratio, like_b: Ratio) {
  require are_equal(a, like_a), are_equal(b, like_b)
  claim are_equal(plus(a, b), plus(like_a, like_b))
}
