// Equal fractions have equal sums.
part of fraction

pub proof fn one_more_is_added(ratios: [Ratio], sum: Ratio, next: Ratio, same: Ratio) {
  require are_equal(sum, added_up(ratios)), are_equal(same, next)
  claim are_equal(plus(sum, same), added_up(ratios + [next]))
}
