// Leaves open the stretches whose bays gain less than the authority's `min-gain`.
part of advice

fn Street.without_small_gains(self, take best: List<Advice>) -> List<Advice> {
  if @policy.min_gain is none { return best }
  best.map(advice => if advice.gains_too_little(self) { advice.left_open() } else { advice })
}

// The recommended bays gain less than `min-gain` over open curb.
pub fn Advice.gains_too_little(self, street: Street) -> Bool {
  min_gain = street.policy.min_gain else return false
  layout = @recommended else return false
  @open.mean_cars().add(min_gain).is_above(Fraction(layout.cars(street.traffic)))
}

fn Advice.left_open(self) -> Advice { Advice { ..self, recommended: none, declined: @recommended } }
