// Leaves open the stretches whose bays gain less than the authority's `min-gain`.
part of advice

fn Street.without_small_gains(self, take best: List<Advice>) -> List<Advice> {
  if @policy.min_gain is none { return best }

  wanted =
    best.map(advice => if advice.gains_too_little(self) { advice.left_open() } else { advice })
  overall = @policy.overall_share() else return wanted
  denominator = common_denominator(best.map(advice => advice.open.mean_cars()))
  if total_of(wanted.map(advice => advice.stake(@traffic, overall, denominator))).is_enough() {
    return wanted
  }

  @with_fewer_small_gains(best, overall, denominator)
}

// The recommended bays gain less than `min-gain` over open curb.
pub fn Advice.gains_too_little(self, street: Street) -> Bool {
  min_gain = street.policy.min_gain else return false
  layout = @recommended else return false
  @open.mean_cars().add(min_gain).is_above(Fraction(layout.cars(street.traffic)))
}

fn Advice.left_open(self) -> Advice { Advice { ..self, recommended: none, declined: @recommended } }

// Other stretches rely on some of the small gains. So this leaves them open one at a time, until
// the street can't spare another.
fn Street.with_fewer_small_gains(
  self,
  take all_advice: List<Advice>,
  overall: Requirement,
  denominator: Nat,
) -> List<Advice> {
  stakes = all_advice.map(advice => advice.stake(@traffic, overall, denominator))
  var small = List<Size>()
  for at, advice in reverse all_advice {
    if advice.gains_too_little(self) { small.push(at) }
  }

  small.sort_with((a, b) => stakes[a].is_less_than(stakes[b]))
  var total = total_of(stakes)
  while small.find_where(at => total.minus(stakes[at]).is_enough()) is some(place) {
    at = small.remove(place)
    total = total.minus(stakes[at])
    all_advice[at] = all_advice[at].left_open()
  }

  all_advice
}

// What the bays on some stretches add to a street with an overall share.
type Stake {
  painted: Int = 0,  // This counts stretches.
  surplus: Int = 0,  // This is how far the bays are above the share, in hundredths of a bay.
  gain: Integer = Integer.from_int(0),  // This is in cars, times a denominator that all share.
}

fn Advice.stake(self, traffic: Traffic, overall: Requirement, denominator: Nat) -> Stake {
  layout = @recommended else return Stake {}
  open = @open.mean_cars()
  open_cars = open.numerator.mul(divide_exactly(denominator, open.denominator))
  Stake {
    painted: 1,
    surplus: 100 * layout.bays_holding(traffic, overall.vehicle) - overall.share * layout.bays.size,
    gain: denominator.mul(whole(layout.cars(traffic))).to_integer().sub(open_cars.to_integer()),
  }
}

fn total_of(stakes: [Stake]) -> Stake {
  var total = Stake {}
  for stake in stakes {
    total.painted += stake.painted
    total.surplus += stake.surplus
    total.gain = total.gain.add(stake.gain)
  }

  total
}

fn Stake.minus(self, other: Stake) -> Stake {
  Stake {
    painted: @painted - other.painted,
    surplus: @surplus - other.surplus,
    gain: @gain.sub(other.gain),
  }
}

// The share is met, and if anything is painted, the street parks more than on open curb.
fn Stake.is_enough(self) -> Bool { @surplus >= 0 and (@painted == 0 or @gain.sign() > 0) }

fn Stake.is_less_than(self, other: Stake) -> Bool {
  if @surplus != other.surplus { @surplus < other.surplus } else { @gain.compare(other.gain) < 0 }
}
