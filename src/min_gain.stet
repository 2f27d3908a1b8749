// Leaves open the stretches whose bays gain less than the authority's `min-gain`, and then the
// whole street if that does.
part proofs/min_gain

import big { Integer, Nat }
import ./advice { Advice, as_left_open, gains_less, gains_too_little, layout_of }
import ./bays { Requirement }
import ./fraction {
  Fraction, Ratio, are_equal, common_denominator, is_more, minus, plus, ratio, whole,
}
import ./joint_advice { as_advised, is_worth_the_paint, standing }
import ./outcomes { mean }
import ./overall_share { meets_share, surplus_of }
import ./street { Street, just_one_is_overall }
import ./totals { open_sum, promised_cars, promised_sum, total_cars }
import ./traffic { Traffic }

pub spec fn is_small_gain(street: Street, advice: Advice) -> Bool {
  layout_of(advice) is some(layout) and gains_less(street, advice.open, layout)
}

pub spec fn street_gains_less(street: Street, all_advice: [Advice]) -> Bool {
  opaque
  gain = minus(promised_sum(street.traffic, all_advice), open_sum(all_advice, :cars))
  street.policy.min_gain is some(min_gain) and is_more(ratio(min_gain), gain)
}

// The stretch is left open, and its reason names the bays that it would have had.
spec fn as_left_open_for_gain(street: Street, advice: Advice) -> Advice {
  layout = layout_of(advice) else return advice
  min_gain = street.policy.min_gain else return advice
  as_left_open(advice, :small_gain(layout, min_gain))
}

// A stretch that's open already keeps its own reason.
pub spec fn is_street_left_open(street: Street, kept: [Advice], all_advice: [Advice]) -> Bool {
  min_gain = street.policy.min_gain else return false
  all_advice.size == kept.size and every at, advice in all_advice {
    if layout_of(kept[at]) is none {
      advice == kept[at]
    } else {
      advice == as_left_open(kept[at], :small_street_gain(min_gain))
    }
  }
}

spec fn with_small_gains_open(street: Street, best: [Advice]) -> [Advice] {
  best.map(advice => if is_small_gain(street, advice) {
    as_left_open_for_gain(street, advice)
  } else {
    advice
  })
}

spec fn opens_only_small_gains(street: Street, best: [Advice], all_advice: [Advice]) -> Bool {
  all_advice.size == best.size and every at, advice in all_advice {
    advice == best[at]
      or (is_small_gain(street, best[at]) and advice == as_left_open_for_gain(street, best[at]))
  }
}

// These two rules are about the whole street, so leaving one stretch open could break them.
pub spec fn keeps_street_rules(street: Street, overall: Requirement, all_advice: [Advice]) -> Bool {
  opaque
  meets_share(standing(street, overall, all_advice, as_advised(all_advice)), overall.share)
    and is_worth_the_paint(street, all_advice)
}

// A small gain is painted only if leaving it open too would break one of those rules.
pub spec fn needs_its_small_gains(
  street: Street,
  overall: Requirement,
  all_advice: [Advice],
) -> Bool {
  every at, advice in all_advice {
    if is_small_gain(street, advice) {
      not keeps_street_rules(
        street,
        overall,
        all_advice.with_item_at(at, as_left_open_for_gain(street, advice)),
      )
    }
  }
}

pub fn without_small_gains(street: Street, take best: List<Advice>) -> List<Advice> {
  // Only small gains are left open.
  claim opens_only_small_gains(street, old best, result)
  claim if street.policy.min_gain is none { result == old best }

  // They all are, if the street can do without them.
  spec all_open = with_small_gains_open(street, old best)
  claim if street.policy.overall_share() is none { result == all_open }
  claim every overall in street.policy.requirements {
    if overall.is_overall and keeps_street_rules(street, overall, all_open) { result == all_open }
  }

  // Otherwise the street still keeps its rules, and each that's painted is needed for that.
  claim if street.policy.overall_share() is some(overall) {
    (if keeps_street_rules(street, overall, old best) {
      keeps_street_rules(street, overall, result)
    }) and needs_its_small_gains(street, overall, result)
  }

  prove every overall in street.policy.requirements {
    if overall.is_overall { street.policy.overall_share() == overall }
  } by {
    if overall.is_overall { just_one_is_overall(street.policy.requirements, overall) }
  }

  prove if street.policy.min_gain is none {
    every advice in best { not is_small_gain(street, advice) }
  }

  min_gain = street.policy.min_gain else return best

  wanted = best.map(advice => if has_small_gain(street, advice) {
    left_open_for_gain(advice, copy min_gain)
  } else {
    advice
  })

  overall = street.policy.overall_share() else return wanted
  denominator = common_denominator(best.map(advice => advice.open.mean_cars()))
  stakes = wanted.map(advice => stake_of(street.traffic, overall, advice, denominator))
  total = total_of(stakes)
  proof stakes_add_up(street.traffic, overall, denominator.value(), wanted, stakes)
  prove wanted == with_small_gains_open(street, best)
  proof total_decides(street, overall, denominator.value(), wanted)
  prove exact(total) == total_stake(street.traffic, overall, denominator.value(), wanted)
  prove total.is_enough() == keeps_street_rules(street, overall, wanted)
  if total.is_enough() { return wanted }

  with_fewer_small_gains(street, best, overall, min_gain, denominator)
}

fn has_small_gain(street: Street, advice: Advice) -> Bool {
  claim result == is_small_gain(street, advice)

  advice.verdict is :paint(layout, _) and gains_too_little(street, advice.open, layout)
}

fn left_open_for_gain(advice: Advice, min_gain: Fraction) -> Advice {
  :paint(layout, _) = advice.verdict else return advice
  advice.left_open(:small_gain(layout, min_gain))
}

// The bays that an overall share needs can cost nearly all that the others gain.
pub fn open_unless_it_gains_enough(street: Street, take all_advice: List<Advice>) -> List<Advice> {
  claim if street_gains_less(street, old all_advice) {
    is_street_left_open(street, old all_advice, result)
  } else {
    result == old all_advice
  }

  min_gain = street.policy.min_gain else return all_advice
  cars = total_cars(street.traffic, all_advice)
  proof fraction.equal_gains_compare_alike(
    ratio(min_gain),
    ratio(cars.recommended),
    ratio(cars.open),
    promised_sum(street.traffic, all_advice),
    open_sum(all_advice, :cars),
  )
  if not cars.open.add(min_gain).is_above(cars.recommended) { return all_advice }

  all_advice.map(advice => match advice.verdict {
    :paint(_, _) => advice.left_open(:small_street_gain(copy min_gain))
    :leave_open(_) => advice
  })
}

// Other stretches rely on some of the small gains. So this leaves them open one at a time, until
// the street can't spare another.
fn with_fewer_small_gains(
  street: Street,
  take all_advice: List<Advice>,
  overall: Requirement,
  min_gain: Fraction,
  denominator: Nat,
) -> List<Advice> {
  proved require street.policy.min_gain == min_gain and denominator.value() > 0
  claim opens_only_small_gains(street, old all_advice, result)
  claim if keeps_street_rules(street, overall, old all_advice) {
    keeps_street_rules(street, overall, result)
  }

  claim needs_its_small_gains(street, overall, result)

  spec best = all_advice
  spec scale = denominator.value()
  stakes = all_advice.map(advice => stake_of(street.traffic, overall, advice, denominator))
  small = small_gains_in_order(street, all_advice, stakes)
  var total = total_of(stakes)
  proof stakes_add_up(street.traffic, overall, scale, all_advice, stakes)
  loop {
    invariant opens_only_small_gains(street, best, all_advice)
    invariant every advice in all_advice { has_whole_gain(street.traffic, advice, scale) }
    invariant exact(total) == total_stake(street.traffic, overall, scale, all_advice)
    invariant if keeps_street_rules(street, overall, best) {
      keeps_street_rules(street, overall, all_advice)
    }

    at = small.first_where(each => {
      all_advice[each].verdict is :paint(_, _) and total.minus(stakes[each]).is_enough()
    }) else break

    prove all_advice[at] == best[at]
    proof total_without_decides(street, overall, scale, all_advice, at)
    total = total.minus(stakes[at])
    prove suffices(exact(total))
    spec after = all_advice.with_item_at(at, as_left_open_for_gain(street, all_advice[at]))
    prove exact(total) == total_stake(street.traffic, overall, scale, after)
    all_advice[at] = left_open_for_gain(all_advice[at], copy min_gain)
    prove all_advice == after
  }

  prove every at, advice in all_advice {
    if is_small_gain(street, advice) {
      not keeps_street_rules(
        street,
        overall,
        all_advice.with_item_at(at, as_left_open_for_gain(street, advice)),
      )
    }
  } by {
    total_without_decides(street, overall, scale, all_advice, at)
    if is_small_gain(street, advice) {
      prove advice == best[at]
      prove small.has(at)
      prove not suffices(ExactStake {
        painted: total.painted - stakes[at].painted,
        surplus: total.surplus - stakes[at].surplus,
        gain: total.gain.value() - stakes[at].gain.value(),
      })
    }
  }

  all_advice
}

// Returns their positions, from the least stake to the greatest, and of equals the last one first.
fn small_gains_in_order(street: Street, best: [Advice], stakes: [Stake]) -> List<Size> {
  claim every at in result { at < best.size and is_small_gain(street, best[at]) }
  claim every at, advice in best {
    if is_small_gain(street, advice) { result.has(at) }
  }

  var small = List<Size>()
  for at, advice in reverse best {
    invariant every each in small { at <= each < best.size and is_small_gain(street, best[each]) }

    if has_small_gain(street, advice) { small.push(at) }
  }

  small.sort_with((a, b) => stakes[a].is_less_than(stakes[b]))
  small
}

// What the bays on some stretches add to a street with an overall share.
type Stake {
  painted: Int = 0,                     // This counts stretches.
  surplus: Int = 0,                     // See `surplus_of`.
  gain: Integer = Integer.from_int(0),  // This is in cars, times a denominator that all share.
}

fn stake_of(traffic: Traffic, overall: Requirement, advice: Advice, denominator: Nat) -> Stake {
  proved require denominator.value() > 0
  claim has_whole_gain(traffic, advice, denominator.value())
  claim result.painted == painted_on(advice)
    and result.surplus == surplus_on(traffic, overall, advice)
  claim result.gain.value() == scaled_gain(traffic, advice, denominator.value())

  :paint(layout, _) = advice.verdict else return Stake {}
  open_cars = advice.open.mean_cars().numerator_over(denominator)
  proof gain_is_whole(traffic, advice, denominator.value(), open_cars.value())
  Stake {
    painted: 1,
    surplus: surplus_of(
      layout.bays_holding(traffic, overall.vehicle),
      layout.bays.size,
      overall.share,
    ),
    gain: denominator.mul(whole(layout.cars(traffic))).to_integer().sub(open_cars.to_integer()),
  }
}

fn total_of(stakes: [Stake]) -> Stake {
  claim result.painted == stakes.sum(stake => stake.painted)
  claim result.surplus == stakes.sum(stake => stake.surplus)
  claim result.gain.value() == stakes.sum(stake => stake.gain.value())

  var total = Stake {}
  for stake in stakes {
    total.painted += stake.painted
    total.surplus += stake.surplus
    total.gain = total.gain.add(stake.gain)
  }

  total
}

fn Stake.minus(self, other: Stake) -> Stake {
  Stake {
    painted: @painted - other.painted,
    surplus: @surplus - other.surplus,
    gain: @gain.sub(other.gain),
  }
}

// The share is met, and if anything is painted, the street parks more than on open curb.
fn Stake.is_enough(self) -> Bool { @surplus >= 0 and (@painted == 0 or @gain.sign() > 0) }

fn Stake.is_less_than(self, other: Stake) -> Bool {
  if @surplus != other.surplus { @surplus < other.surplus } else { @gain.compare(other.gain) < 0 }
}
