// A street keeps its rules just when the total of its stretches' stakes is enough.
part of min_gain

// This is a Stake in whole numbers of any size.
spec data ExactStake { painted: Int, surplus: Int, gain: Int }

spec fn exact(stake: Stake) -> ExactStake {
  ExactStake { painted: stake.painted, surplus: stake.surplus, gain: stake.gain.value() }
}

spec fn painted_on(advice: Advice) -> Int {
  if layout_of(advice) is none { 0 } else { 1 }
}

spec fn surplus_on(traffic: Traffic, overall: Requirement, advice: Advice) -> Int {
  painted = layout_of(advice)?.bays else []
  100 * bays.holding(traffic, overall.vehicle, painted) - overall.share * painted.size
}

spec fn gain_on(traffic: Traffic, advice: Advice) -> Ratio {
  minus(promised_cars(traffic, advice), mean(advice.open, :cars))
}

spec fn scaled_gain(traffic: Traffic, advice: Advice, scale: Int) -> Int {
  opaque
  gain = gain_on(traffic, advice)
  if layout_of(advice) is none { 0 } else { gain.numerator * scale / gain.denominator }
}

spec fn has_whole_gain(traffic: Traffic, advice: Advice, scale: Int) -> Bool {
  opaque
  scaled = Ratio { numerator: scaled_gain(traffic, advice, scale), denominator: scale }
  are_equal(scaled, gain_on(traffic, advice))
}

spec fn total_stake(
  traffic: Traffic,
  overall: Requirement,
  scale: Int,
  all_advice: [Advice],
) -> ExactStake {
  ExactStake {
    painted: all_advice.sum(advice => painted_on(advice)),
    surplus: all_advice.sum(advice => surplus_on(traffic, overall, advice)),
    gain: all_advice.sum(advice => scaled_gain(traffic, advice, scale)),
  }
}

spec fn suffices(total: ExactStake) -> Bool {
  total.surplus >= 0 and (total.painted == 0 or total.gain > 0)
}

proof fn gain_is_whole(traffic: Traffic, advice: Advice, scale: Int, scaled_open: Int) {
  spec open = mean(advice.open, :cars)
  spec cars = promised_cars(traffic, advice).numerator

  require layout_of(advice) is not none
  require are_equal(Ratio { numerator: scaled_open, denominator: scale }, open)

  claim scaled_gain(traffic, advice, scale) == scale * cars - scaled_open
  claim has_whole_gain(traffic, advice, scale)

  gain = gain_on(traffic, advice)
  prove gain.denominator == open.denominator
}

proof fn stakes_add_up(
  traffic: Traffic,
  overall: Requirement,
  scale: Int,
  all_advice: [Advice],
  stakes: [Stake],
) {
  require stakes.size == all_advice.size
  require every at, stake in stakes {
    stake.painted == painted_on(all_advice[at])
      and stake.surplus == surplus_on(traffic, overall, all_advice[at])
      and stake.gain.value() == scaled_gain(traffic, all_advice[at], scale)
  }

  claim total_stake(traffic, overall, scale, all_advice) == ExactStake {
    painted: stakes.sum(stake => stake.painted),
    surplus: stakes.sum(stake => stake.surplus),
    gain: stakes.sum(stake => stake.gain.value()),
  }

  if stakes.size > 0 {
    stakes_add_up(traffic, overall, scale, all_advice[..stakes.size - 1], stakes[..stakes.size - 1])
  }
}

proof fn gains_add_up(traffic: Traffic, scale: Int, all_advice: [Advice]) {
  require scale > 0, every advice in all_advice { has_whole_gain(traffic, advice, scale) }
  claim are_equal(
    Ratio {
      numerator: all_advice.sum(advice => scaled_gain(traffic, advice, scale)),
      denominator: scale,
    },
    minus(promised_sum(traffic, all_advice), open_sum(all_advice, :cars)),
  )

  if all_advice.last() is some(last) {
    earlier = all_advice[..all_advice.size - 1]
    gains_add_up(traffic, scale, earlier)
    prove promised_sum(traffic, all_advice)
      == plus(promised_sum(traffic, earlier), promised_cars(traffic, last))
    prove open_sum(all_advice, :cars) == plus(open_sum(earlier, :cars), mean(last.open, :cars))
    fraction.differences_add_up(
      promised_sum(traffic, earlier),
      open_sum(earlier, :cars),
      promised_cars(traffic, last),
      mean(last.open, :cars),
      earlier.sum(advice => scaled_gain(traffic, advice, scale)),
      scaled_gain(traffic, last, scale),
      scale,
    )
  }
}

proof fn surpluses_add_up(street: Street, overall: Requirement, all_advice: [Advice]) {
  claim all_advice.sum(advice => surplus_on(street.traffic, overall, advice))
    == 100 * as_advised(all_advice)
        .sum(painted => bays.holding(street.traffic, overall.vehicle, painted))
      - overall.share * as_advised(all_advice).map(painted => painted.size).sum()

  if all_advice.size > 0 {
    surpluses_add_up(street, overall, all_advice[..all_advice.size - 1])
  }
}

proof fn total_decides(street: Street, overall: Requirement, scale: Int, all_advice: [Advice]) {
  require scale > 0, every advice in all_advice { has_whole_gain(street.traffic, advice, scale) }
  claim keeps_street_rules(street, overall, all_advice)
    == suffices(total_stake(street.traffic, overall, scale, all_advice))

  total = total_stake(street.traffic, overall, scale, all_advice)
  gains_add_up(street.traffic, scale, all_advice)
  surpluses_add_up(street, overall, all_advice)
  prove (total.painted == 0) == every advice in all_advice { layout_of(advice) is none }
  prove (total.gain > 0)
    == is_more(promised_sum(street.traffic, all_advice), open_sum(all_advice, :cars))
}

// Leaving a stretch open takes its stake from the total.
proof fn total_without_decides(
  street: Street,
  overall: Requirement,
  scale: Int,
  all_advice: [Advice],
  at: Int,
) {
  require 0 <= at < all_advice.size, street.policy.min_gain is not none
  require scale > 0, every advice in all_advice { has_whole_gain(street.traffic, advice, scale) }

  spec total = total_stake(street.traffic, overall, scale, all_advice)
  spec after = all_advice.with_item_at(at, as_left_open_for_gain(street, all_advice[at]))
  claim total_stake(street.traffic, overall, scale, after) == ExactStake {
    painted: total.painted - painted_on(all_advice[at]),
    surplus: total.surplus - surplus_on(street.traffic, overall, all_advice[at]),
    gain: total.gain - scaled_gain(street.traffic, all_advice[at], scale),
  }

  claim has_whole_gain(street.traffic, as_left_open_for_gain(street, all_advice[at]), scale)
  claim keeps_street_rules(street, overall, after)
    == suffices(total_stake(street.traffic, overall, scale, after))

  prove has_whole_gain(street.traffic, as_left_open_for_gain(street, all_advice[at]), scale)
  total_decides(street, overall, scale, after)
}

pub proof fn open_curb_keeps_the_rules(street: Street, overall: Requirement, all_advice: [Advice]) {
  claim if every advice in all_advice { layout_of(advice) is none } {
    keeps_street_rules(street, overall, all_advice)
  }

  surpluses_add_up(street, overall, all_advice)
}
