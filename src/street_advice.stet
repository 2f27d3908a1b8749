// Advises a whole street: each stretch by itself, then all together if there's an overall share,
// and last with `min-gain`.
import ./advice {
  Advice, advise_stretch, cannot_be_beaten, cites_min_gain, fills_open_curb, gains_less,
  is_justified, layout_of,
}
import ./curb { Span }
import ./joint_advice {
  advise_together, as_advised, is_best_plan, is_worth_the_paint, suits_each_stretch,
}
import ./min_gain {
  is_small_gain, is_street_left_open, keeps_street_rules, needs_its_small_gains,
  open_curb_keeps_the_rules, open_unless_it_gains_enough, street_gains_less, without_small_gains,
}
import ./open_curb
import ./street { Street, just_one_is_overall }

spec fn stretches_of(all_advice: [Advice]) -> [Span] { all_advice.map(advice => advice.stretch) }

// Returns advice for each stretch of each curb, in order.
pub fn advise(street: Street) -> List<Advice> {
  claim stretches_of(result) == street.curbs.flat_map(curb => curb.stretches())
  claim every advice in result { fills_open_curb(street, advice) }
  claim if every requirement in street.policy.requirements { not requirement.is_overall } {
    every advice in result {
      is_justified(street, advice) and not is_small_gain(street, advice)
    }
  }

  claim every overall in street.policy.requirements {
    if overall.is_overall {
      suits_each_stretch(street, result, as_advised(result))
        and keeps_street_rules(street, overall, result)
        and needs_its_small_gains(street, overall, result)
    }
  }

  // If anything is painted, the whole street gains at least `min-gain`.
  claim if street_gains_less(street, result) {
    every advice in result { layout_of(advice) is none }
  }

  // A stretch is said to gain less than `min-gain` only if it does.
  claim every advice in result {
    if advice.verdict is :leave_open(:small_gain(layout, min_gain)) {
      street.policy.min_gain == min_gain and gains_less(street, advice.open, layout)
    }
  }

  // `without_small_gains` says which small gains are left open. The other stretches are then left
  // open just when the whole street would gain too little.
  claim if advise_for_most_cars(street) returns best
      and without_small_gains(street, best) returns kept {
    if street_gains_less(street, kept) {
      is_street_left_open(street, kept, result)
    } else {
      result == kept
    }
  }

  claim if street.policy.min_gain is none { result == advise_for_most_cars(street) }

  most_cars = advise_for_most_cars(street)
  prove every overall in street.policy.requirements {
    if overall.is_overall {
      street.policy.overall_share() == overall and keeps_street_rules(street, overall, most_cars)
    }
  } by {
    if overall.is_overall { just_one_is_overall(street.policy.requirements, overall) }
  }

  kept = without_small_gains(street, most_cars)
  prove stretches_of(kept) == street.curbs.flat_map(curb => curb.stretches())
  prove every advice in kept { fills_open_curb(street, advice) }
  spec before = kept
  all_advice = open_unless_it_gains_enough(street, kept)
  prove stretches_of(all_advice) == stretches_of(before)
  prove every overall in street.policy.requirements {
    if street_gains_less(street, before) { keeps_street_rules(street, overall, all_advice) }
  } by {
    open_curb_keeps_the_rules(street, overall, all_advice)
  }

  all_advice
}

// Returns the advice that parks the most cars, by however little.
fn advise_for_most_cars(street: Street) -> List<Advice> {
  claim stretches_of(result) == street.curbs.flat_map(curb => curb.stretches())
  claim every advice in result { fills_open_curb(street, advice) }
  claim every advice in result { not cites_min_gain(advice) }
  claim if every requirement in street.policy.requirements { not requirement.is_overall } {
    every advice in result {
      is_justified(street, advice) and cannot_be_beaten(street, advice)
    }
  }

  claim every overall in street.policy.requirements {
    if overall.is_overall {
      is_best_plan(street, overall, result) and is_worth_the_paint(street, result)
    }
  }

  separate = advise_separately(street)
  overall = street.policy.overall_share() else return separate
  proof just_one_is_overall(street.policy.requirements, overall)
  advise_together(street, separate, overall)
}

// Advises each stretch by itself, which takes no account of an overall share.
fn advise_separately(street: Street) -> List<Advice> {
  claim stretches_of(result) == street.curbs.flat_map(curb => curb.stretches())
  claim every advice in result { is_justified(street, advice) }
  claim every advice in result { cannot_be_beaten(street, advice) }
  claim every advice in result { fills_open_curb(street, advice) }
  claim every advice in result { not cites_min_gain(advice) }

  gaps = open_curb.fill_gaps(street.traffic, street.longest_stretch())
  var all_advice = List<Advice>()
  for done, curb in street.curbs {
    // The earlier curbs are done. These invariants only keep the proof's search short.
    invariant stretches_of(all_advice)
      == street.curbs[..done].flat_map(earlier => earlier.stretches())

    stretches = curb.stretches()
    spec before = stretches_of(all_advice)
    for at, stretch in stretches {
      // So are this curb's earlier stretches.
      invariant stretches_of(all_advice) == before + stretches[..at]

      all_advice.push(advise_stretch(street, curb.name, stretch, gaps[stretch.length()]))
    }
  }

  all_advice
}
