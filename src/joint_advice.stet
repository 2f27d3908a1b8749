// Advises a street's stretches together, as an overall share needs.
part proofs/joint_advice

import ./advice { Advice, cars_in, cites_min_gain, layout_of }
import ./bays { Layout, Requirement }
import ./fraction { Ratio, added_up, is_more, ratio }
import ./mixed_bays
import ./outcomes { mean }
import ./overall_share { Options, Standing, meets_share, ranks_above }
import ./street { Street }
import ./totals { open_sum, promised_cars, promised_sum }
import ./traffic { PositiveLength }

// In what follows, `choice` has the bays for each stretch, and those with none are left open.
pub spec fn as_advised(all_advice: [Advice]) -> [List<PositiveLength>] {
  all_advice.map(advice => layout_of(advice)?.bays else [])
}

spec fn cars_on(
  street: Street,
  all_advice: [Advice],
  choice: [List<PositiveLength>],
  at: Int,
) -> Ratio {
  painted = choice.get(at) else []
  if painted.is_empty() and all_advice.get(at) is some(advice) { return mean(advice.open, :cars) }
  Ratio { numerator: cars_in(street, painted), denominator: 1 }
}

pub spec fn standing(
  street: Street,
  overall: Requirement,
  all_advice: [Advice],
  choice: [List<PositiveLength>],
) -> Standing {
  Standing {
    cars: added_up(range_list(0, choice.size).map(at => cars_on(street, all_advice, choice, at))),
    painted: choice.count(painted => not painted.is_empty()),
    holding: choice.sum(painted => bays.holding(street.traffic, overall.vehicle, painted)),
    bay_counts: choice.map(painted => painted.size),
  }
}

// Each stretch has usable bays of the chosen lengths, which fit it and meet its ordinary shares.
pub spec fn suits_each_stretch(
  street: Street,
  all_advice: [Advice],
  choice: [List<PositiveLength>],
) -> Bool {
  choice.size == all_advice.size and every at, painted in choice {
    painted.sum() <= all_advice[at].open.length
      and mixed_bays.is_acceptable(street.traffic, street.policy, painted)
  }
}

spec fn meets_every_share(
  street: Street,
  overall: Requirement,
  all_advice: [Advice],
  choice: [List<PositiveLength>],
) -> Bool {
  suits_each_stretch(street, all_advice, choice)
    and meets_share(standing(street, overall, all_advice, choice), overall.share)
}

// The advice meets every share, and no other choice that does so parks more, or wins a tie.
pub spec fn is_best_plan(street: Street, overall: Requirement, all_advice: [Advice]) -> Bool {
  advised = standing(street, overall, all_advice, as_advised(all_advice))
  meets_every_share(street, overall, all_advice, as_advised(all_advice))
    and every other: List<List<PositiveLength>> {
      if meets_every_share(street, overall, all_advice, other) {
        not ranks_above(standing(street, overall, all_advice, other), advised)
      }
    }
}

// No paint is asked for unless the street's totals then show more cars than with none.
pub spec fn is_worth_the_paint(street: Street, all_advice: [Advice]) -> Bool {
  (every advice in all_advice { layout_of(advice) is none })
    or is_more(promised_sum(street.traffic, all_advice), open_sum(all_advice, :cars))
}

// Returns advice for the same stretches, with the layouts that are best for the street as a whole.
pub fn advise_together(street: Street, separate: [Advice], overall: Requirement) -> List<Advice> {
  proved require street.policy.requirements.has(overall)
  claim result.size == separate.size and every at, advice in result {
    advice.stretch == separate[at].stretch
      and advice.open == separate[at].open
      and not cites_min_gain(advice)
  }

  claim is_best_plan(street, overall, result) and is_worth_the_paint(street, result)

  layouts = separate.map(advice => {
    mixed_bays.layouts_favoring(
      street.traffic,
      street.policy,
      advice.stretch.length(),
      overall.vehicle,
    )
  })

  options = List.filled_by(separate.size, at => {
    Options {
      open_cars: separate[at].open.mean_cars(),
      most_holding: layouts[at].map(layout => layout.bays_holding(street.traffic, overall.vehicle)),
    }
  })

  bay_counts = overall_share.best_bay_counts(options, overall.share)
  together = List.filled_by(separate.size, at => {
    separate[at].revised(street, layouts[at][bay_counts[at]])
  })

  prove are_options_for(street, overall, together, layouts, options)
  prove every at, painted in as_advised(together) { painted == layouts[at][bay_counts[at]].bays }
  proof best_counts_are_the_best_plan(street, overall, together, layouts, options, bay_counts)
  proof best_plan_is_worth_the_paint(street, overall, together)
  together
}
