// Why the best numbers of bays give the best plan of any bays.
part of joint_advice

// The search was given each stretch's open curb, and its best layout for each number of bays.
spec fn are_options_for(
  street: Street,
  overall: Requirement,
  all_advice: [Advice],
  layouts: [List<Layout>],
  options: [Options],
) -> Bool {
  layouts.size == all_advice.size
    and options.size == all_advice.size
    and every at, advice in all_advice {
      mixed_bays.are_by_count(street.traffic, street.policy, advice.open.length, layouts[at])
        and mixed_bays.favor_most(
          street.traffic,
          street.policy,
          advice.open.length,
          overall.vehicle,
          layouts[at],
        )
        and ratio(options[at].open_cars) == mean(advice.open, :cars)
        and options[at].most_holding.size == layouts[at].size
        and every count, layout in layouts[at] {
          options[at].most_holding[count]
            == bays.holding(street.traffic, overall.vehicle, layout.bays)
        }
    }
}

// The search judges a choice by its numbers of bays. That can only flatter it, by counting more
// bays for the vehicle than it has.
proof fn counts_stand_for_bays(
  street: Street,
  overall: Requirement,
  all_advice: [Advice],
  layouts: [List<Layout>],
  options: [Options],
  choice: [List<PositiveLength>],
  counts: [Size],
) {
  require are_options_for(street, overall, all_advice, layouts, options)
  require suits_each_stretch(street, all_advice, choice),
    counts == choice.map(painted => painted.size)
  claim overall_share.are_possible(options, counts)
  claim standing(street, overall, all_advice, choice).cars
    == overall_share.standing(options, counts).cars
  claim standing(street, overall, all_advice, choice).painted
    == overall_share.standing(options, counts).painted
  claim standing(street, overall, all_advice, choice).holding
    <= overall_share.standing(options, counts).holding

  prove every at, painted in choice {
    counts[at] < layouts[at].size
      and bays.holding(street.traffic, overall.vehicle, painted)
        <= overall_share.holding_on(options, counts, at)
  }

  prove every at in 0..choice.size {
    cars_on(street, all_advice, choice, at) == overall_share.cars_on(options, counts, at)
  } by {
    prove cars_in(street, choice[at]) == choice[at].size
  }
}

proof fn best_counts_are_the_best_plan(
  street: Street,
  overall: Requirement,
  all_advice: [Advice],
  layouts: [List<Layout>],
  options: [Options],
  counts: [Size],
) {
  require are_options_for(street, overall, all_advice, layouts, options)
  require overall_share.are_best(options, overall.share, counts)
  require every at, painted in as_advised(all_advice) { painted == layouts[at][counts[at]].bays }
  claim is_best_plan(street, overall, all_advice)

  advised = as_advised(all_advice)
  prove every at, painted in advised {
    painted.size == counts[at]
      and painted.sum() <= all_advice[at].open.length
      and mixed_bays.is_acceptable(street.traffic, street.policy, painted)
      and bays.holding(street.traffic, overall.vehicle, painted)
        == overall_share.holding_on(options, counts, at)
  }

  counts_stand_for_bays(street, overall, all_advice, layouts, options, advised, counts)
  prove standing(street, overall, all_advice, advised).holding
    == overall_share.standing(options, counts).holding
  prove every other: List<List<PositiveLength>> {
    if meets_every_share(street, overall, all_advice, other) {
      not ranks_above(
        standing(street, overall, all_advice, other),
        overall_share.standing(options, counts),
      )
    }
  } by {
    other_counts = other.map(painted => painted.size)
    counts_stand_for_bays(street, overall, all_advice, layouts, options, other, other_counts)
  }
}

// Leaving every stretch open meets every share, and would win a tie.
proof fn best_plan_is_worth_the_paint(
  street: Street,
  overall: Requirement,
  all_advice: List<Advice>,
) {
  require is_best_plan(street, overall, all_advice)
  require every advice in all_advice {
    if layout_of(advice) is some(chosen) { chosen.bays.size > 0 }
  }

  claim is_worth_the_paint(street, all_advice)

  advised = as_advised(all_advice)
  all_open = all_advice.map(_ => List<PositiveLength>())
  prove range_list(0, advised.size).map(at => cars_on(street, all_advice, advised, at))
    == all_advice.map(advice => promised_cars(street.traffic, advice))
  prove range_list(0, all_open.size).map(at => cars_on(street, all_advice, all_open, at))
    == all_advice.map(advice => mean(advice.open, :cars))
  prove standing(street, overall, all_advice, all_open).painted == 0
  prove standing(street, overall, all_advice, all_open).bay_counts.sum() == 0
  prove standing(street, overall, all_advice, all_open).holding == 0
  prove meets_every_share(street, overall, all_advice, all_open)
  prove not ranks_above(
    standing(street, overall, all_advice, all_open),
    standing(street, overall, all_advice, advised),
  )
  if all_advice.find_where(advice => layout_of(advice) is not none) is some(at) {
    prove not advised[at].is_empty()
    prove standing(street, overall, all_advice, advised).painted > 0
  }
}
