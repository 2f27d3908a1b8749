// Compares open curb with painted bays, and recommends one for each stretch.
part min_gain, proofs/advice, proofs/min_gain

import big { Integer, Nat }
import ./bays { Layout, Policy, Requirement, uniform_layout }
import ./curb { Length, Span }
import ./fraction {
  Fraction, Ratio, added_up, are_equal, common_denominator, divide_exactly, is_more, minus, plus,
  ratio, sum_of, whole,
}
import ./mixed_bays
import ./open_curb
import ./outcomes { Outcomes, empty, mean }
import ./overall_share { Options, Standing, meets_share, ranks_above }
import ./parking_rules { all_keep_clear, is_full }
import ./street { Street }
import ./totals { open_sum, promised_cars, promised_sum, total_cars }
import ./traffic { PositiveLength, Traffic, is_usable }

// What to do with a stretch, and why.
pub type Verdict = paint(Layout, WhyPainted) | leave_open(WhyOpen)

pub type WhyPainted =
  | own_gain       // The bays are worth painting by themselves.
  | overall_share  // They gain too little or nothing, but the street's other bays rely on them.

pub type WhyOpen =
  | no_better_layout                                // None meets the shares and parks more.
  | best_for_street                                 // With an overall share, the street chose it.
  | small_gain(layout: Layout, min_gain: Fraction)  // These bays were best, but gain too little.
  | small_street_gain(min_gain: Fraction)           // All of the street's bays gain too little.

pub type Advice {
  pub readonly curb_name: Text,
  pub readonly stretch: Span,
  pub readonly open: Outcomes,
  pub readonly layouts: List<Layout>,  // These are the ones that were compared with open curb.
  pub readonly verdict: Verdict,
}
  // Every option accounts for just this stretch, and for all of it.
  claim @open.length == @stretch.end - @stretch.start
  claim every layout in @layouts { layout.stretch_length == @stretch.length() }
  claim if @verdict is :paint(chosen, _) { chosen.stretch_length == @stretch.length() }
  // What's recommended is one of the layouts that the report shows.
  claim if @verdict is :paint(chosen, _) { @layouts.has(chosen) }

// This is none for open curb.
pub spec fn layout_of(advice: Advice) -> Layout? {
  if advice.verdict is :paint(layout, _) { layout } else { none }
}

spec fn cites_min_gain(advice: Advice) -> Bool {
  advice.verdict is :leave_open(:small_gain(_, _) | :small_street_gain(_))
}

// Nothing changes but the verdict, so the stretch keeps its tables.
spec fn as_left_open(advice: Advice, reason: WhyOpen) -> Advice {
  Advice { ..advice, verdict: :leave_open(reason) }
}

fn Advice.left_open(self, reason: WhyOpen) -> Advice {
  claim result == as_left_open(self, reason)

  Advice { ..self, verdict: :leave_open(reason) }
}

spec fn accommodates(street: Street, layout: Layout) -> Bool {
  bays.accommodates(street.traffic, street.policy, layout.bays)
}

spec fn exceeds(cars: Int, average: Ratio) -> Bool {
  cars * average.denominator > average.numerator
}

// Open curb wins a tie, since it costs nothing. Of two layouts that park as many cars, the earlier
// wins.
fn recommend(street: Street, layouts: [Layout], open_cars: Fraction) -> Verdict {
  claim result is :paint(_, :own_gain) | :leave_open(:no_better_layout)
  claim if result is :paint(chosen, _) {
    layouts.has(chosen)
      and accommodates(street, chosen)
      and exceeds(chosen.cars(street.traffic), ratio(open_cars))
  }

  // Nothing better is passed over.
  claim every other in layouts {
    if accommodates(street, other) and exceeds(other.cars(street.traffic), ratio(open_cars)) {
      result is :paint(chosen, _) and chosen.cars(street.traffic) >= other.cars(street.traffic)
    }
  }

  traffic = street.traffic
  allowed = layouts.filter(layout => {
    street.policy.requirements.all(requirement => layout.meets(traffic, requirement))
  })

  if allowed.max_by(layout => layout.cars(traffic)) is some(best)
      and Fraction(best.cars(traffic)).is_above(open_cars) {
    :paint(best, :own_gain)
  } else {
    :leave_open(:no_better_layout)
  }
}

// The bays have lengths that the authority chose, and either all of them can be used, or none can.
spec fn is_offered(street: Street, layout: Layout) -> Bool {
  (every bay in layout.bays { street.policy.bay_lengths.has(bay) })
    and (layout.cars(street.traffic) == 0 or layout.cars(street.traffic) == layout.bays.size)
}

// The authority could paint these bays on a stretch of this length, and meet its required shares.
spec fn could_paint(street: Street, length: Int, painted: [PositiveLength]) -> Bool {
  painted.sum() <= length
    and (every bay in painted { street.policy.bay_lengths.has(bay) })
    and bays.accommodates(street.traffic, street.policy, painted)
}

spec fn cars_in(street: Street, painted: [PositiveLength]) -> Int {
  painted.count(bay => is_usable(street.traffic, bay))
}

// Some layout that meets the shares parks as many cars as any bays that could be painted.
spec fn has_the_best(street: Street, length: Int, layouts: [Layout]) -> Bool {
  every other: List<PositiveLength> {
    if could_paint(street, length, other) and cars_in(street, other) > 0 {
      any layout in layouts {
        accommodates(street, layout) and layout.cars(street.traffic) >= cars_in(street, other)
      }
    }
  }
}

// Returns the best mix of bays, and then each chosen length by itself.
fn layouts_to_compare(street: Street, stretch: Span) -> List<Layout> {
  claim every layout in result { layout.stretch_length == stretch.length() }
  claim every layout in result { is_offered(street, layout) }
  claim has_the_best(street, stretch.length(), result)
  claim every bay in street.policy.bay_lengths {
    bay > stretch.length() or result.has(uniform_layout(stretch.length(), bay))
  }

  proof unusable_bays_can_go(street, stretch.length())
  var layouts = List<Layout>()
  if mixed_bays.best_layout(street.traffic, street.policy, stretch.length()) is some(mixed) {
    layouts.push(mixed)
  }

  add_uniform_layouts(edit layouts, street.policy, stretch.length())
  layouts
}

spec fn is_uniform(policy: Policy, length: Length, layout: Layout) -> Bool {
  layout.stretch_length == length and any bay in policy.bay_lengths {
    every each in layout.bays { each == bay }
  }
}

// Adds each chosen length that fits by itself, unless that layout is there already.
fn add_uniform_layouts(edit layouts: List<Layout>, policy: Policy, length: Length) {
  claim every layout in old layouts { layouts.has(layout) }
  claim every bay in policy.bay_lengths { bay > length or layouts.has(uniform_layout(length, bay)) }
  claim every layout in layouts {
    (old layouts).has(layout) or is_uniform(policy, length, layout)
  }

  for bay in policy.bay_lengths {
    if bay <= length { layouts.push_unique(uniform_layout(length, bay)) }
  }
}

spec fn is_justified(street: Street, advice: Advice) -> Bool {
  chosen = layout_of(advice) else return true
  mixed_bays.is_acceptable(street.traffic, street.policy, chosen.bays)
    and exceeds(chosen.cars(street.traffic), mean(advice.open, :cars))
}

// If a compared layout passes both tests, the advice is to paint one that parks at least as many.
spec fn passes_over_nothing(street: Street, advice: Advice) -> Bool {
  every other in advice.layouts {
    cars = other.cars(street.traffic)
    if accommodates(street, other) and exceeds(cars, mean(advice.open, :cars)) {
      layout_of(advice) is some(chosen) and chosen.cars(street.traffic) >= cars
    }
  }
}

// Nor does the advice pass over any bays that could be painted, whether they were compared or not.
spec fn cannot_be_beaten(street: Street, advice: Advice) -> Bool {
  every other: List<PositiveLength> {
    cars = cars_in(street, other)
    if could_paint(street, advice.open.length, other) and exceeds(cars, mean(advice.open, :cars)) {
      layout_of(advice) is some(chosen) and chosen.cars(street.traffic) >= cars
    }
  }
}

// In each case that's counted for open curb, no vehicle is in another's way, and no more would fit.
spec fn fills_open_curb(street: Street, advice: Advice) -> Bool {
  every scene in advice.open.scenes {
    all_keep_clear(street.traffic, scene, advice.open.length)
      and is_full(street.traffic, scene, advice.open.length)
  }
}

fn advise_stretch(street: Street, curb_name: Str, stretch: Span, open: Outcomes) -> Advice {
  proved require open.length == stretch.length()
  proved require open_curb.always_settles(street.traffic, open, 0)
  claim result.stretch == stretch and is_justified(street, result)
  claim passes_over_nothing(street, result) and cannot_be_beaten(street, result)
  claim fills_open_curb(street, result) and not cites_min_gain(result)

  prove every scene in open.scenes {
    all_keep_clear(street.traffic, scene, open.length)
      and is_full(street.traffic, scene, open.length)
  } by {
    parking_rules.settled_keeps_clear(street.traffic, scene, open.length)
    parking_rules.settled_is_full(street.traffic, scene, open.length)
  }

  layouts = layouts_to_compare(street, stretch)
  verdict = recommend(street, layouts, open.mean_cars())
  Advice { curb_name, stretch, open, layouts, verdict }
}

spec fn stretches_of(all_advice: [Advice]) -> [Span] { all_advice.map(advice => advice.stretch) }

// In what follows, `choice` has the bays for each stretch, and those with none are left open.
spec fn as_advised(all_advice: [Advice]) -> [List<PositiveLength>] {
  all_advice.map(advice => layout_of(advice)?.bays else [])
}

spec fn cars_on(
  street: Street,
  all_advice: [Advice],
  choice: [List<PositiveLength>],
  at: Int,
) -> Ratio {
  painted = choice.get(at) else []
  if painted.is_empty() and all_advice.get(at) is some(advice) { return mean(advice.open, :cars) }
  Ratio { numerator: cars_in(street, painted), denominator: 1 }
}

spec fn standing(
  street: Street,
  overall: Requirement,
  all_advice: [Advice],
  choice: [List<PositiveLength>],
) -> Standing {
  Standing {
    cars: added_up(range_list(0, choice.size).map(at => cars_on(street, all_advice, choice, at))),
    painted: choice.count(painted => not painted.is_empty()),
    holding: choice.sum(painted => bays.holding(street.traffic, overall.vehicle, painted)),
    bay_counts: choice.map(painted => painted.size),
  }
}

// Each stretch has usable bays of the chosen lengths, which fit it and meet its ordinary shares.
spec fn suits_each_stretch(
  street: Street,
  all_advice: [Advice],
  choice: [List<PositiveLength>],
) -> Bool {
  choice.size == all_advice.size and every at, painted in choice {
    painted.sum() <= all_advice[at].open.length
      and mixed_bays.is_acceptable(street.traffic, street.policy, painted)
  }
}

spec fn meets_every_share(
  street: Street,
  overall: Requirement,
  all_advice: [Advice],
  choice: [List<PositiveLength>],
) -> Bool {
  suits_each_stretch(street, all_advice, choice)
    and meets_share(standing(street, overall, all_advice, choice), overall.share)
}

// The advice meets every share, and no other choice that does so parks more, or wins a tie.
spec fn is_best_plan(street: Street, overall: Requirement, all_advice: [Advice]) -> Bool {
  advised = standing(street, overall, all_advice, as_advised(all_advice))
  meets_every_share(street, overall, all_advice, as_advised(all_advice))
    and every other: List<List<PositiveLength>> {
      if meets_every_share(street, overall, all_advice, other) {
        not ranks_above(standing(street, overall, all_advice, other), advised)
      }
    }
}

// No paint is asked for unless the street's totals then show more cars than with none.
spec fn is_worth_the_paint(street: Street, all_advice: [Advice]) -> Bool {
  (every advice in all_advice { layout_of(advice) is none })
    or is_more(promised_sum(street.traffic, all_advice), open_sum(all_advice, :cars))
}

// Returns advice for each stretch of each curb, in order.
pub fn advise(street: Street) -> List<Advice> {
  claim stretches_of(result) == street.curbs.flat_map(curb => curb.stretches())
  claim every advice in result { fills_open_curb(street, advice) }
  claim if every requirement in street.policy.requirements { not requirement.is_overall } {
    every advice in result {
      is_justified(street, advice) and not is_small_gain(street, advice)
    }
  }

  claim every overall in street.policy.requirements {
    if overall.is_overall {
      suits_each_stretch(street, result, as_advised(result))
        and keeps_street_rules(street, overall, result)
        and needs_its_small_gains(street, overall, result)
    }
  }

  // If anything is painted, the whole street gains at least `min-gain`.
  claim if street_gains_less(street, result) {
    every advice in result { layout_of(advice) is none }
  }

  // A stretch is said to gain less than `min-gain` only if it does.
  claim every advice in result {
    if advice.verdict is :leave_open(:small_gain(layout, min_gain)) {
      street.policy.min_gain == min_gain and gains_less(street, advice.open, layout)
    }
  }

  // First, only small gains are left open. They all are, if the street can do without them. Then
  // the rest are left open, just when the whole street would gain too little.
  claim if advise_for_most_cars(street) returns best
      and without_small_gains(street, best) returns kept {
    opens_only_small_gains(street, best, kept)
      and (every overall in street.policy.requirements {
        if overall.is_overall
            and keeps_street_rules(street, overall, with_small_gains_open(street, best)) {
          kept == with_small_gains_open(street, best)
        }
      })
      and if street_gains_less(street, kept) {
        is_street_left_open(street, kept, result)
      } else {
        result == kept
      }
  }

  claim if street.policy.min_gain is none { result == advise_for_most_cars(street) }

  most_cars = advise_for_most_cars(street)
  prove every overall in street.policy.requirements {
    if overall.is_overall {
      street.policy.overall_share() == overall and keeps_street_rules(street, overall, most_cars)
    }
  } by {
    if overall.is_overall { just_one_is_overall(street.policy.requirements, overall) }
  }

  kept = without_small_gains(street, most_cars)
  prove stretches_of(kept) == street.curbs.flat_map(curb => curb.stretches())
  prove every advice in kept { fills_open_curb(street, advice) }
  spec before = kept
  all_advice = open_unless_it_gains_enough(street, kept)
  prove stretches_of(all_advice) == stretches_of(before)
  prove every overall in street.policy.requirements {
    if street_gains_less(street, before) { keeps_street_rules(street, overall, all_advice) }
  } by {
    open_curb_keeps_the_rules(street, overall, all_advice)
  }

  all_advice
}

// Returns the advice that parks the most cars, by however little.
fn advise_for_most_cars(street: Street) -> List<Advice> {
  claim stretches_of(result) == street.curbs.flat_map(curb => curb.stretches())
  claim every advice in result { fills_open_curb(street, advice) }
  claim every advice in result { not cites_min_gain(advice) }
  claim if every requirement in street.policy.requirements { not requirement.is_overall } {
    every advice in result {
      is_justified(street, advice)
        and passes_over_nothing(street, advice)
        and cannot_be_beaten(street, advice)
    }
  }

  claim every overall in street.policy.requirements {
    if overall.is_overall {
      is_best_plan(street, overall, result) and is_worth_the_paint(street, result)
    }
  }

  separate = advise_separately(street)
  overall = street.policy.overall_share() else return separate
  proof just_one_is_overall(street.policy.requirements, overall)
  advise_together(street, separate, overall)
}

// Advises each stretch by itself, which takes no account of an overall share.
fn advise_separately(street: Street) -> List<Advice> {
  claim stretches_of(result) == street.curbs.flat_map(curb => curb.stretches())
  claim every advice in result { is_justified(street, advice) }
  claim every advice in result { passes_over_nothing(street, advice) }
  claim every advice in result { cannot_be_beaten(street, advice) }
  claim every advice in result { fills_open_curb(street, advice) }
  claim every advice in result { not cites_min_gain(advice) }

  gaps = open_curb.fill_gaps(street.traffic, street.longest_stretch())
  var all_advice = List<Advice>()
  for done, curb in street.curbs {
    // The earlier curbs are done. These invariants only keep the proof's search short.
    invariant stretches_of(all_advice)
      == street.curbs[..done].flat_map(earlier => earlier.stretches())
    invariant every advice in all_advice { is_justified(street, advice) }

    stretches = curb.stretches()
    spec before = stretches_of(all_advice)
    for at, stretch in stretches {
      // So are this curb's earlier stretches.
      invariant stretches_of(all_advice) == before + stretches[..at]
      invariant every advice in all_advice { is_justified(street, advice) }

      all_advice.push(advise_stretch(street, curb.name, stretch, gaps[stretch.length()]))
    }
  }

  all_advice
}

// Returns advice for the same stretches, with the layouts that are best for the street as a whole.
fn advise_together(street: Street, separate: [Advice], overall: Requirement) -> List<Advice> {
  proved require street.policy.requirements.has(overall)
  claim result.size == separate.size and every at, advice in result {
    advice.stretch == separate[at].stretch
      and advice.open == separate[at].open
      and not cites_min_gain(advice)
  }

  claim is_best_plan(street, overall, result) and is_worth_the_paint(street, result)

  layouts = separate.map(advice => {
    mixed_bays.layouts_favoring(
      street.traffic,
      street.policy,
      advice.stretch.length(),
      overall.vehicle,
    )
  })

  options = List.filled_by(separate.size, at => {
    Options {
      open_cars: separate[at].open.mean_cars(),
      most_holding: layouts[at].map(layout => layout.bays_holding(street.traffic, overall.vehicle)),
    }
  })

  bay_counts = overall_share.best_bay_counts(options, overall.share)
  together = List.filled_by(separate.size, at => {
    separate[at].revised(street, layouts[at][bay_counts[at]])
  })

  prove are_options_for(street, overall, together, layouts, options)
  prove every at, painted in as_advised(together) { painted == layouts[at][bay_counts[at]].bays }
  proof best_counts_are_the_best_plan(street, overall, together, layouts, options, bay_counts)
  proof best_plan_is_worth_the_paint(street, overall, together)
  together
}

// Recommends this layout, or open curb if it has no bays, and shows each chosen length after it.
fn Advice.revised(self, street: Street, chosen: Layout) -> Advice {
  proved require chosen.stretch_length == @stretch.length()
  claim result.stretch == @stretch and result.open == @open and not cites_min_gain(result)
  claim layout_of(result) == if chosen.bays.is_empty() { none } else { chosen }

  var layouts = List<Layout>(), verdict = Verdict.leave_open(:best_for_street)
  if not chosen.bays.is_empty() {
    layouts.push(chosen)
    verdict = :paint(chosen, why_painted(street, @open, chosen))
  }

  add_uniform_layouts(edit layouts, street.policy, @stretch.length())
  Advice { ..self, layouts, verdict }
}

// Gives the reason for bays that were chosen for the street as a whole.
fn why_painted(street: Street, open: Outcomes, layout: Layout) -> WhyPainted {
  gains = Fraction(layout.cars(street.traffic)).is_above(open.mean_cars())
  if gains and not gains_too_little(street, open, layout) { :own_gain } else { :overall_share }
}
