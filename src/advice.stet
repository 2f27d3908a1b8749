// The advice for one stretch, which compares its open curb with painted bays.
part proofs/advice

import ./bays { Layout, Policy, uniform_layout }
import ./curb { Length, Span }
import ./fraction { Fraction, Ratio, is_more, minus, ratio }
import ./mixed_bays
import ./open_curb
import ./outcomes { Outcomes, mean }
import ./parking_rules { all_keep_clear, is_full }
import ./street { Street }
import ./traffic { PositiveLength, is_usable }

// What to do with a stretch, and why.
pub type Verdict = paint(Layout, WhyPainted) | leave_open(WhyOpen)

pub type WhyPainted =
  | own_gain       // The bays are worth painting by themselves.
  | overall_share  // They gain too little or nothing, but the street's other bays rely on them.

pub type WhyOpen =
  | no_better_layout                                // None meets the shares and parks more.
  | best_for_street                                 // With an overall share, the street chose it.
  | small_gain(layout: Layout, min_gain: Fraction)  // These bays were best, but gain too little.
  | small_street_gain(min_gain: Fraction)           // All of the street's bays gain too little.

pub type Advice {
  pub readonly curb_name: Text,
  pub readonly stretch: Span,
  pub readonly open: Outcomes,
  pub readonly layouts: List<Layout>,  // These are the ones that were compared with open curb.
  pub readonly verdict: Verdict,
}
  // Every option accounts for just this stretch, and for all of it.
  claim @open.length == @stretch.end - @stretch.start
  claim every layout in @layouts { layout.stretch_length == @stretch.length() }
  claim if @verdict is :paint(chosen, _) { chosen.stretch_length == @stretch.length() }
  // What's recommended is one of the layouts that the report shows.
  claim if @verdict is :paint(chosen, _) { @layouts.has(chosen) }

// This is none for open curb.
pub spec fn layout_of(advice: Advice) -> Layout? {
  if advice.verdict is :paint(layout, _) { layout } else { none }
}

pub spec fn cites_min_gain(advice: Advice) -> Bool {
  advice.verdict is :leave_open(:small_gain(_, _) | :small_street_gain(_))
}

// Nothing changes but the verdict, so the stretch keeps its tables.
pub spec fn as_left_open(advice: Advice, reason: WhyOpen) -> Advice {
  Advice { ..advice, verdict: :leave_open(reason) }
}

pub fn Advice.left_open(self, reason: WhyOpen) -> Advice {
  claim result == as_left_open(self, reason)

  Advice { ..self, verdict: :leave_open(reason) }
}

spec fn accommodates(street: Street, layout: Layout) -> Bool {
  bays.accommodates(street.traffic, street.policy, layout.bays)
}

spec fn exceeds(cars: Int, average: Ratio) -> Bool {
  cars * average.denominator > average.numerator
}

// Open curb wins a tie, since it costs nothing. Of two layouts that park as many cars, the earlier
// wins.
fn recommend(street: Street, layouts: [Layout], open_cars: Fraction) -> Verdict {
  claim result is :paint(_, :own_gain) | :leave_open(:no_better_layout)
  claim if result is :paint(chosen, _) {
    layouts.has(chosen)
      and accommodates(street, chosen)
      and exceeds(chosen.cars(street.traffic), ratio(open_cars))
  }

  // Nothing better is passed over.
  claim every other in layouts {
    if accommodates(street, other) and exceeds(other.cars(street.traffic), ratio(open_cars)) {
      result is :paint(chosen, _) and chosen.cars(street.traffic) >= other.cars(street.traffic)
    }
  }

  traffic = street.traffic
  allowed = layouts.filter(layout => {
    street.policy.requirements.all(requirement => layout.meets(traffic, requirement))
  })

  if allowed.max_by(layout => layout.cars(traffic)) is some(best)
      and Fraction(best.cars(traffic)).is_above(open_cars) {
    :paint(best, :own_gain)
  } else {
    :leave_open(:no_better_layout)
  }
}

// The bays have lengths that the authority chose, and either all of them can be used, or none can.
spec fn is_offered(street: Street, layout: Layout) -> Bool {
  (every bay in layout.bays { street.policy.bay_lengths.has(bay) })
    and (layout.cars(street.traffic) == 0 or layout.cars(street.traffic) == layout.bays.size)
}

// The authority could paint these bays on a stretch of this length, and meet its required shares.
spec fn could_paint(street: Street, length: Int, painted: [PositiveLength]) -> Bool {
  painted.sum() <= length
    and (every bay in painted { street.policy.bay_lengths.has(bay) })
    and bays.accommodates(street.traffic, street.policy, painted)
}

pub spec fn cars_in(street: Street, painted: [PositiveLength]) -> Int {
  painted.count(bay => is_usable(street.traffic, bay))
}

// Some layout that meets the shares parks as many cars as any bays that could be painted.
spec fn has_the_best(street: Street, length: Int, layouts: [Layout]) -> Bool {
  every other: List<PositiveLength> {
    if could_paint(street, length, other) and cars_in(street, other) > 0 {
      any layout in layouts {
        accommodates(street, layout) and layout.cars(street.traffic) >= cars_in(street, other)
      }
    }
  }
}

// Returns the best mix of bays, and then each chosen length by itself.
fn layouts_to_compare(street: Street, stretch: Span) -> List<Layout> {
  claim every layout in result { layout.stretch_length == stretch.length() }
  claim every layout in result { is_offered(street, layout) }
  claim has_the_best(street, stretch.length(), result)
  claim every bay in street.policy.bay_lengths {
    bay > stretch.length() or result.has(uniform_layout(stretch.length(), bay))
  }

  proof unusable_bays_can_go(street, stretch.length())
  var layouts = List<Layout>()
  if mixed_bays.best_layout(street.traffic, street.policy, stretch.length()) is some(mixed) {
    layouts.push(mixed)
  }

  add_uniform_layouts(edit layouts, street.policy, stretch.length())
  layouts
}

spec fn is_uniform(policy: Policy, length: Length, layout: Layout) -> Bool {
  layout.stretch_length == length and any bay in policy.bay_lengths {
    every each in layout.bays { each == bay }
  }
}

// Adds each chosen length that fits by itself, unless that layout is there already.
fn add_uniform_layouts(edit layouts: List<Layout>, policy: Policy, length: Length) {
  claim every layout in old layouts { layouts.has(layout) }
  claim every bay in policy.bay_lengths { bay > length or layouts.has(uniform_layout(length, bay)) }
  claim every layout in layouts {
    (old layouts).has(layout) or is_uniform(policy, length, layout)
  }

  for bay in policy.bay_lengths {
    if bay <= length { layouts.push_unique(uniform_layout(length, bay)) }
  }
}

pub spec fn is_justified(street: Street, advice: Advice) -> Bool {
  chosen = layout_of(advice) else return true
  mixed_bays.is_acceptable(street.traffic, street.policy, chosen.bays)
    and exceeds(chosen.cars(street.traffic), mean(advice.open, :cars))
}

// If any bays that could be painted beat open curb, whether they were compared or not, the advice
// is to paint some that park at least as many.
pub spec fn cannot_be_beaten(street: Street, advice: Advice) -> Bool {
  every other: List<PositiveLength> {
    cars = cars_in(street, other)
    if could_paint(street, advice.open.length, other) and exceeds(cars, mean(advice.open, :cars)) {
      layout_of(advice) is some(chosen) and chosen.cars(street.traffic) >= cars
    }
  }
}

// In each case that's counted for open curb, no vehicle is in another's way, and no more would fit.
pub spec fn fills_open_curb(street: Street, advice: Advice) -> Bool {
  every scene in advice.open.scenes {
    all_keep_clear(street.traffic, scene, advice.open.length)
      and is_full(street.traffic, scene, advice.open.length)
  }
}

pub fn advise_stretch(street: Street, curb_name: Str, stretch: Span, open: Outcomes) -> Advice {
  proved require open.length == stretch.length()
  proved require open_curb.always_settles(street.traffic, open, 0)
  claim result.stretch == stretch and is_justified(street, result)
  claim fills_open_curb(street, result) and not cites_min_gain(result)

  // The layouts that are shown have the chosen lengths, so none of those is passed over either.
  claim cannot_be_beaten(street, result)
  claim every layout in result.layouts { is_offered(street, layout) }

  prove every scene in open.scenes {
    all_keep_clear(street.traffic, scene, open.length)
      and is_full(street.traffic, scene, open.length)
  } by {
    parking_rules.settled_keeps_clear(street.traffic, scene, open.length)
    parking_rules.settled_is_full(street.traffic, scene, open.length)
  }

  layouts = layouts_to_compare(street, stretch)
  verdict = recommend(street, layouts, open.mean_cars())
  Advice { curb_name, stretch, open, layouts, verdict }
}

// Recommends this layout, or open curb if it has no bays, and shows each chosen length after it.
pub fn Advice.revised(self, street: Street, chosen: Layout) -> Advice {
  proved require chosen.stretch_length == @stretch.length()
  claim result.stretch == @stretch and result.open == @open and not cites_min_gain(result)
  claim layout_of(result) == if chosen.bays.is_empty() { none } else { chosen }

  var layouts = List<Layout>(), verdict = Verdict.leave_open(:best_for_street)
  if not chosen.bays.is_empty() {
    layouts.push(chosen)
    verdict = :paint(chosen, why_painted(street, @open, chosen))
  }

  add_uniform_layouts(edit layouts, street.policy, @stretch.length())
  Advice { ..self, layouts, verdict }
}

// Gives the reason for bays that were chosen for the street as a whole.
fn why_painted(street: Street, open: Outcomes, layout: Layout) -> WhyPainted {
  gains = Fraction(layout.cars(street.traffic)).is_above(open.mean_cars())
  if gains and not gains_too_little(street, open, layout) { :own_gain } else { :overall_share }
}

pub spec fn gains_less(street: Street, open: Outcomes, layout: Layout) -> Bool {
  opaque
  cars = Ratio { numerator: cars_in(street, layout.bays), denominator: 1 }
  street.policy.min_gain is some(min_gain)
    and is_more(ratio(min_gain), minus(cars, mean(open, :cars)))
}

// These bays gain less than `min-gain` over open curb.
pub fn gains_too_little(street: Street, open: Outcomes, layout: Layout) -> Bool {
  claim result == gains_less(street, open, layout)

  min_gain = street.policy.min_gain else return false
  open.mean_cars().add(min_gain).is_above(Fraction(layout.cars(street.traffic)))
}
