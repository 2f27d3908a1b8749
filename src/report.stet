// Writes the advice for people to read. Lengths are printed in meters.
import printf
import unicode
import ./advice { Advice, Verdict }
import ./bays { Layout, Requirement }
import ./curb { Length, Span, meters }
import ./fraction { Fraction }
import ./outcomes { Outcomes }
import ./street { Street }
import ./totals { totals }
import ./traffic { Traffic }

// The bar for a chance of 100% has this many marks.
const bar_width = 40

pub type Precision = rounded | exact

pub fn Precision.write(self, number: Fraction) -> Text {
  match self {
    :rounded => number.rounded_text()
    :exact => number.exact_text()
  }
}

pub fn write(street: Street, all_advice: [Advice], precision: Precision) -> Text {
  var sections = all_advice.map(advice => stretch_section(street, advice, precision))
  sections.push(street_section(street, all_advice, precision))
  if street.policy.overall_share() is some(overall) {
    sections.push(share_line(street.traffic, all_advice, overall))
  }

  sections.join("\n")
}

fn street_section(street: Street, all_advice: [Advice], precision: Precision) -> Text {
  sums = totals(street.traffic, all_advice)
  stretches = all_advice.size.with_noun("stretch", "stretches")
  parts = [
    heading("Whole street: {stretches} ({meters(sums.open.length)} usable)"),
    distribution_table(sums.open, precision),
    averages_table([
      average_titles(),
      averages("open curb", sums.open, precision),
      averages("as recommended", sums.recommended, precision),
    ]),
  ]
  parts.join("\n")
}

fn stretch_section(street: Street, advice: Advice, precision: Precision) -> Text {
  parts = [
    heading("{place_name(advice)} ({meters(advice.stretch.length())} usable)"),
    distribution_table(advice.open, precision),
    comparison_table(street, advice, precision),
    "Recommended: {recommendation(advice.verdict, precision)}\n",
  ]
  parts.join("\n")
}

// As in "Mill Lane: 0 m to 29 m".
pub fn place_name(advice: Advice) -> Text {
  "{printf.replace_control_chars(advice.curb_name)}: {span_name(advice.stretch)}"
}

pub fn span_name(span: Span) -> Text { "{meters(span.start)} to {meters(span.end)}" }

fn heading(title: Str) -> Text { "== {title} ==\n" }

fn recommendation(verdict: Verdict, precision: Precision) -> Text {
  match verdict {
    :paint(layout, :own_gain) => "paint {layout_name(layout)}"
    :paint(layout, :overall_share) => "paint {layout_name(layout)}, for the overall share"
    :leave_open(:no_better_layout) =>
      "open curb, as no layout both meets the required shares and parks more"
    :leave_open(:best_for_street) => "open curb, in the best plan for the street"
    :leave_open(:small_gain(layout, min_gain)) =>
      "open curb, as {layout_name(layout)} gains less than {precision.write(min_gain)} cars"
    :leave_open(:small_street_gain(min_gain)) =>
      "open curb, as the whole street would gain less than {precision.write(min_gain)} cars"
  }
}

fn distribution_table(open: Outcomes, precision: Precision) -> Text {
  var rows: List<List<Text>> = [["Cars on open curb", "Chance"]]

  // A long curb has dozens of tiny chances at each end, so each run of them shares one row.
  for run in open.distribution().chunks_by(((_, chance)) => is_tiny(chance)) {
    if precision is :rounded and run.size > 1 and is_tiny(run[0].1) {
      rows.push(["each of {run[0].0} to {run[run.size - 1].0}", percent(run[0].1)])
      continue
    }

    for (cars, chance) in run {
      shown = if precision is :exact { chance.exact_text() } else { percent(chance) }
      rows.push(["{cars}", shown, bar(chance)])
    }
  }

  unicode.format_table(rows, [:right, :right])
}

fn is_tiny(chance: Fraction) -> Bool { Fraction(1, 10_000).is_above(chance) }

// A mark is drawn if the chance reaches past its middle.
fn bar(chance: Fraction) -> Text {
  var marks = ""
  while chance.is_above(Fraction(2 * marks.size + 1, 2 * bar_width)) { marks.push('#') }
  marks
}

fn comparison_table(street: Street, advice: Advice, precision: Precision) -> Text {
  requirements = street.policy.requirements
  titles = requirements.map(requirement => share_title(requirement))
  var rows: List<List<Text>> = [
    average_titles() + titles,
    averages("open curb", advice.open, precision),
  ]
  for layout in advice.layouts {
    shares = requirements.map(requirement => share_cell(street.traffic, layout, requirement))
    rows.push(averages(layout_name(layout), layout.fill(street.traffic), precision) + shares)
  }

  averages_table(rows)
}

fn averages_table(rows: [List<Text>]) -> Text {
  unicode.format_table(rows, [:left, :right, :right, :right])
}

fn average_titles() -> List<Text> { ["On average", "Cars", "Occupied", "Wasted"] }

fn averages(name: Str, outcomes: Outcomes, precision: Precision) -> List<Text> {
  meters_per_unit = Fraction(1, 2)
  [
    name,
    precision.write(outcomes.mean_cars()),
    "{precision.write(outcomes.mean_occupied().times(meters_per_unit))} m",
    "{precision.write(outcomes.mean_wasted().times(meters_per_unit))} m",
  ]
}

fn share_title(requirement: Requirement) -> Text {
  scope = if requirement.is_overall { " overall" } else { "" }
  "Bays for {requirement.vehicle.name} ({requirement.share}%{scope})"
}

// Counts the whole street's recommended bays, as in "Bays for van (20%): 1 of 5".
pub fn share_line(traffic: Traffic, all_advice: [Advice], requirement: Requirement) -> Text {
  painted = all_advice.filter_map(advice => match advice.verdict {
    :paint(layout, _) => layout
    :leave_open(_) => none
  })

  holding = painted.sum(layout => layout.bays_holding(traffic, requirement.vehicle))
  title = printf.replace_control_chars(share_title(requirement))
  "{title}: {holding} of {painted.sum(layout => layout.bays.size)}\n"
}

fn share_cell(traffic: Traffic, layout: Layout, requirement: Requirement) -> Text {
  holding = "{layout.bays_holding(traffic, requirement.vehicle)} of {layout.bays.size}"
  if layout.meets(traffic, requirement) { holding } else { "{holding}, too few" }
}

// As in "1 x 7 m + 4 x 5.5 m".
pub fn layout_name(layout: Layout) -> Text {
  layout.bays.chunks_by(bay => bay).map(run => "{run.size} x {meters(run[0])}").join(" + ")
}

// Rounding never makes a chance look impossible or certain.
fn percent(chance: Fraction) -> Text {
  if is_tiny(chance) { return "<0.01%" }
  if chance.is_above(Fraction(9_999, 10_000)) and Fraction(1).is_above(chance) { return ">99.99%" }
  "{chance.times(Fraction(100)).rounded_text()}%"
}
