// Writes the advice as a plan for the crew, with the position of each bay to paint.
import printf
import ./advice { Advice }
import ./curb { Length, Span }
import ./report { Precision, layout_name, place_name, share_line, span_name }
import ./street { Street }
import ./totals { total_cars }
import ./traffic { Traffic }

pub fn write(street: Street, all_advice: [Advice], precision: Precision) -> Text {
  var text = "", number = 0
  for advice in all_advice {
    text.add("{place_name(advice)}: {instruction(advice)}\n")
    for bay in bays_to_paint(advice) {
      number += 1
      holds = longest_vehicle_name(street.traffic, bay.length())
      text.add("  bay {number}: {span_name(bay)}, holds {holds}\n")
    }
  }

  for requirement in street.policy.requirements {
    text.add(share_line(street.traffic, all_advice, requirement))
  }

  cars = total_cars(street.traffic, all_advice)
  advised = precision.write(cars.recommended)
  text.add("Cars: {advised}, against {precision.write(cars.open)} on open curb\n")
  text
}

// Returns where each recommended bay goes, measured from the start of the curb.
fn bays_to_paint(advice: Advice) -> List<Span> {
  // They're exactly the recommended bays, end to end from the start of the stretch.
  claim if advice.verdict is :paint(layout, _) {
    result.size == layout.bays.size and every at, span in result {
      span.start == advice.stretch.start + layout.bays[..at].sum()
        and span.end - span.start == layout.bays[at]
    }
  } else {
    result.is_empty()
  }

  // None is painted across a driveway, or over another.
  claim every span in result {
    advice.stretch.start <= span.start and span.end <= advice.stretch.end
  }

  claim every i in 0..result.size {
    every j in 0..i { result[j].end <= result[i].start }
  }

  :paint(layout, _) = advice.verdict else return []
  var spans = List<Span>(), start = advice.stretch.start
  for bay in layout.bays {
    spans.push(Span { start, end: start + bay })
    start += bay
  }

  spans
}

fn instruction(advice: Advice) -> Text {
  if advice.verdict is :paint(layout, _) { "paint {layout_name(layout)}" } else { "leave open" }
}

// Of equally long vehicles that fit the bay, this names the one that's listed first.
fn longest_vehicle_name(traffic: Traffic, bay: Length) -> Text {
  fitting = traffic.vehicles.filter(vehicle => traffic.fits(vehicle, bay))
  longest = fitting.max_by(vehicle => vehicle.length) else panic("a recommended bay can be used")
  printf.replace_control_chars(longest.name)
}
