// Writes the advice as a plan for the crew, with the position of each bay to paint.
import printf
import ./advice { Advice, Street, total_cars }
import ./curb { Length }
import ./report { Precision, layout_name, meters, place_name, share_line, span_name }
import ./traffic { Traffic }

pub fn write(street: Street, all_advice: [Advice], precision: Precision) -> Text {
  var text = "", number = 0
  for advice in all_advice {
    text.add("{place_name(advice)}: {instruction(advice)}\n")
    for bay in advice.bays_to_paint() {
      number += 1
      holds = longest_vehicle_name(street.traffic, bay.length())
      text.add("  bay {number}: {span_name(bay)}, holds {holds}\n")
    }
  }

  for requirement in street.policy.requirements {
    text.add(share_line(street.traffic, all_advice, requirement))
  }

  whole = total_cars(street.traffic, all_advice)
  cars = precision.write(whole.recommended)
  text.add("Cars: {cars}, against {precision.write(whole.open)} on open curb\n")
  text
}

fn instruction(advice: Advice) -> Text {
  if advice.verdict is :paint(layout, _) { "paint {layout_name(layout)}" } else { "leave open" }
}

// Of equally long vehicles that fit the bay, this names the one that's listed first.
fn longest_vehicle_name(traffic: Traffic, bay: Length) -> Text {
  fitting = traffic.vehicles.filter(vehicle => traffic.fits(vehicle, bay))
  longest = fitting.max_by(vehicle => vehicle.length) else panic("a recommended bay can be used")
  printf.replace_control_chars(longest.name)
}
