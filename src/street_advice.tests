import ./curb { Curb }
import ./samples { street_with, vans_need }
import ./traffic { PositiveLength }

// Returns no bays for open curb.
pub fn bays_of(advice: Advice) -> List<PositiveLength> {
  if advice.verdict is :paint(layout, _) { layout.bays } else { [] }
}

pub fn bays_advised(street: Street) -> List<List<PositiveLength>> {
  advise(street).map(advice => bays_of(advice))
}

test "each stretch of each curb gets its own advice" {
  curbs = [
    Curb { name: "north", length: 60, driveways: [Span { start: 25, end: 35 }] },
    Curb { name: "blocked", length: 8, driveways: [Span { start: 0, end: 8 }] },
    Curb { name: "south", length: 40 },
  ]
  all_advice = advise(street_with(curbs, vans_need(20)))
  expect all_advice.map(advice => "{advice.curb_name} {advice.stretch.start} {advice.open.length}")
    == ["north 0 25", "north 35 25", "south 0 40"]
}
