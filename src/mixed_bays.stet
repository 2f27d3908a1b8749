// Finds the best mix of bay lengths for a stretch.
import ./bays { Layout, Policy }
import ./curb { Length }
import ./traffic { PositiveLength, Traffic }

// Returns a layout with the most bays that meets the requirements, with its longest bays first, or
// none if not even one bay can be painted that way.
pub fn best_layout(traffic: Traffic, policy: Policy, stretch_length: Length) -> Layout? {
  claim if result is some(layout) { layout.stretch_length == stretch_length }

  // Another bay never lowers the number of long ones that are needed. So once a count doesn't fit,
  // no larger one does.
  lengths = useful_lengths(traffic, policy)
  var best: Layout? = none
  for count in 1..=stretch_length {
    shortest = shortest_bays(traffic, policy, lengths, count) else break
    layout = Layout.of(stretch_length, shortest) else break
    best = layout
  }

  Layout.of(stretch_length, lengthened(try best, lengths))
}

// Returns the shortest chosen bay for each vehicle, from short to long. Any other bay takes more
// curb than one of these, and holds no more kinds of vehicle.
fn useful_lengths(traffic: Traffic, policy: Policy) -> List<PositiveLength> {
  var lengths = traffic.vehicles.filter_map(vehicle => {
    policy.bay_lengths.filter(bay => traffic.fits(vehicle, bay)).min()
  })

  lengths.sort()
  lengths.dedup()
  lengths
}

// Returns `count` bays that are as short as the requirements allow. The first bays serve every
// requirement at once, since a bay that holds a truck also holds a van.
fn shortest_bays(
  traffic: Traffic,
  policy: Policy,
  lengths: [PositiveLength],
  count: Size,
) -> List<PositiveLength>? {
  var bays = List<PositiveLength>()
  for position in 0..count {
    unmet = policy.requirements.filter(requirement => position < requirement.bays_needed(count))
    bays.push(try lengths.first_where(bay => unmet.all(needs => traffic.fits(needs.vehicle, bay))))
  }

  bays
}

// Spends the curb that's left over on making bays longer, shortest first, so that more drivers can
// use them.
fn lengthened(layout: Layout, lengths: [PositiveLength]) -> List<PositiveLength> {
  var bays = copy layout.bays, spare = layout.stretch_length - bays.sum()
  for step in 1..lengths.size {
    extra = lengths[step] - lengths[step - 1]
    for edit bay in bays {
      if bay == lengths[step - 1] and extra <= spare {
        bay = lengths[step]
        spare -= extra
      }
    }
  }

  bays
}
