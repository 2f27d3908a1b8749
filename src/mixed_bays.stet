// Finds the best mix of bay lengths for a stretch.
part proofs/mixed_bays

import ./bays { Layout, Policy, Requirement, accommodates, holding }
import ./curb { Length }
import ./traffic { PositiveLength, Traffic, Vehicle, is_usable, room_needed }

// The authority is willing to paint this bay, and some vehicle can use it.
pub spec fn is_worth_painting(traffic: Traffic, policy: Policy, bay: PositiveLength) -> Bool {
  policy.bay_lengths.has(bay) and is_usable(traffic, bay)
}

pub spec fn is_acceptable(traffic: Traffic, policy: Policy, bays: [PositiveLength]) -> Bool {
  accommodates(traffic, policy, bays)
    and every bay in bays { is_worth_painting(traffic, policy, bay) }
}

// Shares are only required for vehicles that come to park.
pub spec fn suits(traffic: Traffic, policy: Policy) -> Bool {
  every requirement in policy.requirements { traffic.vehicles.has(requirement.vehicle) }
}

// Returns a layout with the most bays that meets the requirements, with its longest bays first, or
// none if not even one bay can be painted that way.
pub fn best_layout(traffic: Traffic, policy: Policy, stretch_length: Length) -> Layout? {
  claim if result is some(layout) {
    layout.stretch_length == stretch_length and is_acceptable(traffic, policy, layout.bays)
  }

  // No acceptable bays that fit, in any mix or order, are more in number.
  claim if suits(traffic, policy) {
    every other: List<PositiveLength> {
      if is_acceptable(traffic, policy, other) and 0 < other.sum() <= stretch_length {
        result is some(layout) and layout.bays.size >= other.size
      }
    }
  }

  // Another bay never lowers the number of long ones that are needed. So once a count doesn't fit,
  // no larger one does.
  lengths = useful_lengths(traffic, policy)
  var best: Layout? = none
  for count in 1..stretch_length + 1 {
    invariant (best is none) == (count == 1)
    invariant if best is some(found) {
      found.bays.size == count - 1
        and found.stretch_length == stretch_length
        and is_acceptable(traffic, policy, found.bays)
    }

    shortest = shortest_bays(traffic, policy, lengths, count) else break
    layout = Layout.of(stretch_length, shortest) else break
    best = layout
  }

  Layout.of(stretch_length, lengthened(try best, lengths))
}

// For any acceptable bays that fit, one of the layouts has the same number of bays, and at least as
// many that hold the vehicle.
pub spec fn favor_most(
  traffic: Traffic,
  policy: Policy,
  stretch_length: Int,
  vehicle: Vehicle,
  layouts: [Layout],
) -> Bool {
  every other: List<PositiveLength> {
    if is_acceptable(traffic, policy, other) and other.sum() <= stretch_length {
      other.size < layouts.size
        and holding(traffic, vehicle, other) <= holding(traffic, vehicle, layouts[other.size].bays)
    }
  }
}

// `layouts[n]` has n acceptable bays, for a stretch of this length.
pub spec fn are_by_count(
  traffic: Traffic,
  policy: Policy,
  stretch_length: Int,
  layouts: [Layout],
) -> Bool {
  every count, layout in layouts {
    layout.bays.size == count
      and layout.stretch_length == stretch_length
      and is_acceptable(traffic, policy, layout.bays)
  }
}

// Returns a layout for each number of bays that can meet the requirements, from no bays up, so that
// `result[n]` has n. In each, as many bays as possible hold the vehicle, and the longest come
// first.
pub fn layouts_favoring(
  traffic: Traffic,
  policy: Policy,
  stretch_length: Length,
  vehicle: Vehicle,
) -> List<Layout> {
  proved require suits(traffic, policy) and traffic.vehicles.has(vehicle)
  claim result.size > 0 and are_by_count(traffic, policy, stretch_length, result)
  claim favor_most(traffic, policy, stretch_length, vehicle, result)

  lengths = useful_lengths(traffic, policy)
  var layouts = List<Layout>()
  for count in 0..stretch_length + 1 {
    invariant layouts.size == count and are_by_count(traffic, policy, stretch_length, layouts)
    invariant every layout in layouts { holds_most(traffic, policy, vehicle, layout) }

    shortest = shortest_bays(traffic, policy, lengths, count) else break
    layout = Layout.of(stretch_length, shortest) else break
    layouts.push(favoring(traffic, policy, lengths, vehicle, layout))
  }

  layouts
}

// Spends the spare curb on bays for the vehicle first, and then as for any other layout.
fn favoring(
  traffic: Traffic,
  policy: Policy,
  lengths: [PositiveLength],
  vehicle: Vehicle,
  shortest: Layout,
) -> Layout {
  proved require suits(traffic, policy) and traffic.vehicles.has(vehicle)
  proved require are_useful(traffic, policy, lengths)
  proved require are_shortest(traffic, policy, lengths, shortest.bays.size, shortest.bays)
  claim result.stretch_length == shortest.stretch_length and result.bays.size == shortest.bays.size
  claim is_acceptable(traffic, policy, result.bays)
  claim holds_most(traffic, policy, vehicle, result)

  long_enough = lengths.first_where(bay => traffic.fits(vehicle, bay))
  raised = if long_enough is some(length) { raised_to(shortest, length) } else { shortest }
  bays = lengthened(raised, lengths)
  proof serving_accommodates(traffic, policy, bays)
  prove every other: List<PositiveLength> {
    if is_acceptable(traffic, policy, other)
        and other.size == bays.size
        and other.sum() <= shortest.stretch_length {
      holding(traffic, vehicle, other) <= holding(traffic, vehicle, bays)
    }
  } by {
    if long_enough is some(length) {
      each_is_no_longer(traffic, policy, lengths, shortest.bays, other)
      prove every bay in other {
        if room_needed(traffic, vehicle) <= bay { length <= bay }
      }

      prove other.count(bay => bay >= length) <= raised.bays.count(bay => bay >= length)
      longer_bays_hold_more(raised.bays, bays, length)
    } else {
      prove every bay in other { bay < room_needed(traffic, vehicle) }
    }
  }

  Layout.of(shortest.stretch_length, bays) else panic("only spare curb was used")
}

// Makes as many bays as there's room for at least this long. It starts with the first, which is the
// longest and so takes the least curb to raise.
fn raised_to(layout: Layout, length: PositiveLength) -> Layout {
  claim result.stretch_length == layout.stretch_length and result.bays.size == layout.bays.size
  claim every at, bay in result.bays { bay == layout.bays[at] or bay == length > layout.bays[at] }
  claim every other: List<PositiveLength> {
    if could_grow_into(layout, other) {
      other.count(bay => bay >= length) <= result.bays.count(bay => bay >= length)
    }
  }

  var bays = copy layout.bays, spare = layout.stretch_length - bays.sum()
  for at in 0..bays.size {
    // The bays before `at` are long enough, and the rest are as they were.
    invariant are_raised(layout, length, at, bays)
    invariant spare >= 0 and bays.sum() + spare == layout.stretch_length

    extra = max(length - bays[at], 0)
    if extra > spare {
      proof no_more_can_be_raised(layout, length, at, bays)
      break
    }

    bays[at] += extra
    spare -= extra
  }

  Layout.of(layout.stretch_length, bays) else panic("only spare curb was used")
}

// Returns the shortest chosen bay for each vehicle, from short to long. Any other bay takes more
// curb than one of these, and holds no more kinds of vehicle.
fn useful_lengths(traffic: Traffic, policy: Policy) -> List<PositiveLength> {
  claim are_useful(traffic, policy, result)

  var lengths = traffic.vehicles.filter_map(vehicle => {
    policy.bay_lengths.filter(bay => traffic.fits(vehicle, bay)).min()
  })

  lengths.sort()
  lengths.dedup()
  lengths
}

// Returns `count` bays that are as short as the requirements allow. The first bays serve every
// requirement at once, since a bay that holds a truck also holds a van.
fn shortest_bays(
  traffic: Traffic,
  policy: Policy,
  lengths: [PositiveLength],
  count: Size,
) -> List<PositiveLength>? {
  proved require are_useful(traffic, policy, lengths)
  claim if result is some(bays) { bays.size == count and is_acceptable(traffic, policy, bays) }
  claim if result is some(bays) { are_shortest(traffic, policy, lengths, count, bays) }
  claim if count == 0 { result is not none }
  claim every other: List<PositiveLength> {
    if suits(traffic, policy) and is_acceptable(traffic, policy, other) and other.size >= count {
      result is some(bays) and bays.sum() <= other.sum()
    }
  }

  var bays = List<PositiveLength>()
  for position in 0..count {
    invariant bays.size == position and are_shortest(traffic, policy, lengths, count, bays)

    unmet = policy.requirements.filter(requirement => position < requirement.bays_needed(count))
    shortest = lengths.first_where(bay => unmet.all(needs => traffic.fits(needs.vehicle, bay)))
    prove every bay in lengths {
      unmet.all(needs => traffic.fits(needs.vehicle, bay))
        == serves(traffic, policy, count, position, bay)
    }

    proof some_length_serves(traffic, policy, lengths, count, position)
    bays.push(try shortest)
  }

  proof serving_accommodates(traffic, policy, bays)
  proof none_is_shorter(traffic, policy, lengths, bays)
  bays
}

// Spends the curb that's left over on making bays longer, shortest first, so that more drivers can
// use them.
fn lengthened(layout: Layout, lengths: [PositiveLength]) -> List<PositiveLength> {
  proved require lengths.is_sorted()
  claim result.size == layout.bays.size and result.sum() <= layout.stretch_length
  claim every at, bay in result {
    bay >= layout.bays[at] and (bay == layout.bays[at] or lengths.has(bay))
  }

  var bays = copy layout.bays, spare = layout.stretch_length - bays.sum()
  for step in 1..lengths.size {
    invariant spare >= 0 and bays.sum() + spare == layout.stretch_length

    extra = lengths[step] - lengths[step - 1]
    for edit bay in bays {
      invariant spare >= 0 and bays.sum() + spare == layout.stretch_length

      if bay == lengths[step - 1] and extra <= spare {
        bay = lengths[step]
        spare -= extra
      }
    }
  }

  bays
}
