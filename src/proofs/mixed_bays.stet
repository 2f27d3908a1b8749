// Why no acceptable layout has more bays than `best_layout`'s. Put any such layout's bays in order,
// longest first. Each is then at least as long as the one that `shortest_bays` has in its position.
part of mixed_bays

// Each vehicle that fits a chosen bay also fits one of these lengths that's no longer.
spec fn are_useful(traffic: Traffic, policy: Policy, lengths: [PositiveLength]) -> Bool {
  lengths.is_sorted()
    and (every length in lengths { is_worth_painting(traffic, policy, length) })
    and every vehicle in traffic.vehicles {
      every bay in policy.bay_lengths {
        if room_needed(traffic, vehicle) <= bay {
          any length in lengths { room_needed(traffic, vehicle) <= length <= bay }
        }
      }
    }
}

// The bay holds each vehicle whose share of `count` bays needs more than the ones before it.
spec fn serves(traffic: Traffic, policy: Policy, count: Int, position: Int, bay: Int) -> Bool {
  every requirement in policy.requirements {
    if not requirement.is_overall and 100 * position < requirement.share * count {
      room_needed(traffic, requirement.vehicle) <= bay
    }
  }
}

spec fn longest_first(bays: [PositiveLength]) -> [PositiveLength] {
  opaque

  claim is_permutation(result, bays) and result.size == bays.size
  claim every i in 0..result.size {
    every j in 0..i { result[j] >= result[i] }
  }

  bays.sorted_by(bay => -bay)
}

proof fn serving_accommodates(traffic: Traffic, policy: Policy, bays: [PositiveLength]) {
  require every position, bay in bays { serves(traffic, policy, bays.size, position, bay) }
  claim accommodates(traffic, policy, bays)

  prove every requirement in policy.requirements {
    if not requirement.is_overall {
      100 * bays.count(bay => bay >= room_needed(traffic, requirement.vehicle))
        >= requirement.share * bays.size
    }
  } by {
    first_bays_count(
      bays,
      room_needed(traffic, requirement.vehicle),
      (requirement.share * bays.size + 99) / 100,
    )
  }
}

proof fn first_bays_count(bays: [PositiveLength], needed: Int, first: Int) {
  require 0 <= first <= bays.size, every at in 0..first { bays[at] >= needed }
  claim bays.count(bay => bay >= needed) >= first
}

proof fn longest_first_serves(
  traffic: Traffic,
  policy: Policy,
  bays: [PositiveLength],
  count: Int,
  position: Int,
) {
  require accommodates(traffic, policy, bays), 0 <= position < count <= bays.size
  claim serves(traffic, policy, count, position, longest_first(bays)[position])
}

// A useful length does the job of any bay: the one for the longest vehicle that the bay holds.
proof fn useful_length_serves(
  traffic: Traffic,
  policy: Policy,
  lengths: [PositiveLength],
  count: Int,
  position: Int,
  bay: PositiveLength,
) {
  require suits(traffic, policy), are_useful(traffic, policy, lengths)
  require is_worth_painting(traffic, policy, bay), serves(traffic, policy, count, position, bay)
  claim any length in lengths {
    length <= bay and serves(traffic, policy, count, position, length)
  }

  held = traffic.vehicles.filter(vehicle => room_needed(traffic, vehicle) <= bay)
  if held.max_by(vehicle => vehicle.length) is some(longest) {
    prove any length in lengths { room_needed(traffic, longest) <= length <= bay }
  }
}

// Each bay is the shortest of the lengths that serves in its position.
spec fn are_shortest(
  traffic: Traffic,
  policy: Policy,
  lengths: [PositiveLength],
  count: Int,
  bays: [PositiveLength],
) -> Bool {
  every position, bay in bays {
    lengths.has(bay) and serves(traffic, policy, count, position, bay) and every length in lengths {
      if serves(traffic, policy, count, position, length) { bay <= length }
    }
  }
}

proof fn some_length_serves(
  traffic: Traffic,
  policy: Policy,
  lengths: [PositiveLength],
  count: Int,
  position: Int,
) {
  require are_useful(traffic, policy, lengths), 0 <= position < count
  claim every other: List<PositiveLength> {
    if suits(traffic, policy) and is_acceptable(traffic, policy, other) and other.size >= count {
      any length in lengths {
        length <= longest_first(other)[position]
          and serves(traffic, policy, count, position, length)
      }
    }
  } by {
    longest_first_serves(traffic, policy, other, count, position)
    useful_length_serves(traffic, policy, lengths, count, position, longest_first(other)[position])
  }
}

proof fn none_is_shorter(
  traffic: Traffic,
  policy: Policy,
  lengths: [PositiveLength],
  bays: [PositiveLength],
) {
  require are_useful(traffic, policy, lengths),
    are_shortest(traffic, policy, lengths, bays.size, bays)
  claim every other: List<PositiveLength> {
    if suits(traffic, policy)
        and is_acceptable(traffic, policy, other)
        and other.size >= bays.size {
      bays.sum() <= other.sum()
    }
  } by {
    each_is_no_longer(traffic, policy, lengths, bays, other)
    shorter_bays_take_less(bays, longest_first(other))
  }
}

proof fn shorter_bays_take_less(short: [PositiveLength], long: [PositiveLength]) {
  require short.size <= long.size, every at, bay in short { bay <= long[at] }
  claim short.sum() <= long.sum()
}

// The rest is why no acceptable layout has more bays for a vehicle than `favoring`'s of that size.
// Its bays are each at least as long as the shortest, and its first ones hold the vehicle too.

spec fn holds_most(traffic: Traffic, policy: Policy, vehicle: Vehicle, layout: Layout) -> Bool {
  every other: List<PositiveLength> {
    if is_acceptable(traffic, policy, other)
        and other.size == layout.bays.size
        and other.sum() <= layout.stretch_length {
      holding(traffic, vehicle, other) <= holding(traffic, vehicle, layout.bays)
    }
  }
}

// The other bays fit, and once they're in order, none is shorter than the layout's in its position.
spec fn could_grow_into(layout: Layout, other: [PositiveLength]) -> Bool {
  other.size == layout.bays.size
    and other.sum() <= layout.stretch_length
    and every at, bay in layout.bays { bay <= longest_first(other)[at] }
}

// These are the layout's bays, with the first `done` of them made at least this long.
spec fn are_raised(layout: Layout, length: Int, done: Int, bays: [PositiveLength]) -> Bool {
  bays.size == layout.bays.size and every at, bay in bays {
    bay == if at < done { max(layout.bays[at], length) } else { layout.bays[at] }
  }
}

proof fn each_is_no_longer(
  traffic: Traffic,
  policy: Policy,
  lengths: [PositiveLength],
  bays: [PositiveLength],
  other: List<PositiveLength>,
) {
  require suits(traffic, policy), are_useful(traffic, policy, lengths)
  require are_shortest(traffic, policy, lengths, bays.size, bays)
  require is_acceptable(traffic, policy, other), other.size >= bays.size
  claim every position, bay in bays { bay <= longest_first(other)[position] } by {
    some_length_serves(traffic, policy, lengths, bays.size, position)
  }
}

proof fn longer_bays_hold_more(short: [PositiveLength], long: [PositiveLength], needed: Int) {
  require short.size == long.size, every at, bay in short { bay <= long[at] }
  claim short.count(bay => bay >= needed) <= long.count(bay => bay >= needed)
}

proof fn last_bays_dont_count(bays: [PositiveLength], needed: Int, first: Int) {
  require 0 <= first <= bays.size, every at in first..bays.size { bays[at] < needed }
  claim bays.count(bay => bay >= needed) <= first
}

proof fn no_more_can_be_raised(
  layout: Layout,
  length: PositiveLength,
  done: Int,
  bays: [PositiveLength],
) {
  require 0 <= done < bays.size, are_raised(layout, length, done, bays)
  require bays.sum() - bays[done] + length > layout.stretch_length
  claim every other: List<PositiveLength> {
    if could_grow_into(layout, other) {
      other.count(bay => bay >= length) <= bays.count(bay => bay >= length)
    }
  } by {
    first_bays_count(bays, length, done)
    if longest_first(other)[done] >= length {
      shorter_bays_take_less(bays.with_item_at(done, length), longest_first(other))
    } else {
      last_bays_dont_count(longest_first(other), length, done)
    }
  }
}
