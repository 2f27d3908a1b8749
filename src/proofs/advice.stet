part of advice

// Leaving out the bays that no vehicle fits loses no car, and only raises each vehicle's share.
proof fn unusable_bays_can_go(street: Street, length: Int) {
  claim every other: List<PositiveLength> {
    if could_paint(street, length, other) and cars_in(street, other) > 0 {
      any kept: List<PositiveLength> {
        mixed_bays.is_acceptable(street.traffic, street.policy, kept)
          and 0 < kept.sum() <= length
          and kept.size == cars_in(street, other)
      }
    }
  } by {
    usable = other.filter(bay => is_usable(street.traffic, bay))
    prove every requirement in street.policy.requirements {
      needed = traffic.room_needed(street.traffic, requirement.vehicle)
      usable.count(bay => bay >= needed) == other.count(bay => bay >= needed)
    }
  }
}
