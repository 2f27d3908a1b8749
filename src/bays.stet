// Painted bays: laying them out along a stretch, and how they fill up.
import ./arrivals { fill_space }
import ./curb { Length }
import ./fraction { Fraction, Ratio, are_equal }
import ./outcomes { Outcomes, empty, mean, parked }
import ./parking_rules { is_footprint }
import ./scenes { Scene }
import ./traffic { Percent, PositiveLength, Traffic, Vehicle, is_usable, room_needed }

// At least this share of each stretch's bays have to hold the vehicle. An overall share is of all
// the street's bays together instead, and asks nothing of any one stretch.
pub data Requirement { vehicle: Vehicle, share: Percent, is_overall: Bool = false }

// What the authority is willing to paint.
pub data Policy {
  bay_lengths: List<PositiveLength>,
  requirements: List<Requirement>,
  // The street's bays have to park at least this many more cars than open curb. So do each
  // stretch's, unless the street needs them to meet an overall share, or to beat open curb.
  min_gain: Fraction? = none,
}

pub fn Policy.overall_share(self) -> Requirement? {
  @requirements.first_where(requirement => requirement.is_overall)
}

// Each ordinary share of a stretch's bays is long enough for its vehicle, with room to maneuver.
pub spec fn accommodates(traffic: Traffic, policy: Policy, bays: [PositiveLength]) -> Bool {
  every requirement in policy.requirements {
    needed = room_needed(traffic, requirement.vehicle)
    requirement.is_overall
      or 100 * bays.count(bay => bay >= needed) >= requirement.share * bays.size
  }
}

// This many of the bays are long enough for the vehicle, with room to maneuver.
pub spec fn holding(traffic: Traffic, vehicle: Vehicle, bays: [PositiveLength]) -> Int {
  bays.count(bay => bay >= room_needed(traffic, vehicle))
}

// Bays that are painted end to end from the start of a stretch.
pub type Layout { pub readonly stretch_length: Length, pub readonly bays: List<PositiveLength> }
  // The bays never run past the stretch, into a driveway or off the curb.
  claim @bays.sum() <= @stretch_length

// Returns none if the bays don't fit.
pub fn Layout.of(stretch_length: Length, take bays: List<PositiveLength>) -> Layout? {
  claim (result is none) == (bays.sum() > stretch_length)
  claim if result is some(layout) {
    layout.stretch_length == stretch_length and layout.bays == bays
  }

  var spare = stretch_length
  for bay in bays {
    if bay > spare { return none }
    spare -= bay
  }

  Layout { stretch_length, bays }
}

// Paints as many bays of one length as there's room for.
pub fn uniform_layout(stretch_length: Length, bay: PositiveLength) -> Layout {
  claim result.stretch_length == stretch_length
  claim every each in result.bays { each == bay }
  claim stretch_length - bay < result.bays.sum()

  Layout { stretch_length, bays: List.filled(stretch_length / bay, bay) }
}

// Each bay takes one vehicle, if any fits it.
pub fn Layout.cars(self, traffic: Traffic) -> Size {
  claim result == @bays.count(bay => is_usable(traffic, bay))

  @bays.count(bay => traffic.vehicles.any(vehicle => traffic.fits(vehicle, bay)))
}

pub fn Layout.bays_holding(self, traffic: Traffic, vehicle: Vehicle) -> Size {
  claim result == holding(traffic, vehicle, @bays)

  @bays.count(bay => traffic.fits(vehicle, bay))
}

// Returns how many of a stretch's `bay_count` bays have to hold the vehicle. It rounds up.
pub fn Requirement.bays_needed(self, bay_count: Size) -> Int {
  if @is_overall { 0 } else { (bay_count * @share).ceil_div(100) }
}

pub fn Layout.meets(self, traffic: Traffic, requirement: Requirement) -> Bool {
  @bays_holding(traffic, requirement.vehicle) >= requirement.bays_needed(@bays.size)
}

// Each bay that can be used has one vehicle, whose maneuvering space is inside the bay too.
spec fn has_one_in_each(traffic: Traffic, bays: [PositiveLength], scene: Scene) -> Bool {
  usable = bays.filter(bay => is_usable(traffic, bay))
  scene.vehicles.size == usable.size and every at, footprint in scene.vehicles {
    is_footprint(traffic, footprint) and footprint <= usable[at]
  }
}

// Returns how the whole stretch ends up, including any part that's left unpainted.
pub fn Layout.fill(self, traffic: Traffic) -> Outcomes {
  claim result.length == @stretch_length
  claim every scene in result.scenes { has_one_in_each(traffic, @bays, scene) }

  // The report counts a layout's cars from this, and the recommendation by `cars`. They agree.
  claim are_equal(mean(result, :cars), Ratio { numerator: @cars(traffic), denominator: 1 })

  var filled = empty(@stretch_length - @bays.sum())
  for at, bay in @bays {
    invariant filled.length == @stretch_length - @bays.sum() + @bays[..at].sum()
    invariant every scene in filled.scenes { has_one_in_each(traffic, @bays[..at], scene) }

    filled = filled.beside(fill_bay(traffic, bay))
  }

  proof sum_bounds(
    filled.scenes,
    scene => scenes.amount(scene, :cars),
    @cars(traffic),
    @cars(traffic),
  )
  filled
}

// What a vehicle leaves of its bay is wasted.
fn fill_bay(traffic: Traffic, bay: Length) -> Outcomes {
  claim result.length == bay
  claim every scene in result.scenes {
    if is_usable(traffic, bay) {
      scene.vehicles.size == 1
        and is_footprint(traffic, scene.vehicles[0])
        and scene.vehicles[0] <= bay
    } else {
      scene.vehicles.size == 0
    }
  }

  fill_space(traffic, bay, footprint => parked(footprint).beside(empty(bay - footprint)))
}
