// The vehicles that come to park, and their drivers' habits.
import ./curb { Length }
import ./outcomes { Weight }

pub type Percent = Int where 0 <= it <= 100
pub type PositiveLength = Length where it > 0

// `weight` says how common the vehicle is, compared with the others.
pub data Vehicle { name: Text, length: PositiveLength, weight: Weight }

pub data Traffic {
  vehicles: List<Vehicle>,
  maneuvering_space: Length,
  pull_up: Percent,  // These drivers pull up to a neighbor, and the rest stop anywhere in a gap.
}

// The length of curb that a vehicle takes, with its maneuvering space.
pub fn Traffic.footprint(self, vehicle: Vehicle) -> Int { vehicle.length + @maneuvering_space }

pub fn Traffic.fits(self, vehicle: Vehicle, space: Length) -> Bool { @footprint(vehicle) <= space }

// Claims use this in place of `footprint` and `fits`, so that a slip in those can't hide.
pub spec fn room_needed(traffic: Traffic, vehicle: Vehicle) -> Int {
  vehicle.length + traffic.maneuvering_space
}

// Some kind of vehicle fits in this much curb.
pub spec fn is_usable(traffic: Traffic, space: Int) -> Bool {
  any vehicle in traffic.vehicles { room_needed(traffic, vehicle) <= space }
}
