// What has to be true of open curb once it has filled up. This is only for proofs.
part proofs/parking_rules

import ./scenes { Scene }
import ./traffic { Traffic, is_usable, room_needed }

// This is exactly what some kind of vehicle takes, with all of its maneuvering space.
pub spec fn is_footprint(traffic: Traffic, length: Int) -> Bool {
  any vehicle in traffic.vehicles { length == room_needed(traffic, vehicle) }
}

// Along a stretch of open curb, a gap comes first, and then vehicles and gaps take turns. This is
// where a vehicle's footprint starts, and `end_of` is where it ends.
spec fn start_of(scene: Scene, index: Int) -> Int {
  first_of(scene.gaps, index + 1) + first_of(scene.vehicles, index)
}

spec fn end_of(scene: Scene, index: Int) -> Int {
  first_of(scene.gaps, index + 1) + first_of(scene.vehicles, index + 1)
}

spec fn first_of(lengths: [Size], count: Int) -> Int {
  lengths[..max(0, min(count, lengths.size))].sum()
}

// Each vehicle has its own length and maneuvering space to itself, within the stretch.
pub spec fn all_keep_clear(traffic: Traffic, scene: Scene, length: Int) -> Bool {
  every index in 0..scene.vehicles.size {
    0 <= start_of(scene, index)
      and end_of(scene, index) <= length
      and is_footprint(traffic, end_of(scene, index) - start_of(scene, index))
      and every earlier in 0..index { end_of(scene, earlier) <= start_of(scene, index) }
  }
}

// Wherever in the stretch one more vehicle of any kind stopped, another would be in its way.
pub spec fn is_full(traffic: Traffic, scene: Scene, length: Int) -> Bool {
  every vehicle in traffic.vehicles {
    every start in 0..length - room_needed(traffic, vehicle) + 1 {
      any index in 0..scene.vehicles.size {
        start_of(scene, index) < start + room_needed(traffic, vehicle)
          and start < end_of(scene, index)
      }
    }
  }
}
