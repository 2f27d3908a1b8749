// The rules about positions follow from one about lengths, which is easier to carry through a
// split.
part of parking_rules

// No gap is usable, and the vehicles are enough to keep the gaps apart, once `to_come` more park.
pub spec fn is_settled(traffic: Traffic, scene: Scene, to_come: Int) -> Bool {
  scene.gaps.size <= scene.vehicles.size + to_come + 1
    and (every footprint in scene.vehicles { is_footprint(traffic, footprint) })
    and every gap in scene.gaps { not is_usable(traffic, gap) }
}

pub proof fn settled_keeps_clear(traffic: Traffic, scene: Scene, length: Int) {
  require is_settled(traffic, scene, 0), scene.vehicles.sum() + scene.gaps.sum() == length
  claim all_keep_clear(traffic, scene, length)

  prove every index in 0..scene.vehicles.size {
    every earlier in 0..index { end_of(scene, earlier) <= start_of(scene, index) }
  }
}

pub proof fn settled_is_full(traffic: Traffic, scene: Scene, length: Int) {
  require is_settled(traffic, scene, 0), scene.vehicles.sum() + scene.gaps.sum() == length
  claim is_full(traffic, scene, length)

  prove every vehicle in traffic.vehicles {
    every start in 0..length - room_needed(traffic, vehicle) + 1 {
      any index in 0..scene.vehicles.size {
        start_of(scene, index) < start + room_needed(traffic, vehicle)
          and start < end_of(scene, index)
      }
    }
  } by {
    meets_a_vehicle(scene, start, room_needed(traffic, vehicle), scene.vehicles.size)
  }
}

// A span that's longer than every gap, and ends by the start of vehicle `next`, meets an earlier
// one.
proof fn meets_a_vehicle(scene: Scene, start: Int, room: Int, next: Int) {
  require 0 <= next <= scene.vehicles.size,
    0 <= start,
    0 < room,
    start + room <= start_of(scene, next)
  require every gap in scene.gaps { gap < room }
  claim any index in 0..next {
    start_of(scene, index) < start + room and start < end_of(scene, index)
  }

  if next > 0 and start + room <= start_of(scene, next - 1) {
    meets_a_vehicle(scene, start, room, next - 1)
  }
}
