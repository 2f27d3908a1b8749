// What stands on a length of curb in one case. This is only for proofs, and is never built.
part proofs/scenes

import ./curb { Length }

// The footprints of the vehicles, and the pieces of curb that are left empty.
pub spec data Scene { vehicles: List<Length>, gaps: List<Length> }

pub type Measure = cars | occupied | wasted

pub spec fn amount(scene: Scene, measure: Measure) -> Int {
  match measure {
    :cars => scene.vehicles.size
    :occupied => scene.vehicles.sum()
    :wasted => scene.gaps.sum()
  }
}

pub spec fn total_amount(scenes: [Scene], measure: Measure) -> Int {
  scenes.sum(scene => amount(scene, measure))
}

pub spec fn with_cars(scenes: [Scene], cars: Int) -> Int {
  scenes.count(scene => scene.vehicles.size == cars)
}

pub spec fn joined(first: Scene, second: Scene) -> Scene {
  Scene { vehicles: first.vehicles + second.vehicles, gaps: first.gaps + second.gaps }
}

// Joins each of `firsts` to each of `seconds`.
pub spec fn pairs(firsts: [Scene], seconds: [Scene]) -> [Scene] {
  claim result.size == firsts.size * seconds.size
  claim every scene in result {
    any first in firsts {
      any second in seconds { scene == joined(first, second) }
    }
  }

  last = firsts.last() else return []
  pairs(firsts[..firsts.size - 1], seconds) + seconds.map(second => joined(last, second))
}

pub spec fn repeated(scenes: [Scene], times: Int) -> [Scene] {
  claim if times >= 0 { result.size == times * scenes.size }
  claim every scene in result { scenes.has(scene) }

  if times <= 0 { [] } else { repeated(scenes, times - 1) + scenes }
}
