// How sums and counts over scenes carry through `pairs` and `repeated`.
part of scenes

pub proof fn pairs_add_up(firsts: [Scene], seconds: [Scene], measure: Measure) {
  claim total_amount(pairs(firsts, seconds), measure)
    == total_amount(firsts, measure) * seconds.size + total_amount(seconds, measure) * firsts.size

  if firsts.last() is some(last) {
    pairs_add_up(firsts[..firsts.size - 1], seconds, measure)
    joins_add_up(last, seconds, measure)
  }
}

proof fn joins_add_up(first: Scene, seconds: [Scene], measure: Measure) {
  claim total_amount(seconds.map(second => joined(first, second)), measure)
    == amount(first, measure) * seconds.size + total_amount(seconds, measure)
}

pub proof fn repeats_add_up(scenes: [Scene], times: Int, measure: Measure) {
  require times >= 0
  claim total_amount(repeated(scenes, times), measure) == times * total_amount(scenes, measure)
}

pub proof fn repeats_are_counted(scenes: [Scene], times: Int, cars: Int) {
  require times >= 0
  claim with_cars(repeated(scenes, times), cars) == times * with_cars(scenes, cars)
}

// How many pairs park `cars` cars, of those whose first scene has fewer than `limit`.
pub spec fn pairs_with_cars(firsts: [Scene], seconds: [Scene], cars: Int, limit: Int) -> Int {
  firsts.sum(first => if first.vehicles.size < limit {
    with_cars(seconds, cars - first.vehicles.size)
  } else {
    0
  })
}

pub proof fn more_pairs_are_counted(firsts: [Scene], seconds: [Scene], cars: Int, limit: Int) {
  claim pairs_with_cars(firsts, seconds, cars, limit + 1)
    == pairs_with_cars(firsts, seconds, cars, limit)
      + with_cars(firsts, limit) * with_cars(seconds, cars - limit)
}

pub proof fn all_pairs_are_counted(firsts: [Scene], seconds: [Scene], cars: Int, limit: Int) {
  require every first in firsts { first.vehicles.size < limit }
  claim pairs_with_cars(firsts, seconds, cars, limit) == with_cars(pairs(firsts, seconds), cars)

  if firsts.last() is some(last) {
    all_pairs_are_counted(firsts[..firsts.size - 1], seconds, cars, limit)
    joins_are_counted(last, seconds, cars)
  }
}

proof fn joins_are_counted(first: Scene, seconds: [Scene], cars: Int) {
  claim with_cars(seconds.map(second => joined(first, second)), cars)
    == with_cars(seconds, cars - first.vehicles.size)
}

// Counting the cars by how many scenes have each number gives the same as counting scene by scene.
pub proof fn cars_are_counted(scenes: [Scene], limit: Int) {
  require limit >= 0
  claim range_list(0, limit).sum(cars => cars * with_cars(scenes, cars))
    == scenes.sum(scene => if scene.vehicles.size < limit { scene.vehicles.size } else { 0 })

  if limit > 0 {
    cars_are_counted(scenes, limit - 1)
    more_cars_are_counted(scenes, limit - 1)
  }
}

proof fn more_cars_are_counted(scenes: [Scene], limit: Int) {
  claim scenes.sum(scene => if scene.vehicles.size < limit + 1 { scene.vehicles.size } else { 0 })
    == scenes.sum(scene => if scene.vehicles.size < limit { scene.vehicles.size } else { 0 })
      + limit * with_cars(scenes, limit)
}
