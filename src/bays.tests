import ./samples { town, van }

fn layout(stretch_length: Length, bays: List<PositiveLength>) -> Layout {
  Layout.of(stretch_length, bays) else panic("the bays fit")
}

test "bays have to fit their stretch" {
  expect Layout.of(25, [14, 11]) is not none
  expect Layout.of(24, [14, 11]) is none
  expect uniform_layout(33, 11).bays == [11, 11, 11]
  expect uniform_layout(32, 11).bays == [11, 11]
  expect uniform_layout(10, 11).bays.is_empty()
}

test "unpainted curb and the slack in each bay are wasted" {
  // A bay of 11 has 1 to spare for 30 small cars in every 85, and one of 14 averages 2.85.
  filled = layout(30, [14, 11]).fill(town)
  expect filled.mean_cars().exact_text() == "2"
  expect filled.mean_wasted().exact_text() == "2789/340"
  expect filled.mean_occupied().exact_text() == "7411/340"
}

test "a bay that's too short for every vehicle parks nothing" {
  expect layout(30, [9, 10, 9]).cars(town) == 1
  expect layout(30, [9, 10, 9]).fill(town).mean_cars().exact_text() == "1"
}

test "a required share is met exactly, and never rounded down" {
  vans = Requirement { vehicle: van, share: 20 }
  expect layout(99, [14, 11, 11, 11, 11]).meets(town, vans)
  expect not layout(99, [14, 11, 11, 11, 11, 11]).meets(town, vans)
  expect not layout(99, [11]).meets(town, vans)
}

test "a bay doesn't count for a van unless it can maneuver there" {
  expect not layout(99, [13, 13]).meets(town, Requirement { vehicle: van, share: 1 })
}

type RealLength = Int where 1 <= it <= 40
type Count = Int where 1 <= it <= 1_000_000_000
type Mix = List<(RealLength, Count)> where it.size <= 8

test "a bay goes to each vehicle that fits, as often as its weight says" (
  mix: Mix,
  bay: RealLength,
) {
  vehicles = mix.map(((length, weight)) => Vehicle { name: "car", length, weight })
  filled = layout(bay, [bay]).fill(Traffic { vehicles, maneuvering_space: 1, pull_up: 0 })

  fitting = mix.filter(((length, _)) => length < bay)
  taken = fitting.sum(((length, weight)) => (length + 1) * weight)
  arrivals = fitting.sum(((_, weight)) => Int(weight))
  expect filled.mean_occupied().exact_text()
    == if arrivals == 0 { "0" } else { fraction.Fraction(taken, arrivals).exact_text() }
}
