import ./samples { family, per_stretch, policy_of, town, van, vans_need }
import ./traffic { Percent, Vehicle }

fn best_bays(policy: Policy, stretch_length: Length) -> List<PositiveLength>? {
  best_layout(town, policy, stretch_length)?.bays
}

test "just enough bays are long" {
  expect best_bays(vans_need(20), 58) == [14, 11, 11, 11, 11]
  expect best_bays(vans_need(21), 61) == [14, 14, 11, 11, 11]
}

test "a bay is given up to meet the share" {
  expect best_bays(vans_need(20), 23) == [14]
  expect best_bays(vans_need(0), 23) == [11, 11]
}

test "there's no layout if no bay that fits can hold a van" {
  expect best_bays(vans_need(20, [11, 13]), 100) is none
  expect best_bays(vans_need(20), 13) is none
}

test "a van's bay counts toward a shorter vehicle's share" {
  policy = policy_of([per_stretch(family, 50), per_stretch(van, 25)], [14, 10, 11])
  expect best_bays(policy, 45) == [14, 11, 10, 10]
}

test "spare curb lengthens the shortest bays first, and only where that helps" {
  expect best_bays(vans_need(0, [10, 11, 12, 14]), 32) == [11, 11, 10]
  expect best_bays(vans_need(0, [10, 11, 12, 14]), 38) == [14, 11, 11]
}

test "a kilometer is painted to its last half meter" {
  // 35 van bays and 138 others take 2,008 half meters.
  expect best_bays(vans_need(20), 2008) == List.filled(35, 14) + List.filled(138, 11)
  expect best_bays(vans_need(20), 2007)?.size == 172
}

type Small = Int where 1 <= it <= 7
type FewBays = List<Small> where it.size <= 3
type FewShares = List<(Small, Percent)> where it.size <= 3
type ShortCurb = Int where 0 <= it <= 24

// Returns every choice of bays that fits, in whatever numbers.
fn all_layouts(lengths: [Int], room: Int) -> List<List<Int>> {
  bay = lengths.first() else return [[]]
  var layouts = List<List<Int>>()
  for count in 0..=room / bay {
    for rest in all_layouts(lengths[1..], room - count * bay) {
      layouts.push(List.filled(count, bay) + rest)
    }
  }

  layouts
}

// Each share is for a vehicle of that length, which needs one more half meter to maneuver.
fn meets_shares(bays: [Int], shares: FewShares) -> Bool {
  bays.all(bay => shares.any(((length, _)) => length < bay))
    and shares.all(((length, share)) => 100 * bays.count(bay => length < bay) >= share * bays.size)
}

fn traffic_and_policy(chosen: FewBays, shares: FewShares) -> (Traffic, Policy) {
  requirements = shares.map(((length, share)) => {
    per_stretch(Vehicle { name: "car", length, weight: 1 }, share)
  })

  vehicles = requirements.map(requirement => requirement.vehicle)
  (Traffic { vehicles, maneuvering_space: 1, pull_up: 0 }, policy_of(requirements, chosen))
}

test "no acceptable layout has more bays" (chosen: FewBays, shares: FewShares, room: ShortCurb) {
  (traffic, policy) = traffic_and_policy(chosen, shares)
  found = best_layout(traffic, policy, room)
  bays = if found is some(layout) { layout.bays.map(bay => Int(bay)) } else { List<Int>() }

  expect meets_shares(bays, shares) and bays.all(bay => chosen.any(length => length == bay))
  for other in all_layouts(chosen.map(bay => Int(bay)), room) {
    if meets_shares(other, shares) { expect other.size <= bays.size }
  }
}

fn favoring_vans(policy: Policy, stretch_length: Length) -> List<List<PositiveLength>> {
  layouts_favoring(town, policy, stretch_length, van).map(layout => layout.bays)
}

test "each number of bays gets as many van bays as fit" {
  expect favoring_vans(vans_need(0), 47) == [[], [14], [14, 14], [14, 14, 14], [14, 11, 11, 11]]
  expect favoring_vans(vans_need(0, [11, 13]), 26) == [[], [11], [11, 11]]
  expect favoring_vans(vans_need(0), 10) == [[]]
}

test "van bays come before spare curb lengthens the others" {
  expect favoring_vans(vans_need(0, [10, 11, 14]), 35)[3] == [14, 11, 10]
  expect best_bays(vans_need(0, [10, 11, 14]), 35) == [11, 11, 11]
}

test "van bays don't take the curb that another share needs" {
  policy = policy_of([per_stretch(family, 100)], [10, 11, 14])
  expect favoring_vans(policy, 35)[3] == [11, 11, 11]
}

test "no acceptable layout with as many bays has more that hold the vehicle" (
  chosen: FewBays,
  favored: Small,
  other_shares: FewShares,
  room: ShortCurb,
) {
  shares: FewShares = [(favored, Percent(0))] + other_shares.first_items(2)
  (traffic, policy) = traffic_and_policy(chosen, shares)
  found = layouts_favoring(traffic, policy, room, traffic.vehicles[0])
    .map(layout => layout.bays.map(bay => Int(bay)))

  for count, bays in found {
    expect bays.size == count and bays.reversed().is_sorted()
    expect meets_shares(bays, shares) and bays.all(bay => chosen.any(length => length == bay))
  }

  for other in all_layouts(chosen.map(bay => Int(bay)), room) {
    if meets_shares(other, shares) {
      expect other.count(bay => bay > favored) <= found[other.size].count(bay => bay > favored)
    }
  }
}
