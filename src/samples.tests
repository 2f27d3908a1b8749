// Sample traffic, policies and streets that several modules' tests share.
import ./bays { Policy, Requirement }
import ./curb { Curb }
import ./fraction { Fraction }
import ./street { Street }
import ./traffic { Percent, PositiveLength, Traffic, Vehicle }

// With maneuvering space, these take 10, 11 and 14 half meters.
pub const small = Vehicle { name: "small", length: 8, weight: 30 }
pub const family = Vehicle { name: "family", length: 9, weight: 55 }
pub const van = Vehicle { name: "van", length: 12, weight: 15 }
pub const town = Traffic { vehicles: [small, family, van], maneuvering_space: 2, pull_up: 40 }

pub fn per_stretch(vehicle: Vehicle, share: Percent) -> Requirement {
  Requirement { vehicle, share }
}

pub fn overall(vehicle: Vehicle, share: Percent) -> Requirement {
  Requirement { vehicle, share, is_overall: true }
}

pub fn policy_of(requirements: List<Requirement>, bay_lengths: [Int] = [11, 14]) -> Policy {
  Policy { bay_lengths: bay_lengths.map(bay => PositiveLength(bay)), requirements }
}

pub fn vans_need(share: Percent, bay_lengths: [Int] = [11, 14]) -> Policy {
  policy_of([per_stretch(van, share)], bay_lengths)
}

pub fn vans_overall(share: Percent, bay_lengths: [Int] = [11, 14]) -> Policy {
  policy_of([overall(van, share)], bay_lengths)
}

pub fn street_with(curbs: List<Curb>, policy: Policy, traffic: Traffic = town) -> Street {
  Street { curbs, traffic, policy }
}

// Each length is that of a curb named Elm, which has no driveway.
pub fn street_of(lengths: [Int], policy: Policy, traffic: Traffic = town) -> Street {
  street_with(lengths.map(length => Curb { name: "Elm", length }), policy, traffic)
}

pub fn with_min_gain(street: Street, hundredths: Size) -> Street {
  Street { ..street, policy: Policy { ..street.policy, min_gain: Fraction(hundredths, 100) } }
}

// Generated tests draw their policies from these. A Kind is one of `town`'s vehicles.
pub type Kind = Int where 0 <= it <= 2
pub type Shares = List<(Kind, Percent)> where it.size <= 3
pub type BayLength = Int where 9 <= it <= 15
pub type BayLengths = List<BayLength> where it.size <= 4
pub type Hundredths = Int where 0 <= it <= 100

pub fn drawn_policy(shares: Shares, bay_lengths: BayLengths, overall_at: Kind? = none) -> Policy {
  requirements = List.filled_by(shares.size, at => {
    (kind, share) = shares[at]
    Requirement { vehicle: town.vehicles[kind], share, is_overall: overall_at == at }
  })

  policy_of(requirements, bay_lengths)
}
