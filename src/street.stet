// The program's input, once it has been read.
import ./bays { Policy, Requirement }
import ./curb { Curb, Length }
import ./traffic { Traffic }

// All that the authority supplies. Shares are only required for vehicles that come to park.
pub data Street { curbs: List<Curb>, traffic: Traffic, policy: Policy }
  where policy.requirements.all(requirement => traffic.vehicles.has(requirement.vehicle))
    and policy.requirements.count(requirement => requirement.is_overall) <= 1

// Returns 0 if driveways leave no stretch at all.
pub fn Street.longest_stretch(self) -> Length {
  @curbs.flat_map(curb => curb.stretches()).map(stretch => stretch.length()).max() else 0
}

pub proof fn just_one_is_overall(requirements: [Requirement], overall: Requirement) {
  require requirements.count(requirement => requirement.is_overall) <= 1
  require requirements.has(overall), overall.is_overall
  claim every other in requirements {
    if other.is_overall { other == overall }
  }
}
