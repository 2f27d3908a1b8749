// Sample traffic that several modules' tests share. With maneuvering space, these take 10, 11 and
// 14 half meters.
import ./traffic { Traffic, Vehicle }

pub const small = Vehicle { name: "small", length: 8, weight: 30 }
pub const family = Vehicle { name: "family", length: 9, weight: 55 }
pub const van = Vehicle { name: "van", length: 12, weight: 15 }
pub const town = Traffic { vehicles: [small, family, van], maneuvering_space: 2, pull_up: 40 }
