// Which vehicle takes an empty space, whether that's a gap or a bay.
import ./curb { Length }
import ./outcomes { Outcomes, Possibility, empty, one_of }
import ./traffic { Traffic }

// The space goes to the next vehicle that fits, or stays empty if none does. `taken_by` says how
// all of it ends up, once a vehicle with that footprint is in it.
// This is inline so that each caller's proof follows its own closure.
pub inline fn fill_space(
  traffic: Traffic,
  length: Length,
  taken_by: fn(Length) -> Outcomes,
) -> Outcomes {
  fitting = traffic.vehicles.filter(vehicle => traffic.fits(vehicle, length))
  if fitting.is_empty() { return empty(length) }

  arrivals = fitting.map(vehicle => {
    Possibility { weight: vehicle.weight, outcomes: taken_by(traffic.footprint(vehicle)) }
  })

  one_of(length, arrivals)
}
