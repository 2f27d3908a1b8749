// Parking with no bays. A car that stops in a gap splits it in two, and each part then fills up
// like any other gap of its length. So each length is worked out once, from the shorter ones.
import parallel
import ./curb { Length }
import ./outcomes { Outcomes, Possibility, empty, one_of, parked }
import ./traffic { Percent, Traffic }

spec fn is_by_length(table: [Outcomes]) -> Bool {
  every length in 0..table.size { table[length].length == length }
}

// Returns how a gap ends up, for each length from 0 to `longest`.
pub fn fill_gaps(traffic: Traffic, longest: Length) -> List<Outcomes> {
  claim result.size == longest + 1 and is_by_length(result)

  // `leftovers[n]` is how n half meters end up, if they're what a vehicle left of its gap.
  var gaps = List<Outcomes>(), leftovers = List<Outcomes>()
  for length in 0..=longest {
    gaps.push(fill_gap(traffic, leftovers))
    leftovers.push(fill_leftover(traffic.pull_up, gaps, length))
  }

  gaps
}

// Fills the gap whose length is `leftovers.size`. It goes to the next vehicle that fits.
fn fill_gap(traffic: Traffic, leftovers: [Outcomes]) -> Outcomes {
  proved require is_by_length(leftovers)
  claim result.length == leftovers.size

  length = leftovers.size
  arrivals = traffic.vehicles.filter(vehicle => traffic.fits(vehicle, length)).map(vehicle => {
    footprint = traffic.footprint(vehicle)
    Possibility {
      weight: vehicle.weight,
      outcomes: parked(footprint).beside(leftovers[length - footprint]),
    }
  })

  if arrivals.is_empty() { empty(length) } else { one_of(length, arrivals) }
}

// A driver who pulls up leaves the spare length in one piece, at whichever end.
fn fill_leftover(pull_up: Percent, gaps: [Outcomes], spare: Length) -> Outcomes {
  proved require spare < gaps.size and is_by_length(gaps)
  claim result.length == spare

  var habits = List<Possibility>()
  if pull_up > 0 {
    habits.push(Possibility { weight: pull_up, outcomes: gaps[spare] })
  }

  if pull_up < 100 {
    habits.push(Possibility { weight: 100 - pull_up, outcomes: split_anywhere(gaps, spare) })
  }

  one_of(spare, habits)
}

// A driver who stops anywhere is as likely to leave any part of the spare length behind.
fn split_anywhere(gaps: [Outcomes], spare: Length) -> Outcomes {
  proved require spare < gaps.size and is_by_length(gaps)
  claim result.length == spare

  // A position and its mirror image end up alike, so one of them stands for both.
  positions = parallel.filled_by(spare / 2 + 1, behind => {
    ahead = spare - behind
    Possibility {
      weight: if behind == ahead { 1 } else { 2 },
      outcomes: gaps[behind].beside(gaps[ahead]),
    }
  })

  one_of(spare, positions)
}
