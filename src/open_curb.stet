// Parking with no bays. A car that stops in a gap splits it in two, and each part then fills up
// like any other gap of its length. So each length is worked out once, from the shorter ones.
import parallel
import ./arrivals { fill_space }
import ./curb { Length }
import ./outcomes { Outcomes, Possibility, one_of, parked }
import ./parking_rules { is_settled }
import ./traffic { Traffic }

spec fn is_by_length(table: [Outcomes]) -> Bool {
  every length in 0..table.size { table[length].length == length }
}

// In every case, no gap is usable. `to_come` is 1 for what a vehicle left of its gap, since the
// vehicle that stands between the two parts isn't counted yet.
pub spec fn always_settles(traffic: Traffic, outcomes: Outcomes, to_come: Int) -> Bool {
  every scene in outcomes.scenes { is_settled(traffic, scene, to_come) }
}

// Returns how a gap ends up, for each length from 0 to `longest`.
pub fn fill_gaps(traffic: Traffic, longest: Length) -> List<Outcomes> {
  claim result.size == longest + 1 and is_by_length(result)
  claim every gap in result { always_settles(traffic, gap, 0) }

  // `leftovers[n]` is how n half meters end up, if they're what a vehicle left of its gap.
  var gaps = List<Outcomes>(), leftovers = List<Outcomes>()
  for length in 0..=longest {
    // No gap so far has room for another vehicle.
    invariant every gap in gaps { always_settles(traffic, gap, 0) }

    // Nor has any leftover, on either side of the vehicle that left it.
    invariant every leftover in leftovers { always_settles(traffic, leftover, 1) }

    gaps.push(fill_gap(traffic, leftovers))
    leftovers.push(fill_leftover(traffic, gaps, length))
  }

  gaps
}

// Fills the gap whose length is `leftovers.size`.
fn fill_gap(traffic: Traffic, leftovers: [Outcomes]) -> Outcomes {
  proved require is_by_length(leftovers)
  proved require every leftover in leftovers { always_settles(traffic, leftover, 1) }
  claim result.length == leftovers.size and always_settles(traffic, result, 0)

  length = leftovers.size
  fill_space(traffic, length, footprint => parked(footprint).beside(leftovers[length - footprint]))
}

// A driver who pulls up leaves the spare length in one piece, at whichever end.
fn fill_leftover(traffic: Traffic, gaps: [Outcomes], spare: Length) -> Outcomes {
  proved require spare < gaps.size and is_by_length(gaps)
  proved require every gap in gaps { always_settles(traffic, gap, 0) }
  claim result.length == spare and always_settles(traffic, result, 1)

  pull_up = traffic.pull_up
  var habits = List<Possibility>()
  if pull_up > 0 {
    habits.push(Possibility { weight: pull_up, outcomes: gaps[spare] })
  }

  if pull_up < 100 {
    habits.push(Possibility {
      weight: 100 - pull_up,
      outcomes: split_anywhere(traffic, gaps, spare),
    })
  }

  one_of(spare, habits)
}

// A driver who stops anywhere is as likely to leave any part of the spare length behind.
fn split_anywhere(traffic: Traffic, gaps: [Outcomes], spare: Length) -> Outcomes {
  proved require spare < gaps.size and is_by_length(gaps)
  proved require every gap in gaps { always_settles(traffic, gap, 0) }
  claim result.length == spare and always_settles(traffic, result, 1)

  // A position and its mirror image end up alike, so one of them stands for both.
  positions = parallel.filled_by(spare / 2 + 1, behind => {
    ahead = spare - behind
    Possibility {
      weight: if behind == ahead { 1 } else { 2 },
      outcomes: gaps[behind].beside(gaps[ahead]),
    }
  })

  one_of(spare, positions)
}
