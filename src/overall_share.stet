// Chooses how many bays to paint on each stretch, so that the street meets an overall share and
// parks the most cars.
//
// The stretches are added one at a time. All that the later ones need to know of a choice for the
// earlier ones is its surplus, so a choice is dropped if a better one has at least as much.
import big { Nat }
import ./fraction { Fraction, divide_exactly, least_common_multiple, whole }
import ./traffic { Percent }

// What can be done with a stretch. With n bays, `most_holding[n]` can hold the share's vehicle.
// A stretch with no bays is open curb.
pub data Options { open_cars: Fraction, most_holding: List<Size> }

// A number of bays for each of some stretches, and what they come to.
type Choice {
  bay_counts: List<Size>,
  cars: Nat,      // This is the average, times a denominator that all the stretches share.
  painted: Size,  // This counts stretches.
  holding: Size,
  surplus: Int,  // This is how far `holding` is above the share, in hundredths of a bay.
}

// Returns the number of bays for each stretch.
pub fn best_bay_counts(stretches: [Options], share: Percent) -> List<Size> {
  denominator = common_denominator(stretches)
  var kept: List<Choice> = [
    Choice { bay_counts: [], cars: whole(0), painted: 0, holding: 0, surplus: 0 },
  ]
  for options in stretches {
    next = worth_keeping(choices_for(options, share, denominator))
    kept = worth_keeping(kept.flat_map(earlier => next.map(choice => earlier.followed_by(choice))))
  }

  best = kept.last_where(choice => choice.surplus >= 0) else panic("open curb meets the share")
  best.bay_counts
}

fn common_denominator(stretches: [Options]) -> Nat {
  var multiple = whole(1)
  for options in stretches {
    multiple = least_common_multiple(multiple, options.open_cars.denominator)
  }

  multiple
}

fn choices_for(options: Options, share: Percent, denominator: Nat) -> List<Choice> {
  open = options.open_cars
  open_cars = open.numerator.mul(divide_exactly(denominator, open.denominator))
  List.filled_by(options.most_holding.size, count => {
    holding = options.most_holding[count]
    Choice {
      bay_counts: [count],
      cars: if count == 0 { open_cars } else { denominator.mul(whole(count)) },
      painted: if count == 0 { 0 } else { 1 },
      holding,
      surplus: 100 * holding - share * count,
    }
  })
}

fn Choice.followed_by(self, next: Choice) -> Choice {
  Choice {
    bay_counts: @bay_counts + next.bay_counts,
    cars: @cars.add(next.cars),
    painted: @painted + next.painted,
    holding: @holding + next.holding,
    surplus: @surplus + next.surplus,
  }
}

// Returns the choices from most surplus to least, each of them better than all that come before it.
fn worth_keeping(take choices: List<Choice>) -> List<Choice> {
  choices.sort_by_int(choice => -choice.surplus)
  var kept = List<Choice>()
  for choice in take choices {
    if kept.last() is some(best) {
      if not choice.is_better_than(best) { continue }
      if choice.surplus == best.surplus { _ = kept.pop() }
    }

    kept.push(choice)
  }

  kept
}

// More cars are better, then fewer painted stretches, then more bays that hold the vehicle, and
// then more bays on the first stretch where the numbers differ.
fn Choice.is_better_than(self, other: Choice) -> Bool {
  order = @cars.compare(other.cars)
  if order != 0 { return order > 0 }
  if @painted != other.painted { return @painted < other.painted }
  if @holding != other.holding { return @holding > other.holding }
  @bay_counts > other.bay_counts
}
