// Open curb parks this many tenths of a car. The first of `most_holding` is for one bay.
fn stretch(tenths: Size, most_holding: List<Size>) -> Options {
  Options { open_cars: Fraction(tenths, 10), most_holding: [Size(0)] + most_holding }
}

test "a stretch is painted at a loss, if that lets the street park more" {
  stretches = [stretch(31, [1, 2, 3, 0]), stretch(15, [1])]
  expect best_bay_counts(stretches, 20) == [4, 1]
  expect best_bay_counts(stretches, 0) == [4, 0]
  expect best_bay_counts(stretches, 21) == [0, 0]
}

test "cars are compared exactly" {
  huge = whole(10).pow(40)
  just_under_one = Fraction { numerator: huge, denominator: huge.add(whole(1)) }
  expect best_bay_counts([Options { open_cars: just_under_one, most_holding: [0, 1] }], 50) == [1]
  expect best_bay_counts([stretch(10, [1])], 50) == [0]
}

test "a tie goes to fewer painted stretches, then to more long bays, then to the first stretch" {
  gains = stretch(31, [1, 2, 3, 0])
  one = stretch(10, [1])
  two = stretch(20, [1, 2])
  expect best_bay_counts([one, one, two, gains], 30) == [0, 0, 2, 4]
  expect best_bay_counts([one, two, gains], 20) == [0, 2, 4]
  expect best_bay_counts([one, one, gains], 20) == [1, 0, 4]
}

test "a street with no stretches has nothing to choose" {
  expect best_bay_counts([], 100).is_empty()
}

// Open curb parks a whole number of halves or thirds of a car, so that there are many ties.
type Numerator = Int where 0 <= it <= 9
type Denominator = Int where 1 <= it <= 3
type Holding = Int where 0 <= it <= 4
type Holdings = List<Holding> where it.size <= 4
type Stretches = List<(Numerator, Denominator, Holdings)> where it.size <= 5

test "the counts are the best of all that meet the share" (drawn: Stretches, share: Percent) {
  stretches = drawn.map(((numerator, denominator, holdings)) => {
    Options {
      open_cars: Fraction(numerator, denominator),
      most_holding: [Size(0)]
        + List.filled_by(holdings.size, at => Size(min(holdings[at], at + 1))),
    }
  })

  var all_counts: List<List<Size>> = [[]]
  for options in stretches {
    all_counts = all_counts.flat_map(counts => {
      List.filled_by(options.most_holding.size, count => counts + [Size(count)])
    })
  }

  var ranks = List<(Int, Int, Int, List<Size>)>()
  for counts in all_counts {
    var sixths = 0, holding = 0
    for at, count in counts {
      sixths += if count == 0 { 6 * drawn[at].0 / drawn[at].1 } else { 6 * count }
      holding += stretches[at].most_holding[count]
    }

    if 100 * holding >= share * counts.sum() {
      ranks.push((sixths, -counts.count(count => count > 0), holding, counts))
    }
  }

  ranks.sort()
  expect best_bay_counts(stretches, share) == ranks[ranks.size - 1].3
}
