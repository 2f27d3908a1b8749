import ./curb { Curb, Span }
import ./samples { street_with, town, vans_need }
import ./street_advice { advise }

test "the totals follow each stretch's own recommendation" {
  // Bays win on the stretch of 58, and open curb on the one of 55.
  curbs = [Curb { name: "Elm", length: 122, driveways: [Span { start: 58, end: 67 }] }]
  all_advice = advise(street_with(curbs, vans_need(20)))
  sums = totals(town, all_advice)
  expect sums.open.length == 113
  expect sums.open.distribution().map(((cars, _)) => cars) == [5, 6, 7, 8, 9, 10]
  expect sums.recommended.distribution().map(((cars, chance)) => (cars - 5, chance.exact_text()))
    == all_advice[1].open.distribution().map(((cars, chance)) => (cars, chance.exact_text()))
}
