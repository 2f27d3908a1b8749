fn stretches_of(length: Length, driveways: [(Int, Int)]) -> List<(Int, Int)> {
  spans = driveways.map(((start, end)) => Span { start, end })
  Curb { name: "", length, driveways: spans }.stretches().map(span => (span.start, span.end))
}

test "a curb with no driveway is one stretch" { expect stretches_of(40, []) == [(0, 40)] }

test "driveways split a curb, in whatever order they come" {
  expect stretches_of(100, [(60, 70), (20, 28)]) == [(0, 20), (28, 60), (70, 100)]
}

test "driveways that touch, overlap or nest leave no stretch between them" {
  expect stretches_of(50, [(10, 20), (20, 30)]) == [(0, 10), (30, 50)]
  expect stretches_of(50, [(10, 25), (20, 30)]) == [(0, 10), (30, 50)]
  expect stretches_of(50, [(10, 30), (15, 20)]) == [(0, 10), (30, 50)]
}

test "driveways at the ends leave no empty stretch" {
  expect stretches_of(50, [(0, 10), (40, 50)]) == [(10, 40)]
  expect stretches_of(50, [(0, 50)]).is_empty()
}
