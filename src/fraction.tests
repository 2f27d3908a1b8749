test "exact text is in lowest terms" {
  expect Fraction(10, 6).exact_text() == "5/3"
  expect Fraction(12, 6).exact_text() == "2"
  expect Fraction(0, 6).exact_text() == "0"
  expect Fraction(2, 3).times(Fraction(3, 8)).exact_text() == "1/4"
  expect Fraction(2, 3).add(Fraction(5, 6)).exact_text() == "3/2"
  expect sum_of([Fraction(2, 3), Fraction(5, 6), Fraction(1, 4)]).exact_text() == "7/4"
  expect sum_of([]).exact_text() == "0"
}

test "a numerator is scaled to a common denominator" {
  expect Fraction(2, 3).numerator_over(whole(12)) == whole(8)
}

test "rounded text has two places, and a tie goes to the even digit" {
  expect Fraction(5, 3).rounded_text() == "1.67"
  expect Fraction(120).rounded_text() == "120.00"
  expect Fraction(0).rounded_text() == "0.00"
  expect Fraction(1, 8).rounded_text() == "0.12"
  expect Fraction(3, 8).rounded_text() == "0.38"
  expect Fraction(999, 1000).rounded_text() == "1.00"
}

test "fractions compare by value" {
  expect Fraction(2, 3).is_above(Fraction(3, 5))
  expect not Fraction(2, 4).is_above(Fraction(1, 2))
}

fn hundredths(fraction: Fraction) -> Int {
  fraction.rounded_text().replace(".", "").to_int() else panic("it's a number")
}

test "rounded parts of a length still add up to it" (first: u16, half_meters: u8) {
  // These are in thousandths of a meter, so that ties are common.
  length = Int(half_meters) * 500
  part = Int(first) % (length + 1)
  expect hundredths(Fraction(part, 1000)) + hundredths(Fraction(length - part, 1000))
    == Int(half_meters) * 50
}
