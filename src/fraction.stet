// Exact fractions of any size, which are never negative.
part proofs/fraction

import big { Nat }

// It needn't be in lowest terms, so compare fractions by value, and not with `==`.
pub data Fraction { numerator: Nat, denominator: Nat } where not denominator.is_zero()

// A fraction for claims to do arithmetic on.
pub spec data Ratio { numerator: Int, denominator: Int }

pub spec fn ratio(fraction: Fraction) -> Ratio {
  Ratio { numerator: fraction.numerator.value(), denominator: fraction.denominator.value() }
}

pub spec fn are_equal(a: Ratio, b: Ratio) -> Bool {
  a.denominator > 0
    and b.denominator > 0
    and a.numerator * b.denominator == b.numerator * a.denominator
}

pub spec fn is_more(a: Ratio, b: Ratio) -> Bool {
  a.numerator * b.denominator > b.numerator * a.denominator
}

pub spec fn plus(a: Ratio, b: Ratio) -> Ratio {
  Ratio {
    numerator: a.numerator * b.denominator + b.numerator * a.denominator,
    denominator: a.denominator * b.denominator,
  }
}

pub spec fn minus(a: Ratio, b: Ratio) -> Ratio {
  Ratio {
    numerator: a.numerator * b.denominator - b.numerator * a.denominator,
    denominator: a.denominator * b.denominator,
  }
}

pub spec fn added_up(ratios: [Ratio]) -> Ratio {
  last = ratios.last() else return Ratio { numerator: 0, denominator: 1 }
  plus(added_up(ratios[..ratios.size - 1]), last)
}

pub fn whole(n: Size) -> Nat {
  claim result.value() == n

  Nat.from_u64(u64(n))
}

// Divides by a number that's known to be a factor.
pub fn divide_exactly(dividend: Nat, factor: Nat) -> Nat {
  claim result.value() * factor.value() == dividend.value()

  division = dividend.div_rem(factor) else panic("a factor is never 0")
  if not division.remainder.is_zero() { panic("a factor leaves no remainder") }
  division.quotient
}

pub fn least_common_multiple(a: Nat, b: Nat) -> Nat { a.mul(divide_exactly(b, a.gcd(b))) }

pub fn common_denominator(fractions: [Fraction]) -> Nat {
  claim result.value() > 0

  var multiple = whole(1)
  for each in fractions { multiple = least_common_multiple(multiple, each.denominator) }
  multiple
}

// Returns the numerator that the fraction has over a multiple of its own denominator.
pub fn Fraction.numerator_over(self, common: Nat) -> Nat {
  claim result.value() * @denominator.value() == @numerator.value() * common.value()

  @numerator.mul(divide_exactly(common, @denominator))
}

// `add` multiplies its denominators, so a long run of it would make them huge. This doesn't.
pub fn sum_of(fractions: [Fraction]) -> Fraction {
  claim are_equal(ratio(result), added_up(fractions.map(each => ratio(each))))

  denominator = common_denominator(fractions)
  var numerator = whole(0)
  for each in fractions { numerator = numerator.add(each.numerator_over(denominator)) }
  Fraction { numerator, denominator }
}

pub fn Fraction.new(numerator: Size, denominator: Size = 1) -> Fraction {
  require denominator > 0

  Fraction { numerator: whole(numerator), denominator: whole(denominator) }
}

pub fn Fraction.add(self, other: Fraction) -> Fraction {
  claim ratio(result) == plus(ratio(self), ratio(other))

  Fraction {
    numerator: @numerator.mul(other.denominator).add(other.numerator.mul(@denominator)),
    denominator: @denominator.mul(other.denominator),
  }
}

pub fn Fraction.times(self, other: Fraction) -> Fraction {
  Fraction {
    numerator: @numerator.mul(other.numerator),
    denominator: @denominator.mul(other.denominator),
  }
}

pub fn Fraction.is_above(self, other: Fraction) -> Bool {
  claim result
    == (@numerator.value() * other.denominator.value()
      > other.numerator.value() * @denominator.value())

  @numerator.mul(other.denominator).compare(other.numerator.mul(@denominator)) > 0
}

// Writes the fraction in lowest terms, as in "5/3" or "2".
pub fn Fraction.exact_text(self) -> Text {
  common = @numerator.gcd(@denominator)
  numerator = divide_exactly(@numerator, common)
  if common == @denominator { return "{numerator}" }
  "{numerator}/{divide_exactly(@denominator, common)}"
}

// Writes the fraction with two decimal places. A tie goes to the even digit, so two lengths that
// add up to a whole number of half meters still do so once they're rounded.
pub fn Fraction.rounded_text(self) -> Text {
  scaled = @numerator.mul(whole(100)).to_integer()
  hundredths =
    scaled.div_rounded(@denominator.to_integer(), :half_even) else panic("a denominator is never 0")
  digits = hundredths.decimal().pad_start(3, '0')
  "{digits[..digits.size - 2]}.{digits[digits.size - 2..]}"
}
