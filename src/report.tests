import ./bays { Policy }
import ./curb { Curb }
import ./samples { town, van }

fn street_of(curbs: List<Curb>) -> Street {
  requirements = [Requirement { vehicle: van, share: 20 }]
  Street { curbs, traffic: town, policy: Policy { bay_lengths: [11, 14], requirements } }
}

fn report_on(curbs: List<Curb>) -> Text {
  street = street_of(curbs)
  write(street, street.advise(), :rounded)
}

test "only a certainty is printed as 100%, and no chance as 0%" {
  expect percent(Fraction(1)) == "100.00%"
  expect percent(Fraction(99_999, 100_000)) == ">99.99%"
  expect percent(Fraction(9_999, 10_000)) == "99.99%"
  expect percent(Fraction(1, 10_000)) == "0.01%"
  expect percent(Fraction(1, 100_000)) == "<0.01%"
}

test "a bar is as long as its chance" {
  expect bar(Fraction(1)).size == 40 and bar(Fraction(1, 4)).size == 10
  expect bar(Fraction(1, 100)) == ""
}

test "a stretch that's too short for any vehicle is all wasted" {
  expect report_on([Curb { name: "Stub", length: 9 }])
    .contains("open curb   0.00    0.00 m  4.50 m\n")
}

test "a name can't send escapes to the terminal" {
  expect not report_on([Curb { name: "Elm\u{1b}[2J", length: 20 }]).contains("\u{1b}")
}

test "a street that's all driveway still gets a report" {
  blocked = Curb { name: "Yard", length: 9, driveways: [curb.Span { start: 0, end: 9 }] }
  expect report_on([blocked]).starts_with("== Whole street: 0 stretches (0 m usable) ==\n")
}

test "tiny chances share a row, unless the report is exact" {
  street = street_of([Curb { name: "Elm", length: 160 }])
  open = street.advise()[0].open
  expect distribution_table(open, :rounded).contains("each of 7 to 8  <0.01%\n")
  expect distribution_table(open, :exact).lines().size == 1 + open.distribution().size
}
