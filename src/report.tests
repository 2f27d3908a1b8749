import ./curb { Curb }
import ./samples {
  BayLengths, Shares, drawn_policy, family, overall, per_stretch, policy_of, small, street_of,
  street_with, town, van, vans_need, vans_overall, with_min_gain,
}
import ./street_advice { advise }

fn report_on(street: Street, precision: Precision = :rounded) -> Text {
  write(street, advise(street), precision)
}

pub fn verdicts_in(report: Str) -> List<Str> {
  report.lines().filter_map(line => line.strip_prefix("Recommended: "))
}

// Returns the cells of each row of each table of averages. Two spaces or more end a cell.
fn average_tables(report: Str) -> List<List<List<Text>>> {
  tables = report.split_text("\n\n").filter(block => block.starts_with("On average"))
  tables.map(block => block.lines().map(line => {
    line.split_text("  ").filter(cell => not cell.is_blank()).map(cell => Text(cell.trim()))
  }))
}

test "only a certainty is printed as 100%, and no chance as 0%" {
  expect percent(Fraction(1)) == "100.00%"
  expect percent(Fraction(99_999, 100_000)) == ">99.99%"
  expect percent(Fraction(9_999, 10_000)) == "99.99%"
  expect percent(Fraction(1, 10_000)) == "0.01%"
  expect percent(Fraction(1, 100_000)) == "<0.01%"
}

test "a bar is as long as its chance" {
  expect bar(Fraction(1)).size == 40 and bar(Fraction(1, 4)).size == 10
  expect bar(Fraction(1, 100)) == ""
}

test "a stretch that's too short for any vehicle is all wasted" {
  expect report_on(street_of([9], vans_need(20))).contains("open curb   0.00    0.00 m  4.50 m\n")
}

test "a name can't send escapes to the terminal" {
  curb = Curb { name: "Elm\u{1b}[2J", length: 20 }
  expect not report_on(street_with([curb], vans_need(20))).contains("\u{1b}")

  vehicle = traffic.Vehicle { ..van, name: "van\u{1b}[2J" }
  policy = policy_of([per_stretch(vehicle, 20)], [14])
  street = street_of([20], policy, Traffic { ..town, vehicles: [vehicle] })
  expect not report_on(street).contains("\u{1b}")
}

test "a street that's all driveway still gets a report" {
  blocked = Curb { name: "Yard", length: 9, driveways: [Span { start: 0, end: 9 }] }
  expect report_on(street_with([blocked], vans_need(20)))
    .starts_with("== Whole street: 0 stretches (0 m usable) ==\n")
}

test "tiny chances share a row, unless the report is exact" {
  street = street_of([160], vans_need(20))
  open = advise(street)[0].open
  expect distribution_table(open, :rounded).contains("each of 7 to 8  <0.01%\n")
  expect distribution_table(open, :exact).lines().size == 1 + open.distribution().size
}

test "each required share has its own column" {
  requirements = [per_stretch(family, 50), per_stretch(van, 25), per_stretch(small, 100)]
  street = street_of([45], policy_of(requirements, [10, 11, 14]))
  rows = average_tables(report_on(street))[0]
  expect rows.map(row => ([row[0]] + row[4..]).join(" | ")) == [
    "On average | Bays for family (50%) | Bays for van (25%) | Bays for small (100%)",
    "open curb",
    "1 x 7 m + 1 x 5.5 m + 2 x 5 m | 2 of 4 | 1 of 4 | 4 of 4",
    "4 x 5 m | 0 of 4, too few | 0 of 4, too few | 4 of 4",
    "4 x 5.5 m | 4 of 4 | 0 of 4, too few | 4 of 4",
    "3 x 7 m | 3 of 3 | 3 of 3 | 3 of 3",
  ]
}

test "an overall share keeps its place among the columns, and never has too few" {
  requirements = [overall(van, 25), per_stretch(family, 50)]
  street = street_of([45], policy_of(requirements, [10, 11, 14]))
  report = report_on(street)
  expect average_tables(report)[0].map(row => ([row[0]] + row[4..]).join(" | ")) == [
    "On average | Bays for van (25% overall) | Bays for family (50%)",
    "open curb",
    "1 x 7 m + 1 x 5.5 m + 2 x 5 m | 1 of 4 | 2 of 4",
    "4 x 5 m | 0 of 4 | 0 of 4, too few",
    "4 x 5.5 m | 0 of 4 | 4 of 4",
    "3 x 7 m | 3 of 3 | 3 of 3",
  ]
  expect report.ends_with(" m\n\nBays for van (25% overall): 1 of 4\n")
}

test "a stretch that's painted at a loss says why" {
  requirements = [per_stretch(family, 50), overall(van, 25)]
  street = street_of([43, 31], policy_of(requirements, [10, 11, 14]))
  report = report_on(street)
  expect number_in(average_tables(report)[1][1][1]) > 2.0
  expect verdicts_in(report)
    == ["paint 3 x 5.5 m + 1 x 5 m", "paint 2 x 7 m, for the overall share"]
}

test "a stretch that gains too little says so, and keeps its tables" {
  plain = street_of([54, 18], vans_need(20))
  (precision, shown) = each((Precision.rounded, "0.50"), (Precision.exact, "1/2"))
  report = report_on(with_min_gain(plain, 50), precision)
  expect verdicts_in(report) == [
    "open curb, as 3 x 7 m + 1 x 5.5 m gains less than {shown} cars",
    "open curb, as no layout both meets the required shares and parks more",
  ]
  expect average_tables(report)[..2] == average_tables(report_on(plain, precision))[..2]
}

test "a small gain that stays painted says why" {
  street = with_min_gain(street_of([56, 27, 41], vans_overall(10)), 25)
  report = report_on(street)
  expect verdicts_in(report) == [
    "paint 5 x 5.5 m",
    "open curb, as 1 x 7 m + 1 x 5.5 m gains less than 0.25 cars",
    "paint 2 x 7 m + 1 x 5.5 m, for the overall share",
  ]
  expect report.ends_with("Bays for van (10% overall): 2 of 8\n")
}

fn number_in(cell: Str) -> F64 {
  cell.trim_suffix(" m").to_float() else panic("it's a number")
}

// Reads a name such as "1 x 7 m + 4 x 5.5 m" back, as a length in half meters for each bay.
fn bays_named(name: Str) -> List<F64> {
  name.split_text(" + ").list().flat_map(run => {
    words = run.words().list()
    List.filled(words[0].to_int() else panic("it's a count"), 2.0 * number_in(words[2]))
  })
}

// Returns the meters that `town`'s vehicles take on average, in a bay of this many half meters.
fn meters_taken(bay: F64) -> F64 {
  if bay >= 14.0 {
    5.575
  } else if bay >= 11.0 {
    905.0 / 170.0
  } else if bay >= 10.0 {
    5.0
  } else {
    0.0
  }
}

// Each rounded number is within half a hundredth of the exact one.
fn is_rounded(cell: Str, value: F64, roundings: Int = 1) -> Bool {
  (number_in(cell) - value).abs() <= 0.005 * F64(roundings) + 1e-9
}

// Checks a layout's row against what its name says that it is.
fn check_layout_row(row: [Text], requirements: [Requirement], length: Length) {
  bays = bays_named(row[0])
  occupied = bays.sum(bay => meters_taken(bay))
  expect row[1] == "{bays.count(bay => bay >= 10.0)}.00"
  expect is_rounded(row[2], occupied) and is_rounded(row[3], F64(length) / 2.0 - occupied)
  expect row[4..] == requirements.map(requirement => {
    holding = bays.count(bay => bay >= F64(requirement.vehicle.length + 2))
    remark = if 100 * holding < requirement.share * bays.size { ", too few" } else { "" }
    "{holding} of {bays.size}{remark}"
  })
}

type CurbLength = Int where 1 <= it <= 70
type CurbLengths = List<CurbLength> where it.size <= 3

test "a reader can check the report's rows against each other" (
  shares: Shares,
  bay_lengths: BayLengths,
  lengths: CurbLengths,
) {
  street = street_of(lengths, drawn_policy(shares, bay_lengths))
  requirements = street.policy.requirements
  report = report_on(street)
  tables = average_tables(report)
  verdicts = verdicts_in(report)
  expect tables.size == lengths.size + 1 and verdicts.size == lengths.size

  var followed = List<List<Text>>()
  for at, length in lengths {
    rows = tables[at]
    expect rows[0][4..] == requirements.map(each => "Bays for {each.vehicle.name} ({each.share}%)")
    for row in rows[2..] { check_layout_row(row, requirements, length) }

    // The recommended row has no share that's too few, and no other such row has more cars.
    allowed = rows[1..].filter(row => not row.any(cell => cell.ends_with("too few")))
    name = verdicts[at].strip_prefix("paint ") else "open curb"
    chosen = allowed.first_where(row => row[0] == name) else panic("it's an allowed row")
    expect allowed.all(row => number_in(row[1]) <= number_in(chosen[1]))
    followed.push(chosen)
  }

  totals_rows = tables[lengths.size]
  for column in 1..4 {
    open = tables[..lengths.size].sum(rows => number_in(rows[1][column]))
    expect is_rounded(totals_rows[1][column], open, lengths.size + 1)
    expect is_rounded(
      totals_rows[2][column],
      followed.sum(row => number_in(row[column])),
      lengths.size + 1,
    )
  }
}

// Returns each number of cars that a table names, with the chance that it shows.
fn chances_in(table: Str) -> List<(Int, Text)> {
  var chances = List<(Int, Text)>()
  for line in table.lines()[1..] {
    (first, last, shown) = match line.words().list() {
      ["each", "of", fewest, "to", most, chance] => (fewest, most, chance)
      [count, chance, ..] => (count, count, chance)
      else => panic("a row has a count and a chance")
    }

    for cars in count_in(first)..=count_in(last) { chances.push((cars, shown)) }
  }

  chances
}

fn count_in(word: Str) -> Int { word.to_int() else panic("it's a count") }

type BlockLength = Int where 1 <= it <= 120
type BlockLengths = List<BlockLength> where it.size <= 8

test "every chance is printed once, beside its own number of cars" (
  lengths: BlockLengths,
  precision: Precision,
) {
  street = street_of(lengths, vans_need(20))
  all_advice = advise(street)
  var combined = outcomes.empty(0)
  for advice in all_advice { combined = combined.beside(advice.open) }

  report = write(street, all_advice, precision)
  tables = report.split_text("\n\n").filter(block => block.starts_with("Cars on open curb"))
  expect tables.map(table => chances_in(table))
    == (all_advice.map(advice => advice.open) + [combined]).map(open => {
      open.distribution().map(((cars, chance)) => {
        (cars, if precision is :exact { chance.exact_text() } else { percent(chance) })
      })
    })
}
