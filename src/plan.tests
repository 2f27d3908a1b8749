import ./bays { Policy, Requirement }
import ./curb { Curb, Span }
import ./fraction { Fraction }
import ./samples { family, town, van }
import ./traffic { Percent, PositiveLength, Vehicle }

fn plan_for(curbs: List<Curb>, traffic: Traffic, requirements: List<Requirement>) -> Text {
  street = Street { curbs, traffic, policy: Policy { bay_lengths: [11, 14], requirements } }
  write(street, street.advise(), :rounded)
}

test "bays are measured along their own curb, and numbered through the street" {
  curbs = [
    Curb { name: "north", length: 32, driveways: [Span { start: 0, end: 7 }] },
    Curb { name: "south", length: 25 },
  ]
  requirements = [
    Requirement { vehicle: van, share: 20 },
    Requirement { vehicle: family, share: 0 },
  ]
  expect plan_for(curbs, town, requirements) == """
    north: 3.5 m to 16 m: paint 1 x 7 m + 1 x 5.5 m
      bay 1: 3.5 m to 10.5 m, holds van
      bay 2: 10.5 m to 16 m, holds family
    south: 0 m to 12.5 m: paint 1 x 7 m + 1 x 5.5 m
      bay 3: 0 m to 7 m, holds van
      bay 4: 7 m to 12.5 m, holds family
    Bays for van (20%): 2 of 4
    Bays for family (0%): 4 of 4
    Cars: 4.00, against 3.57 on open curb

    """
}

test "a bay holds the longest vehicle that can maneuver there, or the first of equals" {
  traffic = Traffic { ..town, vehicles: town.vehicles + [Vehicle { ..van, name: "pickup" }] }
  expect longest_vehicle_name(traffic, 13) == "family"
  expect longest_vehicle_name(traffic, 14) == "van"
  expect longest_vehicle_name(Traffic { ..traffic, vehicles: traffic.vehicles.reversed() }, 14)
    == "pickup"
}

test "a street that's all driveway still gets a plan" {
  blocked = Curb { name: "Yard", length: 9, driveways: [Span { start: 0, end: 9 }] }
  expect plan_for([blocked], town, [Requirement { vehicle: van, share: 20 }])
    == "Bays for van (20%): 0 of 0\nCars: 0.00, against 0.00 on open curb\n"
}

test "a name can't send escapes to the terminal" {
  vehicle = Vehicle { ..van, name: "van\u{1b}[2J" }
  text = plan_for(
    [Curb { name: "Elm\u{1b}[2J", length: 28 }],
    Traffic { ..town, vehicles: [vehicle] },
    [Requirement { vehicle, share: 20 }],
  )
  expect text.contains("holds van") and not text.contains("\u{1b}")
}

// Reads a number of meters back, as half meters.
fn half_meters(word: Str) -> Int {
  (2.0 * (word.to_float() else panic("it's a number"))).to_int() else panic("it's in range")
}

type Kind = Int where 0 <= it <= 2
type Shares = List<(Kind, Percent)> where it.size <= 3
type BayLength = Int where 9 <= it <= 15
type BayLengths = List<BayLength> where it.size <= 4
type Hundredths = Int where 0 <= it <= 100
type Distance = Int where 1 <= it <= 70

// Each curb starts with a driveway, and then has one stretch.
type Curbs = List<(Distance, Distance)> where it.size <= 4

test "the printed bays are the report's, end to end and longest first" (
  shares: Shares,
  bay_lengths: BayLengths,
  curbs: Curbs,
  precision: Precision,
  overall_at: Kind?,
  min_gain: Hundredths?,
) {
  requirements = List.filled_by(shares.size, at => {
    (kind, share) = shares[at]
    Requirement { vehicle: town.vehicles[kind], share, is_overall: overall_at == at }
  })

  street = Street {
    curbs: curbs.map(((driveway, usable)) => {
      Curb { name: "Elm", length: driveway + usable, driveways: [Span { start: 0, end: driveway }] }
    }),
    traffic: town,
    policy: Policy {
      bay_lengths: bay_lengths.map(bay => PositiveLength(bay)),
      requirements,
      min_gain: min_gain.map(hundredths => Fraction(hundredths, 100)),
    },
  }

  all_advice = street.advise()
  report_text = report.write(street, all_advice, precision)
  verdicts = report_text.lines().filter_map(line => line.strip_prefix("Recommended: "))
  text = write(street, all_advice, precision)
  var lines = text.lines().reversed(), painted = List<Int>()
  for at, (driveway, usable) in curbs {
    verdict = verdicts[at].cut(',').0.replace("open curb", "leave open")
    expect lines.pop() == "Elm: {meters(driveway)} to {meters(driveway + usable)}: {verdict}"

    var reached = Int(driveway), bays = List<Int>()
    while lines[lines.size - 1].words().list()
        is ["bay", number, from, "m", "to", to, "m,", "holds", name] {
      bay = half_meters(to) - half_meters(from)
      bays.push(bay)
      expect number == "{painted.size + bays.size}:" and half_meters(from) == reached
      expect name == if bay >= 14 { "van" } else if bay >= 11 { "family" } else { "small" }
      reached += bay
      _ = lines.pop()
    }

    expect reached <= driveway + usable and bays.reversed().is_sorted()
    runs = bays.chunks_by(bay => bay).map(run => "{run.size} x {meters(run[0])}")
    expect verdict == if bays.is_empty() { "leave open" } else { "paint {runs.join(" + ")}" }
    painted += bays
  }

  for each in requirements {
    holding = painted.count(bay => bay >= each.vehicle.length + 2)
    scope = if each.is_overall { " overall" } else { "" }
    expect 100 * holding >= each.share * painted.size
    expect lines.pop()
      == "Bays for {each.vehicle.name} ({each.share}%{scope}): {holding} of {painted.size}"
  }

  open = last_cars(report_text, "open curb")
  expect lines == ["Cars: {last_cars(report_text, "as recommended")}, against {open} on open curb"]
}

// Returns the number of cars in the report's last row with this name, which is the whole street's.
fn last_cars(report_text: Str, name: Str) -> Text {
  rows = report_text.lines().filter_map(line => line.strip_prefix(name))
  rows[rows.size - 1].words().list()[0]
}
