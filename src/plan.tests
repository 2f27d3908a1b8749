import ./curb { Curb, meters }
import ./report { verdicts_in }
import ./samples {
  BayLengths, Hundredths, Kind, Shares, drawn_policy, family, per_stretch, policy_of, street_with,
  town, van, vans_need, with_min_gain,
}
import ./street_advice { advise }
import ./traffic { Vehicle }

fn plan_for(street: Street) -> Text { write(street, advise(street), :rounded) }

test "bays are measured along their own curb, and numbered through the street" {
  curbs = [
    Curb { name: "north", length: 32, driveways: [Span { start: 0, end: 7 }] },
    Curb { name: "south", length: 25 },
  ]
  policy = policy_of([per_stretch(van, 20), per_stretch(family, 0)])
  expect plan_for(street_with(curbs, policy)) == """
    north: 3.5 m to 16 m: paint 1 x 7 m + 1 x 5.5 m
      bay 1: 3.5 m to 10.5 m, holds van
      bay 2: 10.5 m to 16 m, holds family
    south: 0 m to 12.5 m: paint 1 x 7 m + 1 x 5.5 m
      bay 3: 0 m to 7 m, holds van
      bay 4: 7 m to 12.5 m, holds family
    Bays for van (20%): 2 of 4
    Bays for family (0%): 4 of 4
    Cars: 4.00, against 3.57 on open curb

    """
}

test "a bay holds the longest vehicle that can maneuver there, or the first of equals" {
  traffic = Traffic { ..town, vehicles: town.vehicles + [Vehicle { ..van, name: "pickup" }] }
  expect longest_vehicle_name(traffic, 13) == "family"
  expect longest_vehicle_name(traffic, 14) == "van"
  expect longest_vehicle_name(Traffic { ..traffic, vehicles: traffic.vehicles.reversed() }, 14)
    == "pickup"
}

test "a street that's all driveway still gets a plan" {
  blocked = Curb { name: "Yard", length: 9, driveways: [Span { start: 0, end: 9 }] }
  expect plan_for(street_with([blocked], vans_need(20)))
    == "Bays for van (20%): 0 of 0\nCars: 0.00, against 0.00 on open curb\n"
}

test "a name can't send escapes to the terminal" {
  vehicle = Vehicle { ..van, name: "van\u{1b}[2J" }
  text = plan_for(
    street_with(
      [Curb { name: "Elm\u{1b}[2J", length: 28 }],
      policy_of([per_stretch(vehicle, 20)]),
      Traffic { ..town, vehicles: [vehicle] },
    )
  )
  expect text.contains("holds van") and not text.contains("\u{1b}")
}

// Reads a number of meters back, as half meters.
fn half_meters(word: Str) -> Int {
  (2.0 * (word.to_float() else panic("it's a number"))).to_int() else panic("it's in range")
}

type Distance = Int where 1 <= it <= 70

// Each curb starts with a driveway, and then has one stretch.
type Curbs = List<(Distance, Distance)> where it.size <= 4

test "the printed bays are the report's, end to end and longest first" (
  shares: Shares,
  bay_lengths: BayLengths,
  curbs: Curbs,
  precision: Precision,
  overall_at: Kind?,
  min_gain: Hundredths?,
) {
  laid_out = curbs.map(((driveway, usable)) => {
    Curb { name: "Elm", length: driveway + usable, driveways: [Span { start: 0, end: driveway }] }
  })

  plain = street_with(laid_out, drawn_policy(shares, bay_lengths, overall_at))
  street = if min_gain is some(hundredths) { with_min_gain(plain, hundredths) } else { plain }
  all_advice = advise(street)
  report_text = report.write(street, all_advice, precision)
  verdicts = verdicts_in(report_text)
  text = write(street, all_advice, precision)
  var lines = text.lines().reversed(), painted = List<Int>()
  for at, (driveway, usable) in curbs {
    verdict = verdicts[at].cut(',').0.replace("open curb", "leave open")
    expect lines.pop() == "Elm: {meters(driveway)} to {meters(driveway + usable)}: {verdict}"

    var reached = Int(driveway), bays = List<Int>()
    while lines[lines.size - 1].words().list()
        is ["bay", number, from, "m", "to", to, "m,", "holds", name] {
      bay = half_meters(to) - half_meters(from)
      bays.push(bay)
      expect number == "{painted.size + bays.size}:" and half_meters(from) == reached
      expect name == if bay >= 14 { "van" } else if bay >= 11 { "family" } else { "small" }
      reached += bay
      _ = lines.pop()
    }

    expect reached <= driveway + usable and bays.reversed().is_sorted()
    runs = bays.chunks_by(bay => bay).map(run => "{run.size} x {meters(run[0])}")
    expect verdict == if bays.is_empty() { "leave open" } else { "paint {runs.join(" + ")}" }
    painted += bays
  }

  for each in street.policy.requirements {
    holding = painted.count(bay => bay >= each.vehicle.length + 2)
    scope = if each.is_overall { " overall" } else { "" }
    expect 100 * holding >= each.share * painted.size
    expect lines.pop()
      == "Bays for {each.vehicle.name} ({each.share}%{scope}): {holding} of {painted.size}"
  }

  open = last_cars(report_text, "open curb")
  expect lines == ["Cars: {last_cars(report_text, "as recommended")}, against {open} on open curb"]
}

// Returns the number of cars in the report's last row with this name, which is the whole street's.
fn last_cars(report_text: Str, name: Str) -> Text {
  rows = report_text.lines().filter_map(line => line.strip_prefix(name))
  rows[rows.size - 1].words().list()[0]
}
