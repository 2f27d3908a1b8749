// The tests of a curb's name are in curb_name.tests.
import ./samples { town, van }

pub const sample = """
  # A comment, and then a blank line.

  vehicle small 8 30
  vehicle family 4.5m 55  # This is 9 half meters.
  vehicle van 6m 15
  maneuver 2
  pull-up 40%
  bays 14 11 7.0m
  require van 20%
  curb 60m Elm Street, north side
  driveway 40 24.5m
  curb 30 Mill Lane
  """

fn mistake_in(text: Str) -> Mistake {
  _ = parse(text) catch mistake { return mistake }
  panic("the text was accepted")
}

// Returns the message for a line that's added to the sample.
pub fn refusal(line: Str) -> Text {
  mistake = mistake_in("{sample}\n{line}")
  expect mistake.line == 13
  mistake.message
}

pub fn outcome_of(text: Str) -> (Street?, Mistake?) {
  street = parse(text) catch mistake { return (none, mistake) }
  (street, none)
}

// Lines, and how they end.

test "reads each kind of line" {
  elm = Curb {
    name: "Elm Street, north side",
    length: 120,
    driveways: [Span { start: 40, end: 49 }],
  }

  expect parse(sample) == Street {
    curbs: [elm, Curb { name: "Mill Lane", length: 30 }],
    traffic: town,
    policy: Policy {
      bay_lengths: [11, 14],
      requirements: [Requirement { vehicle: van, share: 20 }],
    },
  }
}

test "reads a file from Windows, with tabs" {
  expect parse("\u{feff}" + sample.replace("\n", "\r\n").replace(" ", "\t")) == parse(sample)
}

test "refuses a line that contradicts an earlier one" {
  expect refusal("maneuver 1") == "maneuver is given twice"
  expect refusal("pull-up 1%") == "pull-up is given twice"
  expect refusal("vehicle van 13 1") == "there's already a vehicle named van"
  expect refusal("require van 5%") == "there's already a required share for van"
}

test "refuses a line that it doesn't understand" {
  expect refusal("require bus 5%") == "no vehicle above this line is named bus"
  expect refusal("curb 40") == `expected "curb LENGTH NAME"`
  expect refusal("driveway 1 2 3") == `expected "driveway START END"`
  expect refusal("kerb 40 Elm")
    == "kerb isn't one of vehicle, maneuver, pull-up, bays, require, curb, driveway, min-gain"
}

test "every kind of line is needed, but for driveways and min-gain" {
  lines = ["vehicle car 9 1", "maneuver 0", "pull-up 0%", "bays 9", "require car 0%", "curb 9 Elm"]
  count = each(0..lines.size)
  message = mistake_in(lines[..count].join("\n")).message
  expect message == "a line is missing: \"{Keyword.all[count].usage()}\""
  expect parse(lines.join("\n")).curbs.size == 1
}

// An editor may show any of these as the end of a line.
table Ending          | text: Str {
  lf                  | "\n"
  cr_lf               | "\r\n"
  cr                  | "\r"
  vertical_tab        | "\u{b}"
  form_feed           | "\u{c}"
  next_line           | "\u{85}"
  line_separator      | "\u{2028}"
  paragraph_separator | "\u{2029}"
}

data LineStyle { has_comment: Bool, ending: Ending }

fn lines_for(street: Street) -> List<Text> {
  traffic = street.traffic
  var lines = traffic.vehicles.map(each => "vehicle {each.name} {each.length} {each.weight}")
  lines.push("maneuver {traffic.maneuvering_space}")
  lines.push("pull-up {traffic.pull_up}%")
  lines += street.policy.bay_lengths.chunks(2)
    .map(some_bays => "bays " + some_bays.map(bay => "{bay}").join(" "))
  lines += street.policy.requirements.map(each => "require {each.vehicle.name} {each.share}%")
  for curb in street.curbs {
    lines.push("curb {curb.length} {curb.name}")
    lines += curb.driveways.map(driveway => "driveway {driveway.start} {driveway.end}")
  }

  lines
}

type Kinds = List<(PositiveLength, Weight, Percent)> where it.size > 0
type BayLengths = List<PositiveLength> where it.size > 0
type Curbs = List<(PositiveLength, List<Span>)> where it.size > 0
type LineStyles = List<LineStyle> where it.size > 0

test "a street reads back whole, however its lines end" (
  kinds: Kinds,
  maneuvering_space: Length,
  pull_up: Percent,
  bay_lengths: BayLengths,
  curbs: Curbs,
  styles: LineStyles,
) {
  var requirements = List<Requirement>()
  for at, (length, weight, share) in kinds {
    requirements.push(Requirement { vehicle: Vehicle { name: "kind{at}", length, weight }, share })
  }

  street = Street {
    curbs: curbs.map(((shortest, driveways)) => {
      length = max(shortest, driveways.map(driveway => driveway.end).max() else 0)
      Curb { name: "Elm Street", length, driveways }
    }),
    traffic: Traffic {
      vehicles: requirements.map(each => each.vehicle),
      maneuvering_space,
      pull_up,
    },
    policy: Policy { bay_lengths: Set.of(bay_lengths).keys().sorted(), requirements },
  }

  var text = ""
  for at, line in lines_for(street) {
    style = styles[at % styles.size]
    comment = if style.has_comment { " # checked" } else { "" }
    text.add("{line}{comment}{style.ending.text}")
  }

  // The stretches here may be of any length, so this stops short of the check of their limit.
  expect read_lines(text).finish() == street
  expect mistake_in("{text}kerb").line == lines_for(street).size + 1
}

// Lengths and other numbers.

test "refuses a length that isn't in whole half meters" {
  word = each(
    "4.5",
    "4.25m",
    "4.m",
    ".5m",
    "m",
    "-2",
    "9ft",
    "9223372036854775807m",
    "99999999999999999999",
  )
  expect refusal("bays {word}") == "{word} isn't a length in whole half meters, such as 9 or 4.5m"
}

test "reads meters with two places, as the report prints them" {
  expect parse("{sample}\nbays 4.50m 6.00m").policy.bay_lengths == [9, 11, 12, 14]
}

type Zeros = Int where 0 <= it <= 3

test "meters are accepted just when they're whole half meters" (meters: u32, zeros: Zeros) {
  for hundredths in 0..100 {
    length = parse_length("{meters}.{hundredths.zero_pad(2)}{"0".repeat(zeros)}m")
    centimeters = 100 * Int(meters) + hundredths
    expect length == if centimeters % 50 == 0 { Length.of(centimeters / 50) } else { none }
  }
}

// Each `_` is a place where a length goes.
const lines_with_lengths: List<Text> = [
  "vehicle bus _ 1",
  "bays _",
  "curb _",
  "curb _ Oak Road",
  "curb _, Oak Road",
  "curb 99999m Oak Road\ndriveway 0 _",
]

test "a number with a unit is never read as half meters" (number: u16) {
  for line in lines_with_lengths {
    for unit in "m m. (m) meter meters metre metres cm km ft feet yd yards".words() {
      // `parse` could also fail for a stretch that's too long, which would hide a misread unit.
      expect read_lines(sample + "\n" + line.replace("_", "{number} {unit}")) fails Mistake { .. }
    }
  }
}

test "refuses other numbers that are out of range" {
  expect refusal(each("bays 0", "curb 0m Elm", "vehicle bike 0 1")) == "this length can't be 0"
  expect refusal("vehicle bus 24 0") == "0 isn't a weight, which is a whole number from 1 up"
  percent = each("101%", "20", "2.5%", "-1%")
  expect refusal("require small {percent}") == "{percent} isn't a whole percentage from 0% to 100%"
}

// Required shares.

test "an overall share stands beside other vehicles' shares, or alone" {
  overall = Requirement { vehicle: town.vehicles[1], share: 50, is_overall: true }
  line = "require family 50% overall#of the street"
  expect parse("{sample}\n{line}").policy.requirements
    == [Requirement { vehicle: van, share: 20 }, overall]
  expect parse(sample.replace("require van 20%", line)).policy.requirements == [overall]
}

test "a street has one overall share at most, and a vehicle one share of either kind" {
  with_overall = "{sample}\nrequire family 50% overall"
  expect mistake_in("{with_overall}\nrequire small 0% overall")
    == Mistake { line: 14, message: "there's already an overall share" }
  expect mistake_in("{with_overall}\nrequire family 5%")
    == Mistake { line: 14, message: "there's already a required share for family" }
  expect refusal("require van 5% overall") == "there's already a required share for van"
}

test "refuses any other word after a share" {
  words = each("total", "Overall", "overall,", "overall overall", "5% overall")
  expect refusal("require small 5% {words}")
    == `expected "require VEHICLE PERCENT%", and then "overall" or nothing`
  expect refusal("require small overall") == "overall isn't a whole percentage from 0% to 100%"
}

// The min-gain line.

test "min-gain may stand anywhere, and changes nothing else" {
  lines = sample.lines()
  at = each(0..=lines.size)
  plain = parse(sample)
  expect parse("{lines[..at].join("\n")}\nmin-gain 0.25#1 in 4\n{lines[at..].join("\n")}")
    == Street { ..plain, policy: Policy { ..plain.policy, min_gain: Fraction(25, 100) } }
}

test "min-gain is read exactly, whatever its size" {
  (word, exact) = each(
    ("0", "0"),
    ("2", "2"),
    ("0.5", "1/2"),
    ("0.05", "1/20"),
    ("007.10", "71/10"),
    ("99999999999999999999.99", "9999999999999999999999/100"),
  )
  expect parse("{sample}\nmin-gain {word}").policy.min_gain?.exact_text() == exact
}

test "refuses any other min-gain, or a second one" {
  word = each(
    "0.125",
    "0.250",
    ".5",
    "1.",
    ".",
    "-1",
    "+1",
    "1.-5",
    "1.2.",
    "0,5",
    "1/4",
    "1e2",
    "1_0",
    "٣",
  )
  expect refusal("min-gain {word}")
    == "{word} isn't a number of cars with up to two places, such as 1 or 0.25"
  expect refusal(each("min-gain", "min-gain 0.25 cars")) == `expected "min-gain CARS"`
  expect mistake_in("{sample}\nmin-gain 0\nmin-gain 0")
    == Mistake { line: 14, message: "min-gain is given twice" }
}

// Driveways, and the limit on a stretch.

test "a driveway has to lie on its own curb" {
  expect parse("{sample}\ndriveway 0 30").curbs[1].driveways == [Span { start: 0, end: 30 }]
  expect refusal("driveway 20 31") == "the driveway runs past the end of its curb"
  expect refusal(each("driveway 20 20", "driveway 20 8")) == "a driveway has to end after it starts"
  expect parse("driveway 1 2") fails Mistake {
    line: 1,
    message: "a driveway has to come after its curb",
  }
}

test "a driveway isn't lost in the name or the comment before it" {
  before = each("curb 61m Oak Road\r", "curb 61m Oak Road # north\r", "curb 61m Oak Road #\u{2028}")
  expect parse("{sample}\n{before}driveway 29m 33.5m").curbs[2]
    == Curb { name: "Oak Road", length: 122, driveways: [Span { start: 58, end: 67 }] }
}

test "whatever stands between a curb and its driveway, the driveway is kept or refused" (
  between: Char,
) {
  if between == '#' { return }  // This makes it a comment.
  street = parse("{sample}{between}driveway 4 5m") catch _ { return }
  expect street.curbs[1].driveways == [Span { start: 4, end: 10 }]
}

table StretchLength | half_meters: Int {
  shortest          | 1
  just_under        | 1999
  at_limit          | 2000
  just_over         | 2001
  a_meter_over      | 2002
  mistyped          | 61_000
}

// A curb is laid out as stretches, each with a driveway after it but for the last.
type StretchLengths = List<StretchLength> where 1 <= it.size <= 4
type LaidOutCurbs = List<(StretchLengths, Bool)> where it.size <= 4

test "a street is refused just for its first stretch over 1000 m, if nothing else is wrong" (
  curbs: LaidOutCurbs,
) {
  var text: Text = sample, first_too_long: Mistake? = none
  for (lengths, is_reversed) in curbs {
    stretches = lengths.map(length => length.half_meters)
    text.add("\n\n# The next curb.\ncurb {stretches.sum() + stretches.size - 1} Promenade")
    if first_too_long is none and stretches.first_where(length => length > 2000) is some(length) {
      message = "this curb has a stretch of {F64(length) / 2.0} m, and the limit is 1000 m"
      first_too_long = Mistake { line: text.lines().size, message }
    }

    var starts = List.filled_by(stretches.size - 1, at => stretches[..at + 1].sum() + at)
    if is_reversed { starts.reverse() }
    for start in starts { text.add("\ndriveway {start} {start + 1}") }
  }

  expect outcome_of(text).1 == first_too_long
  expect mistake_in("{text}\nkerb").line == text.lines().size + 1
  expect mistake_in(text.replace("maneuver 2", "")) == missing(:maneuver)
}
