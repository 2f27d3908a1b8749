// Reads the authority's description of a street. README.md gives the format.
import big { Nat }
import system
import ./bays { Policy, Requirement }
import ./curb { Curb, Length, Span, meters }
import ./curb_name { could_hide_a_line, read_name, without_comment }
import ./fraction { Fraction, whole }
import ./outcomes { Weight }
import ./street { Street }
import ./syntax { BadLine, Keyword }
import ./traffic { Percent, PositiveLength, Traffic, Vehicle }

const max_stretch_length: Length = 2000  // This is 1000 m.

// `line` is none if the mistake is a line that's missing.
pub data Mistake { line: Int?, message: Text }

type ListedCurb { line: Int, curb: Curb }
  claim not could_hide_a_line(@curb.name)

// What has been read so far.
type Draft {
  vehicles: List<Vehicle> = [],
  maneuvering_space: Length? = none,
  pull_up: Percent? = none,
  bay_lengths: List<PositiveLength> = [],
  requirements: List<Requirement> = [],
  min_gain: Fraction? = none,
  curbs: List<ListedCurb> = [],
}

// The limit of 1000 m is written out here, so that a slip in the code's can't hide.
spec fn is_within_limit(curb: Curb) -> Bool {
  every stretch in curb.stretches() { stretch.end - stretch.start <= 2 * 1000 }
}

pub fn parse(text: Str) -> Street {
  // No name holds a keyword with a number anywhere after it.
  claim if succeeds {
    every curb in result.curbs { not could_hide_a_line(curb.name) }
  }

  // No figures are ever worked out for a stretch that's too long.
  claim if succeeds {
    every curb in result.curbs { is_within_limit(curb) }
  }

  // A street with no other mistake is refused just for that, and is otherwise left as it was read.
  claim if read_lines(text) returns lines and lines.finish() returns as_read {
    if every curb in as_read.curbs { is_within_limit(curb) } {
      succeeds and result == as_read
    } else {
      fails
    }
  }

  draft = read_lines(text)
  street = draft.finish()

  // This comes last, since any other mistake is reported in preference.
  for listed in draft.curbs { listed.check_stretches() }
  street
}

fn read_lines(text: Str) -> Draft {
  var draft = Draft {}
  for index, line in with_plain_line_breaks(text).lines() {
    words = without_comment(line).words().list()
    first = words.first() else continue
    draft.add(index + 1, read_keyword(first), words[1..]) catch e {
      fail Mistake { line: index + 1, message: e.message }
    }
  }

  draft
}

fn ListedCurb.check_stretches(self) {
  claim succeeds == is_within_limit(@curb)

  for stretch in @curb.stretches() {
    if stretch.length() > max_stretch_length {
      length = meters(stretch.length())
      limit = meters(max_stretch_length)
      fail Mistake {
        line: @line,
        message: "this curb has a stretch of {length}, and the limit is {limit}",
      }
    }
  }
}

// An editor may show any of these as the end of a line. If one were missed here, the next line
// would vanish into a comment or a name.
fn with_plain_line_breaks(text: Str) -> Text {
  var plain = text.replace("\r\n", "\n")
  for line_break in ["\r", "\u{b}", "\u{c}", "\u{85}", "\u{2028}", "\u{2029}"] {
    plain = plain.replace(line_break, "\n")
  }

  plain
}

fn Draft.add(edit self, line: Int, keyword: Keyword, operands: [Str]) {
  match (keyword, operands) {
    (:vehicle, [name, length, weight]) => @add_vehicle(name, length, weight)
    (:maneuver, [length]) => {
      if @maneuvering_space is not none { fail BadLine { message: "maneuver is given twice" } }
      @maneuvering_space = read_length(length)
    }
    (:pull_up, [percent]) => {
      if @pull_up is not none { fail BadLine { message: "pull-up is given twice" } }
      @pull_up = read_percent(percent)
    }
    (:bays, [_, ..]) => for length in operands {
      @bay_lengths.push_unique(read_positive_length(length))
    }
    (:required, [name, percent]) => @add_requirement(name, percent, is_overall: false)
    (:required, [name, percent, "overall"]) => @add_requirement(name, percent, is_overall: true)
    (:required, [_, _, _, ..]) => fail BadLine {
      message: "expected \"{keyword.usage()}\", and then \"overall\" or nothing",
    }
    (:curb, [length, ..]) => @add_curb(line, length, operands[1..].join(" "))
    (:driveway, [start, end]) => @add_driveway(read_length(start), read_length(end))
    (:min_gain, [cars]) => {
      if @min_gain is not none { fail BadLine { message: "min-gain is given twice" } }
      @min_gain = read_cars(cars)
    }
    else => fail BadLine { message: "expected \"{keyword.usage()}\"" }
  }
}

fn Draft.add_vehicle(edit self, name: Str, length: Str, weight: Str) {
  if @vehicles.any(vehicle => vehicle.name == name) {
    fail BadLine { message: "there's already a vehicle named {name}" }
  }

  @vehicles.push(Vehicle {
    name,
    length: read_positive_length(length),
    weight: read_weight(weight),
  })
}

fn Draft.add_requirement(edit self, name: Str, percent: Str, is_overall: Bool) {
  vehicle = @vehicles.first_where(each => each.name == name)
    else fail BadLine { message: "no vehicle above this line is named {name}" }
  if @requirements.any(requirement => requirement.vehicle.name == name) {
    fail BadLine { message: "there's already a required share for {name}" }
  }

  if is_overall and @requirements.any(requirement => requirement.is_overall) {
    fail BadLine { message: "there's already an overall share" }
  }

  @requirements.push(Requirement { vehicle, share: read_percent(percent), is_overall })
}

fn Draft.add_curb(edit self, line: Int, length: Str, written_name: Str) {
  name = read_name(length, written_name)
  curb = Curb { name, length: read_positive_length(length) }
  @curbs.push(ListedCurb { line, curb })
}

fn Draft.add_driveway(edit self, start: Length, end: Length) {
  edit listed = @curbs.last() else fail BadLine { message: "a driveway has to come after its curb" }
  if start >= end {
    fail BadLine { message: "a driveway has to end after it starts" }
  }

  if end > listed.curb.length {
    fail BadLine { message: "the driveway runs past the end of its curb" }
  }

  listed.curb.driveways.push(Span { start, end })
}

// Nothing has a default, since a forgotten line would quietly change the recommendations.
fn Draft.finish(self) -> Street {
  if @vehicles.is_empty() { fail missing(:vehicle) }
  maneuvering_space = @maneuvering_space else fail missing(:maneuver)
  pull_up = @pull_up else fail missing(:pull_up)
  if @bay_lengths.is_empty() { fail missing(:bays) }
  if @requirements.is_empty() { fail missing(:required) }
  if @curbs.is_empty() { fail missing(:curb) }

  Street {
    curbs: @curbs.map(listed => listed.curb),
    traffic: Traffic { vehicles: @vehicles, maneuvering_space, pull_up },
    policy: Policy {
      bay_lengths: @bay_lengths.sorted(),
      requirements: @requirements,
      min_gain: @min_gain,
    },
  }
}

fn missing(keyword: Keyword) -> Mistake {
  Mistake { line: none, message: "a line is missing: \"{keyword.usage()}\"" }
}

fn read_keyword(word: Str) -> Keyword {
  Keyword.all.first_where(keyword => keyword.word == word) else {
    choices = Keyword.all.map(keyword => keyword.word).join(", ")
    fail BadLine { message: "{word} isn't one of {choices}" }
  }
}

// Reads half meters, as in "9", or meters, as in "4.5m".
fn parse_length(word: Str) -> Length? {
  in_meters = word.strip_suffix("m") else return Length.of(try word.parse_digits(10))
  (whole_meters, places) = in_meters.cut('.')
  digits = places else "0"
  if digits.is_empty() { return none }
  half = match digits.trim_end_chars("0") {
    "" => 0
    "5" => 1
    else => return none
  }

  Length.of(2 * (try Size.of(try whole_meters.parse_digits(10))) + half)
}

fn read_length(word: Str) -> Length {
  parse_length(word)
    else fail BadLine { message: "{word} isn't a length in whole half meters, such as 9 or 4.5m" }
}

fn read_positive_length(word: Str) -> PositiveLength {
  PositiveLength.of(read_length(word)) else fail BadLine { message: "this length can't be 0" }
}

fn read_weight(word: Str) -> Weight {
  if word.parse_digits(10) is some(number) and Weight.of(number) is some(weight) { return weight }
  fail BadLine { message: "{word} isn't a weight, which is a whole number from 1 up" }
}

fn parse_percent(word: Str) -> Percent? {
  digits = try word.strip_suffix("%")
  Percent.of(try digits.parse_digits(10))
}

fn read_percent(word: Str) -> Percent {
  parse_percent(word)
    else fail BadLine { message: "{word} isn't a whole percentage from 0% to 100%" }
}

// Reads a number of any size with up to two places, as in "1", "0.5" or "0.25".
fn parse_cars(word: Str) -> Fraction? {
  (whole_cars, after_point) = word.cut('.')
  places = after_point else "0"
  if whole_cars.is_empty() or places.is_empty() or places.size > 2 { return none }
  hundredths = try Nat.parse_decimal(whole_cars + places.pad_end(2, '0'), system.no_limit)
  Fraction { numerator: hundredths, denominator: whole(100) }
}

fn read_cars(word: Str) -> Fraction {
  parse_cars(word) else fail BadLine {
    message: "{word} isn't a number of cars with up to two places, such as 1 or 0.25",
  }
}
