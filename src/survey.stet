// Reads the authority's description of a street. README.md gives the format.
import big { Nat }
import system
import unicode
import ./bays { Policy, Requirement }
import ./curb { Curb, Length, Span, meters }
import ./fraction { Fraction, whole }
import ./outcomes { Weight }
import ./street { Street }
import ./traffic { Percent, PositiveLength, Traffic, Vehicle }

const punctuation = ascii_set(".,:;()")
const number_chars = ascii_set("0123456789.,/")
const max_stretch_length: Length = 2000  // This is 1000 m.

// `line` is none if the mistake is a line that's missing.
pub data Mistake { line: Int?, message: Text }

type BadLine { message: Text }

table Keyword | word: Str  | operands: Str {
  vehicle     | "vehicle"  | "NAME LENGTH WEIGHT"
  maneuver    | "maneuver" | "LENGTH"
  pull_up     | "pull-up"  | "PERCENT%"
  bays        | "bays"     | "LENGTH..."
  required    | "require"  | "VEHICLE PERCENT%"
  curb        | "curb"     | "LENGTH NAME"
  driveway    | "driveway" | "START END"
  min_gain    | "min-gain" | "CARS"
}

fn Keyword.usage(self) -> Text { "{@word} {@operands}" }

type ListedCurb { line: Int, curb: Curb }
  claim not could_hide_a_line(@curb.name)

// What has been read so far.
type Draft {
  vehicles: List<Vehicle> = [],
  maneuvering_space: Length? = none,
  pull_up: Percent? = none,
  bay_lengths: List<PositiveLength> = [],
  requirements: List<Requirement> = [],
  min_gain: Fraction? = none,
  curbs: List<ListedCurb> = [],
}

// The limit of 1000 m is written out here, so that a slip in the code's can't hide.
spec fn is_within_limit(curb: Curb) -> Bool {
  every stretch in curb.stretches() { stretch.end - stretch.start <= 2 * 1000 }
}

// The keywords are written out too.
spec fn is_keyword_at(name: [u8], at: Int) -> Bool {
  is_word_at(name, at, "vehicle")
    or is_word_at(name, at, "maneuver")
    or is_word_at(name, at, "pull-up")
    or is_word_at(name, at, "bays")
    or is_word_at(name, at, "require")
    or is_word_at(name, at, "curb")
    or is_word_at(name, at, "driveway")
    or is_word_at(name, at, "driveways")
    or is_word_at(name, at, "min-gain")
}

// The word is here in any mix of capitals, and no letter from A to Z follows it.
spec fn is_word_at(name: [u8], at: Int, word: [u8]) -> Bool {
  0 <= at <= name.size - word.size
    and (every i in 0..word.size { name[at + i].lower_ascii() == word[i] })
    and name.get(at + word.size) is not some('a'..='z' | 'A'..='Z')
}

// A run of digits starts here, and not directly after a #.
spec fn is_number_at(name: [u8], at: Int) -> Bool {
  name.get(at) is some('0'..='9') and name.get(at - 1) is not some('#' | '0'..='9')
}

spec fn could_hide_a_line(name: [u8]) -> Bool {
  any later in 0..name.size {
    is_number_at(name, later) and any at in 0..later { is_keyword_at(name, at) }
  }
}

pub fn parse(text: Str) -> Street {
  // No name holds a keyword with a number anywhere after it.
  claim if succeeds {
    every curb in result.curbs { not could_hide_a_line(curb.name) }
  }

  // No figures are ever worked out for a stretch that's too long.
  claim if succeeds {
    every curb in result.curbs { is_within_limit(curb) }
  }

  // A street with no other mistake is refused just for that, and is otherwise left as it was read.
  claim if read_lines(text) returns lines and lines.finish() returns as_read {
    if every curb in as_read.curbs { is_within_limit(curb) } {
      succeeds and result == as_read
    } else {
      fails
    }
  }

  draft = read_lines(text)
  street = draft.finish()

  // This comes last, since any other mistake is reported in preference.
  for listed in draft.curbs { listed.check_stretches() }
  street
}

fn read_lines(text: Str) -> Draft {
  var draft = Draft {}
  for index, line in with_plain_line_breaks(text).lines() {
    words = without_comment(line).words().list()
    first = words.first() else continue
    draft.add(index + 1, read_keyword(first), words[1..]) catch e {
      fail Mistake { line: index + 1, message: e.message }
    }
  }

  draft
}

fn ListedCurb.check_stretches(self) {
  claim succeeds == is_within_limit(@curb)

  for stretch in @curb.stretches() {
    if stretch.length() > max_stretch_length {
      length = meters(stretch.length())
      limit = meters(max_stretch_length)
      fail Mistake {
        line: @line,
        message: "this curb has a stretch of {length}, and the limit is {limit}",
      }
    }
  }
}

// An editor may show any of these as the end of a line. If one were missed here, the next line
// would vanish into a comment or a name.
fn with_plain_line_breaks(text: Str) -> Text {
  var plain = text.replace("\r\n", "\n")
  for line_break in ["\r", "\u{b}", "\u{c}", "\u{85}", "\u{2028}", "\u{2029}"] {
    plain = plain.replace(line_break, "\n")
  }

  plain
}

// A # starts a comment, unless it's in a curb's name and a digit follows it, as in "Block #1".
fn without_comment(line: Str) -> Str {
  first_mark = line.find('#') else return line
  if not reaches_name(line[..first_mark + 1]) { return line[..first_mark] }

  for at in first_mark..line.size {
    if line[at] == '#' and line.get(at + 1) is not some('0'..='9') { return line[..at] }
  }

  line
}

// A curb's name starts at the third word of its line.
fn reaches_name(line_start: Str) -> Bool {
  line_start.words().list() is [keyword, _, _, ..] and keyword == Keyword.curb.word
}

fn Draft.add(edit self, line: Int, keyword: Keyword, operands: [Str]) {
  match (keyword, operands) {
    (:vehicle, [name, length, weight]) => @add_vehicle(name, length, weight)
    (:maneuver, [length]) => {
      if @maneuvering_space is not none { fail BadLine { message: "maneuver is given twice" } }
      @maneuvering_space = read_length(length)
    }
    (:pull_up, [percent]) => {
      if @pull_up is not none { fail BadLine { message: "pull-up is given twice" } }
      @pull_up = read_percent(percent)
    }
    (:bays, [_, ..]) => for length in operands {
      @bay_lengths.push_unique(read_positive_length(length))
    }
    (:required, [name, percent]) => @add_requirement(name, percent, is_overall: false)
    (:required, [name, percent, "overall"]) => @add_requirement(name, percent, is_overall: true)
    (:required, [_, _, _, ..]) => fail BadLine {
      message: "expected \"{keyword.usage()}\", and then \"overall\" or nothing",
    }
    (:curb, [length, ..]) => @add_curb(line, length, operands[1..].join(" "))
    (:driveway, [start, end]) => @add_driveway(read_length(start), read_length(end))
    (:min_gain, [cars]) => {
      if @min_gain is not none { fail BadLine { message: "min-gain is given twice" } }
      @min_gain = read_cars(cars)
    }
    else => fail BadLine { message: "expected \"{keyword.usage()}\"" }
  }
}

fn Draft.add_vehicle(edit self, name: Str, length: Str, weight: Str) {
  if @vehicles.any(vehicle => vehicle.name == name) {
    fail BadLine { message: "there's already a vehicle named {name}" }
  }

  @vehicles.push(Vehicle {
    name,
    length: read_positive_length(length),
    weight: read_weight(weight),
  })
}

fn Draft.add_requirement(edit self, name: Str, percent: Str, is_overall: Bool) {
  vehicle = @vehicles.first_where(each => each.name == name)
    else fail BadLine { message: "no vehicle above this line is named {name}" }
  if @requirements.any(requirement => requirement.vehicle.name == name) {
    fail BadLine { message: "there's already a required share for {name}" }
  }

  if is_overall and @requirements.any(requirement => requirement.is_overall) {
    fail BadLine { message: "there's already an overall share" }
  }

  @requirements.push(Requirement { vehicle, share: read_percent(percent), is_overall })
}

// A name takes the rest of its line, so it could hide a measurement or another line.
fn Draft.add_curb(edit self, line: Int, length: Str, written_name: Str) {
  words = unicode.words(written_name)  // Any space counts here, even a no-break one.
  first = words.first() else fail BadLine { message: "expected \"{Keyword.curb.usage()}\"" }
  word = without_number(first)
  if length.parse_digits(10) is not none and (is_unit(word) or starts_with_meters(word)) {
    hint = "write half meters, as in 9, or meters with no space, as in 4.5m"
    fail BadLine { message: "\"{length} {word}\" isn't a length: {hint}" }
  }

  name = words.join(" ")
  if keyword_before_number(name) is some(keyword) {
    hint = "give it a line of its own, or put a # before the number"
    fail BadLine { message: "a name can't hold \"{keyword}\" with a number after it: {hint}" }
  }

  curb = Curb { name, length: read_positive_length(length) }
  @curbs.push(ListedCurb { line, curb })
}

// A capital makes it a name, as in "M Street".
fn is_unit(word: Str) -> Bool {
  "m meter meters metre metres cm km ft feet yd yards".words().has(word.trim_chars(punctuation))
}

// This is what's left of a length that has a space in it, such as "1 200m" or "61 1/2m".
fn starts_with_meters(word: [u8]) -> Bool {
  word.first() is some('0'..='9') and word.get(word.skip(0, number_chars)) is some('m')
}

// Finds the first number that comes after a keyword, and returns the nearest keyword before it.
fn keyword_before_number(name: [u8]) -> Str? {
  claim (result is not none) == could_hide_a_line(name)

  var nearest: Str? = none
  for at, byte in name {
    invariant (nearest is not none) == any earlier in 0..at { is_keyword_at(name, earlier) }

    if nearest is not none and byte.is_digit() and name[at - 1] is not '#' | '0'..='9' {
      return nearest
    }

    if keyword_at(name, at) is some(keyword) { nearest = keyword }
  }

  none
}

fn keyword_at(name: [u8], at: Size) -> Str? {
  claim (result is not none) == is_keyword_at(name, at)

  for keyword in Keyword.all {
    if has_word_at(name, at, keyword.word) { return keyword.word }
  }

  if has_word_at(name, at, "driveways") { "driveways" } else { none }
}

// What comes before it doesn't matter, since joining two files gives "Mill Lanecurb 20m".
fn has_word_at(name: [u8], at: Size, word: [u8]) -> Bool {
  found = name.slice(at, at + word.size) else return false
  found.equals_no_case_ascii(word) and name.get(at + word.size) is not some('a'..='z' | 'A'..='Z')
}

// A curb's number can follow a unit with no space, as in "61 m#1".
fn without_number(word: Str) -> Str { word.cut('#').0 }

fn Draft.add_driveway(edit self, start: Length, end: Length) {
  edit listed = @curbs.last() else fail BadLine { message: "a driveway has to come after its curb" }
  if start >= end {
    fail BadLine { message: "a driveway has to end after it starts" }
  }

  if end > listed.curb.length {
    fail BadLine { message: "the driveway runs past the end of its curb" }
  }

  listed.curb.driveways.push(Span { start, end })
}

// Nothing has a default, since a forgotten line would quietly change the recommendations.
fn Draft.finish(self) -> Street {
  if @vehicles.is_empty() { fail missing(:vehicle) }
  maneuvering_space = @maneuvering_space else fail missing(:maneuver)
  pull_up = @pull_up else fail missing(:pull_up)
  if @bay_lengths.is_empty() { fail missing(:bays) }
  if @requirements.is_empty() { fail missing(:required) }
  if @curbs.is_empty() { fail missing(:curb) }

  Street {
    curbs: @curbs.map(listed => listed.curb),
    traffic: Traffic { vehicles: @vehicles, maneuvering_space, pull_up },
    policy: Policy {
      bay_lengths: @bay_lengths.sorted(),
      requirements: @requirements,
      min_gain: @min_gain,
    },
  }
}

fn missing(keyword: Keyword) -> Mistake {
  Mistake { line: none, message: "a line is missing: \"{keyword.usage()}\"" }
}

fn read_keyword(word: Str) -> Keyword {
  Keyword.all.first_where(keyword => keyword.word == word) else {
    choices = Keyword.all.map(keyword => keyword.word).join(", ")
    fail BadLine { message: "{word} isn't one of {choices}" }
  }
}

// Reads half meters, as in "9", or meters, as in "4.5m".
fn parse_length(word: Str) -> Length? {
  in_meters = word.strip_suffix("m") else return Length.of(try word.parse_digits(10))
  (whole_meters, places) = in_meters.cut('.')
  digits = places else "0"
  if digits.is_empty() { return none }
  half = match digits.trim_end_chars("0") {
    "" => 0
    "5" => 1
    else => return none
  }

  Length.of(2 * (try Size.of(try whole_meters.parse_digits(10))) + half)
}

fn read_length(word: Str) -> Length {
  parse_length(word)
    else fail BadLine { message: "{word} isn't a length in whole half meters, such as 9 or 4.5m" }
}

fn read_positive_length(word: Str) -> PositiveLength {
  PositiveLength.of(read_length(word)) else fail BadLine { message: "this length can't be 0" }
}

fn read_weight(word: Str) -> Weight {
  if word.parse_digits(10) is some(number) and Weight.of(number) is some(weight) { return weight }
  fail BadLine { message: "{word} isn't a weight, which is a whole number from 1 up" }
}

fn parse_percent(word: Str) -> Percent? {
  digits = try word.strip_suffix("%")
  Percent.of(try digits.parse_digits(10))
}

fn read_percent(word: Str) -> Percent {
  parse_percent(word)
    else fail BadLine { message: "{word} isn't a whole percentage from 0% to 100%" }
}

// Reads a number of any size with up to two places, as in "1", "0.5" or "0.25".
fn parse_cars(word: Str) -> Fraction? {
  (whole_cars, after_point) = word.cut('.')
  places = after_point else "0"
  if whole_cars.is_empty() or places.is_empty() or places.size > 2 { return none }
  hundredths = try Nat.parse_decimal(whole_cars + places.pad_end(2, '0'), system.no_limit)
  Fraction { numerator: hundredths, denominator: whole(100) }
}

fn read_cars(word: Str) -> Fraction {
  parse_cars(word) else fail BadLine {
    message: "{word} isn't a number of cars with up to two places, such as 1 or 0.25",
  }
}
