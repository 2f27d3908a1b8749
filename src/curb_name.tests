// These tests read each name as part of a street.
import ./curb { Curb }
import ./survey { outcome_of, parse, refusal, sample }

fn keyword_refusal(keyword: Str) -> Text {
  "a name can't hold \"{keyword}\" with a number after it: "
    + "give it a line of its own, or put a # before the number"
}

// The pieces that names and comments are made of, in any order.
type Digit = Int where 0 <= it <= 9
type Piece = letter | digit(Digit) | label(Digit) | space | tab

fn text_of(pieces: [Piece]) -> Text {
  pieces
    .map(piece => match piece {
      :letter => "é"
      :digit(digit) => "{digit}"
      :label(digit) => "#{digit}"
      :space => " "
      :tab => "\t"
    })
    .join("")
}

// Labels and comments.

test "a curb's name reads back with all of its labels, and none of its comment" (
  pieces: List<Piece>,
  remark: List<Piece>,
) {
  written = text_of(pieces)
  if written.is_blank() { return }  // A curb needs a name.

  name = written.words().list().join(" ")
  comment_starts = ["# ", "#B", "#٣", "#-", "#/", "#:", "##1"]
  for before in ["curb 29m ", " \tcurb  58\t"] {
    line = "{sample}\n{before}{written}"
    expect parse(line).curbs[2] == Curb { name, length: 58 }
    expect parse("{line}#") == parse(line)
    for start in comment_starts {
      expect parse("{line}{start}{text_of(remark)}") == parse(line)
    }
  }
}

test "outside a curb's name, any # starts a comment" (remark: List<Piece>, digit: Digit) {
  lines = sample.lines()
  for index, line in lines {
    before = lines[..index].join("\n")
    after = lines[index + 1..].join("\n")
    words = line.words().list()
    outside_name = if words is ["curb", length, ..] { "curb {length}".size } else { line.size }
    for at in 0..=outside_name {
      expect outcome_of("{before}\n{line[..at]}#{digit}{text_of(remark)}\n{after}")
        == outcome_of("{before}\n{line[..at]}\n{after}")
    }
  }
}

test "a curb's label doesn't hide a measurement in its name" (digit: Digit, rest: List<Piece>) {
  label = "#{digit}{text_of(rest)}"
  for name in [
    "{label} driveway 29m 33.5m",
    "Oak driveway 29m 33.5m{label}",
    "driveway 58 67 {label}",
  ] {
    expect refusal("curb 61m {name}") == keyword_refusal("driveway")
  }

  expect refusal("curb 61 m{label}") == refusal("curb 61 m")
}

// Spaces.

// These are all of Unicode's spaces, apart from the plain one and those that end a line.
const other_spaces = "\t\u{a0}\u{1680}\u{2000}\u{2001}\u{2002}\u{2003}\u{2004}\u{2005}\u{2006}"
  + "\u{2007}\u{2008}\u{2009}\u{200a}\u{202f}\u{205f}\u{3000}"

table NamePart | text: Str {
  space        | " "
  word         | "Oak"
  unit         | "m"
  number       | "200"
  keyword      | "driveway"
  mark         | "#"
}

test "in a name, any space counts as a plain one" (parts: List<NamePart>, is_in_meters: Bool) {
  start = "{sample}\ncurb {if is_in_meters { "61m" } else { "61" }} "
  name = parts.map(part => part.text).join("")
  for space in other_spaces.chars {
    expect outcome_of(start + name.replace(" ", "{space}")) == outcome_of(start + name)
  }
}

test "outside a name, a no-break space doesn't part words" {
  expect refusal("curb 61m\u{a0}Oak Road").starts_with("61m\u{a0}Oak isn't a length")
  expect refusal("curb\u{a0}61m Oak").starts_with("curb\u{a0}61m isn't one of")
  expect refusal("driveway 1\u{a0}2") == `expected "driveway START END"`
  expect parse("{sample}\nvehicle mini\u{a0}bus 14 1").traffic.vehicles[3].name == "mini\u{a0}bus"
}

// A name that may be the rest of its length.

test "a unit isn't taken for the start of a curb's name" {
  expect refusal("curb 61 m Oak Road")
    == `"61 m" isn't a length: write half meters, as in 9, or meters with no space, as in 4.5m`
  name = each("M Street", "Ft. Worth Avenue", "market square")
  expect parse("{sample}\ncurb 61 {name}").curbs[2] == Curb { name, length: 61 }
  expect parse("{sample}\ncurb 61m meters 1 to 9").curbs[2].name == "meters 1 to 9"
}

test "meters with a space before any digit are never read as half meters" (meters: u16) {
  for fraction in ["", ".5", ",50", "1/2", ",000.5"] {
    written = "{meters}{fraction}"
    for at in 1..written.size {
      if not written[at].is_digit() { continue }
      for rest in ["m Oak Road", "m", "m, Oak Road", "m#1", "meters Oak Road"] {
        expect refusal("curb {written[..at]} {written[at..]}{rest}").contains("isn't a length")
      }
    }
  }
}

test "a name may start with any other number, or with meters after a length in meters" (
  number: u16,
) {
  for rest in ["", "th Avenue", " Main Street", "M Street", "/2 Oak", "-5m", "a 5m", "#1m"] {
    name = "{number}{rest}"
    expect parse("{sample}\ncurb 22 {name}").curbs[2] == Curb { name, length: 22 }
  }

  name = "{number}m from Oak Road"
  expect parse("{sample}\ncurb 6m {name}").curbs[2] == Curb { name, length: 12 }
}

// A name that may hide another line.

test "a driveway on its curb's line is refused, but a name may mention one" {
  hiding = each("Oak Road driveway 29m 33.5m", "Oak Road from driveway 2 to 4")
  expect refusal("curb 61m {hiding}") == keyword_refusal("driveway")
  name = each("Oak Road by the driveway", "Oak Road from driveway #2 to #4", "4 by the driveway")
  expect parse("{sample}\ncurb 61m {name}").curbs[2].name == name
}

test "no line is lost in the name before it, however it's joined or wrapped" {
  line = each(sample.lines()[2..] + ["min-gain 0.25", "driveways at 3m and 9m"])
  keyword = line.cut(' ').0
  for joined in [line, " {line}", " ({line})", ", {line}, north side", " #2{line.upper_ascii()}."] {
    expect refusal("curb 61m Mill Lane{joined}") == keyword_refusal(keyword)
  }
}

// What may come between a keyword and a number, and whether the name is refused then.
table Between | text: Str      | is_refused: Bool {
  nothing     | ""             | true
  space       | " "            | true
  sign        | ":"            | true
  words       | " at the no. " | true
  accent      | "é "           | true
  after_mark  | " #12 or "     | true
  after_point | " #1."         | true
  letter      | "h "           | false
  capital     | "Z"            | false
  mark        | "#"            | false
  long_mark   | " at #10"      | false
}

test "a keyword counts in any capitals, unless a letter or only a label follows it" (
  before: List<Piece>,
  capitals: [Bool; 9],
  digit: Digit,
) {
  for keyword in "vehicle maneuver pull-up bays require curb driveway driveways min-gain".words() {
    var start = "Oak{text_of(before)}".words().list().join(" ")
    for at, byte in keyword.bytes {
      start.push_char(Char(if capitals[at] { byte.upper_ascii() } else { byte }))
    }

    expect parse("{sample}\ncurb 61m {start}").curbs[2].name == start
    for between in Between.all {
      name = "{start}{between.text}{digit}"
      if between.is_refused {
        expect refusal("curb 61m {name}") == keyword_refusal(keyword)
      } else {
        expect parse("{sample}\ncurb 61m {name}").curbs[2].name == name
      }
    }
  }
}

test "of several keywords, the message names the nearest before the number" {
  expect refusal("curb 61m north curb #1min-gain 0.25 bays 9") == keyword_refusal("min-gain")
}
