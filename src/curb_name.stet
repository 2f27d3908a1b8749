// The rules for a curb's name. It takes the rest of its line, so it could swallow a comment, part
// of its own length, or another line.
//
// A # with digits directly after it is a label, as in "Block #1". Any other run of digits is a
// number.
import unicode
import ./syntax { BadLine, Keyword }

const punctuation = ascii_set(".,:;()")
const number_chars = ascii_set("0123456789.,/")

// A # starts a comment, unless it starts a label in a curb's name.
pub fn without_comment(line: Str) -> Str {
  first_mark = line.find('#') else return line
  if not reaches_name(line[..first_mark + 1]) { return line[..first_mark] }

  for at in first_mark..line.size {
    if line[at] == '#' and line.get(at + 1) is not some('0'..='9') { return line[..at] }
  }

  line
}

// A curb's name starts at the third word of its line.
fn reaches_name(line_start: Str) -> Bool {
  line_start.words().list() is [keyword, _, _, ..] and keyword == Keyword.curb.word
}

// Returns the name with plain spaces. `length` is the word before it.
pub fn read_name(length: Str, written: Str) -> Text {
  claim if succeeds { not could_hide_a_line(result) }

  words = unicode.words(written)  // Any space counts here, even a no-break one.
  first = words.first() else fail BadLine { message: "expected \"{Keyword.curb.usage()}\"" }
  check_for_cut_length(length, first)
  name = words.join(" ")
  check_for_hidden_line(name)
  name
}

// After a length in half meters, a name can't start with what may be the rest of that length.
fn check_for_cut_length(length: Str, first_word: Str) {
  word = without_label(first_word)
  if length.parse_digits(10) is not none and (is_unit(word) or starts_with_meters(word)) {
    hint = "write half meters, as in 9, or meters with no space, as in 4.5m"
    fail BadLine { message: "\"{length} {word}\" isn't a length: {hint}" }
  }
}

// A label can follow a unit with no space, as in "61 m#1".
fn without_label(word: Str) -> Str { word.cut('#').0 }

// A capital makes it a name, as in "M Street".
fn is_unit(word: Str) -> Bool {
  "m meter meters metre metres cm km ft feet yd yards".words().has(word.trim_chars(punctuation))
}

// This is what's left of a length that has a space in it, such as "1 200m" or "61 1/2m".
fn starts_with_meters(word: [u8]) -> Bool {
  word.first() is some('0'..='9') and word.get(word.skip(0, number_chars)) is some('m')
}

// A keyword with a number anywhere after it may be a line that was run into the name.
fn check_for_hidden_line(name: Str) {
  claim fails == could_hide_a_line(name)

  if keyword_before_number(name) is some(keyword) {
    hint = "give it a line of its own, or put a # before the number"
    fail BadLine { message: "a name can't hold \"{keyword}\" with a number after it: {hint}" }
  }
}

// Finds the first number that comes after a keyword, and returns the nearest keyword before it.
fn keyword_before_number(name: [u8]) -> Str? {
  claim (result is not none) == could_hide_a_line(name)

  var nearest: Str? = none
  for at, byte in name {
    invariant (nearest is not none) == any earlier in 0..at { is_keyword_at(name, earlier) }

    if nearest is not none and byte.is_digit() and name[at - 1] is not '#' | '0'..='9' {
      return nearest
    }

    if keyword_at(name, at) is some(keyword) { nearest = keyword }
  }

  none
}

fn keyword_at(name: [u8], at: Size) -> Str? {
  claim (result is not none) == is_keyword_at(name, at)

  for keyword in Keyword.all {
    if has_word_at(name, at, keyword.word) { return keyword.word }
  }

  // A note such as "driveways at 3m and 9m" hides driveways too. The loop above misses it, since a
  // letter follows "driveway" there.
  if has_word_at(name, at, "driveways") { "driveways" } else { none }
}

// What comes before it doesn't matter, since joining two files gives "Mill Lanecurb 20m".
fn has_word_at(name: [u8], at: Size, word: [u8]) -> Bool {
  found = name.slice(at, at + word.size) else return false
  found.equals_no_case_ascii(word) and name.get(at + word.size) is not some('a'..='z' | 'A'..='Z')
}

// The rest of this file states the rule on hidden lines, for claims.

pub spec fn could_hide_a_line(name: [u8]) -> Bool {
  any later in 0..name.size {
    is_number_at(name, later) and any at in 0..later { is_keyword_at(name, at) }
  }
}

// The keywords are written out here, so that a slip in the code's can't hide.
spec fn is_keyword_at(name: [u8], at: Int) -> Bool {
  is_word_at(name, at, "vehicle")
    or is_word_at(name, at, "maneuver")
    or is_word_at(name, at, "pull-up")
    or is_word_at(name, at, "bays")
    or is_word_at(name, at, "require")
    or is_word_at(name, at, "curb")
    or is_word_at(name, at, "driveway")
    or is_word_at(name, at, "driveways")
    or is_word_at(name, at, "min-gain")
}

// The word is here in any mix of capitals, and no letter from A to Z follows it.
spec fn is_word_at(name: [u8], at: Int, word: [u8]) -> Bool {
  0 <= at <= name.size - word.size
    and (every i in 0..word.size { name[at + i].lower_ascii() == word[i] })
    and name.get(at + word.size) is not some('a'..='z' | 'A'..='Z')
}

// A run of digits starts here, and not directly after a #.
spec fn is_number_at(name: [u8], at: Int) -> Bool {
  name.get(at) is some('0'..='9') and name.get(at - 1) is not some('#' | '0'..='9')
}
