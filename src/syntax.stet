// The kinds of line that describe a street, and the failure that refuses one.

pub data BadLine { message: Text }

pub table Keyword | word: Str  | operands: Str {
  vehicle         | "vehicle"  | "NAME LENGTH WEIGHT"
  maneuver        | "maneuver" | "LENGTH"
  pull_up         | "pull-up"  | "PERCENT%"
  bays            | "bays"     | "LENGTH..."
  required        | "require"  | "VEHICLE PERCENT%"
  curb            | "curb"     | "LENGTH NAME"
  driveway        | "driveway" | "START END"
  min_gain        | "min-gain" | "CARS"
}

pub fn Keyword.usage(self) -> Text { "{@word} {@operands}" }
