// A curb, and the stretches of it that driveways leave free for parking.

// A length, or a distance from the start of a curb, in half meters.
pub type Length = Size

// As in "29 m" or "4.5 m".
pub fn meters(length: Length) -> Text {
  if length % 2 == 0 { "{length / 2} m" } else { "{length / 2}.5 m" }
}

// The half meters from `start` up to `end`, but not including it.
pub data Span { start: Length, end: Length } where start < end

// The driveways may be in any order, and may overlap.
pub data Curb { name: Text, length: Length, driveways: List<Span> = [] }

pub fn Span.length(self) -> Length { @end - @start }

spec fn covers(spans: [Span], at: Int) -> Bool {
  any span in spans { span.start <= at < span.end }
}

// Returns the stretches between the driveways, in order along the curb.
pub fn Curb.stretches(self) -> List<Span> {
  // The stretches are all of the curb that isn't a driveway, and nothing else.
  claim every at: Int {
    covers(result, at) == (0 <= at < @length and not covers(@driveways, at))
  }

  // No half meter is in two stretches, and no stretch is needlessly cut in two.
  claim every i in 0..result.size {
    every j in 0..i { result[j].end < result[i].start }
  }

  driveways = @driveways.sorted_by(driveway => driveway.start)

  var stretches = List<Span>(), free_from: Length = 0
  for passed, driveway in driveways {
    invariant every at: Int {
      covers(stretches, at) == (0 <= at < min(free_from, @length) and not covers(driveways, at))
    }

    invariant every earlier in driveways[..passed] { earlier.end <= free_from }
    invariant every stretch in stretches { stretch.end < free_from }

    free_to = min(driveway.start, @length)
    if free_from < free_to { stretches.push(Span { start: free_from, end: free_to }) }
    free_from = max(free_from, driveway.end)
  }

  if free_from < @length { stretches.push(Span { start: free_from, end: @length }) }
  stretches
}
