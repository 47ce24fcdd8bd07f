// Finds room for a small thing in a crowded picture. What's there already is measured in discs.
import ../pen { Point }

pub data Disc { centre: Point, radius: F64 }

// Returns a row of discs that covers a straight band with round ends.
pub fn band(from: Point, to: Point, radius: F64) -> List<Disc> {
  steps = 12
  List.filled_by(steps + 1, i => Disc { centre: from.mix(to, F64(i) / F64(steps)), radius })
}

// Returns the first choice whose shape is clear of all that's taken, or else the nearest to clear.
pub fn clearest<T: Copy>(choices: [T], taken: [Disc], shape_of: fn(T) -> List<Disc>) -> T {
  choices.min_by(choice => overlap(shape_of(choice), taken)) else panic("there's a choice")
}

// Returns how far one shape reaches into another, or 0 if they're apart.
fn overlap(shape: [Disc], other: [Disc]) -> F64 {
  var deepest = 0.0
  for a in shape {
    for b in other {
      deepest = max(deepest, a.radius + b.radius - (a.centre - b.centre).length())
    }
  }

  deepest
}
