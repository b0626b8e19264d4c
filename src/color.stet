// Colors, and how far apart they are.

// A color as a scanner gives it, in sRGB.
pub data Rgb { red: u8, green: u8, blue: u8 }

data Shift { red: Int, green: Int, blue: Int }

fn shift(from: Rgb, to: Rgb) -> Shift {
  Shift {
    red: Int(to.red) - Int(from.red),
    green: Int(to.green) - Int(from.green),
    blue: Int(to.blue) - Int(from.blue),
  }
}

fn Shift.dot(self, other: Shift) -> Int {
  @red * other.red + @green * other.green + @blue * other.blue
}

// Returns the square of the straight distance between two colors. Squares keep every comparison
// exact.
pub fn gap(a: Rgb, b: Rgb) -> Int {
  claim result >= 0
  claim (result == 0) == (a == b)

  difference = shift(a, b)
  difference.dot(difference)
}

// Returns the gap between colors that are `distance` apart.
pub fn gap_of(distance: u16) -> Int { Int(distance) * Int(distance) }

// Whether `middle` could be a mixture of the other two: going from one to the other by way of it,
// the path turns by less than about 37 degrees, whose cosine is 4/5.
pub fn lies_between(middle: Rgb, from: Rgb, to: Rgb) -> Bool {
  first = shift(from, middle)
  second = shift(middle, to)
  along = first.dot(second)
  along > 0 and 25 * along * along >= 16 * first.dot(first) * second.dot(second)
}
