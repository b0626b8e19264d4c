// Colors, and how far apart they are.

// A color as a scanner gives it, in sRGB.
pub data Rgb { red: u8, green: u8, blue: u8 }

data Shift { red: Int, green: Int, blue: Int }

fn shift(from: Rgb, to: Rgb) -> Shift {
  Shift {
    red: Int(to.red) - Int(from.red),
    green: Int(to.green) - Int(from.green),
    blue: Int(to.blue) - Int(from.blue),
  }
}

fn Shift.dot(self, other: Shift) -> Int {
  @red * other.red + @green * other.green + @blue * other.blue
}

// Returns the square of the straight distance between two colors. Squares keep every comparison
// exact.
pub fn gap(a: Rgb, b: Rgb) -> Int {
  claim result >= 0
  claim (result == 0) == (a == b)

  difference = shift(a, b)
  difference.dot(difference)
}

// Returns the gap between colors that are `distance` apart.
pub fn gap_of(distance: u16) -> Int { Int(distance) * Int(distance) }
