// Colors, and how far apart they are.

// A color as a scanner gives it, in sRGB.
pub data Rgb { red: u8, green: u8, blue: u8 }

// A difference between two colors, along three axes that are at right angles to each other.
data Shift { lightness: Int, red_green: Int, yellow_blue: Int }

fn shift(from: Rgb, to: Rgb) -> Shift {
  red = Int(to.red) - Int(from.red)
  green = Int(to.green) - Int(from.green)
  blue = Int(to.blue) - Int(from.blue)
  Shift {
    lightness: red + green + blue,
    red_green: red - green,
    yellow_blue: red + green - 2 * blue,
  }
}

// Lightness counts for a third of what it does in plain RGB, since painters and scanners change a
// color's lightness far more than its hue.
fn Shift.dot(self, other: Shift) -> Int {
  2 * @lightness * other.lightness
    + 9 * @red_green * other.red_green
    + 3 * @yellow_blue * other.yellow_blue
}

// Returns the square of the distance between two colors, in the units of `gap_of`. Squares keep
// every comparison exact.
pub fn gap(a: Rgb, b: Rgb) -> Int {
  claim result >= 0
  claim (result == 0) == (a == b)

  difference = shift(a, b)
  difference.dot(difference)
}

// Returns the gap between colors that are `distance` apart, where black is 255 from white.
pub fn gap_of(distance: u16) -> Int { 18 * Int(distance) * Int(distance) }
