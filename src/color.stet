// Colors, and how far apart they are.

import ./rules { squared_distance }

// A color as a scanner gives it, in sRGB.
pub data Rgb { red: u8, green: u8, blue: u8 }

pub const white = Rgb { red: 255, green: 255, blue: 255 }

// Goes from 0 for black to 765 for white.
pub fn lightness(color: Rgb) -> Int { Int(color.red) + color.green + color.blue }

// How far apart three levels of red, green and blue are. It's 0 for a neutral gray.
pub fn chroma(red: Int, green: Int, blue: Int) -> Int {
  max(red, max(green, blue)) - min(red, min(green, blue))
}

// Whether a fresh color has a hue. An off-white or a blue-black has none. The limit is far enough
// above that of `Aging.is_gray` for a hue to outlast fading by 40%.
pub fn has_hue(color: Rgb) -> Bool { chroma(color.red, color.green, color.blue) >= 40 }

data Shift { red: Int, green: Int, blue: Int }

fn shift(from: Rgb, to: Rgb) -> Shift {
  Shift {
    red: Int(to.red) - Int(from.red),
    green: Int(to.green) - Int(from.green),
    blue: Int(to.blue) - Int(from.blue),
  }
}

fn Shift.dot(self, other: Shift) -> Int {
  @red * other.red + @green * other.green + @blue * other.blue
}

// Returns the square of the straight distance between two colors. Squares keep every comparison
// exact.
pub fn gap(a: Rgb, b: Rgb) -> Int {
  claim result == squared_distance(a, b)
  claim result >= 0
  claim (result == 0) == (a == b)

  difference = shift(a, b)
  difference.dot(difference)
}

// Returns the gap between colors that are `distance` apart.
pub fn gap_of(distance: u16) -> Int { Int(distance) * Int(distance) }

// Returns a distance in hundredths, given its square.
pub fn hundredths(square: Int) -> Int { (100 * 100 * square).isqrt() }

// Returns the gap to the nearest of some colors, or that of `reach` if none is within it.
pub fn least_gap(color: Rgb, others: [Rgb], reach: u16) -> Int {
  var least = gap_of(reach)
  for other in others { least = min(least, gap(color, other)) }
  least
}

// Whether `middle` could be a mixture of the other two: going from one to the other by way of it,
// the path turns by less than about 37 degrees, whose cosine is 4/5.
pub fn lies_between(middle: Rgb, from: Rgb, to: Rgb) -> Bool {
  first = shift(from, middle)
  second = shift(middle, to)
  along = first.dot(second)
  along > 0 and 25 * along * along >= 16 * first.dot(first) * second.dot(second)
}

// Returns how far `color` has gone from one color in the direction of another, if they differ.
pub fn distance_toward(color: Rgb, from: Rgb, to: Rgb) -> Int {
  if from == to {
    0
  } else {
    shift(from, color).dot(shift(from, to)) / gap(from, to).isqrt()
  }
}

// Returns the gap from `color` to the nearest mixture of two other colors, rounded up.
pub fn gap_to_mixture(color: Rgb, from: Rgb, to: Rgb) -> Int {
  along = shift(from, color).dot(shift(from, to))
  if along <= 0 { return gap(color, from) }
  if along >= gap(from, to) { return gap(color, to) }

  gap(from, color) - along * along / gap(from, to)
}

// Whether `color` is within `distance` of some mixture of two other colors.
pub fn is_near_mixture(color: Rgb, from: Rgb, to: Rgb, distance: u16) -> Bool {
  gap_to_mixture(color, from, to) <= gap_of(distance)
}

pub type Eighths = Int where 0 <= it <= 8

// Returns the color that's so many eighths of the way from one color to another.
pub fn mix(from: Rgb, to: Rgb, eighths: Eighths) -> Rgb {
  Rgb {
    red: mix_levels(from.red, to.red, eighths),
    green: mix_levels(from.green, to.green, eighths),
    blue: mix_levels(from.blue, to.blue, eighths),
  }
}

fn mix_levels(from: u8, to: u8, eighths: Eighths) -> u8 {
  u8((Int(from) * (8 - eighths) + Int(to) * eighths) / 8)
}
