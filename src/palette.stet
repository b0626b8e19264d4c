// Decides which color of the caller's table a painted color stands for.

import ./color { Rgb, gap, gap_of }

// What a painted color was taken for. The numbers are rows of the table, counted from 0.
pub type Reading = sure(Size) | doubtful(nearest: Size, rival: Size) | unmatched(nearest: Size)

pub data Palette { colors: List<Rgb>, doubt_margin: u8, tolerance: u16 } where colors.size > 0

// Whether the rival is at most `margin` percent farther away than the nearest color.
fn is_about_as_close(rival_gap: Int, nearest_gap: Int, margin: u8) -> Bool {
  stretch = 100 + Int(margin)
  rival_gap * 100 * 100 <= nearest_gap * stretch * stretch
}

pub fn Palette.classify(self, paint: Rgb) -> Reading {
  var nearest = 0
  for row, color in @colors {
    if gap(paint, color) < gap(paint, @colors[nearest]) { nearest = row }
  }

  nearest_gap = gap(paint, @colors[nearest])
  var rival: Size? = none
  for row, color in @colors {
    if row == nearest or not is_about_as_close(gap(paint, color), nearest_gap, @doubt_margin) {
      continue
    }

    if rival is some(other) and gap(paint, @colors[other]) <= gap(paint, color) { continue }
    rival = row
  }

  if rival is some(row) { return :doubtful(nearest, row) }
  if nearest_gap > gap_of(@tolerance) { :unmatched(nearest) } else { :sure(nearest) }
}
