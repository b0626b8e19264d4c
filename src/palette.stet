// Decides which color of the caller's table a painted color stands for.

import ./aging { Aging }
import ./color { Rgb, gap, gap_of, has_hue, lies_between }
import ./rules { is_clearly_longer, is_tie }

// What a painted color was taken for. The numbers are rows of the table, counted from 0.
pub type Reading = sure(Size) | doubtful(nearest: Size, rival: Size) | unmatched(nearest: Size)

// How one color of the table can look in a picture. Paint fades unevenly, so it may have faded as
// much as the picture has in general, or less.
pub data Swatch { unfaded: Rgb, half_faded: Rgb, faded: Rgb, has_hue: Bool }

pub fn Swatch.new(color: Rgb, aging: Aging) -> Swatch {
  Swatch {
    unfaded: Aging { ..aging, fade: 0 }.apply(color),
    half_faded: Aging { ..aging, fade: aging.fade / 2 }.apply(color),
    faded: aging.apply(color),
    has_hue: has_hue(color),
  }
}

pub fn Swatch.gap_to(self, paint: Rgb) -> Int {
  min(gap(paint, @unfaded), min(gap(paint, @half_faded), gap(paint, @faded)))
}

pub data Palette { swatches: List<Swatch>, aging: Aging, doubt_margin: u8, tolerance: u16 }
  where swatches.size > 0

// Whether every other row is more than the margin farther from the paint than this one.
pub spec fn Palette.is_clearly(self, paint: Rgb, row: Int) -> Bool {
  0 <= row < @swatches.size and every other in 0..@swatches.size {
    other == row
      or is_clearly_longer(
        @swatches[other].gap_to(paint),
        @swatches[row].gap_to(paint),
        @doubt_margin,
      )
  }
}

// Whether nothing speaks against reading the paint as this row.
pub spec fn Palette.is_match(self, paint: Rgb, row: Int) -> Bool {
  @is_clearly(paint, row)
    and @is_in_reach(paint, row)
    and every other in 0..@swatches.size { other == row or not @is_halfway(paint, row, other) }
}

// Whether the row is within the tolerance, and has no hue if the paint is gray.
pub spec fn Palette.is_in_reach(self, paint: Rgb, row: Int) -> Bool {
  0 <= row < @swatches.size
    and @swatches[row].gap_to(paint) <= Int(@tolerance) * @tolerance
    and not (@swatches[row].has_hue and @aging.is_gray(paint))
}

// Whether the paint is a tie between two rows, either before or after they have faded.
pub spec fn Palette.is_halfway(self, paint: Rgb, row: Int, other: Int) -> Bool {
  0 <= row < @swatches.size
    and 0 <= other < @swatches.size
    and (is_tie(paint, @swatches[row].unfaded, @swatches[other].unfaded, @doubt_margin)
      or is_tie(paint, @swatches[row].faded, @swatches[other].faded, @doubt_margin))
}

pub fn Palette.classify(self, paint: Rgb) -> Reading {
  claim if result is :sure(row) { @is_match(paint, row) }
  claim every row in 0..@swatches.size {
    if @is_match(paint, row) { result is :sure(given) and given == row }
  }

  var nearest = 0, nearest_gap = @swatches[0].gap_to(paint)
  for row, swatch in @swatches {
    invariant 0 <= nearest < @swatches.size and nearest_gap == @swatches[nearest].gap_to(paint)
    invariant every other in 0..row { nearest_gap <= @swatches[other].gap_to(paint) }

    row_gap = swatch.gap_to(paint)
    if row_gap < nearest_gap { (nearest, nearest_gap) = (row, row_gap) }
  }

  var rival: Size? = none
  for row, swatch in @swatches {
    invariant if rival is some(other) {
      other < row and other != nearest and @is_rival(@swatches[other], @swatches[nearest], paint)
    }

    invariant if rival is none {
      every other in 0..row {
        other == nearest or not @is_rival(@swatches[other], @swatches[nearest], paint)
      }
    }

    if row == nearest or not @is_rival(swatch, @swatches[nearest], paint) { continue }
    if rival is some(other) and @swatches[other].gap_to(paint) <= swatch.gap_to(paint) { continue }
    rival = row
  }

  if rival is some(row) { return :doubtful(nearest, row) }

  // A dull purple or green is often the nearest color to a gray, but a gray has no hue to go by.
  if @swatches[nearest].has_hue and @aging.is_gray(paint) { return :unmatched(nearest) }
  if nearest_gap > gap_of(@tolerance) { :unmatched(nearest) } else { :sure(nearest) }
}

pub fn Palette.nearest_row(self, paint: Rgb) -> Size {
  match @classify(paint) {
    :sure(row) | :doubtful(row, _) | :unmatched(row) => row
  }
}

// Fading mustn't explain away a paint that's halfway between two colors. A middle gray could be a
// faded black, but it could as well be a dirty white. Nor must a lack of fading explain away one
// that has faded along with the rest of the picture.
fn Palette.is_rival(self, other: Swatch, nearest: Swatch, paint: Rgb) -> Bool {
  @is_about_as_close(other.gap_to(paint), nearest.gap_to(paint))
    or @is_torn(paint, nearest.unfaded, other.unfaded)
    or @is_torn(paint, nearest.faded, other.faded)
}

fn Palette.is_torn(self, paint: Rgb, nearest: Rgb, rival: Rgb) -> Bool {
  @is_about_as_close(gap(paint, rival), gap(paint, nearest)) and lies_between(paint, nearest, rival)
}

// Whether the rival is at most the margin farther away than the nearest color.
fn Palette.is_about_as_close(self, rival_gap: Int, nearest_gap: Int) -> Bool {
  stretch = 100 + Int(@doubt_margin)
  rival_gap * 100 * 100 <= nearest_gap * stretch * stretch
}
