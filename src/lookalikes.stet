// Lookalikes are two large paints that touch and would be given one tincture, though they're far
// apart and at least one is an odd shade of it. A scan can't say whether that one is a charge or
// shading, so it's left for somebody to look at.

import ./borders
import ./color { Rgb, gap, gap_of }
import ./palette { Palette, Reading, Swatch }
import ./regions { Regions }
import ./room { find_wider }
import ./rules
import ./squares { Grid }

// Colors that are no farther apart than this are ordinary shades of one paint.
const shade_reach: u16 = 40

// Whether a color is far from the row that it's nearest to.
pub fn is_odd_shade(color: Rgb, palette: Palette) -> Bool {
  is_odd_shade_of(color, palette.nearest_row(color), palette)
}

// A gray is only a dirty white or black, however far from those it is.
pub fn is_odd_shade_of(color: Rgb, row: Int, palette: Palette) -> Bool {
  swatch = palette.swatches[row]
  swatch.gap_to(color) > gap_of(shade_reach)
    and (swatch.has_hue or not palette.aging.is_gray(color))
}

// Whether two colors are too unlike to be hatched as one paint, even if they're read the same.
pub fn are_two_paints(a: Rgb, b: Rgb, palette: Palette) -> Bool {
  gap(a, b) > gap_of(shade_reach) and (is_odd_shade(a, palette) or is_odd_shade(b, palette))
}

// Whether two large areas of these colors would be lookalikes, if they touched.
fn can_be_lookalikes(a: Rgb, b: Rgb, palette: Palette) -> Bool {
  palette.classify(a) is :sure(row)
    and palette.classify(b) == :sure(row)
    and are_two_paints(a, b, palette)
}

// Whether a region is a clear match for a row but far from it, and has a lookalike.
pub spec fn is_withheld(
  grid: Grid,
  colors: [Rgb],
  palette: Palette,
  widest_patch: Int,
  region: Int,
  row: Int,
) -> Bool {
  opaque
  0 <= region < colors.size
    and palette.is_match(colors[region], row)
    and is_odd_shade_of(colors[region], row, palette)
    and any other in 0..colors.size {
      palette.is_match(colors[other], row)
        and rules.stands_out(grid, colors, widest_patch, region, other)
    }
}

spec fn are_lookalikes(
  grid: Grid,
  colors: [Rgb],
  palette: Palette,
  widest_patch: Int,
  a: Int,
  b: Int,
) -> Bool {
  0 <= a < colors.size
    and 0 <= b < colors.size
    and grid.fits(a, widest_patch + 1)
    and grid.fits(b, widest_patch + 1)
    and can_be_lookalikes(colors[a], colors[b], palette)
}

// Returns a lookalike for each region that has one. Both hold a square wider than `widest_patch`.
fn find_lookalikes(
  regions: Regions,
  colors: [Rgb],
  palette: Palette,
  widest_patch: Size,
) -> List<u32?> {
  spec grid = Grid { width: regions.frame.width, map: regions.map, is_taken: [] }

  require colors.size == regions.paints.size

  claim result.size == colors.size
  claim every i, found in result {
    if found is some(other) {
      are_lookalikes(grid, colors, palette, widest_patch, i, other)
        and borders.adjoins(grid, i, other)
    } else {
      every other in 0..colors.size {
        not (are_lookalikes(grid, colors, palette, widest_patch, i, other)
          and borders.adjoins(grid, i, other))
      }
    }
  }

  is_large = find_wider(regions.layout(), widest_patch)
  var lookalikes = List<u32?>.filled(colors.size, none)
  for at, region in regions.map {
    invariant every i, found in lookalikes {
      if found is some(other) {
        are_lookalikes(grid, colors, palette, widest_patch, i, other)
          and borders.adjoins(grid, i, other)
      }
    }

    invariant every done in 0..at {
      every other in 0..colors.size {
        if are_lookalikes(grid, colors, palette, widest_patch, regions.map[done], other)
            and borders.touches(grid, done, other) {
          lookalikes[regions.map[done]] is not none
        }
      }
    }

    if not is_large[region] { continue }

    regions.frame.visit_sides(at, next => {
      other = regions.map[next]
      if other != region
          and is_large[other]
          and can_be_lookalikes(colors[region], colors[other], palette) {
        lookalikes[region] = other
      }
    })
  }

  lookalikes
}

// Reads each region by its color, except that an odd shade with a lookalike is unmatched.
pub fn read_regions(
  regions: Regions,
  colors: [Rgb],
  palette: Palette,
  widest_patch: Size,
) -> List<Reading> {
  spec grid = Grid { width: regions.frame.width, map: regions.map, is_taken: [] }

  require colors.size == regions.paints.size

  claim result.size == colors.size
  claim every i, reading in result {
    if reading is :sure(row) { palette.is_match(colors[i], row) }
  }

  claim every i, reading in result {
    every row in 0..palette.swatches.size {
      if is_withheld(grid, colors, palette, widest_patch, i, row) {
        reading is :unmatched(named) and named == row
      } else {
        (reading is :sure(given) and given == row) == palette.is_match(colors[i], row)
      }
    }
  }

  lookalikes = find_lookalikes(regions, colors, palette, widest_patch)
  List.filled_by(colors.size, i => {
    reading = palette.classify(colors[i])
    if reading is :sure(row)
        and lookalikes[i] is not none
        and is_odd_shade_of(colors[i], row, palette) {
      Reading.unmatched(row)
    } else {
      reading
    }
  })
}
