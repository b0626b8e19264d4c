// The rules on how the areas of a first plate are read. This is only for claims.

import ../hatching { Options, Tincture }
import ./color { has_hue }
import ./matches { aged_gap, is_clear_match, is_made_from, is_odd_one_out, palette_agrees }
import ./palette { Palette }
import ./plate { Plate }
import ./rules { grid_of, is_clearly_longer, lies_on, tincture_of }

// An area that isn't a drawn line is given a tincture exactly when that's a clear match. The one
// exception is an odd shade beside a lookalike, which is unmatched.
pub spec fn reads_clear_matches(plate: Plate, tinctures: [Tincture], options: Options) -> Bool {
  every i, area in plate.areas {
    every row in 0..tinctures.size {
      if is_odd_one_out(plate, i, row, tinctures, options) {
        area.treatment is :unmatched(named) and named == row
      } else {
        area.treatment == :linework
          or (tincture_of(area.treatment) == row)
            == is_clear_match(area.color, row, tinctures, plate.aging, options)
      }
    }
  }
}

// No area is given a tincture while another is about as close.
pub spec fn settles_no_doubt(plate: Plate, tinctures: [Tincture], doubt_margin: Int) -> Bool {
  every area in plate.areas {
    if tincture_of(area.treatment) is some(row) {
      row < tinctures.size and every other in 0..tinctures.size {
        other == row
          or is_clearly_longer(
            aged_gap(area.color, tinctures[other], plate.aging),
            aged_gap(area.color, tinctures[row], plate.aging),
            doubt_margin,
          )
      }
    }
  }
}

// A gray area is never given a tincture that has a hue.
pub spec fn gives_gray_no_hue(plate: Plate, tinctures: [Tincture]) -> Bool {
  every area in plate.areas {
    if tincture_of(area.treatment) is some(row) and plate.aging.is_gray(area.color) {
      row < tinctures.size and not has_hue(tinctures[row].color)
    }
  }
}

// A drawn line is nowhere wider than two pens and a fringe, and without a pen there are none.
pub spec fn has_only_thin_lines(plate: Plate, options: Options) -> Bool {
  every i, area in plate.areas {
    if area.treatment == :linework {
      options.pen_width > 0
        and not grid_of(plate).fits(i, 2 * options.pen_width + options.fringe_width + 1)
    }
  }
}

// An area that's plainly of a hue is a drawn line only if it lies on a lighter area of that hue.
pub spec fn takes_no_hue_for_ink(plate: Plate, tinctures: [Tincture], options: Options) -> Bool {
  every i, area in plate.areas {
    every row, tincture in tinctures {
      if area.treatment == :linework
          and has_hue(tincture.color)
          and is_clear_match(area.color, row, tinctures, plate.aging, options)
          and aged_gap(area.color, tincture, plate.aging) <= 30 * 30 {
        lies_on(grid_of(plate), plate.areas, i, row)
      }
    }
  }
}

// `engrave` states that last rule of a palette, which comes to the same thing.
pub proof fn limits_on_ink_agree(
  plate: Plate,
  palette: Palette,
  tinctures: [Tincture],
  options: Options,
) {
  require is_made_from(palette, tinctures, options), plate.aging == palette.aging
  require every i, area in plate.areas {
    every row, swatch in palette.swatches {
      if area.treatment == :linework
          and palette.is_match(area.color, row)
          and swatch.has_hue
          and swatch.gap_to(area.color) <= 30 * 30 {
        lies_on(grid_of(plate), plate.areas, i, row)
      }
    }
  }

  claim takes_no_hue_for_ink(plate, tinctures, options)

  palette_agrees(palette, tinctures, options)
}
