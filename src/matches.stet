// What it means for a color to match a row of the caller's table. This is only for claims.

import ../hatching { Options, Tincture }
import ./aging { Aging }
import ./color { Rgb, has_hue }
import ./lookalikes { is_withheld }
import ./palette { Palette, Swatch }
import ./plate { Plate }
import ./rules { grid_of, is_clearly_longer, is_tie, squared_distance, stands_out }

// Whether a row is within the tolerance of a color, isn't a hue for a gray, and has no rival.
pub spec fn is_clear_match(
  color: Rgb,
  row: Int,
  tinctures: [Tincture],
  aging: Aging,
  options: Options,
) -> Bool {
  0 <= row < tinctures.size
    and aged_gap(color, tinctures[row], aging) <= Int(options.tolerance) * options.tolerance
    and not (has_hue(tinctures[row].color) and aging.is_gray(color))
    and every other in 0..tinctures.size {
      other == row
        or (is_clearly_longer(
          aged_gap(color, tinctures[other], aging),
          aged_gap(color, tinctures[row], aging),
          options.doubt_margin,
        ) and not is_halfway(color, tinctures[row], tinctures[other], aging, options.doubt_margin))
    }
}

// Whether an area is a clear match for a row but is more than 40 from it, isn't gray, and stands
// out from another area that's a clear match for it.
pub spec fn is_odd_one_out(
  plate: Plate,
  area: Int,
  row: Int,
  tinctures: [Tincture],
  options: Options,
) -> Bool {
  opaque
  colors = plate.areas.map(each => each.color)
  0 <= area < colors.size
    and is_clear_match(colors[area], row, tinctures, plate.aging, options)
    and not plate.aging.is_gray(colors[area])
    and aged_gap(colors[area], tinctures[row], plate.aging) > 40 * 40
    and any other in 0..colors.size {
      is_clear_match(colors[other], row, tinctures, plate.aging, options)
        and stands_out(
          grid_of(plate),
          colors,
          2 * options.pen_width + options.fringe_width,
          area,
          other,
        )
    }
}

// Whether a color lies between two tinctures and isn't clearly nearer to the first, either as they
// were before any fading, or as they are on the scan.
spec fn is_halfway(
  color: Rgb,
  first: Tincture,
  second: Tincture,
  aging: Aging,
  margin: Int,
) -> Bool {
  opaque
  unfaded = Aging { ..aging, fade: 0 }
  is_tie(color, unfaded.apply(first.color), unfaded.apply(second.color), margin)
    or is_tie(color, aging.apply(first.color), aging.apply(second.color), margin)
}

// The squared distance to a tincture that has faded as the scan has, half as much, or not at all.
pub spec fn aged_gap(color: Rgb, tincture: Tincture, aging: Aging) -> Int {
  opaque

  // With no aging, it's the plain distance to the caller's own color.
  claim if aging == (Aging {}) { result == squared_distance(color, tincture.color) }

  unfaded = squared_distance(color, Aging { ..aging, fade: 0 }.apply(tincture.color))
  half_faded =
    squared_distance(color, Aging { ..aging, fade: aging.fade / 2 }.apply(tincture.color))
  min(min(unfaded, half_faded), squared_distance(color, aging.apply(tincture.color)))
}

pub spec fn is_made_from(palette: Palette, tinctures: [Tincture], options: Options) -> Bool {
  palette.doubt_margin == options.doubt_margin
    and palette.tolerance == options.tolerance
    and palette.swatches.size == tinctures.size
    and every row, tincture in tinctures {
      palette.swatches[row] == Swatch(tincture.color, palette.aging)
    }
}

// A palette that was made from the caller's table and options has the same matches and gaps.
pub proof fn palette_agrees(palette: Palette, tinctures: [Tincture], options: Options) {
  require is_made_from(palette, tinctures, options)

  claim every color: Rgb {
    every row in 0..tinctures.size {
      palette.is_match(color, row) == is_clear_match(color, row, tinctures, palette.aging, options)
    }
  } by {
    row_agrees(palette, tinctures, options, color, row)
  }

  claim every color: Rgb {
    every row, tincture in tinctures {
      palette.swatches[row].gap_to(color) == aged_gap(color, tincture, palette.aging)
    }
  }
}

// It has the same exceptions too.
pub proof fn exceptions_agree(
  plate: Plate,
  palette: Palette,
  tinctures: [Tincture],
  options: Options,
) {
  spec colors = plate.areas.map(each => each.color)
  spec widest_patch = 2 * options.pen_width + options.fringe_width

  require is_made_from(palette, tinctures, options), plate.aging == palette.aging

  claim every area in 0..plate.areas.size {
    every row in 0..tinctures.size {
      is_odd_one_out(plate, area, row, tinctures, options)
        == is_withheld(grid_of(plate), colors, palette, widest_patch, area, row)
    }
  }

  palette_agrees(palette, tinctures, options)
}

proof fn row_agrees(
  palette: Palette,
  tinctures: [Tincture],
  options: Options,
  color: Rgb,
  row: Int,
) {
  require is_made_from(palette, tinctures, options), 0 <= row < tinctures.size

  claim palette.is_match(color, row)
    == is_clear_match(color, row, tinctures, palette.aging, options)

  prove every other in 0..tinctures.size {
    palette.swatches[other].gap_to(color) == aged_gap(color, tinctures[other], palette.aging)
  }

  prove every other in 0..tinctures.size {
    palette.is_halfway(color, row, other)
      == is_halfway(color, tinctures[row], tinctures[other], palette.aging, options.doubt_margin)
  }
}
