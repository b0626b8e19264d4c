// Has the last word on which regions are printed as drawn lines. A line is black and unlisted, so a
// charge that was mistaken for one would go unnoticed.

import ./color { Rgb, gap_of, lightness }
import ./palette { Palette, Reading }
import ./regions { Regions }

// A color that's this near to a hue in the table is plainly paint.
const paint_reach: u16 = 30

// Returns whether each region is printed as a line, given the color and the reading of each.
pub fn confirm_lines(
  regions: Regions,
  colors: [Rgb],
  readings: [Reading],
  palette: Palette,
) -> List<Bool> {
  // A faint line has nearly the color of its field, so that color is no evidence against it.
  is_on_own_color = touches_own_color(regions, colors, readings)
  List.filled_by(colors.size, i => {
    regions.paints[i].is_linework
      and (is_on_own_color[i] or not is_plainly_colored(colors[i], readings[i], palette))
  })
}

fn is_plainly_colored(color: Rgb, reading: Reading, palette: Palette) -> Bool {
  reading is :sure(row)
    and palette.swatches[row].has_hue
    and palette.swatches[row].gap_to(color) <= gap_of(paint_reach)
}

// Returns whether each region shares a side with a painted one that has the same reading, and is
// lighter by more than grain could explain.
fn touches_own_color(regions: Regions, colors: [Rgb], readings: [Reading]) -> List<Bool> {
  var touches = List.filled(readings.size, false)
  for at, region in regions.map {
    if not regions.paints[region].is_linework { continue }

    regions.frame.visit_sides(at, next => {
      other = regions.map[next]
      if not regions.paints[other].is_linework
          and readings[other] == readings[region]
          and lightness(colors[other]) >= lightness(colors[region]) + 10 {
        touches[region] = true
      }
    })
  }

  touches
}
