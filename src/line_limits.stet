// Has the last word on which regions are printed as drawn lines. A line is black and unlisted, so a
// charge that was mistaken for one would go unnoticed.

import ./borders
import ./color { Rgb, gap_of, lightness }
import ./palette { Palette, Reading }
import ./regions { Regions }
import ./room { largest_squares }
import ./squares { Grid }

// A clear match for a hue is plainly paint if it's this near to it.
const close_match_reach: u16 = 30

// Returns whether each region is printed as a line, given the color and the reading of each.
pub fn confirm_lines(
  regions: Regions,
  colors: [Rgb],
  readings: [Reading],
  palette: Palette,
  widest: Size,
) -> List<Bool> {
  spec grid = Grid { width: regions.frame.width, map: regions.map, is_taken: [] }

  require colors.size == regions.paints.size, readings.size == colors.size
  proved require every reading in readings {
    if reading is :sure(row) { row < palette.swatches.size }
  }

  claim result.size == colors.size
  claim every i, is_line in result {
    if is_line {
      regions.paints[i].is_linework and widest > 0 and not grid.fits(i, widest + 1)
    }
  }

  claim every i, is_line in result {
    if is_line and closely_matches_hue(colors[i], readings[i], palette) {
      any field in 0..colors.size {
        is_own_field(regions, colors, readings, i, field) and borders.adjoins(grid, i, field)
      }
    }
  }

  widths = largest_squares(regions.layout())

  // A faint line has nearly the color of its field, so that color is no evidence against it.
  fields = find_own_fields(regions, colors, readings)
  List.filled_by(colors.size, i => {
    regions.paints[i].is_linework
      and 0 < widths[i] <= widest
      and (fields[i] is not none or not closely_matches_hue(colors[i], readings[i], palette))
  })
}

// This overrules the finding of a line, so unlike `could_be_thin_charge` in slivers.stet, it needs
// a clear match. It goes for a region of any width.
fn closely_matches_hue(color: Rgb, reading: Reading, palette: Palette) -> Bool {
  reading is :sure(row)
    and palette.swatches[row].has_hue
    and palette.swatches[row].gap_to(color) <= gap_of(close_match_reach)
}

// Returns, for each line, a painted region that shares a side with it, has the same reading, and is
// lighter by more than grain could explain.
fn find_own_fields(regions: Regions, colors: [Rgb], readings: [Reading]) -> List<u32?> {
  spec grid = Grid { width: regions.frame.width, map: regions.map, is_taken: [] }

  claim every line, found in result {
    if found is some(field) {
      is_own_field(regions, colors, readings, line, field) and borders.adjoins(grid, line, field)
    }
  }

  var fields = List<u32?>.filled(readings.size, none)
  for at, region in regions.map {
    invariant every line, found in fields {
      if found is some(field) {
        is_own_field(regions, colors, readings, line, field) and borders.adjoins(grid, line, field)
      }
    }

    if not regions.paints[region].is_linework { continue }

    regions.frame.visit_sides(at, next => {
      other = regions.map[next]
      if is_own_field(regions, colors, readings, region, other) { fields[region] = other }
    })
  }

  fields
}

fn is_own_field(
  regions: Regions,
  colors: [Rgb],
  readings: [Reading],
  line: Size,
  field: Size,
) -> Bool {
  not regions.paints[field].is_linework
    and readings[field] == readings[line]
    and lightness(colors[field]) >= lightness(colors[line]) + 10
}
