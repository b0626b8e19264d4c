// Finds the dust on a scan.

import ./color { Rgb, distance_toward, gap }
import ./edges { steps }
import ./linework { is_inked }
import ./palette { Palette }
import ./picture { Picture }
import ./regions { Regions }

// Returns, for each region, whether it has at most `size` pixels. Blur pales the corners of a tiny
// charge until they go to its field, and gives a speck a halo. So a region that lies on one field
// is judged by the pixels that it has tinted. `scan` mustn't have been smoothed, which would blur
// it more.
pub fn find_specks(regions: Regions, scan: Picture, size: Size, palette: Palette) -> List<Bool> {
  colors = regions.paints.map(paint => paint.mean())
  counts = regions.pixel_counts()
  grounds = find_grounds(regions, counts, size)
  var spots = Map<(u32, u32), Set<Size>>()
  for at, region in regions.map {
    :one(field) = grounds[region] else continue

    // One that's only a few specks large is the rim of a blurred charge, and this is its core.
    if counts[field] / 4 <= size { continue }

    // A scrap of a faint line tints as much as a tiny charge does, but the line goes on beyond it.
    if counts[region] <= size
        and is_inked(colors[region], colors[field], palette)
        and is_on_streak(scan, at, colors[field], colors[region]) {
      continue
    }

    edit spot = spots.get_or_insert((region, field), Set())
    spot.add(at)
    regions.frame.visit_around(at, 1, next => {
      if is_tinted(scan.colors[next], colors[field], colors[region]) { spot.add(next) }
    })
  }

  var is_speck = counts.map(count => count <= size)
  for (region, field), spot in spots {
    pixels = spot.map(at => scan.colors[at])
    tints = pixels.map(pixel => distance_toward(pixel, colors[field], colors[region]))
    is_speck[region] = spot.size <= size
      or is_mostly_halo(tints, size + 1)
      or (counts[region] <= size and not shows_paint(pixels, colors[field], palette))
  }

  is_speck
}

// Whether a speck's tint runs straight on, on both sides, for farther than its blur could.
fn is_on_streak(scan: Picture, at: Size, field: Rgb, speck: Rgb) -> Bool {
  (x, y) = (at % scan.frame.width, at / scan.frame.width)
  steps.any(((right, down)) => {
    beyond = [-4, -3, 3, 4].filter_map(far => scan.frame.locate(x + right * far, y + down * far))
    beyond.count(next => is_tinted(scan.colors[next], field, speck)) >= 3
  })
}

// Whether any pixel is nearer to another color of the table than to its field. Blur leaves that
// much of a charge, but not of the finest dust, which has no core to tell from its halo.
fn shows_paint(pixels: [Rgb], field: Rgb, palette: Palette) -> Bool {
  own_row = palette.nearest_row(field)
  is_all_gray = palette.aging.is_gray(field) and pixels.all(pixel => palette.aging.is_gray(pixel))
  any row, swatch in palette.swatches {
    row != own_row
      and not (is_all_gray and swatch.has_hue)
      and pixels.any(pixel => swatch.gap_to(pixel) < gap(pixel, field))
  }
}

// How much grain may have taken from the tint of a charge's rim.
const grain_allowance = 12

// Whether the paler half of the `count` strongest tints are only blur. The halo of a speck has up
// to half of its core's tint, and the rim of a charge over two thirds. If grain could make up the
// difference, the charge wins.
fn is_mostly_halo(tints: [Int], count: Int) -> Bool {
  require 2 <= count <= tints.size

  strongest = tints.sorted_by(tint => -tint)
  (core, rim) = (strongest[..count / 2], strongest[count / 2..count])
  3 * (rim.sum() + rim.size * grain_allowance) * core.size < 2 * core.sum() * rim.size
}

// The larger regions that a small one touches. A tiny charge touches only its field, while a scrap
// of a charge touches the rest of that charge too.
type Ground = nothing | one(u32) | several

// Only looks at regions of at most `size` pixels, apart from the blur that they have absorbed. Of
// two equals, the first counts as larger.
fn find_grounds(regions: Regions, counts: [Int], size: Size) -> List<Ground> {
  var grounds = List.filled(counts.size, Ground.nothing)
  for at, region in regions.map {
    if regions.paints[region].count > size { continue }

    regions.frame.visit_around(at, 1, next => {
      other = regions.map[next]
      if (counts[other], region) > (counts[region], other) and grounds[region] != :one(other) {
        grounds[region] = if grounds[region] == :nothing { :one(other) } else { :several }
      }
    })
  }

  grounds
}

// Whether a color is more than two fifths of the way from a field's to a speck's.
fn is_tinted(color: Rgb, field: Rgb, speck: Rgb) -> Bool {
  2 * 2 * gap(color, speck) < 3 * 3 * gap(color, field) and gap(color, speck) < gap(field, speck)
}
