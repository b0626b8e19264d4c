// Finds the dust on a scan.

import ./color { Rgb, gap }
import ./picture { Picture }
import ./regions { Regions }

// Returns, for each region, whether it has at most `size` pixels. Blur pales the corners of a tiny
// charge until they go to its field, so the pixels around it that are much like it count too.
// `scan` mustn't have been smoothed, which would pale them further.
pub fn find_specks(regions: Regions, scan: Picture, size: Size) -> List<Bool> {
  colors = regions.paints.map(paint => paint.mean())
  var counts = regions.pixel_counts()
  grounds = find_grounds(regions, counts, size)
  var corners = Set<(u32, Size)>()
  for at, region in regions.map {
    :one(field) = grounds[region] else continue

    // One that's only a few specks large is the rim of a blurred charge, and this is its core.
    if counts[field] / 4 <= size { continue }

    regions.frame.visit_around(at, 1, next => {
      if regions.map[next] != region
          and is_tinted(scan.colors[next], colors[field], colors[region]) {
        corners.add((region, next))
      }
    })
  }

  for (region, _) in corners { counts[region] += 1 }
  counts.map(count => count <= size)
}

// The larger regions that a small one touches. A tiny charge touches only its field, while a scrap
// of a charge touches the rest of that charge too.
type Ground = nothing | one(u32) | several

// Only looks at regions of at most `size` pixels. Of two equals, the first counts as larger.
fn find_grounds(regions: Regions, counts: [Int], size: Size) -> List<Ground> {
  var grounds = List.filled(counts.size, Ground.nothing)
  for at, region in regions.map {
    if counts[region] > size { continue }

    regions.frame.visit_around(at, 1, next => {
      other = regions.map[next]
      if (counts[other], region) > (counts[region], other) and grounds[region] != :one(other) {
        grounds[region] = if grounds[region] == :nothing { :one(other) } else { :several }
      }
    })
  }

  grounds
}

// Whether a color is more than two fifths of the way from a field's to a speck's.
fn is_tinted(color: Rgb, field: Rgb, speck: Rgb) -> Bool {
  2 * 2 * gap(color, speck) < 3 * 3 * gap(color, field) and gap(color, speck) < gap(field, speck)
}
