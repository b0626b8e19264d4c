// Finds the dust on a scan.

import ./color { Rgb, gap }
import ./picture { Picture }
import ./regions { Regions }

// Returns, for each region, whether it has at most `size` pixels. Blur pales the corners of a tiny
// charge until they go to its field, so the pixels around it that are much like it count too.
// `scan` mustn't have been smoothed, which would pale them further.
pub fn find_specks(regions: Regions, scan: Picture, size: Size) -> List<Bool> {
  colors = regions.paints.map(paint => paint.mean())
  var counts = regions.pixel_counts()
  is_small = counts.map(count => count <= size)
  var sources = List<u32>()
  for at, region in regions.map {
    sources.clear()
    regions.frame.visit_around(at, 1, next => {
      other = regions.map[next]
      if other != region and is_small[other] and not regions.paints[other].is_linework {
        sources.push_unique(other)
      }
    })

    for speck in sources {
      field = field_at(regions, is_small, at) else break
      if is_tinted(scan.colors[at], colors[field], colors[speck]) { counts[speck] += 1 }
    }
  }

  counts.map(count => count <= size)
}

// Returns the large region that a pixel is in. Grain can make a corner into a small region of its
// own, and then it's a large one beside it.
fn field_at(regions: Regions, is_small: [Bool], at: Size) -> u32? {
  if not is_small[regions.map[at]] { return regions.map[at] }

  var field: u32? = none
  regions.frame.visit_sides(at, next => {
    if not is_small[regions.map[next]] { field = regions.map[next] }
  })

  field
}

// Whether a color is more than two fifths of the way from a field's to a speck's.
fn is_tinted(color: Rgb, field: Rgb, speck: Rgb) -> Bool {
  2 * 2 * gap(color, speck) < 3 * 3 * gap(color, field) and gap(color, speck) < gap(field, speck)
}
