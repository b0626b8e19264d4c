// Measures how much room each area has, and chooses a spacing that fits in it.

import ./pattern { Spacing }
import ./regions { Regions }

// Returns, for each region, the side of the largest square that lies wholly on its free pixels.
pub fn largest_squares(regions: Regions, is_free: fn(Size) -> Bool) -> List<Size> {
  width = regions.frame.width
  map = regions.map
  var largest = List<Size>.filled(regions.paints.size, 0)

  // These hold the side of the largest square that has its bottom right corner at each pixel.
  var above = List<Size>.filled(width, 0), sides = List<Size>.filled(width, 0)
  for y in 0..regions.frame.height {
    for x in 0..width {
      at = y * width + x
      region = map[at]
      if not is_free(at) {
        sides[x] = 0
      } else if x > 0
          and y > 0
          and map[at - 1] == region
          and map[at - width] == region
          and map[at - width - 1] == region {
        sides[x] = 1 + min(sides[x - 1], min(above[x], above[x - 1]))
      } else {
        sides[x] = 1
      }

      largest[region] = max(largest[region], sides[x])
    }

    swap(edit above, edit sides)
  }

  largest
}

// An area has to show a pattern's step three times. With fewer, the marks only blur its shape.
pub fn holds(room: Size, spacing: Spacing) -> Bool { room >= 3 * spacing }

// Returns the widest of the spacings that a square of side `room` holds.
pub fn choose_spacing(spacings: [Spacing], room: Size) -> Spacing? {
  claim (result is none) == every spacing in spacings { room < 3 * spacing }
  claim if result is some(chosen) {
    spacings.has(chosen)
      and room >= 3 * chosen
      and every spacing in spacings { spacing <= chosen or room < 3 * spacing }
  }

  spacings.filter(spacing => holds(room, spacing)).max()
}
