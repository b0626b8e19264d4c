// Measures how much room each area has, and chooses a spacing that fits in it.

import ./pattern { Spacing }
import ./regions { Regions }

// Returns, for each region, the side of the largest square in it that has no taken pixel.
pub fn largest_free_squares(regions: Regions, is_taken: [Bool]) -> List<Size> {
  var largest = List<Size>.filled(regions.paints.size, 0)
  for at, side in square_sides(regions, is_taken) {
    region = regions.map[at]
    largest[region] = max(largest[region], side)
  }

  largest
}

// Returns, for each region, the side of the largest square in it.
pub fn largest_squares(regions: Regions) -> List<Size> {
  largest_free_squares(regions, List.filled(regions.map.size, false))
}

// Returns, for each pixel, the side of the largest square that has its bottom right corner there,
// lies in one region and has no taken pixel.
pub fn square_sides(regions: Regions, is_taken: [Bool]) -> List<u16> {
  width = regions.frame.width
  map = regions.map
  var sides = List<u16>.filled(map.size, 0)
  for at, region in map {
    if is_taken[at] {
      sides[at] = 0
    } else if at % width > 0
        and at >= width
        and map[at - 1] == region
        and map[at - width] == region
        and map[at - width - 1] == region {
      sides[at] = 1 + min(sides[at - 1], min(sides[at - width], sides[at - width - 1]))
    } else {
      sides[at] = 1
    }
  }

  sides
}

// An area has to show a pattern's step three times. With fewer, the marks only blur its shape.
pub fn holds(room: Size, spacing: Spacing) -> Bool { room >= 3 * spacing }

// Returns the widest of the spacings that a square of side `room` holds.
pub fn choose_spacing(spacings: [Spacing], room: Size) -> Spacing? {
  claim (result is none) == every spacing in spacings { room < 3 * spacing }
  claim if result is some(chosen) {
    spacings.has(chosen)
      and room >= 3 * chosen
      and every spacing in spacings { spacing <= chosen or room < 3 * spacing }
  }

  spacings.filter(spacing => holds(room, spacing)).max()
}
