// Measures how much room each area has, and chooses a spacing that fits in it.

import ./layout { Layout }
import ./pattern { Spacing }
import ./picture { Point, Side }
import ./squares { Grid, corner_splits, middle_is_inside }

// Returns, for each region, the side of the largest square in it that has no taken pixel. If
// `is_taken` is empty, none is.
pub fn largest_squares(layout: Layout, is_taken: [Bool] = []) -> List<Size> {
  spec grid = Grid { width: layout.frame.width, map: layout.map, is_taken }

  claim result.size == layout.region_count
  claim every region, side in result { grid.is_largest(region, side) }

  sides = square_sides(layout, is_taken)
  var largest = List<Size>.filled(layout.region_count, 0)
  for at, side in sides {
    invariant every region, found in largest { grid.fits(region, found) }
    invariant every done in 0..at {
      layout.map[done] < largest.size and sides[done] <= largest[layout.map[done]]
    }

    region = layout.map[at]
    largest[region] = max(largest[region], side)
  }

  largest
}

// Returns the middle of each region's largest square, with halves rounded down. Of equal squares it
// takes the topmost, and then the leftmost.
pub fn find_middles(layout: Layout) -> List<Point> {
  spec grid = Grid { width: layout.frame.width, map: layout.map, is_taken: [] }

  claim result.size == layout.region_count
  claim every region, point in result {
    if grid.has_pixel(region) {
      grid.is_middle(region, point) and grid.is_free(region, point.x, point.y)
    }
  }

  sides = square_sides(layout)
  prove every at in 0..sides.size { sides[at] > 0 } by { corner_splits(grid, at, 1) }

  var largest = List.filled(layout.region_count, Square { corner: 0, side: 0 })
  for corner, side in sides {
    invariant every i, found in largest {
      found.side == 0
        or (found.corner < corner
          and layout.map[found.corner] == i
          and sides[found.corner] == found.side)
    }

    invariant every done in 0..corner {
      layout.map[done] < largest.size and largest[layout.map[done]].beats(done, sides[done])
    }

    region = layout.map[corner]
    if side > largest[region].side { largest[region] = Square { corner, side } }
  }

  middles = largest.map(square => square.middle(layout.frame.width))
  prove every i, point in middles {
    if grid.has_pixel(i) {
      grid.is_middle(i, point) and grid.is_free(i, point.x, point.y)
    }
  } by {
    middle_is_inside(grid, i, largest[i].corner, largest[i].side, point)
  }

  middles
}

// `corner` is the position of its bottom right pixel.
data Square { corner: Size, side: u16 }

spec fn Square.beats(self, corner: Int, side: Int) -> Bool {
  @side > side or (@side == side and @corner <= corner)
}

fn Square.middle(self, width: Side) -> Point {
  Point { x: @corner % width - @side / 2, y: @corner / width - @side / 2 }
}

// Returns whether each region holds a square that's wider than `width`.
pub fn find_wider(layout: Layout, width: Size) -> List<Bool> {
  spec grid = Grid { width: layout.frame.width, map: layout.map, is_taken: [] }

  claim result.size == layout.region_count
  claim every region, is_wider in result { is_wider == grid.fits(region, width + 1) }

  largest_squares(layout).map(side => side > width)
}

// Returns, for each pixel, the side of the largest square that has its bottom right corner there,
// lies in one region and has no taken pixel.
pub fn square_sides(layout: Layout, is_taken: [Bool] = []) -> List<u16> {
  spec grid = Grid { width: layout.frame.width, map: layout.map, is_taken }

  claim result.size == layout.map.size
  claim every at in 0..result.size {
    every side: Int { grid.has_corner(at, side) == (side <= result[at]) }
  }

  width = layout.frame.width
  map = layout.map
  var sides = List<u16>.filled(map.size, 0)
  for at, region in map {
    invariant every done in 0..at {
      every side: Int { grid.has_corner(done, side) == (side <= sides[done]) }
    }

    if not is_taken.is_empty() and is_taken[at] {
      sides[at] = 0
    } else if at % width > 0
        and at >= width
        and map[at - 1] == region
        and map[at - width] == region
        and map[at - width - 1] == region {
      sides[at] = 1 + min(sides[at - 1], min(sides[at - width], sides[at - width - 1]))
    } else {
      sides[at] = 1
    }

    prove every side: Int { grid.has_corner(at, side) == (side <= sides[at]) } by {
      corner_splits(grid, at, side)
    }
  }

  sides
}

// An area has to show a pattern's step three times. With fewer, the marks only blur its shape.
pub fn holds(room: Size, spacing: Spacing) -> Bool { room >= 3 * spacing }

// Returns the widest of the spacings that a square of side `room` holds.
pub fn choose_spacing(spacings: [Spacing], room: Size) -> Spacing? {
  claim (result is none) == every spacing in spacings { room < 3 * spacing }
  claim if result is some(chosen) {
    spacings.has(chosen)
      and room >= 3 * chosen
      and every spacing in spacings { spacing <= chosen or room < 3 * spacing }
  }

  spacings.filter(spacing => holds(room, spacing)).max()
}
