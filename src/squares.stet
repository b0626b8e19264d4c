// What it means for a square to fit in an area. This is only for claims.

import ./picture { Point }

// Each pixel's area, row by row, and whether it's taken. If `is_taken` is empty, none is.
pub spec data Grid { width: Int, map: [u32], is_taken: [Bool] }

// Whether a square of this side fits somewhere in the area, and no larger one does.
pub spec fn Grid.is_largest(self, area: Int, side: Int) -> Bool {
  @fits(area, side) and every larger: Int { larger <= side or not @fits(area, larger) }
}

// Whether a point is the middle of the first of an area's largest squares, with halves rounded
// down.
pub spec fn Grid.is_middle(self, area: Int, point: Point) -> Bool {
  opaque
  @width > 0 and any corner in 0..@map.size {
    any side: Int {
      @is_first_largest(area, corner, side)
        and point.x == corner % @width - side + 1 + (side - 1) / 2
        and point.y == corner / @width - side + 1 + (side - 1) / 2
    }
  }
}

pub spec fn Grid.is_first_largest(self, area: Int, corner: Int, side: Int) -> Bool {
  0 <= corner < @map.size
    and @map[corner] == area
    and @has_corner(corner, side)
    and every other in 0..@map.size {
      @map[other] != area or not @has_corner(other, if other < corner { side } else { side + 1 })
    }
}

pub spec fn Grid.is_roomier(self, area: Int, other: Int) -> Bool {
  opaque
  any side: Int { @fits(area, side) and not @fits(other, side) }
}

pub spec fn Grid.has_pixel(self, area: Int) -> Bool {
  any at in 0..@map.size { @map[at] == area }
}

pub spec fn Grid.fits(self, area: Int, side: Int) -> Bool {
  side <= 0 or any corner in 0..@map.size { @map[corner] == area and @has_corner(corner, side) }
}

// Whether a pixel is the bottom right corner of a square that fits in its area.
pub spec fn Grid.has_corner(self, at: Int, side: Int) -> Bool {
  opaque
  @width > 0 and 0 <= at < @map.size and @is_square(@map[at], at % @width, at / @width, side)
}

spec fn Grid.is_square(self, area: Int, right: Int, bottom: Int, side: Int) -> Bool {
  every y in bottom - side + 1..bottom + 1 {
    every x in right - side + 1..right + 1 { @is_free(area, x, y) }
  }
}

pub spec fn Grid.is_free(self, area: Int, x: Int, y: Int) -> Bool {
  opaque
  at = y * @width + x
  0 <= x < @width and 0 <= y and 0 <= at < @map.size and @map[at] == area and not @takes(at)
}

pub spec fn Grid.takes(self, at: Int) -> Bool { 0 <= at < @is_taken.size and @is_taken[at] }

// Whether the pixels to the left, above and between those are in the same area as this one.
pub spec fn Grid.is_backed(self, at: Int) -> Bool {
  0 < @width < at < @map.size
    and at % @width > 0
    and @map[at - 1] == @map[at]
    and @map[at - @width] == @map[at]
    and @map[at - @width - 1] == @map[at]
}

// A square is made of its corner and three smaller squares that overlap.
pub proof fn corner_splits(grid: Grid, at: Int, side: Int) {
  require grid.width > 0, 0 <= at < grid.map.size

  claim grid.has_corner(at, side)
    == (side <= 0
      or (not grid.takes(at)
        and (side == 1
          or (grid.is_backed(at)
            and grid.has_corner(at - 1, side - 1)
            and grid.has_corner(at - grid.width, side - 1)
            and grid.has_corner(at - grid.width - 1, side - 1)))))

  (area, x, y) = (grid.map[at], at % grid.width, at / grid.width)
  square_splits(grid, area, x, y, side)
}

proof fn square_splits(grid: Grid, area: Int, x: Int, y: Int, side: Int) {
  claim if side == 1 { grid.is_square(area, x, y, side) == grid.is_free(area, x, y) }
  claim if side > 1 {
    grid.is_square(area, x, y, side)
      == (grid.is_free(area, x, y)
        and grid.is_square(area, x - 1, y, side - 1)
        and grid.is_square(area, x, y - 1, side - 1)
        and grid.is_square(area, x - 1, y - 1, side - 1))
  }

  claim if side > 1 and grid.is_square(area, x, y, side) {
    grid.is_free(area, x - 1, y)
      and grid.is_free(area, x, y - 1)
      and grid.is_free(area, x - 1, y - 1)
  }
}

pub proof fn middle_is_inside(grid: Grid, area: Int, corner: Int, side: Int, point: Point) {
  require grid.width > 0, grid.is_taken.is_empty(), grid.is_first_largest(area, corner, side)
  require point.x == corner % grid.width - side / 2, point.y == corner / grid.width - side / 2

  claim grid.is_middle(area, point) and grid.is_free(area, point.x, point.y)

  // The corner is a square by itself, so the largest one isn't empty, and holds its middle.
  corner_splits(grid, corner, side + 1)
  prove side > 0
  prove grid.is_square(area, corner % grid.width, corner / grid.width, side)
}

pub proof fn smaller_square_fits(grid: Grid, area: Int, small: Int, large: Int) {
  claim if small <= large and grid.fits(area, large) { grid.fits(area, small) }
}
