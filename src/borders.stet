// Where the outlines belong. This is only for claims.

import ./squares { Grid }

// The areas, whether each is printed in solid black, and the thickness of the outlines.
pub spec data Borders { grid: Grid, is_solid: [Bool], thickness: Int }

// A pixel is outlined if it's under a round pen whose center is just across a border that its own
// area bears.
pub spec fn Borders.is_outlined(self, at: Int) -> Bool {
  any center in 0..@grid.map.size { @inks(center, at) }
}

pub spec fn Borders.inks(self, center: Int, at: Int) -> Bool {
  map = @grid.map
  0 <= at < map.size
    and 0 <= center < map.size
    and is_under_pen(@grid.width, center, at, @thickness)
    and @bears(map[at], map[center])
    and touches(@grid, center, map[at])
}

// The roomier area bears the outline, or else the first. A solid neighbor needs none.
pub spec fn Borders.bears(self, area: Int, neighbor: Int) -> Bool {
  opaque
  0 <= neighbor < @is_solid.size
    and not @is_solid[neighbor]
    and (@grid.is_roomier(area, neighbor)
      or (area < neighbor and not @grid.is_roomier(neighbor, area)))
}

pub spec fn adjoins(grid: Grid, area: Int, other: Int) -> Bool {
  opaque
  any at in 0..grid.map.size { grid.map[at] == area and touches(grid, at, other) }
}

// Whether a pixel shares a side with one of an area's.
pub spec fn touches(grid: Grid, at: Int, area: Int) -> Bool {
  width = grid.width
  width > 0
    and (is_in(grid, at - width, area)
      or is_in(grid, at + width, area)
      or (at % width > 0 and is_in(grid, at - 1, area))
      or (at % width + 1 < width and is_in(grid, at + 1, area)))
}

spec fn is_in(grid: Grid, at: Int, area: Int) -> Bool {
  0 <= at < grid.map.size and grid.map[at] == area
}

pub spec fn is_under_pen(width: Int, center: Int, at: Int, radius: Int) -> Bool {
  opaque
  width > 0 and is_within(at % width - center % width, at / width - center / width, radius)
}

spec fn is_within(across: Int, down: Int, radius: Int) -> Bool {
  -radius <= across <= radius
    and -radius <= down <= radius
    and across * across + down * down <= radius * radius + 1
}

// Whether a pixel is the next one to the right of another, or the next one below it.
pub spec fn follows(width: Int, first: Int, second: Int) -> Bool {
  width > 0 and (second == first + width or (second == first + 1 and first % width + 1 < width))
}

pub proof fn a_border_is_marked(borders: Borders, first: Int, second: Int) {
  spec map = borders.grid.map

  require 0 <= first < second < map.size, follows(borders.grid.width, first, second)
  require map[first] < borders.is_solid.size, map[second] < borders.is_solid.size
  require borders.thickness >= 1

  claim map[first] == map[second]
    or borders.is_solid[map[first]]
    or borders.is_solid[map[second]]
    or borders.is_outlined(first)
    or borders.is_outlined(second)

  width = borders.grid.width
  if second == first + width {
    division_is_unique(second, width, first / width + 1, first % width)
  }

  // One of the two areas bears the outline, and the pen is pressed on the other's pixel.
  prove if borders.bears(map[first], map[second]) { borders.inks(second, first) }
  prove if borders.bears(map[second], map[first]) { borders.inks(first, second) }
}
