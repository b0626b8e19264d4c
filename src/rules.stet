// The terms that the claims about a plate use. None of this is built into the library.

import ./borders { Borders, follows }
import ./color { Rgb, lies_between, lightness }
import ./means { Pixels }
import ./pattern { Pattern, Spacing, Weight }
import ./picture { Point }
import ./plate { Area, Plate, Tools, Treatment }
import ./squares { Grid }

// The rules of printing, which hold whoever decided what the areas are.
pub spec fn is_well_printed(plate: Plate, tools: Tools) -> Bool {
  opaque
  has_shape(plate)
    and every pixel in plate.pixels { pixel == 0 or pixel == 255 }
    and prints_own_patterns(plate, tools.patterns, tools.line_weight)
    and lists_what_it_left(plate)
    and has_true_rooms(plate)
    and has_true_outlines(plate, tools.patterns, tools.outline_width)
    and every area in plate.areas { holds_its_spacing(area) }
    and every area in plate.areas { suits_its_pattern(area, tools.patterns) }
}

// Every pixel has a value, and belongs to one of the areas.
pub spec fn has_shape(plate: Plate) -> Bool {
  plate.pixels.size == plate.width * plate.height
    and plate.area_map.size == plate.pixels.size
    and plate.outline.size == plate.pixels.size
    and every area in plate.area_map { area < plate.areas.size }
}

// A pixel is black exactly where it's on an outline, or its own area has ink. That depends on the
// area's tincture and spacing and on the place on the plate, and on nothing else about the area.
pub spec fn prints_own_patterns(plate: Plate, patterns: [Pattern], weight: Weight) -> Bool {
  has_shape(plate) and every at in 0..plate.pixels.size {
    (x, y) = (at % plate.width, at / plate.width)
    has_ink = match plate.areas[plate.area_map[at]].treatment {
      :hatched(row, spacing) => row < patterns.size and patterns[row].inks(spacing, weight, x, y)
      :plain(row) => row < patterns.size and patterns[row] == :solid
      :linework => true
      :too_small(_) | :doubtful(_, _) | :unmatched(_) => false
    }

    (plate.pixels[at] == 0) == (plate.outline[at] or has_ink)
  }
}

// The list has each area that was left blank once, in order, and nothing else.
pub spec fn lists_what_it_left(plate: Plate) -> Bool {
  plate.flagged == range_list(0, plate.areas.size).filter(i => {
    plate.areas[i].treatment is :too_small(_) | :doubtful(_, _) | :unmatched(_)
  })
}

// An area that outlines cover completely is listed, unless it's meant to be solid black.
pub spec fn lists_what_outlines_hide(plate: Plate, patterns: [Pattern]) -> Bool {
  opaque
  has_shape(plate) and every i, area in plate.areas {
    plate.flagged.has(i)
      or is_solid(area.treatment, patterns)
      or any at in 0..plate.outline.size { plate.area_map[at] == i and not plate.outline[at] }
  }
}

pub spec fn grid_of(plate: Plate) -> Grid {
  Grid { width: plate.width, map: plate.area_map, is_taken: [] }
}

spec fn borders_of(plate: Plate, patterns: [Pattern], thickness: Int) -> Borders {
  Borders {
    grid: grid_of(plate),
    is_solid: plate.areas.map(area => is_solid(area.treatment, patterns)),
    thickness,
  }
}

pub spec fn is_solid(treatment: Treatment, patterns: [Pattern]) -> Bool {
  treatment == :linework
    or (treatment is :plain(row) and row < patterns.size and patterns[row] == :solid)
}

// The outlines are where they belong, and nowhere else.
pub spec fn has_true_outlines(plate: Plate, patterns: [Pattern], thickness: Int) -> Bool {
  every at in 0..plate.outline.size {
    plate.outline[at] == borders_of(plate, patterns, thickness).is_outlined(at)
  }
}

// Wherever two areas meet, there's ink on one side.
pub spec fn divides_areas(plate: Plate) -> Bool {
  has_shape(plate) and every first in 0..plate.pixels.size {
    every second in first + 1..plate.pixels.size {
      not follows(plate.width, first, second)
        or plate.area_map[first] == plate.area_map[second]
        or plate.pixels[first] == 0
        or plate.pixels[second] == 0
    }
  }
}

// Each area's color is the mean of its own pixels, leaving out those that aren't counted.
pub spec fn has_true_colors(plate: Plate, colors: [Rgb], is_uncounted: [Bool]) -> Bool {
  pixels = Pixels { colors, map: plate.area_map, is_uncounted }
  every i, area in plate.areas { pixels.has_mean(i, area.color) }
}

// An area's room is the side of the largest square that fits in it, clear of the outlines.
pub spec fn has_true_rooms(plate: Plate) -> Bool {
  grid = Grid { width: plate.width, map: plate.area_map, is_taken: plate.outline }
  every i, area in plate.areas { grid.is_largest(i, area.room) }
}

// An area's point is one of its own pixels, in the middle of its largest square.
pub spec fn has_true_points(plate: Plate) -> Bool {
  every i, area in plate.areas {
    area_of(plate, area.point) == i and grid_of(plate).is_middle(i, area.point)
  }
}

// The position of the area that holds a pixel, or -1 if that's outside the plate.
pub spec fn area_of(plate: Plate, point: Point) -> Int {
  opaque
  at = point.y * plate.width + point.x
  if 0 <= point.x < plate.width and 0 <= point.y and 0 <= at < plate.area_map.size {
    plate.area_map[at]
  } else {
    -1
  }
}

// An area is only hatched at a spacing that fits in it three times, whoever chose that.
pub spec fn holds_its_spacing(area: Area) -> Bool {
  if area.treatment is :hatched(_, spacing) { area.room >= 3 * spacing } else { true }
}

// An area is hatched at the spacing that was named if it holds that, and is too small otherwise.
pub spec fn has_named_spacing(area: Area, named: Int) -> Bool {
  if area.room >= 3 * named {
    area.treatment is :hatched(_, spacing) and spacing == named
  } else {
    area.treatment is :too_small(_)
  }
}

// A hatched area has the widest spacing that fits three times, and one that's too small has none.
pub spec fn has_fitting_spacing(area: Area, spacings: [Spacing]) -> Bool {
  match area.treatment {
    :hatched(_, chosen) => spacings.has(chosen)
      and area.room >= 3 * chosen
      and every spacing in spacings { spacing <= chosen or area.room < 3 * spacing }
    :too_small(_) => every spacing in spacings { area.room < 3 * spacing }
    :plain(_) | :linework | :doubtful(_, _) | :unmatched(_) => true
  }
}

// An area is plain exactly when its pattern is solid, or is blank and has room to show.
pub spec fn suits_its_pattern(area: Area, patterns: [Pattern]) -> Bool {
  row = tincture_of(area.treatment) else return true
  0 <= row < patterns.size
    and (area.treatment is :plain(_))
      == (patterns[row] == :solid or (patterns[row] == :blank and area.room > 0))
}

// Whether an area shares a side with a lighter one that was given this row of the table.
pub spec fn lies_on(grid: Grid, areas: [Area], area: Int, row: Int) -> Bool {
  0 <= area < areas.size and any i, field in areas {
    tincture_of(field.treatment) == row
      and lightness(field.color) >= lightness(areas[area].color) + 10
      and borders.adjoins(grid, area, i)
  }
}

// Whether two areas share a side, are more than 40 apart in color, and each hold a square that's
// wider than `width`.
pub spec fn stands_out(grid: Grid, colors: [Rgb], width: Int, area: Int, other: Int) -> Bool {
  0 <= area < colors.size
    and 0 <= other < colors.size
    and borders.adjoins(grid, area, other)
    and squared_distance(colors[area], colors[other]) > 40 * 40
    and grid.fits(area, width + 1)
    and grid.fits(other, width + 1)
}

// The row of the table that an area was taken for, if any.
pub spec fn tincture_of(treatment: Treatment) -> Int? {
  match treatment {
    :hatched(row, _) | :plain(row) | :too_small(row) => row
    :linework | :doubtful(_, _) | :unmatched(_) => none
  }
}

pub spec fn squared_distance(a: Rgb, b: Rgb) -> Int {
  opaque
  (red, green, blue) = (Int(a.red) - b.red, Int(a.green) - b.green, Int(a.blue) - b.blue)
  red * red + green * green + blue * blue
}

// Whether one distance is more than `margin` percent longer than another, given their squares.
pub spec fn is_clearly_longer(long: Int, short: Int, margin: Int) -> Bool {
  opaque
  long * 100 * 100 > short * (100 + margin) * (100 + margin)
}

// Whether a color lies between two others, and isn't clearly nearer to the first.
pub spec fn is_tie(color: Rgb, near: Rgb, far: Rgb, margin: Int) -> Bool {
  lies_between(color, near, far)
    and not is_clearly_longer(squared_distance(color, far), squared_distance(color, near), margin)
}

pub proof fn outlines_divide_areas(
  plate: Plate,
  patterns: [Pattern],
  weight: Weight,
  thickness: Int,
) {
  require prints_own_patterns(plate, patterns, weight),
    has_true_outlines(plate, patterns, thickness),
    thickness >= 1
  claim divides_areas(plate)

  plan = borders_of(plate, patterns, thickness)
  prove every at in 0..plate.pixels.size {
    if plan.is_outlined(at) or plan.is_solid[plate.area_map[at]] { plate.pixels[at] == 0 }
  }

  prove every first in 0..plate.pixels.size {
    every second in first + 1..plate.pixels.size {
      if follows(plate.width, first, second) and plate.area_map[first] != plate.area_map[second] {
        plate.pixels[first] == 0 or plate.pixels[second] == 0
      }
    }
  } by {
    borders.a_border_is_marked(plan, first, second)
  }
}

pub proof fn hidden_areas_are_listed(plate: Plate, patterns: [Pattern]) {
  require has_shape(plate), lists_what_it_left(plate), has_true_rooms(plate)
  require every area in plate.areas {
    holds_its_spacing(area) and suits_its_pattern(area, patterns)
  }

  claim lists_what_outlines_hide(plate, patterns)

  grid = Grid { width: plate.width, map: plate.area_map, is_taken: plate.outline }
  prove every at in 0..plate.outline.size {
    every side: Int {
      if side > 0 and grid.has_corner(at, side) { not plate.outline[at] }
    }
  } by {
    squares.corner_splits(grid, at, side)
  }
}
