// Decides how each area is printed, and prints it.

import ./aging { Aging }
import ./color { Rgb }
import ./layout { Layout }
import ./line_limits { confirm_lines }
import ./lookalikes { is_withheld, read_regions }
import ./means
import ./outline { OutlineWidth, trace_outlines }
import ./palette { Palette, Reading }
import ./pattern { Pattern, Spacing, Weight, needs_spacing }
import ./picture { Frame, Point }
import ./regions { Regions }
import ./room { choose_spacing, find_middles, largest_squares }
import ./rules
import ./squares { smaller_square_fits }

pub const black_pixel: u8 = 0
pub const white_pixel: u8 = 255

// How an area was printed. The numbers other than a spacing are rows of the table, counted from 0.
pub type Treatment =
  // It has its tincture's pattern, at this spacing.
  | hatched(tincture: Size, spacing: Spacing)
  // Its tincture's pattern is blank or solid, and needs no spacing.
  | plain(tincture: Size)
  // It's a thin line that the painter drew, and was printed in black.
  | linework
  // It was left blank, because it can't hold its tincture's pattern at any of the spacings. Or that
  // pattern is blank, and outlines cover every pixel of it.
  | too_small(tincture: Size)
  // It was left blank, because it's about equally close to two colors.
  | doubtful(nearest: Size, rival: Size)
  // It was left blank, because it's far from every color, or is gray and nearest to one with a hue,
  // or is an odd shade of the same tincture as an unlike paint that it touches.
  | unmatched(nearest: Size)

pub table needs_review(treatment: Treatment) -> Bool {
  :hatched(_, _) or :plain(_) or :linework          => false
  :too_small(_) or :doubtful(_, _) or :unmatched(_) => true
}

// The first and last columns and rows that an area has pixels in.
pub data Bounds { left: Size, top: Size, right: Size, bottom: Size }

// A connected patch of one color.
pub data Area {
  treatment: Treatment,
  // The mean color of its paint in the scan.
  color: Rgb,
  bounds: Bounds,
  pixel_count: Size,
  // The side of the largest square that fits in it, clear of the outlines.
  room: Size,
  // A pixel to rule on: the middle of its largest square on the first plate, ignoring outlines.
  point: Point,
  // Whether a ruling covers it, or something that was joined to it.
  is_ruled: Bool,
}

// What an area is taken for, whether or not it has room for a pattern.
pub type Role = line | paint(Reading)

// What's known of an area before it's outlined and measured.
pub data Finding {
  role: Role,
  color: Rgb,
  point: Point,
  is_ruled: Bool,
  // If a ruling names a spacing, that's the only one to choose from.
  named_spacing: Spacing? = none,
}

pub fn Area.finding(self) -> Finding {
  role: Role = match @treatment {
    :hatched(row, _) | :plain(row) | :too_small(row) => :paint(:sure(row))
    :doubtful(nearest, rival) => :paint(:doubtful(nearest, rival))
    :unmatched(nearest) => :paint(:unmatched(nearest))
    :linework => :line
  }

  Finding { role, color: @color, point: @point, is_ruled: @is_ruled }
}

// A hatched picture, of the same size as its scan. Pixels go row by row from the top left.
pub data Plate {
  width: Size,
  height: Size,
  // A byte for each pixel, which is 0 for black or 255 for white.
  pixels: List<u8>,
  // Every area, including the paper around the shield.
  areas: List<Area>,
  // The positions in `areas` of those that are too small, doubtful or unmatched.
  flagged: List<Size>,
  // For each pixel, the position of its area in `areas`.
  area_map: List<u32>,
  // For each pixel, whether it's part of an outline.
  outline: List<Bool>,
  // The aging that was allowed for.
  aging: Aging,
}

// Returns the position of the area that holds a pixel, or none if that's outside the plate.
pub fn Plate.area_at(self, point: Point) -> u32? {
  claim if @area_map.size == @width * @height {
    rules.area_of(self, point) == if result is some(area) { Int(area) } else { -1 }
  }

  @area_map[try @frame().locate(point.x, point.y)]
}

pub fn Plate.frame(self) -> Frame { Frame { width: @width, height: @height } }

// What to print with. `patterns` has one for each row of the table.
pub data Tools {
  patterns: List<Pattern>,
  spacings: List<Spacing>,
  line_weight: Weight,
  outline_width: OutlineWidth,
  // Nothing that's wider than this is printed as a drawn line.
  widest_line: Size,
  // Only areas that are wider than this can be lookalikes.
  widest_patch: Size,
}

// Makes the first plate, on which the library decides what each region is.
pub fn engrave(regions: Regions, palette: Palette, tools: Tools) -> Plate {
  require tools.widest_line <= tools.widest_patch

  claim result.width == regions.frame.width and result.height == regions.frame.height
  claim result.aging == palette.aging
  claim rules.has_shape(result)
  claim result.area_map == regions.map and result.areas.size == regions.paints.size
  claim every i, area in result.areas { means.is_mean(area.color, regions.paints[i]) }
  claim rules.is_well_printed(result, tools)
  claim every area in result.areas { rules.has_fitting_spacing(area, tools.spacings) }
  claim every area in result.areas { not area.is_ruled }
  claim every i, area in result.areas {
    if rules.grid_of(result).has_pixel(i) {
      rules.area_of(result, area.point) == i and rules.grid_of(result).is_middle(i, area.point)
    }
  }

  claim every area in result.areas {
    if rules.tincture_of(area.treatment) is some(row) { palette.is_match(area.color, row) }
  }

  claim every i, area in result.areas {
    every row in 0..palette.swatches.size {
      if is_withheld(
        rules.grid_of(result),
        result.areas.map(each => each.color),
        palette,
        tools.widest_patch,
        i,
        row,
      ) {
        area.treatment is :unmatched(named) and named == row
      } else if palette.is_match(area.color, row) and area.treatment != :linework {
        rules.tincture_of(area.treatment) == row
      }
    }
  }

  claim every i, area in result.areas {
    if area.treatment == :linework {
      tools.widest_line > 0 and not rules.grid_of(result).fits(i, tools.widest_line + 1)
    }
  }

  claim every i, area in result.areas {
    every row, swatch in palette.swatches {
      if area.treatment == :linework
          and palette.is_match(area.color, row)
          and swatch.has_hue
          and swatch.gap_to(area.color) <= 30 * 30 {
        rules.lies_on(rules.grid_of(result), result.areas, i, row)
      }
    }
  }

  colors = regions.paints.map(paint => paint.mean())
  readings = read_regions(regions, colors, palette, tools.widest_patch)
  is_line = confirm_lines(regions, colors, readings, palette, tools.widest_line)
  points = find_middles(regions.layout())
  findings = List.filled_by(colors.size, i => Finding {
    role: if is_line[i] { :line } else { :paint(readings[i]) },
    color: colors[i],
    point: points[i],
    is_ruled: false,
  })

  plate = print(regions.frame, regions.map, findings, palette.aging, tools)
  prove colors == plate.areas.map(each => each.color)

  prove every i, area in plate.areas { is_line[i] == (area.treatment == :linework) }
  prove every i, area in plate.areas {
    if not is_line[i] and readings[i] is :sure(row) { rules.tincture_of(area.treatment) == row }
  }

  // A withheld row keeps its name on the plate. This step keeps the search short.
  prove every i, area in plate.areas {
    if not is_line[i] and readings[i] is :unmatched(row) { area.treatment == :unmatched(row) }
  }

  prove every i in 0..colors.size {
    if is_line[i] { not rules.grid_of(plate).fits(i, tools.widest_patch + 1) }
  } by {
    smaller_square_fits(rules.grid_of(plate), i, tools.widest_line + 1, tools.widest_patch + 1)
  }

  prove every i, area in plate.areas {
    if is_line[i]
        and readings[i] is :sure(row)
        and palette.swatches[row].has_hue
        and palette.swatches[row].gap_to(area.color) <= 30 * 30 {
      rules.lies_on(rules.grid_of(plate), plate.areas, i, row)
    }
  }

  plate
}

// Outlines, measures and hatches the areas, given what each is taken for.
pub fn print(
  frame: Frame,
  take area_map: List<u32>,
  findings: [Finding],
  aging: Aging,
  tools: Tools,
) -> Plate {
  require area_map.size == frame.size()

  claim result.width == frame.width and result.height == frame.height
  claim result.aging == aging
  claim rules.has_shape(result)
  claim result.area_map == area_map and result.areas.size == findings.size
  claim every i, area in result.areas {
    area.finding() == Finding { ..findings[i], named_spacing: none }
  }

  claim rules.is_well_printed(result, tools)
  claim every i, area in result.areas {
    if findings[i].named_spacing is none { rules.has_fitting_spacing(area, tools.spacings) }
  }

  claim every i, area in result.areas {
    if findings[i].named_spacing is some(named)
        and findings[i].role is :paint(:sure(row))
        and row < tools.patterns.size
        and needs_spacing(tools.patterns[row]) {
      rules.has_named_spacing(area, named)
    }
  }

  is_solid = findings.map(finding => {
    finding.role == :line or (finding.role is :paint(:sure(row)) and tools.patterns[row] == :solid)
  })

  layout = Layout { frame, map: area_map, region_count: findings.size }
  outline = trace_outlines(layout, is_solid, tools.outline_width)
  rooms = largest_squares(layout, outline)
  extents = measure_extents(layout)
  areas = List.filled_by(findings.size, i => Area {
    treatment: tools.treat(findings[i], rooms[i]),
    color: findings[i].color,
    bounds: extents[i].bounds,
    pixel_count: extents[i].pixel_count,
    room: rooms[i],
    point: findings[i].point,
    is_ruled: findings[i].is_ruled,
  })

  prove is_solid == areas.map(area => rules.is_solid(area.treatment, tools.patterns))

  var flagged = List<Size>()
  for i, area in areas {
    if needs_review(area.treatment) { flagged.push(i) }
  }

  pixels = List.filled_by(frame.size(), at => {
    treatment = areas[area_map[at]].treatment
    if outline[at] or tools.inks(treatment, at % frame.width, at / frame.width) {
      black_pixel
    } else {
      white_pixel
    }
  })

  Plate {
    width: frame.width,
    height: frame.height,
    pixels,
    areas,
    flagged,
    area_map,
    outline,
    aging,
  }
}

fn Tools.treat(self, finding: Finding, room: Size) -> Treatment {
  :paint(reading) = finding.role else return :linework
  match reading {
    :doubtful(nearest, rival) => :doubtful(nearest, rival)
    :unmatched(nearest) => :unmatched(nearest)
    :sure(row) if @patterns[row] == :blank and room == 0 => :too_small(row)
    :sure(row) if not needs_spacing(@patterns[row]) => :plain(row)
    :sure(row) => {
      chosen = if finding.named_spacing is some(named) {
        choose_spacing([named], room)
      } else {
        choose_spacing(@spacings, room)
      }

      if chosen is some(spacing) { :hatched(row, spacing) } else { :too_small(row) }
    }
  }
}

fn Tools.inks(self, treatment: Treatment, x: Size, y: Size) -> Bool {
  match treatment {
    :hatched(row, spacing) => @patterns[row].inks(spacing, @line_weight, x, y)
    :plain(row) => @patterns[row] == :solid
    :linework => true
    :too_small(_) | :doubtful(_, _) | :unmatched(_) => false
  }
}

data Extent { bounds: Bounds, pixel_count: Size }

fn measure_extents(layout: Layout) -> List<Extent> {
  frame = layout.frame
  nothing = Bounds { left: frame.width, top: frame.height, right: 0, bottom: 0 }
  var extents = List.filled(layout.region_count, Extent { bounds: nothing, pixel_count: 0 })
  for at, region in layout.map {
    (x, y) = (at % frame.width, at / frame.width)
    edit extent = extents[region]
    extent.pixel_count += 1
    extent.bounds = Bounds {
      left: min(extent.bounds.left, x),
      top: min(extent.bounds.top, y),
      right: max(extent.bounds.right, x),
      bottom: y,
    }
  }

  extents
}
