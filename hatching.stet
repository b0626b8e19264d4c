// Turns a color scan of a coat of arms into a black-and-white plate, with a pattern for each color.

import ./src/age_estimate { estimate_aging }
import ./src/aging { Aging }
import ./src/areas { Flaws, find_areas }
import ./src/color { Rgb }
import ./src/grain { smooth }
import ./src/heirs
import ./src/matches
import ./src/means { sums_give_mean }
import ./src/obedience { Review }
import ./src/outline { OutlineWidth }
import ./src/palette { Palette, Swatch }
import ./src/pattern { Pattern, Spacing, Weight, tightest_spacing }
import ./src/picture { Frame, Picture, Side }
import ./src/plate { Plate, Tools }
import ./src/readings
import ./src/reprint { reprint }
import ./src/respacing
import ./src/rules
import ./src/rulings { Refusal, Ruling }
import ./src/stripes { engrave_with_open_stripes }

// One row of the caller's table: a color as it looks when it's fresh, and how to print it.
pub data Tincture { color: Rgb, pattern: Pattern }

// Lengths are in pixels. The defaults suit a shield that's some 300 to 1,000 pixels wide.
pub data Options {
  // The spacings to choose from, in any order. Each area gets the widest that it can hold.
  spacings: List<Spacing> = [8, 6, 4],
  // The thickness of a pattern's lines. Its dots are one pixel wider.
  line_weight: Weight = 1,
  outline_width: OutlineWidth = 2,
  // An area is doubtful if a second color is at most this many percent farther than the nearest.
  doubt_margin: u8 = 25,
  // An area is unmatched if every color is farther than this. Black is 441 from white.
  tolerance: u16 = 100,
  // Whether to estimate how the scan has faded, yellowed and darkened, and age the table to match.
  allow_for_age: Bool = true,
  // A band up to this wide is absorbed if its color is a mixture of those on each side of it.
  fringe_width: u8 = 3,
  // An area of at most this many pixels is taken for dust, and absorbed.
  speck_size: Size = 8,
  // A black line up to this wide is printed as a line, and not hatched. With 0, none is.
  pen_width: u8 = 4,
}

fn Options.flaws(self) -> Flaws {
  Flaws { fringe_width: @fringe_width, speck_size: @speck_size, pen_width: @pen_width }
}

fn Options.tools(self, tinctures: [Tincture]) -> Tools {
  Tools {
    patterns: tinctures.map(tincture => tincture.pattern),
    spacings: @spacings,
    line_weight: @line_weight,
    outline_width: @outline_width,
    widest_line: @flaws().widest_line(),
    widest_patch: @flaws().widest_patch(),
  }
}

// Why a scan was refused.
pub type Problem =
  // The scan doesn't have three bytes for each pixel.
  | wrong_size(expected: Size, found: Size)
  | no_tinctures
  | no_spacings
  // The lines or dots would run together at this spacing, and two colors could look the same.
  | spacing_too_tight(spacing: Int, tightest: Int)

Problem is Shown {
  fn text(self) -> Text {
    match self {
      :wrong_size(expected, found) => "the scan should have {expected} bytes, but has {found}"
      :no_tinctures => "the table has no colors"
      :no_spacings => "there are no spacings to choose from"
      :spacing_too_tight(spacing, tightest) =>
        "a spacing of {spacing} is too tight for the line weight, which needs at least {tightest}"
    }
  }
}

// Hatches a scan. `rgb` has a red, a green and a blue byte for each pixel, row by row from the top
// left, with no padding.
export fn hatch(
  width: Side,
  height: Side,
  rgb: [u8],
  tinctures: [Tincture],
  options: Options,
) -> Plate fails Problem {
  spec patterns = tinctures.map(tincture => tincture.pattern)

  // The claims are grouped as under "What's proved" in README.md.

  // --- Refusals ---

  claim fails
    == (rgb.size != 3 * width * height
      or tinctures.is_empty()
      or options.spacings.is_empty()
      or any spacing in options.spacings { spacing < 2 * (options.line_weight + 1) })

  // --- Printing ---

  // The plate is as large as the scan, and every pixel is pure black or pure white.
  claim if succeeds { result.width == width and result.height == height }
  claim if succeeds {
    every pixel in result.pixels { pixel == 0 or pixel == 255 }
  }

  // No pattern spills, areas line up, and a listed area has no ink but outlines.
  claim if succeeds {
    rules.prints_own_patterns(result, patterns, options.line_weight)
  }

  // Outlines follow the borders, and so no two areas run together.
  claim if succeeds {
    rules.has_true_outlines(result, patterns, options.outline_width)
  }

  claim if succeeds { rules.divides_areas(result) } by {
    rules.outlines_divide_areas(result, patterns, options.line_weight, options.outline_width)
  }

  // Dots and lines get the widest spacing that fits three times in the area's room.
  claim if succeeds { rules.has_true_rooms(result) }
  claim if succeeds {
    every area in result.areas { rules.has_fitting_spacing(area, options.spacings) }
  }

  // A solid tincture is never too small, and a blank one is exactly when it has no room.
  claim if succeeds {
    every area in result.areas { rules.suits_its_pattern(area, patterns) }
  }

  // The list has just the doubtful, unmatched and too small areas, and so any that outlines hide.
  claim if succeeds { rules.lists_what_it_left(result) }
  claim if succeeds { rules.lists_what_outlines_hide(result, patterns) } by {
    rules.hidden_areas_are_listed(result, patterns)
  }

  // Each area has a point to rule on, and none is marked as ruled.
  claim if succeeds { rules.has_true_points(result) }
  claim if succeeds {
    every area in result.areas { not area.is_ruled }
  }

  // --- Reading colors ---

  // An area's color comes from its own pixels. Which of them count is left open.
  claim if succeeds {
    any is_uncounted: List<Bool> {
      rules.has_true_colors(
        result,
        smooth(Picture.from_rgb(Frame { width, height }, rgb)).colors,
        is_uncounted,
      )
    }
  }

  // Apart from drawn lines and odd shades, an area gets a tincture exactly if it's a clear match.
  claim if succeeds { readings.reads_clear_matches(result, tinctures, options) }

  // These two follow from that, since a clear match has no close rival, and a gray is never one
  // for a hue. They're stated too, so that a change to what a clear match is can't lose them.
  claim if succeeds {
    readings.settles_no_doubt(result, tinctures, options.doubt_margin)
  }

  claim if succeeds { readings.gives_gray_no_hue(result, tinctures) }

  // A drawn line is thin, and is only plainly of a hue if it lies on a lighter area of that hue.
  claim if succeeds { readings.has_only_thin_lines(result, options) }
  claim if succeeds { readings.takes_no_hue_for_ink(result, tinctures, options) }

  // No age is allowed for if the caller turns that off.
  claim if succeeds and not options.allow_for_age { result.aging == Aging {} }

  // --- The work ---

  frame = Frame { width, height }
  if rgb.size != 3 * frame.size() { fail :wrong_size(3 * frame.size(), rgb.size) }
  if tinctures.is_empty() { fail :no_tinctures }
  if options.spacings.is_empty() { fail :no_spacings }
  tightest = tightest_spacing(options.line_weight)
  if options.spacings.first_where(spacing => spacing < tightest) is some(spacing) {
    fail :spacing_too_tight(spacing, tightest)
  }

  picture = Picture.from_rgb(frame, rgb)
  colors = tinctures.map(tincture => tincture.color)
  aging = if options.allow_for_age { estimate_aging(picture, colors) } else { Aging {} }
  palette = Palette {
    swatches: colors.map(color => Swatch(color, aging)),
    aging,
    doubt_margin: options.doubt_margin,
    tolerance: options.tolerance,
  }

  proof matches.palette_agrees(palette, tinctures, options)

  var regions = find_areas(picture, palette, options.flaws())
  plate = engrave_with_open_stripes(edit regions, picture, palette, options.tools(tinctures))
  proof matches.exceptions_agree(plate, palette, tinctures, options)
  proof readings.limits_on_ink_agree(plate, palette, tinctures, options)

  // An area's color is the mean of its paint, which adds up the pixels that count.
  spec uncounted = regions.is_uncounted
  spec pixels = regions.pixels(smooth(picture))
  spec paints = regions.paints
  prove every i, area in plate.areas { pixels.has_mean(i, area.color) } by {
    sums_give_mean(pixels, i, paints[i], area.color)
  }

  // So the colors are true, and each area has a pixel that can be its point.
  prove rules.has_true_colors(plate, smooth(picture).colors, uncounted)
  prove every i in 0..plate.areas.size { rules.grid_of(plate).has_pixel(i) }
  plate
}

// Hatches a scan as the office has ruled. The rulings, in any order, are about the areas of the
// first plate, which is the one that `hatch` makes.
export fn hatch_ruled(
  width: Side,
  height: Side,
  rgb: [u8],
  tinctures: [Tincture],
  options: Options,
  rulings: [Ruling],
) -> Plate fails Problem | Refusal {
  spec patterns = tinctures.map(tincture => tincture.pattern)

  claim (fails Problem(_)) == (hatch(width, height, rgb, tinctures, options) fails)

  // Rulings are refused exactly when they have a fault, and the refusal is true.
  claim if hatch(width, height, rgb, tinctures, options) returns first {
    review = Review { first, rulings }
    if fails Refusal(refusal) {
      review.has_fault(refusal, options.tools(tinctures))
    } else {
      review.is_faultless(options.tools(tinctures))
    }
  }

  // The rulings are obeyed, and all else is as `hatch` decided it, under the claims above.
  claim if succeeds and hatch(width, height, rgb, tinctures, options) returns first {
    heirs.follows(result, Review { first, rulings })
  }

  // Where no spacing is named, an area has the widest that it holds.
  claim if succeeds and hatch(width, height, rgb, tinctures, options) returns first {
    heirs.chooses_other_spacings(result, Review { first, rulings }, options.spacings)
  }

  // No ruling can make a pattern's marks run together, or be too few to be recognized.
  claim if succeeds {
    every area in result.areas {
      if area.treatment is :hatched(_, spacing) {
        spacing >= 2 * (options.line_weight + 1) and area.room >= 3 * spacing
      }
    }
  }

  // Unless it's ruled, no doubtful area gets a tincture, and no gray one a hue.
  claim if succeeds {
    every area in result.areas {
      if not area.is_ruled and rules.tincture_of(area.treatment) is some(row) {
        matches.is_clear_match(area.color, row, tinctures, result.aging, options)
      }
    }
  }

  // No pattern spills, areas line up, and outlines, rooms and the list are all fresh.
  claim if succeeds { rules.is_well_printed(result, options.tools(tinctures)) }
  claim if succeeds { rules.divides_areas(result) } by {
    rules.outlines_divide_areas(result, patterns, options.line_weight, options.outline_width)
  }

  claim if succeeds { rules.lists_what_outlines_hide(result, patterns) } by {
    rules.hidden_areas_are_listed(result, patterns)
  }

  first = hatch(width, height, rgb, tinctures, options)
  proof heirs.no_rulings_change_nothing(Review { first, rulings })
  if rulings.is_empty() { first } else { reprint(first, rulings, options.tools(tinctures)) }
}

// Naming a spacing moves no outline, and changes no pixel outside the areas that it applies to.
// `unspaced` has the same rulings, with their spacings left out.
pub proof fn spacings_change_nothing_else(
  width: Side,
  height: Side,
  rgb: [u8],
  tinctures: [Tincture],
  options: Options,
  rulings: [Ruling],
  unspaced: [Ruling],
) {
  require respacing.differ_in_spacings(rulings, unspaced),
    every ruling in unspaced { ruling.verdict is not :tincture(_, some(_), _) }

  claim if hatch(width, height, rgb, tinctures, options) returns first
      and hatch_ruled(width, height, rgb, tinctures, options, rulings) returns plate
      and hatch_ruled(width, height, rgb, tinctures, options, unspaced) returns other {
    plate.area_map == other.area_map
      and plate.outline == other.outline
      and every at, heir in plate.area_map {
        plate.pixels[at] == other.pixels[at]
          or heirs.is_spacing_named(heir, plate, Review { first, rulings })
      }
  }

  tools = options.tools(tinctures)
  if hatch(width, height, rgb, tinctures, options) returns first
      and reprint(first, rulings, tools) returns plate
      and reprint(first, unspaced, tools) returns other {
    respacing.same_areas_are_printed(first, rulings, unspaced, tools)
    respacing.like_areas_print_alike(plate, other, tools)
  }
}
