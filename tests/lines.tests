// The painter's black lines, and the paint that mustn't be taken for them.

import ../hatching { Options }
import ../src/office {
  HuedRow, PaintRow, Patch, argent, azure, covers, cream_paper, gold, gules, heraldic,
  heraldic_with, purpure, sable, vert, white_paper,
}
import ../src/picture { Frame }
import ../src/plate { Bounds, Plate }
import ../src/plates {
  given_row, hatched_row, is_blank_and_outlined, printed, treatment_at, treatments,
}
import ../src/scans { Wear, blurred, grainy, painted, rgb_of }
import ../src/sketches { ink }
import ./shapes { ChargeSize, Shape }
import ./shields {
  block_and_charge, expect_charge_is_kept, hatched, hatched_field, hatched_scan, is_beyond_telling,
  solid_black, square_from,
}

type PenWidth = Int where 2 <= it <= 4
type BlackLevel = u8 where it <= 51
type DarkRow = Int where gules <= it <= purpure
type InkedSize = Int where 6 <= it <= 10

// Returns how many of the middle 20 rows of a painted line have a drawn line within a pixel of it.
fn drawn_rows(plate: Plate, shape: Shape, width: Int) -> Int {
  var count = 0
  for y in 14..34 {
    is_drawn = any x in 3..45 {
      shape.covers(width, x, y)
        and any near in x - 1..=x + 1 { treatment_at(plate, near, y) == :linework }
    }

    if is_drawn { count += 1 }
  }

  count
}

fn hatched_line(field: Int, wear: Wear, shape: Shape, width: Int) -> Plate {
  hatched_field(field, wear, (x, y) => {
    if shape.covers(width, x, y) { heraldic[sable].color } else { none }
  })
}

// Hatches a line that's drawn in the table's own black, which is a gray of this level.
fn hatched_black_line(level: u8, field: Int, wear: Wear, width: Int) -> Plate {
  rows = heraldic_with(sable, rgb_of(level, level, level))
  scan = wear.scan(Frame { width: 48, height: 56 }, (x, y) => {
    if Shape.stripe.covers(width, x, y) { return rows[sable].color }
    if y < 46 { rows[field].color } else { white_paper }
  })

  hatched_scan(scan, rows)
}

// Expects a line that crosses the whole plate to be at least `width` thick all along, and to change
// thickness at most once in 20 pixels.
fn expect_even_line(plate: Plate, width: Int, is_level: Bool = false) {
  var widths = List.filled(if is_level { plate.width } else { plate.height }, 0)
  for at, area in plate.area_map {
    along = if is_level { at % plate.width } else { at / plate.width }
    if plate.areas[area].treatment == :linework { widths[along] += 1 }
  }

  changes =
    List.filled_by(widths.size - 1, i => widths[i] != widths[i + 1]).count(differs => differs)
  expect changes <= widths.size / 20
  expect widths.all(found => found >= width)
  expect plate.flagged.is_empty()
}

// --- Lines are printed, and aren't listed ---

test "a thin black line is printed as it was drawn, with no outline of its own" {
  plate = hatched(40, '.', [
    Patch(ink('k'), square_from(2, 2, side: 12)),
    Patch(ink('y'), square_from(4, 4, side: 8)),
  ])

  expect treatments(plate) == [:plain(argent), :linework, :too_small(gold)]
  expect printed(plate)[8][..16] == "..##........##.."
}

test "with no pen, a thin black stroke is paint like any other" {
  ring = [Patch(ink('k'), square_from(2, 2, side: 12)), Patch(ink('.'), square_from(4, 4, side: 8))]

  expect treatments(hatched(40, '.', ring))[1] == :linework
  expect treatments(hatched(40, '.', ring, Options { pen_width: 0 }))[1] == :plain(solid_black)
}

test "a black or faded line on a soft scan is printed solid, and isn't listed" {
  line = Bounds { left: 70, top: 10, right: 71, bottom: 49 }
  pen = each(rgb_of(20, 20, 20), rgb_of(90, 90, 90))
  plate = hatched_scan(block_and_charge(white_paper, rgb_of(98, 126, 196), pen, line))
  expect treatments(plate) == [:plain(argent), :hatched(azure, 8), :linework]
  expect plate.flagged.is_empty()
  expect every y in 10..=49 {
    plate.pixels[y * 100 + 70] == 0 and plate.pixels[y * 100 + 71] == 0
  }
}

test "a black line on any worn scan is a drawn line, and nothing is listed" (
  field: PaintRow,
  is_sloping: Bool,
  width: PenWidth,
  wear: Wear,
) {
  shape: Shape = if is_sloping { :bend } else { :stripe }
  plate = hatched_line(field, wear, shape, width)
  expect treatment_at(plate, 24, 24) == :linework
  expect drawn_rows(plate, shape, width) == 20
  expect plate.flagged.is_empty()
}

test "a thin line on a faded and blurred color is printed, and isn't listed" {
  (width, blur_passes) = each((1, 1), (2, 2))
  shape = each(Shape.stripe, Shape.bend)
  wear = Wear { fade: 30, yellowing: 0, blur_passes, grain: 0 }
  plate = hatched_line(each(gules..=purpure), wear, shape, width)
  expect drawn_rows(plate, shape, width) == 20
  expect plate.flagged.is_empty()
}

// README.md gives a limit that this makes no room for: about one heavily worn scan in 1,000 has a
// scrap that's listed. So a long search, as by `stet test --for`, can find one.
test "a line of one pixel is hardly ever listed, and is whole unless it's too faint to tell" (
  field: PaintRow,
  is_sloping: Bool,
  wear: Wear,
) {
  shape: Shape = if is_sloping { :bend } else { :stripe }
  plate = hatched_line(field, wear, shape, 1)
  expect plate.flagged.is_empty()
  if wear.blur_passes == 0 or (wear.blur_passes == 1 and wear.grain == 0) {
    expect drawn_rows(plate, shape, 1) == 20
  }
}

test "a scrap of a faint line isn't listed as a tiny charge" {
  wear = Wear { fade: 33, yellowing: 65, blur_passes: 1, grain: 9 }
  expect hatched_line(purpure, wear, :stripe, 1).flagged.is_empty()
}

test "grain doesn't break a sharp black line on red" {
  (shape, width) = (each(Shape.stripe, Shape.bend), each(1, 2))
  wear = Wear { fade: 0, yellowing: 0, blur_passes: 0, grain: 12 }
  plate = hatched_line(gules, wear, shape, width)
  expect drawn_rows(plate, shape, width) == 20
  expect plate.flagged.is_empty()
}

test "a line that blur has tinted is still a drawn line, even inside a narrow charge" {
  (row, charge_width) = (each(gules..=purpure), each(6, 8, 30))
  wear = Wear { fade: 0, yellowing: 0, blur_passes: 1, grain: 0 }
  plate = hatched_field(argent, wear, (x, y) => {
    if Shape.stripe.covers(2, x, y) { return heraldic[sable].color }
    if Shape.stripe.covers(charge_width, x, y) { heraldic[row].color } else { none }
  })

  expect treatment_at(plate, 24, 24) == :linework
}

test "a line on gold is printed when the table's black is a charcoal" {
  wear = Wear { fade: 0, yellowing: 0, blur_passes: 0, grain: 0 }
  plate = hatched_black_line(51, gold, wear, 3)
  expect drawn_rows(plate, :stripe, 3) == 20
  expect plate.flagged.is_empty()
}

test "a grainy line on red is whole when the table's black is only a little pale" {
  wear = Wear { fade: 2, yellowing: 0, blur_passes: 1, grain: 9 }
  expect drawn_rows(hatched_black_line(25, gules, wear, 2), :stripe, 2) == 20
}

test "a line in the table's own black is printed and not listed" (
  level: BlackLevel,
  field: PaintRow,
  width: PenWidth,
  wear: Wear,
) {
  // README.md gives this limit: once blurred, a paler black is hardly darker than green.
  blur_passes = if level <= 35 { wear.blur_passes } else { 0 }
  plate = hatched_black_line(level, field, Wear { ..wear, blur_passes }, width)
  expect drawn_rows(plate, :stripe, width) == 20
  expect plate.flagged.is_empty()
}

// --- Straight lines are even ---

test "a grainy line between the paper and red, blue, green or purple is even and whole" {
  field = each(rgb_of(203, 78, 77), rgb_of(82, 106, 157), rgb_of(82, 147, 89), rgb_of(153, 92, 138))
  scan = blurred(painted(Frame { width: 80, height: 200 }, (x, _) => {
    if x < 30 { cream_paper } else if x < 32 { rgb_of(75, 72, 65) } else { field }
  }))

  expect_even_line(hatched_scan(grainy(scan, 6, u32(each(1..=3)))), 2)
}

test "a straight line beside a colored field is even and whole, whichever way it faces" (
  field: DarkRow,
  is_on_paper: Bool,
  width: PenWidth,
  is_level: Bool,
  is_mirrored: Bool,
  wear: Wear,
  seed: u32,
) {
  // README.md gives these limits on blur and grain.
  soft = Wear { ..wear, blur_passes: min(wear.blur_passes, 1), grain: 0 }
  frame = if is_level { Frame { width: 120, height: 40 } } else { Frame { width: 40, height: 120 } }
  scan = soft.scan(frame, (x, y) => {
    place = if is_level { y } else { x }
    across = if is_mirrored { 39 - place } else { place }
    if 22 <= across < 22 + width { return heraldic[sable].color }
    if across < (if is_on_paper { 22 } else { 6 }) { white_paper } else { heraldic[field].color }
  })

  expect_even_line(hatched_scan(grainy(scan, wear.grain / 2, seed)), width, is_level)
}

test "a line is whole even if its blur on the paper is as light as the field" {
  wear = Wear { fade: each(17, 40), yellowing: 99, blur_passes: 1, grain: 0 }
  scan = wear.scan(Frame { width: 120, height: 40 }, (_, y) => {
    heraldic[if y < 16 { azure } else if y < 18 { sable } else { argent }].color
  })

  expect_even_line(hatched_scan(grainy(scan, 6, 3)), 2, true)
}

test "grain just beyond a line's blur doesn't become a spur on it" {
  wear = Wear { fade: 0, yellowing: 0, blur_passes: 1, grain: 10 }
  expect_charge_is_kept(purpure, sable, :stripe, 4, wear)
}

test "the darkest part of a line around a narrow charge isn't taken for a burr" {
  plate = hatched_field(
    gold,
    Wear { fade: 11, yellowing: 52, blur_passes: 2, grain: 0 },
    (x, y) => {
      if Shape.stripe.covers(6, x, y) { return heraldic[purpure].color }
      if Shape.stripe.covers(8, x, y) { heraldic[sable].color } else { none }
    },
  )

  expect plate.flagged.size == 1 and treatments(plate).count(found => found == :linework) == 2
}

// --- Paint isn't a line ---

test "a small faded charge on a soft scan is listed, and isn't a drawn line" {
  stripe = Bounds { left: 70, top: 10, right: 74, bottom: 49 }
  (paint, row, place) = each(
    (rgb_of(98, 168, 118), vert, stripe),
    (rgb_of(98, 168, 118), vert, Bounds { ..stripe, right: 75 }),
    (rgb_of(168, 112, 174), purpure, Bounds { left: 70, top: 20, right: 75, bottom: 25 }),
    (rgb_of(120, 144, 204), azure, stripe),
  )

  plate = hatched_scan(block_and_charge(white_paper, paint, paint, place))
  expect treatments(plate) == [:plain(argent), :hatched(row, 8), :too_small(row)]
  expect plate.flagged == [2]
  expect is_blank_and_outlined(plate, place)
}

test "a scan that was painted without ink has no drawn lines" (
  field: PaintRow,
  row: HuedRow,
  shape: Shape,
  size: ChargeSize,
  wear: Wear,
) {
  if row == field { return }

  plate = hatched_field(field, wear, (x, y) => {
    if shape.covers(size, x, y) { heraldic[row].color } else { none }
  })

  expect not treatments(plate).has(:linework)
  if is_beyond_telling(field, row, shape, size, wear) { return }
  if size < 5 { expect plate.flagged.has(plate.area_map[24 * 48 + 24]) }

  // Blur pales a small charge as fading does, so the smallest may not be known by their color.
  if size < 5 and wear.blur_passes > 0 { return }

  expect match treatment_at(plate, 24, 24) {
    :doubtful(nearest, rival) => wear.blur_passes > 0 and (nearest == row or rival == row)
    :plain(_) => false
    treatment => given_row(treatment) == row
  }
}

test "a paint that isn't in the table is listed, and isn't a drawn line" {
  (paint, size) = (each(rgb_of(20, 110, 115), rgb_of(110, 100, 20)), each(4..=7))
  wear = Wear { fade: 30, yellowing: 0, blur_passes: 1, grain: 0 }
  plate = hatched_field(argent, wear, (x, y) => {
    if Shape.stripe.covers(size, x, y) { paint } else { none }
  })

  expect plate.areas.size == 2 and plate.flagged == [1]
}

test "a streak of paint that has faded less than its field isn't a drawn line" {
  (row, width) = (each(gules..=purpure), each(1, 3))
  wear = Wear { fade: 30, yellowing: 0, blur_passes: 0, grain: 0 }
  plate = hatched_scan(painted(Frame { width: 48, height: 48 }, (x, y) => {
    fade = if Shape.stripe.covers(width, x, y) { 20 } else { 30 }
    Wear { ..wear, fade }.aged(heraldic[row].color)
  }))

  expect treatments(plate) == [:hatched(row, 8)]
}

test "a fine mesh of lines isn't printed as a black patch, and a line that runs into it is kept" {
  // The mesh is read by its mean, which is an olive on gold, and nearly black on red.
  field = each(gold, gules)
  mesh = Bounds { left: 7, top: 7, right: 25, bottom: 25 }
  wear = Wear { fade: 0, yellowing: 0, blur_passes: 0, grain: 0 }
  plate = hatched_field(field, wear, (x, y) => {
    is_on_mesh = covers(mesh, x, y) and (x % 3 == 1 or y % 3 == 1)
    if is_on_mesh or (15 <= y <= 16 and 25 < x < 42) { heraldic[sable].color } else { none }
  })

  area = plate.area_map[16 * 48 + 16]
  if field == gules {
    expect hatched_row(plate.areas[area].treatment) == sable
  } else {
    expect plate.flagged == [area]
  }

  expect plate.areas[area].bounds == mesh
  expect treatment_at(plate, 35, 16) == :linework
}

test "a narrow charge with a black outline isn't swallowed by it" {
  plate = hatched_field(
    argent,
    Wear { fade: 0, yellowing: 0, blur_passes: 1, grain: 0 },
    (x, y) => {
      if Shape.stripe.covers(6, x, y) { return heraldic[purpure].color }
      if Shape.stripe.covers(8, x, y) { heraldic[sable].color } else { none }
    },
  )

  expect treatment_at(plate, 24, 24) == :too_small(purpure)
}

test "a narrow charge isn't taken for the faint middle of its own outline" {
  (field, row, yellowing) = each((gules, azure, 0), (gold, purpure, 47))
  plate = hatched_field(field, Wear { fade: 0, yellowing, blur_passes: 2, grain: 0 }, (x, y) => {
    if Shape.stripe.covers(6, x, y) { return heraldic[row].color }
    if Shape.stripe.covers(8, x, y) { heraldic[sable].color } else { none }
  })

  expect treatment_at(plate, 24, 24) == :too_small(row)
}

test "a charge stays paint when the painter draws around it" (
  field: PaintRow,
  row: HuedRow,
  is_sloping: Bool,
  size: InkedSize,
  has_wide_pen: Bool,
  wear: Wear,
) {
  if row == field { return }

  shape: Shape = if is_sloping { :bend } else { :stripe }
  pen_width = if has_wide_pen { 2 } else { 1 }
  plate = hatched_field(field, wear, (x, y) => {
    if shape.covers(size, x, y) { return heraldic[row].color }
    if shape.covers(size + 2 * pen_width, x, y) { heraldic[sable].color } else { none }
  })

  expect treatment_at(plate, 24, 24) is :hatched(_, _) | :too_small(_) | :doubtful(_, _)
}
