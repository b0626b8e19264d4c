import ./src/color { Rgb, gap, mix }
import ./src/office {
  PaintRow, Patch, Row, argent, azure, charge_place, covers, cream_paper, field_of, field_place,
  gold, gules, heraldic, purpure, sable, square, square_at, vert, white_paper,
}
import ./src/palette { Palette }
import ./src/picture { Frame }
import ./src/plate { Bounds, Plate, Treatment }
import ./src/plates {
  expect_only_listed, hatched_row, printed, shown_row, treatment_at, treatments,
}
import ./src/scans { Wear, painted, rgb_of }
import ./src/sketches { ink }
import ./tests/shapes { ChargeSize, Shape }
import ./tests/shields {
  Lean, expect_charge_is_kept, hatched, hatched_field, hatched_patches, hatched_scan,
  is_beyond_telling, moved, palette_of, square_from, tinctures,
}

test "bad input is refused" {
  expect hatch(2, 1, [0, 0, 0], tinctures, Options {}) fails :wrong_size(6, 3)
  expect hatch(1, 1, [0, 0, 0], [], Options {}) fails :no_tinctures
  expect hatch(1, 1, [0, 0, 0], tinctures, Options { spacings: [] }) fails :no_spacings
  expect hatch(1, 1, [0, 0, 0], tinctures, Options { line_weight: 2 }) fails :spacing_too_tight(
    4,
    6,
  )
}

type Letter = Int where 0 <= it < 9
type Place = Int where 0 <= it < 24
type Stroke { letter: Letter, left: Place, top: Place, side: Place }
type Strokes = List<Stroke> where it.size <= 8
type Reach = u8 where it <= 5

// Returns the pixels that can be reached from the first of an area without leaving it.
fn reachable(plate: Plate, area: u32) -> Set<Int> {
  var found = Set<Int>(), waiting: List<Int> = [plate.area_map.find(area) else panic("it's empty")]
  while waiting.pop() is some(at) {
    if plate.area_map[at] != area or found.has(at) { continue }

    found.add(at)
    for y in max(at / 24 - 1, 0)..min(at / 24 + 2, 24) {
      for x in max(at % 24 - 1, 0)..min(at % 24 + 2, 24) { waiting.push(y * 24 + x) }
    }
  }

  found
}

test "any picture's areas are connected, measured right and divided by ink" (
  strokes: Strokes,
  fringe_width: Reach,
  pen_width: Reach,
  speck_size: Reach,
) {
  // A stroke with a side of 0 paints nothing.
  charges = strokes.filter(stroke => stroke.side > 0).map(stroke => {
    Patch(ink(".yrbkopRc"[stroke.letter]), square_from(stroke.left, stroke.top, stroke.side))
  })

  plate = hatched(24, 'r', charges, Options { fringe_width, pen_width, speck_size })
  for i, area in plate.areas {
    pixels = reachable(plate, u32(i)).keys()
    expect pixels.size == plate.area_map.count(number => number == i)
    expect pixels.size == area.pixel_count
    expect pixels.has(area.point.y * 24 + area.point.x)
    (columns, rows) = (pixels.map(at => at % 24).sorted(), pixels.map(at => at / 24).sorted())
    last = pixels.size - 1
    expect area.bounds
      == Bounds { left: columns[0], top: rows[0], right: columns[last], bottom: rows[last] }
  }

  for at in 0..24 * 24 {
    for next in [if at % 24 > 0 { at - 1 } else { at }, if at >= 24 { at - 24 } else { at }] {
      expect plate.area_map[at] == plate.area_map[next]
        or plate.pixels[at] == 0
        or plate.pixels[next] == 0
    }
  }
}

test "any noise can be hatched against any table" (
  colors: List<Rgb>,
  width: Reach,
  first: Tincture,
  others: List<Tincture>,
  outline_width: OutlineWidth,
  fringe_width: u8,
  pen_width: u8,
  speck_size: Size,
  doubt_margin: u8,
  tolerance: u16,
) {
  height = colors.size / (width + 1)
  if height == 0 { return }

  rgb = colors[..height * (width + 1)].flat_map(color => [color.red, color.green, color.blue])
  options = Options { outline_width, fringe_width, pen_width, speck_size, doubt_margin, tolerance }
  plate = hatch(width + 1, height, rgb, [first] + others, options)
  expect plate.areas.sum(area => area.pixel_count) == plate.pixels.size
}

test "a charge of three pixels by three keeps them all, and gets a closed outline" {
  (field, letter) = (".yrb"[each(0..4)], ".yrb"[each(0..4)])
  if field == letter { return }

  plate = hatched(20, field, [Patch(ink(letter), square_from(9, 9, side: 3))])
  expect printed(plate)[8..13].map(row => copy row[8..13])
    == ["#####", "#...#", "#...#", "#...#", "#####"]
}

test "a sharp star keeps its points and its notches where they are black" {
  (field, row) = each((argent, sable), (sable, argent))
  wear = Wear { fade: 0, yellowing: 0, blur_passes: 0, grain: 0 }
  expect_charge_is_kept(field, row, :star, each(3..=10), wear)
}

test "on any worn field, a charge that's larger than a speck keeps its shape and is outlined" (
  field: Row,
  row: Row,
  shape: Shape,
  size: ChargeSize,
  wear: Wear,
) {
  if row != field and not is_beyond_telling(field, row, shape, size, wear) {
    expect_charge_is_kept(field, row, shape, size, wear)
  }
}

test "a black stripe keeps its end when the rest of it is taken for a line" {
  wear = Wear { fade: 5, yellowing: 8, blur_passes: 1, grain: 10 }
  expect_charge_is_kept(azure, sable, :stripe, 5, wear)
}

// Whether a square that lies across the border between two fields is an area of its own.
fn is_kept_on_border(left: Row, right: Row, row: Row, size: Int, wear: Wear) -> Bool {
  right_half = Bounds { left: 24, top: 2, right: 45, bottom: 45 }
  plate = hatched_field(left, wear, (x, y) => {
    if Shape.square.covers(size, x, y) { return heraldic[row].color }
    if covers(right_half, x, y) { heraldic[right].color } else { none }
  })

  fields = [plate.area_map[8 * 48 + 8], plate.area_map[8 * 48 + 40]]
  not fields.has(plate.area_map[24 * 48 + 24])
}

test "a blurred black charge between green and purple isn't absorbed" {
  wear = Wear { fade: 30, yellowing: 50, blur_passes: 1, grain: 0 }
  expect is_kept_on_border(purpure, vert, sable, 6, wear)
}

test "a sharp purple charge between blue and red isn't absorbed" {
  wear = Wear { fade: 30, yellowing: 50, blur_passes: 0, grain: 0 }
  expect is_kept_on_border(azure, gules, purpure, 6, wear)
}

test "a charge across the border between any two fields is kept" (
  left: Row,
  right: Row,
  wear: Wear,
) {
  set_time_limit(120s)
  for row in 0..=sable {
    if row == left or row == right { continue }

    // README.md gives these limits, below which blur can leave only a mixture of the two fields.
    is_like_their_blur = row == purpure and [min(left, right), max(left, right)] == [gules, azure]
    least_blurred = if is_like_their_blur { 8 } else { 4 + wear.blur_passes }
    least = if wear.blur_passes == 0 { 3 } else { least_blurred }
    for size in least..=least + 1 { expect is_kept_on_border(left, right, row, size, wear) }
  }
}

test "a tiny charge isn't taken for dust when blur has paled its corners" {
  (field, row, size, wear) = each(
    (gules, gold, 3, Wear { fade: 30, yellowing: 0, blur_passes: 2, grain: 0 }),
    (sable, azure, 3, Wear { fade: 30, yellowing: 100, blur_passes: 1, grain: 0 }),
    (vert, sable, 4, Wear { fade: 22, yellowing: 0, blur_passes: 2, grain: 0 }),
    (azure, sable, 4, Wear { fade: 36, yellowing: 13, blur_passes: 2, grain: 0 }),
    (azure, purpure, 4, Wear { fade: 40, yellowing: 0, blur_passes: 2, grain: 0 }),
  )

  expect_charge_is_kept(field, row, :roundel, size, wear)
}

test "sharp dust of up to eight pixels is absorbed on any worn field" (
  field: Row,
  row: Row,
  is_largest: Bool,
  wear: Wear,
) {
  (right, bottom) = if is_largest { (23, 21) } else { (20, 20) }
  plate = hatched_field(field, Wear { ..wear, blur_passes: 0 }, (x, y) => {
    if 20 <= x <= right and 20 <= y <= bottom { heraldic[row].color } else { none }
  })

  expect plate.areas.size == if field == argent { 1 } else { 2 }
}

test "soft dust of four pixels is absorbed on white or gold" {
  (field, row) = (each(argent, gold), each(gules..=sable))
  plate = hatched_field(
    field,
    Wear { fade: 20, yellowing: 50, blur_passes: 1, grain: 4 },
    (x, y) => {
      if Shape.square.covers(2, x, y) { heraldic[row].color } else { none }
    },
  )

  expect plate.areas.size == if field == argent { 1 } else { 2 }
}

type Slope = Int where -4 <= it <= 4

// The two paints cover the whole scan apart from a strip of bare paper along the bottom.
test "a blurred edge between any two paints isn't an area of its own" (
  first: PaintRow,
  second: Row,
  slope: Slope,
  wear: Wear,
) {
  if first == second { return }

  plate = hatched_scan(wear.scan(Frame { width: 48, height: 56 }, (x, y) => {
    if y >= 44 { return white_paper }
    heraldic[if 8 * (y - 20) > slope * (x - 24) { first } else { second }].color
  }))

  expect plate.areas.size == if first == argent { 2 } else { 3 }
  for (y, painted_row) in [(18, second), (23, first)] {
    expect shown_row(treatment_at(plate, 24, y)) == painted_row
  }
}

test "a blurred edge around any charge isn't an area of its own" (
  field: PaintRow,
  row: PaintRow,
  shape: Shape,
  size: ChargeSize,
  wear: Wear,
) {
  plate = hatched_field(field, wear, (x, y) => {
    if shape.covers(size, x, y) { heraldic[row].color } else { none }
  })

  // These are in the paper, the field and the charge.
  painted_areas = [52 * 48, 5 * 48 + 5, 24 * 48 + 24].map(at => plate.area_map[at])
  if size >= 6 { expect plate.area_map.all(area => painted_areas.has(area)) }

  // A narrower charge is paled unevenly, and may be listed in pieces. None of them is just blur.
  expect every i in 0..plate.areas.size {
    painted_areas.has(u32(i))
      or (plate.flagged.has(i)
        and any at, area in plate.area_map { area == i and shape.covers(size, at % 48, at / 48) })
  }
}

test "a small blurred charge is one area, even if its core or its corners are read differently" {
  (field, row, shape, size, wear) = each(
    (argent, purpure, Shape.square, 5, Wear { fade: 40, yellowing: 47, blur_passes: 1, grain: 0 }),
    (gules, azure, Shape.stripe, 4, Wear { fade: 22, yellowing: 100, blur_passes: 2, grain: 0 }),
    (vert, azure, Shape.bend, 3, Wear { fade: 0, yellowing: 1, blur_passes: 2, grain: 8 }),
  )

  plate = hatched_field(field, wear, (x, y) => {
    if shape.covers(size, x, y) { heraldic[row].color } else { none }
  })

  expect plate.areas.size == if field == argent { 2 } else { 3 }
}

test "an edge that shades evenly over the caller's fringe width is absorbed" {
  (second, width) = (each(gold..=sable), each(1, 3, 6, 10))
  first = each(0..second)
  (from, to) = (heraldic[first].color, heraldic[second].color)
  var row = List<u8>()
  for x in 0..40 + width {
    share = (x - 19).clamp(0, width + 1)
    for (a, b) in [(from.red, to.red), (from.green, to.green), (from.blue, to.blue)] {
      row.push(u8(a + (Int(b) - a) * share / (width + 1)))
    }
  }

  rgb = List.filled(16, row).flat_map(bytes => copy bytes)
  plate = hatch(40 + width, 16, rgb, heraldic, Options { fringe_width: u8(width) })
  expect plate.areas.size == 2 and plate.flagged.is_empty()
  expect 20 <= plate.areas[1].bounds.left <= 20 + width
}

const orange = rgb_of(235, 140, 40)

test "a large charge that would be read as its field is outlined, left blank and listed" {
  (paper, field, charge, row) = each(
    (cream_paper, rgb_of(228, 182, 33), rgb_of(223, 164, 115), gold),
    (white_paper, rgb_of(240, 200, 40), orange, gold),
    (white_paper, rgb_of(200, 30, 40), rgb_of(200, 90, 30), gules),
  )

  plate =
    hatched_patches(paper, [Patch(field, field_place), Patch(charge, charge_place)], each(0, 1))
  expect treatments(plate) == [:plain(argent), :hatched(row, 6), :unmatched(row)]
  expect plate.flagged == [2]
  expect plate.areas[2].bounds == charge_place and plate.areas[2].pixel_count == 30 * 30
  for at, pixel in plate.pixels {
    (x, y) = (at % 100, at / 100)
    if covers(charge_place, x, y) { expect (pixel == 255) == covers(square_at(37, 62), x, y) }
  }
}

test "a faded field that's retouched with fresh paint is one area" {
  patches = [Patch(rgb_of(216, 98, 104), field_place), Patch(rgb_of(200, 30, 40), charge_place)]
  expect treatments(hatched_patches(white_paper, patches)) == [:plain(argent), :hatched(gules, 8)]
}

test "a field that shades gradually to orange is one area" {
  plate = hatched_scan(painted(Frame { width: 100, height: 100 }, (x, y) => {
    if covers(field_place, x, y) { rgb_of(240, u8(200 - max(x - 34, 0)), 40) } else { white_paper }
  }))

  expect treatments(plate) == [:plain(argent), :hatched(gold, 8)]
}

test "an unusual shade is hatched if it has no neighbor of the same tincture" {
  patches = [Patch(rgb_of(200, 30, 40), field_place), Patch(rgb_of(190, 150, 60), charge_place)]
  expect treatments(hatched_patches(white_paper, patches))
    == [:plain(argent), :hatched(gules, 6), :hatched(gold, 8)]
}

test "a gray, faint or small stain on white or black is one area with it" {
  (row, stain, place) = each(
    (argent, rgb_of(205, 205, 205), square_at(20, 79)),
    (argent, rgb_of(250, 240, 222), charge_place),
    (argent, rgb_of(173, 216, 230), square_at(35, 45)),
    (sable, rgb_of(50, 50, 50), charge_place),
    (sable, rgb_of(62, 40, 20), square_at(35, 45)),
  )

  field = field_of(row)
  (plate, clean) = (
    hatched_patches(white_paper, [field, Patch(stain, place)]),
    hatched_patches(white_paper, [field]),
  )
  expect treatments(plate) == treatments(clean) and plate.pixels == clean.pixels
}

test "white or black that shades gradually to a color is one area" {
  row = each(argent, sable)
  plate = hatched_scan(painted(Frame { width: 100, height: 100 }, (x, y) => {
    if y >= 90 and row == sable { return white_paper }
    moved(heraldic[row].color, [if row == sable { 1 } else { -1 }, 0, 0], max(x - 34, 0))
  }))

  expect plate.areas[0].pixel_count >= 90 * 100 and plate.flagged.is_empty()
}

type TintDistance = Int where 30 <= it <= 80
type PatchSide = Int where 10 <= it <= 20

// A change of color, in any direction.
data Tint { red: Lean, green: Lean, blue: Lean, distance: TintDistance }

fn Tint.apply(self, color: Rgb) -> Rgb { moved(color, [@red, @green, @blue], @distance) }

// Whether a color is read as a row, even if wear moves each of its levels by `drift`.
fn is_read_as(color: Rgb, row: Size, drift: Int, palette: Palette) -> Bool {
  every corner in 0..27 {
    levels = [(color.red, corner), (color.green, corner / 3), (color.blue, corner / 9)].map(
      ((level, way)) => u8((level + (way % 3 - 1) * drift).clamp(0, 255))
    )
    palette.classify(rgb_of(levels[0], levels[1], levels[2])) == :sure(row)
  }
}

test "two paints of one tincture are kept apart exactly when they're large, unlike, and one is odd" (
  tint: Tint,
  side: PatchSide,
  is_field_tinted: Bool,
  wear: Wear,
) {
  set_time_limit(120s)
  for row in gold..=purpure {
    own = wear.aged(heraldic[row].color)
    (field, charge) = if is_field_tinted { (tint.apply(own), own) } else { (own, tint.apply(own)) }
    unaged = Wear { ..wear, fade: 0, yellowing: 0 }
    plate = hatched_scan(unaged.scan(Frame { width: 48, height: 56 }, (x, y) => {
      if covers(square_at(20, 19 + side), x, y) { return charge }
      if y < 48 { field } else { wear.aged(white_paper) }
    }))

    palette = palette_of(plate)
    swatches = palette.swatches
    drift = 2 * wear.blur_passes + (wear.grain + 1) / 2
    if not [field, charge].all(paint => is_read_as(paint, row, drift, palette)) { continue }

    // README.md gives these limits. Wear can move a mean color a little, and round a corner.
    gaps = [gap(field, charge), swatches[row].gap_to(field), swatches[row].gap_to(charge)]
    if drift > 0 and gaps.any(found => 36 * 36 < found < 44 * 44) { continue }
    if (wear.blur_passes > 1 or wear.grain > 0) and 12 <= side < 16 { continue }

    if side <= 11 or gaps[0] <= 40 * 40 or max(gaps[1], gaps[2]) <= 40 * 40 {
      // Blur can mix two clear matches into a doubtful color.
      has_doubtful_blur = wear.blur_passes > 0 and any eighths in 1..8 {
        not is_read_as(mix(field, charge, eighths), row, drift, palette)
      }

      expect plate.area_map[5 * 48 + 5] == plate.area_map[25 * 48 + 25]
        or (has_doubtful_blur and treatments(plate).any(found => found is :doubtful(_, _)))
      continue
    }

    expect plate.area_map[5 * 48 + 5] != plate.area_map[25 * 48 + 25]
    for (place, found) in [(5, gaps[1]), (25, gaps[2])] {
      treatment = treatment_at(plate, place, place)
      if found > 40 * 40 {
        expect treatment == :unmatched(row)
      } else {
        expect hatched_row(treatment) == row
      }
    }
  }
}

// The treatments of a gold field on white paper, and of the patches on it.
fn treatments_on_gold(
  patches: [Patch],
  blur_passes: Int = 0,
  options: Options = Options {},
) -> List<Treatment> {
  field = field_of(gold)
  copy treatments(hatched_patches(white_paper, [field] + patches, blur_passes, options))[1..]
}

test "a lookalike has to be wider than the caller's two pens and a fringe" {
  (pen_width, fringe_width, blur_passes) =
    each((4, 3, 0), (4, 3, 1), (2, 3, 1), (0, 3, 0), (4, 0, 0), (1, 9, 0), (8, 6, 1))
  options = Options { pen_width: u8(pen_width), fringe_width: u8(fringe_width) }
  last = 20 + 2 * pen_width + fringe_width
  expect treatments_on_gold([square(orange, 20, last - 1)], blur_passes, options)
    == [:hatched(gold, 8)]
  expect treatments_on_gold([square(orange, 20, last)], blur_passes, options)
    == [:hatched(gold, 8), :unmatched(gold)]
}

test "each lookalike that's more than 40 from the row is listed, if they're more than 40 apart" {
  (field, charge, listed) = each(
    (rgb_of(240, 200, 40), rgb_of(240, 159, 40), 1),
    (rgb_of(240, 199, 40), rgb_of(240, 159, 40), 0),
    (rgb_of(240, 201, 40), rgb_of(240, 160, 40), 0),
    (rgb_of(199, 200, 40), rgb_of(240, 159, 40), 2),
  )

  plate = hatched_patches(
    white_paper,
    [Patch(field, field_place), Patch(charge, charge_place)],
    each(0, 1),
  )
  expect plate.flagged.size == listed
  expect plate.areas.size == if listed == 0 { 2 } else { 3 }
}

test "an edge between lookalikes may be as soft as the fringe, and a much softer one is shading" {
  (fringe_width, drop) = (each(3, 6, 10), each(42, 60))
  (width, area_count) = each((fringe_width, 2), (7 * fringe_width, 1))
  scan = painted(Frame { width: 60 + width, height: 30 }, (x, _) => {
    rgb_of(240, u8(200 - drop * (x - 29).clamp(0, width + 1) / (width + 1)), 40)
  })

  plate = hatched_scan(scan, heraldic, Options { fringe_width: u8(fringe_width) })
  expect plate.areas.size == area_count and plate.flagged.size == area_count - 1
}

test "paints that only meet at a corner, or through a third, aren't lookalikes" {
  steps = [square(rgb_of(238, 170, 40), 25, 74), square(orange, each(31, 39), 60)]
  expect treatments_on_gold(steps) == [:hatched(gold, 8)]

  corners = [square(heraldic[gold].color, 10, 49), square(orange, 50, 89)]
  expect treatments(hatched_patches(white_paper, corners)) == [:plain(argent), :hatched(gold, 8)]
}

test "an ordinary shade between two lookalikes is hatched with the one that's ordinary too" {
  patches = [field_of(gold), square(rgb_of(240, 165, 40), 10, 76), square(orange, 60, 84)]

  plate = hatched_patches(white_paper, patches)
  expect treatments(plate) == [:plain(argent), :hatched(gold, 8), :unmatched(gold)]
  expect plate.areas[2].bounds == square_at(60, 84)
}

test "a lookalike keeps its thin limbs on a soft scan, and absorbs what's small inside it" {
  tail = Bounds { left: 65, top: 40, right: 84, bottom: 43 }
  spot = square(heraldic[gold].color, 54, 59)
  patches = [field_of(gold), Patch(orange, charge_place), Patch(orange, tail), spot]
  plate = hatched_patches(white_paper, patches, each(0..=2))
  expect plate.areas.size == 3 and plate.flagged == [2]
  expect plate.areas[2].bounds == Bounds { ..charge_place, right: 84 }
}

test "a pale lookalike doesn't run along the blurred edge of the shield" {
  pale = Bounds { left: 35, top: 10, right: 64, bottom: 89 }
  patches = [field_of(gold), Patch(rgb_of(243, 212, 95), pale)]
  plate = hatched_patches(white_paper, patches, each(1, 2))
  expect plate.areas.size == 4 and plate.flagged.size == 1
  bounds = plate.areas[plate.flagged[0]].bounds
  expect 34 <= bounds.left <= 35 and 64 <= bounds.right <= 65
}

test "lookalikes are parted even if their mixture is doubtful" {
  plate = hatched_scan(painted(Frame { width: 48, height: 56 }, (x, y) => {
    if covers(square_at(20, 33), x, y) { return rgb_of(240, 212, 110) }
    if y < 48 { rgb_of(222, 249, 147) } else { rgb_of(250, 245, 236) }
  }))

  expect treatments(plate) == [:unmatched(gold), :hatched(gold, 4), :plain(argent)]
}

// A twice blurred field, with a black square on white or gold, or a white one on any other.
fn hatched_soft_square(field: PaintRow, place: Bounds) -> Plate {
  color = heraldic[if field < gules { sable } else { argent }].color
  hatched_patches(white_paper, [field_of(field), Patch(color, place)], 2)
}

test "twice blurred dust of two pixels by two leaves no mark" {
  field = each(argent..=purpure)
  plate = hatched_soft_square(field, square_at(49, 50))
  clean = hatched_patches(white_paper, [field_of(field)], 2)
  expect treatments(plate) == treatments(clean)
  expect plate.pixels == clean.pixels
  expect plate.flagged.is_empty()
}

test "a twice blurred charge of three pixels by three keeps them all" {
  field = each(argent..=purpure)
  plate = hatched_soft_square(field, square_at(49, 51))
  area = plate.areas[plate.area_map[50 * 100 + 50]]
  expect area.pixel_count == 9
  expect area.treatment == if field < gules { :linework } else { :plain(argent) }
  expect plate.flagged.is_empty()
}

type DustSide = Int where 1 <= it <= 2
type SlightGrain = u8 where it <= 3

test "soft dust that stands out from its field is absorbed, at any age" (
  field: Row,
  width: DustSide,
  height: DustSide,
  wear: Wear,
  grain: SlightGrain,
) {
  speck = Bounds { left: 24, top: 24, right: 23 + width, bottom: 23 + height }
  for dust in heraldic {
    // README.md gives this limit, below which it looks like a faint charge.
    if gap(wear.aged(dust.color), wear.aged(heraldic[field].color)) < 250 * 250 { continue }

    // The red band shows the age, even if the field is white.
    plate = hatched_field(field, Wear { ..wear, grain }, (x, y) => {
      if y < 10 { return heraldic[gules].color }
      if covers(speck, x, y) { dust.color } else { none }
    })

    expect every y in 20..30 {
      every x in 20..30 { plate.area_map[y * 48 + x] == plate.area_map[35 * 48 + 10] }
    }
  }
}

test "an odd shade that's barely 40 from its row is listed on a blurred scan too" {
  patches = [Patch(rgb_of(237, 205, 100), field_place), square(rgb_of(255, 169, 8), 35, 48)]
  plate = hatched_patches(rgb_of(246, 239, 223), patches, each(0, 1))
  expect_only_listed(plate, square_at(35, 48))
}

test "a large colored paint that would be read as white or black is outlined and listed" {
  (field, paint, place) = each(
    (argent, rgb_of(173, 216, 230), square_at(20, 79)),
    (argent, rgb_of(255, 182, 193), square_at(20, 79)),
    (sable, rgb_of(100, 0, 0), charge_place),
    (sable, rgb_of(62, 40, 20), charge_place),
  )

  patches = [field_of(field), Patch(paint, place)]
  plate = hatched_patches(white_paper, patches, each(0, 1))
  expect_only_listed(plate, place)
  expect treatments(plate)
    == if field == argent {
      [:plain(argent), :unmatched(argent)]
    } else {
      [:plain(argent), :hatched(sable, 6), :unmatched(sable)]
    }
}

test "a paint near its white or black field is listed exactly if it's large, unlike and not gray" (
  tint: Tint,
  side: PatchSide,
  wear: Wear,
) {
  for row in [argent, sable] {
    field = wear.aged(heraldic[row].color)
    charge = tint.apply(field)

    // The red border shows the age, and keeps a white field from being the scanner's lid.
    unaged = Wear { ..wear, fade: 0, yellowing: 0 }
    plate = hatched_scan(unaged.scan(Frame { width: 60, height: 68 }, (x, y) => {
      if covers(square_at(26, 25 + side), x, y) { return charge }
      if covers(square_at(6, 53), x, y) { return field }
      wear.aged(if y < 60 { heraldic[gules].color } else { white_paper })
    }))

    palette = palette_of(plate)
    drift = 2 * wear.blur_passes + (wear.grain + 1) / 2
    if not every eighths in 0..=8 { is_read_as(mix(field, charge, eighths), row, drift, palette) } {
      continue
    }

    // README.md gives these limits. Wear can move a mean color a little, and round a corner.
    gaps = [gap(field, charge), palette.swatches[row].gap_to(charge)]
    chroma = plate.aging.chroma_of(charge)
    if drift > 0 and (16 < chroma < 25 or gaps.any(found => 36 * 36 < found < 44 * 44)) { continue }
    if (wear.blur_passes > 1 or wear.grain > 0) and 12 <= side < 16 { continue }

    expect shown_row(treatment_at(plate, 15, 15)) == row
    if side >= 12 and min(gaps[0], gaps[1]) > 40 * 40 and chroma > 20 {
      expect treatment_at(plate, 31, 31) == :unmatched(row)
    } else {
      expect plate.area_map[15 * 60 + 15] == plate.area_map[31 * 60 + 31]
    }
  }
}

const chief_place = Bounds { ..field_place, bottom: 49 }

// An azure field whose top half is gold, with a stripe of 4 pixels hanging from that.
fn hatched_stripe(row: Int) -> Plate {
  hatched_patches(white_paper, [
    field_of(azure),
    Patch(heraldic[gold].color, chief_place),
    Patch(heraldic[row].color, Bounds { left: 48, top: 50, right: 51, bottom: 89 }),
  ])
}

test "a thin gold stripe that runs into a larger gold part is left open" {
  plate = hatched_stripe(gold)
  for row in printed(plate)[54..=85] { expect row[46..54] == "##....##" }
  expect treatments(plate)
    == [:plain(argent), :hatched(gold, 8), :hatched(azure, 8), :hatched(azure, 8), :too_small(gold)]
}

test "a thin sable stripe there is a drawn line" {
  plate = hatched_stripe(sable)
  expect printed(plate)[70][46..54] == "..####.."
  expect treatments(plate)
    == [:plain(argent), :hatched(gold, 8), :hatched(azure, 8), :linework, :hatched(azure, 8)]
}

type StripeWidth = Int where 3 <= it <= 7
type StripeLength = Int where 12 <= it <= 20
type Degrees = Int where 0 <= it <= 90
type Offset = Int where 0 <= it <= 7
type Pen = u8 where 1 <= it <= 5

fn expect_open_stripe(
  field: Row,
  row: PaintRow,
  width: StripeWidth,
  length: StripeLength,
  degrees: Degrees,
  offset: Offset,
  has_two_ends: Bool,
  outline_width: Pen,
) {
  // How far each pixel is across the stripe, and along it.
  angle = F64(degrees).to_radians()
  places = List.filled_by(72 * 72, at => {
    (x, y) = (F64(at % 72 - 32 - offset) + 0.5, F64(at / 72 - 32 - offset) + 0.5)
    (across, along) = (x * angle.cos() - y * angle.sin(), x * angle.sin() + y * angle.cos())
    (across.floor().to_int_clamped(-99, 99), along.floor().to_int_clamped(-99, 99))
  })

  // The stripe runs into a patch of the field from the roomier paint all around it.
  patch_length = if has_two_ends { Int(length) } else { length + 6 }
  scan = painted(Frame { width: 72, height: 72 }, (x, y) => {
    (across, along) = places[y * 72 + x]
    is_stripe = 0 <= across < width and along < length
    is_patch = -12 <= across < width + 12 and 0 <= along < patch_length
    heraldic[if is_patch and not is_stripe { field } else { row }].color
  })

  plate = hatched_scan(scan, heraldic, Options { outline_width })
  var is_open = List.filled(length, false)
  for at, place in places {
    (across, along) = place
    if 0 <= across < width and 0 <= along < length and plate.pixels[at] == 255 {
      is_open[along] = true
    }
  }

  for start in 0..=length - 12 { expect is_open[start..start + 12].has(true) }
  expect shown_row(treatment_at(plate, 0, 0)) == row
}

test "no colored stripe is black for 12 pixels, whatever it runs into and whichever way it goes" (
  field: Row,
  row: PaintRow,
  width: StripeWidth,
  length: StripeLength,
  degrees: Degrees,
  offset: Offset,
  has_two_ends: Bool,
  outline_width: Pen,
) {
  if row != field {
    expect_open_stripe(field, row, width, length, degrees, offset, has_two_ends, outline_width)
  }
}

test "a short sloping stripe is left open between thick outlines" {
  expect_open_stripe(argent, gold, 6, 12, 74, 0, true, 3)
}

type Teeth = List<StripeWidth> where it.size <= 9

test "stripes that leave each other no room for outlines are each open or listed" (
  top: PaintRow,
  bottom: PaintRow,
  widths: Teeth,
) {
  if top == bottom { return }

  // The stripes belong to the top and the bottom in turn, like the teeth of two combs.
  var teeth = List<Patch>(), left = 10
  for i, width in widths {
    place = Bounds { left, top: 40, right: left + width - 1, bottom: 64 }
    teeth.push(Patch(heraldic[if i % 2 == 0 { top } else { bottom }].color, place))
    left += width
  }

  halves = [field_of(bottom), Patch(heraldic[top].color, chief_place)]
  plate = hatched_patches(white_paper, halves + teeth)

  // The last one is no stripe, since it runs along its own half.
  for tooth in teeth.first_items(max(teeth.size - 1, 0)) {
    is_seen = List.filled_by(25, down => {
      any at in (40 + down) * 100 + tooth.bounds.left..=(40 + down) * 100 + tooth.bounds.right {
        plate.pixels[at] == 255 or plate.flagged.has(plate.area_map[at])
      }
    })

    for start in 0..=25 - 12 { expect is_seen[start..start + 12].has(true) }
  }
}

test "a stripe is left open if its outlines leave room only for a line of its pattern" {
  red = heraldic[gules].color
  stripe = Bounds { left: 46, top: 50, right: 50, bottom: 89 }
  patches = [field_of(gold), Patch(red, chief_place), Patch(red, stripe)]
  expect printed(hatched_patches(white_paper, patches))[70][44..53] == "##.....##"
}
