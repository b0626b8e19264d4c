// Two paints that touch, and would be read as one tincture.

import ../hatching { Options }
import ../src/color { Rgb, gap, mix }
import ../src/office {
  Patch, argent, charge_place, covers, cream_paper, field_of, field_place, gold, gules, heraldic,
  purpure, sable, square, square_at, white_paper,
}
import ../src/palette { Palette }
import ../src/picture { Frame }
import ../src/plate { Bounds, Treatment }
import ../src/plates { expect_only_listed, hatched_row, shown_row, treatment_at, treatments }
import ../src/scans { Wear, painted, rgb_of }
import ./shields { Lean, hatched_patches, hatched_scan, moved, palette_of }

const orange = rgb_of(235, 140, 40)

type TintDistance = Int where 30 <= it <= 80
type PatchSide = Int where 10 <= it <= 20

// A change of color, in any direction.
data Tint { red: Lean, green: Lean, blue: Lean, distance: TintDistance }

fn Tint.apply(self, color: Rgb) -> Rgb { moved(color, [@red, @green, @blue], @distance) }

// Whether a color is read as a row, even if wear moves each of its levels by `drift`.
fn is_read_as(color: Rgb, row: Size, drift: Int, palette: Palette) -> Bool {
  every corner in 0..27 {
    levels = [(color.red, corner), (color.green, corner / 3), (color.blue, corner / 9)].map(
      ((level, way)) => u8((level + (way % 3 - 1) * drift).clamp(0, 255))
    )
    palette.classify(rgb_of(levels[0], levels[1], levels[2])) == :sure(row)
  }
}

// The treatments of a gold field on white paper, and of the patches on it.
fn treatments_on_gold(
  patches: [Patch],
  blur_passes: Int = 0,
  options: Options = Options {},
) -> List<Treatment> {
  field = field_of(gold)
  copy treatments(hatched_patches(white_paper, [field] + patches, blur_passes, options))[1..]
}

// --- On a field that has a hue ---

test "a large charge that would be read as its field is outlined, left blank and listed" {
  (paper, field, charge, row) = each(
    (cream_paper, rgb_of(228, 182, 33), rgb_of(223, 164, 115), gold),
    (white_paper, rgb_of(240, 200, 40), orange, gold),
    (white_paper, rgb_of(200, 30, 40), rgb_of(200, 90, 30), gules),
  )

  plate =
    hatched_patches(paper, [Patch(field, field_place), Patch(charge, charge_place)], each(0, 1))
  expect treatments(plate) == [:plain(argent), :hatched(row, 6), :unmatched(row)]
  expect plate.flagged == [2]
  expect plate.areas[2].bounds == charge_place and plate.areas[2].pixel_count == 30 * 30
  for at, pixel in plate.pixels {
    (x, y) = (at % 100, at / 100)
    if covers(charge_place, x, y) { expect (pixel == 255) == covers(square_at(37, 62), x, y) }
  }
}

test "two paints of one tincture are kept apart exactly when they're large, unlike, and one is odd" (
  tint: Tint,
  side: PatchSide,
  is_field_tinted: Bool,
  wear: Wear,
) {
  set_time_limit(120s)
  for row in gold..=purpure {
    own = wear.aged(heraldic[row].color)
    (field, charge) = if is_field_tinted { (tint.apply(own), own) } else { (own, tint.apply(own)) }
    unaged = Wear { ..wear, fade: 0, yellowing: 0 }
    plate = hatched_scan(unaged.scan(Frame { width: 48, height: 56 }, (x, y) => {
      if covers(square_at(20, 19 + side), x, y) { return charge }
      if y < 48 { field } else { wear.aged(white_paper) }
    }))

    palette = palette_of(plate)
    swatches = palette.swatches
    drift = 2 * wear.blur_passes + (wear.grain + 1) / 2
    if not [field, charge].all(paint => is_read_as(paint, row, drift, palette)) { continue }

    // README.md gives these limits. Wear can move a mean color a little, and round a corner.
    gaps = [gap(field, charge), swatches[row].gap_to(field), swatches[row].gap_to(charge)]
    if drift > 0 and gaps.any(found => 36 * 36 < found < 44 * 44) { continue }
    if (wear.blur_passes > 1 or wear.grain > 0) and 12 <= side < 16 { continue }

    if side <= 11 or gaps[0] <= 40 * 40 or max(gaps[1], gaps[2]) <= 40 * 40 {
      // Blur can mix two clear matches into a doubtful color.
      has_doubtful_blur = wear.blur_passes > 0 and any eighths in 1..8 {
        not is_read_as(mix(field, charge, eighths), row, drift, palette)
      }

      expect plate.area_map[5 * 48 + 5] == plate.area_map[25 * 48 + 25]
        or (has_doubtful_blur and treatments(plate).any(found => found is :doubtful(_, _)))
      continue
    }

    expect plate.area_map[5 * 48 + 5] != plate.area_map[25 * 48 + 25]
    for (place, found) in [(5, gaps[1]), (25, gaps[2])] {
      treatment = treatment_at(plate, place, place)
      if found > 40 * 40 {
        expect treatment == :unmatched(row)
      } else {
        expect hatched_row(treatment) == row
      }
    }
  }
}

test "a lookalike has to be wider than the caller's two pens and a fringe" {
  (pen_width, fringe_width, blur_passes) =
    each((4, 3, 0), (4, 3, 1), (2, 3, 1), (0, 3, 0), (4, 0, 0), (1, 9, 0), (8, 6, 1))
  options = Options { pen_width: u8(pen_width), fringe_width: u8(fringe_width) }
  last = 20 + 2 * pen_width + fringe_width
  expect treatments_on_gold([square(orange, 20, last - 1)], blur_passes, options)
    == [:hatched(gold, 8)]
  expect treatments_on_gold([square(orange, 20, last)], blur_passes, options)
    == [:hatched(gold, 8), :unmatched(gold)]
}

test "each lookalike that's more than 40 from the row is listed, if they're more than 40 apart" {
  (field, charge, listed) = each(
    (rgb_of(240, 200, 40), rgb_of(240, 159, 40), 1),
    (rgb_of(240, 199, 40), rgb_of(240, 159, 40), 0),
    (rgb_of(240, 201, 40), rgb_of(240, 160, 40), 0),
    (rgb_of(199, 200, 40), rgb_of(240, 159, 40), 2),
  )

  plate = hatched_patches(
    white_paper,
    [Patch(field, field_place), Patch(charge, charge_place)],
    each(0, 1),
  )
  expect plate.flagged.size == listed
  expect plate.areas.size == if listed == 0 { 2 } else { 3 }
}

test "an odd shade that's barely 40 from its row is listed on a blurred scan too" {
  patches = [Patch(rgb_of(237, 205, 100), field_place), square(rgb_of(255, 169, 8), 35, 48)]
  plate = hatched_patches(rgb_of(246, 239, 223), patches, each(0, 1))
  expect_only_listed(plate, square_at(35, 48))
}

test "lookalikes are parted even if their mixture is doubtful" {
  plate = hatched_scan(painted(Frame { width: 48, height: 56 }, (x, y) => {
    if covers(square_at(20, 33), x, y) { return rgb_of(240, 212, 110) }
    if y < 48 { rgb_of(222, 249, 147) } else { rgb_of(250, 245, 236) }
  }))

  expect treatments(plate) == [:unmatched(gold), :hatched(gold, 4), :plain(argent)]
}

test "a faded field that's retouched with fresh paint is one area" {
  patches = [Patch(rgb_of(216, 98, 104), field_place), Patch(rgb_of(200, 30, 40), charge_place)]
  expect treatments(hatched_patches(white_paper, patches)) == [:plain(argent), :hatched(gules, 8)]
}

test "an unusual shade is hatched if it has no neighbor of the same tincture" {
  patches = [Patch(rgb_of(200, 30, 40), field_place), Patch(rgb_of(190, 150, 60), charge_place)]
  expect treatments(hatched_patches(white_paper, patches))
    == [:plain(argent), :hatched(gules, 6), :hatched(gold, 8)]
}

test "paints that only meet at a corner, or through a third, aren't lookalikes" {
  steps = [square(rgb_of(238, 170, 40), 25, 74), square(orange, each(31, 39), 60)]
  expect treatments_on_gold(steps) == [:hatched(gold, 8)]

  corners = [square(heraldic[gold].color, 10, 49), square(orange, 50, 89)]
  expect treatments(hatched_patches(white_paper, corners)) == [:plain(argent), :hatched(gold, 8)]
}

// --- Edges and shading ---

test "a field that shades gradually to orange is one area" {
  plate = hatched_scan(painted(Frame { width: 100, height: 100 }, (x, y) => {
    if covers(field_place, x, y) { rgb_of(240, u8(200 - max(x - 34, 0)), 40) } else { white_paper }
  }))

  expect treatments(plate) == [:plain(argent), :hatched(gold, 8)]
}

test "an edge between lookalikes may be as soft as the fringe, and a much softer one is shading" {
  (fringe_width, drop) = (each(3, 6, 10), each(42, 60))
  (width, area_count) = each((fringe_width, 2), (7 * fringe_width, 1))
  scan = painted(Frame { width: 60 + width, height: 30 }, (x, _) => {
    rgb_of(240, u8(200 - drop * (x - 29).clamp(0, width + 1) / (width + 1)), 40)
  })

  plate = hatched_scan(scan, heraldic, Options { fringe_width: u8(fringe_width) })
  expect plate.areas.size == area_count and plate.flagged.size == area_count - 1
}

test "an ordinary shade between two lookalikes is hatched with the one that's ordinary too" {
  patches = [field_of(gold), square(rgb_of(240, 165, 40), 10, 76), square(orange, 60, 84)]

  plate = hatched_patches(white_paper, patches)
  expect treatments(plate) == [:plain(argent), :hatched(gold, 8), :unmatched(gold)]
  expect plate.areas[2].bounds == square_at(60, 84)
}

test "a lookalike keeps its thin limbs on a soft scan, and absorbs what's small inside it" {
  tail = Bounds { left: 65, top: 40, right: 84, bottom: 43 }
  spot = square(heraldic[gold].color, 54, 59)
  patches = [field_of(gold), Patch(orange, charge_place), Patch(orange, tail), spot]
  plate = hatched_patches(white_paper, patches, each(0..=2))
  expect plate.areas.size == 3 and plate.flagged == [2]
  expect plate.areas[2].bounds == Bounds { ..charge_place, right: 84 }
}

test "a pale lookalike doesn't run along the blurred edge of the shield" {
  pale = Bounds { left: 35, top: 10, right: 64, bottom: 89 }
  patches = [field_of(gold), Patch(rgb_of(243, 212, 95), pale)]
  plate = hatched_patches(white_paper, patches, each(1, 2))
  expect plate.areas.size == 4 and plate.flagged.size == 1
  bounds = plate.areas[plate.flagged[0]].bounds
  expect 34 <= bounds.left <= 35 and 64 <= bounds.right <= 65
}

// --- On white or black ---

test "a large colored paint that would be read as white or black is outlined and listed" {
  (field, paint, place) = each(
    (argent, rgb_of(173, 216, 230), square_at(20, 79)),
    (argent, rgb_of(255, 182, 193), square_at(20, 79)),
    (sable, rgb_of(100, 0, 0), charge_place),
    (sable, rgb_of(62, 40, 20), charge_place),
  )

  patches = [field_of(field), Patch(paint, place)]
  plate = hatched_patches(white_paper, patches, each(0, 1))
  expect_only_listed(plate, place)
  expect treatments(plate)
    == if field == argent {
      [:plain(argent), :unmatched(argent)]
    } else {
      [:plain(argent), :hatched(sable, 6), :unmatched(sable)]
    }
}

test "a paint near its white or black field is listed exactly if it's large, unlike and not gray" (
  tint: Tint,
  side: PatchSide,
  wear: Wear,
) {
  for row in [argent, sable] {
    field = wear.aged(heraldic[row].color)
    charge = tint.apply(field)

    // The red border shows the age, and keeps a white field from being the scanner's lid.
    unaged = Wear { ..wear, fade: 0, yellowing: 0 }
    plate = hatched_scan(unaged.scan(Frame { width: 60, height: 68 }, (x, y) => {
      if covers(square_at(26, 25 + side), x, y) { return charge }
      if covers(square_at(6, 53), x, y) { return field }
      wear.aged(if y < 60 { heraldic[gules].color } else { white_paper })
    }))

    palette = palette_of(plate)
    drift = 2 * wear.blur_passes + (wear.grain + 1) / 2
    if not every eighths in 0..=8 { is_read_as(mix(field, charge, eighths), row, drift, palette) } {
      continue
    }

    // README.md gives these limits. Wear can move a mean color a little, and round a corner.
    gaps = [gap(field, charge), palette.swatches[row].gap_to(charge)]
    chroma = plate.aging.chroma_of(charge)
    if drift > 0 and (16 < chroma < 25 or gaps.any(found => 36 * 36 < found < 44 * 44)) { continue }
    if (wear.blur_passes > 1 or wear.grain > 0) and 12 <= side < 16 { continue }

    expect shown_row(treatment_at(plate, 15, 15)) == row
    if side >= 12 and min(gaps[0], gaps[1]) > 40 * 40 and chroma > 20 {
      expect treatment_at(plate, 31, 31) == :unmatched(row)
    } else {
      expect plate.area_map[15 * 60 + 15] == plate.area_map[31 * 60 + 31]
    }
  }
}

test "a gray, faint or small stain on white or black is one area with it" {
  (row, stain, place) = each(
    (argent, rgb_of(205, 205, 205), square_at(20, 79)),
    (argent, rgb_of(250, 240, 222), charge_place),
    (argent, rgb_of(173, 216, 230), square_at(35, 45)),
    (sable, rgb_of(50, 50, 50), charge_place),
    (sable, rgb_of(62, 40, 20), square_at(35, 45)),
  )

  field = field_of(row)
  (plate, clean) = (
    hatched_patches(white_paper, [field, Patch(stain, place)]),
    hatched_patches(white_paper, [field]),
  )
  expect treatments(plate) == treatments(clean) and plate.pixels == clean.pixels
}

test "white or black that shades gradually to a color is one area" {
  row = each(argent, sable)
  plate = hatched_scan(painted(Frame { width: 100, height: 100 }, (x, y) => {
    if y >= 90 and row == sable { return white_paper }
    moved(heraldic[row].color, [if row == sable { 1 } else { -1 }, 0, 0], max(x - 34, 0))
  }))

  expect plate.areas[0].pixel_count >= 90 * 100 and plate.flagged.is_empty()
}
