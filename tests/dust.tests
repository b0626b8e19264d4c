// Dust, and the tiny charges that mustn't be taken for it.

import ../src/color { gap }
import ../src/office {
  PaintRow, Patch, Row, argent, azure, covers, field_of, gold, gules, heraldic, purpure, sable,
  square_at, vert, white_paper,
}
import ../src/plate { Bounds, Plate }
import ../src/plates { treatments }
import ../src/scans { Wear }
import ./shapes { Shape }
import ./shields { expect_charge_is_kept, hatched_field, hatched_patches }

type DustSide = Int where 1 <= it <= 2
type SlightGrain = u8 where it <= 3

// A twice blurred field, with a black square on white or gold, or a white one on any other.
fn hatched_soft_square(field: PaintRow, place: Bounds) -> Plate {
  color = heraldic[if field < gules { sable } else { argent }].color
  hatched_patches(white_paper, [field_of(field), Patch(color, place)], 2)
}

test "sharp dust of up to eight pixels is absorbed on any worn field" (
  field: Row,
  row: Row,
  is_largest: Bool,
  wear: Wear,
) {
  (right, bottom) = if is_largest { (23, 21) } else { (20, 20) }
  plate = hatched_field(field, Wear { ..wear, blur_passes: 0 }, (x, y) => {
    if 20 <= x <= right and 20 <= y <= bottom { heraldic[row].color } else { none }
  })

  expect plate.areas.size == if field == argent { 1 } else { 2 }
}

test "soft dust of four pixels is absorbed on white or gold" {
  (field, row) = (each(argent, gold), each(gules..=sable))
  plate = hatched_field(
    field,
    Wear { fade: 20, yellowing: 50, blur_passes: 1, grain: 4 },
    (x, y) => {
      if Shape.square.covers(2, x, y) { heraldic[row].color } else { none }
    },
  )

  expect plate.areas.size == if field == argent { 1 } else { 2 }
}

test "twice blurred dust of two pixels by two leaves no mark" {
  field = each(argent..=purpure)
  plate = hatched_soft_square(field, square_at(49, 50))
  clean = hatched_patches(white_paper, [field_of(field)], 2)
  expect treatments(plate) == treatments(clean)
  expect plate.pixels == clean.pixels
  expect plate.flagged.is_empty()
}

test "soft dust that stands out from its field is absorbed, at any age" (
  field: Row,
  width: DustSide,
  height: DustSide,
  wear: Wear,
  grain: SlightGrain,
) {
  speck = Bounds { left: 24, top: 24, right: 23 + width, bottom: 23 + height }
  for dust in heraldic {
    // README.md gives this limit, below which it looks like a faint charge.
    if gap(wear.aged(dust.color), wear.aged(heraldic[field].color)) < 250 * 250 { continue }

    // The red band shows the age, even if the field is white.
    plate = hatched_field(field, Wear { ..wear, grain }, (x, y) => {
      if y < 10 { return heraldic[gules].color }
      if covers(speck, x, y) { dust.color } else { none }
    })

    expect every y in 20..30 {
      every x in 20..30 { plate.area_map[y * 48 + x] == plate.area_map[35 * 48 + 10] }
    }
  }
}

test "a twice blurred charge of three pixels by three keeps them all" {
  field = each(argent..=purpure)
  plate = hatched_soft_square(field, square_at(49, 51))
  area = plate.areas[plate.area_map[50 * 100 + 50]]
  expect area.pixel_count == 9
  expect area.treatment == if field < gules { :linework } else { :plain(argent) }
  expect plate.flagged.is_empty()
}

test "a tiny charge isn't taken for dust when blur has paled its corners" {
  (field, row, size, wear) = each(
    (gules, gold, 3, Wear { fade: 30, yellowing: 0, blur_passes: 2, grain: 0 }),
    (sable, azure, 3, Wear { fade: 30, yellowing: 100, blur_passes: 1, grain: 0 }),
    (vert, sable, 4, Wear { fade: 22, yellowing: 0, blur_passes: 2, grain: 0 }),
    (azure, sable, 4, Wear { fade: 36, yellowing: 13, blur_passes: 2, grain: 0 }),
    (azure, purpure, 4, Wear { fade: 40, yellowing: 0, blur_passes: 2, grain: 0 }),
  )

  expect_charge_is_kept(field, row, :roundel, size, wear)
}
