// The blurred edges between paints, which mustn't become areas.

import ../hatching { Options, hatch }
import ../src/office {
  PaintRow, Row, argent, azure, gold, gules, heraldic, purpure, sable, vert, white_paper,
}
import ../src/picture { Frame }
import ../src/plates { shown_row, treatment_at }
import ../src/scans { Wear }
import ./shapes { ChargeSize, Shape }
import ./shields { hatched_field, hatched_scan }

type Slope = Int where -4 <= it <= 4

// The two paints cover the whole scan apart from a strip of bare paper along the bottom.
test "a blurred edge between any two paints isn't an area of its own" (
  first: PaintRow,
  second: Row,
  slope: Slope,
  wear: Wear,
) {
  if first == second { return }

  plate = hatched_scan(wear.scan(Frame { width: 48, height: 56 }, (x, y) => {
    if y >= 44 { return white_paper }
    heraldic[if 8 * (y - 20) > slope * (x - 24) { first } else { second }].color
  }))

  expect plate.areas.size == if first == argent { 2 } else { 3 }
  for (y, painted_row) in [(18, second), (23, first)] {
    expect shown_row(treatment_at(plate, 24, y)) == painted_row
  }
}

test "a blurred edge around any charge isn't an area of its own" (
  field: PaintRow,
  row: PaintRow,
  shape: Shape,
  size: ChargeSize,
  wear: Wear,
) {
  plate = hatched_field(field, wear, (x, y) => {
    if shape.covers(size, x, y) { heraldic[row].color } else { none }
  })

  // These are in the paper, the field and the charge.
  painted_areas = [52 * 48, 5 * 48 + 5, 24 * 48 + 24].map(at => plate.area_map[at])
  if size >= 6 { expect plate.area_map.all(area => painted_areas.has(area)) }

  // A narrower charge is paled unevenly, and may be listed in pieces. None of them is just blur.
  expect every i in 0..plate.areas.size {
    painted_areas.has(u32(i))
      or (plate.flagged.has(i)
        and any at, area in plate.area_map { area == i and shape.covers(size, at % 48, at / 48) })
  }
}

test "a small blurred charge is one area, even if its core or its corners are read differently" {
  (field, row, shape, size, wear) = each(
    (argent, purpure, Shape.square, 5, Wear { fade: 40, yellowing: 47, blur_passes: 1, grain: 0 }),
    (gules, azure, Shape.stripe, 4, Wear { fade: 22, yellowing: 100, blur_passes: 2, grain: 0 }),
    (vert, azure, Shape.bend, 3, Wear { fade: 0, yellowing: 1, blur_passes: 2, grain: 8 }),
  )

  plate = hatched_field(field, wear, (x, y) => {
    if shape.covers(size, x, y) { heraldic[row].color } else { none }
  })

  expect plate.areas.size == if field == argent { 2 } else { 3 }
}

test "an edge that shades evenly over the caller's fringe width is absorbed" {
  (second, width) = (each(gold..=sable), each(1, 3, 6, 10))
  first = each(0..second)
  (from, to) = (heraldic[first].color, heraldic[second].color)
  var row = List<u8>()
  for x in 0..40 + width {
    share = (x - 19).clamp(0, width + 1)
    for (a, b) in [(from.red, to.red), (from.green, to.green), (from.blue, to.blue)] {
      row.push(u8(a + (Int(b) - a) * share / (width + 1)))
    }
  }

  rgb = List.filled(16, row).flat_map(bytes => copy bytes)
  plate = hatch(40 + width, 16, rgb, heraldic, Options { fringe_width: u8(width) })
  expect plate.areas.size == 2 and plate.flagged.is_empty()
  expect 20 <= plate.areas[1].bounds.left <= 20 + width
}
