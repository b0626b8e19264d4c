// Small charges, which have to keep their shapes.

import ../src/office { Patch, Row, argent, azure, covers, gules, heraldic, purpure, sable, vert }
import ../src/plate { Bounds }
import ../src/plates { printed }
import ../src/scans { Wear }
import ../src/sketches { ink }
import ./shapes { ChargeSize, Shape }
import ./shields { expect_charge_is_kept, hatched, hatched_field, is_beyond_telling, square_from }

// Whether a square that lies across the border between two fields is an area of its own.
fn is_kept_on_border(left: Row, right: Row, row: Row, size: Int, wear: Wear) -> Bool {
  right_half = Bounds { left: 24, top: 2, right: 45, bottom: 45 }
  plate = hatched_field(left, wear, (x, y) => {
    if Shape.square.covers(size, x, y) { return heraldic[row].color }
    if covers(right_half, x, y) { heraldic[right].color } else { none }
  })

  fields = [plate.area_map[8 * 48 + 8], plate.area_map[8 * 48 + 40]]
  not fields.has(plate.area_map[24 * 48 + 24])
}

// --- On one field ---

test "a charge of three pixels by three keeps them all, and gets a closed outline" {
  (field, letter) = (".yrb"[each(0..4)], ".yrb"[each(0..4)])
  if field == letter { return }

  plate = hatched(20, field, [Patch(ink(letter), square_from(9, 9, side: 3))])
  expect printed(plate)[8..13].map(row => copy row[8..13])
    == ["#####", "#...#", "#...#", "#...#", "#####"]
}

test "a sharp star keeps its points and its notches where they are black" {
  (field, row) = each((argent, sable), (sable, argent))
  wear = Wear { fade: 0, yellowing: 0, blur_passes: 0, grain: 0 }
  expect_charge_is_kept(field, row, :star, each(3..=10), wear)
}

test "on any worn field, a charge that's larger than a speck keeps its shape and is outlined" (
  field: Row,
  row: Row,
  shape: Shape,
  size: ChargeSize,
  wear: Wear,
) {
  if row != field and not is_beyond_telling(field, row, shape, size, wear) {
    expect_charge_is_kept(field, row, shape, size, wear)
  }
}

test "a black stripe keeps its end when the rest of it is taken for a line" {
  wear = Wear { fade: 5, yellowing: 8, blur_passes: 1, grain: 10 }
  expect_charge_is_kept(azure, sable, :stripe, 5, wear)
}

// --- Across a border ---

test "a blurred black charge between green and purple isn't absorbed" {
  wear = Wear { fade: 30, yellowing: 50, blur_passes: 1, grain: 0 }
  expect is_kept_on_border(purpure, vert, sable, 6, wear)
}

test "a sharp purple charge between blue and red isn't absorbed" {
  wear = Wear { fade: 30, yellowing: 50, blur_passes: 0, grain: 0 }
  expect is_kept_on_border(azure, gules, purpure, 6, wear)
}

test "a charge across the border between any two fields is kept" (
  left: Row,
  right: Row,
  wear: Wear,
) {
  set_time_limit(120s)
  for row in 0..=sable {
    if row == left or row == right { continue }

    // README.md gives these limits, below which blur can leave only a mixture of the two fields.
    is_like_their_blur = row == purpure and [min(left, right), max(left, right)] == [gules, azure]
    least_blurred = if is_like_their_blur { 8 } else { 4 + wear.blur_passes }
    least = if wear.blur_passes == 0 { 3 } else { least_blurred }
    for size in least..=least + 1 { expect is_kept_on_border(left, right, row, size, wear) }
  }
}
