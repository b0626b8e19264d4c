// Thin stripes that run into a larger part, which outlines mustn't cover.

import ../hatching { Options }
import ../src/office {
  PaintRow, Patch, Row, argent, azure, field_of, field_place, gold, gules, heraldic, sable,
  white_paper,
}
import ../src/picture { Frame }
import ../src/plate { Bounds, Plate }
import ../src/plates { printed, shown_row, treatment_at, treatments }
import ../src/scans { painted }
import ./shields { hatched_patches, hatched_scan }

const chief_place = Bounds { ..field_place, bottom: 49 }

type StripeWidth = Int where 3 <= it <= 7
type StripeLength = Int where 12 <= it <= 20
type Degrees = Int where 0 <= it <= 90
type Offset = Int where 0 <= it <= 7
type Pen = u8 where 1 <= it <= 5
type Teeth = List<StripeWidth> where it.size <= 9

// An azure field whose top half is gold, with a stripe of 4 pixels hanging from that.
fn hatched_stripe(row: Int) -> Plate {
  hatched_patches(white_paper, [
    field_of(azure),
    Patch(heraldic[gold].color, chief_place),
    Patch(heraldic[row].color, Bounds { left: 48, top: 50, right: 51, bottom: 89 }),
  ])
}

fn expect_open_stripe(
  field: Row,
  row: PaintRow,
  width: StripeWidth,
  length: StripeLength,
  degrees: Degrees,
  offset: Offset,
  has_two_ends: Bool,
  outline_width: Pen,
) {
  // How far each pixel is across the stripe, and along it.
  angle = F64(degrees).to_radians()
  places = List.filled_by(72 * 72, at => {
    (x, y) = (F64(at % 72 - 32 - offset) + 0.5, F64(at / 72 - 32 - offset) + 0.5)
    (across, along) = (x * angle.cos() - y * angle.sin(), x * angle.sin() + y * angle.cos())
    (across.floor().to_int_clamped(-99, 99), along.floor().to_int_clamped(-99, 99))
  })

  // The stripe runs into a patch of the field from the roomier paint all around it.
  patch_length = if has_two_ends { Int(length) } else { length + 6 }
  scan = painted(Frame { width: 72, height: 72 }, (x, y) => {
    (across, along) = places[y * 72 + x]
    is_stripe = 0 <= across < width and along < length
    is_patch = -12 <= across < width + 12 and 0 <= along < patch_length
    heraldic[if is_patch and not is_stripe { field } else { row }].color
  })

  plate = hatched_scan(scan, heraldic, Options { outline_width })
  var is_open = List.filled(length, false)
  for at, place in places {
    (across, along) = place
    if 0 <= across < width and 0 <= along < length and plate.pixels[at] == 255 {
      is_open[along] = true
    }
  }

  for start in 0..=length - 12 { expect is_open[start..start + 12].has(true) }
  expect shown_row(treatment_at(plate, 0, 0)) == row
}

test "a thin gold stripe that runs into a larger gold part is left open" {
  plate = hatched_stripe(gold)
  for row in printed(plate)[54..=85] { expect row[46..54] == "##....##" }
  expect treatments(plate)
    == [:plain(argent), :hatched(gold, 8), :hatched(azure, 8), :hatched(azure, 8), :too_small(gold)]
}

test "a thin sable stripe there is a drawn line" {
  plate = hatched_stripe(sable)
  expect printed(plate)[70][46..54] == "..####.."
  expect treatments(plate)
    == [:plain(argent), :hatched(gold, 8), :hatched(azure, 8), :linework, :hatched(azure, 8)]
}

test "no colored stripe is black for 12 pixels, whatever it runs into and whichever way it goes" (
  field: Row,
  row: PaintRow,
  width: StripeWidth,
  length: StripeLength,
  degrees: Degrees,
  offset: Offset,
  has_two_ends: Bool,
  outline_width: Pen,
) {
  if row != field {
    expect_open_stripe(field, row, width, length, degrees, offset, has_two_ends, outline_width)
  }
}

test "a short sloping stripe is left open between thick outlines" {
  expect_open_stripe(argent, gold, 6, 12, 74, 0, true, 3)
}

test "stripes that leave each other no room for outlines are each open or listed" (
  top: PaintRow,
  bottom: PaintRow,
  widths: Teeth,
) {
  if top == bottom { return }

  // The stripes belong to the top and the bottom in turn, like the teeth of two combs.
  var teeth = List<Patch>(), left = 10
  for i, width in widths {
    place = Bounds { left, top: 40, right: left + width - 1, bottom: 64 }
    teeth.push(Patch(heraldic[if i % 2 == 0 { top } else { bottom }].color, place))
    left += width
  }

  halves = [field_of(bottom), Patch(heraldic[top].color, chief_place)]
  plate = hatched_patches(white_paper, halves + teeth)

  // The last one is no stripe, since it runs along its own half.
  for tooth in teeth.first_items(max(teeth.size - 1, 0)) {
    is_seen = List.filled_by(25, down => {
      any at in (40 + down) * 100 + tooth.bounds.left..=(40 + down) * 100 + tooth.bounds.right {
        plate.pixels[at] == 255 or plate.flagged.has(plate.area_map[at])
      }
    })

    for start in 0..=25 - 12 { expect is_seen[start..start + 12].has(true) }
  }
}

test "a stripe is left open if its outlines leave room only for a line of its pattern" {
  red = heraldic[gules].color
  stripe = Bounds { left: 46, top: 50, right: 50, bottom: 89 }
  patches = [field_of(gold), Patch(red, chief_place), Patch(red, stripe)]
  expect printed(hatched_patches(white_paper, patches))[70][44..53] == "##.....##"
}
