// Paints that are no clear match for any row of the table.

import ../hatching { Options, hatch }
import ../src/aging { Aging }
import ../src/color { gap, mix }
import ../src/office {
  HuedRow, Patch, Row, argent, azure, charge_place, covers, field_of, field_place, gold, gules,
  heraldic, purpure, sable, square, square_at, vert, white_paper,
}
import ../src/picture { Frame }
import ../src/plate { Bounds, Treatment }
import ../src/plates { expect_only_listed, given_row, shown_row, treatment_at, treatments }
import ../src/scans { Wear, blurred, painted, rgb_of }
import ../src/sketches { ink }
import ./shapes { Shape }
import ./shields {
  Lean, hatched, hatched_patches, hatched_scan, moved, palette_of, shield_on_paper, solid_black,
  square_from, tinctures, treatment_from_middle,
}

type DoubtfulSide = Int where 8 <= it <= 14
type PastLimit = Int where 0 <= it <= 12

// This orange is about 77.6 from or, and 97.1 from gules.
fn treatments_of_orange(options: Options) -> List<Treatment> {
  scan = painted(Frame { width: 30, height: 30 }, (_, _) => rgb_of(220, 125, 40))
  treatments(hatched_scan(scan, heraldic, Options { ..options, allow_for_age: false }))
}

// Returns what becomes of a charge that was painted halfway between two rows of the table.
fn treatment_of_mixture(first: Int, second: Int, field: Int, wear: Wear) -> Treatment {
  mixture = mix(heraldic[first].color, heraldic[second].color, 4)
  treatment_from_middle(
    hatched_scan(shield_on_paper(heraldic[field].color, mixture, 6, 0, wear)),
    0,
  )
}

// --- On a fresh scan ---

test "an area between two colors is listed and left white" {
  (letter, rows) = each((u8('o'), [gold, gules]), (u8('p'), [gules, azure]))
  charge = Patch(ink(letter), square_from(2, 2, side: 16))
  plate = hatched(44, each('r', 'b', 'y', '.'), [charge])
  :doubtful(nearest, rival) = plate.areas[1].treatment else panic("the charge isn't doubtful")
  expect [min(nearest, rival), max(nearest, rival)] == rows
  expect plate.flagged == [1]
  for at, pixel in plate.pixels {
    if covers(charge.bounds, at % 44, at / 44) { expect pixel == 255 }
  }
}

test "an area that's far from every color is listed" {
  plate = hatch(1, 1, [0, 255, 0], [tinctures[gules]], Options {})
  expect treatments(plate) == [:unmatched(0)]
  expect plate.flagged == [0]
}

test "the caller's margin and tolerance decide whether a color is a clear match" {
  expect treatments_of_orange(Options {}) == [:hatched(gold, 8)]
  expect treatments_of_orange(Options { doubt_margin: 26 }) == [:doubtful(gold, gules)]
  expect treatments_of_orange(Options { tolerance: 78 }) == [:hatched(gold, 8)]
  expect treatments_of_orange(Options { tolerance: 77 }) == [:unmatched(gold)]
}

test "the color halfway between any two is doubtful, even with nothing else to judge age by" {
  first = each(gold..=solid_black)
  pair = [tinctures[first], tinctures[each(0..first)]]
  (a, b) = (pair[0].color, pair[1].color)
  rgb = [(a.red, b.red), (a.green, b.green), (a.blue, b.blue)].map(((x, y)) => u8((Int(x) + y) / 2))
  expect hatch(1, 1, rgb, pair, Options {}).areas[0].treatment is :doubtful(_, _)
  expect hatch(1, 1, rgb, tinctures, Options {}).flagged == [0]
}

// --- On an aged scan ---

test "a paint halfway between purple and black is still doubtful when it has faded" {
  wear = Wear { fade: 40, yellowing: 0, blur_passes: 0, grain: 0 }
  expect treatment_of_mixture(purpure, sable, gules, wear) == :doubtful(purpure, sable)
}

test "a doubtful charge doesn't pull the estimated fading its own way" {
  wear = Wear { fade: 30, yellowing: 65, blur_passes: 0, grain: 0 }
  expect treatment_of_mixture(azure, sable, gold, wear) is :doubtful(_, _)
}

test "a paint halfway between two others gets neither, however the shield has aged" (
  first: Row,
  second: Row,
  field: HuedRow,
  wear: Wear,
) {
  if first == second { return }

  // The age is estimated in steps of 5, and the mixture is only a tie at its true age.
  sharp = Wear {
    fade: wear.fade / 5 * 5,
    yellowing: wear.yellowing / 5 * 5,
    blur_passes: 0,
    grain: 0,
  }

  given = given_row(treatment_of_mixture(first, second, field, sharp))
  expect given != first and given != second
}

// --- On a blurred scan ---

test "a doubtful or unmatched charge is listed on a blurred scan, as on a sharp one" {
  (field, charge, place) = each(
    (sable, rgb_of(99, 54, 18), charge_place),
    (sable, rgb_of(0, 0, 100), charge_place),
    (argent, rgb_of(180, 190, 236), charge_place),
    (gold, rgb_of(221, 123, 40), Bounds { left: 35, top: 35, right: 44, bottom: 74 }),
    (vert, rgb_of(25, 75, 40), square_at(35, 42)),
  )

  patches = [field_of(field), Patch(charge, place)]
  plate = hatched_patches(white_paper, patches, each(0, 1))
  expect_only_listed(plate, place)
  expect shown_row(treatment_at(plate, 20, 20)) == field
}

test "any doubtful charge that holds a square of 8 keeps its area and its doubt when it's blurred" (
  leans: [Lean; 3],
  past_limit: PastLimit,
  side: DoubtfulSide,
  is_round: Bool,
  wear: Wear,
) {
  set_time_limit(120s)

  // README.md gives this limit: an age between two steps of 5 may be rounded either way.
  aged = Wear { ..wear, fade: wear.fade / 5 * 5, yellowing: wear.yellowing / 5 * 5 }
  (shape, size) = if is_round { (Shape.roundel, side * 4 / 3) } else { (Shape.square, Int(side)) }
  for row, tincture in heraldic {
    field = aged.aged(tincture.color)
    bare = painted(Frame { width: 48, height: 56 }, (_, y) => {
      if y < 46 { field } else { aged.aged(white_paper) }
    })

    // The colors that are only just doubtful are the easiest to lose.
    palette = palette_of(hatched_scan(bare))
    colors = List.filled_by(200, distance => moved(field, leans, distance)).filter(color => {
      gap(color, field) > 40 * 40 and palette.classify(color) is not :sure(_)
    })

    charge = colors.get(past_limit) else continue
    scan = painted(bare.frame, (x, y) => {
      if shape.covers(size, x, y) { charge } else { bare.colors[y * 48 + x] }
    })

    // A paint that's alone on white may be explained as fading.
    sharp = hatched_scan(scan)
    if treatment_at(sharp, 24, 24) is not :doubtful(_, _) | :unmatched(_) { continue }

    plate = hatched_scan(blurred(scan))
    area = plate.area_map[24 * 48 + 24]
    expect plate.flagged == [area]
    expect plate.areas[area].treatment is :doubtful(_, _) | :unmatched(_)
    expect shown_row(treatment_at(plate, 5, 5)) == row
    for at, found in plate.area_map {
      (x, y) = (at % 48, at / 48)
      expect (found == area) == shape.covers(size, x, y) or shape.has_edge_near(size, x, y, 1)
    }
  }
}

test "a charge that's barely doubtful doesn't join its field by way of its blur" {
  patches = [field_of(vert), square(rgb_of(37, 90, 13), 40, 56)]
  expect treatments(hatched_patches(white_paper, patches, 2))
    == [:plain(argent), :hatched(vert, 8), :doubtful(vert, sable)]
}

test "the blur between a paint and the paper isn't taken for fading, which would settle a doubt" {
  patches = [Patch(rgb_of(46, 140, 219), field_place), square(rgb_of(111, 126, 255), 35, 45)]
  plate = hatched_patches(white_paper, patches, each(0, 1))
  expect plate.aging == Aging {}
  expect_only_listed(plate, square_at(35, 45))
}

test "the blur around a doubtful charge that's barely 40 from its field isn't an area" {
  wear = Wear { fade: 40, yellowing: 15, blur_passes: 0, grain: 0 }
  plate = hatched_scan(blurred(painted(Frame { width: 48, height: 56 }, (x, y) => {
    if Shape.roundel.covers(10, x, y) { return rgb_of(146, 166, 159) }
    wear.aged(if y < 46 { heraldic[vert].color } else { white_paper })
  })))

  expect treatments(plate) == [:hatched(vert, 6), :doubtful(vert, azure), :plain(argent)]
}
