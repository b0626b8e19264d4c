// Faded paint, yellowed or darkened paper, and the scanner's lid around it.

import ../hatching { Options, hatch }
import ../src/aging { Aging, Darkening }
import ../src/color { Rgb }
import ../src/office {
  HuedRow, Patch, Row, argent, azure, charge_place, covers, cream_paper, field_place, gold, gules,
  heraldic, heraldic_with, square, square_at, white_paper,
}
import ../src/picture { Frame }
import ../src/plate { Bounds, Plate }
import ../src/plates { expect_only_listed, given_row, hatched_row, treatment_at, treatments }
import ../src/scans { Wear, painted, rgb_of }
import ./shields {
  Tenth, hatched_patches, hatched_scan, shield_on_paper, solid_black, tinctures,
  treatment_from_middle,
}

type PaperMargin = Int where 4 <= it <= 10
type LidWidth = Int where 0 <= it <= 10
type WhiteLevel = u8 where it >= 220
type GoldsBlue = u8 where it <= 100

// Hatches a scan of 140 by 140, with a sheet of paper inside a white lid, and a charge on that.
fn hatched_in_lid(paper: Rgb, charge: Rgb) -> Plate {
  hatched_scan(painted(Frame { width: 140, height: 140 }, (x, y) => {
    if covers(square_at(40, 99), x, y) { return charge }
    if covers(square_at(20, 119), x, y) { paper } else { white_paper }
  }))
}

// --- Fading and yellowing ---

test "faded paint is known by the color that it had" {
  faded_black = List<u8>.filled(3, 100)
  plate = hatch(1, 1, faded_black, tinctures, Options {})
  expect treatments(plate) == [:plain(solid_black)]
  expect plate.aging == Aging { fade: 35 }

  as_it_is = hatch(1, 1, faded_black, tinctures, Options { allow_for_age: false })
  expect treatments(as_it_is) == [:unmatched(azure)]
}

test "a faded field keeps its color on a scan of 310 by 372" {
  shield = Bounds { left: 20, top: 20, right: 289, bottom: 351 }
  wear = Wear { fade: 35, yellowing: 0, blur_passes: 0, grain: 0 }
  plate = hatched_scan(wear.scan(Frame { width: 310, height: 372 }, (x, y) => {
    if covers(shield, x, y) { heraldic[azure].color } else { white_paper }
  }))

  expect treatments(plate) == [:plain(argent), :hatched(azure, 8)]
}

test "faded gold is still gold when its blurred edge is much of the bare paper" {
  (shield, charge) = (
    Bounds { left: 4, top: 4, right: 43, bottom: 43 },
    Bounds { left: 8, top: 8, right: 21, bottom: 21 },
  )
  wear = Wear { fade: 40, yellowing: 78, blur_passes: 1, grain: 0 }
  plate = hatched_scan(wear.scan(Frame { width: 48, height: 48 }, (x, y) => {
    if covers(charge, x, y) { return rgb_of(150, 150, 150) }
    if covers(shield, x, y) { heraldic[gold].color } else { white_paper }
  }))

  expect plate.aging.yellowing == 80
  expect hatched_row(treatment_at(plate, 32, 32)) == gold
}

test "a pale gray charge on white paper isn't taken for yellowed paper" {
  wear = Wear { fade: 39, yellowing: 3, blur_passes: 1, grain: 4 }
  plate = hatched_scan(wear.scan(Frame { width: 48, height: 48 }, (x, y) => {
    if 8 <= x <= 21 and 8 <= y <= 21 { return rgb_of(212, 212, 212) }
    if 4 <= x <= 43 and 4 <= y <= 43 { heraldic[gold].color } else { white_paper }
  }))

  expect plate.aging == Aging { fade: 40, yellowing: 5 }
}

test "a faded field of pale gold isn't taken for yellowed paper" {
  pale_gold = rgb_of(240, 208, 96)
  wear = Wear { fade: 40, yellowing: 0, blur_passes: 0, grain: 0 }
  scan = wear.scan(Frame { width: 64, height: 64 }, (_, y) => if y < 60 {
    pale_gold
  } else {
    white_paper
  })

  expect treatments(hatched_scan(scan, heraldic_with(gold, pale_gold)))
    == [:hatched(gold, 8), :plain(argent)]
}

// --- Darkened paper ---

test "paper that's a little darker than parchment is paper, and its paints are known" {
  patches = [Patch(rgb_of(200, 157, 48), field_place), Patch(rgb_of(61, 79, 110), charge_place)]
  expect treatments(hatched_patches(rgb_of(210, 190, 150), patches))
    == [:plain(argent), :hatched(gold, 6), :hatched(azure, 8)]
  expect treatments(hatched_patches(rgb_of(215, 195, 150), [
    Patch(rgb_of(63, 81, 110), field_place),
  ])) == [:plain(argent), :hatched(azure, 8)]
}

test "a plate gives the age that was allowed for, which is none if that's turned off" {
  paper = rgb_of(210, 190, 150)
  patches = [Patch(rgb_of(200, 157, 48), field_place), Patch(rgb_of(61, 79, 110), charge_place)]
  expect hatched_patches(paper, patches).aging
    == Aging { fade: 20, yellowing: 100, darkening: Darkening { red: 9, green: 10, blue: 9 } }
  expect hatched_patches(paper, patches, options: Options { allow_for_age: false }).aging
    == Aging { fade: 0, yellowing: 0, darkening: Darkening { red: 0, green: 0, blue: 0 } }
}

test "on paper that's up to a tenth darker in each level, every paint gets its own tincture" (
  field: Row,
  charge: Row,
  losses: [Tenth; 3],
  margin: PaperMargin,
  wear: Wear,
) {
  scan = shield_on_paper(heraldic[field].color, heraldic[charge].color, margin, 0, wear, losses)
  plate = hatched_scan(scan)
  for (out, row) in [(0, Int(charge)), (14, Int(field)), (24, argent)] {
    expect given_row(treatment_from_middle(plate, out)) == row
  }
}

test "faded gold isn't taken for dark paper, even if no paper shows" {
  faded_gold = rgb_of(246, 222, 126)
  patches = [Patch(faded_gold, field_place), Patch(rgb_of(120, 144, 204), charge_place)]
  expect treatments(hatched_patches(white_paper, patches))
    == [:plain(argent), :hatched(gold, 6), :hatched(azure, 8)]
  expect treatments(hatched_patches(faded_gold, patches)) == [:hatched(gold, 8), :hatched(azure, 8)]
}

test "a pink charge isn't taken for darkened paper, just because the fade is between two steps" {
  patches = [
    Patch(rgb_of(201, 35, 44), field_place),
    square(white_paper, 20, 79),
    Patch(rgb_of(255, 225, 225), charge_place),
  ]

  plate = hatched_patches(white_paper, patches)
  expect plate.aging == Aging {} and treatment_at(plate, 49, 49) == :unmatched(argent)
}

// --- The scanner's lid ---

test "yellowed paper on white is one area with it" {
  patches = [Patch(cream_paper, field_place), Patch(rgb_of(228, 182, 33), charge_place)]
  expect treatments(hatched_patches(white_paper, patches)) == [:plain(argent), :hatched(gold, 8)]
}

test "a white lid is one area with the yellowed paper inside it" {
  expect treatments(hatched_in_lid(rgb_of(243, 232, 209), rgb_of(191, 27, 33)))
    == [:plain(argent), :hatched(gules, 8)]

  // That goes even if no paint shows that the paper has yellowed.
  wear = Wear { fade: 0, yellowing: each(30, 45, 60), blur_passes: 0, grain: 0 }
  (paper, red) = (wear.aged(white_paper), heraldic[gules].color)
  expect treatments(hatched_in_lid(paper, paper)) == [:plain(argent)]
  for charge in [red, wear.aged(red)] {
    expect treatments(hatched_in_lid(paper, charge)) == [:plain(argent), :hatched(gules, 8)]
  }
}

test "blue on yellowed paper is still blue when the scanner's lid shows around it" {
  blue = heraldic[azure].color
  wear = Wear { fade: 20, yellowing: 100, blur_passes: 1, grain: 0 }
  plate = hatched_scan(shield_on_paper(blue, blue, 4, 6, wear))
  expect treatment_from_middle(plate, 0) == :hatched(azure, 8)
}

test "heavy grain and blur don't hide that the paper inside a white lid has yellowed" {
  var rows = heraldic_with(argent, rgb_of(246, 246, 246))
  rows[gold].color.blue = 61
  wear = Wear { fade: 39, yellowing: 98, blur_passes: 2, grain: 12 }
  plate = hatched_scan(shield_on_paper(rows[azure].color, rows[gold].color, 7, 4, wear), rows)
  expect plate.aging.yellowing >= 95
}

test "a buff charge isn't taken for paper in a lid, if it's small or the white is a field" {
  (buff, red) = (rgb_of(240, 227, 200), heraldic[gules].color)
  expect_only_listed(hatched_patches(white_paper, [Patch(buff, charge_place)]), charge_place)

  patches = [Patch(red, field_place), square(white_paper, 20, 79), Patch(buff, charge_place)]
  expect treatment_at(hatched_patches(white_paper, patches), 49, 49) == :unmatched(argent)
}

test "no paint gets another's tincture, whatever the margins and the table's white and gold" (
  field: HuedRow,
  charge: HuedRow,
  margin: PaperMargin,
  lid: LidWidth,
  white: WhiteLevel,
  golds_blue: GoldsBlue,
  wear: Wear,
) {
  var rows = heraldic_with(argent, rgb_of(white, white, white))
  rows[gold].color.blue = golds_blue

  // Between the lid and the field, the paper has to be wider than a fringe.
  paper = if lid > 0 { margin + 3 } else { Int(margin) }
  scan = shield_on_paper(rows[field].color, rows[charge].color, paper, lid, wear)
  plate = hatched_scan(scan, rows)
  for (out, row) in [(0, Int(charge)), (14, Int(field)), (24, argent)] {
    treatment = treatment_from_middle(plate, out)
    expect if treatment is :doubtful(_, rival) {
      // So much fading takes a paint about halfway to an off-white.
      white < 255 and wear.fade > 30 and rival == argent
    } else {
      given_row(treatment) == row
    }
  }
}
