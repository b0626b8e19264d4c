// Gray paint, which is never given a tincture that has a hue.

import ../hatching { Tincture }
import ../src/office {
  HuedRow, argent, azure, covers, gules, heraldic, purpure, sable, vert, white_paper,
}
import ../src/picture { Frame }
import ../src/plate { Bounds }
import ../src/plates { given_row, hatched_row, is_blank_and_outlined, treatment_at, treatments }
import ../src/scans { Wear, rgb_of, yellowed_paper }
import ./shields { block_and_charge, hatched_scan, square_place }

test "a gray charge is left blank and listed" {
  (paper, block, charge, nearest) = each(
    (white_paper, rgb_of(200, 30, 40), rgb_of(138, 138, 138), purpure),
    (white_paper, rgb_of(200, 30, 40), rgb_of(110, 110, 115), purpure),
    (white_paper, rgb_of(200, 30, 40), rgb_of(73, 73, 73), vert),
    (yellowed_paper, rgb_of(180, 25, 26), rgb_of(124, 113, 88), purpure),
  )

  plate = hatched_scan(block_and_charge(paper, block, charge, square_place))
  expect treatments(plate) == [:plain(argent), :hatched(gules, 8), :unmatched(nearest)]
  expect plate.flagged == [2]
  expect is_blank_and_outlined(plate, square_place)
}

test "gray is hatched as a gray row of the table" {
  ash = Tincture { color: rgb_of(128, 128, 128), pattern: :crossed(:bend, :bend_sinister) }
  scan = block_and_charge(white_paper, rgb_of(200, 30, 40), rgb_of(138, 138, 138), square_place)
  plate = hatched_scan(scan, heraldic + [ash])
  expect treatments(plate) == [:plain(argent), :hatched(gules, 8), :hatched(7, 6)]
  expect plate.flagged.is_empty()
}

test "faded blue on yellowed paper isn't taken for gray" {
  blue = rgb_of(108, 118, 131)
  plate = hatched_scan(block_and_charge(yellowed_paper, blue, blue, square_place))
  expect treatments(plate) == [:plain(argent), :hatched(azure, 8), :hatched(azure, 6)]
  expect plate.flagged.is_empty()
}

// The claim on `hatch` is about the areas and the yellowing as they were found. This is about
// what was painted.
test "on any worn scan, a field keeps its color and a gray charge on it gets no hue" (
  field: HuedRow,
  level: u8,
  wear: Wear,
) {
  shield = Bounds { left: 4, top: 4, right: 43, bottom: 43 }
  charge = Bounds { left: 8, top: 8, right: 21, bottom: 21 }
  plate = hatched_scan(wear.scan(Frame { width: 48, height: 48 }, (x, y) => {
    if covers(charge, x, y) { return rgb_of(level, level, level) }
    if covers(shield, x, y) { heraldic[field].color } else { white_paper }
  }))

  expect hatched_row(treatment_at(plate, 32, 32)) == field
  if given_row(treatment_at(plate, 14, 14)) is some(given) {
    expect given == argent or given == sable
  }
}
