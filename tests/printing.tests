// Patterns, spacings and outlines, and the areas that are too small for them.

import ../hatching { Options, Tincture, hatch }
import ../src/office { Patch, argent, azure, gold, gules, heraldic, square, white_paper }
import ../src/pattern { Pattern }
import ../src/plate { Bounds }
import ../src/plates { printed, treatments }
import ../src/scans { rgb_of }
import ../src/sketches { ink }
import ./shields { hatched, hatched_patches, solid_black, square_from }

test "a small charge is outlined, left blank and listed" {
  plate =
    hatched(18, 'r', [Patch(ink('y'), square_from(13, 13, side: 4))], Options { outline_width: 1 })

  expect printed(plate)[10..] == [
    "#...#...#...#...#.",
    "#...#...#...#...#.",
    "#...#...#...######",
    "#...#...#...#....#",
    "#...#...#...#....#",
    "#...#...#...#....#",
    "#...#...#...#....#",
    "#...#...#...######",
  ]

  expect treatments(plate) == [:hatched(gules, 4), :too_small(gold)]
  expect plate.flagged == [1]
  expect plate.areas[1].bounds == Bounds { left: 13, top: 13, right: 16, bottom: 16 }
  expect plate.areas[1].pixel_count == 16
}

test "a smaller area gets a tighter spacing" {
  plate = hatched(84, 'r', [
    Patch(ink('b'), square_from(1, 1, side: 24)),
    Patch(ink('b'), square_from(27, 1, side: 23)),
    Patch(ink('b'), square_from(52, 1, side: 12)),
    Patch(ink('b'), square_from(66, 1, side: 11)),
  ])

  expect treatments(plate) == [
    :hatched(gules, 8),
    :hatched(azure, 8),
    :hatched(azure, 6),
    :hatched(azure, 4),
    :too_small(azure),
  ]
}

test "a small blank charge that has room, or a solid one, isn't listed" {
  plate = hatched(40, 'r', [
    Patch(ink('.'), square_from(1, 1, side: 4)),
    Patch(ink('k'), square_from(10, 1, side: 7)),
  ])

  expect treatments(plate) == [:hatched(gules, 8), :plain(argent), :plain(solid_black)]
  expect plate.flagged.is_empty()
}

test "a white hole that an outline fills is listed" {
  hole = square(white_paper, 48, 51)
  filled = hatched_patches(white_paper, [square(heraldic[gules].color, 45, 54), hole])
  expect printed(filled)[49][42..58] == ".##...####...##."
  expect treatments(filled) == [:plain(argent), :too_small(gules), :too_small(argent)]
  expect filled.flagged == [1, 2]

  open = hatched_patches(white_paper, [square(heraldic[gules].color, 44, 55), hole])
  expect printed(open)[49][41..59] == ".##..##....##..##."
  expect treatments(open) == [:plain(argent), :too_small(gules), :plain(argent)]
  expect open.flagged == [1]
}

test "separate areas of one color line up" {
  plate = hatched(70, '.', [
    Patch(ink('r'), square_from(1, 1, side: 25)),
    Patch(ink('r'), square_from(4, 31, side: 27)),
  ])

  rows = printed(plate)
  expect rows[10][4..18] == "....#.......#."
  expect rows[40][4..18] == "....#.......#."
}

test "a heavier line weight thickens lines and dots" {
  (field, rows) = each(
    (u8('r'), "##....##.. ##....##.. ##....##.. ##....##.. ##....##.. ##....##.. ##....##.."),
    (u8('b'), "########## ########## .......... .......... .......... .......... ##########"),
    (u8('y'), "###...###. ###...###. ###...###. .......... .......... .......... ...###...#"),
  )

  plate = hatched(18, field, [], Options { spacings: [6], line_weight: 2 })
  expect printed(plate)[..7].map(row => copy row[..10]).join(" ") == rows
}

test "each step of a pattern has the ink that its line weight calls for" {
  weight = each(1, 2, 3, 5)
  step = 2 * (weight + 1) + each(0, 3)
  (pattern, ink_per_step) = each(
    (Pattern.dots, (weight + 1) * (weight + 1)),
    (Pattern.lines(:upright), weight * step),
    (Pattern.lines(:level), weight * step),
    (Pattern.lines(:bend), weight * step),
    (Pattern.lines(:bend_sinister), weight * step),
    (Pattern.crossed(:upright, :level), 2 * weight * step - weight * weight),
  )

  side = 3 * step
  row = Tincture { color: rgb_of(90, 90, 90), pattern }
  options = Options { spacings: [step], line_weight: weight }
  plate = hatch(side, side, List<u8>.filled(3 * side * side, 90), [row], options)
  expect plate.pixels.count(pixel => pixel == 0) == 9 * ink_per_step
}

test "heavy lines stop at a charge, whose outline keeps its own width" {
  options = Options { spacings: [8], line_weight: 3, outline_width: 1 }
  plate = hatched(32, 'b', [Patch(ink('y'), square_from(2, 2, side: 4))], options)
  expect printed(plate)[..9].map(row => copy row[..9]) == [
    "#########",
    "#########",
    "##....###",
    ".#....#..",
    ".#....#..",
    ".#....#..",
    ".######..",
    ".........",
    "#########",
  ]
}
