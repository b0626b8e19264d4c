import ../hatching { Options, Tincture, hatch }
import ./office {
  Patch, argent, azure, field_of, gold, gules, heraldic, is_ink, is_row, is_row_at, joins, pixel,
  ruled, sable, scan_of, square, vert,
}
import ./picture { Point }
import ./plate { Area, Bounds, Treatment }
import ./plates { treatments }
import ./scans { rgb_of }

const orange_on_azure: List<Patch> = [field_of(azure), square(rgb_of(220, 115, 40), 35, 64)]
const odd_shade_on_gold: List<Patch> = [field_of(gold), square(rgb_of(235, 140, 40), 35, 64)]

const creased: List<Patch> = [
  field_of(gules),
  Patch(heraldic[sable].color, Bounds { left: 30, top: 10, right: 31, bottom: 89 }),
]

// Every rotation is tried forward and backward, which for up to three rulings is every order.
fn in_any_order(patches: [Patch], rulings: [Ruling]) -> Plate {
  plate = ruled(patches, rulings)
  for start in 0..rulings.size {
    rotated = rulings[start..] + rulings[..start]
    expect ruled(patches, rotated) == plate and ruled(patches, rotated.reversed()) == plate
  }

  plate
}

fn Plate.ruled_areas(self) -> List<Int> {
  List.filled_by(@areas.size, i => Int(i)).filter(i => @areas[i].is_ruled)
}

fn Plate.pixels_of(self, area: Size) -> List<u8> {
  var own = List<u8>()
  for at, level in @pixels {
    if @area_map[at] == area { own.push(level) }
  }

  own
}

test "with no rulings there's the first plate, and nothing on it is ruled" {
  plate = ruled(orange_on_azure, [])
  expect plate == hatch(100, 100, scan_of(100, orange_on_azure), heraldic, Options {})
  expect plate.ruled_areas().is_empty()
  expect plate.areas.map(area => area.point) == [pixel(4, 4), pixel(22, 22), pixel(49, 49)]
}

test "a doubtful charge is hatched as it's ruled, and nothing else changes" {
  first = ruled(orange_on_azure, [])
  plate = ruled(orange_on_azure, [is_row(49, 49, gold)])
  expect plate.flagged.is_empty() and plate.ruled_areas() == [2]
  expect plate.areas[2].treatment == :hatched(gold, 8) and plate.pixels_of(2).has(0)
  expect plate.areas[2].color == rgb_of(220, 115, 40)
  expect plate.area_map == first.area_map
  expect [0, 1].all(area => plate.pixels_of(area) == first.pixels_of(area))
  expect in_any_order(orange_on_azure, [is_row(35, 35, gold), is_row(64, 64, gold)]) == plate
}

test "a charge that's ruled to be its field's tincture stays apart from it" {
  plate = ruled(orange_on_azure, [is_row(49, 49, azure)])
  expect treatments(plate) == [:plain(argent), :hatched(azure, 6), :hatched(azure, 8)]
  expect plate.outline == ruled(orange_on_azure, []).outline
}

test "a ruling overrules a clear match, and can give a gray a hue" {
  patches = [
    field_of(gold),
    square(rgb_of(20, 30, 90), 20, 49),
    square(rgb_of(138, 138, 138), 60, 69),
  ]
  expect treatments(ruled(patches, []))[2..] is [:hatched(6, _), :unmatched(_)]

  plate = in_any_order(patches, [is_row(30, 30, azure), is_row(65, 65, vert)])
  expect treatments(plate)[2..] == [:hatched(azure, 8), :too_small(vert)]
  expect plate.flagged == [3] and plate.ruled_areas() == [2, 3] and not plate.pixels_of(3).has(0)
  expect plate.areas[3].bounds == patches[2].bounds and plate.areas[3].point == pixel(64, 64)
}

test "a drawn line that's ruled to be paint is outlined, which takes room from its neighbor" {
  first = ruled(creased, [])
  expect treatments(first) == [:plain(argent), :hatched(gules, 6), :linework, :hatched(gules, 8)]

  plate = ruled(creased, [is_row(30, 50, gold)])
  expect treatments(plate)[1..3] == [:hatched(gules, 4), :too_small(gold)]
  expect plate.flagged == [2] and plate.ruled_areas() == [2] and not plate.pixels_of(2).has(0)
  expect (first.areas[1].room, plate.areas[1].room) == (18, 16)
}

test "an odd shade stays listed when its field is ruled to be something else" {
  plate = ruled(odd_shade_on_gold, [is_row(20, 20, azure)])
  expect treatments(plate)[1..] == [:hatched(azure, 6), :unmatched(gold)]
  expect plate.flagged == [2] and plate.areas[2] == ruled(odd_shade_on_gold, []).areas[2]
}

test "a large faded patch beside fresher paint is listed until it's ruled on" {
  patches = [field_of(gules), square(rgb_of(212, 80, 88), 35, 64)]
  expect treatments(ruled(patches, []))[2] == :unmatched(gules)
  expect treatments(ruled(patches, [is_row(49, 49, gules)]))[2] == :hatched(gules, 8)
}

test "an area of any width is black, with no outline, if it's ruled to be ink or a solid row" {
  rows = heraldic + [Tincture { color: rgb_of(0, 255, 255), pattern: :solid }]
  (ruling, treatment) =
    each((is_ink(49, 49), Treatment.linework), (is_row(49, 49, 7), Treatment.plain(7)))
  plate = ruled([field_of(gules)], [ruling], rows)
  expect treatments(plate) == [:plain(argent), treatment]
  expect not plate.pixels_of(0).has(0) and not plate.pixels_of(1).has(255)
}

test "a pixel outside the scan is refused" {
  (x, y) = each((100, 0), (0, 100), (-1, 1), (0, -1), (Int.max_value(), Int.max_value()))
  expect ruled(creased, [is_ink(x, y)]) fails Refusal.outside_scan(0)
  expect ruled(creased, [joins(30, 50, x, y)]) fails Refusal.outside_scan(0)
  expect ruled(creased, [is_ink(99, 99), is_row(x, y, gold)]) fails Refusal.outside_scan(1)
}

test "a row that isn't in the table is refused" {
  expect ruled(creased, [is_row(20, 50, each(7, -1))]) fails Refusal.not_in_table(0)
}

test "two rulings that point at one area have to agree" {
  rulings = [is_row(20, 50, gold), is_ink(60, 50), each(is_ink(21, 50), is_row(21, 50, vert))]
  expect ruled(creased, rulings) fails Refusal.disagreement(0, 2, _)
  expect ruled(creased, rulings.reversed()) fails Refusal.disagreement(0, 2, _)
}

const spots: List<Patch> = [(10, 19), (25, 34), (40, 49), (60, 89)].map(
  ((from, to)) => square(heraldic[sable].color, from, to)
)

test "all covers the listed spots, but not a large area of their color" {
  expect ruled(spots, []).flagged == [1, 2, 3]

  plate = ruled(spots, [is_ink(14, 14, all: true)])
  expect treatments(plate)[1..] == [:linework, :linework, :linework, :hatched(sable, 8)]
  expect plate.flagged.is_empty() and plate.ruled_areas() == [1, 2, 3]
  expect [1, 2, 3].all(spot => plate.pixels_of(spot) == List<u8>.filled(100, 0))
  expect not plate.outline[..55 * 100].has(true)
}

test "a ruling that points at an area beats all" {
  plate = in_any_order(spots, [is_ink(14, 14, all: true), is_row(44, 44, gules)])
  expect treatments(plate)[1..4] == [:linework, :linework, :too_small(gules)]
  expect plate.flagged == [3] and not plate.pixels_of(3).has(0)
  expect plate.pixels[44 * 100 + 39] == 0 and plate.pixels[44 * 100 + 50] == 0
}

test "two rulings with all that disagree are refused, unless a third beats them" {
  rulings: List<Ruling> = [is_ink(14, 14, all: true), is_row(29, 29, gules, all: true)]
  for order in [rulings, rulings.reversed()] {
    expect ruled(spots, order) fails Refusal.disagreement(0, 1, Point { x: 44, y: 44 })
  }

  plate = in_any_order(spots, rulings + [is_ink(44, 44)])
  expect treatments(plate)[1..4] == [:linework, :too_small(gules), :linework]
  expect plate.flagged == [2]
}

test "rulings that agree are harmless, with or without all" {
  rulings = [is_ink(14, 14, all: true), is_ink(15, 15), is_ink(29, 29, all: true)]
  expect in_any_order(spots, rulings) == ruled(spots, rulings[..1])
}

test "all reaches a color that's 20 away and no farther, even by way of another" {
  shades = [rgb_of(200, 30, 40), rgb_of(212, 46, 40), rgb_of(212, 46, 41)]
  patches = List.filled_by(3, i => Patch(shades[i], spots[i].bounds))
  expect ruled(patches, [is_row(14, 14, vert, all: true)]).ruled_areas() == [1, 2]
}

test "all keeps to listed areas, to drawn lines, or to those that are neither" {
  patches = spots + [square(heraldic[sable].color, 2, 5), square(heraldic[sable].color, 94, 97)]
  expect ruled(patches, [is_row(3, 3, vert, all: true)]).ruled_areas() == [1, 6]
  expect ruled(patches, [is_row(14, 14, vert, all: true)]).ruled_areas() == [2, 3, 4]
  expect ruled(patches, [is_row(70, 70, vert, all: true)]).ruled_areas() == [5]
}

test "a crease that joins one side of a field is divided from the other by an outline" {
  plate = in_any_order(creased, [joins(30, 50, 60, 50), joins(31, 10, 89, 89)])
  expect plate == ruled(creased, [joins(30, 50, 60, 50)])
  expect plate.areas.map(area => area.pixel_count) == [3600, 1600, 4800]
  expect plate.ruled_areas() == [2]
  for y in 10..=89 {
    expect plate.outline[y * 100 + 30] and plate.pixels[y * 100 + 30] == 0
  }
}

test "a chain of joins prints a creased field as if it had no crease" {
  plate = in_any_order(creased, [joins(30, 50, 60, 50), joins(20, 50, 30, 50)])
  expect plate.areas[1..] == [
    Area {
      treatment: :hatched(gules, 8),
      color: rgb_of(200, 30, 40),
      bounds: field_of(gules).bounds,
      pixel_count: 6400,
      room: 76,
      point: pixel(60, 38),
      is_ruled: true,
    },
  ]

  expect plate.pixels == ruled([field_of(gules)], []).pixels
}

test "a joined area has the second's color and point, and its reading or ruling" {
  plate = ruled(odd_shade_on_gold, [joins(20, 20, 49, 49)])
  expect treatments(plate) == [:plain(argent), :unmatched(gold)]
  expect plate.flagged == [1] and plate.ruled_areas() == [1]
  expect plate.areas[1].color == rgb_of(235, 140, 40) and plate.areas[1].point == pixel(49, 49)
  expect plate.pixels.map(level => level == 0) == plate.outline

  settled = in_any_order(odd_shade_on_gold, [joins(20, 20, 49, 49), is_row(49, 49, gules)])
  expect settled.pixels == ruled([field_of(gules)], []).pixels
}

test "a join beats all in its first area, but not in its second" {
  patches = [field_of(gold)] + spots[1..3]
  stain = in_any_order(patches, [is_ink(29, 29, all: true), joins(44, 44, 70, 70)])
  expect treatments(stain)[1..] == [:hatched(gold, 8), :linework]

  crease = in_any_order(creased, [is_row(20, 50, vert, all: true), joins(30, 50, 60, 50)])
  expect treatments(crease)[1..] == [:hatched(vert, 6), :hatched(vert, 8)]
}

test "a join needs two areas that share a side on the first plate" {
  expect ruled(creased, [joins(20, 50, 21, 50)]) fails Refusal.same_area(0)

  rulings = [joins(20, 50, 60, 50), joins(30, 50, 60, 50)]
  expect ruled(creased, rulings[..1]) fails Refusal.no_shared_side(0)
  expect ruled(creased, rulings) fails Refusal.no_shared_side(0)
  expect ruled(creased, rulings.reversed()) fails Refusal.no_shared_side(1)

  corners = [square(heraldic[gules].color, 10, 49), square(heraldic[azure].color, 50, 89)]
  expect ruled(corners, [joins(49, 49, 50, 50)]) fails Refusal.no_shared_side(0)
}

test "a circle of joins is refused, and a join that only leads into it isn't blamed" {
  rulings = [joins(20, 50, 30, 50), joins(30, 50, 60, 50), joins(60, 50, 30, 50)]
  expect ruled(creased, rulings[1..]) fails Refusal.circle(0 | 1)
  expect ruled(creased, rulings) fails Refusal.circle(1 | 2)
}

test "a join disagrees with any other ruling on its area" {
  rulings = [
    joins(30, 50, 20, 50),
    each(joins(30, 50, 60, 50), is_row(30, 50, gules), is_ink(30, 50)),
  ]
  expect ruled(creased, rulings) fails Refusal.disagreement(0, 1, _)
  expect ruled(creased, rulings.reversed()) fails Refusal.disagreement(0, 1, _)
}

test "a named spacing evens out a divided field, and lines up with one that the library chose" {
  plate = ruled(creased, [is_row_at(60, 50, gules, 6)])
  expect treatments(plate)[1..] == [:hatched(gules, 6), :linework, :hatched(gules, 6)]
  expect plate.ruled_areas() == [3] and plate.flagged.is_empty()
  expect plate.pixels == ruled(creased, [], options: Options { spacings: [6] }).pixels
}

test "a named spacing goes wherever all reaches, and is beaten with the rest of its ruling" {
  both = is_row_at(20, 50, gules, 4, all: true)
  plate = ruled(creased, [both])
  expect treatments(plate)[1..] == [:hatched(gules, 4), :linework, :hatched(gules, 4)]
  expect plate.ruled_areas() == [1, 3]

  beaten = in_any_order(creased, [both, is_row(60, 50, gules)])
  expect treatments(beaten)[1..] == [:hatched(gules, 4), :linework, :hatched(gules, 8)]
}

test "a named spacing applies to whatever is joined to its area" {
  rulings = [joins(20, 50, 30, 50), joins(30, 50, 60, 50), is_row_at(60, 50, vert, 4)]
  plate = in_any_order(creased, rulings)
  expect treatments(plate) == [:plain(argent), :hatched(vert, 4)]
  expect plate.pixels == ruled([field_of(vert)], [], options: Options { spacings: [4] }).pixels
}

test "naming a charge's spacing changes nothing outside it" {
  first = ruled(orange_on_azure, [])
  rulings = [is_row_at(49, 49, gold, 4), is_row_at(35, 35, gold, 4)]
  plate = ruled(orange_on_azure, rulings[..1])
  expect treatments(plate)[1..] == [:hatched(azure, 6), :hatched(gold, 4)]
  expect plate.flagged.is_empty() and plate.outline == first.outline
  expect [0, 1].all(area => plate.pixels_of(area) == first.pixels_of(area))
  expect in_any_order(orange_on_azure, rulings) == plate
}

test "naming the spacing that the library would choose gives the same plate" {
  expect ruled(orange_on_azure, [is_row_at(49, 49, gold, 8)])
    == ruled(orange_on_azure, [is_row(49, 49, gold)])
}

test "an area that can't hold its named spacing is blank and listed, though a closer one would fit" {
  plate =
    ruled(creased, [each(is_row_at(20, 50, gules, 8), is_row_at(60, 50, gules, 8, all: true))])
  expect treatments(plate)[1..] == [:too_small(gules), :linework, :hatched(gules, 8)]
  expect plate.flagged == [1] and plate.areas[1].room == 18
  expect plate.pixels == ruled(creased, [is_row(20, 50, argent)]).pixels
}

test "it's an area's room on the ruled plate that has to hold its named spacing" {
  rulings = [joins(60, 50, 30, 50), joins(30, 50, 20, 50), is_row_at(20, 50, gules, 8)]
  expect treatments(in_any_order(creased, rulings))[1] == :hatched(gules, 8)

  snug = is_row_at(20, 50, gules, 6)
  expect treatments(ruled(creased, [snug]))[1] == :hatched(gules, 6)
  expect treatments(in_any_order(creased, [snug, is_row(30, 50, gold)]))[1] == :too_small(gules)
}

test "a spacing that isn't among those in the options is refused" {
  ruling = is_row_at(60, 50, gules, each(5, 0, -6, 65_536 + 6, Int.max_value()))
  expect ruled(creased, [ruling]) fails Refusal.not_among_spacings(0)
  expect ruled(creased, [is_ink(30, 50), ruling]) fails Refusal.not_among_spacings(1)
}

test "the spacings that can be named are the caller's own" {
  options = Options { spacings: [8, 6, 5] }
  plate = ruled(creased, [is_row_at(60, 50, gules, 5)], heraldic, options)
  expect treatments(plate)[1..] == [:hatched(gules, 6), :linework, :hatched(gules, 5)]
  expect ruled(
    creased,
    [is_row_at(60, 50, gules, 4)],
    heraldic,
    options,
  ) fails Refusal.not_among_spacings(0)
}

test "a spacing for a blank or solid row is refused" {
  rows = heraldic + [Tincture { color: rgb_of(0, 255, 255), pattern: :solid }]
  ruling = is_row_at(60, 50, each(argent, 7), 6)
  expect ruled(creased, [ruling], rows) fails Refusal.pattern_has_no_spacing(0)
  expect ruled(creased, [is_ink(30, 50), ruling], rows) fails Refusal.pattern_has_no_spacing(1)
}

test "a named spacing disagrees with another, and with none even if that would come to the same" {
  rulings = each(
    [is_row_at(60, 50, gules, 6), is_row_at(61, 50, gules, 4)],
    [is_row_at(60, 50, gules, 8), is_row(61, 50, gules)],
  )
  expect ruled(creased, rulings) fails Refusal.disagreement(0, 1, _)
  expect ruled(creased, rulings.reversed()) fails Refusal.disagreement(0, 1, _)
}

test "two rulings with all that differ only in their spacings disagree where both reach" {
  rulings = [is_row_at(14, 14, sable, 4, all: true), is_row_at(29, 29, sable, 6, all: true)]
  expect ruled(spots, rulings) fails Refusal.disagreement(0, 1, Point { x: 44, y: 44 })
}
