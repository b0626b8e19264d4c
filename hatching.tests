// What `hatch` does with any input at all. The tests of each subject have a file in tests/.

import ./src/color { Rgb }
import ./src/office { Patch }
import ./src/plate { Bounds, Plate }
import ./src/sketches { ink }
import ./tests/shields { hatched, square_from, tinctures }

type Letter = Int where 0 <= it < 9
type Place = Int where 0 <= it < 24
type Stroke { letter: Letter, left: Place, top: Place, side: Place }
type Strokes = List<Stroke> where it.size <= 8
type Reach = u8 where it <= 5

// Returns the pixels that can be reached from the first of an area without leaving it.
fn reachable(plate: Plate, area: u32) -> Set<Int> {
  var found = Set<Int>(), waiting: List<Int> = [plate.area_map.find(area) else panic("it's empty")]
  while waiting.pop() is some(at) {
    if plate.area_map[at] != area or found.has(at) { continue }

    found.add(at)
    for y in max(at / 24 - 1, 0)..min(at / 24 + 2, 24) {
      for x in max(at % 24 - 1, 0)..min(at % 24 + 2, 24) { waiting.push(y * 24 + x) }
    }
  }

  found
}

test "bad input is refused" {
  expect hatch(2, 1, [0, 0, 0], tinctures, Options {}) fails :wrong_size(6, 3)
  expect hatch(1, 1, [0, 0, 0], [], Options {}) fails :no_tinctures
  expect hatch(1, 1, [0, 0, 0], tinctures, Options { spacings: [] }) fails :no_spacings
  expect hatch(1, 1, [0, 0, 0], tinctures, Options { line_weight: 2 }) fails :spacing_too_tight(
    4,
    6,
  )
}

test "any picture's areas are connected, measured right and divided by ink" (
  strokes: Strokes,
  fringe_width: Reach,
  pen_width: Reach,
  speck_size: Reach,
) {
  // A stroke with a side of 0 paints nothing.
  charges = strokes.filter(stroke => stroke.side > 0).map(stroke => {
    Patch(ink(".yrbkopRc"[stroke.letter]), square_from(stroke.left, stroke.top, stroke.side))
  })

  plate = hatched(24, 'r', charges, Options { fringe_width, pen_width, speck_size })
  for i, area in plate.areas {
    pixels = reachable(plate, u32(i)).keys()
    expect pixels.size == plate.area_map.count(number => number == i)
    expect pixels.size == area.pixel_count
    expect pixels.has(area.point.y * 24 + area.point.x)
    (columns, rows) = (pixels.map(at => at % 24).sorted(), pixels.map(at => at / 24).sorted())
    last = pixels.size - 1
    expect area.bounds
      == Bounds { left: columns[0], top: rows[0], right: columns[last], bottom: rows[last] }
  }

  for at in 0..24 * 24 {
    for next in [if at % 24 > 0 { at - 1 } else { at }, if at >= 24 { at - 24 } else { at }] {
      expect plate.area_map[at] == plate.area_map[next]
        or plate.pixels[at] == 0
        or plate.pixels[next] == 0
    }
  }
}

test "any noise can be hatched against any table" (
  colors: List<Rgb>,
  width: Reach,
  first: Tincture,
  others: List<Tincture>,
  outline_width: OutlineWidth,
  fringe_width: u8,
  pen_width: u8,
  speck_size: Size,
  doubt_margin: u8,
  tolerance: u16,
) {
  height = colors.size / (width + 1)
  if height == 0 { return }

  rgb = colors[..height * (width + 1)].flat_map(color => [color.red, color.green, color.blue])
  options = Options { outline_width, fringe_width, pen_width, speck_size, doubt_margin, tolerance }
  plate = hatch(width + 1, height, rgb, [first] + others, options)
  expect plate.areas.sum(area => area.pixel_count) == plate.pixels.size
}
