import ./areas { find_areas }
import ./sketches { five_colors, ink, sketch, written }
import ./picture { Frame }

// Black areas are the solid ones.
fn outlines_of(text: Str, width: OutlineWidth) -> Text {
  regions = find_areas(sketch(text), five_colors())
  is_solid = regions.paints.map(paint => paint.mean() == ink('k'))
  outline = trace_outlines(regions.layout(), is_solid, width)
  written(regions.frame, at => if outline[at] { '#' } else { '.' })
}

test outlines_of {
  "rrr rrr", 1              => "... ..."
  "rrrrbb rrrrbb rrrrbb", 1 => "...#.. ...#.. ...#.."
  "bbrrrr bbrrrr bbrrrr", 2 => "..##.. ..##.. ..##.."
  "rrbb rrbb", 1            => ".#.. .#.."
  "rrrrkk rrrrkk rrrrkk", 1 => "...... ...... ......"
}

test "a small charge is outlined from outside" {
  expect outlines_of("rrrrrrr rrrrrrr rrrryyr rrrryyr rrrrrrr", 1)
    == "....... ...#### ...#..# ...#..# ...####"
}

type Cell = Int where 0 <= it < 42
type Pen = u8 where 1 <= it <= 3

test "every border has an outline, and every outline a border" (
  second: List<Cell>,
  third: List<Cell>,
  width: Pen,
) {
  map = List.filled_by(42, at => if third.has(at) { u32(2) } else { u32(second.has(at)) })
  layout = Layout { frame: Frame { width: 7, height: 6 }, map, region_count: 3 }
  outline = trace_outlines(layout, [false, false, false], width)
  for a in 0..42 {
    var is_near_border = false
    for b in 0..42 {
      (across, down) = ((a % 7 - b % 7).abs(), (a / 7 - b / 7).abs())
      if map[a] == map[b] { continue }
      if across + down == 1 { expect outline[a] or outline[b] }
      if max(across, down) <= width { is_near_border = true }
    }

    expect is_near_border or not outline[a]
  }
}
