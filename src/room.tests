import ./areas { find_areas }
import ./picture { Frame }
import ./sketches { five_colors, sketch }

fn rooms_of(text: Str) -> List<Size> {
  regions = find_areas(sketch(text), five_colors())
  largest_squares(regions.layout())
}

test rooms_of {
  "r"                           => [1]
  "rrrbb rrrbb rrrbb"           => [3, 2]
  "rrrrrr rrbbrr rrbbrr rrrrrr" => [2, 2]
}

fn middles_of(text: Str) -> List<(Int, Int)> {
  regions = find_areas(sketch(text), five_colors())
  find_middles(regions.layout()).map(point => (point.x, point.y))
}

test middles_of {
  "r"                           => [(0, 0)]
  "rrrbb rrrbb rrrbb"           => [(1, 1), (3, 0)]
  "rrrrrr rrbbrr rrbbrr rrrrrr" => [(0, 0), (2, 1)]
  "bbbrr rrbrr rrrrr"           => [(0, 0), (3, 0)]
}

test choose_spacing {
  [4, 12, 8], 36 => 12
  [4, 12, 8], 35 => 8
  [4, 12, 8], 12 => 4
  [4, 12, 8], 11 => none
}

type Cell = Int where 0 <= it < 36

// Starts from one region with every pixel free, so that large squares are common.
test "the largest squares are those found by trying them all" (
  others: List<Cell>,
  taken: List<Cell>,
) {
  map = List.filled_by(36, at => u32(others.has(at)))
  layout = Layout { frame: Frame { width: 6, height: 6 }, map, region_count: 2 }
  var expected: List<Size> = [0, 0]
  for side in 1..=6 {
    for top in 0..=6 - side {
      for left in 0..=6 - side {
        square = List.filled_by(side * side, i => (top + i / side) * 6 + left + i % side)
        region = map[square[0]]
        if square.all(at => map[at] == region and not taken.has(at)) { expected[region] = side }
      }
    }
  }

  expect largest_squares(layout, List.filled_by(36, at => taken.has(at))) == expected
}
