import ./paint { Paint }
import ./picture { Frame }

type Cell = Int where 0 <= it < 42
type Width = Int where 0 <= it <= 4

// Starts from a line that fills the frame, so that blots are common.
test "the blots are those found by trying every square" (painted: List<Cell>, widest: Width) {
  regions = Regions {
    frame: Frame { width: 7, height: 6 },
    map: List.filled_by(42, at => u32(painted.has(at))),
    is_uncounted: List.filled(42, false),
    paints: [Paint { is_linework: true }, Paint {}],
  }

  side = widest + 1
  var expected = List.filled(42, false)
  for top in 0..=6 - side {
    for left in 0..=7 - side {
      square = List.filled_by(side * side, i => (top + i / side) * 7 + left + i % side)
      if square.any(at => painted.has(at)) { continue }

      for at in square { expected[at] = true }
    }
  }

  expect find_blots(regions, widest) == expected
}
