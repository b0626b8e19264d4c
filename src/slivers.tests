import ./areas { find_areas }
import ./sketches { five_colors, sketch }

// Each sketch is one row, which is repeated to make stripes.
fn slivers_of(row: Str) -> List<Bool> {
  find_slivers(find_areas(sketch("{row} ".repeat(4)), five_colors()), 2, Aging {})
}

test slivers_of {
  "rrrppbbb"  => [false, true, false]
  "rrrkbbb"   => [false, true, false]
  "rrrpppbbb" => [false, false, false]
  "rrrybbb"   => [false, false, false]
  "yyy.bbb"   => [false, false, false]
  "rrrprrr"   => [false, false, false]
}
