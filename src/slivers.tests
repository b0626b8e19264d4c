import ./areas { find_areas }
import ./sketches { five_colors, sketch }

// Each sketch is one row, which is repeated to make stripes.
fn slivers_of(row: Str) -> List<Bool> {
  find_slivers(find_areas(sketch("{row} ".repeat(4)), five_colors()), 2, five_colors())
}

test slivers_of {
  "rrrppbbb"  => [false, true, false]
  "rrrkbbb"   => [false, true, false]
  "rrrpppbbb" => [false, false, false]
  "rrrybbb"   => [false, false, false]
  "yyy.bbb"   => [false, false, false]
  "rrrprrr"   => [false, false, false]
}

test "a thin stripe beside a band of its own color is kept" {
  expect not slivers_of(each("rrryryyy", "rrryrryyy", "rrroryyy")).has(true)
}

test "a stripe isn't explained by a color that only its end touches" {
  picture = sketch("yyyyyyy ".repeat(3) + "rrrorrr ".repeat(12))
  expect not find_slivers(find_areas(picture, five_colors()), 2, five_colors()).has(true)
}
