import ./sketches { five_colors, ink, sketch, written }

// Returns the sketch with each pixel's area in place of its color.
fn areas_of(text: Str) -> Text {
  regions = find_areas(sketch(text), five_colors(), 2)
  written(regions.frame, at => Char(u8(regions.map[at]) + '0'))
}

test areas_of {
  "r"                    => "0"
  "rrbb rrbb"            => "0011 0011"
  "rrbbrr rrbbrr"        => "001122 001122"
  "rrRR rrRR"            => "0000 0000"
  "rroorr rroorr"        => "001122 001122"
  "rrbbrr rrbbrr rrrrrr" => "001100 001100 000000"
  "rrbb rrbb bbrr bbrr"  => "0011 0011 1100 1100"
}

test "an area's color is the mean of its pixels" {
  regions = find_areas(sketch("rRbb rRbb"), five_colors())
  expect regions.paints[0].mean().red == 188
  expect regions.paints[1].mean() == ink('b')
}

test "a fringe is shared between the areas on each side" {
  expect areas_of("rrrppbbb rrrppbbb") == "00001111 00001111"
}

test "a fringe doesn't tint the areas that absorb it" {
  regions = find_areas(sketch("rrrooyyy rrrooyyy"), five_colors(), 2)
  expect regions.paints.map(paint => paint.mean()) == [ink('r'), ink('y')]
}

test "a thin stripe isn't a fringe" {
  expect areas_of("rrrybbb rrrybbb") == "0001222 0001222"
  expect areas_of("rrrprrr rrrprrr") == "0001222 0001222"
}

test "a wide band of mixed color isn't a fringe" {
  expect areas_of("rrrppppppbbb rrrppppppbbb") == "000111111222 000111111222"
}
