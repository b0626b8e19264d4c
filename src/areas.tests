import ./sketches { five_colors, ink, sketch, written }

// Returns the sketch with each pixel's area in place of its color.
fn areas_of(text: Str, speck_size: Size = 0) -> Text {
  regions = find_areas(sketch(text), five_colors(), Flaws { fringe_width: 2, speck_size })
  written(regions.frame, at => Char(u8(regions.map[at]) + '0'))
}

test areas_of {
  "r"                    => "0"
  "rrbb rrbb"            => "0011 0011"
  "rrbbrr rrbbrr"        => "001122 001122"
  "rrRR rrRR"            => "0000 0000"
  "rroorr rroorr"        => "001122 001122"
  "rrbbrr rrbbrr rrrrrr" => "001100 001100 000000"
  "rrbb rrbb bbrr bbrr"  => "0011 0011 1100 1100"
}

test "an area's color is the mean of its pixels" {
  regions = find_areas(sketch("rRbb rRbb"), five_colors())
  expect regions.paints[0].mean().red == 188
  expect regions.paints[1].mean() == ink('b')
}

test "a fringe is shared between the areas on each side" {
  expect areas_of("rrrppbbb rrrppbbb") == "00001111 00001111"
}

test "a fringe doesn't tint the areas that absorb it" {
  regions = find_areas(sketch("rrrooyyy rrrooyyy"), five_colors(), Flaws { fringe_width: 2 })
  expect regions.paints.map(paint => paint.mean()) == [ink('r'), ink('y')]
}

test "a thin stripe isn't a fringe" {
  expect areas_of("rrrybbb rrrybbb") == "0001222 0001222"
  expect areas_of("rrrprrr rrrprrr") == "0001222 0001222"
}

test "a wide band of mixed color isn't a fringe" {
  expect areas_of("rrrppppppbbb rrrppppppbbb") == "000111111222 000111111222"
}

test "a speck is absorbed, and anything larger is kept" {
  expect areas_of("rrrrrr ryyrrr rrrrrr", 2) == "000000 000000 000000"
  expect areas_of("rrrrrr ryyyrr rrrrrr", 2) == "000000 011100 000000"
}

test "dust doesn't tint the area that absorbs it, and all the rest of that area counts" {
  regions = find_areas(sketch("rrrRRR ryrRyR rrrRRR"), five_colors(), Flaws { speck_size: 1 })
  expect written(regions.frame, at => if regions.is_uncounted[at] { '#' } else { '.' })
    == "...... .#..#. ......"
  expect regions.paints.map(paint => paint.mean().red) == [188]
}

test "areas of one color are joined once the speck between them is gone" {
  expect areas_of("rrrybrrr", 1) == "00000000"
}

test "a picture of nothing but specks keeps them" { expect areas_of("ry yr", 2) == "01 10" }

test "grain doesn't split a doubtful area, or leak it into a field" {
  // The area is barely doubtful, and each stripe of it is lighter or darker than the last.
  var picture = sketch("rrrrooooooooooooorrrr rrrrooooooooooooorrrr")
  for at, edit color in picture.colors {
    if color == ink('o') {
      color.green = if at % 21 / 3 % 2 == 1 { 102 } else { 114 }
    }
  }

  regions = find_areas(picture, five_colors())
  expect regions.map[..21] == [0, 0, 0, 0, 1, 1, 1, 1, 1, 1, 1, 1, 1, 1, 1, 1, 1, 2, 2, 2, 2]
  expect five_colors().classify(regions.paints[1].mean()) == :doubtful(2, 1)
}
