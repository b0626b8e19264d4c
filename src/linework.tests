import ./sketches { five_colors, sketch, written }

fn lines_of(text: Str, pen_width: u8) -> Text {
  picture = sketch(text)
  is_line = find_linework(picture, pen_width, 0, five_colors())
  written(picture.frame, at => if is_line[at] { '#' } else { '.' })
}

test lines_of {
  "rrrkbbb", 2   => "...#..."
  "yyykkyyy", 2  => "...##..."
  "yyykkkyyy", 2 => "........."
  "yyykkkyyy", 3 => "...###..."
  "yyykyyy", 0   => "......."
  "y y k y y", 1 => ". . # . ."
}

test "a thin stripe of color isn't a line" {
  expect lines_of(each("...r...", "...b...", "yyyryyy", "yyybyyy", "kkk.kkk"), 2) == "......."
}

test "a line ends where it meets a black area" {
  expect lines_of("yyyyyy kkkyyy kkkkkk kkkyyy yyyyyy", 1) == "...... ...... ...### ...... ......"
}

test "a blurred line is found, but not a blurred blue stripe" {
  var picture = sketch("...k...b...")
  picture.colors[3] = Rgb { red: 138, green: 138, blue: 138 }
  picture.colors[7] = Rgb { red: 142, green: 162, blue: 212 }
  is_line = find_linework(picture, 2, 0, five_colors())
  expect is_line[3] and not is_line[7]
}
