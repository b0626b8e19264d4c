import ./scans { painted, rgb_of }
import ./sketches { five_colors, sketch, written }

fn lines_of(text: Str, pen_width: u8) -> Text {
  picture = sketch(text)
  is_line = find_linework(picture, pen_width, 0, five_colors())
  written(picture.frame, at => if is_line[at] { '#' } else { '.' })
}

test lines_of {
  "rrrkbbb", 2   => "...#..."
  "yyykkyyy", 2  => "...##..."
  "yyykkkyyy", 2 => "........."
  "yyykkkyyy", 3 => "...###..."
  "yyykyyy", 0   => "......."
  "y y k y y", 1 => ". . # . ."
}

test "a thin stripe of color isn't a line" {
  expect lines_of(each("...r...", "...b...", "yyyryyy", "yyybyyy", "kkk.kkk"), 2) == "......."
}

test "a line ends where it meets a black area" {
  expect lines_of("yyyyyy kkkyyy kkkkkk kkkyyy yyyyyy", 1) == "...... ...... ...### ...... ......"
}

test "a blurred line is found, but not a blurred blue stripe" {
  var picture = sketch("...k...b...")
  picture.colors[3] = Rgb { red: 138, green: 138, blue: 138 }
  picture.colors[7] = Rgb { red: 142, green: 162, blue: 212 }
  is_line = find_linework(picture, 2, 0, five_colors())
  expect is_line[3] and not is_line[7]
}

// A blue field that's 7 pixels wide, with an upright stroke down from the middle of its top.
fn is_line_on_blue(stroke: Rgb, length: Int) -> Bool {
  picture = painted(Frame { width: 7, height: 12 }, (x, y) => {
    if x == 3 and y < length { stroke } else { rgb_of(98, 126, 196) }
  })

  find_linework(picture, 2, 0, five_colors())[3]
}

test "a faint stroke is a line only if it's long, and duller than its field" {
  expect is_line_on_blue(rgb_of(90, 112, 160), 6)
  expect not is_line_on_blue(rgb_of(90, 112, 160), 5)
  expect not is_line_on_blue(rgb_of(78, 110, 188), 12)
}
