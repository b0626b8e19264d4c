import ./sketches { five_colors, sketch, written }

fn fringes_of(text: Str, reach: u8) -> Text {
  picture = sketch(text)
  written(picture.frame, at => if is_fringe(picture, at, reach, five_colors()) { '#' } else { '.' })
}

test fringes_of {
  "rrpbb", 0           => "....."
  "rrpbb", 1           => "..#.."
  "rrybb", 1           => "....."
  "r p b", 1           => ". # ."
  "rrrrrpppppbbbbb", 3 => ".......#......."
  "rrrrrpppppbbbbb", 5 => ".....#####....."
}
