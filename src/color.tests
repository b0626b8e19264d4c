fn gray(level: u8) -> Rgb { Rgb { red: level, green: level, blue: level } }

test "grays are as far apart as their levels" (a: u8, b: u8) {
  expect gap(gray(a), gray(b)) == gap_of(u16(max(a, b) - min(a, b)))
}

test "a gap is the same in both directions" (a: Rgb, b: Rgb) { expect gap(a, b) == gap(b, a) }

test "a change of hue counts for more than the same change of lightness" {
  expect gap(gray(100), Rgb { red: 130, green: 70, blue: 130 }) > gap(gray(100), gray(130))
}
