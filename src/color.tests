expect gap(Rgb { red: 10, green: 20, blue: 30 }, Rgb { red: 12, green: 17, blue: 36 }) == gap_of(7)

test "a gap is the same in both directions" (a: Rgb, b: Rgb) { expect gap(a, b) == gap(b, a) }
