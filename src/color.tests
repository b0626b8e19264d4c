expect gap(Rgb { red: 10, green: 20, blue: 30 }, Rgb { red: 12, green: 17, blue: 36 }) == gap_of(7)

test "a gap is the same in both directions" (a: Rgb, b: Rgb) { expect gap(a, b) == gap(b, a) }

test lies_between {
  gray(100), gray(0), gray(255)                              => true
  gray(100), gray(0), gray(50)                               => false
  gray(100), gray(0), gray(100)                              => false
  Rgb { red: 110, green: 100, blue: 90 }, gray(0), gray(255) => true
  Rgb { red: 200, green: 30, blue: 40 }, gray(0), gray(255)  => false
}

fn gray(level: u8) -> Rgb { Rgb { red: level, green: level, blue: level } }

test is_near_mixture {
  gray(100), gray(0), gray(200), 0                               => true
  gray(210), gray(0), gray(200), 17                              => false
  gray(210), gray(0), gray(200), 18                              => true
  gray(100), gray(50), gray(50), 25                              => false
  Rgb { red: 110, green: 100, blue: 90 }, gray(0), gray(200), 14 => false
  Rgb { red: 110, green: 100, blue: 90 }, gray(0), gray(200), 15 => true
}
