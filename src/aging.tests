import ./scans { Wear }
import ./sketches { ink }

test "no aging leaves a color as it is" (color: Rgb) { expect Aging {}.apply(color) == color }

expect Aging { fade: 40 }.apply(ink('r')) == Rgb { red: 222, green: 120, blue: 126 }
expect Aging { yellowing: 100 }.apply(ink('.')) == Rgb { red: 230, green: 210, blue: 164 }

test "a color ages as it does on a worn scan, apart from rounding" (color: Rgb, wear: Wear) {
  aged = Aging { fade: wear.fade, yellowing: wear.yellowing }.apply(color)
  worn = wear.aged(color)
  for (a, b) in [(aged.red, worn.red), (aged.green, worn.green), (aged.blue, worn.blue)] {
    expect (Int(a) - b).abs() <= 1
  }
}

test "gray is judged with the yellowing taken out" {
  expect Aging {}.is_gray(Rgb { red: 120, green: 130, blue: 140 })
  expect not Aging {}.is_gray(Rgb { red: 120, green: 130, blue: 141 })
  expect Aging { yellowing: 100 }.is_gray(Rgb { red: 124, green: 113, blue: 88 })
  expect not Aging { yellowing: 100 }.is_gray(Rgb { red: 120, green: 120, blue: 120 })
}
