import ./picture { Frame }
import ./scans { Wear }
import ./sketches { ink, sketch }

const colors: List<Rgb> = [ink('.'), ink('y'), ink('r'), ink('b'), ink('k')]

test "no aging leaves a color as it is" (color: Rgb) { expect Aging {}.apply(color) == color }

expect Aging { fade: 40 }.apply(ink('r')) == Rgb { red: 222, green: 120, blue: 126 }
expect Aging { yellowing: 100 }.apply(ink('.')) == Rgb { red: 230, green: 210, blue: 164 }

test "a color ages as it does on a worn scan, apart from rounding" (color: Rgb, wear: Wear) {
  aged = Aging { fade: wear.fade, yellowing: wear.yellowing }.apply(color)
  worn = wear.aged(color)
  for (a, b) in [(aged.red, worn.red), (aged.green, worn.green), (aged.blue, worn.blue)] {
    expect (Int(a) - b).abs() <= 1
  }
}

test "a picture's aging is found again" {
  wear = Wear { fade: each(0, 15, 40), yellowing: each(0, 35, 100), blur_passes: 0, grain: 0 }
  var picture = sketch("..yrb ..rrk")
  for edit color in picture.colors { color = wear.aged(color) }
  expect estimate_aging(picture, colors) == Aging { fade: wear.fade, yellowing: wear.yellowing }
}

type Margin = Int where 0 <= it <= 150
type PaintRow = Int where 1 <= it <= 4

test "fading is found from a single small charge, anywhere on a scan of any size" (
  margins: [Margin; 4],
  row: PaintRow,
  wear: Wear,
) {
  [left, top, right, bottom] = margins
  frame = Frame { width: left + 5 + right, height: top + 5 + bottom }
  picture = Wear { ..wear, blur_passes: 0, grain: 0 }.scan(frame, (x, y) => {
    colors[if left < x <= left + 3 and top < y <= top + 3 { row } else { 0 }]
  })

  expect (estimate_aging(picture, colors).fade - wear.fade).abs() < 5
}

test "a strange color is no evidence of age" {
  expect estimate_aging(sketch(each("o", "p", "c", ".oooo")), colors) == Aging {}
}

test "gray is judged with the yellowing taken out" {
  expect Aging {}.is_gray(Rgb { red: 120, green: 130, blue: 140 })
  expect not Aging {}.is_gray(Rgb { red: 120, green: 130, blue: 141 })
  expect Aging { yellowing: 100 }.is_gray(Rgb { red: 124, green: 113, blue: 88 })
  expect not Aging { yellowing: 100 }.is_gray(Rgb { red: 120, green: 120, blue: 120 })
}
