import ./picture { Frame }
import ./scans { Wear }
import ./sketches { ink, sketch }

const colors: List<Rgb> = [ink('.'), ink('y'), ink('r'), ink('b'), ink('k')]

test "a picture's aging is found again" {
  wear = Wear { fade: each(0, 15, 40), yellowing: each(0, 35, 100), blur_passes: 0, grain: 0 }
  var picture = sketch("..yrb ..rrk")
  for edit color in picture.colors { color = wear.aged(color) }
  expect estimate_aging(picture, colors) == Aging { fade: wear.fade, yellowing: wear.yellowing }
}

type Margin = Int where 0 <= it <= 150
type PaintRow = Int where 1 <= it <= 4

test "fading is found from a single small charge, anywhere on a scan of any size" (
  margins: [Margin; 4],
  row: PaintRow,
  wear: Wear,
) {
  [left, top, right, bottom] = margins
  frame = Frame { width: left + 5 + right, height: top + 5 + bottom }
  picture = Wear { ..wear, blur_passes: 0, grain: 0 }.scan(frame, (x, y) => {
    colors[if left < x <= left + 3 and top < y <= top + 3 { row } else { 0 }]
  })

  expect (estimate_aging(picture, colors).fade - wear.fade).abs() < 5
}

test "a strange color is no evidence of age" {
  expect estimate_aging(sketch(each("o", "p", "c", ".oooo")), colors) == Aging {}
}
