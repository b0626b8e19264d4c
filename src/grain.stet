// Evens out the grain of paper and the noise of a scanner.

import ./color { Rgb, gap, gap_of }
import ./paint { Paint }
import ./picture { Picture }

// Once a picture is smoothed, colors that are no farther apart than this are taken for one paint.
pub const grain: u16 = 20

// Averages each pixel with those of its neighbors that are near it in color, which leaves edges and
// thin lines sharp.
pub fn smooth(picture: Picture) -> Picture {
  claim result.frame == picture.frame
  claim every at, color in result.colors { is_close(color, picture.colors[at]) }

  colors = List.filled_by(picture.colors.size, at => smooth_pixel(picture, at))
  Picture { frame: picture.frame, colors }
}

fn smooth_pixel(picture: Picture, at: Size) -> Rgb {
  claim is_close(result, picture.colors[at])

  color = picture.colors[at]
  var paint = Paint {}
  paint.add(color)
  picture.frame.visit_around(at, 1, next => {
    // Each pixel so far is within 40 of this one, so their mean will be too.
    invariant paint.count >= 1
    invariant (paint.red - paint.count * color.red).abs() <= 40 * paint.count
    invariant (paint.green - paint.count * color.green).abs() <= 40 * paint.count
    invariant (paint.blue - paint.count * color.blue).abs() <= 40 * paint.count

    if gap(color, picture.colors[next]) <= gap_of(2 * grain) {
      prove is_close(picture.colors[next], color)
      paint.add(picture.colors[next])
    }
  })

  paint.mean()
}

spec fn is_close(a: Rgb, b: Rgb) -> Bool {
  (Int(a.red) - b.red).abs() <= 40
    and (Int(a.green) - b.green).abs() <= 40
    and (Int(a.blue) - b.blue).abs() <= 40
}
