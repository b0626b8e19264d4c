// Evens out the grain of paper and the noise of a scanner.

import ./color { gap, gap_of }
import ./paint { Paint }
import ./picture { Picture }

// Once a picture is smoothed, colors that are no farther apart than this are taken for one paint.
pub const grain: u16 = 20

// Averages each pixel with those of its neighbors that are near it in color, which leaves edges and
// thin lines sharp.
pub fn smooth(picture: Picture) -> Picture {
  colors = List.filled_by(picture.colors.size, at => {
    color = picture.colors[at]
    var paint = Paint {}
    paint.add(color)
    picture.frame.visit_around(at, 1, next => {
      if gap(color, picture.colors[next]) <= gap_of(2 * grain) { paint.add(picture.colors[next]) }
    })

    paint.mean()
  })

  Picture { frame: picture.frame, colors }
}
