// Finds the thin black lines that the painter drew around and inside the charges. Blur mixes such a
// line with the paint beside it, so its color alone would be read as brown, olive or doubtful.

import ./aging { Aging }
import ./color { Rgb, is_near_mixture, lightness }
import ./picture { Picture }

// How much darker a line has to be than what's beside it, in the units of `lightness`.
const least_depth = 60

// How far a line's color may be from a mixture of ink and the paint beside it.
const stray: u16 = 25

const ink = Rgb { red: 0, green: 0, blue: 0 }

// Whether `color` could be `paint` with any amount of black ink blurred into it. Ink often outlasts
// paint, so it may or may not have faded.
pub fn is_inked(color: Rgb, paint: Rgb, aging: Aging) -> Bool {
  is_near_mixture(color, ink, paint, stray)
    or is_near_mixture(color, aging.apply(ink), paint, stray)
}

// Returns whether each pixel is on a black line that's at most `pen_width` wide.
pub fn find_linework(picture: Picture, pen_width: u8, aging: Aging) -> List<Bool> {
  // Spreading the light colors covers the thin dark things. Spreading the dark ones back then
  // restores all that's wider, which leaves the picture as it would be without its lines.
  (short, long) = (Int(pen_width) / 2, Int(pen_width) - Int(pen_width) / 2)
  lightest = spread(picture, short, long, color => lightness(color))
  unlined = spread(lightest, long, short, color => -lightness(color))

  List.filled_by(picture.colors.size, at => {
    (color, beside) = (picture.colors[at], unlined.colors[at])
    lightness(beside) - lightness(color) >= least_depth
      and (is_inked(color, beside, aging) or is_inked(color, lightest.colors[at], aging))
  })
}

// Replaces each pixel by the one that scores highest in a square around it, which goes `back`
// pixels up and left, and `ahead` pixels down and right.
inline fn spread(picture: Picture, back: Int, ahead: Int, score: fn(Rgb) -> Int) -> Picture {
  frame = picture.frame
  across = List.filled_by(frame.size(), at => {
    x = at % frame.width
    best_of(picture.colors, at, 1, min(back, x), min(ahead, frame.width - 1 - x), score)
  })

  colors = List.filled_by(frame.size(), at => {
    y = at / frame.width
    best_of(across, at, frame.width, min(back, y), min(ahead, frame.height - 1 - y), score)
  })

  Picture { frame, colors }
}

inline fn best_of(
  colors: [Rgb],
  at: Size,
  stride: Int,
  back: Int,
  ahead: Int,
  score: fn(Rgb) -> Int,
) -> Rgb {
  var best = colors[at]
  for step in -back..=ahead {
    color = colors[at + step * stride]
    if score(color) > score(best) { best = color }
  }

  best
}
