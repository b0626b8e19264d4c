// Finds the thin black lines that the painter drew around and inside the charges. Blur mixes such a
// line with the paint beside it, so its color alone would be read as brown, olive or doubtful.

import ./aging { Aging }
import ./color { Rgb, gap_of, gap_to_mixture, is_near_mixture, lightness }
import ./grain { grain }
import ./palette { Palette }
import ./picture { Picture }

// How much darker a line has to be than what's beside it, in the units of `lightness`.
const least_depth = 60

// How far a line's color may be from a mixture of ink and the paint beside it.
const stray: u16 = 25

// Even fresh ink seldom scans as pure black. It's somewhere between these two.
const ink = Rgb { red: 0, green: 0, blue: 0 }
const weak_ink = Rgb { red: 25, green: 25, blue: 25 }

// Whether `color` could be `paint` with any amount of black ink blurred into it.
pub fn is_inked(color: Rgb, paint: Rgb, aging: Aging) -> Bool {
  gap_to_inked(color, paint, aging) <= gap_of(stray)
}

// Ink often outlasts paint, so it may or may not have faded.
fn gap_to_inked(color: Rgb, paint: Rgb, aging: Aging) -> Int {
  blurred = min(gap_to_mixture(color, ink, paint), gap_to_mixture(color, aging.apply(ink), paint))
  min(blurred, gap_to_mixture(color, ink, aging.apply(weak_ink)))
}

// Returns whether each pixel is on a black line that's at most `pen_width` wide.
pub fn find_linework(
  picture: Picture,
  pen_width: u8,
  fringe_width: u8,
  palette: Palette,
) -> List<Bool> {
  // Spreading the light colors covers the thin dark things. Spreading the dark ones back then
  // restores all that's wider, which leaves the picture as it would be without its lines.
  (short, long) = (Int(pen_width) / 2, Int(pen_width) - Int(pen_width) / 2)
  lightest = spread(picture, short, long, color => lightness(color))
  unlined = spread(lightest, long, short, color => -lightness(color))

  // The core of a blurred charge is a thin dark thing too, and all that's beside it is its own
  // blur. Doing the same from farther away shows what it really lies on.
  blur = max(Int(fringe_width) / 2, 1)
  far_lightest = spread(lightest, blur, blur, color => lightness(color))
  far_unlined = spread(far_lightest, long + blur, short + blur, color => -lightness(color))

  aging = palette.aging
  List.filled_by(picture.colors.size, at => {
    (color, beside) = (picture.colors[at], unlined.colors[at])
    lightness(beside) - lightness(color) >= least_depth
      and (is_inked(color, beside, aging) or is_inked(color, lightest.colors[at], aging))
      and not is_paint(color, beside, far_unlined.colors[at], far_lightest.colors[at], palette)
  })
}

// Whether a dark stroke has a color of its own, which ink couldn't have picked up from around it.
// `beside` is right next to it, and `ground` and `lightest` are beyond its blur.
fn is_paint(color: Rgb, beside: Rgb, ground: Rgb, lightest: Rgb, palette: Palette) -> Bool {
  if palette.aging.is_gray(color) { return false }
  if is_ink_on(color, ground, palette) or is_ink_on(color, lightest, palette) { return false }

  // A line may be drawn on a narrow charge, and then what's beside it is more than its own blur.
  is_own_blur = is_near_mixture(beside, color, ground, grain)
  if not is_own_blur and is_ink_on(color, beside, palette) { return false }

  // As paint, a stroke that's this faint would join what it lies on, and be lost.
  not (palette.classify(color) is :sure(row) and palette.classify(lightest) == :sure(row))
}

// Whether ink on `ground` explains a color, and no tincture on it does so better. That matters
// because a paint that's faded, yellowed and blurred can come within `stray` of gray.
fn is_ink_on(color: Rgb, ground: Rgb, palette: Palette) -> Bool {
  ink_gap = gap_to_inked(color, ground, palette.aging)
  ink_gap <= gap_of(stray) and not palette.swatches.any(swatch => {
    swatch.has_hue and gap_to_mixture(color, swatch.faded, ground) < ink_gap
  })
}

// Replaces each pixel by the one that scores highest in a square around it, which goes `back`
// pixels up and left, and `ahead` pixels down and right.
inline fn spread(picture: Picture, back: Int, ahead: Int, score: fn(Rgb) -> Int) -> Picture {
  frame = picture.frame
  across = List.filled_by(frame.size(), at => {
    x = at % frame.width
    best_of(picture.colors, at, 1, min(back, x), min(ahead, frame.width - 1 - x), score)
  })

  colors = List.filled_by(frame.size(), at => {
    y = at / frame.width
    best_of(across, at, frame.width, min(back, y), min(ahead, frame.height - 1 - y), score)
  })

  Picture { frame, colors }
}

inline fn best_of(
  colors: [Rgb],
  at: Size,
  stride: Int,
  back: Int,
  ahead: Int,
  score: fn(Rgb) -> Int,
) -> Rgb {
  var best = colors[at]
  for step in -back..=ahead {
    color = colors[at + step * stride]
    if score(color) > score(best) { best = color }
  }

  best
}
