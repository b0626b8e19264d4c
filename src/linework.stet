// Finds the thin black lines that the painter drew around and inside the charges. Blur mixes such a
// line with the paint beside it, so its color alone would be read as brown, olive or doubtful.

import ./aging { Aging }
import ./blur { steps_past_blur }
import ./color { Rgb, gap, gap_of, gap_to_mixture, is_near_mixture, lightness }
import ./grain { grain }
import ./palette { Palette, Swatch }
import ./picture { Frame, Picture }

// How much darker a line has to be than what's beside it, in the units of `lightness`. A faint one
// has more tests to pass.
const least_depth = 60
const least_faint_depth = 15

// How far a line's color may be from a mixture of ink and the paint beside it.
const stray: u16 = 25

// Even fresh ink seldom scans as pure black. It's somewhere between these two.
const ink = Rgb { red: 0, green: 0, blue: 0 }
const weak_ink = Rgb { red: 25, green: 25, blue: 25 }

// A black in the table that's between these counts as ink too. A darker one stays within `stray` of
// ordinary ink even when it's blurred, and a paler one is a gray paint.
const usual_black = Rgb { red: 20, green: 20, blue: 20 }
const palest_black = Rgb { red: 64, green: 64, blue: 64 }

// Whether `color` could be `paint` with any amount of black ink blurred into it.
pub fn is_inked(color: Rgb, paint: Rgb, palette: Palette) -> Bool {
  gap_to_inked(color, paint, palette) <= gap_of(stray)
}

// Ink often outlasts paint, so it may or may not have faded.
fn gap_to_inked(color: Rgb, paint: Rgb, palette: Palette) -> Int {
  aging = palette.aging
  blurred = min(gap_to_mixture(color, ink, paint), gap_to_mixture(color, aging.apply(ink), paint))
  var least = min(blurred, gap_to_mixture(color, ink, aging.apply(weak_ink)))
  (usual, palest) = (lightness(aging.apply(usual_black)), lightness(aging.apply(palest_black)))
  for swatch in palette.swatches {
    if not swatch.has_hue and usual < lightness(swatch.faded) <= palest {
      least = min(least, gap_to_mixture(color, swatch.faded, paint))
    }
  }

  least
}

pub fn is_black(swatch: Swatch, aging: Aging) -> Bool {
  not swatch.has_hue and lightness(swatch.faded) <= lightness(aging.apply(palest_black))
}

// Returns whether each pixel is on a black line that's at most `pen_width` wide.
pub fn find_linework(
  picture: Picture,
  pen_width: u8,
  fringe_width: u8,
  palette: Palette,
) -> List<Bool> {
  // Spreading the light colors covers the thin dark things. Spreading the dark ones back then
  // restores all that's wider, which leaves the picture as it would be without its lines.
  (short, long) = (Int(pen_width) / 2, Int(pen_width) - Int(pen_width) / 2)
  lightest = spread(picture, short, long, color => lightness(color))
  unlined = spread(lightest, long, short, color => -lightness(color))

  // The core of a blurred charge is a thin dark thing too, and all that's beside it is its own
  // blur. Doing the same from farther away shows what it really lies on.
  blur = Int(steps_past_blur(fringe_width))
  far_lightest = spread(lightest, blur, blur, color => lightness(color))
  far_unlined = spread(far_lightest, long + blur, short + blur, color => -lightness(color))

  aging = palette.aging
  marks = List.filled_by(picture.colors.size, at => {
    (color, beside) = (picture.colors[at], paint_beside(picture, unlined, at, pen_width, aging))
    mark = mark_of(color, beside, aging)
    is_ink = mark != :unmarked
      and (is_inked(color, beside, palette) or is_inked(color, lightest.colors[at], palette))
      and not is_paint(color, beside, far_unlined.colors[at], far_lightest.colors[at], palette)
    if is_ink { mark } else { Mark.unmarked }
  })

  keep_lines(picture.frame, marks, 3 * Int(pen_width))
}

// Returns what a pixel would be without its ink. Where a line divides a field from the paper, its
// gray blur on the paper can be just as light as the field, and mustn't be taken for it.
fn paint_beside(picture: Picture, unlined: Picture, at: Size, reach: u8, aging: Aging) -> Rgb {
  found = unlined.colors[at]
  depth = lightness(found) - lightness(picture.colors[at])
  if depth < least_faint_depth or not aging.is_gray(found) { return found }

  var beside = found
  picture.frame.visit_around(at, reach, next => {
    other = unlined.colors[next]
    if (lightness(other) - lightness(found)).abs() < 2 * least_faint_depth
        and gap(other, found) > gap_of(2 * grain) {
      beside = other
    }
  })

  beside
}

// How well a pixel stands out from what's beside it.
type Mark = unmarked | faint | bold

fn mark_of(color: Rgb, beside: Rgb, aging: Aging) -> Mark {
  depth = lightness(beside) - lightness(color)
  if depth >= least_depth { return :bold }
  if depth < least_faint_depth or aging.is_gray(beside) { return :unmarked }

  // Blurred ink can't darken a red, blue or green by much, but it dulls it too. That tells it from
  // the core of a blurred charge and from a streak that has faded less, which are more vivid.
  if 7 * aging.chroma_of(color) <= 6 * aging.chroma_of(beside) { :faint } else { :unmarked }
}

// Returns whether each pixel is bold, or is part of a stroke that spans at least `least_length`. A
// short, faint one could as well be grain, or a small charge that has blurred into its field.
fn keep_lines(frame: Frame, take marks: List<Mark>, least_length: Int) -> List<Bool> {
  var is_line = marks.map(mark => mark == :bold)
  for start in 0..marks.size {
    if marks[start] != :faint { continue }

    stroke = frame.take_connected(edit marks, Mark.unmarked, start, _ => true)
    if span(frame, stroke) >= least_length {
      for at in stroke { is_line[at] = true }
    }
  }

  is_line
}

// Returns the longer side of the rectangle around some pixels.
fn span(frame: Frame, pixels: [Size]) -> Int {
  var left: Int = frame.width, top: Int = frame.height, right = 0, bottom = 0
  for at in pixels {
    (x, y) = (at % frame.width, at / frame.width)
    (left, top, right, bottom) = (min(left, x), min(top, y), max(right, x), max(bottom, y))
  }

  max(right - left, bottom - top) + 1
}

// Whether a dark stroke has a color of its own, which ink couldn't have picked up from around it.
// `beside` is right next to it, and `ground` and `lightest` are beyond its blur.
fn is_paint(color: Rgb, beside: Rgb, ground: Rgb, lightest: Rgb, palette: Palette) -> Bool {
  if palette.aging.is_gray(color) { return false }
  if is_ink_on(color, ground, palette) or is_ink_on(color, lightest, palette) { return false }

  // A line may be drawn on a narrow charge, and then what's beside it is more than its own blur.
  is_own_blur = is_near_mixture(beside, color, ground, grain)
  if not is_own_blur and is_ink_on(color, beside, palette) { return false }

  // As paint, a stroke that's this faint would join what it lies on, and be lost.
  not (palette.classify(color) is :sure(row) and palette.classify(lightest) == :sure(row))
}

// Whether ink on `ground` explains a color, and no tincture on it does so better. That matters
// because a paint that's faded, yellowed and blurred can come within `stray` of gray.
fn is_ink_on(color: Rgb, ground: Rgb, palette: Palette) -> Bool {
  ink_gap = gap_to_inked(color, ground, palette)
  ink_gap <= gap_of(stray) and not palette.swatches.any(swatch => {
    swatch.has_hue and gap_to_mixture(color, swatch.faded, ground) < ink_gap
  })
}

// Replaces each pixel by the one that scores highest in a square around it, which goes `back`
// pixels up and left, and `ahead` pixels down and right.
inline fn spread(picture: Picture, back: Int, ahead: Int, score: fn(Rgb) -> Int) -> Picture {
  frame = picture.frame
  across = List.filled_by(frame.size(), at => {
    x = at % frame.width
    best_of(picture.colors, at, 1, min(back, x), min(ahead, frame.width - 1 - x), score)
  })

  colors = List.filled_by(frame.size(), at => {
    y = at / frame.width
    best_of(across, at, frame.width, min(back, y), min(ahead, frame.height - 1 - y), score)
  })

  Picture { frame, colors }
}

inline fn best_of(
  colors: [Rgb],
  at: Size,
  stride: Int,
  back: Int,
  ahead: Int,
  score: fn(Rgb) -> Int,
) -> Rgb {
  var best = colors[at]
  for step in -back..=ahead {
    color = colors[at + step * stride]
    if score(color) > score(best) { best = color }
  }

  best
}
