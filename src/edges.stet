// Finds the pixels whose color comes from the scanning, and not from any one paint.

import ./blur { tint_depth, untinted_depth }
import ./color { Rgb, gap, gap_of, gap_to_mixture, lies_between }
import ./grain { grain }
import ./palette { Palette }
import ./picture { Picture }

// A step across, down and along each diagonal.
pub const steps: [(Int, Int); 4] = [(1, 0), (0, 1), (1, 1), (1, -1)]

// Whether `test` holds for any two pixels that face each other across this one, at most `reach`
// steps away from it.
inline fn any_facing_pair(
  picture: Picture,
  at: Size,
  reach: u8,
  test: fn(Rgb, Rgb) -> Bool,
) -> Bool {
  frame = picture.frame
  (x, y) = (at % frame.width, at / frame.width)
  for (right, down) in steps {
    for distance in 1..=Int(reach) {
      before = frame.locate(x - right * distance, y - down * distance) else break
      after = frame.locate(x + right * distance, y + down * distance) else break
      if test(picture.colors[before], picture.colors[after]) { return true }
    }
  }

  false
}

// Whether a pixel is a mixture of the colors on each side of it. A thin stripe isn't, since it has
// either the same color on both sides, or a color of its own that's no mixture of theirs.
pub fn is_fringe(picture: Picture, at: Size, reach: u8, palette: Palette) -> Bool {
  color = picture.colors[at]
  any_facing_pair(picture, at, reach, (before, after) => {
    gap(color, before) > gap_of(grain)
      and gap(color, after) > gap_of(grain)
      and lies_between(color, before, after)
      and not is_third_paint(color, before, after, palette)
  })
}

// Whether a color is less than half as far from one in the table as from any mixture of two others.
// A faded purple lies between red and blue, but it's more vivid than their blur.
fn is_third_paint(color: Rgb, before: Rgb, after: Rgb, palette: Palette) -> Bool {
  mixture_gap = gap_to_mixture(color, before, after)
  palette.swatches.any(swatch => 2 * 2 * swatch.gap_to(color) < mixture_gap)
}

// Whether a pixel is a mixture of two unlike ones next to it, whatever colors the table has.
pub fn is_blend(picture: Picture, at: Size) -> Bool {
  color = picture.colors[at]
  any_facing_pair(picture, at, 1, (before, after) => {
    gap(before, after) > gap_of(2 * grain) and lies_between(color, before, after)
  })
}

// On a scan that's blurred once, the middle of a square of 8 is within 21 of all that's two steps
// away. A pixel that's tinted by a paint 40 from its own is 23 or more from something there.
const flat_reach: u16 = 22

// Whether a pixel is about the same color as each pair that faces across it, `reach` steps away.
pub fn is_flat(picture: Picture, at: Size, reach: u8) -> Bool {
  (frame, color) = (picture.frame, picture.colors[at])
  (x, y) = (at % frame.width, at / frame.width)
  steps.all(((right, down)) => {
    before = picture.colors[frame.locate(x - right * reach, y - down * reach) else at]
    after = picture.colors[frame.locate(x + right * reach, y + down * reach) else at]
    max(gap(before, after), max(gap(color, before), gap(color, after))) <= gap_of(flat_reach)
  })
}

// Whether the color changes near a pixel faster than gradual shading does. That finds any edge
// between colors that are twice `grain` apart, if it's no wider than `fringe_width`.
pub fn is_near_soft_edge(picture: Picture, at: Size, fringe_width: u8) -> Bool {
  // The second test leaves a middle to a narrow patch, whose edges are only just within reach.
  changes_within(picture, at, untinted_depth(fringe_width), grain)
    and changes_within(picture, at, tint_depth(fringe_width), grain / 2)
}

// Whether the color changes by more than `limit` on one side of a pixel, or by half as much again
// from one side to the other.
fn changes_within(picture: Picture, at: Size, reach: Int, limit: u16) -> Bool {
  color = picture.colors[at]
  steps.any(((right, down)) => {
    // A diagonal step is about 7/5 as long.
    count = if right == 0 or down == 0 { reach } else { reach * 5 / 7 }
    before = color_toward(picture, at, -right, -down, count)
    after = color_toward(picture, at, right, down, count)
    max(gap(color, before), gap(color, after)) > gap_of(limit)
      or gap(before, after) > gap_of(3 * limit / 2)
  })
}

// Returns the color that's `count` steps away, or the last one before a sharp edge or the frame's.
fn color_toward(picture: Picture, at: Size, right: Int, down: Int, count: Int) -> Rgb {
  frame = picture.frame
  (x, y) = (at % frame.width, at / frame.width)
  var color = picture.colors[at]
  for distance in 1..=count {
    next = frame.locate(x + right * distance, y + down * distance) else break
    if gap(color, picture.colors[next]) > gap_of(2 * grain) { break }
    color = picture.colors[next]
  }

  color
}
