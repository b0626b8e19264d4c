// Finds the pixels whose color comes from the scanning, and not from any one paint.

import ./color { Rgb, gap, gap_of, lies_between }
import ./grain { grain }
import ./picture { Picture }

// A step across, down and along each diagonal.
const steps: [(Int, Int); 4] = [(1, 0), (0, 1), (1, 1), (1, -1)]

// Whether `test` holds for any two pixels that face each other across this one, at most `reach`
// steps away from it.
inline fn any_facing_pair(
  picture: Picture,
  at: Size,
  reach: u8,
  test: fn(Rgb, Rgb) -> Bool,
) -> Bool {
  frame = picture.frame
  (x, y) = (at % frame.width, at / frame.width)
  for (right, down) in steps {
    for distance in 1..=Int(reach) {
      before = frame.locate(x - right * distance, y - down * distance) else break
      after = frame.locate(x + right * distance, y + down * distance) else break
      if test(picture.colors[before], picture.colors[after]) { return true }
    }
  }

  false
}

// Whether a pixel is a mixture of the colors on each side of it. A thin stripe isn't, since it has
// either the same color on both sides, or a color of its own that's no mixture of theirs.
pub fn is_fringe(picture: Picture, at: Size, reach: u8) -> Bool {
  color = picture.colors[at]
  any_facing_pair(picture, at, reach, (before, after) => {
    gap(color, before) > gap_of(grain)
      and gap(color, after) > gap_of(grain)
      and lies_between(color, before, after)
  })
}
