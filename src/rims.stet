// Finds the rim of each doubtful paint, which blur has tinted too little for it to be a fringe.
// Even that tint can settle a doubt, so a rim is neither read by itself nor counted toward a color.

import ./color { gap, gap_of }
import ./edges { is_flat }
import ./grain { grain }
import ./picture { Frame, Picture }

// A pixel of a rim, and one of the flat paint that it belongs to.
pub data Rim { at: u32, source: u32 }

// Returns the pixels that aren't flat, but lead to a flat, unsure one of about their color. That
// includes a charge's thin limbs. `picture` is `scan` after smoothing, and an edge tints it up to
// `tint_depth` pixels deep.
pub fn find_rims(
  scan: Picture,
  picture: Picture,
  tint_depth: u8,
  is_unsure: fn(Size) -> Bool,
  is_paint: fn(Size) -> Bool,
) -> List<Rim> {
  is_source =
    List.filled_by(scan.colors.size, at => is_unsure(at) and is_flat(picture, at, tint_depth))
  var is_seen = copy is_source, rims = List<Rim>(), waiting = List<Size>()
  for source, color in picture.colors {
    if is_source[source] { waiting.push(source) }

    while waiting.pop() is some(at) {
      scan.frame.visit_around(at, 1, next => {
        if is_seen[next] or not is_paint(next) { return }

        tint = min(gap(scan.colors[next], color), gap(picture.colors[next], color))
        if tint <= gap_of(grain) and not is_flat(picture, next, tint_depth) {
          is_seen[next] = true
          rims.push(Rim { at: u32(next), source: u32(source) })
          waiting.push(next)
        }
      })
    }
  }

  // Blur tints a tip or a thin limb further, and it would be left as a scrap beyond the rim.
  var done = 0
  while rims.get(done) is some(from) {
    scan.frame.visit_around(from.at, 1, next => {
      if not is_seen[next]
          and is_unsure(next)
          and gap(picture.colors[next], picture.colors[from.at]) <= gap_of(grain) {
        is_seen[next] = true
        rims.push(Rim { ..from, at: u32(next) })
      }
    })

    done += 1
  }

  rims
}
