// Decides which pixels the outlines cover.

import ./picture { Frame }
import ./regions { Regions }
import ./room { largest_squares }

// The thickness of an outline in pixels.
pub type OutlineWidth = u8 where it >= 1

// Returns whether each pixel is part of an outline. An outline lies wholly in the roomier of the
// two areas that it divides, so a small charge keeps all of its pixels. An area that's printed in
// solid black shows its own edge, and gets none around it.
pub fn trace_outlines(regions: Regions, is_solid: [Bool], width: OutlineWidth) -> List<Bool> {
  frame = regions.frame
  rooms = largest_squares(regions)
  var outline = List.filled(frame.size(), false)
  for at, inner in regions.map {
    if is_solid[inner] { continue }

    frame.visit_sides(at, next => {
      outer = regions.map[next]
      if outer != inner and bears_outline(rooms, outer, inner) {
        frame.visit_around(at, width, near => {
          if regions.map[near] == outer and is_under_pen(frame, at, near, width) {
            outline[near] = true
          }
        })
      }
    })
  }

  outline
}

// A tie goes to the area that starts first, which is the outer one if either surrounds the other.
fn bears_outline(rooms: [Size], area: u32, neighbor: u32) -> Bool {
  rooms[area] > rooms[neighbor] or (rooms[area] == rooms[neighbor] and area < neighbor)
}

// The pen is round. The 1 lets the thinnest pen reach around a corner.
fn is_under_pen(frame: Frame, center: Size, at: Size, radius: Int) -> Bool {
  across = at % frame.width - center % frame.width
  down = at / frame.width - center / frame.width
  across * across + down * down <= radius * radius + 1
}
