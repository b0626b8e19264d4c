// Decides which pixels the outlines cover.

import ./borders { Borders, is_under_pen }
import ./layout { Layout }
import ./room { largest_squares }
import ./squares { Grid }

// The thickness of an outline in pixels.
pub type OutlineWidth = u8 where it >= 1

// Returns whether each pixel is part of an outline. An outline lies wholly in the roomier of the
// two areas that it divides, so a small charge keeps all of its pixels. An area that's printed in
// solid black shows its own edge, and gets none around it.
pub fn trace_outlines(layout: Layout, is_solid: [Bool], width: OutlineWidth) -> List<Bool> {
  spec grid = Grid { width: layout.frame.width, map: layout.map, is_taken: [] }
  spec plan = Borders { grid, is_solid, thickness: width }

  claim result.size == layout.map.size
  claim every at in 0..result.size { result[at] == plan.is_outlined(at) }

  rooms = largest_squares(layout)
  prove every a in 0..rooms.size {
    every b in 0..rooms.size { grid.is_roomier(a, b) == (rooms[a] > rooms[b]) }
  }

  var outline = List.filled(layout.map.size, false)
  for center, inner in layout.map {
    invariant every at in 0..outline.size {
      outline[at] == any done in 0..center { plan.inks(done, at) }
    }

    if is_solid[inner] { continue }

    spec before = outline
    layout.frame.visit_sides(center, next => {
      outer = layout.map[next]
      if outer != inner and bears_outline(rooms, outer, inner) {
        press_pen(edit outline, layout, center, outer, width)
      }
    })

    prove every at in 0..outline.size { outline[at] == (before[at] or plan.inks(center, at)) }
  }

  outline
}

// A tie goes to the area that starts first, which is the outer one if either surrounds the other.
fn bears_outline(rooms: [Size], area: u32, neighbor: u32) -> Bool {
  rooms[area] > rooms[neighbor] or (rooms[area] == rooms[neighbor] and area < neighbor)
}

// Marks the pixels of an area that are under the pen, which is round.
fn press_pen(edit outline: List<Bool>, layout: Layout, center: Size, area: u32, radius: u8) {
  require outline.size == layout.map.size, center < layout.map.size

  claim outline.size == layout.map.size
  claim every at in 0..outline.size {
    outline[at]
      == ((old outline)[at]
        or (layout.map[at] == area and is_under_pen(layout.frame.width, center, at, radius)))
  }

  frame = layout.frame
  (x, y) = (center % frame.width, center / frame.width)
  for row in max(y - radius, 0)..min(y + radius + 1, frame.height) {
    invariant every at in 0..outline.size {
      outline[at]
        == ((old outline)[at]
          or (layout.map[at] == area
            and is_under_pen(frame.width, center, at, radius)
            and at / frame.width < row))
    }

    for column in max(x - radius, 0)..min(x + radius + 1, frame.width) {
      // The 1 lets the thinnest pen reach around a corner.
      (across, down, near) = (column - x, row - y, row * frame.width + column)
      if layout.map[near] == area and across * across + down * down <= Int(radius) * radius + 1 {
        outline[near] = true
      }
    }
  }
}
