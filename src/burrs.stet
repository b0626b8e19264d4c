// Trims the burrs off the drawn lines. On a colored field, the blur beside a line is about as dark
// as the faintest ink, so grain decides which of it has been taken for the line.

import ./aging { Aging }
import ./color { Rgb, distance_toward, lightness }
import ./picture { Picture }
import ./regions { Regions }

// Gives each burr to the field beside it. `scan` mustn't have been smoothed, which evens out a
// faint line and its blur.
pub fn trim_burrs(edit regions: Regions, scan: Picture, aging: Aging) {
  colors = regions.paints.map(paint => paint.mean())
  is_field = List.filled_by(colors.size, i => {
    not regions.paints[i].is_linework and not aging.is_gray(colors[i])
  })

  frame = regions.frame
  var waiting = List<Size>(), counts = regions.paints.map(paint => paint.count)
  for start in 0..frame.size() {
    if regions.paints[regions.map[start]].is_linework { waiting.push(start) }

    while waiting.pop() is some(at) {
      frame.visit_sides(at, outer => {
        // A line has to keep a pixel that counts toward its color.
        (line, field) = (regions.map[at], regions.map[outer])
        if not regions.paints[line].is_linework or not is_field[field] or counts[line] == 1 {
          return
        }

        if not is_burr(regions, scan, colors, Flank(regions, at, outer)) { return }

        if not regions.is_uncounted[at] { counts[line] -= 1 }
        (regions.map[at], regions.is_uncounted[at]) = (field, true)

        // One burr can hide another.
        frame.visit_around(at, 1, next => waiting.push(next))
      })
    }
  }
}

// A pixel of a line, and the step that leads out of it into a field.
data Flank { line: u32, field: u32, x: Int, y: Int, right: Int, down: Int }

fn Flank.new(regions: Regions, at: Size, outer: Size) -> Flank {
  width = regions.frame.width
  (x, y) = (at % width, at / width)
  (line, field) = (regions.map[at], regions.map[outer])
  Flank { line, field, x, y, right: outer % width - x, down: outer / width - y }
}

// Returns the pixel that's so far along the line and so deep into it, if it's part of the line.
fn Flank.pixel(self, regions: Regions, along: Int, depth: Int) -> Size? {
  at = try regions.frame.locate(
    @x + @down * along - @right * depth,
    @y + @right * along - @down * depth,
  )
  if regions.map[at] == @line { at } else { none }
}

fn Flank.has(self, regions: Regions, along: Int, depth: Int) -> Bool {
  @pixel(regions, along, depth) is not none
}

// How far a line has to run straight on each side of a burr, unless the picture ends first.
const run = 2

fn Flank.is_straight(self, regions: Regions, depth: Int) -> Bool {
  every along in -run..=run {
    @has(regions, along, depth)
      or regions.frame.locate(@x + @down * along, @y + @right * along) is none
  }
}

// Whether some of the line may hang on by this pixel alone.
fn Flank.is_link(self, regions: Regions) -> Bool {
  [-1, 1].any(along => {
    if @has(regions, along, 0) {
      not @has(regions, along, 1) and not @has(regions, 0, 1)
    } else {
      @has(regions, along, -1)
    }
  })
}

// Whether a pixel has much less ink than a straight stretch of the line just behind it. Blur has up
// to half as much, and a line's own edge about three quarters.
fn is_burr(regions: Regions, scan: Picture, colors: [Rgb], flank: Flank) -> Bool {
  // A line that's centered on a pixel half covers both of its neighbors, and mustn't lose both.
  if not flank.has(regions, 0, 2) { return false }

  depth = if flank.is_straight(regions, 1) { 1 } else { 2 }
  if not flank.is_straight(regions, depth) or flank.is_link(regions) { return false }

  // Adding up the ink along the line evens out the grain.
  (field, line) = (colors[flank.field], colors[flank.line])
  var own_ink = 0, inner_ink = 0, lighter_by = 0
  for along in -run..=run {
    own = flank.pixel(regions, along, 0) else continue
    inner = flank.pixel(regions, along, depth) else panic("the line is straight at this depth")
    own_ink += distance_toward(scan.colors[own], field, line)
    inner_ink += distance_toward(scan.colors[inner], field, line)
    lighter_by += lightness(scan.colors[own]) - lightness(scan.colors[inner])
  }

  // A pale paint beyond the line can take a pixel farther from the field too, but not darken it.
  lighter_by > 0 and 8 * own_ink < 5 * inner_ink
}
