// A picture, and how its pixels are laid out: row by row from the top left.

import ./color { Rgb }

pub type Side = Int where 1 <= it <= 65_535

// A pixel's column and row, counted from 0 at the top left.
pub data Point { x: Int, y: Int }

pub data Frame { width: Side, height: Side }

pub fn Frame.size(self) -> Size { @width * @height }

// Returns the position of a pixel, or none if it's outside the frame.
pub fn Frame.locate(self, x: Int, y: Int) -> Size? {
  if 0 <= x < @width and 0 <= y < @height { y * @width + x } else { none }
}

// Visits each other pixel that's at most `reach` rows and `reach` columns away.
pub inline fn Frame.visit_around(self, at: Size, reach: u8, visit: fn(Size)) {
  (x, y) = (at % @width, at / @width)
  for row in max(y - reach, 0)..min(y + reach + 1, @height) {
    for column in max(x - reach, 0)..min(x + reach + 1, @width) {
      if column != x or row != y { visit(row * @width + column) }
    }
  }
}

// Visits each pixel that touches this one, even at a corner, and comes before it.
pub inline fn Frame.visit_earlier(self, x: Size, y: Size, visit: fn(Size)) {
  at = y * @width + x
  if y > 0 and x > 0 { visit(at - @width - 1) }
  if y > 0 { visit(at - @width) }
  if y > 0 and x + 1 < @width { visit(at - @width + 1) }
  if x > 0 { visit(at - 1) }
}

// Visits each pixel that shares a side with this one.
pub inline fn Frame.visit_sides(self, at: Size, visit: fn(Size)) {
  x = at % @width
  if at >= @width { visit(at - @width) }
  if x > 0 { visit(at - 1) }
  if x + 1 < @width { visit(at + 1) }
  if at + @width < @size() { visit(at + @width) }
}

// Unmarks the marked pixels that are connected to `start`, even at a corner, and returns them. It
// only goes by way of those that `belongs` accepts.
pub inline fn Frame.take_connected<Mark: Equal + Plain>(
  self,
  edit marks: List<Mark>,
  unmarked: Mark,
  start: Size,
  belongs: fn(Size) -> Bool,
) -> List<Size> {
  var taken: List<Size> = [start], visited = 0
  marks[start] = unmarked
  while visited < taken.size {
    @visit_around(taken[visited], 1, next => {
      if marks[next] != unmarked and belongs(next) {
        marks[next] = unmarked
        taken.push(next)
      }
    })

    visited += 1
  }

  taken
}

pub data Picture { frame: Frame, colors: List<Rgb> } where colors.size == frame.size()

pub fn Picture.from_rgb(frame: Frame, rgb: [u8]) -> Picture {
  require rgb.size == 3 * frame.size()

  claim result.frame == frame
  claim every at, color in result.colors {
    [color.red, color.green, color.blue] == rgb[3 * at..3 * at + 3]
  }

  colors = List.filled_by(frame.size(), at => {
    Rgb { red: rgb[3 * at], green: rgb[3 * at + 1], blue: rgb[3 * at + 2] }
  })

  Picture { frame, colors }
}
