// The office's table, and short ways to paint a sharp scan and to rule on it.

import ../hatching { Options, Tincture, hatch_ruled }
import ./color { Rgb }
import ./picture { Frame, Point, Side }
import ./plate { Bounds, Plate }
import ./rulings { Ruling }
import ./scans { bytes_of, painted, rgb_of }

// The catalog tool's table.
pub const heraldic: List<Tincture> = [
  Tincture { color: rgb_of(255, 255, 255), pattern: :blank },
  Tincture { color: rgb_of(240, 200, 40), pattern: :dots },
  Tincture { color: rgb_of(200, 30, 40), pattern: :lines(:upright) },
  Tincture { color: rgb_of(30, 70, 170), pattern: :lines(:level) },
  Tincture { color: rgb_of(30, 130, 60), pattern: :lines(:bend) },
  Tincture { color: rgb_of(130, 50, 140), pattern: :lines(:bend_sinister) },
  Tincture { color: rgb_of(20, 20, 20), pattern: :crossed(:upright, :level) },
]

pub const argent = 0
pub const gold = 1
pub const gules = 2
pub const azure = 3
pub const vert = 4
pub const purpure = 5
pub const sable = 6

pub type Row = Int where argent <= it <= sable

// Any row of the heraldic table but sable, on which black doesn't show.
pub type PaintRow = Int where argent <= it <= purpure

// A row of the heraldic table that has a hue.
pub type HuedRow = Int where gold <= it <= purpure

// Returns the heraldic table with another color for one row.
pub fn heraldic_with(row: Int, color: Rgb) -> List<Tincture> {
  var rows = copy heraldic
  rows[row].color = color
  rows
}

pub const white_paper = rgb_of(255, 255, 255)
pub const cream_paper = rgb_of(242, 232, 209)

// The square that has these as its first and last columns, and as its first and last rows.
pub fn square_at(first: Size, last: Size) -> Bounds {
  Bounds { left: first, top: first, right: last, bottom: last }
}

pub fn covers(place: Bounds, x: Int, y: Int) -> Bool {
  place.left <= x <= place.right and place.top <= y <= place.bottom
}

// The usual places of a field and its charge, on a scan of 100 by 100.
pub const field_place = square_at(10, 89)
pub const charge_place = square_at(35, 64)

// A rectangle of one color.
pub data Patch { color: Rgb, bounds: Bounds }

pub fn Patch.new(color: Rgb, bounds: Bounds) -> Patch { Patch { color, bounds } }

pub fn square(color: Rgb, first: Size, last: Size) -> Patch { Patch(color, square_at(first, last)) }

pub fn field_of(row: Size) -> Patch { Patch(heraldic[row].color, field_place) }

// Returns the color of the last patch that covers a pixel, so later ones lie over earlier ones.
pub fn top_color(patches: [Patch], x: Int, y: Int) -> Rgb? {
  patches.last_where(patch => covers(patch.bounds, x, y))?.color
}

// The bytes of a square scan of white paper, with patches on it.
pub fn scan_of(side: Side, patches: [Patch]) -> List<u8> {
  frame = Frame { width: side, height: side }
  bytes_of(painted(frame, (x, y) => top_color(patches, x, y) else white_paper))
}

// Hatches a scan of 100 by 100.
pub fn ruled(
  patches: [Patch],
  rulings: [Ruling],
  rows: [Tincture] = heraldic,
  options: Options = Options {},
) -> Plate {
  hatch_ruled(100, 100, scan_of(100, patches), rows, options, rulings)
}

pub fn pixel(x: Int, y: Int) -> Point { Point { x, y } }

pub fn is_row(x: Int, y: Int, row: Int, all: Bool = false) -> Ruling {
  Ruling { point: pixel(x, y), verdict: :tincture(row, none, all) }
}

pub fn is_row_at(x: Int, y: Int, row: Int, spacing: Int, all: Bool = false) -> Ruling {
  Ruling { point: pixel(x, y), verdict: :tincture(row, spacing, all) }
}

pub fn is_ink(x: Int, y: Int, all: Bool = false) -> Ruling {
  Ruling { point: pixel(x, y), verdict: :ink(all) }
}

pub fn joins(x: Int, y: Int, second_x: Int, second_y: Int) -> Ruling {
  Ruling { point: pixel(x, y), verdict: :joins(pixel(second_x, second_y)) }
}
