// The office's table, and short ways to paint a sharp scan and to rule on it.

import ../hatching { Options, Tincture, hatch_ruled }
import ./color { Rgb }
import ./picture { Point, Side }
import ./plate { Bounds, Plate }
import ./rulings { Ruling }
import ./scans { rgb_of }

// The catalog tool's table.
pub const heraldic: List<Tincture> = [
  Tincture { color: rgb_of(255, 255, 255), pattern: :blank },
  Tincture { color: rgb_of(240, 200, 40), pattern: :dots },
  Tincture { color: rgb_of(200, 30, 40), pattern: :lines(:upright) },
  Tincture { color: rgb_of(30, 70, 170), pattern: :lines(:level) },
  Tincture { color: rgb_of(30, 130, 60), pattern: :lines(:bend) },
  Tincture { color: rgb_of(130, 50, 140), pattern: :lines(:bend_sinister) },
  Tincture { color: rgb_of(20, 20, 20), pattern: :crossed(:upright, :level) },
]

pub const argent = 0
pub const gold = 1
pub const gules = 2
pub const azure = 3
pub const vert = 4
pub const purpure = 5
pub const sable = 6

pub data Patch { color: Rgb, bounds: Bounds }

pub fn square(color: Rgb, from: Size, to: Size) -> Patch {
  Patch { color, bounds: Bounds { left: from, top: from, right: to, bottom: to } }
}

// A square scan of white paper. Later patches lie over earlier ones.
pub fn scan_of(side: Side, patches: [Patch]) -> List<u8> {
  var rgb = List<u8>()
  for at in 0..side * side {
    top_patch = patches.last_where(patch => {
      Bounds { left, top, right, bottom } = patch.bounds
      left <= at % side <= right and top <= at / side <= bottom
    })

    color = top_patch?.color else heraldic[argent].color
    rgb.extend([color.red, color.green, color.blue])
  }

  rgb
}

// Hatches a scan of 100 by 100.
pub fn ruled(
  patches: [Patch],
  rulings: [Ruling],
  rows: [Tincture] = heraldic,
  options: Options = Options {},
) -> Plate {
  hatch_ruled(100, 100, scan_of(100, patches), rows, options, rulings)
}

pub fn pixel(x: Int, y: Int) -> Point { Point { x, y } }

pub fn is_row(x: Int, y: Int, row: Int, all: Bool = false) -> Ruling {
  Ruling { point: pixel(x, y), verdict: :tincture(row, none, all) }
}

pub fn is_row_at(x: Int, y: Int, row: Int, spacing: Int, all: Bool = false) -> Ruling {
  Ruling { point: pixel(x, y), verdict: :tincture(row, spacing, all) }
}

pub fn is_ink(x: Int, y: Int, all: Bool = false) -> Ruling {
  Ruling { point: pixel(x, y), verdict: :ink(all) }
}

pub fn joins(x: Int, y: Int, second_x: Int, second_y: Int) -> Ruling {
  Ruling { point: pixel(x, y), verdict: :joins(pixel(second_x, second_y)) }
}
