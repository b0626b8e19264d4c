// The ways to paint a shield and hatch it that the tests of several subjects share.

import ../hatching { Options, Tincture, hatch }
import ../src/color { Rgb }
import ../src/office {
  Patch, Row, covers, gules, heraldic, sable, scan_of, square, top_color, white_paper,
}
import ../src/palette { Palette, Swatch }
import ../src/picture { Frame, Picture, Side }
import ../src/plate { Bounds, Plate, Treatment }
import ../src/plates { treatment_at }
import ../src/scans { Wear, blurred, bytes_of, painted, rgb_of }
import ../src/sketches { ink }
import ./shapes { Shape }

pub fn hatched_scan(
  scan: Picture,
  rows: [Tincture] = heraldic,
  options: Options = Options {},
) -> Plate {
  hatch(scan.frame.width, scan.frame.height, bytes_of(scan), rows, options)
}

// The rows from argent to azure are as in the heraldic table.
pub const tinctures: List<Tincture> = [
  Tincture { color: ink('.'), pattern: :blank },
  Tincture { color: ink('y'), pattern: :dots },
  Tincture { color: ink('r'), pattern: :lines(:upright) },
  Tincture { color: ink('b'), pattern: :lines(:level) },
  Tincture { color: ink('k'), pattern: :solid },
]

pub const solid_black = 4

pub fn square_from(left: Size, top: Size, side: Size) -> Bounds {
  Bounds { left, top, right: left + side - 1, bottom: top + side - 1 }
}

// Hatches a field that fills a square scan. Its color is named by its letter in a sketch.
pub fn hatched(side: Side, field: u8, charges: [Patch], options: Options = Options {}) -> Plate {
  hatch(side, side, scan_of(side, [square(ink(field), 0, side - 1)] + charges), tinctures, options)
}

// Hatches a scan of 100 by 100, whose colors are given as they are on the scan.
pub fn hatched_patches(
  paper: Rgb,
  patches: [Patch],
  blur_passes: Int = 0,
  options: Options = Options {},
) -> Plate {
  wear = Wear { fade: 0, yellowing: 0, blur_passes, grain: 0 }
  scan =
    wear.scan(Frame { width: 100, height: 100 }, (x, y) => { top_color(patches, x, y) else paper })

  hatched_scan(scan, heraldic, options)
}

const block_place = Bounds { left: 10, top: 10, right: 49, bottom: 49 }
pub const square_place = Bounds { left: 65, top: 15, right: 89, bottom: 39 }

// A soft scan whose areas are the paper, a large block and a charge, in that order.
pub fn block_and_charge(paper: Rgb, block: Rgb, charge: Rgb, place: Bounds) -> Picture {
  blurred(painted(Frame { width: 100, height: 60 }, (x, y) => {
    if covers(block_place, x, y) { block } else if covers(place, x, y) { charge } else { paper }
  }))
}

// Hatches a worn scan of a field on paper. `charge_at` gives the fresh color of what's on the
// field.
pub fn hatched_field(field: Int, wear: Wear, charge_at: fn(Int, Int) -> Rgb?) -> Plate {
  shield = Bounds { left: 2, top: 2, right: 45, bottom: 45 }
  hatched_scan(wear.scan(Frame { width: 48, height: 56 }, (x, y) => {
    charge_at(x, y) else if covers(shield, x, y) { heraldic[field].color } else { white_paper }
  }))
}

// README.md gives this limit: so much blur can leave nothing of nine dark pixels on a dark field.
pub fn is_beyond_telling(field: Int, row: Int, shape: Shape, size: Int, wear: Wear) -> Bool {
  size == 3 and shape is :square | :roundel and wear.blur_passes == 2 and min(field, row) >= gules
}

// Expects the area in the middle to be the charge, to within a pixel for each pass of blur, and to
// have ink all around it.
pub fn expect_charge_is_kept(field: Row, row: Row, shape: Shape, size: Int, wear: Wear) {
  plate = hatched_field(field, wear, (x, y) => {
    if shape.covers(size, x, y) { heraldic[row].color } else { none }
  })

  // All of a narrow charge is near its edge, so this makes sure that no long part of it is missing.
  // That doesn't go for the tips of a star, which are thinner than the blur.
  grounds = [plate.area_map[52 * 48], plate.area_map[5 * 48 + 5]]
  pixels = List.filled_by(48 * 48, at => at)
  kept = pixels.filter(at => not grounds.has(plate.area_map[at]))
  expect shape == :star or every at in pixels {
    not shape.covers(size, at % 48, at / 48) or any near in kept {
      max((at % 48 - near % 48).abs(), (at / 48 - near / 48).abs()) <= 2 * wear.blur_passes
    }
  }

  // A black charge can be several areas, since its thin parts are drawn lines.
  is_charge = plate.area_map.map(area => {
    area == plate.area_map[24 * 48 + 24] or (row == sable and not grounds.has(area))
  })

  for at in 0..is_charge.size {
    (x, y) = (at % 48, at / 48)
    expect is_charge[at] == shape.covers(size, x, y)
      or shape.has_edge_near(size, x, y, wear.blur_passes)
    if not is_charge[at] { continue }

    for next in [at - 48, at - 1, at + 1, at + 48] {
      expect is_charge[next] or plate.pixels[at] == 0 or plate.pixels[next] == 0
    }
  }
}

pub type Tenth = Int where 0 <= it <= 10

// Takes so many percent from the red, the green and the blue.
fn darker(color: Rgb, losses: [Tenth; 3]) -> Rgb {
  levels = [color.red, color.green, color.blue]
  left = List.filled_by(3, i => u8((Int(levels[i]) * (100 - losses[i]) + 50) / 100))
  rgb_of(left[0], left[1], left[2])
}

// A field that's 41 pixels wide, with a charge in its middle. Around it is a margin of paper, and
// around that some of the scanner's white lid. `losses` darken all but the lid.
pub fn shield_on_paper(
  field: Rgb,
  charge: Rgb,
  margin: Int,
  lid: Int,
  wear: Wear,
  losses: [Tenth; 3] = [0, 0, 0],
) -> Picture {
  middle = 20 + margin + lid
  frame = Frame { width: 2 * middle + 1, height: 2 * middle + 1 }
  Wear { ..wear, fade: 0, yellowing: 0 }.scan(frame, (x, y) => {
    out = max((x - middle).abs(), (y - middle).abs())
    if out > 20 + margin { return white_paper }
    fresh = if out <= 7 { charge } else if out <= 20 { field } else { white_paper }
    darker(wear.aged(fresh), losses)
  })
}

// Returns the treatment of the pixel that's so far to the right of the middle.
pub fn treatment_from_middle(plate: Plate, out: Int) -> Treatment {
  treatment_at(plate, plate.width / 2 + out, plate.height / 2)
}

pub type Lean = Int where -3 <= it <= 3

pub fn moved(color: Rgb, leans: [Lean; 3], distance: Int) -> Rgb {
  [red, green, blue] = leans
  scale = F64(distance) / F64(max(red * red + green * green + blue * blue, 1)).sqrt()
  levels = [(color.red, red), (color.green, green), (color.blue, blue)].map(((level, lean)) => {
    u8((F64(level) + F64(lean) * scale).round().to_int_clamped(0, 255))
  })

  rgb_of(levels[0], levels[1], levels[2])
}

// The catalog tool's table, as a plate has aged it.
pub fn palette_of(plate: Plate) -> Palette {
  swatches = heraldic.map(tincture => Swatch(tincture.color, plate.aging))
  Palette { swatches, aging: plate.aging, doubt_margin: 25, tolerance: 100 }
}
