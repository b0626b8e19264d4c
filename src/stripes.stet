// Keeps thin stripes from being printed as black lines. An outline lies in the roomier area, so it
// can bury a thin limb of one. Such a limb is made an area of its own. That has little room, so its
// outlines move out of it, and it's listed if they can't.

import ./grain { smooth }
import ./linework { is_black }
import ./means { adds_up }
import ./palette { Palette }
import ./picture { Picture }
import ./plate { Area, Plate, Tools, engrave, white_pixel }
import ./regions { Regions }

// Makes the first plate, once every stripe that it would bury has been split off its region.
pub fn engrave_with_open_stripes(
  edit regions: Regions,
  scan: Picture,
  palette: Palette,
  tools: Tools,
) -> Plate {
  require tools.widest_line <= tools.widest_patch
  proved require is_measured(regions, scan)

  claim is_measured(regions, scan)
  claim result == engrave(regions, palette, tools)

  // Outlines that have moved can bury another stripe. This ends, since each round adds a region.
  loop {
    plate = engrave(regions, palette, tools)
    is_stripe = find_buried_stripes(plate, palette, tools)
    if not is_stripe.has(true) { return plate }

    picture = smooth(scan)
    regions.split_keeping_scraps(picture, is_stripe)
    regions.paints = regions.measure_paints(picture)
  }
}

spec fn is_measured(regions: Regions, scan: Picture) -> Bool {
  regions.frame == scan.frame and every i, paint in regions.paints {
    adds_up(paint, regions.pixels(smooth(scan)).counted(i, regions.map.size))
  }
}

// Returns whether each pixel is in a buried stripe. That's never the whole of an area.
fn find_buried_stripes(plate: Plate, palette: Palette, tools: Tools) -> List<Bool> {
  var is_buried = find_buried(plate, palette, tools)
  var is_stripe = List.filled(is_buried.size, false)
  for start in 0..is_buried.size {
    if not is_buried[start] { continue }

    area = plate.area_map[start]
    limb =
      plate.frame().take_connected(edit is_buried, false, start, at => plate.area_map[at] == area)
    if limb.size < plate.areas[area].pixel_count and is_long(plate, limb, tools) {
      for at in limb { is_stripe[at] = true }
    }
  }

  is_stripe
}

// Returns whether each pixel is black, and farther than an outline is thick from where its area
// shows white. Only those of areas that need open stripes are looked at.
fn find_buried(plate: Plate, palette: Palette, tools: Tools) -> List<Bool> {
  matters = plate.areas.map(area => needs_open_stripes(area, palette, tools))
  var is_buried = List.filled(plate.pixels.size, false), left = List<u32>()
  for at, pixel in plate.pixels {
    if pixel != white_pixel and matters[plate.area_map[at]] {
      is_buried[at] = true
      left.push(u32(at))
    }
  }

  // The white spreads over the marks of its pattern first, and then over the outlines.
  for step in 0..Int(tools.line_weight) + tools.outline_width {
    reached = left.filter(at => {
      (step >= tools.line_weight or not plate.outline[at]) and is_exposed(plate, is_buried, at)
    })

    for at in reached { is_buried[at] = false }
    left.retain(at => is_buried[at])
  }

  is_buried
}

// A black stripe may as well be a line. A listed area will be looked at anyway, and is only split
// if it has a part that's wider than any such stripe.
fn needs_open_stripes(area: Area, palette: Palette, tools: Tools) -> Bool {
  :paint(:sure(row)) = area.finding().role else return false
  if area.treatment is :too_small(_) and area.room <= 2 * Int(tools.outline_width) { return false }

  tools.patterns[row] != :solid and not is_black(palette.swatches[row], palette.aging)
}

fn is_exposed(plate: Plate, is_buried: [Bool], at: Size) -> Bool {
  var found = false
  plate.frame().visit_around(at, 1, next => {
    found = found or (not is_buried[next] and plate.area_map[next] == plate.area_map[at])
  })

  found
}

// Only measures where the limb is 3 pixels wide, and so has a pixel that's inside it on all sides.
fn is_long(plate: Plate, limb: [Size], tools: Tools) -> Bool {
  // A stripe that's black for 12 pixels is buried for at least this many. Its ends are near white.
  least_length = (11 - 2 * Int(tools.outline_width)).clamp(1, 6)
  inner = limb.filter(at => {
    var sides = 0
    plate.frame().visit_sides(at, next => {
      if plate.area_map[next] == plate.area_map[at] { sides += 1 }
    })

    sides == 4
  })

  across = spread_of(inner.map(at => at % plate.width))
  down = spread_of(inner.map(at => at / plate.width))
  across * across + down * down >= least_length * least_length
}

fn spread_of(places: [Int]) -> Int { (places.max() else 0) - (places.min() else 0) }
