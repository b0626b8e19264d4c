// Finds the scraps that a border can leave behind. Noise hides some pixels of a fringe, and a drawn
// line can be too faint to be found, so what's left is judged a region at a time.

import ./color { Rgb, gap, gap_of, is_near_mixture, mix }
import ./grain { grain }
import ./linework { is_inked }
import ./palette { Palette }
import ./regions { Regions }
import ./room { largest_squares }

// Returns, for each region, whether it's at most `width` wide and could be a mixture of two
// different colors that flank it, with or without ink. Plain paint beside a drawn line isn't one,
// and nor is a small charge that lies across a border.
pub fn find_slivers(regions: Regions, width: u8, palette: Palette) -> List<Bool> {
  colors = regions.paints.map(paint => paint.mean())
  counts = regions.pixel_counts()
  rooms = largest_squares(regions.layout())
  is_thin = List.filled_by(rooms.size, i => rooms[i] <= width and not regions.paints[i].is_linework)

  // Thin regions don't count as neighbors, or the pieces of a real stripe would explain each other.
  var contacts = List.filled(colors.size, List<Contact>())
  var fields = List.filled(colors.size, List<Contact>())
  var touches_line = List.filled(colors.size, false)
  for at, region in regions.map {
    if not is_thin[region] { continue }

    regions.frame.visit_around(at, 1, next => {
      other = regions.map[next]
      if regions.paints[other].is_linework { touches_line[region] = true }
      if not is_thin[other] { add_contact(edit contacts[region], colors[other]) }

      // A line along a border can hide the two fields from a scrap that they have tinted.
      if rooms[region] < least_paint_room
          and paint_toward(regions, at, next, width) is some(field)
          and rooms[field] >= least_paint_room {
        add_contact(edit fields[region], colors[field])
      }
    })
  }

  List.filled_by(colors.size, i => {
    // Blur tints a line with the paint beside it, so that line is no evidence against the paint.
    if touches_line[i] and could_be_thin_charge(colors[i], rooms[i], palette) { return false }
    if not touches_line[i] and is_compact(rooms[i], counts[i]) { return false }

    is_mixed_from(colors[i], flanking_colors(contacts[i]), palette)
      or is_mixed_from(colors[i], flanking_colors(fields[i]), palette)
  })
}

// Returns the first painted region on the way from a pixel through its neighbor, if there are at
// most `width` pixels of drawn line before it.
fn paint_toward(regions: Regions, at: Size, next: Size, width: u8) -> u32? {
  frame = regions.frame
  (x, y) = (next % frame.width, next / frame.width)
  (right, down) = (x - at % frame.width, y - at / frame.width)
  for distance in 0..=Int(width) {
    region = regions.map[try frame.locate(x + right * distance, y + down * distance)]
    if not regions.paints[region].is_linework { return region }
  }

  none
}

// What blur leaves is either very thin, or drawn out along the border.
fn is_compact(room: Size, pixel_count: Int) -> Bool {
  room >= least_paint_room and pixel_count <= 4 * room * room
}

// The scraps along a line are mostly thinner than this, or else duller than any tincture.
const least_paint_room = 3
const thin_charge_reach: u16 = 30

// Whether a region is wide enough for paint, and near a hue at any stage of its fading. This only
// saves it from being absorbed, so it needn't be a clear match, and may yet be listed as doubtful.
fn could_be_thin_charge(color: Rgb, room: Size, palette: Palette) -> Bool {
  room >= least_paint_room
    and not palette.aging.is_gray(color)
    and palette.swatches.any(
      swatch => swatch.has_hue
        and is_near_mixture(color, swatch.unfaded, swatch.faded, thin_charge_reach)
    )
}

// How often a region touches others of about this color.
data Contact { color: Rgb, count: Int }

fn add_contact(edit contacts: List<Contact>, color: Rgb) {
  if contacts.find_where(contact => gap(contact.color, color) <= gap_of(grain)) is some(i) {
    contacts[i].count += 1
  } else {
    contacts.push(Contact { color, count: 1 })
  }
}

// Leaves out the colors that are barely touched, as the paper is by the end of a real stripe.
fn flanking_colors(contacts: [Contact]) -> List<Rgb> {
  total = contacts.sum(contact => contact.count)
  contacts.filter(contact => 10 * contact.count >= total).map(contact => contact.color)
}

fn is_mixed_from(color: Rgb, sources: [Rgb], palette: Palette) -> Bool {
  for i, first in sources {
    for second in sources[..i] {
      for eighths in 0..=8 {
        if is_inked(color, mix(first, second, eighths), palette) { return true }
      }
    }
  }

  false
}

// Gives the pixels of each black or gray sliver to a line of the same color that it touches. If it
// were dissolved, the field would close over it and cut the line short. This leaves it empty.
pub fn return_to_lines(edit regions: Regions, is_sliver: [Bool], palette: Palette) {
  colors = regions.paints.map(paint => paint.mean())
  var lines = List<u32?>.filled(colors.size, none)
  for at, region in regions.map {
    if not is_sliver[region] or not palette.aging.is_gray(colors[region]) { continue }

    regions.frame.visit_around(at, 1, next => {
      other = regions.map[next]
      if regions.paints[other].is_linework and gap(colors[region], colors[other]) <= gap_of(grain) {
        lines[region] = other
      }
    })
  }

  for at in 0..regions.map.size {
    if lines[regions.map[at]] is some(line) {
      (regions.map[at], regions.is_uncounted[at]) = (line, true)
    }
  }
}
