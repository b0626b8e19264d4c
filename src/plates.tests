// Short ways for a test to read a plate.

import ./picture { Frame }
import ./plate { Bounds, Plate, Treatment }
import ./sketches { written }

pub fn treatments(plate: Plate) -> List<Treatment> { plate.areas.map(area => area.treatment) }

pub fn treatment_at(plate: Plate, x: Int, y: Int) -> Treatment {
  plate.areas[plate.area_map[y * plate.width + x]].treatment
}

// Returns each row of pixels, with # for black.
pub fn printed(plate: Plate) -> List<Text> {
  frame = Frame { width: plate.width, height: plate.height }
  text = written(frame, at => if plate.pixels[at] == 0 { '#' } else { '.' })
  text.words().map(row => copy row)
}

// The row of the table that an area was given, even if it's too small to show that.
pub fn given_row(treatment: Treatment) -> Int? {
  if treatment is :hatched(row, _) | :plain(row) | :too_small(row) { row } else { none }
}

// The same, but only if the area shows that row's pattern, which may be blank or solid.
pub fn shown_row(treatment: Treatment) -> Int? {
  if treatment is :hatched(row, _) | :plain(row) { row } else { none }
}

// The same, but only if the area shows dots or lines.
pub fn hatched_row(treatment: Treatment) -> Int? {
  if treatment is :hatched(row, _) { row } else { none }
}

// Whether the charge is white inside, and outlined on each side. The outline lies in the charge if
// that's roomier than the paper, and otherwise around it.
pub fn is_blank_and_outlined(plate: Plate, place: Bounds) -> Bool {
  (width, x, y) = (plate.width, (place.left + place.right) / 2, (place.top + place.bottom) / 2)
  area = plate.area_map[y * width + x]
  out = if plate.areas[area].room > plate.areas[0].room { 0 } else { 1 }
  edges = [
    (place.left - out, y),
    (place.right + out, y),
    (x, place.top - out),
    (x, place.bottom + out),
  ]
  plate.areas[area].bounds == place
    and edges.all(((column, row)) => plate.outline[row * width + column])
    and every at, pixel in plate.pixels {
      plate.area_map[at] != area or plate.outline[at] == (pixel == 0)
    }
    and not plate.outline[y * width + x]
}

// Expects one listed area, which has this place and is blank inside its outline.
pub fn expect_only_listed(plate: Plate, place: Bounds) {
  expect plate.flagged.map(i => plate.areas[i].bounds) == [place]
  area = plate.flagged[0]
  expect plate.areas[area].treatment is :doubtful(_, _) | :unmatched(_)
  expect plate.areas[area].room > 0
  for at, pixel in plate.pixels {
    if plate.area_map[at] == area { expect plate.outline[at] == (pixel == 0) }
  }
}
