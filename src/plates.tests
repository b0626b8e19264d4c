// Short ways for a test to read a plate.

import ./picture { Frame }
import ./plate { Plate, Treatment }
import ./sketches { written }

pub fn treatments(plate: Plate) -> List<Treatment> { plate.areas.map(area => area.treatment) }

pub fn treatment_at(plate: Plate, x: Int, y: Int) -> Treatment {
  plate.areas[plate.area_map[y * plate.width + x]].treatment
}

// Returns each row of pixels, with # for black.
pub fn printed(plate: Plate) -> List<Text> {
  frame = Frame { width: plate.width, height: plate.height }
  text = written(frame, at => if plate.pixels[at] == 0 { '#' } else { '.' })
  text.words().map(row => copy row)
}

// The row of the table that an area was given, even if it's too small to show that.
pub fn given_row(treatment: Treatment) -> Int? {
  if treatment is :hatched(row, _) | :plain(row) | :too_small(row) { row } else { none }
}

// The same, but only if the area shows that row's pattern, which may be blank or solid.
pub fn shown_row(treatment: Treatment) -> Int? {
  if treatment is :hatched(row, _) | :plain(row) { row } else { none }
}

// The same, but only if the area shows dots or lines.
pub fn hatched_row(treatment: Treatment) -> Int? {
  if treatment is :hatched(row, _) { row } else { none }
}
