// Finds the scanner's white lid. It can be far from the yellowed paper that it shows around, but
// neither of them is a paint, so they aren't parted as lookalikes are.

import ./aging { Aging }
import ./color { Rgb, white }
import ./lookalikes { is_odd_shade }
import ./paint { Paint }
import ./palette { Palette }
import ./paper { is_enough_paper, is_whitish, is_yellowed_paper }
import ./picture { Picture }
import ./regions { Regions }

// A lid hasn't aged with the paper.
pub fn has_lids_color(color: Rgb) -> Bool { is_whitish(color) and Aging {}.is_gray(color) }

// Returns whether each region shows a lid's color at the edge of the picture.
pub fn find_lids(regions: Regions, picture: Picture) -> List<Bool> {
  frame = regions.frame
  columns = List.filled_by(frame.width, x => [x, frame.size() - 1 - x])
  rows = List.filled_by(frame.height, y => [y * frame.width, (y + 1) * frame.width - 1])
  var shows_lid = List.filled(regions.paints.size, false)
  for ends in columns + rows {
    for at in ends {
      if has_lids_color(picture.colors[at]) { shows_lid[regions.map[at]] = true }
    }
  }

  shows_lid
}

pub fn are_lid_and_paper(lid: Paint, paper: Paint, palette: Palette) -> Bool {
  if not has_lids_color(lid.mean()) { return false }

  // If no paint showed the yellowing, the lid has been taken for the paper, which then looks odd.
  not is_odd_shade(paper.mean(), palette)
    or (is_yellowed_paper(paper.mean(), [white]) and is_enough_paper(paper.count, lid.count))
}
