// Cuts out the parts of a drawn line that have grown too wide to be one. A line absorbs the specks
// beside it, so a fine mesh would otherwise be printed as a solid black patch, and not be listed.

import ./picture { Picture }
import ./regions { Regions }
import ./room { square_sides }

// Makes each part of a line that's more than `widest` wide into a painted region.
pub fn cut_out_blots(edit regions: Regions, picture: Picture, widest: Size) {
  is_blot = find_blots(regions, widest)
  if is_blot.has(true) { regions.split_dissolving_scraps(picture, is_blot) }
}

// Returns whether each pixel is in a square of linework whose side is more than `widest`.
fn find_blots(regions: Regions, widest: Size) -> List<Bool> {
  width = regions.frame.width

  // This comes to hold how far up and left a blot reaches from each pixel.
  var reaches = square_sides(regions.layout())
  for at, edit reach in reaches {
    if reach <= widest or not regions.paints[regions.map[at]].is_linework { reach = 0 }
  }

  for at in reverse 0..reaches.size {
    if reaches[at] < 2 { continue }

    for next in [at - 1, at - width, at - width - 1] {
      reaches[next] = max(reaches[next], reaches[at] - 1)
    }
  }

  reaches.map(reach => reach > 0)
}
