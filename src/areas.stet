// Finds the painted areas of a picture.

import ./edges { is_fringe }
import ./palette { Palette }
import ./picture { Picture }
import ./regions { Regions }

// What one pixel seems to be, by itself.
type Kind = tincture(u32) | unsure | fringe

fn kind_at(picture: Picture, palette: Palette, blur: u8, at: Size) -> Kind {
  if is_fringe(picture, at, blur) { return :fringe }

  match palette.classify(picture.colors[at]) {
    :sure(row) => :tincture(u32(row))
    :doubtful(_, _) | :unmatched(_) => :unsure
  }
}

// `blur` is the width in pixels of the widest fringe to look for.
pub fn find_areas(picture: Picture, palette: Palette, blur: u8 = 0) -> Regions {
  kinds = List.filled_by(picture.frame.size(), at => kind_at(picture, palette, blur, at))

  // A corner pixel is never a fringe, so there's always a region.
  var regions = Regions.connect(picture, at => kinds[at] == :fringe, (a, b) => kinds[a] == kinds[b])
  regions.fill_gaps(picture)
  regions
}
