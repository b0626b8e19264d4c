// Finds the painted areas of a picture.

import ./palette { Palette }
import ./picture { Picture }
import ./regions { Regions }

// What one pixel seems to be, by itself.
type Kind = tincture(u32) | unsure

fn kind_at(picture: Picture, palette: Palette, at: Size) -> Kind {
  match palette.classify(picture.colors[at]) {
    :sure(row) => :tincture(u32(row))
    :doubtful(_, _) | :unmatched(_) => :unsure
  }
}

pub fn find_areas(picture: Picture, palette: Palette) -> Regions {
  kinds = List.filled_by(picture.frame.size(), at => kind_at(picture, palette, at))
  Regions.connect(picture, (a, b) => kinds[a] == kinds[b])
}
