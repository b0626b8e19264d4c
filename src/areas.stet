// Finds the painted areas of a picture.

import ./color { gap, gap_of }
import ./edges { is_fringe }
import ./grain { grain, smooth }
import ./paint { Paint }
import ./palette { Palette }
import ./picture { Picture }
import ./regions { Regions }

// The sizes of the flaws to remove, in pixels. The defaults remove none.
pub data Flaws { fringe_width: u8 = 0, speck_size: Size = 0 }

pub fn find_areas(scan: Picture, palette: Palette, flaws: Flaws = Flaws {}) -> Regions {
  picture = smooth(scan)
  var regions = find_patches(picture, palette, flaws)
  regions.fill_gaps(picture)

  // This comes before any joining by tincture. Grain pushes some pixels of a doubtful area over to
  // a tincture, and they have to rejoin their area before a neighbor of that tincture claims them.
  regions.join_touching((a, b) => is_one_paint(palette, a, b))
  regions.join_touching((a, b) => is_one_tincture(palette, a, b))

  // A speck may have been all that kept two regions apart.
  regions.dissolve_specks(picture, flaws.speck_size)
  regions.join_touching((a, b) => is_one_tincture(palette, a, b))
  regions
}

// What one pixel seems to be, by itself.
type Kind = tincture(u32) | unsure | fringe

// Connects the pixels that plainly belong together. A corner pixel is never a fringe, so there's
// always at least one patch.
fn find_patches(picture: Picture, palette: Palette, flaws: Flaws) -> Regions {
  kinds = List.filled_by(picture.frame.size(), at => kind_at(picture, palette, flaws, at))
  Regions.connect(
    picture,
    at => kinds[at] == :fringe,
    (a, b) => {
      kinds[a] == kinds[b] and gap(picture.colors[a], picture.colors[b]) <= gap_of(grain)
    },
  )
}

fn kind_at(picture: Picture, palette: Palette, flaws: Flaws, at: Size) -> Kind {
  if is_fringe(picture, at, flaws.fringe_width) { return :fringe }
  if palette.classify(picture.colors[at]) is :sure(row) { :tincture(u32(row)) } else { :unsure }
}

// A table may have two colors that are very close, and those are kept apart.
fn is_one_paint(palette: Palette, a: Paint, b: Paint) -> Bool {
  if gap(a.mean(), b.mean()) > gap_of(grain) { return false }

  not (palette.classify(a.mean()) is :sure(first)
    and palette.classify(b.mean()) is :sure(second)
    and first != second)
}

fn is_one_tincture(palette: Palette, a: Paint, b: Paint) -> Bool {
  palette.classify(a.mean()) is :sure(row) and palette.classify(b.mean()) == :sure(row)
}
