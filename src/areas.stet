// Finds the painted areas of a picture.

import ./blots { cut_out_blots }
import ./blur { tint_depth }
import ./burrs { trim_burrs }
import ./color { gap, gap_of }
import ./edges { is_fringe }
import ./grain { grain, smooth }
import ./linework { find_linework }
import ./means { adds_up }
import ./paint { Paint }
import ./palette { Palette }
import ./parting { part_lookalikes }
import ./picture { Picture }
import ./regions { Regions }
import ./rims { find_rims }
import ./slivers { find_slivers, return_to_lines }
import ./specks { find_specks }

// The sizes in pixels of what isn't a painted area. The defaults find none of it.
pub data Flaws { fringe_width: u8 = 0, speck_size: Size = 0, pen_width: u8 = 0 }

// A patch up to this wide is one area with any paint of its tincture that it touches.
pub fn Flaws.widest_patch(self) -> Size { 2 * Int(@pen_width) + @fringe_width }

// Two lines can run together, with the blur between them, and are then as wide as such a patch.
pub fn Flaws.widest_line(self) -> Size {
  if @pen_width == 0 { 0 } else { @widest_patch() }
}

pub fn find_areas(scan: Picture, palette: Palette, flaws: Flaws = Flaws {}) -> Regions {
  claim result.frame == scan.frame
  claim every i, paint in result.paints {
    adds_up(paint, result.pixels(smooth(scan)).counted(i, result.map.size))
  }

  picture = smooth(scan)
  var regions = find_patches(scan, picture, palette, flaws)
  regions.fill_gaps(picture)
  join_alike(edit regions, palette)
  rejoin_points(edit regions, picture, flaws.speck_size, palette)

  // Scraps hide each other's neighbors, so a second round finds some that the first can't.
  sliver_width = max(flaws.fringe_width, flaws.pen_width)
  for _ in 0..2 {
    is_sliver = find_slivers(regions, sliver_width, palette)
    return_to_lines(edit regions, is_sliver, palette)
    regions.dissolve(picture, is_sliver)
    regions.dissolve(picture, find_specks(regions, scan, flaws.speck_size, palette))
  }

  // What was dissolved may have been all that kept two regions apart.
  join_alike(edit regions, palette)
  trim_burrs(edit regions, scan, palette.aging)
  part_lookalikes(edit regions, scan, picture, palette, flaws.fringe_width, flaws.widest_patch())
  cut_out_blots(edit regions, picture, flaws.widest_line())

  // The joins have kept the same sums, but this way no slip in them can reach an area's color.
  regions.paints = regions.measure_paints(picture)
  regions
}

fn join_alike(edit regions: Regions, palette: Palette) {
  // This comes before any joining by tincture. Grain pushes some pixels of a doubtful area over to
  // a tincture, and they have to rejoin their area before a neighbor of that tincture claims them.
  regions.join_touching((a, b) => is_one_paint(palette, a, b))
  regions.join_touching((a, b) => is_one_tincture(palette, a, b))
}

// What one pixel seems to be, by itself.
type Kind = tincture(u32) | unsure | rim | fringe | linework

// Connects the pixels that plainly belong together. A corner pixel is never a fringe, and a rim
// belongs to a patch, so there's always at least one.
fn find_patches(scan: Picture, picture: Picture, palette: Palette, flaws: Flaws) -> Regions {
  var is_linework = find_linework(picture, flaws.pen_width, flaws.fringe_width, palette)
  drop_strays(edit is_linework, picture, flaws.fringe_width, palette)
  var kinds = List.filled_by(picture.frame.size(), at => {
    if is_fringe(picture, at, flaws.fringe_width, palette) { return Kind.fringe }
    if is_linework[at] { return Kind.linework }
    if palette.classify(picture.colors[at]) is :sure(row) { :tincture(u32(row)) } else { :unsure }
  })

  rims = find_rims(
    scan,
    picture,
    tint_depth(flaws.fringe_width),
    at => kinds[at] == :unsure,
    at => kinds[at] is :unsure | :tincture(_),
  )

  for rim in rims { kinds[rim.at] = :rim }
  var patches = Regions.connect(
    picture,
    is_linework,
    at => kinds[at] is :fringe | :rim,
    (a, b) => {
      kinds[a] == kinds[b]
        and (is_linework[a] or gap(picture.colors[a], picture.colors[b]) <= gap_of(grain))
    },
  )

  for rim in rims { patches.map[rim.at] = patches.map[rim.source] }
  patches
}

// Grain can pass for faint ink where a line's blur links it to the line. Such a pixel is still read
// as its field's hue, and touches no ink but that blur.
fn drop_strays(edit is_linework: List<Bool>, picture: Picture, fringe_width: u8, palette: Palette) {
  for at in 0..is_linework.size {
    if not is_linework[at] { continue }

    :sure(row) = palette.classify(picture.colors[at]) else continue
    var is_stray = palette.swatches[row].has_hue
    picture.frame.visit_around(at, 1, next => {
      is_stray =
        is_stray and (not is_linework[next] or is_fringe(picture, next, fringe_width, palette))
    })

    if is_stray { is_linework[at] = false }
  }
}

// A table may have two colors that are very close, and those are kept apart.
fn is_one_paint(palette: Palette, a: Paint, b: Paint) -> Bool {
  if a.is_linework or b.is_linework or gap(a.mean(), b.mean()) > gap_of(grain) { return false }

  not (palette.classify(a.mean()) is :sure(first)
    and palette.classify(b.mean()) is :sure(second)
    and first != second)
}

fn is_one_tincture(palette: Palette, a: Paint, b: Paint) -> Bool {
  if a.is_linework or b.is_linework { return a.is_linework and b.is_linework }

  palette.classify(a.mean()) is :sure(row) and palette.classify(b.mean()) == :sure(row)
}

// The sharp point of a black area is thin enough to be a line. If it's also as small as a speck, it
// has to rejoin its area, or it would be dissolved and leave the area blunt.
fn rejoin_points(edit regions: Regions, picture: Picture, speck_size: Size, palette: Palette) {
  was_linework = regions.map.map(region => regions.paints[region].is_linework)
  regions.join_touching((a, b) => {
    is_point_of(a, b, speck_size, palette) or is_point_of(b, a, speck_size, palette)
  })

  // Blur has tinted a point, and that could settle a doubt about a small gray charge.
  regions.leave_out_of_colors(picture, at => was_linework[at])
}

fn is_point_of(point: Paint, area: Paint, speck_size: Size, palette: Palette) -> Bool {
  point.is_linework
    and point.count <= speck_size
    and gap(point.mean(), area.mean()) <= gap_of(grain)
    and palette.aging.is_gray(area.mean())
}
