// Finds the lookalikes that were joined into one region, and parts them. A soft edge can go from
// one to the other in steps that are no larger than grain, so it has to be looked for on purpose.
// A paint that's barely doubtful can have been joined in the same way, and counts as one here.

import graph { UnionFind }
import ./blur { tint_depth }
import ./color { gap, gap_of }
import ./edges { is_flat, is_near_soft_edge }
import ./grain { grain }
import ./growth { grow, is_near_border }
import ./lids { are_lid_and_paper, find_lids, has_lids_color }
import ./lookalikes { are_two_paints, is_odd_shade, is_odd_shade_of }
import ./paint { Paint }
import ./palette { Palette }
import ./picture { Picture }
import ./regions { Regions }
import ./room { find_wider }

// `picture` is `scan` after smoothing. A region that holds no lookalikes is left just as it was.
pub fn part_lookalikes(
  edit regions: Regions,
  scan: Picture,
  picture: Picture,
  palette: Palette,
  fringe_width: u8,
  widest_patch: Size,
) {
  is_suspect = find_suspects(regions, picture, palette, fringe_width, widest_patch)
  if not is_suspect.has(true) { return }

  // Each suspect falls into its evenly painted parts, and every other region is one part.
  map = regions.map
  var parts = Regions.connect(
    picture,
    map.map(region => regions.paints[region].is_linework),
    at => is_suspect[map[at]] and not is_even(regions, picture, at, fringe_width),
    (a, b) => {
      map[a] == map[b]
        and (not is_suspect[map[a]] or gap(picture.colors[a], picture.colors[b]) <= gap_of(grain))
    },
  )

  depth = tint_depth(fringe_width)
  grow(edit parts, regions, scan, picture, depth)

  // The tint along a blurred edge can bring an odd shade within reach of its row.
  parts.leave_out_of_colors(picture, at => is_suspect[map[at]] and not is_flat(picture, at, depth))
  parts.join_pairs(find_contacts(parts, regions).map(contact => contact.pair), (a, b) => {
    gap(a.mean(), b.mean()) <= gap_of(grain)
  })

  is_kept = find_kept(parts, regions, picture, palette, widest_patch)
  if not is_kept.has(true) { return }

  rejoin(edit parts, is_kept, regions, picture, palette)
  regions = parts
}

// Returns whether each region is large, and has even paint in more than one shade, including an
// odd one. Most scans have no such region, and so cost little more than this.
fn find_suspects(
  regions: Regions,
  picture: Picture,
  palette: Palette,
  fringe_width: u8,
  widest_patch: Size,
) -> List<Bool> {
  colors = regions.paints.map(paint => paint.mean())
  counts = regions.pixel_counts()
  rows: List<u32?> = List.filled_by(counts.size, i => {
    paint = regions.paints[i]
    if paint.is_linework or counts[i] <= 2 * widest_patch * widest_patch { return none }

    // In a region that's nearly all dust, a stray even pixel would grow into a large part.
    if 4 * paint.count >= counts[i] { u32(palette.nearest_row(colors[i])) } else { none }
  })

  shows_lid = find_lids(regions, picture)

  // Scraps of blur and ink lie along a region's border, but the middle of a large paint doesn't.
  margin = u8(min(widest_patch / 2, fringe_width))
  var has_odd_shade = List.filled(counts.size, false), varies = List.filled(counts.size, false)
  for at, region in regions.map {
    row = rows[region] else continue
    color = picture.colors[at]
    is_odd = has_odd_shade[region]
      or (is_odd_shade_of(color, row, palette)
        and not (shows_lid[region] and has_lids_color(color)))
    is_varied = varies[region] or gap(color, colors[region]) > gap_of(grain)
    if (is_odd, is_varied) == (has_odd_shade[region], varies[region]) { continue }

    if is_even(regions, picture, at, fringe_width) and not is_near_border(regions, at, margin) {
      (has_odd_shade[region], varies[region]) = (is_odd, is_varied)
    }
  }

  List.filled_by(counts.size, i => has_odd_shade[i] and varies[i])
}

fn is_even(regions: Regions, picture: Picture, at: Size, fringe_width: u8) -> Bool {
  not regions.is_uncounted[at] and not is_near_soft_edge(picture, at, fringe_width)
}

// Two parts of one region that touch.
data Contact { pair: (u32, u32), shares_side: Bool }

fn find_contacts(parts: Regions, regions: Regions) -> List<Contact> {
  width = parts.frame.width
  var contacts = Set<Contact>()
  for at, part in parts.map {
    (x, y) = (at % width, at / width)
    parts.frame.visit_earlier(x, y, next => {
      if parts.map[next] != part and regions.map[next] == regions.map[at] {
        shares_side = next % width == x or next / width == y
        contacts.add(Contact { pair: (part, parts.map[next]), shares_side })
      }
    })
  }

  contacts.keys()
}

// Returns whether each part has a lookalike in its own region.
fn find_kept(
  parts: Regions,
  regions: Regions,
  picture: Picture,
  palette: Palette,
  widest_patch: Size,
) -> List<Bool> {
  is_large = find_wider(parts.layout(), widest_patch)
  shows_lid = find_lids(parts, picture)
  var is_kept = List.filled(is_large.size, false)
  for contact in find_contacts(parts, regions) {
    (a, b) = contact.pair
    (first, second) = (parts.paints[a], parts.paints[b])
    if contact.shares_side
        and is_large[a]
        and is_large[b]
        and are_two_paints(first.mean(), second.mean(), palette)
        and not (shows_lid[a] and are_lid_and_paper(first, second, palette))
        and not (shows_lid[b] and are_lid_and_paper(second, first, palette)) {
      (is_kept[a], is_kept[b]) = (true, true)
    }
  }

  is_kept
}

// Puts each region's parts together again, short of joining two lookalikes. Those absorb the parts
// that aren't kept, whose colors could otherwise bring them too close to be told apart.
fn rejoin(
  edit parts: Regions,
  is_kept: [Bool],
  regions: Regions,
  picture: Picture,
  palette: Palette,
) {
  // A part that touches two lookalikes goes to the one that it's more like.
  colors = parts.paints.map(paint => paint.mean())
  is_odd = colors.map(color => is_odd_shade(color, palette))
  var pairs = find_contacts(parts, regions).map(contact => contact.pair)
  pairs.sort_by(((a, b)) => (is_odd[a] != is_odd[b], gap(colors[a], colors[b])))

  // For the root of each set, the paint of the kept parts in it, if it has any.
  var kept: List<Paint?> =
    List.filled_by(is_kept.size, i => if is_kept[i] { parts.paints[i] } else { none })
  var sets = UnionFind()
  for (first, second) in pairs {
    (a, b) = (sets.find(first), sets.find(second))
    if a == b or must_stay_apart(kept[a], kept[b], palette) { continue }

    _ = sets.union(a, b)
    kept[sets.find(a)] = combined(kept[a], kept[b])
  }

  // A region that has no lookalikes is whole again, and counts the pixels that it did before.
  has_lookalike = sets.labels(kept.size).map(root => kept[root] is not none)
  for at, part in parts.map {
    if not has_lookalike[part] {
      parts.is_uncounted[at] = regions.is_uncounted[at]
    } else if not is_kept[part] {
      parts.is_uncounted[at] = true
    }
  }

  parts.join_sets(picture, sets)
}

fn must_stay_apart(a: Paint?, b: Paint?, palette: Palette) -> Bool {
  a is some(first) and b is some(second) and are_two_paints(first.mean(), second.mean(), palette)
}

fn combined(a: Paint?, b: Paint?) -> Paint? {
  var paint = a else return b
  if b is some(other) { paint.mix_in(other) }
  paint
}
