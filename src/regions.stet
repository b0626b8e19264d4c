// Divides a picture into connected regions, and keeps track of the color of each.

import graph { UnionFind }
import ./color { Rgb, gap }
import ./layout { Layout }
import ./means { Pixels, adds_up }
import ./paint { Paint }
import ./picture { Frame, Picture }

pub data Regions {
  frame: Frame,
  // For each pixel, its region's number, which is its position in `paints`.
  map: List<u32>,
  // For each pixel, whether it's left out of its region's color, which it would only tint. That
  // goes for blur, dust, rims, sharp points, and the parts that a lookalike has absorbed.
  is_uncounted: List<Bool>,
  paints: List<Paint>,
} where map.size == frame.size() and is_uncounted.size == map.size

pub fn Regions.layout(self) -> Layout {
  Layout { frame: @frame, map: @map, region_count: @paints.size }
}

// Stands in the map for a pixel that has no region yet. No frame has this many pixels.
const unassigned: u32 = 0xFFFF_FFFF

// Puts neighboring pixels in one region wherever `belong_together` says so. Pixels that only meet
// at a corner are neighbors too, or a thin sloping stroke would fall to pieces. Those that are left
// out are gaps, which have no region until they're given one, and aren't counted even then. A
// region is linework if its first pixel is.
pub fn Regions.connect(
  picture: Picture,
  is_linework: [Bool],
  is_left_out: fn(Size) -> Bool,
  belong_together: fn(Size, Size) -> Bool,
) -> Regions {
  claim result.frame == picture.frame

  frame = picture.frame
  var map = List.filled(frame.size(), unassigned), paints = List<Paint>(), queue = Deque<Size>()
  for start in 0..frame.size() {
    if map[start] != unassigned or is_left_out(start) { continue }

    region = u32(paints.size)
    var paint = Paint { is_linework: is_linework[start] }
    map[start] = region
    queue.push_back(start)
    while queue.pop_front() is some(at) {
      paint.add(picture.colors[at])
      frame.visit_around(at, 1, next => {
        if map[next] == unassigned and not is_left_out(next) and belong_together(at, next) {
          map[next] = region
          queue.push_back(next)
        }
      })
    }

    paints.push(paint)
  }

  is_uncounted = map.map(region => region == unassigned)
  Regions { frame, map, is_uncounted, paints }
}

// Returns whether each pixel has no region yet.
pub fn Regions.find_gaps(self) -> List<Bool> { @map.map(region => region == unassigned) }

// Gives each pixel that has no region to the neighboring one that's nearest to it in color, without
// changing that region's paint. The gaps close a layer at a time from all sides, so a region can't
// run along a fringe that happens to have its color.
pub fn Regions.fill_gaps(edit self, picture: Picture) {
  require not @paints.is_empty()

  colors = @paints.map(paint => paint.mean())
  var is_queued = List.filled(@map.size, false), layer = List<Size>()
  for at, region in @map {
    if region == unassigned and @best_neighbor(at, picture.colors[at], colors) is not none {
      is_queued[at] = true
      layer.push(at)
    }
  }

  while not layer.is_empty() {
    choices = layer.map(at => {
      @best_neighbor(at, picture.colors[at], colors) else panic("a queued pixel touches a region")
    })

    var next_layer = List<Size>()
    for i, at in layer {
      @map[at] = choices[i]
      @frame.visit_around(at, 1, next => {
        if @map[next] == unassigned and not is_queued[next] {
          is_queued[next] = true
          next_layer.push(next)
        }
      })
    }

    layer = next_layer
  }
}

fn Regions.best_neighbor(self, at: Size, color: Rgb, colors: [Rgb]) -> u32? {
  var best: u32? = none, least_gap = Int.max_value()
  @frame.visit_around(at, 1, next => {
    region = @map[next]
    if region != unassigned and gap(color, colors[region]) < least_gap {
      (best, least_gap) = (region, gap(color, colors[region]))
    }
  })

  best
}

// Joins touching regions wherever `should_join` says so. It's asked about the paints as they are
// after the joins so far, so that a chain of small steps can't link two different colors.
pub fn Regions.join_touching(edit self, should_join: fn(Paint, Paint) -> Bool) {
  frame = @frame
  var sets = UnionFind()
  for y in 0..frame.height {
    for x in 0..frame.width {
      region = @map[y * frame.width + x]
      frame.visit_earlier(x, y, next => {
        if @map[next] != region {
          join(edit sets, edit @paints, region, @map[next], should_join)
        }
      })
    }
  }

  @renumber(sets.labels(@paints.size))
}

// Like `join_touching`, but only asks about these pairs, and in this order.
pub fn Regions.join_pairs(edit self, pairs: [(u32, u32)], should_join: fn(Paint, Paint) -> Bool) {
  var sets = UnionFind()
  for (first, second) in pairs { join(edit sets, edit @paints, first, second, should_join) }
  @renumber(sets.labels(@paints.size))
}

// Makes each set into one region, and adds up the paints afresh. A set is linework if its root is.
pub fn Regions.join_sets(edit self, picture: Picture, sets: UnionFind) {
  @renumber(sets.labels(@paints.size))
  @paints = @measure_paints(picture)
}

inline fn join(
  edit sets: UnionFind,
  edit paints: List<Paint>,
  first: u32,
  second: u32,
  should_join: fn(Paint, Paint) -> Bool,
) {
  (a, b) = (sets.find(first), sets.find(second))
  if a != b and should_join(paints[a], paints[b]) {
    var paint = paints[a]
    paint.mix_in(paints[b])
    paint.is_linework = paints[a].is_linework and paints[b].is_linework
    _ = sets.union(a, b)
    paints[sets.find(a)] = paint
  }
}

pub fn Regions.pixel_counts(self) -> List<Int> {
  var counts = List.filled(@paints.size, 0)
  for region in @map { counts[region] += 1 }
  counts
}

// Gives the pixels of the unwanted regions to those around them, unless there are no others.
pub fn Regions.dissolve(edit self, picture: Picture, is_unwanted: [Bool]) {
  if not is_unwanted.has(true) or not is_unwanted.has(false) { return }

  for at in 0..@map.size {
    if is_unwanted[@map[at]] { (@map[at], @is_uncounted[at]) = (unassigned, true) }
  }

  @fill_gaps(picture)
  @renumber(List.filled_by(@paints.size, region => region))
}

// Returns the connected pieces that a cut leaves. Those that are cut off aren't linework. A piece
// is a scrap if none of its pixels were counted, so that it has no color.
fn Regions.pieces(self, picture: Picture, is_cut: [Bool]) -> Regions {
  is_linework = List.filled_by(@map.size, at => @paints[@map[at]].is_linework and not is_cut[at])
  Regions.connect(
    picture,
    is_linework,
    _ => false,
    (a, b) => { @map[a] == @map[b] and is_cut[a] == is_cut[b] },
  )
}

// Makes the cut pixels into painted regions of their own, and moves no border. A scrap stays a
// region, and gets its color from all of its pixels.
pub fn Regions.split_keeping_scraps(edit self, picture: Picture, is_cut: [Bool]) {
  claim @frame == picture.frame

  var parts = @pieces(picture, is_cut)
  parts.leave_out_of_colors(picture, at => @is_uncounted[at])
  self = parts
}

// Makes the cut pixels into painted regions of their own, whose colors count all of them. A scrap
// that the cut leaves behind is given to the regions around it.
pub fn Regions.split_dissolving_scraps(edit self, picture: Picture, is_cut: [Bool]) {
  var parts = @pieces(picture, is_cut)
  var is_scrap = List.filled(parts.paints.size, true)
  for at in 0..@map.size {
    parts.is_uncounted[at] = @is_uncounted[at] and not is_cut[at]
    if not parts.is_uncounted[at] { is_scrap[parts.map[at]] = false }
  }

  parts.dissolve(picture, is_scrap)
  parts.paints = parts.measure_paints(picture)
  self = parts
}

// Stops counting some pixels toward their regions' paints, unless a region has no others.
pub fn Regions.leave_out_of_colors(edit self, picture: Picture, is_tinted: fn(Size) -> Bool) {
  is_pure = List.filled_by(@map.size, at => not @is_uncounted[at] and not is_tinted(at))
  var has_pure = List.filled(@paints.size, false)
  for at, region in @map {
    if is_pure[at] { has_pure[region] = true }
  }

  for at in 0..@map.size {
    if has_pure[@map[at]] { @is_uncounted[at] = not is_pure[at] }
  }

  @paints = @measure_paints(picture)
}

pub spec fn Regions.pixels(self, picture: Picture) -> Pixels {
  Pixels { colors: picture.colors, map: @map, is_uncounted: @is_uncounted }
}

// Adds up each region's paint afresh.
pub fn Regions.measure_paints(self, picture: Picture) -> List<Paint> {
  spec pixels = @pixels(picture)

  claim result.size == @paints.size
  claim every i, paint in result { adds_up(paint, pixels.counted(i, @map.size)) }

  var paints = @paints.map(paint => Paint { is_linework: paint.is_linework })
  for at, region in @map {
    invariant every i, paint in paints { adds_up(paint, pixels.counted(i, at)) }

    if not @is_uncounted[at] { paints[region].add(picture.colors[at]) }
  }

  paints
}

// Replaces each region by its owner, and numbers those that are left by their first pixels.
fn Regions.renumber(edit self, owners: [Size]) {
  var numbers = List.filled(@paints.size, unassigned), paints = List<Paint>()
  for edit region in @map {
    owner = owners[region]
    if numbers[owner] == unassigned {
      numbers[owner] = u32(paints.size)
      paints.push(@paints[owner])
    }

    region = numbers[owner]
  }

  @paints = paints
}
