// Divides a picture into connected regions, and keeps track of the color of each.

import ./color { Rgb, gap }
import ./picture { Frame, Picture }

// The sum of some pixels' colors.
pub data Paint { red: Int = 0, green: Int = 0, blue: Int = 0, count: Int = 0 }

fn Paint.add(edit self, color: Rgb) {
  @red += color.red
  @green += color.green
  @blue += color.blue
  @count += 1
}

pub fn Paint.mean(self) -> Rgb {
  Rgb { red: @average(@red), green: @average(@green), blue: @average(@blue) }
}

fn Paint.average(self, sum: Int) -> u8 { u8((sum + @count / 2) / @count) }

// `map` has a region's number for each pixel, which is its position in `paints`.
pub data Regions { frame: Frame, map: List<u32>, paints: List<Paint> }

// Stands in the map for a pixel that has no region yet. No frame has this many pixels.
const unassigned: u32 = 0xFFFF_FFFF

// Puts neighboring pixels in one region wherever `belong_together` says so. Pixels that only meet
// at a corner are neighbors too, or a thin sloping stroke would fall to pieces. Those that are left
// out have no region until `fill_gaps` is called.
pub fn Regions.connect(
  picture: Picture,
  is_left_out: fn(Size) -> Bool,
  belong_together: fn(Size, Size) -> Bool,
) -> Regions {
  frame = picture.frame
  var map = List.filled(frame.size(), unassigned), paints = List<Paint>(), queue = Deque<Size>()
  for start in 0..frame.size() {
    if map[start] != unassigned or is_left_out(start) { continue }

    region = u32(paints.size)
    var paint = Paint {}
    map[start] = region
    queue.push_back(start)
    while queue.pop_front() is some(at) {
      paint.add(picture.colors[at])
      frame.visit_around(at, 1, next => {
        if map[next] == unassigned and not is_left_out(next) and belong_together(at, next) {
          map[next] = region
          queue.push_back(next)
        }
      })
    }

    paints.push(paint)
  }

  Regions { frame, map, paints }
}

// Gives each pixel that has no region to the neighboring one that's nearest to it in color, without
// changing that region's paint. The gaps close a layer at a time from all sides, so a region can't
// run along a fringe that happens to have its color.
pub fn Regions.fill_gaps(edit self, picture: Picture) {
  require not @paints.is_empty()

  colors = @paints.map(paint => paint.mean())
  var is_queued = List.filled(@map.size, false), layer = List<Size>()
  for at, region in @map {
    if region == unassigned and @best_neighbor(at, picture.colors[at], colors) is not none {
      is_queued[at] = true
      layer.push(at)
    }
  }

  while not layer.is_empty() {
    choices = layer.map(at => {
      @best_neighbor(at, picture.colors[at], colors) else panic("a queued pixel touches a region")
    })

    var next_layer = List<Size>()
    for i, at in layer {
      @map[at] = choices[i]
      @frame.visit_around(at, 1, next => {
        if @map[next] == unassigned and not is_queued[next] {
          is_queued[next] = true
          next_layer.push(next)
        }
      })
    }

    layer = next_layer
  }
}

fn Regions.best_neighbor(self, at: Size, color: Rgb, colors: [Rgb]) -> u32? {
  var best: u32? = none, least_gap = Int.max_value()
  @frame.visit_around(at, 1, next => {
    region = @map[next]
    if region != unassigned and gap(color, colors[region]) < least_gap {
      (best, least_gap) = (region, gap(color, colors[region]))
    }
  })

  best
}
