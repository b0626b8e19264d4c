// Divides a picture into connected regions, and keeps track of the color of each.

import ./color { Rgb }
import ./picture { Frame, Picture }

// The sum of some pixels' colors.
pub data Paint { red: Int = 0, green: Int = 0, blue: Int = 0, count: Int = 0 }

fn Paint.add(edit self, color: Rgb) {
  @red += color.red
  @green += color.green
  @blue += color.blue
  @count += 1
}

pub fn Paint.mean(self) -> Rgb {
  Rgb { red: @average(@red), green: @average(@green), blue: @average(@blue) }
}

fn Paint.average(self, sum: Int) -> u8 { u8((sum + @count / 2) / @count) }

// `map` has a region's number for each pixel, which is its position in `paints`. Regions are
// numbered in the order of their first pixels.
pub data Regions { frame: Frame, map: List<u32>, paints: List<Paint> }

// Stands in the map for a pixel that has no region yet. No frame has this many pixels.
const unassigned: u32 = 0xFFFF_FFFF

// Puts neighboring pixels in one region wherever `belong_together` says so. Pixels that only meet
// at a corner are neighbors too, or a thin sloping stroke would fall to pieces.
pub fn Regions.connect(picture: Picture, belong_together: fn(Size, Size) -> Bool) -> Regions {
  frame = picture.frame
  var map = List.filled(frame.size(), unassigned), paints = List<Paint>(), queue = Deque<Size>()
  for start in 0..frame.size() {
    if map[start] != unassigned { continue }

    region = u32(paints.size)
    var paint = Paint {}
    map[start] = region
    queue.push_back(start)
    while queue.pop_front() is some(at) {
      paint.add(picture.colors[at])
      frame.visit_around(at, 1, next => {
        if map[next] == unassigned and belong_together(at, next) {
          map[next] = region
          queue.push_back(next)
        }
      })
    }

    paints.push(paint)
  }

  Regions { frame, map, paints }
}
