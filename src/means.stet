// What it means for a color to be the mean of some pixels. This is only for claims.

import ./color { Rgb }
import ./paint { Paint }

// Each pixel's color and area, and whether it's left out of that area's color.
pub spec data Pixels { colors: [Rgb], map: [u32], is_uncounted: [Bool] }

// Whether the area has pixels that count, and the color is their mean, to the nearest level.
pub spec fn Pixels.has_mean(self, area: Int, color: Rgb) -> Bool {
  own = @counted(area, @map.size)
  own.size > 0
    and color.red == (own.sum(pixel => pixel.red) + own.size / 2) / own.size
    and color.green == (own.sum(pixel => pixel.green) + own.size / 2) / own.size
    and color.blue == (own.sum(pixel => pixel.blue) + own.size / 2) / own.size
}

// The colors that count toward an area, among the first `end` pixels.
pub spec fn Pixels.counted(self, area: Int, end: Int) -> [Rgb] {
  claim result.is_empty() or any at in 0..@map.size { @map[at] == area }

  if end <= 0 { return [] }

  before = @counted(area, end - 1)
  if @map.get(end - 1) is some(owner)
      and owner == area
      and @is_uncounted.get(end - 1) == false
      and @colors.get(end - 1) is some(color) {
    before + [color]
  } else {
    before
  }
}

pub spec fn adds_up(paint: Paint, colors: [Rgb]) -> Bool {
  paint.count == colors.size
    and paint.red == colors.sum(pixel => pixel.red)
    and paint.green == colors.sum(pixel => pixel.green)
    and paint.blue == colors.sum(pixel => pixel.blue)
}

pub spec fn is_mean(color: Rgb, paint: Paint) -> Bool {
  paint.count != 0
    and color.red == (paint.red + paint.count / 2) / paint.count
    and color.green == (paint.green + paint.count / 2) / paint.count
    and color.blue == (paint.blue + paint.count / 2) / paint.count
}

pub proof fn sums_give_mean(pixels: Pixels, area: Int, paint: Paint, color: Rgb) {
  require adds_up(paint, pixels.counted(area, pixels.map.size)), is_mean(color, paint)

  claim pixels.has_mean(area, color)
}
