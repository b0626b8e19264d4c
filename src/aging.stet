// Works out how much a picture has aged, from the picture as a whole.

import ./color { Rgb, chroma, gap, gap_of, has_hue, lightness }
import ./paint { Paint }
import ./picture { Picture }

pub type Percent = Int where 0 <= it <= 100

// How far the paint has faded toward white, and the paper has yellowed toward old parchment.
pub data Aging { fade: Percent = 0, yellowing: Percent = 0 }

// Yellowed paper shows through all of the paint, and takes more blue out of it than red.
pub fn Aging.apply(self, color: Rgb) -> Rgb {
  Rgb {
    red: @age_channel(color.red, 10),
    green: @age_channel(color.green, 18),
    blue: @age_channel(color.blue, 36),
  }
}

fn Aging.age_channel(self, level: u8, parchment_loss: Percent) -> u8 {
  faded = Int(level) + (255 - Int(level)) * @fade / 100
  u8(faded - faded * parchment_loss * @yellowing / (100 * 100))
}

const white = Rgb { red: 255, green: 255, blue: 255 }

// Returns the chroma of a color of the picture, once the yellowing is taken out of it.
pub fn Aging.chroma_of(self, color: Rgb) -> Int {
  paper = @apply(white)
  chroma(
    Int(color.red) * 255 / paper.red,
    Int(color.green) * 255 / paper.green,
    Int(color.blue) * 255 / paper.blue,
  )
}

pub fn Aging.is_gray(self, color: Rgb) -> Bool { @chroma_of(color) <= 20 }

// Paint that has faded further is nearer to white than to its own color.
const most_fade = 50

// How near a pixel has to be to an aged color to count as evidence. Paper is held to less, so that
// pale yellow paint isn't taken for it.
const paper_reach: u16 = 25
const paint_reach: u16 = 40

// Returns the aging that best turns `colors` into those of the picture. Yellowing is judged from
// the bare paper alone, since with two numbers to choose, any dull paint could be explained.
pub fn estimate_aging(picture: Picture, colors: [Rgb]) -> Aging {
  shades = shades_of(picture)
  paper = paper_of(colors)
  yellowing = best_percent(100, percent => {
    paper_misfit(shades, Aging { yellowing: percent }.apply(paper))
  })

  fade = best_percent(most_fade, percent => {
    misfit(shades, colors.map(color => Aging { fade: percent, yellowing }.apply(color)))
  })

  Aging { fade, yellowing }
}

// Returns the table's own white, if it has one.
fn paper_of(colors: [Rgb]) -> Rgb {
  whites = colors.filter(color => min(color.red, min(color.green, color.blue)) >= 200)
  whites.max_by(color => lightness(color)) else white
}

// A tie goes to the least, so a picture is taken to be fresh unless something shows otherwise.
fn best_percent(most: Percent, cost_of: fn(Percent) -> Int) -> Percent {
  var best: Percent = 0, least_cost = cost_of(0)
  for percent in 5..=most by 5 {
    cost = cost_of(percent)
    if cost < least_cost { (best, least_cost) = (percent, cost) }
  }

  best
}

// All pixels that are out of reach cost the same, so a strange color can't pull the table its way.
fn misfit(shades: [Shade], colors: [Rgb]) -> Int {
  shades.sum(shade => {
    var least = gap_of(paint_reach)
    for color in colors { least = min(least, gap(shade.color, color)) }
    shade.count * least
  })
}

// This adds up distances, in hundredths, and not their squares. The blurred edge of gold paint
// looks like yellower paper, and squared, a few such pixels would outweigh the paper itself.
fn paper_misfit(shades: [Shade], paper: Rgb) -> Int {
  shades.sum(shade => {
    shade.count * (100 * 100 * min(gap(shade.color, paper), gap_of(paper_reach))).isqrt()
  })
}

// How many pixels have about this color.
data Shade { color: Rgb, count: Int }

// Every pixel is counted, since a sample could miss the only paint in a picture.
fn shades_of(picture: Picture) -> List<Shade> {
  var cells = List.filled(32 * 32 * 32, Paint {})
  for color in picture.colors {
    cells[(Int(color.red) / 8 * 32 + color.green / 8) * 32 + color.blue / 8].add(color)
  }

  cells.filter(cell => cell.count > 0).map(cell => Shade { color: cell.mean(), count: cell.count })
}

pub proof fn gray_stays_gray(level: u8, aging: Aging) {
  claim aging.is_gray(aging.apply(Rgb { red: level, green: level, blue: level }))

  // The three channels fade alike, and end up within rounding of each other.
  only_fading_is_left(level, aging, 10)
  only_fading_is_left(level, aging, 18)
  only_fading_is_left(level, aging, 36)
}

pub proof fn a_hue_outlasts_fading(color: Rgb, aging: Aging) {
  claim if has_hue(color) and aging.fade <= 40 { not aging.is_gray(aging.apply(color)) }

  // Fading leaves at least 24 of the 40 between the channels, and rounding takes at most 3 more.
  only_fading_is_left(color.red, aging, 10)
  only_fading_is_left(color.green, aging, 18)
  only_fading_is_left(color.blue, aging, 36)
  prove if has_hue(color) and aging.fade <= 40 {
    chroma(
      after_fading(color.red, aging),
      after_fading(color.green, aging),
      after_fading(color.blue, aging),
    ) >= 24
  }
}

spec fn after_fading(level: Int, aging: Aging) -> Int { level + (255 - level) * aging.fade / 100 }

// Taking the yellowing out of a level undoes it, apart from rounding.
proof fn only_fading_is_left(level: u8, aging: Aging, loss: Percent) {
  require loss <= 36
  claim after_fading(level, aging) - 2
    <= Int(aging.age_channel(level, loss)) * 255 / aging.age_channel(255, loss)
    <= after_fading(level, aging) + 1

  rounding(after_fading(level, aging), loss * aging.yellowing)
}

proof fn rounding(level: Int, loss: Int) {
  require 0 <= level <= 255 and 0 <= loss <= 3600
  claim level - 2 <= (level - level * loss / 10000) * 255 / (255 - 255 * loss / 10000) <= level + 1
}
