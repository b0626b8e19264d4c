// Works out how much a picture has aged, from the picture as a whole.

import ./color { Rgb, chroma, gap, gap_of, has_hue, lightness }
import ./edges { is_blend }
import ./paint { Paint }
import ./picture { Picture }

pub type Percent = Int where 0 <= it <= 100

// By how many percent the paper is darker in each level than its yellowing would make it.
pub data Darkening { red: Tenth = 0, green: Tenth = 0, blue: Tenth = 0 }

pub type Tenth = Int where 0 <= it <= 10

// How far the paint has faded toward white, and the paper has yellowed toward old parchment.
pub data Aging { fade: Percent = 0, yellowing: Percent = 0, darkening: Darkening = Darkening {} }

// The paper shows through all of the paint, and if it's yellowed, takes more blue out than red.
pub fn Aging.apply(self, color: Rgb) -> Rgb {
  Rgb {
    red: @age_channel(color.red, @loss(10, @darkening.red)),
    green: @age_channel(color.green, @loss(18, @darkening.green)),
    blue: @age_channel(color.blue, @loss(36, @darkening.blue)),
  }
}

// How many ten-thousandths of a level the paper takes out: at most 36%, and a tenth of the rest.
type Loss = Int where 0 <= it <= 4240

fn Aging.loss(self, parchment_loss: Percent, darkening: Tenth) -> Loss {
  100 * darkening + parchment_loss * @yellowing * (100 - darkening) / 100
}

fn Aging.age_channel(self, level: u8, loss: Loss) -> u8 {
  faded = Int(level) + (255 - Int(level)) * @fade / 100
  u8(faded - faded * loss / 10000)
}

pub const white = Rgb { red: 255, green: 255, blue: 255 }

// Returns the chroma of a color of the picture, once the yellowing is taken out of it.
pub fn Aging.chroma_of(self, color: Rgb) -> Int {
  paper = @apply(white)
  chroma(
    Int(color.red) * 255 / paper.red,
    Int(color.green) * 255 / paper.green,
    Int(color.blue) * 255 / paper.blue,
  )
}

pub fn Aging.is_gray(self, color: Rgb) -> Bool { @chroma_of(color) <= 20 }

// Paint that has faded further is nearer to white than to its own color.
const most_fade = 50

// Fading and yellowing are estimated to this many percent.
const step = 5

// How near a pixel has to be to an aged color to count as evidence. Paper is held to less, so that
// pale yellow paint isn't taken for it.
const paper_reach: u16 = 25
const paint_reach: u16 = 40

// The mean of a whole sheet has no grain, so it's held to less again.
const sheet_reach: u16 = 15

// Returns the aging that best turns `colors` into those of the picture. Yellowing is judged from
// the bare paper, since with two numbers to choose, any dull paint could be explained.
pub fn estimate_aging(picture: Picture, colors: [Rgb]) -> Aging {
  shades = shades_of(picture)
  papers = [white, white_of(colors)]
  fits = likely_yellowings(shades, papers)
    .map(yellowing => best_fit(shades, Aging { yellowing }, colors, papers))

  // Most of what looks like paper may be faded gold, or the scanner's lid. But no paint is just as
  // the table has it, so another yellowing has to explain the picture much better.
  var best = fits[0]
  for fit in fits[1..] {
    if is_much_better(fit, best, shades) { best = fit }
  }

  // Many a pale paint looks like darkened paper. So that has to be much better too, unless there's
  // no other paper in the picture.
  sheets = find_sheets(shades, papers)
  dark_sheets = sheets.filter(sheet => not is_yellowed_paper(sheet, papers))
  for i, sheet in dark_sheets {
    fit = best_fit(shades, age_of_paper(sheet, papers), colors, papers)
    is_the_paper = i == 0 and dark_sheets == sheets and not is_painted(sheet, best.aging, colors)
    if is_the_paper or is_much_better(fit, best, shades, darkening_handicap) { best = fit }
  }

  best.aging
}

// Returns the table's own white, if it has one. That may be the paper's color, or a silver paint's.
fn white_of(colors: [Rgb]) -> Rgb {
  whites = colors.filter(color => is_whitish(color))
  whites.max_by(color => lightness(color)) else white
}

pub fn is_whitish(color: Rgb) -> Bool { min(color.red, min(color.green, color.blue)) >= 200 }

// Returns each yellowing at which something looks like bare paper, the commonest first, and then 0.
fn likely_yellowings(shades: [Shade], papers: [Rgb]) -> List<Percent> {
  weights = List.filled_by(100 / step + 1, i => {
    paper_weight(shades, papers.map(paper => Aging { yellowing: i * step }.apply(paper)))
  })

  // The blurred edge of a paint can look like paper too, but there's much less of it.
  var likely = List<Percent>()
  for i, weight in weights {
    is_peak = weights[max(i - 1, 0)..min(i + 2, weights.size)].all(next => next <= weight)
    if is_peak and weights.all(other => other < 8 * weight) { likely.push(i * step) }
  }

  likely.sort_by(yellowing => -weights[yellowing / step])
  likely.push_unique(0)
  likely
}

// Counts the pixels that could be paper, each for more the nearer it is. Going by squares, the
// blurred edge of gold paint would outweigh the paper itself.
fn paper_weight(shades: [Shade], papers: [Rgb]) -> Int {
  shades.sum(shade => {
    shade.count * (100 * paper_reach - hundredths(least_gap(shade.color, papers, paper_reach)))
  })
}

// Returns the color of each thing that could be bare paper, darkened or not, the commonest first.
fn find_sheets(shades: [Shade], papers: [Rgb]) -> List<Rgb> {
  var sheets = List<Paint>()
  var rest = shades.filter(shade => is_like_paper(shade.color, papers, paper_reach))

  // Grain spreads one sheet over many shades.
  while rest.max_by(shade => shade.count)?.color is some(peak) {
    var sheet = Paint {}
    for shade in rest {
      if gap(shade.color, peak) < gap_of(paper_reach) { sheet.mix_in(shade.paint()) }
    }

    sheets.push(sheet)
    rest.retain(shade => gap(shade.color, peak) >= gap_of(paper_reach))
  }

  sheets.sort_by(sheet => -sheet.count)
  large = sheets.filter(sheet => sheets[0].count < 8 * sheet.count).map(sheet => sheet.mean())
  large.filter(color => is_like_paper(color, papers, sheet_reach))
}

fn is_like_paper(color: Rgb, papers: [Rgb], reach: u16) -> Bool {
  aging = age_of_paper(color, papers)
  papers.any(paper => gap(color, aging.apply(paper)) < gap_of(reach))
}

// Returns the yellowing and darkening that bring one of the papers nearest to a color.
fn age_of_paper(color: Rgb, papers: [Rgb]) -> Aging {
  var best = Aging {}, least = Int.max_value()
  for paper in papers {
    for yellowing in 0..=100 by step {
      yellowed = Aging { yellowing }.apply(paper)
      darkening = Darkening {
        red: darkening_of(color.red, yellowed.red),
        green: darkening_of(color.green, yellowed.green),
        blue: darkening_of(color.blue, yellowed.blue),
      }

      aging = Aging { yellowing, darkening }
      misfit = gap(color, aging.apply(paper))
      if misfit < least { (best, least) = (aging, misfit) }
    }
  }

  best
}

// Paper that's darker than is allowed for, or lighter, gets the nearest darkening that is.
fn darkening_of(level: Int, undarkened: Int) -> Tenth {
  ((100 * (undarkened - level) + undarkened / 2) / undarkened).clamp(0, 10)
}

// A mean color that's this near to an aged one needs no other explanation.
const close_reach: u16 = 10

pub fn is_yellowed_paper(color: Rgb, papers: [Rgb]) -> Bool {
  any yellowing in 0..=100 {
    papers.any(paper => gap(color, Aging { yellowing }.apply(paper)) <= gap_of(close_reach))
  }
}

fn is_painted(color: Rgb, aging: Aging, colors: [Rgb]) -> Bool {
  colors.any(paint => has_hue(paint) and gap(color, aging.apply(paint)) <= gap_of(close_reach))
}

// Returns a distance in hundredths, given its square.
fn hundredths(square: Int) -> Int { (100 * 100 * square).isqrt() }

// An aging, and the colors that it explains. The grounds are no evidence of fading.
data Fit { aging: Aging, grounds: List<Rgb>, paints: List<Rgb> }

// A tie goes to the least fading, so paint is taken to be fresh unless something shows otherwise.
fn best_fit(shades: [Shade], unfaded: Aging, colors: [Rgb], papers: [Rgb]) -> Fit {
  // A white background hasn't yellowed with the paper.
  grounds = papers.map(paper => unfaded.apply(paper)) + [white]
  fits = List.filled_by(most_fade / step + 1, i => {
    aging = Aging { ..unfaded, fade: i * step }
    Fit { aging, grounds, paints: colors.map(color => aging.apply(color)) }
  })

  // Going by squares, a little paint that's far from the table would outweigh a lot that's on it.
  fits.min_by(fit => shades.sum(shade => shade.count * hundredths(fit.misfit(shade.color))))
    else panic("a fade of 0 is always tried")
}

// Rounding the fade to a step can leave a paint this far out, and darkening could make that up.
const darkening_handicap: u16 = 8

fn is_much_better(fit: Fit, other: Fit, shades: [Shade], handicap: u16 = 0) -> Bool {
  // What neither explains, such as blur, is left out, or enough of it would hide the difference.
  explained = shades.filter(shade => {
    min(fit.misfit(shade.color), other.misfit(shade.color)) < gap_of(paint_reach)
  })

  // Any pale charge can be explained as paper, so the paints alone have to bear that out too.
  painted = explained.filter(shade => not fit.is_ground(shade.color))
  lead = gap_of(handicap) * painted.sum(shade => shade.count)
  3 * fit.total_misfit(explained) < 2 * other.total_misfit(explained)
    and fit.total_misfit(painted) + lead < other.total_misfit(painted)
}

fn Fit.total_misfit(self, shades: [Shade]) -> Int {
  shades.sum(shade => shade.count * @misfit(shade.color))
}

// All colors that are out of reach cost the same, so a strange one can't pull the table its way.
fn Fit.misfit(self, color: Rgb) -> Int {
  least_gap(color, if @is_ground(color) { @grounds } else { @paints }, paint_reach)
}

fn Fit.is_ground(self, color: Rgb) -> Bool {
  @grounds.any(ground => gap(color, ground) < gap_of(paper_reach))
}

// Returns the gap to the nearest of some colors, or that of `reach` if none is within it.
fn least_gap(color: Rgb, others: [Rgb], reach: u16) -> Int {
  var least = gap_of(reach)
  for other in others { least = min(least, gap(color, other)) }
  least
}

// How many pixels have about this color.
data Shade { color: Rgb, count: Int }

fn Shade.paint(self) -> Paint {
  Rgb { red, green, blue } = @color
  Paint { red: @count * red, green: @count * green, blue: @count * blue, count: @count }
}

// Every pixel is looked at, since a sample could miss the only paint in a picture. Blur is left
// out, because a paint that's mixed with the paper looks just as if it had faded.
fn shades_of(picture: Picture) -> List<Shade> {
  var cells = List.filled(32 * 32 * 32, Paint {})
  for at, color in picture.colors {
    if is_blend(picture, at) { continue }

    cells[(Int(color.red) / 8 * 32 + color.green / 8) * 32 + color.blue / 8].add(color)
  }

  cells.filter(cell => cell.count > 0).map(cell => Shade { color: cell.mean(), count: cell.count })
}

pub proof fn gray_stays_gray(level: u8, aging: Aging) {
  claim aging.is_gray(aging.apply(Rgb { red: level, green: level, blue: level }))

  // The three channels fade alike, and end up within rounding of each other.
  only_fading_is_left(level, aging, aging.loss(10, aging.darkening.red))
  only_fading_is_left(level, aging, aging.loss(18, aging.darkening.green))
  only_fading_is_left(level, aging, aging.loss(36, aging.darkening.blue))
}

pub proof fn a_hue_outlasts_fading(color: Rgb, aging: Aging) {
  claim if has_hue(color) and aging.fade <= 40 { not aging.is_gray(aging.apply(color)) }

  // Fading leaves at least 24 of the 40 between the channels, and rounding takes at most 3 more.
  only_fading_is_left(color.red, aging, aging.loss(10, aging.darkening.red))
  only_fading_is_left(color.green, aging, aging.loss(18, aging.darkening.green))
  only_fading_is_left(color.blue, aging, aging.loss(36, aging.darkening.blue))
  prove if has_hue(color) and aging.fade <= 40 {
    chroma(
      after_fading(color.red, aging),
      after_fading(color.green, aging),
      after_fading(color.blue, aging),
    ) >= 24
  }
}

spec fn after_fading(level: Int, aging: Aging) -> Int { level + (255 - level) * aging.fade / 100 }

// Taking the yellowing out of a level undoes it, apart from rounding.
proof fn only_fading_is_left(level: u8, aging: Aging, loss: Loss) {
  claim after_fading(level, aging) - 2
    <= Int(aging.age_channel(level, loss)) * 255 / aging.age_channel(255, loss)
    <= after_fading(level, aging) + 1

  rounding(after_fading(level, aging), loss)
}

proof fn rounding(level: Int, loss: Int) {
  require 0 <= level <= 255 and 0 <= loss <= 4240
  claim level - 2 <= (level - level * loss / 10000) * 255 / (255 - 255 * loss / 10000) <= level + 1
}
