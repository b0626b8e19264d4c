// Finds what could be bare paper in a picture, and how it would have had to yellow and darken.

import ./aging { Aging, Darkening, Percent, Tenth, age_step, white }
import ./color { Rgb, gap, gap_of, has_hue, hundredths, least_gap, lightness }
import ./paint { Paint }
import ./shades { Shade }

// How near a pixel has to be to aged paper to count as evidence of it. That's less than paint is
// allowed, so that pale yellow paint isn't taken for paper.
pub const paper_reach: u16 = 25

// The mean of a whole sheet has no grain, so it's held to less again.
const sheet_reach: u16 = 15

// Returns the table's own white, if it has one. That may be the paper's color, or a silver paint's.
pub fn white_of(colors: [Rgb]) -> Rgb {
  whites = colors.filter(color => is_whitish(color))
  whites.max_by(color => lightness(color)) else white
}

pub fn is_whitish(color: Rgb) -> Bool { min(color.red, min(color.green, color.blue)) >= 200 }

// Returns each yellowing at which something looks like bare paper, the commonest first, and then 0.
pub fn likely_yellowings(shades: [Shade], papers: [Rgb]) -> List<Percent> {
  weights = List.filled_by(100 / age_step + 1, i => {
    paper_weight(shades, papers.map(paper => Aging { yellowing: i * age_step }.apply(paper)))
  })

  // The blurred edge of a paint can look like paper too, but there's much less of it.
  var likely = List<Percent>()
  for i, weight in weights {
    is_peak = weights[max(i - 1, 0)..min(i + 2, weights.size)].all(next => next <= weight)
    if is_peak and weights.all(other => other < 8 * weight) { likely.push(i * age_step) }
  }

  likely.sort_by(yellowing => -weights[yellowing / age_step])
  likely.push_unique(0)
  likely
}

// Counts the pixels that could be paper, each for more the nearer it is. Going by squares, the
// blurred edge of gold paint would outweigh the paper itself.
fn paper_weight(shades: [Shade], papers: [Rgb]) -> Int {
  shades.sum(shade => {
    shade.count * (100 * paper_reach - hundredths(least_gap(shade.color, papers, paper_reach)))
  })
}

// Returns the color of each thing that could be bare paper, darkened or not, the commonest first.
pub fn find_sheets(shades: [Shade], papers: [Rgb]) -> List<Rgb> {
  var sheets = List<Paint>()
  var rest = shades.filter(shade => is_like_paper(shade.color, papers, paper_reach))

  // Grain spreads one sheet over many shades.
  while rest.max_by(shade => shade.count)?.color is some(peak) {
    var sheet = Paint {}
    for shade in rest {
      if gap(shade.color, peak) < gap_of(paper_reach) { sheet.mix_in(shade.paint()) }
    }

    sheets.push(sheet)
    rest.retain(shade => gap(shade.color, peak) >= gap_of(paper_reach))
  }

  sheets.sort_by(sheet => -sheet.count)
  large = sheets.filter(sheet => sheets[0].count < 8 * sheet.count).map(sheet => sheet.mean())
  large.filter(color => is_like_paper(color, papers, sheet_reach))
}

fn is_like_paper(color: Rgb, papers: [Rgb], reach: u16) -> Bool {
  aging = age_of_paper(color, papers)
  papers.any(paper => gap(color, aging.apply(paper)) < gap_of(reach))
}

// Returns the yellowing and darkening that bring one of the papers nearest to a color.
pub fn age_of_paper(color: Rgb, papers: [Rgb]) -> Aging {
  var best = Aging {}, least = Int.max_value()
  for paper in papers {
    for yellowing in 0..=100 by age_step {
      yellowed = Aging { yellowing }.apply(paper)
      darkening = Darkening {
        red: darkening_of(color.red, yellowed.red),
        green: darkening_of(color.green, yellowed.green),
        blue: darkening_of(color.blue, yellowed.blue),
      }

      aging = Aging { yellowing, darkening }
      misfit = gap(color, aging.apply(paper))
      if misfit < least { (best, least) = (aging, misfit) }
    }
  }

  best
}

// Paper that's darker than is allowed for, or lighter, gets the nearest darkening that is.
fn darkening_of(level: Int, undarkened: Int) -> Tenth {
  ((100 * (undarkened - level) + undarkened / 2) / undarkened).clamp(0, 10)
}

// A mean color that's this near to an aged one needs no other explanation.
const close_reach: u16 = 10

pub fn is_yellowed_paper(color: Rgb, papers: [Rgb]) -> Bool {
  any yellowing in 0..=100 {
    papers.any(paper => gap(color, Aging { yellowing }.apply(paper)) <= gap_of(close_reach))
  }
}

pub fn is_painted(color: Rgb, aging: Aging, colors: [Rgb]) -> Bool {
  colors.any(paint => has_hue(paint) and gap(color, aging.apply(paint)) <= gap_of(close_reach))
}
