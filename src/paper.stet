// Finds what could be bare paper in a picture, and how it would have had to yellow and darken.

import ./aging { Aging, Darkening, Percent, Tenth, age_step }
import ./color { Rgb, gap, gap_of, has_hue, hundredths, least_gap, lightness, white }
import ./paint { Paint }
import ./shades { Shade }

// How near a pixel has to be to aged paper to count as evidence of it. That's less than paint is
// allowed, so that pale yellow paint isn't taken for paper.
pub const paper_reach: u16 = 25

// The mean of a whole sheet has no grain, so it's held to less again.
const sheet_reach: u16 = 15

// A lid can show around the paper, but it's taken to be less than this many times as large.
const lid_size_limit = 8

// Whether there's enough of something for it to be the paper, if the other thing is a lid.
pub fn is_enough_paper(paper_size: Int, lid_size: Int) -> Bool {
  lid_size < lid_size_limit * paper_size
}

// One guess at what the bare paper is.
pub type Candidate =
  // Paper that has yellowed this much, and hasn't darkened.
  | yellowed(Percent)
  // The commonest sheet, in a picture that has only darkened ones.
  | main_dark_sheet(Rgb)
  // Any other sheet that's darker than yellowing would make it.
  | other_dark_sheet(Rgb)

// Returns the candidates, with the likelier ones first. `fresh_papers` are the colors that the
// paper may have had when it was new.
pub fn find_candidates(shades: [Shade], fresh_papers: [Rgb]) -> List<Candidate> {
  var candidates =
    likely_yellowings(shades, fresh_papers).map(yellowing => Candidate.yellowed(yellowing))
  sheets = find_sheets(shades, fresh_papers)
  dark_sheets = sheets.filter(sheet => not is_yellowed_paper(sheet, fresh_papers))
  are_all_dark = dark_sheets.size == sheets.size
  for i, sheet in dark_sheets {
    candidates.push(
      if are_all_dark and i == 0 { :main_dark_sheet(sheet) } else { :other_dark_sheet(sheet) }
    )
  }

  candidates
}

// Returns the candidate's yellowing and darkening, with no fade.
pub fn Candidate.aging(self, fresh_papers: [Rgb]) -> Aging {
  match self {
    :yellowed(yellowing) => Aging { yellowing }
    :main_dark_sheet(color) | :other_dark_sheet(color) => age_of_paper(color, fresh_papers)
  }
}

// Returns the table's own white, if it has one. That may be the paper's color, or a silver paint's.
pub fn white_of(colors: [Rgb]) -> Rgb {
  whites = colors.filter(color => is_whitish(color))
  whites.max_by(color => lightness(color)) else white
}

pub fn is_whitish(color: Rgb) -> Bool { min(color.red, min(color.green, color.blue)) >= 200 }

// Returns each yellowing at which something looks like bare paper, the commonest first, and then 0.
fn likely_yellowings(shades: [Shade], fresh_papers: [Rgb]) -> List<Percent> {
  weights = List.filled_by(100 / age_step + 1, i => {
    paper_weight(shades, fresh_papers.map(paper => Aging { yellowing: i * age_step }.apply(paper)))
  })

  // The blurred edge of a paint can look like paper too, but there's much less of it.
  var likely = List<Percent>()
  for i, weight in weights {
    is_peak = weights[max(i - 1, 0)..min(i + 2, weights.size)].all(next => next <= weight)
    if is_peak and weights.all(other => is_enough_paper(weight, other)) {
      likely.push(i * age_step)
    }
  }

  likely.sort_by(yellowing => -weights[yellowing / age_step])
  likely.push_unique(0)
  likely
}

// Counts the pixels that could be paper, each for more the nearer it is. Going by squares, the
// blurred edge of gold paint would outweigh the paper itself.
fn paper_weight(shades: [Shade], aged_papers: [Rgb]) -> Int {
  shades.sum(shade => {
    shade.count * (100 * paper_reach - hundredths(least_gap(shade.color, aged_papers, paper_reach)))
  })
}

// Returns the color of each thing that could be bare paper, darkened or not, the commonest first.
fn find_sheets(shades: [Shade], fresh_papers: [Rgb]) -> List<Rgb> {
  var sheets = List<Paint>()
  var rest = shades.filter(shade => is_like_paper(shade.color, fresh_papers, paper_reach))

  // Grain spreads one sheet over many shades.
  while rest.max_by(shade => shade.count)?.color is some(peak) {
    var sheet = Paint {}
    for shade in rest {
      if gap(shade.color, peak) < gap_of(paper_reach) { sheet.mix_in(shade.paint()) }
    }

    sheets.push(sheet)
    rest.retain(shade => gap(shade.color, peak) >= gap_of(paper_reach))
  }

  sheets.sort_by(sheet => -sheet.count)
  large =
    sheets.filter(sheet => is_enough_paper(sheet.count, sheets[0].count)).map(sheet => sheet.mean())
  large.filter(color => is_like_paper(color, fresh_papers, sheet_reach))
}

fn is_like_paper(color: Rgb, fresh_papers: [Rgb], reach: u16) -> Bool {
  aging = age_of_paper(color, fresh_papers)
  fresh_papers.any(paper => gap(color, aging.apply(paper)) < gap_of(reach))
}

// Returns the yellowing and darkening that bring one of the papers nearest to a color.
fn age_of_paper(color: Rgb, fresh_papers: [Rgb]) -> Aging {
  var best = Aging {}, least = Int.max_value()
  for paper in fresh_papers {
    for yellowing in 0..=100 by age_step {
      yellowed = Aging { yellowing }.apply(paper)
      darkening = Darkening {
        red: darkening_of(color.red, yellowed.red),
        green: darkening_of(color.green, yellowed.green),
        blue: darkening_of(color.blue, yellowed.blue),
      }

      aging = Aging { yellowing, darkening }
      misfit = gap(color, aging.apply(paper))
      if misfit < least { (best, least) = (aging, misfit) }
    }
  }

  best
}

// Paper that's darker than is allowed for, or lighter, gets the nearest darkening that is.
fn darkening_of(level: Int, undarkened: Int) -> Tenth {
  ((100 * (undarkened - level) + undarkened / 2) / undarkened).clamp(0, 10)
}

// A mean color that's this near to an aged one needs no other explanation.
const close_reach: u16 = 10

pub fn is_yellowed_paper(color: Rgb, fresh_papers: [Rgb]) -> Bool {
  any yellowing in 0..=100 {
    fresh_papers.any(paper => gap(color, Aging { yellowing }.apply(paper)) <= gap_of(close_reach))
  }
}

// Whether a color is just what this aging makes of one of the table's hues.
pub fn is_painted(color: Rgb, aging: Aging, colors: [Rgb]) -> Bool {
  colors.any(paint => has_hue(paint) and gap(color, aging.apply(paint)) <= gap_of(close_reach))
}
