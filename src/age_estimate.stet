// Works out how much a picture has aged, from the picture as a whole.

import ./aging { Aging, age_step, white }
import ./color { Rgb, gap, gap_of, hundredths, least_gap }
import ./paper {
  age_of_paper, find_sheets, is_painted, is_yellowed_paper, likely_yellowings, paper_reach,
  white_of,
}
import ./picture { Picture }
import ./shades { Shade, shades_of }

// Paint that has faded further is nearer to white than to its own color.
const most_fade = 50

// How near a pixel has to be to an aged paint to count as evidence of that age.
const paint_reach: u16 = 40

// Returns the aging that best turns `colors` into those of the picture. Yellowing is judged from
// the bare paper, since with two numbers to choose, any dull paint could be explained.
pub fn estimate_aging(picture: Picture, colors: [Rgb]) -> Aging {
  shades = shades_of(picture)
  papers = [white, white_of(colors)]
  fits = likely_yellowings(shades, papers)
    .map(yellowing => best_fit(shades, Aging { yellowing }, colors, papers))

  // Most of what looks like paper may be faded gold, or the scanner's lid. But no paint is just as
  // the table has it, so another yellowing has to explain the picture much better.
  var best = fits[0]
  for fit in fits[1..] {
    if is_much_better(fit, best, shades) { best = fit }
  }

  // Many a pale paint looks like darkened paper. So that has to be much better too, unless there's
  // no other paper in the picture.
  sheets = find_sheets(shades, papers)
  dark_sheets = sheets.filter(sheet => not is_yellowed_paper(sheet, papers))
  for i, sheet in dark_sheets {
    fit = best_fit(shades, age_of_paper(sheet, papers), colors, papers)
    is_the_paper = i == 0 and dark_sheets == sheets and not is_painted(sheet, best.aging, colors)
    if is_the_paper or is_much_better(fit, best, shades, darkening_handicap) { best = fit }
  }

  best.aging
}

// An aging, and the colors that it explains. The grounds are no evidence of fading.
data Fit { aging: Aging, grounds: List<Rgb>, paints: List<Rgb> }

// A tie goes to the least fading, so paint is taken to be fresh unless something shows otherwise.
fn best_fit(shades: [Shade], unfaded: Aging, colors: [Rgb], papers: [Rgb]) -> Fit {
  // A white background hasn't yellowed with the paper.
  grounds = papers.map(paper => unfaded.apply(paper)) + [white]
  fits = List.filled_by(most_fade / age_step + 1, i => {
    aging = Aging { ..unfaded, fade: i * age_step }
    Fit { aging, grounds, paints: colors.map(color => aging.apply(color)) }
  })

  // Going by squares, a little paint that's far from the table would outweigh a lot that's on it.
  fits.min_by(fit => shades.sum(shade => shade.count * hundredths(fit.misfit(shade.color))))
    else panic("a fade of 0 is always tried")
}

// Rounding the fade to a step can leave a paint this far out, and darkening could make that up.
const darkening_handicap: u16 = 8

fn is_much_better(fit: Fit, other: Fit, shades: [Shade], handicap: u16 = 0) -> Bool {
  // What neither explains, such as blur, is left out, or enough of it would hide the difference.
  explained = shades.filter(shade => {
    min(fit.misfit(shade.color), other.misfit(shade.color)) < gap_of(paint_reach)
  })

  // Any pale charge can be explained as paper, so the paints alone have to bear that out too.
  painted = explained.filter(shade => not fit.is_ground(shade.color))
  lead = gap_of(handicap) * painted.sum(shade => shade.count)
  3 * fit.total_misfit(explained) < 2 * other.total_misfit(explained)
    and fit.total_misfit(painted) + lead < other.total_misfit(painted)
}

fn Fit.total_misfit(self, shades: [Shade]) -> Int {
  shades.sum(shade => shade.count * @misfit(shade.color))
}

// All colors that are out of reach cost the same, so a strange one can't pull the table its way.
fn Fit.misfit(self, color: Rgb) -> Int {
  least_gap(color, if @is_ground(color) { @grounds } else { @paints }, paint_reach)
}

fn Fit.is_ground(self, color: Rgb) -> Bool {
  @grounds.any(ground => gap(color, ground) < gap_of(paper_reach))
}
