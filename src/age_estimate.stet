// Works out how much a picture has aged, from the picture as a whole.

import ./aging { Aging, age_step }
import ./color { Rgb, gap, gap_of, hundredths, least_gap, white }
import ./paper { Candidate, find_candidates, is_painted, paper_reach, white_of }
import ./picture { Picture }
import ./shades { Shade, shades_of }

// Paint that has faded further is nearer to white than to its own color.
const most_fade = 50

// How near a pixel has to be to an aged paint to count as evidence of that age.
const evidence_reach: u16 = 40

// Rounding the fade to a step can leave a paint this far from its aged color.
const rounding_distance: u16 = 8

// Returns the aging that best turns `colors` into those of the picture. Yellowing and darkening are
// judged from the bare paper, since if they could be chosen freely, any dull paint could be
// explained. Each candidate for the paper gets the fade that suits it, and then they're compared.
pub fn estimate_aging(picture: Picture, colors: [Rgb]) -> Aging {
  shades = shades_of(picture)
  fresh_papers = [white, white_of(colors)]
  var best: Fit? = none
  for candidate in find_candidates(shades, fresh_papers) {
    fit = best_fit(shades, candidate.aging(fresh_papers), colors, fresh_papers)
    if best is some(earlier) and not displaces(candidate, fit, earlier, shades, colors) { continue }

    best = fit
  }

  best?.aging else panic("fresh paper is always a candidate")
}

// Whether a candidate, which has this fit, is to be believed over the best of the likelier ones.
fn displaces(candidate: Candidate, fit: Fit, best: Fit, shades: [Shade], colors: [Rgb]) -> Bool {
  match candidate {
    // Most of what looks like paper may be faded gold, or the scanner's lid. But no paint is just
    // as the table has it, so another yellowing has to explain the picture much better.
    :yellowed(_) => is_much_better(fit, best, shades, least_gain: 0)

    // Something has to be the paper, so this is, unless it's already explained as a paint.
    :main_dark_sheet(color) if not is_painted(color, best.aging, colors) => true

    // Many a pale paint looks like darkened paper. Darkening can also make up for the rounding of
    // the fade, so it has to gain more than that would.
    :main_dark_sheet(_) | :other_dark_sheet(_) =>
      is_much_better(fit, best, shades, least_gain: gap_of(rounding_distance))
  }
}

// An aging, and the colors that it explains. The grounds are no evidence of fading.
data Fit { aging: Aging, grounds: List<Rgb>, paints: List<Rgb> }

// A tie goes to the least fading, so paint is taken to be fresh unless something shows otherwise.
fn best_fit(shades: [Shade], unfaded: Aging, colors: [Rgb], fresh_papers: [Rgb]) -> Fit {
  // A white background hasn't yellowed with the paper.
  grounds = fresh_papers.map(paper => unfaded.apply(paper)) + [white]
  fits = List.filled_by(most_fade / age_step + 1, i => {
    aging = Aging { ..unfaded, fade: i * age_step }
    Fit { aging, grounds, paints: colors.map(color => aging.apply(color)) }
  })

  // Going by squares, a little paint that's far from the table would outweigh a lot that's on it.
  fits.min_by(fit => shades.sum(shade => shade.count * hundredths(fit.misfit(shade.color))))
    else panic("a fade of 0 is always tried")
}

// Whether `fit` has under two thirds of the other's misfit, and cuts that of the average painted
// pixel by more than `least_gain`.
fn is_much_better(fit: Fit, other: Fit, shades: [Shade], least_gain: Int) -> Bool {
  // What neither explains, such as blur, is left out, or enough of it would hide the difference.
  explained = shades.filter(shade => {
    min(fit.misfit(shade.color), other.misfit(shade.color)) < gap_of(evidence_reach)
  })

  if 3 * fit.total_misfit(explained) >= 2 * other.total_misfit(explained) { return false }

  // Any pale charge can be explained as paper, so the paints alone have to bear that out too.
  painted = explained.filter(shade => not fit.is_ground(shade.color))
  gain = other.total_misfit(painted) - fit.total_misfit(painted)
  gain > least_gain * painted.sum(shade => shade.count)
}

fn Fit.total_misfit(self, shades: [Shade]) -> Int {
  shades.sum(shade => shade.count * @misfit(shade.color))
}

// All colors that are out of reach cost the same, so a strange one can't pull the table its way.
fn Fit.misfit(self, color: Rgb) -> Int {
  least_gap(color, if @is_ground(color) { @grounds } else { @paints }, evidence_reach)
}

fn Fit.is_ground(self, color: Rgb) -> Bool {
  @grounds.any(ground => gap(color, ground) < gap_of(paper_reach))
}
