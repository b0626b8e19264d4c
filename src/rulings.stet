// What the office can say about the areas of a first plate, and which ruling governs each area.

import ./color { gap, gap_of }
import ./obedience { Review }
import ./pattern { needs_spacing }
import ./picture { Point }
import ./plate { Area, Plate, Tools, needs_review }
import ./rules { area_of, has_shape }

// A ruling covers the area that holds its point on the first plate.
pub data Ruling { point: Point, verdict: Verdict }

// With `all`, a ruling also covers every area whose color is within 20 of this one's, and that's of
// the same sort on the first plate: listed, a drawn line, or neither.
pub type Verdict =
  // The area is this row of the table, counted from 0. If a spacing is named, the area is hatched
  // at that one, or is too small if it can't hold it.
  | tincture(row: Int, spacing: Int?, all: Bool)
  // The area is a drawn line, however wide.
  | ink(all: Bool)
  // The area becomes part of the one at this pixel, with which it has to share a side.
  | joins(Point)

// Why rulings were refused. The numbers are positions among the rulings, counted from 0.
pub type Refusal =
  | outside_scan(ruling: Size)
  | not_in_table(ruling: Size)
  // The spacing that it names isn't one of those in the options.
  | not_among_spacings(ruling: Size)
  // It names a spacing for a row whose pattern is blank or solid.
  | pattern_has_no_spacing(ruling: Size)
  | same_area(ruling: Size)
  | no_shared_side(ruling: Size)
  // This is one of the joins that form the circle.
  | circle(ruling: Size)
  // Both cover the area that has this point, and neither is beaten there.
  | disagreement(first: Size, second: Size, point: Point)

Refusal is Shown {
  fn text(self) -> Text {
    match self {
      :outside_scan(ruling) => "ruling {ruling} has a pixel that's outside the scan"
      :not_in_table(ruling) => "ruling {ruling} has a row that isn't in the table"
      :not_among_spacings(ruling) => "ruling {ruling} names a spacing that isn't among the spacings"
      :pattern_has_no_spacing(ruling) =>
        "ruling {ruling} names a spacing, but that pattern has no spacing"
      :same_area(ruling) => "ruling {ruling} joins two pixels of the same area"
      :no_shared_side(ruling) => "ruling {ruling} joins areas that share no side"
      :circle(ruling) => "ruling {ruling} is in a circle of joins"
      :disagreement(first, second, point) =>
        "rulings {first} and {second} disagree about the area at {point.x} {point.y}"
    }
  }
}

// Returns, for each area, the position of a ruling that covers it and isn't beaten, if any does.
pub fn assign_rulings(first: Plate, rulings: [Ruling], tools: Tools) -> List<Size?> {
  spec review = Review { first, rulings }

  proved require has_shape(first)

  claim if succeeds { review.is_assignment(result) }
  claim if succeeds {
    every ruling in rulings { review.is_well_formed(ruling, tools) }
  }

  claim if fails Refusal(refusal) { review.has_fault(refusal, tools) }

  pointing = assign_by_points(first, rulings, tools)
  var assigned = pointing
  for i, ruling in rulings {
    invariant review.are_binding(assigned)
    invariant every area, found in pointing { found is none or assigned[area] == found }

    if ruling.verdict is not :tincture(_, _, true) | :ink(true) { continue }

    sample = first.areas[first.area_at(ruling.point) else panic("every point has been checked")]
    for area, other in first.areas {
      invariant every done in 0..area {
        if review.binds(ruling, done) { review.stands_for(assigned[done], ruling) }
      }

      prove is_alike(sample, other) == review.reaches(ruling, area)
      if pointing[area] is none and is_alike(sample, other) {
        assign(edit assigned, first, rulings, i, area)
      }
    }
  }

  assigned
}

// Returns, for each area, the position of a ruling that points at it, if any does.
fn assign_by_points(first: Plate, rulings: [Ruling], tools: Tools) -> List<Size?> {
  spec review = Review { first, rulings }

  proved require has_shape(first)

  claim if succeeds { review.has_pointers(result, rulings.size) }
  claim if succeeds {
    every ruling in rulings { review.is_well_formed(ruling, tools) }
  }

  claim if fails Refusal(refusal) { review.has_fault(refusal, tools) }

  var assigned = List<Size?>.filled(first.areas.size, none)
  for i, ruling in rulings {
    invariant review.has_pointers(assigned, i)

    area = first.area_at(ruling.point) else fail Refusal.outside_scan(i)
    match ruling.verdict {
      :tincture(row, spacing, _) => {
        pattern = tools.patterns.get(row) else fail Refusal.not_in_table(i)
        if spacing is some(named) {
          if tools.spacings.all(offered => offered != named) { fail Refusal.not_among_spacings(i) }
          if not needs_spacing(pattern) { fail Refusal.pattern_has_no_spacing(i) }
        }
      }
      :ink(_) => {}
      :joins(second) => {
        target = first.area_at(second) else fail Refusal.outside_scan(i)
        if target == area { fail Refusal.same_area(i) }
      }
    }

    assign(edit assigned, first, rulings, i, area)
  }

  assigned
}

// Gives an area a ruling, unless it has one already. Then the two have to agree.
fn assign(edit assigned: List<Size?>, first: Plate, rulings: [Ruling], i: Size, area: Size) {
  if assigned[area] is some(earlier) {
    if not agree(first, rulings[earlier].verdict, rulings[i].verdict) {
      fail Refusal.disagreement(earlier, i, first.areas[area].point)
    }
  } else {
    assigned[area] = i
  }
}

fn agree(first: Plate, a: Verdict, b: Verdict) -> Bool {
  match a {
    :tincture(row, spacing, _) =>
      b is :tincture(other_row, other_spacing, _) and other_row == row and other_spacing == spacing
    :ink(_) => b is :ink(_)
    :joins(second) => b is :joins(other) and first.area_at(other) == first.area_at(second)
  }
}

const reach_of_all: u16 = 20

fn is_alike(a: Area, b: Area) -> Bool {
  gap(a.color, b.color) <= gap_of(reach_of_all)
    and needs_review(a.treatment) == needs_review(b.treatment)
    and (a.treatment == :linework) == (b.treatment == :linework)
}
