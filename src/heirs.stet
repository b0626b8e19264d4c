// How a ruled plate has to follow from its first plate. This is only for claims.

import ./joins { Groups }
import ./obedience { Review }
import ./pattern { Spacing }
import ./plate { Area, Plate, Tools, Treatment }
import ./rules {
  area_of, has_fitting_spacing, has_named_spacing, has_shape, has_true_points, tincture_of,
}

// The area of the ruled plate that an area of the first plate has become, or is now part of.
pub spec fn heir_of(area: Int, first: Plate, plate: Plate) -> Int {
  opaque
  if first.areas.get(area) is some(before) { area_of(plate, before.point) } else { -1 }
}

// No area is split, and the size and the age are as they were.
pub spec fn keeps_areas_whole(plate: Plate, first: Plate) -> Bool {
  plate.width == first.width
    and plate.height == first.height
    and plate.aging == first.aging
    and plate.area_map.size == first.area_map.size
    and every at, area in first.area_map { plate.area_map[at] == heir_of(area, first, plate) }
}

// Every ruling is obeyed wherever it isn't beaten.
pub spec fn obeys(plate: Plate, review: Review) -> Bool {
  first = review.first
  every area in 0..first.areas.size {
    every ruling in review.rulings {
      if review.binds(ruling, area) {
        plate.areas.get(heir_of(area, first, plate)) is some(heir) and match ruling.verdict {
          :tincture(row, spacing, _) => is_printed_as(heir, row, spacing)
          :ink(_) => heir.treatment == :linework
          :joins(second) =>
            heir_of(area, first, plate) == heir_of(area_of(first, second), first, plate)
        }
      }
    }
  }
}

pub spec fn is_printed_as(heir: Area, row: Int, spacing: Int?) -> Bool {
  tincture_of(heir.treatment) == row
    and if spacing is some(named) { has_named_spacing(heir, named) } else { true }
}

// An area that joins no other keeps its color and point, and its reading unless a ruling covers it.
// No two areas have the same point, so no two of these become one.
pub spec fn keeps_heads(plate: Plate, review: Review) -> Bool {
  every area, before in review.first.areas {
    if review.is_head(area) {
      plate.areas.get(heir_of(area, review.first, plate)) is some(heir)
        and heir.color == before.color
        and heir.point == before.point
        and (review.is_covered(area) or are_read_alike(heir.treatment, before.treatment))
    }
  }
}

// An area is ruled exactly when a ruling covers some part of it.
pub spec fn marks_ruled_areas(plate: Plate, review: Review) -> Bool {
  every i, heir in plate.areas {
    heir.is_ruled == any area in 0..review.first.areas.size {
      heir_of(area, review.first, plate) == i and review.is_covered(area)
    }
  }
}

// An area that isn't ruled was on the first plate too, with the same shape, color and reading.
pub spec fn spares_unruled_areas(plate: Plate, first: Plate) -> Bool {
  every i, heir in plate.areas {
    area = area_of(first, heir.point)
    heir.is_ruled
      or (first.areas.get(area) is some(before)
        and heir.color == before.color
        and are_read_alike(heir.treatment, before.treatment)
        and have_one_shape(plate, i, first, area))
  }
}

pub spec fn have_one_shape(plate: Plate, heir: Int, first: Plate, area: Int) -> Bool {
  plate.area_map.size == first.area_map.size and every at in 0..first.area_map.size {
    (plate.area_map[at] == heir) == (first.area_map[at] == area)
  }
}

// Whether two treatments differ at most in their spacing, or in being too small.
pub spec fn are_read_alike(a: Treatment, b: Treatment) -> Bool {
  if tincture_of(a) is none { a == b } else { tincture_of(a) == tincture_of(b) }
}

// All of the above.
pub spec fn follows(plate: Plate, review: Review) -> Bool {
  opaque
  keeps_areas_whole(plate, review.first)
    and obeys(plate, review)
    and keeps_heads(plate, review)
    and marks_ruled_areas(plate, review)
    and spares_unruled_areas(plate, review.first)
}

// Whether a ruling names a spacing for some part of an area of the ruled plate.
pub spec fn is_spacing_named(heir: Int, plate: Plate, review: Review) -> Bool {
  any area in 0..review.first.areas.size {
    heir_of(area, review.first, plate) == heir and review.names_spacing_for(area)
  }
}

// The library chooses an area's spacing, unless a ruling names one.
pub spec fn chooses_other_spacings(plate: Plate, review: Review, spacings: [Spacing]) -> Bool {
  every i, heir in plate.areas {
    has_fitting_spacing(heir, spacings) or is_spacing_named(i, plate, review)
  }
}

pub proof fn no_rulings_change_nothing(review: Review) {
  spec first = review.first

  require has_shape(first), has_true_points(first), every area in first.areas { not area.is_ruled }

  claim if review.rulings.is_empty() { follows(first, review) }
}

// Whether an area is printed as its head was ruled, or else as that was read.
pub spec fn takes_after(heir: Area, head: Int, review: Review) -> Bool {
  review.first.areas.get(head) is some(before)
    and heir.color == before.color
    and heir.point == before.point
    and (review.is_covered(head) or are_read_alike(heir.treatment, before.treatment))
    and every ruling in review.rulings {
      if review.binds(ruling, head) {
        if ruling.verdict is :tincture(row, spacing, _) {
          is_printed_as(heir, row, spacing)
        } else {
          heir.treatment == :linework
        }
      }
    }
}

pub proof fn groups_become_heirs(plate: Plate, review: Review, groups: Groups, tools: Tools) {
  spec first = review.first

  require has_shape(first), has_true_points(first), groups.follow_joins(review)
  require review.is_faultless(tools)
  require plate.width == first.width, plate.height == first.height, plate.aging == first.aging
  require plate.area_map.size == first.area_map.size, plate.areas.size == groups.heads.size
  require every at, area in first.area_map { plate.area_map[at] == groups.numbers[area] }
  require every i, heir in plate.areas { takes_after(heir, groups.heads[i], review) }
  require every i, heir in plate.areas {
    heir.is_ruled == any area, number in groups.numbers { number == i and review.is_covered(area) }
  }

  claim every area, number in groups.numbers { heir_of(area, first, plate) == number }
  claim follows(plate, review)
}
