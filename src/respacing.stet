// What naming a spacing leaves alone. This is only for claims.

import ./obedience { Review }
import ./plate { Plate, Tools }
import ./reprint { reprint }
import ./rules
import ./rulings { Ruling }

// Whether two lists of rulings are the same, apart from the spacings that they name.
pub spec fn differ_in_spacings(these: [Ruling], those: [Ruling]) -> Bool {
  these.size == those.size and every i, ruling in these {
    ruling.point == those[i].point and match (ruling.verdict, those[i].verdict) {
      (:tincture(row, _, all), :tincture(other_row, _, other_all)) =>
        row == other_row and all == other_all
      else => ruling.verdict == those[i].verdict
    }
  }
}

proof fn same_areas_are_bound(first: Plate, these: [Ruling], those: [Ruling]) {
  spec a = Review { first, rulings: these }
  spec b = Review { first, rulings: those }

  require differ_in_spacings(these, those)

  claim every area: Int { a.is_pointed_at(area) == b.is_pointed_at(area) }
  claim every area: Int {
    every i in 0..these.size { a.binds(these[i], area) == b.binds(those[i], area) }
  }

  claim every area: Int { a.is_head(area) == b.is_head(area) }
  claim a.targets() == b.targets()
}

pub proof fn same_areas_are_printed(first: Plate, these: [Ruling], those: [Ruling], tools: Tools) {
  require rules.has_shape(first), rules.has_true_points(first), differ_in_spacings(these, those)

  claim if reprint(first, these, tools) returns a and reprint(first, those, tools) returns b {
    a.area_map == b.area_map
      and a.areas.size == b.areas.size
      and every i, area in a.areas { area.finding().role == b.areas[i].finding().role }
  }

  same_areas_are_bound(first, these, those)
}

pub proof fn like_areas_print_alike(a: Plate, b: Plate, tools: Tools) {
  require rules.is_well_printed(a, tools), rules.is_well_printed(b, tools)
  require a.width == b.width, a.area_map == b.area_map, a.areas.size == b.areas.size
  require every i, area in a.areas { area.finding().role == b.areas[i].finding().role }

  claim a.outline == b.outline
  claim every at, i in a.area_map {
    if rules.has_fitting_spacing(a.areas[i], tools.spacings)
        and rules.has_fitting_spacing(b.areas[i], tools.spacings) {
      a.pixels[at] == b.pixels[at]
    }
  }

  // Outlines depend only on the shapes and on which areas are solid, and rooms on the outlines.
  prove a.areas.map(area => rules.is_solid(area.treatment, tools.patterns))
    == b.areas.map(area => rules.is_solid(area.treatment, tools.patterns))
}
