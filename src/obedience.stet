// Where a ruling has to be obeyed, and when it's rightly refused. This is only for claims.

import ./borders { adjoins }
import ./chains { leads_to }
import ./plate { Plate, Tools, Treatment }
import ./rules { area_of, grid_of, squared_distance, tincture_of }
import ./rulings { Refusal, Ruling }

// A first plate and the rulings on it. Here an area is always one of the first plate's.
pub spec data Review { first: Plate, rulings: [Ruling] }

// Whether a ruling covers an area, and isn't beaten there.
pub spec fn Review.binds(self, ruling: Ruling, area: Int) -> Bool {
  area_of(@first, ruling.point) == area or (@reaches(ruling, area) and not @is_pointed_at(area))
}

pub spec fn Review.is_pointed_at(self, area: Int) -> Bool {
  any ruling in @rulings { area_of(@first, ruling.point) == area }
}

pub spec fn Review.reaches(self, ruling: Ruling, area: Int) -> Bool {
  opaque
  (ruling.verdict is :tincture(_, _, true) | :ink(true))
    and @first.areas.get(area_of(@first, ruling.point)) is some(own)
    and @first.areas.get(area) is some(other)
    and squared_distance(own.color, other.color) <= 20 * 20
    and sort_of(own.treatment) == sort_of(other.treatment)
}

spec type Sort = listed | drawn_line | neither

spec fn sort_of(treatment: Treatment) -> Sort {
  match treatment {
    :too_small(_) | :doubtful(_, _) | :unmatched(_) => :listed
    :linework => :drawn_line
    :hatched(_, _) | :plain(_) => :neither
  }
}

pub spec fn Review.is_covered(self, area: Int) -> Bool {
  any ruling in @rulings { @binds(ruling, area) }
}

// Whether a ruling that names a spacing covers an area, and isn't beaten there.
pub spec fn Review.names_spacing_for(self, area: Int) -> Bool {
  any ruling in @rulings {
    @binds(ruling, area) and ruling.verdict is :tincture(_, some(_), _)
  }
}

// The area that each one joins, which is itself if it joins no other.
pub spec fn Review.targets(self) -> [Int] {
  range_list(0, @first.areas.size).map(area => @target(area))
}

pub spec fn Review.target(self, area: Int) -> Int {
  opaque
  join = @rulings.find_where(
    ruling => ruling.verdict is :joins(_) and area_of(@first, ruling.point) == area
  )
  if join is some(i) and @rulings[i].verdict is :joins(second) {
    area_of(@first, second)
  } else {
    area
  }
}

// Whether an area joins no other.
pub spec fn Review.is_head(self, area: Int) -> Bool {
  every ruling in @rulings {
    ruling.verdict is not :joins(_) or area_of(@first, ruling.point) != area
  }
}

pub spec fn Review.agree(self, a: Ruling, b: Ruling) -> Bool {
  match (a.verdict, b.verdict) {
    (:tincture(row, spacing, _), :tincture(other_row, other_spacing, _)) =>
      row == other_row and spacing == other_spacing
    (:ink(_), :ink(_)) => true
    (:joins(second), :joins(other)) => area_of(@first, second) == area_of(@first, other)
    else => false
  }
}

// Whether a ruling's pixels are in the scan, and in different areas if it has two.
pub spec fn Review.has_good_pixels(self, ruling: Ruling) -> Bool {
  own = area_of(@first, ruling.point)
  0 <= own < @first.areas.size
    and if ruling.verdict is :joins(second) {
      0 <= area_of(@first, second) < @first.areas.size and area_of(@first, second) != own
    } else {
      true
    }
}

pub spec fn Review.is_well_formed(self, ruling: Ruling, tools: Tools) -> Bool {
  @has_good_pixels(ruling) and match ruling.verdict {
    :tincture(row, none, _) => 0 <= row < tools.patterns.size
    :tincture(row, some(named), _) => 0 <= row < tools.patterns.size
      and (tools.patterns[row] is not :blank | :solid)
      and any spacing in tools.spacings { spacing == named }
    :ink(_) | :joins(_) => true
  }
}

// Whether each area that's covered has a ruling that binds it, with which all the others agree.
pub spec fn Review.is_assignment(self, assigned: [Size?]) -> Bool {
  @are_binding(assigned) and every area, found in assigned {
    every ruling in @rulings {
      if @binds(ruling, area) { @stands_for(found, ruling) }
    }
  }
}

pub spec fn Review.are_binding(self, assigned: [Size?]) -> Bool {
  assigned.size == @first.areas.size and every area, found in assigned {
    if found is some(i) { i < @rulings.size and @binds(@rulings[i], area) }
  }
}

// Like `is_assignment`, but for just the points of the first `count` rulings.
pub spec fn Review.has_pointers(self, assigned: [Size?], count: Int) -> Bool {
  assigned.size == @first.areas.size
    and every area, found in assigned {
      if found is some(i) {
        i < @rulings.size and area_of(@first, @rulings[i].point) == area
      }
    }
    and every i, ruling in @rulings {
      i >= count
        or (assigned.get(area_of(@first, ruling.point)) is some(found)
          and @stands_for(found, ruling))
    }
}

// Whether an area has been assigned a ruling that agrees with this one.
pub spec fn Review.stands_for(self, assigned: Size?, ruling: Ruling) -> Bool {
  assigned is some(i) and i < @rulings.size and @agree(@rulings[i], ruling)
}

// Whether each join's areas share a side, and each chain of joins comes to an end.
pub spec fn Review.has_sound_joins(self) -> Bool {
  opaque
  every ruling in @rulings {
    if ruling.verdict is :joins(second) {
      adjoins(grid_of(@first), area_of(@first, ruling.point), area_of(@first, second))
    }
  }
    and every area in 0..@first.areas.size {
      @is_head(area)
        or any head in 0..@first.areas.size { leads_to(@targets(), area, head) and @is_head(head) }
    }
}

// Whether there's no reason to refuse the rulings.
pub spec fn Review.is_faultless(self, tools: Tools) -> Bool {
  opaque
  every ruling in @rulings { @is_well_formed(ruling, tools) }
    and @has_sound_joins()
    and every area in 0..@first.areas.size {
      every a in @rulings {
        every b in @rulings {
          if @binds(a, area) and @binds(b, area) { @agree(a, b) }
        }
      }
    }
}

// Whether the rulings that a refusal names have the fault that it gives.
pub spec fn Review.has_fault(self, refusal: Refusal, tools: Tools) -> Bool {
  match refusal {
    :outside_scan(i) => @rulings.get(i) is some(ruling)
      and (area_of(@first, ruling.point) < 0
        or (ruling.verdict is :joins(second) and area_of(@first, second) < 0))
    :not_in_table(i) => @rulings.get(i) is some(ruling)
      and ruling.verdict is :tincture(row, _, _)
      and not (0 <= row < tools.patterns.size)
    :not_among_spacings(i) => @rulings.get(i) is some(ruling)
      and ruling.verdict is :tincture(_, some(named), _)
      and every spacing in tools.spacings { spacing != named }
    :pattern_has_no_spacing(i) => @rulings.get(i) is some(ruling)
      and ruling.verdict is :tincture(row, some(_), _)
      and tools.patterns.get(row) is some(:blank | :solid)
    :same_area(i) => @areas_of_join(i) is some((own, other)) and own == other
    :no_shared_side(i) =>
      @areas_of_join(i) is some((own, other)) and not adjoins(grid_of(@first), own, other)
    :circle(i) => @areas_of_join(i) is some((own, _)) and leads_to(@targets(), own, own)
    :disagreement(i, j, point) => @rulings.get(i) is some(a)
      and @rulings.get(j) is some(b)
      and not @agree(a, b)
      and any area, found in @first.areas {
        found.point == point and @binds(a, area) and @binds(b, area)
      }
  }
}

pub spec fn Review.areas_of_join(self, i: Int) -> (Int, Int)? {
  if @rulings.get(i) is some(ruling) and ruling.verdict is :joins(second) {
    (area_of(@first, ruling.point), area_of(@first, second))
  } else {
    none
  }
}
