// Works out which areas of a first plate become one.

import ./borders { adjoins, touches }
import ./chains { are_areas, follow, leads_to, long_chain_comes_around, steps_add_up }
import ./obedience { Review }
import ./plate { Plate, Tools }
import ./rules { area_of, grid_of, has_shape }
import ./rulings { Refusal, Ruling }

// A group is the areas that are joined into one. Its head is the one that joins no other.
pub data Groups {
  // For each area, the number of its group.
  numbers: List<u32>,
  // For each group, its head.
  heads: List<Size>,
}

// Whether joined areas are in one group, and each area that joins no other heads a group of its
// own.
pub spec fn Groups.follow_joins(self, review: Review) -> Bool {
  @numbers.size == review.first.areas.size
    and every area, number in @numbers {
      number < @heads.size and review.is_head(area) == (@heads[number] == area)
    }
    and every number, head in @heads { head < @numbers.size and @numbers[head] == number }
    and every ruling in review.rulings {
      if ruling.verdict is :joins(second) {
        @numbers.get(area_of(review.first, ruling.point))
          == @numbers.get(area_of(review.first, second))
      }
    }
}

// `assigned` has the ruling that governs each area.
pub fn group_areas(first: Plate, rulings: [Ruling], assigned: [Size?]) -> Groups {
  spec review = Review { first, rulings }

  proved require has_shape(first), review.is_assignment(assigned)
  proved require every ruling in rulings { review.has_good_pixels(ruling) }

  claim if succeeds { review.has_sound_joins() }
  claim if succeeds { result.follow_joins(review) }
  claim if fails Refusal(refusal) {
    every tools: Tools { review.has_fault(refusal, tools) }
  }

  // The groups and their order depend on the joins alone.
  claim if succeeds { result == number_groups(follow_chains(review.targets())) }

  targets = find_targets(first, rulings, assigned)
  is_beside = find_beside(first, targets)
  for area, ruling in assigned {
    if ruling is some(i) and targets[area] != area and not is_beside[area] {
      fail Refusal.no_shared_side(i)
    }
  }

  ends = follow_chains(targets)
  for end in ends {
    if assigned[end] is some(i) and targets[end] != end { fail Refusal.circle(i) }
  }

  number_groups(ends)
}

// Returns the area that each one joins, which is itself if it joins no other.
fn find_targets(first: Plate, rulings: [Ruling], assigned: [Size?]) -> List<Int> {
  spec review = Review { first, rulings }

  proved require has_shape(first), review.is_assignment(assigned)
  proved require every ruling in rulings { review.has_good_pixels(ruling) }

  claim result == review.targets() and are_areas(result)
  claim every area, target in result { review.is_head(area) == (target == area) }
  claim every ruling in rulings {
    if ruling.verdict is :joins(second) {
      result[area_of(first, ruling.point)] == area_of(first, second)
    }
  }

  claim every area, target in result {
    target == area
      or (assigned[area] is some(i)
        and review.areas_of_join(i) is some((own, other))
        and own == area
        and other == target)
  }

  List.filled_by(assigned.size, area => {
    if assigned[area] is some(i) and rulings[i].verdict is :joins(second) {
      Int(first.area_at(second) else panic("every point has been checked"))
    } else {
      area
    }
  })
}

// Returns whether each area shares a side with its target.
fn find_beside(first: Plate, targets: [Int]) -> List<Bool> {
  spec grid = grid_of(first)

  proved require has_shape(first)

  claim result.size == targets.size
  claim every area, found in result { found == adjoins(grid, area, targets[area]) }

  frame = first.frame()
  var is_beside = List.filled(targets.size, false)
  for at, area in first.area_map {
    invariant every i, found in is_beside {
      if found { adjoins(grid, i, targets[i]) }
    }

    invariant every done in 0..at {
      every i, target in targets {
        if first.area_map[done] == i and touches(grid, done, target) { is_beside[i] }
      }
    }

    frame.visit_sides(at, next => {
      if first.area_map[next] == targets[area] { is_beside[area] = true }
    })
  }

  is_beside
}

// Returns where each area's chain of joins ends. One that runs into a circle ends somewhere in that
// circle. Each round doubles the steps that have been taken, so a long chain is quick too.
fn follow_chains(targets: [Int]) -> List<Int> {
  proved require are_areas(targets)

  claim result.size == targets.size and are_areas(result)
  claim every area, end in result { leads_to(targets, area, end) and leads_to(targets, end, end) }
  claim every area, end in result { result[targets[area]] == targets[end] }
  claim every area, end in result {
    if targets[area] == area { end == area }
  }

  var ends = copy targets, steps = 1
  while steps < targets.size {
    invariant steps > 0 and ends.size == targets.size
    invariant every area, end in ends { end == follow(targets, area, steps) }

    ends = ends.map(end => ends[end])
    prove every area, end in ends { end == follow(targets, area, 2 * steps) } by {
      steps_add_up(targets, area, steps, steps)
    }

    steps *= 2
  }

  prove every area, end in ends {
    leads_to(targets, end, end) and ends[targets[area]] == targets[end]
  } by {
    long_chain_comes_around(targets, area, steps)

    // One more step leads to the same place, whether it's taken first or last.
    steps_add_up(targets, area, 1, steps)
  }

  ends
}

// Numbers the groups by their earliest areas, and not by their heads. A tie for an outline goes by
// these numbers, and has to go as it would if the group had been painted in one piece.
fn number_groups(ends: [Int]) -> Groups {
  claim result.numbers.size == ends.size
  claim every area, number in result.numbers {
    number < result.heads.size and result.heads[number] == ends[area]
  }

  claim every head in result.heads { ends.has(head) }
  claim result.heads.all_distinct(head => head)

  var by_head = List<u32?>.filled(ends.size, none), numbers = List<u32>(), heads = List<Size>()
  for head in ends {
    invariant every i, found in by_head {
      if found is some(given) { given < heads.size and heads[given] == i }
    }

    number = by_head[head] else u32(heads.size)
    if number == heads.size { heads.push(head) }
    by_head[head] = number
    numbers.push(number)
  }

  Groups { numbers, heads }
}
