// Works out which areas of a first plate become one.

import ./plate { Plate }
import ./rulings { Refusal, Ruling }

// A group is the areas that are joined into one. Its head is the one that joins no other.
pub data Groups {
  // For each area, the number of its group.
  numbers: List<u32>,
  // For each group, its head.
  heads: List<Size>,
}

// `assigned` has the ruling that governs each area.
pub fn group_areas(first: Plate, rulings: [Ruling], assigned: [Size?]) -> Groups {
  // An area that joins no other is its own target.
  targets: List<Size> = List.filled_by(assigned.size, area => {
    if assigned[area] is some(i) and rulings[i].verdict is :joins(second) {
      Size(first.area_at(second) else panic("every point has been checked"))
    } else {
      area
    }
  })

  is_beside = find_beside(first, targets)
  for area, ruling in assigned {
    if ruling is some(i) and targets[area] != area and not is_beside[area] {
      fail Refusal.no_shared_side(i)
    }
  }

  ends = follow_chains(targets)
  for end in ends {
    if assigned[end] is some(i) and targets[end] != end { fail Refusal.circle(i) }
  }

  number_groups(ends)
}

// Returns whether each area shares a side with its target.
fn find_beside(first: Plate, targets: [Size]) -> List<Bool> {
  frame = first.frame()
  var is_beside = List.filled(targets.size, false)
  for at, area in first.area_map {
    frame.visit_sides(at, next => {
      if first.area_map[next] == targets[area] { is_beside[area] = true }
    })
  }

  is_beside
}

// Returns where each area's chain of joins ends. One that runs into a circle ends somewhere in that
// circle. Each round doubles the steps that have been taken, so a long chain is quick too.
fn follow_chains(targets: [Size]) -> List<Size> {
  var ends = copy targets, steps = 1
  while steps < targets.size {
    ends = ends.map(end => ends[end])
    steps *= 2
  }

  ends
}

// Numbers the groups by their earliest areas, and not by their heads. A tie for an outline goes by
// these numbers, and has to go as it would if the group had been painted in one piece.
fn number_groups(ends: [Size]) -> Groups {
  var by_head = List<u32?>.filled(ends.size, none), numbers = List<u32>(), heads = List<Size>()
  for head in ends {
    number = by_head[head] else u32(heads.size)
    if number == heads.size { heads.push(head) }
    by_head[head] = number
    numbers.push(number)
  }

  Groups { numbers, heads }
}
