// Where a chain of joins leads. This is only for claims.

// `targets` has the area that each one joins, which is itself if it joins no other.
pub spec fn follow(targets: [Int], area: Int, steps: Int) -> Int {
  claim if are_areas(targets) and 0 <= area < targets.size { 0 <= result < targets.size }

  if steps <= 0 { return area }

  targets.get(follow(targets, area, steps - 1)) else -1
}

pub spec fn are_areas(targets: [Int]) -> Bool {
  every target in targets { 0 <= target < targets.size }
}

pub spec fn leads_to(targets: [Int], area: Int, end: Int) -> Bool {
  any steps: Int { steps > 0 and follow(targets, area, steps) == end }
}

pub proof fn steps_add_up(targets: [Int], area: Int, first: Int, second: Int) {
  require first >= 0, second >= 0

  claim follow(targets, follow(targets, area, first), second)
    == follow(targets, area, first + second)

  if second > 0 { steps_add_up(targets, area, first, second - 1) }
}

// A chain that has taken a step for each area has been somewhere twice, so it's going around.
pub proof fn long_chain_comes_around(targets: [Int], area: Int, steps: Int) {
  require are_areas(targets), 0 <= area < targets.size, steps >= targets.size

  claim leads_to(targets, follow(targets, area, steps), follow(targets, area, steps))

  end = follow(targets, area, steps)
  if not leads_to(targets, end, end) {
    prove every later in 0..steps + 1 {
      every earlier in 0..later {
        follow(targets, area, earlier) != follow(targets, area, later)
      }
    } by {
      steps_add_up(targets, area, earlier, steps - earlier)
      steps_add_up(targets, area, later, steps - earlier)
      steps_add_up(targets, area, steps, later - earlier)
    }

    pigeonhole_in_range(
      range_list(0, steps + 1),
      step => follow(targets, area, step),
      0,
      targets.size,
    )
  }
}
