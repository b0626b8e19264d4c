// Prints a plate again, as the office has ruled. This has only the first plate to go by, and not
// the scan, so a ruling can't affect the age or how the other areas were found and read.

import ./heirs
import ./joins { Groups, group_areas }
import ./obedience { Review }
import ./pattern { Spacing }
import ./plate { Finding, Plate, Tools, print }
import ./rules
import ./rulings { Refusal, Ruling, Verdict, assign_rulings }

pub fn reprint(first: Plate, rulings: [Ruling], tools: Tools) -> Plate {
  spec review = Review { first, rulings }

  proved require rules.has_shape(first), rules.has_true_points(first)

  claim if succeeds { heirs.follows(result, review) }
  claim if succeeds { heirs.chooses_other_spacings(result, review, tools.spacings) }
  claim if succeeds {
    every area in result.areas {
      if area.treatment is :hatched(_, spacing) { tools.spacings.has(spacing) }
    }
  }

  claim if succeeds { rules.is_well_printed(result, tools) }
  claim if succeeds { review.is_faultless(tools) }
  claim if fails Refusal(refusal) { review.has_fault(refusal, tools) }

  assigned = assign_rulings(first, rulings, tools)
  groups = group_areas(first, rulings, assigned)
  is_ruled = find_ruled(groups, assigned)
  findings = groups.heads.map(head => {
    finding = Finding { ..first.areas[head].finding(), is_ruled: is_ruled[groups.numbers[head]] }
    if assigned[head] is some(i) { overrule(finding, rulings[i].verdict) } else { finding }
  })

  area_map = first.area_map.map(area => groups.numbers[area])
  plate = print(first.frame(), area_map, findings, first.aging, tools)
  proof heirs.groups_become_heirs(plate, review, groups, tools)
  plate
}

// Returns whether each group has an area that a ruling covers.
fn find_ruled(groups: Groups, assigned: [Size?]) -> List<Bool> {
  require assigned.size == groups.numbers.size

  claim result.size == groups.heads.size
  claim every i, found in result {
    found == any area, ruling in assigned { groups.numbers[area] == i and ruling is not none }
  }

  var is_ruled = List.filled(groups.heads.size, false)
  for area, ruling in assigned {
    if ruling is not none { is_ruled[groups.numbers[area]] = true }
  }

  is_ruled
}

fn overrule(finding: Finding, verdict: Verdict) -> Finding {
  match verdict {
    :tincture(row, spacing, _) => Finding {
      ..finding,
      role: :paint(:sure(row)),
      named_spacing: spacing.map(named => Spacing(named)),
    }
    :ink(_) => Finding { ..finding, role: :line }
    :joins(_) => panic("a group's head joins no other area")
  }
}
