// Prints a plate again, as the office has ruled. This has only the first plate to go by, and not
// the scan, so a ruling can't affect the age or how the other areas were found and read.

import ./paint { Paint }
import ./plate { Finding, Plate, Tools, print }
import ./regions { Regions }
import ./rulings { Ruling, Verdict, assign_rulings }

pub fn reprint(first: Plate, rulings: [Ruling], tools: Tools) -> Plate {
  assigned = assign_rulings(first, rulings, tools.patterns.size)
  findings = List.filled_by(first.areas.size, area => {
    finding = first.areas[area].finding()
    if assigned[area] is some(i) { overrule(finding, rulings[i].verdict) } else { finding }
  })

  // Printing takes the colors from the findings, and only the shapes from the regions.
  regions = Regions {
    frame: first.frame(),
    map: first.area_map,
    is_absorbed: List.filled(first.area_map.size, false),
    paints: List.filled(findings.size, Paint {}),
  }

  print(regions, findings, first.aging, tools)
}

fn overrule(finding: Finding, verdict: Verdict) -> Finding {
  match verdict {
    :tincture(row, _) => Finding { ..finding, role: :paint(:sure(row)), is_ruled: true }
    :ink(_) => Finding { ..finding, role: :line, is_ruled: true }
  }
}
