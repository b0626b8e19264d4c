// Grows the evenly painted parts of each region, until they fill it.

import ./color { gap }
import ./picture { Picture }
import ./regions { Regions }

// The part that has the evenly painted pixel `source` could grow to the pixel `at`.
data Bid { cost: u32, at: u32, source: u32 }

// The bids that are waiting, by their cost. There can be millions, which is too many for a heap.
type Bids { by_cost: List<Deque<Bid>> = [], cheapest: Size = 0, best_costs: List<u32> }

// Drops a bid that's no better than an earlier one for its pixel.
fn Bids.push(edit self, bid: Bid) {
  if bid.cost >= @best_costs[bid.at] { return }

  @best_costs[bid.at] = bid.cost
  while @by_cost.size <= bid.cost { @by_cost.push(Deque()) }
  @by_cost[bid.cost].push_back(bid)
  @cheapest = min(@cheapest, bid.cost)
}

fn Bids.pop(edit self) -> Bid? {
  while @cheapest < @by_cost.size {
    if @by_cost[@cheapest].pop_front() is some(bid) { return bid }
    @cheapest += 1
  }

  none
}

// Shares out the pixels that `Regions.connect` left out of the parts. The best matches in color go
// first, so that a charge gets its thin limbs, which have no even paint. `scan` mustn't have been
// smoothed as `picture` has, or the charge would lose its corners.
pub fn grow(
  edit parts: Regions,
  regions: Regions,
  scan: Picture,
  picture: Picture,
  tint_depth: u8,
) {
  var is_gap = parts.find_gaps()
  var bids = Bids { best_costs: List.filled(is_gap.size, u32.max_value()) }
  for at in 0..is_gap.size {
    if is_gap[at] { continue }

    start = Bid { cost: 0, at: u32(at), source: u32(at) }
    bid_around(edit bids, start, is_gap, regions, scan, picture, tint_depth)
  }

  while bids.pop() is some(bid) {
    if not is_gap[bid.at] { continue }

    (parts.map[bid.at], is_gap[bid.at]) = (parts.map[bid.source], false)
    bid_around(edit bids, bid, is_gap, regions, scan, picture, tint_depth)
  }
}

// No two colors are this far apart.
const beyond_any_color = 442

fn bid_around(
  edit bids: Bids,
  from: Bid,
  is_gap: [Bool],
  regions: Regions,
  scan: Picture,
  picture: Picture,
  tint_depth: u8,
) {
  width = regions.frame.width
  regions.frame.visit_around(from.at, 1, next => {
    if not is_gap[next] or regions.map[next] != regions.map[from.at] { return }

    // Another region's blur can have the very color of a part, which would then run all along
    // their border. So those pixels go last, and to the nearest part.
    cost = if is_near_border(regions, next, tint_depth) {
      step = (next % width - from.at % width).abs() + (next / width - from.at / width).abs()
      max(Int(from.cost), beyond_any_color) + step
    } else {
      gap(scan.colors[next], picture.colors[from.source]).isqrt()
    }

    bids.push(Bid { cost: u32(cost), at: u32(next), source: from.source })
  })
}

pub fn is_near_border(regions: Regions, at: Size, reach: u8) -> Bool {
  var is_near = false
  regions.frame.visit_around(at, reach, next => {
    is_near = is_near or regions.map[next] != regions.map[at]
  })

  is_near
}
