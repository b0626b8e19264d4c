// Compares ruled plates with a slow model, which follows the ticket's words and shares no code with
// the library's rulings.

import random
import ../hatching { Options, hatch, hatch_ruled }
import ./color { Rgb }
import ./office { Patch, heraldic, pixel, scan_of }
import ./plate { Bounds, Treatment }
import ./scans { rgb_of }

const side = 20

type Model { first: Plate, rulings: List<Ruling> }

// This is -1 outside the scan.
fn Model.area_at(self, point: Point) -> Int {
  if 0 <= point.x < side and 0 <= point.y < side {
    @first.area_map[point.y * side + point.x]
  } else {
    -1
  }
}

fn Model.says(self, i: Size) -> (Text, Int) {
  match @rulings[i].verdict {
    :tincture(row, _, _) => ("is", row)
    :ink(_) => ("ink", 0)
    :joins(second) => ("joins", @area_at(second))
  }
}

fn Model.sort_of(self, area: Size) -> Text {
  if @first.flagged.has(area) { return "listed" }
  if @first.areas[area].treatment == :linework { "line" } else { "neither" }
}

// Whether a ruling covers an area, and isn't beaten there.
fn Model.binds(self, i: Size, area: Size) -> Bool {
  own = @area_at(@rulings[i].point)
  if own == area { return true }
  if own < 0 or @rulings.any(other => @area_at(other.point) == area) { return false }

  (a, b) = (@first.areas[own].color, @first.areas[area].color)
  shifts = [Int(a.red) - b.red, Int(a.green) - b.green, Int(a.blue) - b.blue]
  (@rulings[i].verdict is :tincture(_, _, true) | :ink(true))
    and shifts.sum(shift => shift * shift) <= 400
    and @sort_of(own) == @sort_of(area)
}

fn Model.ruling_on(self, area: Size) -> Size? {
  List.filled_by(@rulings.size, i => @binds(i, area)).find(true)
}

// The areas that a chain of joins goes on to, which is cut short if it runs in a circle.
fn Model.chain_from(self, start: Size) -> List<Int> {
  var chain = List<Int>(), area: Int = start
  while chain.size <= @rulings.size and area >= 0 and @ruling_on(area) is some(i) {
    :joins(second) = @rulings[i].verdict else break
    area = @area_at(second)
    chain.push(area)
  }

  chain
}

fn Model.share_a_side(self, a: Int, b: Int) -> Bool {
  points_of(@first, a).any(point => {
    [(0, 1), (1, 0), (0, -1), (-1, 0)].any(
      ((x, y)) => @area_at(pixel(point.x + x, point.y + y)) == b
    )
  })
}

// Every refusal that would be true.
fn Model.faults(self) -> List<Refusal> {
  var faults = List<Refusal>()
  for i, ruling in @rulings {
    own = @area_at(ruling.point)
    (kind, named) = @says(i)
    if kind == "is" and not (0 <= named < heraldic.size) { faults.push(:not_in_table(i)) }
    if own < 0 or (kind == "joins" and named < 0) {
      faults.push(:outside_scan(i))
    } else if kind == "joins" {
      if named == own { faults.push(:same_area(i)) }
      if named != own and not @share_a_side(own, named) { faults.push(:no_shared_side(i)) }
      if named != own and @chain_from(own).has(own) { faults.push(:circle(i)) }
    }

    for earlier in 0..i {
      for area, found in @first.areas {
        if @binds(earlier, area) and @binds(i, area) and @says(earlier) != @says(i) {
          faults.push(:disagreement(earlier, i, found.point))
        }
      }
    }
  }

  faults
}

fn points_of(plate: Plate, area: Int) -> List<Point> {
  List
    .filled_by(side * side, at => pixel(at % side, at / side))
    .filter(point => plate.area_map[point.y * side + point.x] == area)
}

fn Model.middle_of(self, area: Size) -> Point {
  for size in reverse 1..side + 1 {
    for corner in points_of(@first, area) {
      var covered = 0
      while covered < size * size
          and @area_at(pixel(corner.x + covered % size, corner.y + covered / size)) == area {
        covered += 1
      }

      if covered == size * size {
        return pixel(corner.x + (size - 1) / 2, corner.y + (size - 1) / 2)
      }
    }
  }

  panic("the area is empty")
}

// Leaves out what depends on the area's room.
fn reading_of(treatment: Treatment) -> Treatment {
  if treatment is :hatched(row, _) | :too_small(row) { :plain(row) } else { treatment }
}

fn Model.expect_plate(self, plate: Plate) {
  heads = List.filled_by(@first.areas.size, area => @chain_from(area).last() else area)
  in_order = Set.of(heads).keys()
  expect plate.areas.size == in_order.size and plate.aging == @first.aging
  expect plate.area_map.map(area => in_order[area]) == @first.area_map.map(area => heads[area])

  for number, area in plate.areas {
    head = in_order[number]
    reading: Treatment = if @ruling_on(head) is some(i) {
      if @rulings[i].verdict is :tincture(row, _, _) { :plain(row) } else { :linework }
    } else {
      reading_of(@first.areas[head].treatment)
    }

    expect reading_of(area.treatment) == reading
    expect area.color == @first.areas[head].color and area.point == @middle_of(head)
    expect area.is_ruled == (@ruling_on(head) is not none or heads.count(end => end == head) > 1)

    points = points_of(plate, number)
    (columns, last) = (points.map(point => point.x).sorted(), points.size - 1)
    expect area.pixel_count == points.size
    expect area.bounds
      == Bounds { left: columns[0], top: points[0].y, right: columns[last], bottom: points[last].y }
  }
}

// There are shades on both sides of the reach of `all`, a doubtful color and black for lines.
const paints: List<Rgb> = [
  rgb_of(200, 30, 40),
  rgb_of(212, 46, 40),
  rgb_of(212, 46, 41),
  rgb_of(220, 115, 40),
  rgb_of(30, 70, 170),
  rgb_of(20, 20, 20),
]

fn draw_patch(edit rng: random.Rng) -> Patch {
  (left, top) = (rng.below(side), rng.below(side))
  bounds = Bounds { left, top, right: left + rng.below(9), bottom: top + rng.below(9) }
  Patch { color: paints[rng.below(paints.size)], bounds }
}

// Small areas are as likely as large ones, and a few pixels are outside the scan.
fn draw_point(edit rng: random.Rng, first: Plate) -> Point {
  if rng.below(60) == 0 { return pixel(rng.below(side), side) }

  points = points_of(first, rng.below(first.areas.size))
  points[rng.below(points.size)]
}

fn draw_ruling(edit rng: random.Rng, first: Plate) -> Ruling {
  verdict: Verdict = match rng.below(6) {
    0 => :tincture(rng.below(8), none, rng.below(2) == 0)
    1 => :ink(rng.below(2) == 0)
    else => :joins(draw_point(edit rng, first))
  }

  Ruling { point: draw_point(edit rng, first), verdict }
}

// A ruling is dropped again if it's refused, so that long sets of good ones build up. Returns
// the first plate.
fn try_drawn_rulings(seed: u32) -> Plate {
  var rng = random.new(seed), patches = List<Patch>()
  for _ in 0..rng.between(2, 12) { patches.push(draw_patch(edit rng)) }
  rgb = scan_of(side, patches)
  options = Options { speck_size: 2, fringe_width: 0, pen_width: 2 }
  var model = Model { first: hatch(side, side, rgb, heraldic, options), rulings: [] }
  for _ in 0..16 {
    rng.shuffle(edit model.rulings)
    place = rng.below(model.rulings.size + 1)
    model.rulings.insert(place, draw_ruling(edit rng, model.first))
    plate = hatch_ruled(side, side, rgb, heraldic, options, model.rulings) catch Refusal(refusal) {
      expect model.faults().has(refusal)
      _ = model.rulings.remove(place)
      continue
    }

    expect model.faults() == []
    model.expect_plate(plate)
    expect hatch_ruled(side, side, rgb, heraldic, options, model.rulings.reversed()) == plate
  }

  model.first
}

test "any rulings, in any order, are obeyed or refused as the model says" (seed: u32) {
  _ = try_drawn_rulings(seed)
}

test "areas keep the first plate's order, even where that isn't the order of their first pixels" {
  expect not Set.of(try_drawn_rulings(1540949798).area_map).keys().is_sorted()
}
