// Compares ruled plates with a slow model, which follows README.md's words and shares no code with
// the library's rulings.

import random
import ../hatching { Options, hatch, hatch_ruled }
import ./color { Rgb }
import ./office { Patch, argent, heraldic, pixel, scan_of }
import ./plate { Bounds, Treatment }
import ./scans { rgb_of }

type Model { first: Plate, rulings: List<Ruling> }

// This is -1 outside the scan.
fn Model.area_at(self, point: Point) -> Int {
  side = @first.width
  if 0 <= point.x < side and 0 <= point.y < side {
    @first.area_map[point.y * side + point.x]
  } else {
    -1
  }
}

fn Model.says(self, i: Size) -> (Text, Int) {
  match @rulings[i].verdict {
    :tincture(row, _, _) => ("is", row)
    :ink(_) => ("ink", 0)
    :joins(second) => ("joins", @area_at(second))
  }
}

fn spacing_of(ruling: Ruling) -> Int? {
  if ruling.verdict is :tincture(_, spacing, _) { spacing } else { none }
}

fn Model.sort_of(self, area: Size) -> Text {
  if @first.flagged.has(area) { return "listed" }
  if @first.areas[area].treatment == :linework { "line" } else { "neither" }
}

// Whether a ruling covers an area, and isn't beaten there.
fn Model.binds(self, i: Size, area: Size) -> Bool {
  own = @area_at(@rulings[i].point)
  if own == area { return true }
  if own < 0 or @rulings.any(other => @area_at(other.point) == area) { return false }

  (a, b) = (@first.areas[own].color, @first.areas[area].color)
  shifts = [Int(a.red) - b.red, Int(a.green) - b.green, Int(a.blue) - b.blue]
  (@rulings[i].verdict is :tincture(_, _, true) | :ink(true))
    and shifts.sum(shift => shift * shift) <= 400
    and @sort_of(own) == @sort_of(area)
}

fn Model.ruling_on(self, area: Size) -> Size? {
  List.filled_by(@rulings.size, i => @binds(i, area)).find(true)
}

// The areas that a chain of joins goes on to, which is cut short if it runs in a circle.
fn Model.chain_from(self, start: Size) -> List<Int> {
  var chain = List<Int>(), area: Int = start
  while chain.size <= @rulings.size and area >= 0 and @ruling_on(area) is some(i) {
    :joins(second) = @rulings[i].verdict else break
    area = @area_at(second)
    chain.push(area)
  }

  chain
}

fn Model.share_a_side(self, a: Int, b: Int) -> Bool {
  points_of(@first, a).any(point => {
    [(0, 1), (1, 0), (0, -1), (-1, 0)].any(
      ((x, y)) => @area_at(pixel(point.x + x, point.y + y)) == b
    )
  })
}

// Every refusal that would be true.
fn Model.faults(self) -> List<Refusal> {
  var faults = List<Refusal>()
  for i, ruling in @rulings {
    own = @area_at(ruling.point)
    (kind, named) = @says(i)
    if kind == "is" and not (0 <= named < heraldic.size) { faults.push(:not_in_table(i)) }
    if spacing_of(ruling) is some(spacing) {
      if spacing is not 8 | 6 | 4 { faults.push(:not_among_spacings(i)) }
      if named == argent { faults.push(:pattern_has_no_spacing(i)) }
    }

    if own < 0 or (kind == "joins" and named < 0) {
      faults.push(:outside_scan(i))
    } else if kind == "joins" {
      if named == own { faults.push(:same_area(i)) }
      if named != own and not @share_a_side(own, named) { faults.push(:no_shared_side(i)) }
      if named != own and @chain_from(own).has(own) { faults.push(:circle(i)) }
    }

    for earlier in 0..i {
      differ = @says(earlier) != @says(i) or spacing_of(@rulings[earlier]) != spacing_of(ruling)
      for area, found in @first.areas {
        if @binds(earlier, area) and @binds(i, area) and differ {
          faults.push(:disagreement(earlier, i, found.point))
        }
      }
    }
  }

  faults
}

fn points_of(plate: Plate, area: Int) -> List<Point> {
  side = plate.width
  List
    .filled_by(side * side, at => pixel(at % side, at / side))
    .filter(point => plate.area_map[point.y * side + point.x] == area)
}

fn Model.middle_of(self, area: Size) -> Point {
  for size in reverse 1..@first.width + 1 {
    for corner in points_of(@first, area) {
      var covered = 0
      while covered < size * size
          and @area_at(pixel(corner.x + covered % size, corner.y + covered / size)) == area {
        covered += 1
      }

      if covered == size * size {
        return pixel(corner.x + (size - 1) / 2, corner.y + (size - 1) / 2)
      }
    }
  }

  panic("the area is empty")
}

// Leaves out what depends on the area's room.
fn reading_of(treatment: Treatment) -> Treatment {
  if treatment is :hatched(row, _) | :too_small(row) { :plain(row) } else { treatment }
}

// `unspaced` is what the same rulings give with their spacings left out.
fn Model.expect_plate(self, plate: Plate, unspaced: Plate) {
  heads = List.filled_by(@first.areas.size, area => @chain_from(area).last() else area)
  in_order = Set.of(heads).keys()
  expect plate.areas.size == in_order.size and plate.aging == @first.aging
  expect plate.area_map.map(area => in_order[area]) == @first.area_map.map(area => heads[area])
  expect plate.outline == unspaced.outline

  for number, area in plate.areas {
    head = in_order[number]
    reading: Treatment = if @ruling_on(head) is some(i) {
      if @rulings[i].verdict is :tincture(row, _, _) { :plain(row) } else { :linework }
    } else {
      reading_of(@first.areas[head].treatment)
    }

    expect reading_of(area.treatment) == reading
    named = if @ruling_on(head) is some(i) { spacing_of(@rulings[i]) } else { none }
    if reading is :plain(row) and row != argent {
      held = [8, 6, 4].filter(
        spacing => 3 * spacing <= area.room and (named is none or named == spacing)
      )
      expect area.treatment
        == if held is [widest, ..] { :hatched(row, widest) } else { :too_small(row) }
    }

    expect area.color == @first.areas[head].color and area.point == @middle_of(head)
    expect area.is_ruled == (@ruling_on(head) is not none or heads.count(end => end == head) > 1)

    points = points_of(plate, number)
    if named is none {
      places = points.map(point => point.y * plate.width + point.x)
      expect area == unspaced.areas[number]
      expect places.all(at => plate.pixels[at] == unspaced.pixels[at])
    }

    (columns, last) = (points.map(point => point.x).sorted(), points.size - 1)
    expect area.pixel_count == points.size
    expect area.bounds
      == Bounds { left: columns[0], top: points[0].y, right: columns[last], bottom: points[last].y }
  }
}

// There are shades on both sides of the reach of `all`, a doubtful color and black for lines.
const paints: List<Rgb> = [
  rgb_of(200, 30, 40),
  rgb_of(212, 46, 40),
  rgb_of(212, 46, 41),
  rgb_of(220, 115, 40),
  rgb_of(30, 70, 170),
  rgb_of(20, 20, 20),
]

const options = Options { speck_size: 2, fringe_width: 0, pen_width: 2 }

fn without_spacing(ruling: Ruling) -> Ruling {
  :tincture(row, _, all) = ruling.verdict else return ruling
  Ruling { ..ruling, verdict: :tincture(row, none, all) }
}

fn draw_patch(edit rng: random.Rng, side: Size) -> Patch {
  (left, top) = (rng.below(side), rng.below(side))
  bounds = Bounds { left, top, right: left + rng.below(9), bottom: top + rng.below(9) }
  Patch(paints[rng.below(paints.size)], bounds)
}

// Small areas are as likely as large ones, and a few pixels are outside the scan.
fn draw_point(edit rng: random.Rng, first: Plate) -> Point {
  if rng.below(60) == 0 { return pixel(rng.below(first.width), first.height) }

  points = points_of(first, rng.below(first.areas.size))
  points[rng.below(points.size)]
}

const drawn_spacings: List<Int?> = [none, none, none, none, 8, 6, 4, 5]

fn draw_ruling(edit rng: random.Rng, first: Plate) -> Ruling {
  verdict: Verdict = match rng.below(7) {
    0 | 1 =>
      :tincture(rng.below(8), drawn_spacings[rng.below(drawn_spacings.size)], rng.below(2) == 0)
    2 => :ink(rng.below(2) == 0)
    else => :joins(draw_point(edit rng, first))
  }

  Ruling { point: draw_point(edit rng, first), verdict }
}

// A ruling is dropped again if it's refused, so that long sets of good ones build up. Returns
// the first plate.
fn try_drawn_rulings(seed: u32) -> Plate {
  side = 20
  var rng = random.new(seed), patches = List<Patch>()
  for _ in 0..rng.between(2, 12) { patches.push(draw_patch(edit rng, side)) }
  rgb = scan_of(side, patches)
  var model = Model { first: hatch(side, side, rgb, heraldic, options), rulings: [] }
  for _ in 0..16 {
    rng.shuffle(edit model.rulings)
    place = rng.below(model.rulings.size + 1)
    model.rulings.insert(place, draw_ruling(edit rng, model.first))
    plate = hatch_ruled(side, side, rgb, heraldic, options, model.rulings) catch Refusal(refusal) {
      expect model.faults().has(refusal)
      _ = model.rulings.remove(place)
      continue
    }

    expect model.faults() == []
    unspaced = model.rulings.map(without_spacing)
    model.expect_plate(plate, hatch_ruled(side, side, rgb, heraldic, options, unspaced))
    expect hatch_ruled(side, side, rgb, heraldic, options, model.rulings.reversed()) == plate
  }

  model.first
}

test "any rulings, in any order, are obeyed or refused as the model says" (seed: u32) {
  _ = try_drawn_rulings(seed)
}

test "areas keep the first plate's order, even where that isn't the order of their first pixels" {
  expect not Set.of(try_drawn_rulings(1540949798).area_map).keys().is_sorted()
}

// The scans above have too little room for the wider spacings.
test "on a quartered scan, spacings are given or too wide as the model says" (seed: u32) {
  side = 48
  var rng = random.new(seed), patches = List<Patch>()
  (x, y) = (rng.between(10, 38), rng.between(10, 38))
  for (left, top) in [(0, 0), (x, 0), (0, y), (x, y)] {
    bounds = Bounds { left, top, right: side - 1, bottom: side - 1 }
    patches.push(Patch(paints[rng.below(paints.size)], bounds))
  }

  rgb = scan_of(side, patches)
  var model = Model { first: hatch(side, side, rgb, heraldic, options), rulings: [] }
  for _ in 0..8 {
    model.rulings.push(draw_ruling(edit rng, model.first))
    if model.faults() != [] { _ = model.rulings.pop() }
  }

  model.expect_plate(
    hatch_ruled(side, side, rgb, heraldic, options, model.rulings),
    hatch_ruled(side, side, rgb, heraldic, options, model.rulings.map(without_spacing)),
  )
}
