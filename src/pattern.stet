// The patterns, as functions of a place on the plate. They know nothing of areas, which is why
// separate areas line up.

// The way that lines run. A bend falls from the top left, and a bend sinister from the top right.
pub type Direction = upright | level | bend | bend_sinister

// How a color is shown in print.
pub type Pattern = blank | solid | dots | lines(Direction) | crossed(Direction, Direction)

// A pattern's step in pixels, along a row or a column. So sloping lines are closer together than
// upright ones, but they're thinner too, and the tone is the same.
pub type Spacing = Int where 1 <= it <= 65_535

// The thickness of a line in pixels.
pub type Weight = Int where 1 <= it <= 255

// Whether the pattern has marks that repeat, and so needs room to be recognized.
pub table needs_spacing(pattern: Pattern) -> Bool {
  :blank or :solid                     => false
  :dots or :lines(_) or :crossed(_, _) => true
}

// A dot is a little wider than a line, so that it isn't taken for dust.
fn dot_width(weight: Weight) -> Int { weight + 1 }

// Returns the smallest spacing at which no pattern has more ink than paper along its step.
pub fn tightest_spacing(weight: Weight) -> Int { 2 * dot_width(weight) }

// Whether the pattern has ink at a pixel of the plate.
pub fn Pattern.inks(self, spacing: Spacing, weight: Weight, x: Size, y: Size) -> Bool {
  match self {
    :blank => false
    :solid => true
    :dots => is_on_dot(spacing, weight, x, y)
    :lines(direction) => is_on_line(direction, spacing, weight, x, y)
    :crossed(first, second) =>
      is_on_line(first, spacing, weight, x, y) or is_on_line(second, spacing, weight, x, y)
  }
}

fn is_on_line(direction: Direction, spacing: Spacing, weight: Weight, x: Size, y: Size) -> Bool {
  across = match direction {
    :upright => x
    :level => y
    :bend => x - y
    :bend_sinister => x + y
  }

  across.floor_mod(spacing) < weight
}

// Every other row is moved by half a step, so that the dots don't look like broken lines.
fn is_on_dot(spacing: Spacing, weight: Weight, x: Size, y: Size) -> Bool {
  stagger = if y / spacing % 2 == 1 { spacing / 2 } else { 0 }
  y % spacing < dot_width(weight) and (x + stagger) % spacing < dot_width(weight)
}

// A pattern is one endless grid: it's the same a step to the right, and two steps down.
pub proof fn patterns_repeat(pattern: Pattern, spacing: Spacing, weight: Weight, x: u32, y: u32) {
  claim pattern.inks(spacing, weight, Int(x) + spacing, y) == pattern.inks(spacing, weight, x, y)
  claim pattern.inks(spacing, weight, x, Int(y) + 2 * spacing)
    == pattern.inks(spacing, weight, x, y)

  step_keeps_remainder(x, spacing)
  step_keeps_remainder(x - y, spacing)
  step_keeps_remainder(x + y, spacing)
  step_keeps_remainder(x + spacing / 2, spacing)
  step_keeps_remainder(y, spacing)
  step_keeps_remainder(y + spacing, spacing)
  step_keeps_remainder(x - y - spacing, spacing)
  step_keeps_remainder(x - y - 2 * spacing, spacing)
  step_keeps_remainder(x + y + spacing, spacing)
}

proof fn step_keeps_remainder(n: Int, spacing: Int) {
  require spacing >= 1

  claim (n + spacing).floor_mod(spacing) == n.floor_mod(spacing)
  claim if n >= 0 {
    (n + spacing) % spacing == n % spacing and (n + spacing) / spacing == n / spacing + 1
  }
}
