// Draws the top left of the plate, with a word for each row.
fn drawn(pattern: Pattern, spacing: Spacing = 4, weight: Weight = 1) -> Text {
  rows = List.filled_by(6, y => {
    var row = ""
    for x in 0..8 {
      row.push(if pattern.inks(spacing, weight, x, y) { '#' } else { '.' })
    }

    row
  })

  rows.join(" ")
}

test drawn {
  :blank                     => "........ ........ ........ ........ ........ ........"
  :solid                     => "######## ######## ######## ######## ######## ########"
  :dots                      => "##..##.. ##..##.. ........ ........ ..##..## ..##..##"
  :lines(:upright)           => "#...#... #...#... #...#... #...#... #...#... #...#..."
  :lines(:level)             => "######## ........ ........ ........ ######## ........"
  :lines(:bend)              => "#...#... .#...#.. ..#...#. ...#...# #...#... .#...#.."
  :lines(:bend_sinister)     => "#...#... ...#...# ..#...#. .#...#.. #...#... ...#...#"
  :crossed(:upright, :level) => "######## #...#... #...#... #...#... ######## #...#..."
}

expect drawn(:lines(:level), 5, 2) == "######## ######## ........ ........ ........ ########"

test "a pattern repeats every two steps" (pattern: Pattern, spacing: Spacing, x: u16, y: u16) {
  here = pattern.inks(spacing, 1, x, y)
  expect pattern.inks(spacing, 1, Int(x) + spacing, y) == here
  expect pattern.inks(spacing, 1, x, Int(y) + 2 * spacing) == here
}
