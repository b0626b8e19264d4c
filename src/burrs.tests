import ./color { mix }
import ./picture { Frame }
import ./sketches { ink, written }

// Each digit is a pixel that was taken for a line, and says how many eighths of it are ink. The
// rest is a red field.
fn inked_regions(frame: Frame, letters: [u8]) -> (Regions, Picture) {
  colors = letters.map(letter => mix(ink('r'), ink('k'), letter.to_digit(10) else 0))
  is_line = letters.map(letter => letter.is_digit())
  scan = Picture { frame, colors }
  (Regions.connect(scan, is_line, _ => false, (a, b) => is_line[a] == is_line[b]), scan)
}

fn trimmed(text: Str) -> Text {
  rows = text.words().list()
  frame = Frame { width: rows[0].size, height: rows.size }
  (found, scan) = inked_regions(frame, text.replace(" ", ""))
  var regions = copy found
  trim_burrs(edit regions, scan, Aging {})
  written(frame, at => if regions.paints[regions.map[at]].is_linework { '#' } else { '.' })
}

test trimmed {
  "66666 66666 .22.. ....."       => "##### ##### ..... ....."
  "66666 66666 .22.. ...0. ....." => "##### ##### ..... ..... ....."
  "88888 88888 66666 ....."       => "##### ##### ##### ....."
  "88888 88888 ..8.. ....."       => "##### ##### ..#.. ....."
  "..... 66266 ....."             => "..... ##### ....."
  "..... 33333 66666 33333 ....." => "..... ..... ##### ##### ....."
  "66666 66666 ..2.. ...6. ...6." => "##### ##### ..#.. ...#. ...#."
}

type Cell = Int where 0 <= it < 21
type Ink = u8 where it <= 8

test "trimming never cuts a line in two" (marks: List<(Cell, Ink)>) {
  var letters = copy ("8".repeat(14) + ".".repeat(28)).bytes
  for (cell, eighths) in marks { letters[14 + cell] = '0' + eighths }

  (found, scan) = inked_regions(Frame { width: 7, height: 6 }, letters)
  var regions = copy found
  trim_burrs(edit regions, scan, Aging {})
  pieces =
    Regions.connect(scan, [false; 42], _ => false, (a, b) => regions.map[a] == regions.map[b])
  expect pieces.paints.size == found.paints.size
}
