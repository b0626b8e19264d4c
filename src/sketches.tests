// Small pictures for tests, written as text with a letter for each pixel and a word for each row.

import ./aging { Aging }
import ./color { Rgb }
import ./palette { Palette, Swatch }
import ./picture { Frame, Picture }

pub table ink(letter: u8) -> Rgb {
  '.'  => Rgb { red: 255, green: 255, blue: 255 }
  'y'  => Rgb { red: 240, green: 200, blue: 40 }
  'r'  => Rgb { red: 200, green: 30, blue: 40 }
  'b'  => Rgb { red: 30, green: 70, blue: 170 }
  'k'  => Rgb { red: 20, green: 20, blue: 20 }
  'o'  => Rgb { red: 220, green: 115, blue: 40 }  // Halfway from red to yellow.
  'p'  => Rgb { red: 115, green: 50, blue: 105 }  // Halfway from red to blue.
  'R'  => Rgb { red: 175, green: 20, blue: 30 }   // A darker red.
  'c'  => Rgb { red: 0, green: 255, blue: 160 }   // Like nothing in the palette.
  else => panic("the sketch has an unknown letter")
}

// The rows are white, yellow, red, blue and black.
pub fn five_colors() -> Palette {
  swatches = ".yrbk".bytes.map(letter => Swatch(ink(letter), Aging {}))
  Palette { swatches, aging: Aging {}, doubt_margin: 25, tolerance: 100 }
}

pub fn sketch(text: Str) -> Picture {
  rows = text.words().list()
  colors = rows.flat_map(row => row.bytes.map(letter => ink(letter)))
  Picture { frame: Frame { width: rows[0].size, height: rows.size }, colors }
}

// Writes a character for each pixel, in the layout of a sketch.
pub fn written(frame: Frame, character: fn(Size) -> Char) -> Text {
  var text = ""
  for at in 0..frame.size() {
    if at > 0 and at % frame.width == 0 { text.push(' ') }
    text.push_char(character(at))
  }

  text
}
