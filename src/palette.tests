fn gray(level: u8) -> Rgb { Rgb { red: level, green: level, blue: level } }

fn grays(levels: [u8], aging: Aging = Aging {}) -> Palette {
  swatches = levels.map(level => Swatch(gray(level), aging))
  Palette { swatches, aging, doubt_margin: 25, tolerance: 100 }
}

test "a color is read as the nearest one in the table" {
  expect grays([0, 180]).classify(gray(30)) == :sure(0)
  expect grays([0, 180]).classify(gray(200)) == :sure(1)
}

test "doubt begins where the rival is exactly the margin farther away" {
  palette = grays([0, 90])
  expect palette.classify(gray(39)) == :sure(0)
  expect palette.classify(gray(40)) == :doubtful(0, 1)
  expect palette.classify(gray(45)) == :doubtful(0, 1)
  expect palette.classify(gray(50)) == :doubtful(1, 0)
  expect palette.classify(gray(51)) == :sure(1)
}

test "the closest of several rivals is named" {
  expect grays([148, 145, 60]).classify(gray(100)) == :doubtful(2, 1)
}

test "a color that's twice in the table is always doubtful" {
  expect grays([50, 50]).classify(gray(50)) == :doubtful(0, 1)
}

test "a color that's far from the whole table is unmatched" {
  expect grays([0]).classify(Rgb { red: 100, green: 0, blue: 0 }) == :sure(0)
  expect grays([0]).classify(Rgb { red: 100, green: 1, blue: 0 }) == :unmatched(0)
}

test "a color is known at any stage of the picture's fading" {
  palette = grays([0, 255], Aging { fade: 40 })
  expect palette.classify(gray(each(0, 25, 51, 80, 102))) == :sure(0)
}

test "fading doesn't settle a tie between a color and white" {
  expect grays([0, 255], Aging { fade: 50 }).classify(gray(each(120, 128, 150))) == :doubtful(0, 1)
}

test "gray is read as an off-white or a blue-black, but not as a dull color" {
  (cream, blue_black) =
    (Rgb { red: 250, green: 240, blue: 215 }, Rgb { red: 20, green: 20, blue: 50 })
  dull_green = Rgb { red: 100, green: 140, blue: 110 }
  swatches = [cream, blue_black, dull_green].map(color => Swatch(color, Aging {}))
  palette = Palette { ..grays([0]), swatches }
  expect palette.classify(gray(230)) == :sure(0)
  expect palette.classify(gray(30)) == :sure(1)
  expect palette.classify(gray(120)) == :unmatched(2)
}
