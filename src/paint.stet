// The mean color of some pixels, kept as a sum so that more can be added exactly.

import ./color { Rgb }

pub data Paint {
  red: Int = 0,
  green: Int = 0,
  blue: Int = 0,
  count: Int = 0,
  // Whether the pixels are those of a drawn line.
  is_linework: Bool = false,
}

pub fn Paint.add(edit self, color: Rgb) {
  @mix_in(Paint { red: color.red, green: color.green, blue: color.blue, count: 1 })
}

pub fn Paint.mix_in(edit self, other: Paint) {
  @red += other.red
  @green += other.green
  @blue += other.blue
  @count += other.count
}

pub fn Paint.mean(self) -> Rgb {
  Rgb { red: @average(@red), green: @average(@green), blue: @average(@blue) }
}

fn Paint.average(self, sum: Int) -> u8 { u8((sum + @count / 2) / @count) }
