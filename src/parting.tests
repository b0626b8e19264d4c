import ./scans { painted, rgb_of }
import ./picture { Frame }
import ./sketches { five_colors, ink }

// Returns how many regions come of one that's half gold and half orange.
fn part_count(is_uncounted: fn(Size) -> Bool) -> Size {
  picture = painted(Frame { width: 20, height: 10 }, (x, _) => if x < 10 {
    ink('y')
  } else {
    rgb_of(240, 150, 40)
  })

  var regions = Regions.connect(picture, [false; 200], _ => false, (_, _) => true)
  regions.is_uncounted = List.filled_by(200, at => is_uncounted(at))
  regions.paints = regions.measure_paints(picture)
  part_lookalikes(edit regions, picture, picture, five_colors(), 3, 7)
  regions.paints.size
}

test "a region that's nearly all dust isn't parted" {
  expect part_count(at => at % 7 == 0) == 2
  expect part_count(at => at % 7 != 0) == 1
}
