# Notes

## Open questions
- **Is a cream field on white a paint, or yellowed paper inside a lid?** The ticket wants the first
  listed and the second absorbed, and they can give the same scan. It's taken for paper, within the
  limits in README.md.
- **Should a ruling be able to split an area?** Ruling a stripe's pen lines to be paint can put outlines
  over the stripe, though it isn't ruled itself. Opening it would change its area's shape, so there
  rule 15 beats rule 10.

## Rules that must always hold
Rules 3 and 6 to 11 govern all that the library decides itself. A ruled area is the only exception.

1. A pattern never spills outside its own area.
2. Areas with the same color and spacing line up exactly, whoever chose the spacing.
3. An area about equally close to two colors is listed, and left unhatched.
4. Every pixel of the plate is pure black or pure white.
5. An area is only hatched at a spacing that it can hold. If it can hold none, or not the one that a
   ruling names, it's listed.
6. A charge that's larger than a speck isn't lost: it keeps its shape and gets an outline, within the
   limits in README.md. That goes for a doubtful or unmatched one on a blurred scan too.
7. A blurred edge, up to the caller's fringe width, doesn't become an area of its own.
8. A gray area is never given a tincture that has a hue.
9. Paint that has faded by up to 40% is read as its own color, on white or yellowed paper, or paper
   that's up to a tenth darker in each level. That paper is read as paper.
10. A plainly colored charge that's larger than a speck is never printed as a drawn line. README.md
    says where the scan can't tell. Nor do outlines cover 12 pixels of a stripe that's 3 wide, unless
    it's listed.
11. A clear match gets its tincture, with the one exception that README.md gives under "Two paints of
    one tincture".
12. An area that outlines cover completely is listed, unless it's meant to be solid black.
13. A ruling is obeyed wherever it isn't beaten, or the call is refused.
14. The order of rulings never changes the plate, or whether there is one.
15. An area that isn't ruled keeps the shape, color and reading that it has on the first plate, which
    is the one made without rulings. Only its outlines, room and spacing can change, and so whether
    it's too small.
16. Rulings don't affect the age, or how areas are found.
17. Naming a spacing moves no outline, and changes no pixel outside the areas that it applies to.
18. The tool never overwrites anything but a plate or an empty file.

## Other rules
- Paint that has faded by about 45% or more is as close to white as to its color, and may be doubtful.
  If the table has an off-white or a pale gold, that can start above 30%, and rule 3 beats rule 9.
- The painter's thin black lines are printed solid and never listed, even where they have faded or
  blurred to gray. So is a black charge that's no wider than `pen_width`. README.md says where the
  scan can't tell.
- A blurred line of 1 pixel may have gaps or vanish. That's better than printing brush marks.
- On a colored field, the blur beside a line isn't printed where the line runs upright or level.
- A speck that lies on one field is measured together with the pixels around it that it has tinted.
  Where dust and a tiny charge look alike, the charge wins, unless it could be ink and its tint runs
  straight on for 4 pixels each way.
- An area holds a spacing if a square of three steps fits in it somewhere, clear of the outlines.
- An area that's too small is left blank. A solid one is never too small, and a blank one only if
  every pixel of it is under an outline. Outlines keep their width and place even then.
- An area that's far from every color is listed as unmatched, and left blank.
- The doubt margin is measured by straight distance in RGB.
- Patches of one color that touch, even at a corner, are one area with one spacing. But a mesh that's
  read as paint stays an area of its own, as does a stripe that outlines would cover. So do the paints
  of rule 11, if they share a side.
- Rule 11's exception covers white, black and any other row with no hue, but never a gray paint.
- A lid is a gray with every level at 200 or more, as scanned, that reaches the edge of the picture.
- Where rule 11 parts two paints, any other patch of their tincture that touches them is absorbed. If
  it touches both, it goes to the one that's on its own side of the limit of 40 from the row, or else
  to the nearer in color. A barely doubtful paint is parted from its field in the same way.
- For rule 10, a stripe of any tincture but black is plainly colored, including white.
- An outline lies in the roomier of the two areas that it divides. There's none around a solid black
  area or a drawn line, and none along the edge of the picture.
- Two rows of the table with the same color make that color doubtful, whatever their patterns.
- Touching paints within 20 of each other in RGB are one area, unless each is clearly a different
  row of the table.
- A strip that's no wider than `fringe_width` or `pen_width` is absorbed if it could be a mixture of
  the two colors that flank it and black. That can include a real thin purple between red and blue.
  One that's at least 3 pixels wide is kept if it's beside a drawn line and within 30 of a hue in the
  table, or if it touches no line and is at most four times as long as it's wide.
- Blur and dust that are absorbed aren't listed, and don't count toward an area's color. Nor do the rim
  and thin limbs of a doubtful or unmatched paint, if it has an even middle.
- One fade and one paper color are estimated for the whole scan, by most of its paint, leaving out
  blurred edges. A paint may have faded less than that. The caller can't give the age, and rules 3, 8
  and 9 depend on the estimate. A paint that's alone on white is explained as fading if it can be, so
  brown can become black, and a pale tie white.
- A row whose channels span less than 40 has no hue, so a gray area can be given it.
- Sloping lines are spaced along the rows, so they're closer and thinner than upright ones.
- A large faded patch beside fresher paint of its tincture is listed, so there rule 11 beats rule 9.
  A ruling settles it.
- A join points only at the area of its first pixel. It beats an *all* there, but an *all* can still
  cover the second area, and then rules both.
- Two rulings agree if they name the same row and either the same spacing or none, are both *ink*, or
  join to the same area of the first plate, with or without *all*.
- Rulings are compared as they're written, even where they'd come to the same thing. So *ink* disagrees
  with a row whose pattern is solid, "A is or at 8" with "A is or", and "A joins B" with "A is or" even
  if B is or.
- A named spacing is part of its ruling: it goes wherever *all* reaches, is beaten along with the rest,
  and applies to whatever is joined to the area. It's the joined whole that has to hold it.
- A named spacing is refused if it isn't among those in the options, or else if its row's pattern is
  blank or solid.
- In the tool, `at` is a keyword only just after the name, so a row may be called `at`.
- The reach of *all* is a straight distance in RGB, of 20 or less, between colors on the first plate.
  It doesn't spread on from the areas that it reaches.
- An area that's ruled to be ink stays apart from a drawn line that it touches.
- Joined areas take the place of the earliest of them, in the plate's areas and in the list.
- If rulings have several faults, one is reported, and which one can depend on their order. For a
  circle it names a join that's in the circle. Positions are counted from 0, and lines from 1.
