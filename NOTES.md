# Notes
README.md explains the words that are used here.

## Rules that must always hold
On every plate:

1. A pattern never spills outside its own area.
2. Areas with the same color and spacing line up exactly, whoever chose the spacing.
3. Every pixel is pure black or pure white.
4. An area is only hatched at a spacing that it can hold. If it can hold none, or not the one that a
   ruling names, it's listed.
5. An area that outlines cover completely is listed, unless it's meant to be solid black.

In all that the library decides itself, within the limits in README.md. A ruled area is the only
exception:

6. An area gets a tincture exactly when it's a clear match, unless it's a drawn line or an odd shade.
   So one that's about equally close to two colors is listed and left unhatched, and a gray one never
   gets a tincture that has a hue.
7. Paint that has faded by up to 40% is read as its own color, on white or yellowed paper, or paper
   that's up to a tenth darker in each level. That paper is read as paper. Where this clashes with
   rule 6, that rule wins.
8. A charge that's larger than a speck isn't lost, even if it's doubtful or unmatched and the scan is
   blurred. It keeps its shape and gets an outline, and if it's plainly colored, it's never printed as
   a drawn line.
9. Outlines never cover 12 pixels of a stripe that's 3 wide, unless it's black or is listed. That goes
   for a white stripe too.
10. A blurred edge, up to the caller's fringe width, doesn't become an area of its own.

On rulings:

11. A ruling is obeyed wherever it isn't beaten, or the call is refused.
12. The order of rulings never changes the plate, or whether there is one.
13. Rulings don't affect the age or how areas are found, and never split an area. One that isn't ruled
    keeps the shape, color and reading that it has on the first plate. Only its outlines, room and
    spacing can change, and so whether it's too small. This beats rule 9 where a ruling puts outlines
    over a stripe.
14. Naming a spacing moves no outline, and changes no pixel outside the areas that it applies to.

In the tool:

15. Nothing but a plate or an empty file is ever overwritten.

## Other rules
### Age
- One fade and one paper color are estimated for the whole scan, leaving out blurred edges. The caller
  can't give the age, and rules 6 and 7 depend on the estimate.
- A paint that's alone on white is explained as fading if it can be, so brown can become black, and a
  pale tie white.
- Paint that has faded by about 45% or more is as close to white as to its color, and may be doubtful.
  If the table has an off-white or a pale gold, that can start above 30%.
- A lid is a gray with every level at 200 or more, as scanned, that reaches the edge of the picture.
  A cream field that can't be told from paper inside a lid is taken for paper.

### Areas
- Patches of one color that touch, even at a corner, are one area with one spacing. So are touching
  paints within 20 of each other, unless each is clearly a different row of the table. Besides the
  exceptions in README.md, a mesh that's read as paint stays an area of its own.
- Two paints of one tincture are only parted if they share a side. Any other patch of their tincture
  that touches them is then absorbed. If it touches both, it goes to the one that's on its own side of
  the limit of 40 from the row, or else to the nearer in color. A barely doubtful paint is parted from
  its field in the same way.
- A strip that's no wider than `fringe_width` or `pen_width` is absorbed if it could be a mixture of
  the two colors that flank it and black. One that's at least 3 pixels wide is kept if it's beside a
  drawn line and within 30 of a hue in the table, or if it touches no line and is at most four times as
  long as it's wide.
- A speck that lies on one field is measured together with the pixels around it that it has tinted.
  It's no charge if it could be ink and its tint runs straight on for 4 pixels each way.
- Blur and dust that are absorbed aren't listed, and don't count toward an area's color. Nor do the rim
  and thin limbs of a doubtful or unmatched paint, if it has an even middle.

### Lines
- The painter's thin black lines are printed solid even where they have faded or blurred to gray, and so
  is a black charge that's no wider than `pen_width`. But it's better to lose a faint line than to print
  brush marks.
- On a colored field, the blur beside a line isn't printed where the line runs upright or level.
- There's no outline around a drawn line, or along the edge of the picture.
- A pattern's sloping lines are spaced along the rows, so they're closer and thinner than upright ones.

### Rulings
- A join points only at the area of its first pixel. It beats an *all* there, but an *all* can still
  cover the second area, and then rules both.
- An *all* compares the colors of the first plate, and doesn't spread on from the areas that it reaches.
- Two *ink* rulings agree, as do two joins to the same area of the first plate, and *all* makes no
  difference to whether rulings agree. Rulings of different kinds never do, so *ink* disagrees with a row
  whose pattern is solid, and "A joins B" with "A is or" even if B is or.
- An area that's ruled to be ink stays apart from a drawn line that it touches.
- Joined areas take the place of the earliest of them, in the plate's areas and in the list. It's the
  joined whole that has to hold a named spacing.
- If rulings have several faults, one is reported, and which one can depend on their order. A spacing
  that isn't among the options is refused for that, even if its row's pattern is blank or solid. For a
  circle, the refusal names a join that's in the circle.
- In the tool, lines are counted from 1, and `at` is a keyword only just after the name, so a row may be
  called `at`.
