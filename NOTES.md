# Notes

## Open questions
- **How close is "about equally close"?** The spec gives no number. An area is doubtful if a second
  color is at most 25% farther from it than the nearest one, by straight distance in RGB. The caller
  can change the percentage.
- **When is a pale color faded, and when is it doubtful?** Paint that has faded by up to about 40%
  is read as its color. From about 45% it's as close to white as to that color, so it's doubtful.
- **Should a painter's black lines be hatched as black paint?** The spec doesn't mention them. They
  are printed solid and never listed, even where blur has made them gray. So is a black charge
  that's no wider than `pen_width`.

## Rules that must always hold
1. A pattern never spills outside its own area.
2. Areas with the same color and spacing line up exactly.
3. An area about equally close to two colors is listed, and left unhatched.
4. Every pixel of the plate is pure black or pure white.
5. An area is only hatched at a spacing that it can hold. If it can hold none, it's listed.
6. A charge that's larger than a speck isn't lost: it keeps its shape and gets an outline.
7. A blurred edge, up to the caller's fringe width, doesn't become an area of its own.

## Other rules
- An area holds a spacing if a square of three steps fits in it somewhere, clear of the outlines.
- An area that's too small is left blank. A blank or solid one is never too small.
- An area that's far from every color is listed as unmatched, and left blank.
- Patches of one color that touch, even at a corner, are one area with one spacing.
- An outline lies in the roomier of the two areas that it divides. There's none around a solid black
  area or a drawn line, and none along the edge of the picture.
- Two rows of the table with the same color make that color doubtful, whatever their patterns.
- Touching paints within 20 of each other in RGB are one area, unless each is clearly a different
  row of the table.
- A strip that's no wider than `fringe_width` or `pen_width` is absorbed if it could be a mixture of
  the two colors that flank it and black. That includes a real thin purple between red and blue.
- Blur and dust that are absorbed aren't listed, and don't count toward an area's color.
- One fade and one yellowing are estimated for the whole scan. A paint may have faded less than that.
- Sloping lines are spaced along the rows, so they're closer and thinner than upright ones.
