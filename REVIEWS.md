# Reviews

Each review describes the commit that it names. Since then, bugs 1, 2 and 6 have been fixed, and so have the gaps on colored stains, the byte order mark and overwritten files, within the limits in README.md.

## 2027-01-08, at 0db4f4b
Tried through the catalog tool and a Rust caller:
- 65,000 drawn scans with odd tables and options, and sides of 1 and 65,535. None panicked.
- Scans with a known answer: each pair of tinctures at 64 ages, checks, stripes, rings and ties, sharp and blurred. Also paints that are off the table, fuller tables, other papers and backings, and uneven yellowing.
- Rulings that name spacings, in each order, repeated, malformed and with extreme numbers, and files that are cut short or doubled. No ruling was disobeyed.
- 32 megapixels: 19 s, or 46 s with the options scaled up eight times.

Unless it says otherwise, each case uses the tool's table and a sharp scan of 100 by 100 on white paper. A *field* fills columns and rows 10 to 89, and a *charge* 35 to 64, both ends included. *Blurred* is one pass of `blurred` in src/scans.tests.

### Bugs, worst first
**1. On a blurred scan, a doubtful or unmatched charge vanishes into its field, and nothing is listed.**

| Field | Charge | What's listed if the scan is sharp |
|-|-|-|
| sable | brown, (99, 54, 18) | doubtful, between sable and gules |
| sable | navy, (0, 0, 100) | doubtful, between sable and azure |
| argent | pale blue, (180, 190, 236) | like no color |
| or | orange, (221, 123, 40), in columns 35 to 44 and rows 35 to 74 | doubtful, between or and gules |
| vert | (25, 75, 40), exactly halfway to sable, in columns and rows 35 to 42 | doubtful, between vert and sable |

- Right: blurred too, each is outlined, left blank and listed, by SPEC.md and rules 3 and 6. README.md excuses a stain or a smaller patch only among paints that would be read as the same row, and these wouldn't be.
- Seen: `0 of 2 areas flagged` (`0 of 1` on argent), and exactly the plate of the bare field. No ruling can bring the charge back.
- It's commonest near the limit of doubt or tolerance. Of 400 drawn colors within 130 of the field that are listed when sharp, 26 vanish on argent and 13 on sable. At 10 by 40 pixels some vanish on every field, and 49 on gold. The brown is kept at 150 pixels wide.

**2. On slightly darker paper, blue is hatched as sable, and gold merges with the paper.** The colors here are faded by 20% and seen through the paper, as in the tests.
- Input: paper of (210, 190, 150), an or field of (200, 157, 48), and an azure charge of (61, 79, 110).
- Right: three areas, blank, dotted and level-lined, by rule 9, or at least a listing. README.md asks only for some bare paper, which is 36% of this scan, and gives no limit on yellowing.
- Seen: `0 of 2 areas flagged`. The whole sheet is dotted, the shield has no outline, and the charge is sable.
- An azure field of (63, 81, 110) on paper of (215, 195, 150) is sable too, and only the paper is listed. On paper of (220, 200, 155) it's right.

**3. Sharp gold stripes of 2 pixels on a black field vanish if they run beside a wider charge,** as cotises do.
- Input: a sable field, with or in columns 30 to 31, 35 to 64 and 68 to 69, from row 10 to row 89.
- Right: both thin stripes are outlined and listed as too small, by rules 6 and 10. They are if the wide one is left out or is 5 pixels away, or if the field is gules or azure. They have black on both sides, so they're no mixture of what flanks them, and README.md lets only a *blurred* stripe of 2 be taken for ink or for its ground.
- Seen: `0 of 6 areas flagged`. Columns 31 and 68 are drawn lines, and 30 and 69 are sable. Gaps of 2 or 4 lose the stripes too.

**4. A black backing around the paper hides the fading.**
- Input: a scan of 140 by 140 that's (20, 20, 20), with white paper in columns and rows 20 to 119. A field in 30 to 109 is (217, 98, 105), which is gules faded by 30%, or else (120, 144, 204), which is azure faded by 40%.
- Right: gules or azure, by rule 9, as they are with a white backing. All of the paint has faded alike, and README.md warns only of a white background.
- Seen: each is listed as doubtful with purpure. If the table also has `celeste 82beeb level bend`, the azure is hatched as celeste, and nothing is listed.

### Known gaps, for the owner to decide
README.md or NOTES.md allows each of these. The first three put a wrong plate in print with nothing listed.
- **A plainly colored paint can count as a stain, however large it is.** A sharp field of light blue (173, 216, 230), pink (255, 182, 193) or silver (205, 205, 205) gives an empty plate. A charge of (100, 0, 0) or (0, 80, 0) on sable vanishes. No ruling can restore them.
- **With no paper in the scan,** azure that's faded and yellowed, (72, 91, 120), is hatched as sable.
- **A purple stripe of up to 4 pixels between red and blue** is absorbed at 30% fading and 50% yellowing, even if it's sharp.
- **The row that README.md advises for a flesh color makes faded red doubtful.** With `carnation f0bea0 upright bend`, a field of gules faded by 30%, (217, 98, 105), is listed. A sky blue row does the same to azure, and a gray one to sable. The definition of a clear match allows it, but NOTES.md names only off-white and pale gold as limits on rule 9.
- **Ink that hasn't faded can outweigh the paint.** A white field with a sable edge of 3 pixels makes that same red, in columns and rows 40 to 59, doubtful. Without the edge it's gules.
- **A named spacing that doesn't fit blanks the area,** as NOTES.md's open question says. The list says only "too small to hatch as gules", and not that the ruling is the cause.

The tool also refuses a file of rulings that starts with a byte order mark. If a file's lines end in a bare CR and the first is a comment, it silently skips them all.

## 2027-01-08, a second review, at 412e8a6
The code is as it was for the first review, so bugs 1 to 4 stand. Tried through a Rust caller:
- Some 100,000 drawn scans with a known answer: runs of stripes, lozenges, waves and outlined charges, small charges and dust beside borders and lines, fresh shades near each row, and two paints of one tincture in six layouts.
- Four other tables at 25 ages, aged ties with grain, options changed one at a time, and wider fringes with options to match.
- Blur in linear light, sharpening, a model of JPEG, and a channel that's a pixel out of line. The last three can add a few listed scraps. Grain of 20 is read rightly, and at 30 it can add false lines.
- Arguments that are out of range, which are refused, and eight threads at once, which agree.
- 28 megapixels, mostly bare paper, with grain of 12: 8 s, or 73 s with the options scaled up eight times.

Each case below was reproduced with the catalog tool. *Field*, *charge* and *blurred* mean what they do above.

### Bugs, worst first
**5. A fresh, dull green is hatched as sable, and a black charge on it vanishes.**
- Input: a field of (60, 105, 75) with a sable charge.
- Right: a vert field and a sable charge, by rule 6, or at least a listing. The green is 42 from vert and 109 from sable, it's far from gray, and nothing in the scan has faded. NOTES.md excuses only a paint that's alone on white.
- Seen: `0 of 2 areas flagged`, and exactly the plate of a bare sable field. The plate reports 25% fading. No ruling can bring the charge back.
- With a gules or azure charge the field is sable too, and so is a charge of that green on a gold of (255, 215, 0). Nothing is listed. With an or charge the field is vert.
- It's rare. Of 3,436 drawn pairs of fresh shades, with each level within 30 of its row's, 3 had a green or a purple hatched as sable, and 8 had one listed as doubtful.

**6. A thin colored stripe is printed as a black line if it runs into a larger part of its own tincture.**
- Input: an azure field, with or in rows 10 to 49, and in columns 48 to 51 from there down to row 89.
- Right: the stripe is left open between two outlines, or is listed. SPEC.md keeps small charges readable, and by rule 10 a plainly colored one is never printed as a drawn line. If it starts a pixel lower, it's open and listed as too small.
- Seen: `0 of 4 areas flagged`. The stripe is solid black, and the plate is exactly the one that a black stripe gives. `49 70 is or at 4` leaves it black. So are stripes of 4 by 260 pixels on a shield that's 300 wide.
- This meets the proved rule on where outlines lie, and rule 12, which speaks only of a whole area. So those rules permit what rule 10 forbids.

**7. Two paints of one tincture are merged in two common layouts, with nothing listed.**
- Input: a blurred, quartered field, which is (0, 94, 190) at the top left and bottom right, and otherwise azure. Or a sharp or field with a canton of (240, 190, 110) in columns and rows 10 to 22.
- Right: the odd paint is outlined and listed. Each meets all four conditions under "Two paints of one tincture", and README.md excuses a narrow margin or a small square only with grain or a second pass of blur.
- Seen: `0 of 2 areas flagged`. The quarters give the plate of a bare azure field, and are lost on a scan of 600 by 600 too.
- Both are near a limit. Blurred once, quarters were lost when the paints were 41 to 43 apart, and halves never were. The canton is kept at 14 pixels, or in the middle of the field.

**8. White dust near the edge of a sable field leaves a black blot.**
- Input: a sable field, with white in columns 14 to 15 and rows 50 to 53.
- Right: the plate of the bare field, as when the speck is in the middle. README.md says that sharp dust of up to 8 pixels is absorbed.
- Seen: `0 of 3 areas flagged`, and a solid blot in columns 10 to 14 of those rows. Two such specks that are 4 pixels apart leave one in the middle of the field. It resembles bug 3.

### More known gaps, for the owner to decide
README.md or NOTES.md allows the first three, and doesn't rule out the last two.
- **A narrow limb of a hatched area can show no pattern, and so read as argent, with nothing listed.** Take an or field with azure in columns 10 to 49, and from there to the edge in rows 47 to 57. That bar of 11 pixels is blank between its borders, since an area only has to hold its spacing somewhere.
- **Yellowing can settle a tie.** A pink charge of (227, 142, 147) on gules is doubtful on white paper. Fully yellowed, it's (205, 116, 94) on (180, 25, 26), with paper of (230, 209, 163), and is dotted as gold with nothing listed.
- **Two rows for one tincture compete.** With `gules a01428 upright` added, a field of (180, 25, 40) is left blank as "doubtful, between gules and gules".
- **Two listed paints can be one area when they're well over 20 apart,** up to 39 if sharp and 58 if blurred. A charge of (129, 81, 39) on a field of (134, 120, 42) is listed as one doubtful field, and no ruling can part them.
- **The tool overwrites whatever its third argument names.** `catalog scan.ppm tinctures.txt rulings.txt`, with the plate forgotten, replaces the rulings with a plate and exits with 0. It will overwrite the scan too.
