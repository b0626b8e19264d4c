# Hatching
Printed heraldry shows colors as patterns, with dots for gold, upright lines for red, and so on. This is a library for Rust programs that turns a color scan of a coat of arms into such a picture, in black and white.

You give it the pixels and your own table of colors and patterns. It allows for faded paint and old paper, finds each painted area, outlines it and fills it with its pattern. It leaves an area blank and lists it if it's too small for its pattern, or if its color is in doubt. You can then say what that area is, and print again. The library is written in Stet and never touches a file. A small command-line tool comes with it.

## Words used here
A *tincture* is one of heraldry's colors. The *field* is the background of a shield, and a *charge* is a figure that's painted on it, such as a star or a *roundel*, which is a disc. These are the usual tinctures, and the patterns that the tool's table gives them:

| Tincture | Color | Pattern |
|-|-|-|
| argent | white or silver | blank |
| or | gold or yellow | dots |
| gules | red | upright lines |
| azure | blue | level lines |
| vert | green | lines that fall from the top left, called `bend` |
| purpure | purple | lines that fall from the top right, called `bend-sinister` |
| sable | black | upright and level lines, crossed |

The library has a few words of its own:
- The *plate* is the black-and-white picture that it makes.
- An *area* is one connected patch of a paint, or of the paper. To *hatch* it is to fill it with a pattern, and the *spacing* is the step in pixels from one line or dot to the next.
- An area is *doubtful* if it's about equally close to two colors, and *unmatched* if it's like none. Those areas, and the ones that are too small, are *listed*, or *flagged*, for you to look at.
- A *ruling* is your decision about an area.
- A *drawn line*, or *ink*, is a thin black line that the painter drew. A *fringe* is the band of mixed color that blur leaves between two paints.
- A color such as (200, 30, 40) gives its *levels* of red, green and blue, from 0 to 255. The distance between two colors is the straight one between those points, so black is 441 from white.

## Try it
The catalog tool in hosts/rust reads a scan and a table, and writes a plate. You need `stet` and Rust's `cargo`. Run these commands from the top of this project. The first builds the library, the second paints a worn shield to work on, and the third hatches it.

```sh
stet build --lib rust hatching.stet -o dist/rust
cargo run -q --manifest-path hosts/rust/Cargo.toml --example sample > dist/scan.ppm
cargo run -q --manifest-path hosts/rust/Cargo.toml -- dist/scan.ppm hosts/rust/tinctures.txt dist/plate.pbm
```
```
3 of 24 areas flagged
(463, 111) to (481, 128): too small to hatch as or, at 471 120
(72, 252) to (153, 332): doubtful, between or and gules, at 112 291
(459, 257) to (469, 267): too small to hatch as or, at 464 262
```

The plate is now in dist/plate.pbm, which is a PBM picture. Each line of the list gives the corners of a box around an area, what's wrong with it, and a pixel in it to rule on. Write your rulings in a file, name it as a fourth argument, and print again.

```sh
cat > dist/rulings.txt <<END
# The doubtful roundel is gold.
112 291 is or

# The tiny one is a stain, and so is the dark ring around it.
464 262 joins 470 262
470 262 joins 480 262
END
cargo run -q --manifest-path hosts/rust/Cargo.toml -- dist/scan.ppm hosts/rust/tinctures.txt dist/plate.pbm dist/rulings.txt
```
```
1 of 22 areas flagged
(463, 111) to (481, 128): too small to hatch as or, at 471 120
```

The tool only overwrites an earlier plate or an empty file. If the plate's name is that of the table, or of any ordinary file that isn't empty and doesn't begin with `P4`, it names the file, exits with 1 and changes nothing.

## The table
Each line of the table is a *row*, with a name, the color of the fresh paint in hexadecimal, and a pattern. This is the row for red in hosts/rust/tinctures.txt:

```
gules    c81e28  upright
```

A pattern is `blank`, `solid`, `dots`, or lines in one or two of the directions `upright`, `level`, `bend` and `bend-sinister`. The paper around the shield is an area like any other, so the table should have a white. If a shield has another color, such as flesh or orange, give it a row too. But leave out rows that you don't need, since a pale one can be mistaken for faded paint.

## How to scan
- **Leave a margin of bare paper,** at least 12 pixels wide. The library judges the age of the paper from it.
- **Crop off whatever is around the paper,** such as the scanner's white lid. Don't use a black backing, which hides the fading.
- Make the shield some 300 to 1,000 pixels wide, which suits the default options. For a finer scan, call the library with its lengths scaled up.
- Scan as sharply as you can, since blur is what loses thin lines and tiny charges.
- For the tool, save the scan as a binary PPM file (P6), with levels from 0 to 255.
- **Compare each plate with its painting.** Some mistakes aren't listed, and "Limits", at the end of this file, gives the known ones.

## Call it from Rust
Build the crate as above, or with `stet release` in place of `stet build` to ship it. Add `stet_hatching = { path = "dist/rust" }` to your dependencies.

```rust
use stet_hatching::{hatch, hatch_ruled, Direction, Options, Pattern, Rgb, Ruling, Tincture, Verdict};

fn main() -> Result<(), Box<dyn std::error::Error>> {
    let table = [
        Tincture { color: Rgb { red: 255, green: 255, blue: 255 }, pattern: Pattern::Blank },
        Tincture { color: Rgb { red: 240, green: 200, blue: 40 }, pattern: Pattern::Dots },
        Tincture { color: Rgb { red: 200, green: 30, blue: 40 }, pattern: Pattern::Lines(Direction::Upright) },
    ];

    // A scan of 40 by 60 pixels, which is faded red above and orange below.
    let rgb = [[216, 97, 104].repeat(40 * 30), [225, 150, 95].repeat(40 * 30)].concat();
    let plate = hatch(40, 60, &rgb, &table, &Options::default())?;

    // plate.pixels has a byte for each pixel, which is 0 for black or 255 for white.
    for &index in &plate.flagged {
        let area = &plate.areas[index];
        println!("{:?} in {:?}", area.treatment, area.bounds);
    }

    // We know that the orange is gold, which is row 1.
    let point = plate.areas[plate.flagged[0]].point.clone();
    let rulings = [Ruling { point, verdict: Verdict::Tincture { row: 1, spacing: None, all: false } }];
    let ruled = hatch_ruled(40, 60, &rgb, &table, &Options::default(), &rulings)?;
    assert!(ruled.flagged.is_empty());
    Ok(())
}
```

Lengths in the options are in pixels. The tool always uses the defaults.

| Option | Default | Meaning |
|-|-|-|
| `spacings` | 8, 6, 4 | The steps that a pattern may have. Each has to be at least twice `line_weight + 1`. |
| `line_weight` | 1 | The thickness of a pattern's lines. Dots are one pixel wider. |
| `outline_width` | 2 | The thickness of the outlines. |
| `fringe_width` | 3 | A band this wide is absorbed if it's a mixture of the colors on each side. |
| `pen_width` | 4 | A black line up to this wide is printed as a line, and not hatched. |
| `speck_size` | 8 | An area of at most this many pixels is absorbed as dust. |
| `doubt_margin` | 25 | An area is doubtful if a second color is at most this many percent farther than the nearest. |
| `tolerance` | 100 | An area is unmatched if every color is farther than this. |
| `allow_for_age` | true | Whether to estimate the scan's fading, yellowing and darkening, and age the table to match. |

## Rulings
`hatch` makes the *first plate*. `hatch_ruled` makes that too, and then prints it again as you've ruled. A ruling points at a pixel, by its column and then its row, counted from 0, and covers the area that holds it on the first plate.

| In the tool | `Verdict` | What it does |
|-|-|-|
| `112 291 is or` | `Tincture` | The area is printed as that row by the usual rules, so it may be too small. It stays apart from a neighbor of the same tincture. |
| `60 50 is gules at 6` | `Tincture`, with `spacing: Some(6)` | The same, but at that spacing, in place of the one that the library would choose. |
| `14 14 ink` | `Ink` | The area becomes a drawn line, however wide. |
| `30 50 joins 60 50` | `Joins` | The area becomes part of the second one, with which it has to share a side on the first plate. The whole has the second's color and point, and its ruling or reading. Joins may form chains. |

An *is* or an *ink* may end with `all`. It then also covers every area whose color is within 20 of that area's, and that's of the same sort on the first plate: listed, a drawn line, or neither. A ruling that points at an area beats any that reach it only by `all`. The order of rulings doesn't matter, and those that agree are harmless. They're compared as they're written, so two *is* rulings agree only if they name the same row, and either the same spacing or none.

A spacing comes just after the name, as in `20 50 is gules at 4 all`, and has to be one of those in the options, which in the tool are 8, 6 and 4. It's part of the ruling: it goes wherever `all` reaches, is beaten along with the rest, and applies to whatever is joined to the area. **An area that can't hold the spacing that you name is left blank, and listed as too small,** even if a closer one would fit. The list doesn't say that your ruling is the cause. To even out two sides that came out at 6 and at 8, name 6.

Outlines, rooms, spacings, bounds, pixel counts and the list are worked out afresh. So an area that isn't ruled keeps its shape, color and reading, but can get another spacing, or become too small. An area's `is_ruled` says whether a ruling covers it or something joined to it. Its `point` is the middle of its largest square on the first plate, ignoring outlines. Of equal squares that's the topmost and then the leftmost, and halves are rounded down.

The call fails with a `Refusal`, which gives the reason and the position of a ruling at fault, counted from 0, if:
- a pixel is outside the scan, or a row isn't in the table
- a spacing isn't among those in the options, or is named for a row whose pattern is blank or solid
- a join's areas are the same, or share no side
- joins form a circle
- two rulings disagree about an area, and neither is beaten. That names both, and the area's point.

In the tool's file, blank lines and lines that start with `#` are skipped, as is a UTF-8 byte order mark at the start of it or of the table. Lines have to end in LF or CR LF. With bare CRs the file is all one line, and if that starts with `#`, every ruling is silently skipped. A name means the first row that has it. On a refusal, an unknown name or a malformed line, the tool gives the line's number, exits with 1 and writes no plate.

## What's proved
Stet's prover has shown that the rules in this section hold for every input.

The proofs start from the areas that the library found and the age that it estimated. **Finding those is only tested.** A charge that's merged with its field, or misread because the age is wrong, can be printed wrongly and not be listed. "Limits" gives the cases that are known.

### Printing
On every plate that `hatch` returns:
- The plate is as large as the scan, and every pixel is pure black or pure white.
- No pattern spills: a pixel is black exactly when it's on an outline or its own area has ink there.
- Areas of the same tincture and spacing line up, and each pattern repeats evenly.
- Wherever two areas share a side, at least one of the two pixels is black.
- The outlines are exactly what a round pen covers along each border, `outline_width` deep into the roomier area. There's none if the other area is solid black.
- An area's `room` is the side of the largest square that fits in it, clear of the outlines.
- Dots and lines get the widest spacing that fits in the room three times. If none does, the area is too small.
- A solid tincture is never too small, and a blank one is exactly when it has no room at all.
- A doubtful, unmatched or too small area is listed once and has no ink but outlines, and nothing else is listed.
- An area that outlines cover completely is listed, unless it's a drawn line or its pattern is solid.
- An area's `point` is one of its own pixels, and is the one that "Rulings" describes. No area is marked as ruled.

### Reading colors
An area's color is a *clear match* for a row of the table if all of this is so:
- The row is within `tolerance`, and every other row is farther by more than `doubt_margin`. Each row is measured at the nearest of three stages: unfaded, half as faded as the scan, and as faded as the scan. All three are yellowed and darkened as the scan is.
- If the color lies between this row and another, with both unfaded or both as faded as the scan, the other is farther by that margin there too.
- If the color is gray, the row has no hue. Both words are defined under "Gray".

On every plate that `hatch` returns:
- An area's `color` is the mean of one or more of its own pixels, after a smoothing that moves no level by more than 40.
- An area is read as a tincture only if it's a clear match. So one that's about equally close to two gets neither, and a gray one never gets a hue.
- A clear match is read as its tincture, unless it's a drawn line or an *odd shade*, which is listed as unmatched, naming the row. An odd shade isn't gray, is more than 40 from the row, and shares a side with another clear match for that row. The two are more than 40 apart, and each holds a square that's wider than two pens and a fringe, which is 11 pixels by default.
- No drawn line holds such a square, and with a `pen_width` of 0 there are none.
- An area that's a clear match for a hue, and within 30 of it, is a drawn line only if it touches a lighter area of that tincture, as a faint line on a field does.
- With `allow_for_age` off, no fading, yellowing or darkening is allowed for.

If a scan has aged by the library's own formula, and its yellowing and darkening are estimated exactly, a neutral gray always counts as gray, and a color with a hue that has faded by up to 40% never does.

### Ruled plates
On every plate that `hatch_ruled` returns, compared with the first plate:
- Every ruling is obeyed wherever it isn't beaten. If it names a spacing, the area is hatched at that one if it fits three times, and is too small otherwise.
- The age is the same, no area is split, and areas become one only by joins. The whole has the color and point of the area that its chain ends at, and that area's ruling or reading.
- An area is marked as ruled exactly when a ruling covers some part of it.
- An area that isn't ruled keeps its shape, color and reading. Its outlines and spacing can still change, and it can become too small.
- The rules under "Printing" hold, apart from the last, and a named spacing takes the place of the widest. No spacing is too tight for the line weight.
- Naming a spacing changes no shape or outline, and no pixel outside the areas that it applies to.

### Refusals
Both calls report a `Problem` exactly when the number of bytes is wrong, the table is empty, or the spacings are missing or too tight. Otherwise `hatch_ruled` refuses exactly when the rulings have one of the faults under "Rulings", and the rulings that it names have the fault that it gives.

## What's only tested
These things are tested on many scans, but aren't proved:
- The right areas are found. Charges keep their shapes, a doubtful paint gets an area of its own, two paints of one tincture are parted at an edge, and fringes, grain and specks are absorbed. The proofs would allow a plate that's all one area.
- A thin stripe of a larger area is split off. What's proved of outlines that cover an area is only about whole areas.
- The right pixels, such as blur and dust, are left out of an area's color.
- Paint is told from drawn lines, beyond the two rules on those above. The proofs don't say that any line is found, or that it's even.
- The age is estimated well, and the formula that ages the table is right, so that faded paint is read as its own color.
- The library is right about which colors have a hue, which are gray, and when one lies between two others.
- An area with no clear match is rightly called doubtful or unmatched, and the right rows are named.
- An area's bounds and pixel count are right, and each pattern looks as it should at each line weight.
- Rulings give an identical plate in any order, and a ruled plate's areas keep their order.
- No input makes the library panic. Indexes and sums are checked at run time, and a panic reaches Rust as an error.
- The catalog tool reads, writes and reports as this file says.

The test scans are painted by a program. It fades them by up to 40%, yellows them, darkens some by up to a tenth, blurs them up to twice over 3 by 3 pixels, and adds grain of up to 12 levels. It ages them with its own code, but by the same idea of aging as the library's. No real scan has been tried.

## Limits
These sections say what the library decides by itself, and where it goes wrong. A ruled area is the only exception to them. *Blurred once* means one pass of blur over 3 by 3 pixels, and *grain* is the most that noise adds to a level or takes from it.

### Paint or ink
A stroke that's up to `pen_width` wide, and darker than what's on both sides of it, may be one of the painter's lines. It's taken for ink only if its color is within 25 of a mixture of black and the ground that it lies on. Even then it's paint if one of the table's hues on that ground is a closer match, unless the stroke is gray, or so faint that it would be read as its ground.

Blurred ink hardly darkens a red, blue, green or purple. So a faint stroke counts too, if it's duller than its ground and at least three times `pen_width` long. Where lines run together into a patch that's wider than two pens and a fringe, as a fine mesh does, that patch is read as paint, by its mean color.

That's the limit for a stroke that's too thin and blurred to tell. In practice, with the default options, on a field of any tincture but black:
- On a single field, a black line of 2 to 4 pixels is printed and not listed in every test, with up to 40% fading, any yellowing, blur and grain. Blur can thicken it.
- Beside red, blue, green or purple, an upright or level line of 2 to 4 pixels is even and whole at any age, if it's blurred at most once and the grain is 6 or less. That includes the line between the field and the paper, though there about one in 1,500 lines of 2 pixels has a nick or a gap. Blurred twice, one of 2 or 3 pixels there can be uneven, have gaps or vanish. A line that slopes, or whose edge falls partway across a pixel, can still be burred.
- One of 1 pixel is hardly ever listed: with heavy fading, blur and grain, about one scan in 1,000 has a scrap of it that looks just like a tiny charge. It's whole if it's sharp, or blurred once with no grain. Otherwise it can have gaps, and on a dark field it can vanish.
- A scrap of a blurred line may be listed where two meet at a sharp point, or, mostly if it's blurred twice, where it runs between two colors.
- Ink may be as pale as your table's black, up to 404040. If that's paler than 232323, a blurred line on a dark field can have gaps or be listed.
- A colored charge that's 3 pixels wide is never ink in any test, though with the worst wear, one of 3 by 3 can turn gray and be printed as a dot. So can blurred checks of 3 or 4 pixels, such as blue and gold, and red and blue ones can be hatched as purple. A blurred one of 1 or 2 pixels may be taken for ink, or for its ground.
- Even a sharp stripe of 2 pixels can vanish, unlisted, on a black field. A gold one does if it runs within 4 pixels of a wider gold charge.
- Where the painter has drawn around a charge or along it, blur can merge up to some 5 pixels of paint with the line. An outlined stripe of 6 is paint in every test. A narrower one can fall to pieces, so a worn red ring of 3 pixels between pen lines may be listed as many scraps.
- A blurred gray or black stroke can count as ink when it's up to 2 pixels wider than `pen_width`.

The thin parts of a black field or charge may be printed as lines.

### Small charges and dust
In the tests, a sharp charge of 3 by 3 pixels or more keeps its exact shape, on any single field. A blurred one keeps it to within a pixel for each pass of blur, which can take the tips off a star. There are limits:
- A charge of just 3 by 3 that's blurred twice can be lost, if neither it nor its field is white or gold.
- Across the border between two fields, a charge can be lost if it's under 5 pixels and blurred once, or under 6 and blurred twice. For a blurred purple between red and blue, that's under 8. On an aged scan, a long purple stripe of up to 4 pixels between those two can be absorbed even if it's sharp.
- Blur mixes a small charge with its field, and it may then be listed as doubtful. One of under 6 pixels may be listed in pieces, and one of under 5 as the mixture, such as purple for blue on red.
- With heavy fading or grain, any blurred charge of 3 by 3 can be lost, about once in 2,500 scans.

A charge that's doubtful or unmatched on a sharp scan is still an area of its own when it's blurred once, if it holds a square of 8 pixels and is more than 40 from its field. It's read by the color of its middle. About one in 2,000 drawn charges is lost all the same, since it's within a few levels of a limit:
- If two ages explain a scan about equally well, blur can tip the estimate, and the charge may then be a clear match for its field's tincture. Grain can do that too, or move the charge's color: with grain of 6, about one in 50 is lost.
- A charge that's listed only as an odd shade has the limits under "Two paints of one tincture".
- Across the border between two fields, one that's like their blur may need more than 8 pixels.

Sharp dust of up to `speck_size` pixels is absorbed. But on a black field, white dust that's within 4 pixels of the edge or of another speck can leave a solid black blot, which isn't listed.

Dust of up to 2 by 2 that's blurred once or twice is absorbed too, if it's 250 or more from its field in color, and the grain is 3 levels or less. That covers black on fresh white or gold, and white on fresh red, blue, green or purple. With grain of 8, about one such speck in 70 is kept. Blurred dust that's fainter or larger can look just like a tiny charge, and then the charge wins: it's outlined and listed, or printed as a dot.

### Thin stripes
An outline lies in the roomier of two areas, so it could cover a thin stripe that runs into a larger part. If a stripe is at least 3 pixels wide, and would be black for 12 pixels or more of its length, it's made an area of its own. Its outlines then lie in its neighbors, and it's left open and listed as too small. If a neighbor is as thin, it may stay covered, and is listed. A white one is only listed if it's covered. The larger part keeps its tincture, and gets an outline across the stripe's end.
- That also goes for a stripe whose outlines leave room only for a line of its pattern. It doesn't go for a black stripe, or for one of a doubtful or unmatched area, which is listed as a whole.
- A somewhat shorter stripe or tip may be split off too, and with outlines of 4 pixels or more, so may a sharp corner. Blur can shorten a stripe by a pixel or two.
- The neighbors lose some room to the outlines, so they can get a closer spacing, or become too small. Two parts that a stripe links are each measured alone.
- A stripe of 1 or 2 pixels that runs into a larger part may still be black, and isn't listed.
- A wider limb stays part of its area, which only has to hold its spacing somewhere. So a bar of 11 pixels can fall between two lines of its pattern and look white, and it isn't listed.
- **Rulings don't split areas, so check the stripes near what you rule on.** One is black and unlisted if you join it to its larger part, or give a tincture to a doubtful area that it's part of. So is one between drawn lines, if you rule those to be paint.

### Two paints of one tincture
A flesh-colored or orange charge can be near enough to gold to be read as gold, and on a gold field a scan can't say whether it's a charge or shading. **Give any such color a row of its own in your table,** though that has a cost, which is under "Rows that compete". Without such a row, two paints that touch stay two areas, with an outline between them, only if all of this is so:
- Both would be read as the same row.
- They meet at an edge, sharp or blurred, and are more than 40 apart on the scan.
- Each holds a square that's wider than two pens and a fringe, so 12 pixels by default.
- At least one is more than 40 from that row, measured as for `tolerance`, and isn't gray.

Each that's more than 40 from the row, and isn't gray, is then left blank and listed as unmatched, naming that row. So light blue on white and dark red on black are listed, and so is a large colored stain, which you can join to its field by a ruling. Gradual shading, a smaller patch and a gray or faint stain of any size are one area with the paint that they lie on, and aren't listed. An unusual shade with no such neighbor gets its tincture, even if there's only a drawn line between the two.

An edge may be as soft as `fringe_width`, which by default covers a scan that's blurred twice. With the default, a color that changes evenly by 3 or less in each pixel is shading, and what's in between may be taken for either. A wider fringe lowers that rate. There are other limits, and some of them merge two paints that meet all four conditions, with nothing listed:
- The paper has to hold that square too. **Leave a margin of 12 pixels or more,** or a pale field is one area with it.
- A white lid isn't parted from the paper inside it. So neither is a paint that's within 10 of yellowed paper, if the white around it reaches the edge of the scan and is less than about eight times as large.
- The edge has to go all along the border. A charge that shades into its field anywhere is one paint with it, and so, rarely, is one that's blurred twice and barely 40 from its field.
- A paint is judged by its mean color, which blur and grain can move by a few levels. If that's close to being doubtful, the charge may be listed as doubtful, or only in scraps.
- Quarters that are only 41 to 43 apart can be merged by one pass of blur, however large they are.
- A square in the corner of its field may need 14 pixels, even on a sharp scan.
- Wear rounds corners, so with grain or a second pass of blur, a square charge may need 16 pixels. So may one that's blurred once and barely 40 from its field. A blurred one needs some 5 more than `fringe_width`, however thin the pen.

### Rows that compete
- A pale row competes with the faded paint of a stronger one. With a row for flesh color, red that has faded by 30% is doubtful. A sky blue row does the same to blue, and a gray one to black. Blue that has faded by 40% can be hatched as the sky blue, unlisted.
- Two rows for one tincture compete too, so a red between two rows for gules is listed as "doubtful, between gules and gules". Two rows with the same color make that color doubtful, whatever their patterns.
- Two doubtful or unmatched paints that touch can be listed as one area if they're blurred and less than about 30 apart. No ruling can part them.

### Age
The yellowing is judged from the bare paper, so leave some in the scan. Without any, blue on very yellow paper can be hatched as black. A white lid or background may show around the paper, if it's less than about eight times as large, but it's safer to crop it off. The fading is judged from most of the paint, so a charge that has faded much more than the rest may not be known. A large patch of that kind, with an edge against fresher paint of its own tincture, is listed until you rule on it.

Paint can be misread even with paper in the scan:
- A black backing around the paper hides the fading. Faded red or blue is then listed as doubtful, or may be hatched as a paler row of your table, unlisted.
- Ink that hasn't faded can outweigh the paint, so a black edge of 3 pixels around a white field can make a faded red charge doubtful.
- Rarely, a fresh but dull green or purple is taken for faded black, unlisted. A field of (60, 105, 75) with a black charge is hatched as all sable, and no ruling can bring the charge back.
- Yellowing can settle a doubt. A pink of (227, 142, 147) on red is doubtful on white paper, but on fully yellowed paper it's dotted as gold, unlisted.

Paper may be anything from white to a full yellowing of (230, 209, 163), and up to a tenth darker than any of those in each of red, green and blue. So the darkest is (207, 188, 147), and the darkest gray is (230, 230, 230). The plate's `aging` gives the yellowing, and the `darkening` of each level in percent. On paper that's darker still, blue can be hatched as black, and the paper as gold, with nothing listed.

Darkened paper inside a white lid looks just like a pale field on white paper. It's taken for paper if the paints on it have darkened to match, or if it's more than eight times as large as the white. So a sheet that has only black on it, or nothing, may be read as paint unless you crop off the lid. And a pale field that has the color of such paper can be taken for it, unlisted, if its charges happen to be darker than the table's.

### Gray
A scan can't say what a gray once was, so a gray area is never given a tincture that has a hue. If such a tincture is the nearest, the area is left blank and listed, as unmatched or doubtful. It can still be read as white, black or a gray row of your table. But a gray that's alone on white can be explained as faded black, so even with a row of (128, 128, 128), a gray of (138, 138, 138) there is listed as doubtful.

An area is gray if its red, green and blue are within 20 of each other once the paper's yellowing and darkening are taken out. A row of the table has a hue if its red, green and blue span 40 or more, so an off-white or a blue-black has none.

### Size and speed
A side can be up to 65,535 pixels. A shield of 600 by 720 takes 0.2 s, and one of 32 megapixels about 17 s and 750 MB. One that's covered in odd shades of a tincture takes about twice as much of each, and pure noise four or five times.

Printing again adds about 15% to a shield's time. Each ruling with `all` is compared with every area, so 10,000 of them on 160,000 areas add about 11 s.
