//! Runs the built tool with a file of rulings, on sharp scans of 100 by 100.

use std::{fs, path::Path, path::PathBuf, process::Command};

const TABLE: &str = include_str!("../tinctures.txt");
const SABLE: [u8; 3] = [20, 20, 20];

/// A color, and the first and last of its columns and rows.
type Square = ([u8; 3], usize, usize);

const ORANGE_ON_AZURE: [Square; 2] = [([30, 70, 170], 10, 89), ([220, 115, 40], 35, 64)];
const SPOTS: [Square; 4] = [(SABLE, 10, 19), (SABLE, 25, 34), (SABLE, 40, 49), (SABLE, 60, 89)];

/// A folder with a scan and a table in it.
struct Desk(PathBuf);

impl Desk {
    fn new(test: &str, squares: &[Square], table: &str) -> Desk {
        Desk::painted(test, table, |x, y| {
            let top = squares.iter().rfind(|(_, from, to)| *from <= x.min(y) && x.max(y) <= *to);
            top.map_or([255; 3], |square| square.0)
        })
    }

    fn divided_field(test: &str) -> Desk {
        Desk::painted(test, TABLE, |x, y| match (x, y) {
            (30..=31, 10..=89) => SABLE,
            (10..=89, 10..=89) => [200, 30, 40],
            _ => [255; 3],
        })
    }

    fn painted(test: &str, table: &str, color_at: impl Fn(usize, usize) -> [u8; 3]) -> Desk {
        let mut scan = b"P6 100 100 255\n".to_vec();
        scan.extend((0..100 * 100).flat_map(|at| color_at(at % 100, at / 100)));
        let folder = Path::new(env!("CARGO_TARGET_TMPDIR")).join("rulings").join(test);
        fs::create_dir_all(&folder).unwrap();
        fs::write(folder.join("scan.ppm"), scan).unwrap();
        fs::write(folder.join("table.txt"), table).unwrap();
        Desk(folder)
    }

    /// Returns what the tool printed and the plate that it wrote, or else its complaint. Then it has to
    /// have exited with 1, and written no plate.
    fn run(&self, rulings_file: Option<&str>) -> Result<(String, Vec<u8>), String> {
        let plate = self.0.join("plate.pbm");
        if plate.exists() {
            fs::remove_file(&plate).unwrap();
        }
        let output = Command::new(env!("CARGO_BIN_EXE_catalog"))
            .args(["scan.ppm", "table.txt", "plate.pbm"])
            .args(rulings_file)
            .current_dir(&self.0)
            .output()
            .unwrap();
        if output.status.success() {
            return Ok((String::from_utf8(output.stdout).unwrap(), fs::read(plate).unwrap()));
        }
        assert!(output.status.code() == Some(1) && output.stdout.is_empty() && !plate.exists(), "{output:?}");
        Err(String::from_utf8(output.stderr).unwrap())
    }

    fn rule(&self, rulings: impl AsRef<[u8]>) -> Result<(String, Vec<u8>), String> {
        fs::write(self.0.join("rulings.txt"), rulings).unwrap();
        self.run(Some("rulings.txt"))
    }
}

#[test]
fn a_listed_area_is_ruled_on_at_its_point() {
    let desk = Desk::new("listed", &ORANGE_ON_AZURE, TABLE);
    let first = desk.run(None).unwrap();
    assert_eq!(
        first.0,
        "1 of 3 areas flagged\n(35, 35) to (64, 64): doubtful, between or and gules, at 49 49\n"
    );
    assert_eq!(desk.rule("# a comment\n\n").unwrap(), first);

    let ruled = desk.rule("49 49 is or").unwrap();
    assert_eq!(ruled.0, "0 of 3 areas flagged\n");
    assert_eq!(desk.rule("35 35 is or\r\n  #again\r\n\t64  64 is or\r\n").unwrap(), ruled);

    let gold_on_azure = [ORANGE_ON_AZURE[0], ([240, 200, 40], 35, 64)];
    assert_eq!(Desk::new("painted", &gold_on_azure, TABLE).run(None).unwrap(), ruled);
}

#[test]
fn a_ruled_area_may_be_too_small() {
    let squares = [([240, 200, 40], 10, 89), ([20, 30, 90], 20, 49), ([138; 3], 60, 69)];
    let (printed, _) = Desk::new("small", &squares, TABLE).rule("30 30 is azure\n65 65 is vert").unwrap();
    assert_eq!(printed, "1 of 4 areas flagged\n(60, 60) to (69, 69): too small to hatch as vert, at 64 64\n");
}

#[test]
fn a_name_means_the_first_row_that_has_it() {
    let desk = Desk::new("names", &ORANGE_ON_AZURE, &format!("{TABLE}or 00ffff solid\nall ff00ff dots\n"));
    assert_eq!(desk.rule("49 49 is or").unwrap(), desk.rule("49 49 is all").unwrap());
}

#[test]
fn a_disagreement_names_both_lines() {
    let desk = Desk::new("spots", &SPOTS, TABLE);
    assert!(desk.rule("14 14 ink").unwrap().0.starts_with("2 of 5 areas flagged\n"));
    assert_eq!(desk.rule("14 14 ink all").unwrap().0, "0 of 5 areas flagged\n");
    assert!(desk.rule("14 14 ink all\n29 29 is gules").is_ok());

    let rulings = "# spots\n14 14 ink all\n\n29 29 is gules all\n";
    assert_eq!(
        desk.rule(rulings).unwrap_err(),
        "catalog: rulings.txt: line 2 and line 4 disagree about the area at 44 44\n"
    );
    assert_eq!(
        desk.rule(format!("{rulings}44 44 ink")).unwrap().0,
        "1 of 5 areas flagged\n(25, 25) to (34, 34): too small to hatch as gules, at 29 29\n"
    );
}

#[test]
fn a_bad_ruling_is_named_by_its_line() {
    let desk = Desk::new("bad", &ORANGE_ON_AZURE, TABLE);
    for (rulings, fault) in [
        ("49 49 is tenne", "names tenne, which isn't in the table"),
        ("49 100 ink", "has a pixel that's outside the scan"),
        ("-1 49 ink", "has a pixel that's outside the scan"),
        ("49 49 joins 50 50", "joins two pixels of the same area"),
        ("49 49 joins 0 0", "joins areas that share no side"),
        ("20 20 joins 49 49\n49 49 joins 20 20", "is in a circle of joins"),
        ("49 49 joins 20 20 all", "isn't a pixel and then"),
        ("49 49 is or # gold", "isn't a pixel and then"),
        ("49 49 is", "isn't a pixel and then"),
        ("49 4.9 ink", "isn't a pixel and then"),
        ("ink", "isn't a pixel and then"),
    ] {
        let complaint = desk.rule(format!("# a comment\n\n{rulings}\n")).unwrap_err();
        assert!(complaint.starts_with(&format!("catalog: rulings.txt: line 3 {fault}")), "{complaint}");
    }
    assert!(desk.rule(b"# M\xfcller\n49 49 is tenn\xe9").unwrap_err().contains("line 2 names tenn"));
    assert!(desk.run(Some("missing.txt")).unwrap_err().starts_with("catalog: missing.txt: "));
}

#[test]
fn a_pixel_is_a_column_and_then_a_row() {
    let desk = Desk::new("wide", &[], TABLE);
    let row = [[30, 70, 170].repeat(60), [220, 115, 40].repeat(20)].concat();
    fs::write(desk.0.join("scan.ppm"), [b"P6 80 20 255\n".to_vec(), row.repeat(20)].concat()).unwrap();
    assert!(desk.run(None).unwrap().0.ends_with(", at 69 9\n"));
    assert_eq!(desk.rule("69 9 joins 50 0").unwrap().0, "0 of 1 areas flagged\n");
}

#[test]
fn a_named_spacing_evens_out_a_divided_field() {
    let desk = Desk::divided_field("even");
    let even = desk.rule("60 50 is gules at 6").unwrap();
    assert_eq!(even.0, "0 of 4 areas flagged\n");
    assert_ne!(even, desk.run(None).unwrap());
    assert_eq!(desk.rule("20 50 is gules at 6 all").unwrap(), even);
    assert_eq!(desk.rule("20 50 is gules at 6").unwrap(), desk.run(None).unwrap());
}

#[test]
fn an_area_that_cannot_hold_its_named_spacing_is_listed() {
    let (printed, _) = Desk::divided_field("narrow").rule("60 50 is gules at 8 all").unwrap();
    assert_eq!(
        printed,
        "1 of 4 areas flagged\n(10, 10) to (29, 89): too small to hatch as gules, at 19 19\n"
    );
}

#[test]
fn a_bad_spacing_is_named_by_its_line() {
    let desk = Desk::divided_field("spacings");
    for (rulings, fault) in [
        ("60 50 is gules at 5", "names a spacing that isn't among the spacings"),
        ("60 50 is gules at 0", "names a spacing that isn't among the spacings"),
        ("60 50 is gules at -6", "names a spacing that isn't among the spacings"),
        ("60 50 is argent at 6", "names a spacing, but that pattern has no spacing"),
        ("60 50 is gules at 6\n61 50 is gules at 4", "and line 4 disagree about the area at 60 38"),
        ("60 50 is gules at 8\n61 50 is gules", "and line 4 disagree about the area at 60 38"),
        ("60 50 is tenne at 6", "names tenne, which isn't in the table"),
        ("60 50 is gules at", "isn't a pixel and then"),
        ("60 50 is gules at six", "isn't a pixel and then"),
        ("60 50 is gules at all", "isn't a pixel and then"),
        ("60 50 is gules all at 6", "isn't a pixel and then"),
        ("60 50 is gules at 6 at 6", "isn't a pixel and then"),
        ("60 50 is at 6", "isn't a pixel and then"),
        ("60 50 ink at 6", "isn't a pixel and then"),
        ("60 50 joins 30 50 at 6", "isn't a pixel and then"),
    ] {
        let complaint = desk.rule(format!("# a comment\n\n{rulings}\n")).unwrap_err();
        assert!(complaint.starts_with(&format!("catalog: rulings.txt: line 3 {fault}")), "{complaint}");
    }
}

#[test]
fn a_row_may_be_called_at() {
    let desk = Desk::new("at", &ORANGE_ON_AZURE, &format!("{TABLE}at ff00ff dots\n"));
    assert_eq!(desk.rule("49 49 is at").unwrap(), desk.rule("49 49 is or").unwrap());
    assert_eq!(desk.rule("49 49 is at at 4").unwrap(), desk.rule("49 49 is or at 4").unwrap());
}
