//! Runs the built tool with a file of rulings, on sharp scans of 100 by 100.

mod common;

use common::*;

const SPOTS: [Patch; 4] =
    [square(SABLE, 10, 19), square(SABLE, 25, 34), square(SABLE, 40, 49), square(SABLE, 60, 89)];
const DIVIDED_FIELD: [Patch; 2] = [field(GULES), Patch { color: SABLE, columns: (30, 31), rows: (10, 89) }];

#[test]
fn a_listed_area_is_ruled_on_at_its_point() {
    let folder = Folder::painted("listed", &ORANGE_ON_AZURE);
    let first = folder.print().unwrap();
    assert_eq!(
        first.0,
        "1 of 3 areas flagged\n(35, 35) to (64, 64): doubtful, between or and gules, at 49 49\n"
    );
    assert_eq!(folder.rule("# a comment\n\n").unwrap(), first);

    let ruled = folder.rule("49 49 is or").unwrap();
    assert_eq!(ruled.0, "0 of 3 areas flagged\n");
    assert_eq!(folder.rule("35 35 is or\r\n  #again\r\n\t64  64 is or\r\n").unwrap(), ruled);

    let gold_on_azure = [field(AZURE), charge(GOLD)];
    assert_eq!(Folder::painted("painted", &gold_on_azure).print().unwrap(), ruled);
}

#[test]
fn a_ruled_area_may_be_too_small() {
    let squares = [field(GOLD), square([20, 30, 90], 20, 49), square([138; 3], 60, 69)];
    let (printed, _) = Folder::painted("small", &squares).rule("30 30 is azure\n65 65 is vert").unwrap();
    assert_eq!(printed, "1 of 4 areas flagged\n(60, 60) to (69, 69): too small to hatch as vert, at 64 64\n");
}

#[test]
fn a_pale_field_is_paper_if_it_is_joined_to_it_or_leaves_it_no_square_of_12() {
    let light_blue = [173, 216, 230];
    let folder = Folder::painted("pale", &[square(light_blue, 12, 87)]);
    assert_eq!(
        folder.print().unwrap().0,
        "1 of 2 areas flagged\n(12, 12) to (87, 87): like no color, but nearest to argent, at 49 49\n"
    );

    let white_plate = [b"P4\n100 100\n".to_vec(), vec![0; 13 * 100]].concat();
    let empty = Ok(("0 of 1 areas flagged\n".to_string(), white_plate));
    assert_eq!(folder.rule("49 49 joins 5 5"), empty);
    assert_eq!(Folder::painted("pale and wider", &[square(light_blue, 11, 88)]).print(), empty);
}

#[test]
fn a_thin_stripe_is_open_whatever_its_tincture_until_it_is_joined_to_its_larger_part() {
    let chief = Patch { color: GOLD, columns: (10, 89), rows: (10, 49) };
    let with_stripe = |color| [field(AZURE), chief, Patch { color, columns: (48, 51), rows: (50, 89) }];
    let listed_as = |name| {
        format!("1 of 5 areas flagged\n(48, 51) to (51, 89): too small to hatch as {name}, at 49 52\n")
    };

    let folder = Folder::painted("gold stripe", &with_stripe(GOLD));
    let (printed, plate) = folder.print().unwrap();
    assert_eq!(printed, listed_as("or"));
    assert_eq!(folder.rule("49 70 is gules"), Ok((listed_as("gules"), plate)));

    let (_, with_black_stripe) = Folder::painted("sable stripe", &with_stripe(SABLE)).print().unwrap();
    assert_eq!(folder.rule("49 70 joins 30 30"), Ok(("0 of 4 areas flagged\n".into(), with_black_stripe)));
}

#[test]
fn a_name_means_the_first_row_that_has_it() {
    let folder = Folder::new(
        "names",
        &scan_of(&ORANGE_ON_AZURE),
        &format!("{TABLE}or 00ffff solid\nall ff00ff dots\n"),
    );
    assert_eq!(folder.rule("49 49 is or").unwrap(), folder.rule("49 49 is all").unwrap());
}

#[test]
fn a_disagreement_names_both_lines() {
    let folder = Folder::painted("spots", &SPOTS);
    assert!(folder.rule("14 14 ink").unwrap().0.starts_with("2 of 5 areas flagged\n"));
    assert_eq!(folder.rule("14 14 ink all").unwrap().0, "0 of 5 areas flagged\n");
    assert!(folder.rule("14 14 ink all\n29 29 is gules").is_ok());

    let rulings = "# spots\n14 14 ink all\n\n29 29 is gules all\n";
    assert_eq!(
        folder.rule(rulings).unwrap_err(),
        "catalog: rulings.txt: line 2 and line 4 disagree about the area at 44 44\n"
    );
    assert_eq!(
        folder.rule(format!("{rulings}44 44 ink")).unwrap().0,
        "1 of 5 areas flagged\n(25, 25) to (34, 34): too small to hatch as gules, at 29 29\n"
    );
}

#[test]
fn a_bad_ruling_is_named_by_its_line() {
    let folder = Folder::painted("bad", &ORANGE_ON_AZURE);
    for (rulings, fault) in [
        ("49 49 is tenne", "names tenne, which isn't in the table"),
        ("49 100 ink", "has a pixel that's outside the scan"),
        ("-1 49 ink", "has a pixel that's outside the scan"),
        ("49 49 joins 50 50", "joins two pixels of the same area"),
        ("49 49 joins 0 0", "joins areas that share no side"),
        ("20 20 joins 49 49\n49 49 joins 20 20", "is in a circle of joins"),
        ("49 49 joins 20 20 all", "isn't a pixel and then"),
        ("49 49 is or # gold", "isn't a pixel and then"),
        ("49 49 is", "isn't a pixel and then"),
        ("49 4.9 ink", "isn't a pixel and then"),
        ("ink", "isn't a pixel and then"),
    ] {
        let complaint = folder.rule(format!("# a comment\n\n{rulings}\n")).unwrap_err();
        assert!(complaint.starts_with(&format!("catalog: rulings.txt: line 3 {fault}")), "{complaint}");
    }
    assert!(folder.rule(b"# M\xfcller\n49 49 is tenn\xe9").unwrap_err().contains("line 2 names tenn"));
    assert!(folder.print_afresh(Some("missing.txt")).unwrap_err().starts_with("catalog: missing.txt: "));
}

#[test]
fn a_pixel_is_a_column_and_then_a_row() {
    let row = [AZURE.repeat(60), ORANGE.repeat(20)].concat();
    let folder = Folder::new("wide", &[b"P6 80 20 255\n".to_vec(), row.repeat(20)].concat(), TABLE);
    assert!(folder.print().unwrap().0.ends_with(", at 69 9\n"));
    assert_eq!(folder.rule("69 9 joins 50 0").unwrap().0, "0 of 1 areas flagged\n");
}

#[test]
fn a_named_spacing_evens_out_a_divided_field() {
    let folder = Folder::painted("even", &DIVIDED_FIELD);
    let even = folder.rule("60 50 is gules at 6").unwrap();
    assert_eq!(even.0, "0 of 4 areas flagged\n");
    assert_ne!(even, folder.print().unwrap());
    assert_eq!(folder.rule("20 50 is gules at 6 all").unwrap(), even);
    assert_eq!(folder.rule("20 50 is gules at 6").unwrap(), folder.print().unwrap());
}

#[test]
fn an_area_that_cannot_hold_its_named_spacing_is_listed() {
    let (printed, _) = Folder::painted("narrow", &DIVIDED_FIELD).rule("60 50 is gules at 8 all").unwrap();
    assert_eq!(
        printed,
        "1 of 4 areas flagged\n(10, 10) to (29, 89): too small to hatch as gules, at 19 19\n"
    );
}

#[test]
fn a_bad_spacing_is_named_by_its_line() {
    let folder = Folder::painted("spacings", &DIVIDED_FIELD);
    for (rulings, fault) in [
        ("60 50 is gules at 5", "names a spacing that isn't among the spacings"),
        ("60 50 is gules at 0", "names a spacing that isn't among the spacings"),
        ("60 50 is gules at -6", "names a spacing that isn't among the spacings"),
        ("60 50 is argent at 6", "names a spacing, but that pattern has no spacing"),
        ("60 50 is gules at 6\n61 50 is gules at 4", "and line 4 disagree about the area at 60 38"),
        ("60 50 is gules at 8\n61 50 is gules", "and line 4 disagree about the area at 60 38"),
        ("60 50 is tenne at 6", "names tenne, which isn't in the table"),
        ("60 50 is gules at", "isn't a pixel and then"),
        ("60 50 is gules at six", "isn't a pixel and then"),
        ("60 50 is gules at all", "isn't a pixel and then"),
        ("60 50 is gules all at 6", "isn't a pixel and then"),
        ("60 50 is gules at 6 at 6", "isn't a pixel and then"),
        ("60 50 is at 6", "isn't a pixel and then"),
        ("60 50 ink at 6", "isn't a pixel and then"),
        ("60 50 joins 30 50 at 6", "isn't a pixel and then"),
    ] {
        let complaint = folder.rule(format!("# a comment\n\n{rulings}\n")).unwrap_err();
        assert!(complaint.starts_with(&format!("catalog: rulings.txt: line 3 {fault}")), "{complaint}");
    }
}

#[test]
fn a_row_may_be_called_at() {
    let folder = Folder::new("at", &scan_of(&ORANGE_ON_AZURE), &format!("{TABLE}at ff00ff dots\n"));
    assert_eq!(folder.rule("49 49 is at").unwrap(), folder.rule("49 49 is or").unwrap());
    assert_eq!(folder.rule("49 49 is at at 4").unwrap(), folder.rule("49 49 is or at 4").unwrap());
}
