//! Runs the built tool on files.

mod common;

use common::*;

fn plain_scan(color: Color) -> Vec<u8> {
    [b"P6\n# a comment\n14 14\n255\n".to_vec(), color.repeat(14 * 14)].concat()
}

#[test]
fn red_becomes_upright_lines() {
    let (printed, plate) = Folder::new("red", &plain_scan(GULES), TABLE).print().unwrap();
    assert_eq!(printed, "0 of 1 areas flagged\n");
    assert_eq!(plate, [b"P4\n14 14\n".to_vec(), [0b1000_1000, 0b1000_1000].repeat(14)].concat());
}

#[test]
fn orange_is_listed_and_left_white() {
    let (printed, plate) = Folder::new("orange", &plain_scan(ORANGE), TABLE).print().unwrap();
    assert_eq!(printed, "1 of 1 areas flagged\n(0, 0) to (13, 13): doubtful, between or and gules, at 6 6\n");
    assert_eq!(plate, [b"P4\n14 14\n".to_vec(), vec![0; 2 * 14]].concat());
}

#[test]
fn a_gray_charge_is_listed_as_like_no_color() {
    let (printed, _) = Folder::painted("gray", &[field(GULES), charge([138; 3])]).print().unwrap();
    assert_eq!(
        printed,
        "1 of 3 areas flagged\n(35, 35) to (64, 64): like no color, but nearest to purpure, at 49 49\n"
    );
}

#[test]
fn bad_files_are_explained() {
    let complaint = |scan: &[u8], table| Folder::new("bad", scan, table).print().unwrap_err();
    let scan = plain_scan([0; 3]);
    assert_eq!(complaint(b"GIF89a", TABLE), "catalog: scan.ppm: it isn't a binary PPM file\n");
    assert_eq!(complaint(b"P6 2 1 255 abc", TABLE), "catalog: the scan should have 6 bytes, but has 3\n");
    assert!(complaint(b"P6 0 1 255 ", TABLE).contains("width"));
    assert_eq!(complaint(&scan, ""), "catalog: the table has no colors\n");
    assert_eq!(
        complaint(&scan, "or ffff00 wavy"),
        "catalog: table.txt: line 1 isn't a name, a color and a pattern\n"
    );
    assert_eq!(
        complaint(&scan, " # a comment\n\nor"),
        "catalog: table.txt: line 3 isn't a name, a color and a pattern\n"
    );
}

#[test]
fn a_bad_header_is_explained() {
    for (scan, reason) in [
        ("P6 1 1 65535 abcdef", "its samples don't go from 0 to 255"),
        ("P6 65536 1 255 abc", "its header needs three numbers up to 65535"),
        ("P6 1 1 255", "it has no pixels after its header"),
    ] {
        let outcome = Folder::new("header", scan.as_bytes(), TABLE).print();
        assert_eq!(outcome, Err(format!("catalog: scan.ppm: {reason}\n")));
    }
}

#[test]
fn too_few_or_too_many_arguments_get_the_usage() {
    let folder = Folder::new("usage", &plain_scan(GULES), TABLE);
    let arguments = ["scan.ppm", "table.txt", "plate.pbm", "rulings.txt", "more.txt"];
    for count in [2, 5] {
        let output = folder.run(&arguments[..count]);
        assert_eq!(output.status.code(), Some(2));
        assert_eq!(output.stderr, b"usage: catalog SCAN.ppm TABLE.txt PLATE.pbm [RULINGS.txt]\n");
    }
}

#[test]
fn the_widest_and_the_tallest_scans_are_hatched() {
    for (width, height) in [(65535, 24), (24, 65535)] {
        let scan = [format!("P6 {width} {height} 255\n").into_bytes(), AZURE.repeat(width * height)].concat();
        let (printed, plate) = Folder::new("long", &scan, TABLE).print().unwrap();
        assert_eq!(printed, "0 of 1 areas flagged\n");
        let pixels = &plate[format!("P4\n{width} {height}\n").len()..];
        let black: usize = pixels.iter().map(|byte| byte.count_ones() as usize).sum();
        assert_eq!(black, width * height.div_ceil(8));
    }
}

#[cfg(target_os = "linux")]
#[test]
fn a_file_name_need_not_be_utf8() {
    use std::{ffi::OsStr, fs, os::unix::ffi::OsStrExt, path::Path};

    let folder = Folder::new("names", b"", "");
    let name = Path::new(OsStr::from_bytes(b"M\xfcller"));
    let [scan, table, plate] = ["ppm", "txt", "pbm"].map(|extension| name.with_extension(extension));
    folder.write(&scan, plain_scan(GULES));
    folder.write(&table, TABLE);
    folder.write(&plate, "");
    let output = folder.run(&[&scan, &table, &plate].map(|name| folder.path(name)));
    assert!(output.status.success(), "{output:?}");
    assert!(fs::read(folder.path(plate)).unwrap().starts_with(b"P4\n14 14\n"));
}
