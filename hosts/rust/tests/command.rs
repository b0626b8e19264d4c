//! Runs the built tool on files.

use std::{fs, path::Path, process::Command};

const TABLE: &str = include_str!("../tinctures.txt");

/// Returns what the tool printed and the plate that it wrote, or else its complaint.
fn run(test: &str, scan: &[u8], table: &str) -> Result<(String, Vec<u8>), String> {
    let folder = Path::new(env!("CARGO_TARGET_TMPDIR")).join(test);
    fs::create_dir_all(&folder).unwrap();
    fs::write(folder.join("scan.ppm"), scan).unwrap();
    fs::write(folder.join("table.txt"), table).unwrap();
    let output = Command::new(env!("CARGO_BIN_EXE_catalog"))
        .args(["scan.ppm", "table.txt", "plate.pbm"])
        .current_dir(&folder)
        .output()
        .unwrap();
    match output.status.code() {
        Some(0) => {
            Ok((String::from_utf8(output.stdout).unwrap(), fs::read(folder.join("plate.pbm")).unwrap()))
        }
        Some(1) => Err(String::from_utf8(output.stderr).unwrap()),
        _ => panic!("the tool crashed: {output:?}"),
    }
}

fn square(color: [u8; 3]) -> Vec<u8> {
    [b"P6\n# a comment\n14 14\n255\n".to_vec(), color.repeat(14 * 14)].concat()
}

#[test]
fn red_becomes_upright_lines() {
    let (printed, plate) = run("red", &square([200, 30, 40]), TABLE).unwrap();
    assert_eq!(printed, "0 of 1 areas flagged\n");
    assert_eq!(plate, [b"P4\n14 14\n".to_vec(), [0b1000_1000, 0b1000_1000].repeat(14)].concat());
}

#[test]
fn orange_is_listed_and_left_white() {
    let (printed, plate) = run("orange", &square([220, 115, 40]), TABLE).unwrap();
    assert_eq!(printed, "1 of 1 areas flagged\n(0, 0) to (13, 13): doubtful, between or and gules, at 6 6\n");
    assert_eq!(plate, [b"P4\n14 14\n".to_vec(), vec![0; 2 * 14]].concat());
}

#[test]
fn bad_files_are_explained() {
    let complaint = |scan: &[u8], table| run("bad", scan, table).unwrap_err();
    let scan = square([0; 3]);
    assert_eq!(complaint(b"GIF89a", TABLE), "catalog: scan.ppm: it isn't a binary PPM file\n");
    assert_eq!(complaint(b"P6 2 1 255 abc", TABLE), "catalog: the scan should have 6 bytes, but has 3\n");
    assert!(complaint(b"P6 0 1 255 ", TABLE).contains("width"));
    assert_eq!(complaint(&scan, ""), "catalog: the table has no colors\n");
    assert_eq!(
        complaint(&scan, "or ffff00 wavy"),
        "catalog: table.txt: line 1 isn't a name, a color and a pattern\n"
    );
}

#[test]
fn the_widest_and_the_tallest_scans_are_hatched() {
    for (width, height) in [(65535, 24), (24, 65535)] {
        let scan = [format!("P6 {width} {height} 255\n").into_bytes(), [30, 70, 170].repeat(width * height)]
            .concat();
        let (printed, plate) = run("long", &scan, TABLE).unwrap();
        assert_eq!(printed, "0 of 1 areas flagged\n");
        let pixels = &plate[format!("P4\n{width} {height}\n").len()..];
        let black: usize = pixels.iter().map(|byte| byte.count_ones() as usize).sum();
        assert_eq!(black, width * height.div_ceil(8));
    }
}

#[cfg(target_os = "linux")]
#[test]
fn a_file_name_need_not_be_utf8() {
    use std::{ffi::OsStr, os::unix::ffi::OsStrExt};

    let name = Path::new(env!("CARGO_TARGET_TMPDIR")).join(OsStr::from_bytes(b"M\xfcller"));
    let [scan, table, plate] = ["ppm", "txt", "pbm"].map(|extension| name.with_extension(extension));
    fs::write(&scan, square([200, 30, 40])).unwrap();
    fs::write(&table, TABLE).unwrap();
    fs::write(&plate, "").unwrap();
    let output = Command::new(env!("CARGO_BIN_EXE_catalog")).args([&scan, &table, &plate]).output().unwrap();
    assert!(output.status.success(), "{output:?}");
    assert!(fs::read(plate).unwrap().starts_with(b"P4\n14 14\n"));
}
