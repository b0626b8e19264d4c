//! Runs the built tool in a folder, and looks at what becomes of every file there.

use std::collections::BTreeMap;
use std::process::{Command, Output};
use std::{ffi::OsString, fs, path::Path, path::PathBuf};

const TABLE: &str = include_str!("../tinctures.txt");
const RULINGS: &str = "49 49 is or\n";

/// A new folder with a table, a scan of an orange charge on azure, and a ruling on that charge.
struct Folder(PathBuf);

impl Folder {
    fn new(test: &str) -> Folder {
        let folder = Folder(Path::new(env!("CARGO_TARGET_TMPDIR")).join("files").join(test));
        if folder.0.exists() {
            fs::remove_dir_all(&folder.0).unwrap();
        }
        fs::create_dir_all(&folder.0).unwrap();

        let mut scan = b"P6 100 100 255\n".to_vec();
        scan.extend((0..100 * 100).flat_map(|at| match (at % 100, at / 100) {
            (35..=64, 35..=64) => [220, 115, 40],
            (10..=89, 10..=89) => [30, 70, 170],
            _ => [255; 3],
        }));
        folder.write("scan.ppm", scan);
        folder.write("table.txt", TABLE);
        folder.write("rulings.txt", RULINGS);
        folder
    }

    fn write(&self, name: &str, contents: impl AsRef<[u8]>) {
        fs::write(self.0.join(name), contents).unwrap();
    }

    fn files(&self) -> BTreeMap<OsString, Vec<u8>> {
        let entries = fs::read_dir(&self.0).unwrap().map(Result::unwrap);
        entries.map(|entry| (entry.file_name(), fs::read(entry.path()).unwrap())).collect()
    }

    /// `rest` is the arguments after the scan and the table.
    fn run(&self, rest: &[&str]) -> Output {
        let mut command = Command::new(env!("CARGO_BIN_EXE_catalog"));
        command.args(["scan.ppm", "table.txt"]).args(rest).current_dir(&self.0).output().unwrap()
    }

    /// Returns the ruled plate, which has to be written under this name.
    fn print(&self, plate: &str) -> Vec<u8> {
        let output = self.run(&[plate, "rulings.txt"]);
        assert!(output.status.success() && output.stdout == b"0 of 3 areas flagged\n", "{output:?}");
        fs::read(self.0.join(plate)).unwrap()
    }

    fn assert_refuses(&self, rest: &[&str]) {
        let before = self.files();
        let output = self.run(rest);
        assert!(self.files() == before, "{rest:?} changed a file");
        assert!(output.status.code() == Some(1) && output.stdout.is_empty(), "{output:?}");
        assert!(output.stderr.starts_with(format!("catalog: {}: ", rest[0]).as_bytes()), "{output:?}");
    }
}

#[test]
fn a_forgotten_plate_costs_no_file() {
    let folder = Folder::new("forgotten");
    for name in ["rulings.txt", "scan.ppm", "table.txt"] {
        folder.assert_refuses(&[name]);
    }
}

#[test]
fn a_plate_replaces_an_empty_file_or_an_earlier_plate() {
    let folder = Folder::new("replaced");
    let plate = folder.print("new.pbm");
    assert!(plate.starts_with(b"P4\n100 100\n"));
    for earlier in [vec![], plate.clone(), [b"P4 800 800\n".to_vec(), vec![0; 80_000]].concat()] {
        folder.write("earlier.pbm", earlier);
        assert_eq!(folder.print("earlier.pbm"), plate);
    }
}

#[test]
fn no_other_file_is_overwritten_whatever_its_name_and_contents() {
    let folder = Folder::new("others");
    let pieces: [&[u8]; 8] = [b"", b"P", b"p", b"4", b"1", b"\n", b"\0", b"\xef\xbb\xbf"];
    for choice in 0..8 * 8 * 8 {
        let contents = [choice / 64, choice / 8 % 8, choice % 8].map(|i| pieces[i]).concat();
        if !contents.is_empty() && !contents.starts_with(b"P4") {
            let name = ["plate.pbm", "notes.txt", "letter"][choice % 3];
            folder.write(name, contents);
            folder.assert_refuses(&[name, "rulings.txt"]);
        }
    }
}

#[test]
fn a_table_is_no_plate_even_if_it_begins_like_one() {
    let folder = Folder::new("lookalike");
    folder.write("table.txt", format!("P485 00ffff bend level\n{TABLE}"));
    folder.assert_refuses(&["./table.txt"]);
}

#[cfg(unix)]
#[test]
fn a_link_is_followed_and_a_pipe_is_just_written_to() {
    let folder = Folder::new("links");
    std::os::unix::fs::symlink("rulings.txt", folder.0.join("link.pbm")).unwrap();
    folder.assert_refuses(&["link.pbm"]);

    let piped = folder.run(&["/dev/stdout", "rulings.txt"]).stdout;
    assert_eq!(piped, [folder.print("plate.pbm"), b"0 of 3 areas flagged\n".to_vec()].concat());
}

#[test]
fn a_byte_order_mark_is_skipped() {
    let folder = Folder::new("marked");
    let plate = folder.print("plate.pbm");
    let (comment, rows) = TABLE.split_at(TABLE.find("argent").unwrap());
    for (table_mark, rulings_mark) in [("\u{feff}", ""), ("", "\u{feff}"), ("\u{feff}", "\u{feff}")] {
        for first_line in [comment, ""] {
            // The second ruling shows that the mark isn't part of the first row's name.
            folder.write("table.txt", [table_mark, first_line, rows].concat());
            folder.write("rulings.txt", [rulings_mark, first_line, RULINGS, "0 0 is argent"].concat());
            assert_eq!(folder.print("plate.pbm"), plate);
        }
    }
}
