//! Paints scans, and runs the built tool on them in a folder of their own.

// Each file of tests is built with its own copy of this module, and uses only some of it.
#![allow(dead_code)]

use std::collections::BTreeMap;
use std::ffi::{OsStr, OsString};
use std::fs;
use std::path::{Path, PathBuf};
use std::process::{Command, Output};

pub const TABLE: &str = include_str!("../../tinctures.txt");

pub type Color = [u8; 3];

pub const ARGENT: Color = [255, 255, 255];
pub const GOLD: Color = [240, 200, 40];
pub const GULES: Color = [200, 30, 40];
pub const AZURE: Color = [30, 70, 170];
pub const SABLE: Color = [20, 20, 20];

/// This is halfway between gold and gules.
pub const ORANGE: Color = [220, 115, 40];

/// A rectangle of one color, with the first and last of its columns and of its rows.
#[derive(Clone, Copy)]
pub struct Patch {
    pub color: Color,
    pub columns: (usize, usize),
    pub rows: (usize, usize),
}

impl Patch {
    fn covers(&self, x: usize, y: usize) -> bool {
        (self.columns.0..=self.columns.1).contains(&x) && (self.rows.0..=self.rows.1).contains(&y)
    }
}

pub const fn square(color: Color, first: usize, last: usize) -> Patch {
    Patch { color, columns: (first, last), rows: (first, last) }
}

pub const fn field(color: Color) -> Patch {
    square(color, 10, 89)
}

pub const fn charge(color: Color) -> Patch {
    square(color, 35, 64)
}

pub const ORANGE_ON_AZURE: [Patch; 2] = [field(AZURE), charge(ORANGE)];

/// Returns the file of a sharp scan of 100 by 100, on white paper. Later patches lie over earlier ones.
pub fn scan_of(patches: &[Patch]) -> Vec<u8> {
    let mut scan = b"P6 100 100 255\n".to_vec();
    scan.extend((0..100 * 100).flat_map(|at| {
        patches.iter().rfind(|patch| patch.covers(at % 100, at / 100)).map_or(ARGENT, |patch| patch.color)
    }));
    scan
}

/// What the tool printed and the plate that it wrote, or else its complaint.
pub type Outcome = Result<(String, Vec<u8>), String>;

pub struct Folder(PathBuf);

impl Folder {
    /// Makes a folder that holds just scan.ppm and table.txt. Tests run side by side, so no two in one file
    /// may give the same name.
    pub fn new(name: &str, scan: &[u8], table: &str) -> Folder {
        let folder = Folder(Path::new(env!("CARGO_TARGET_TMPDIR")).join(env!("CARGO_CRATE_NAME")).join(name));
        if folder.0.exists() {
            fs::remove_dir_all(&folder.0).unwrap();
        }
        fs::create_dir_all(&folder.0).unwrap();
        folder.write("scan.ppm", scan);
        folder.write("table.txt", table);
        folder
    }

    /// Makes a folder with a scan of these patches, and the tool's own table.
    pub fn painted(name: &str, patches: &[Patch]) -> Folder {
        Folder::new(name, &scan_of(patches), TABLE)
    }

    pub fn path(&self, name: impl AsRef<Path>) -> PathBuf {
        self.0.join(name)
    }

    pub fn write(&self, name: impl AsRef<Path>, contents: impl AsRef<[u8]>) {
        fs::write(self.path(name), contents).unwrap();
    }

    fn files(&self) -> BTreeMap<OsString, Vec<u8>> {
        let entries = fs::read_dir(&self.0).unwrap().map(Result::unwrap);
        entries.map(|entry| (entry.file_name(), fs::read(entry.path()).unwrap())).collect()
    }

    /// Runs the tool with just these arguments. If it fails, it has to have changed no file, and printed
    /// nothing on standard output.
    pub fn run(&self, arguments: &[impl AsRef<OsStr>]) -> Output {
        let before = self.files();
        let mut command = Command::new(env!("CARGO_BIN_EXE_catalog"));
        let output = command.args(arguments).current_dir(&self.0).output().unwrap();
        if !output.status.success() {
            assert!(self.files() == before, "{command:?} failed, but changed a file");
            assert!(output.stdout.is_empty(), "{output:?}");
        }
        output
    }

    /// Runs the tool on the scan and the table. It has to exit with 0 or 1.
    pub fn print_to(&self, plate: &str, rulings_file: Option<&str>) -> Outcome {
        let output = self.run(&[&["scan.ppm", "table.txt", plate], rulings_file.as_slice()].concat());
        match output.status.code() {
            Some(0) => Ok((String::from_utf8(output.stdout).unwrap(), fs::read(self.path(plate)).unwrap())),
            Some(1) => Err(String::from_utf8(output.stderr).unwrap()),
            _ => panic!("the tool crashed: {output:?}"),
        }
    }

    /// Prints the first plate.
    pub fn print(&self) -> Outcome {
        self.print_afresh(None)
    }

    /// Prints the plate with these rulings.
    pub fn rule(&self, rulings: impl AsRef<[u8]>) -> Outcome {
        self.write("rulings.txt", rulings);
        self.print_afresh(Some("rulings.txt"))
    }

    /// Removes any earlier plate first, so that it can't pass for this run's.
    pub fn print_afresh(&self, rulings_file: Option<&str>) -> Outcome {
        if self.path("plate.pbm").exists() {
            fs::remove_file(self.path("plate.pbm")).unwrap();
        }
        self.print_to("plate.pbm", rulings_file)
    }
}
