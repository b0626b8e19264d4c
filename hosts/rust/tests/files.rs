//! Runs the built tool in a folder, and looks at what becomes of every file there.

mod common;

use common::*;

const RULINGS: &str = "49 49 is or\n";

/// A new folder with a table, a scan of an orange charge on azure, and a ruling on that charge.
fn ruled_folder(name: &str) -> Folder {
    let folder = Folder::painted(name, &ORANGE_ON_AZURE);
    folder.write("rulings.txt", RULINGS);
    folder
}

/// Returns the ruled plate, which has to be written under this name.
fn ruled_plate(folder: &Folder, name: &str) -> Vec<u8> {
    let (printed, plate) = folder.print_to(name, Some("rulings.txt")).unwrap();
    assert_eq!(printed, "0 of 3 areas flagged\n");
    plate
}

fn assert_not_overwritten(folder: &Folder, name: &str, rulings_file: Option<&str>) {
    let complaint = folder.print_to(name, rulings_file).unwrap_err();
    assert!(complaint.starts_with(&format!("catalog: {name}: ")), "{complaint}");
}

#[test]
fn a_forgotten_plate_costs_no_file() {
    let folder = ruled_folder("forgotten");
    for name in ["rulings.txt", "scan.ppm", "table.txt"] {
        assert_not_overwritten(&folder, name, None);
    }
}

#[test]
fn a_plate_replaces_an_empty_file_or_an_earlier_plate() {
    let folder = ruled_folder("replaced");
    let plate = ruled_plate(&folder, "new.pbm");
    assert!(plate.starts_with(b"P4\n100 100\n"));
    for earlier in [vec![], plate.clone(), [b"P4 800 800\n".to_vec(), vec![0; 80_000]].concat()] {
        folder.write("earlier.pbm", earlier);
        assert_eq!(ruled_plate(&folder, "earlier.pbm"), plate);
    }
}

#[test]
fn no_other_file_is_overwritten_whatever_its_name_and_contents() {
    let folder = ruled_folder("others");
    let pieces: [&[u8]; 8] = [b"", b"P", b"p", b"4", b"1", b"\n", b"\0", b"\xef\xbb\xbf"];
    for choice in 0..8 * 8 * 8 {
        let contents = [choice / 64, choice / 8 % 8, choice % 8].map(|i| pieces[i]).concat();
        if !contents.is_empty() && !contents.starts_with(b"P4") {
            let name = ["plate.pbm", "notes.txt", "letter"][choice % 3];
            folder.write(name, contents);
            assert_not_overwritten(&folder, name, Some("rulings.txt"));
        }
    }
}

#[test]
fn a_table_is_no_plate_even_if_it_begins_like_one() {
    let folder = ruled_folder("lookalike");
    folder.write("table.txt", format!("P485 00ffff bend level\n{TABLE}"));
    assert_not_overwritten(&folder, "./table.txt", None);
}

#[cfg(unix)]
#[test]
fn a_link_is_followed_and_a_pipe_is_just_written_to() {
    let folder = ruled_folder("links");
    std::os::unix::fs::symlink("rulings.txt", folder.path("link.pbm")).unwrap();
    assert_not_overwritten(&folder, "link.pbm", None);

    let piped = folder.run(&["scan.ppm", "table.txt", "/dev/stdout", "rulings.txt"]).stdout;
    assert_eq!(piped, [ruled_plate(&folder, "plate.pbm"), b"0 of 3 areas flagged\n".to_vec()].concat());
}

#[test]
fn a_byte_order_mark_is_skipped() {
    let folder = ruled_folder("marked");
    let plate = ruled_plate(&folder, "plate.pbm");
    let (comment, rows) = TABLE.split_at(TABLE.find("argent").unwrap());
    for (table_mark, rulings_mark) in [("\u{feff}", ""), ("", "\u{feff}"), ("\u{feff}", "\u{feff}")] {
        for first_line in [comment, ""] {
            // The second ruling shows that the mark isn't part of the first row's name.
            folder.write("table.txt", [table_mark, first_line, rows].concat());
            folder.write("rulings.txt", [rulings_mark, first_line, RULINGS, "0 0 is argent"].concat());
            assert_eq!(ruled_plate(&folder, "plate.pbm"), plate);
        }
    }
}
