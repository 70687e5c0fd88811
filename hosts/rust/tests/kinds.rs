//! Scans every kind of file that a layer can hold, on a real disk: alone, and in drawn trees.

mod common;

use common::{found_ids, found_in_all, Layer};
use std::collections::BTreeSet;
use std::ffi::OsStr;
use std::fs;
use std::os::unix::ffi::OsStrExt;
use std::os::unix::fs::{lchown, symlink, MetadataExt};
use std::os::unix::net::UnixListener;
use std::os::unix::prelude::AsRawFd;
use std::path::{Path, PathBuf};
use std::process::Command;

#[derive(Clone, Copy, Debug, PartialEq)]
enum Kind {
    Folder,
    File,
    Link,
    Pipe,
    Socket,
    Whiteout,
    CharDevice,
    BlockDevice,
}

const KINDS: [Kind; 8] = [
    Kind::Folder,
    Kind::File,
    Kind::Link,
    Kind::Pipe,
    Kind::Socket,
    Kind::Whiteout,
    Kind::CharDevice,
    Kind::BlockDevice,
];

/// Makes a file of that kind, and gives it to `user` and the group after it.
fn make(kind: Kind, path: &Path, user: u32) {
    match kind {
        Kind::Folder => fs::create_dir(path).unwrap(),
        Kind::File => fs::write(path, "").unwrap(),
        Kind::Link => symlink("nowhere", path).unwrap(),
        Kind::Pipe => mknod(path, &["p"]),
        Kind::Socket => make_socket(path),
        // This is how an overlay marks a file that a later layer removed.
        Kind::Whiteout => mknod(path, &["c", "0", "0"]),
        // Linux gives major 60 to no driver, so these lead to no real device.
        Kind::CharDevice => mknod(path, &["c", "60", "1"]),
        Kind::BlockDevice => mknod(path, &["b", "60", "1"]),
    }
    lchown(path, Some(user), Some(user + 1)).unwrap();
}

fn mknod(path: &Path, args: &[&str]) {
    let status = Command::new("mknod").arg(path).args(args).status().unwrap();
    assert!(status.success(), "mknod {path:?} {args:?}");
}

/// A socket's path may have only 107 bytes, so this binds it by way of its open folder.
fn make_socket(path: &Path) {
    let folder = fs::File::open(path.parent().unwrap()).unwrap();
    let short = Path::new("/proc/self/fd").join(folder.as_raw_fd().to_string());
    UnixListener::bind(short.join(path.file_name().unwrap())).unwrap();
}

#[test]
#[ignore = "needs root"]
fn every_kind_of_file_counts() {
    for kind in KINDS {
        let layer = Layer::new("kind");
        make(kind, &layer.0.join("top"), 10);
        fs::create_dir(layer.0.join("folder")).unwrap();
        make(kind, &layer.0.join("folder/inner"), 20);
        assert_eq!(found_ids(&layer.path()), [0, 10, 11, 20, 21], "{kind:?}");
    }
}

#[test]
#[ignore = "needs root"]
fn a_hard_link_counts_even_if_its_other_name_is_in_no_layer() {
    for kind in KINDS.into_iter().filter(|&kind| kind != Kind::Folder) {
        let (layer, outside) = (Layer::new("linked"), Layer::new("linked-outside"));
        make(kind, &outside.0.join("first"), 10);
        make(kind, &outside.0.join("unlinked"), 666);
        fs::hard_link(outside.0.join("first"), layer.0.join("second")).unwrap();
        assert_eq!(found_ids(&layer.path()), [0, 10, 11], "{kind:?}");
    }
}

#[test]
#[ignore = "needs root"]
fn a_whiteout_counts_and_so_does_what_it_hides() {
    let (base, app) = (Layer::new("hidden"), Layer::new("hiding"));
    base.add_owned("by-device", 10, 11);
    make(Kind::Whiteout, &app.0.join("by-device"), 20);
    // An image's archive marks them by name instead.
    base.add_owned("by-name", 30, 31);
    app.add_owned(".wh.by-name", 40, 41);
    base.add_owned("opaque/file", 50, 51);
    app.add_owned("opaque/.wh..wh..opq", 60, 61);
    base.add_owned("replaced", 70, 71);
    app.add_owned("replaced", 80, 81);

    let ids = [
        0, 10, 11, 20, 21, 30, 31, 40, 41, 50, 51, 60, 61, 70, 71, 80, 81,
    ];
    assert_eq!(found_in_all(&[base.path(), app.path()]), ids);
    assert_eq!(found_in_all(&[app.path(), base.path()]), ids);
}

/// A linear congruential generator, so that a seed always draws the same tree.
struct Dice(u64);

impl Dice {
    fn below(&mut self, count: usize) -> usize {
        self.0 = self.0.wrapping_mul(6364136223846793005).wrapping_add(1);
        (self.0 >> 33) as usize % count
    }

    fn one_of<'a, T>(&mut self, items: &'a [T]) -> &'a T {
        &items[self.below(items.len())]
    }
}

/// Fills the folders with files of every kind, and with links of both sorts among them. All but a
/// hard link get IDs of their own, so that missing any one shows.
fn plant(dice: &mut Dice, mut folders: Vec<PathBuf>) {
    let names: [&[u8]; 6] = [b"a", b".", b"..", b".wh.", b" \n", b"\xff"];
    let mut others: Vec<PathBuf> = Vec::new();
    for at in 0..dice.below(120) {
        let name = [dice.one_of(&names), at.to_string().as_bytes()].concat();
        // Choosing the newest folder half the time makes some branches deep.
        let from = *dice.one_of(&[0, folders.len() - 1]);
        let path = dice.one_of(&folders[from..]).join(OsStr::from_bytes(&name));
        let user = 100 + 3 * at as u32;

        match dice.below(8) {
            0 if !others.is_empty() => fs::hard_link(dice.one_of(&others), &path).unwrap(),
            1 => {
                symlink(dice.one_of(&[&folders[..], &others].concat()), &path).unwrap();
                lchown(&path, Some(user), Some(user + 1)).unwrap();
            }
            2 | 3 => make(Kind::Folder, &path, user),
            _ => make(*dice.one_of(&KINDS), &path, user),
        }

        if path.symlink_metadata().unwrap().is_dir() {
            folders.push(path);
        } else {
            others.push(path);
        }
    }
}

/// Shares nothing with the library, or with Stet's standard library.
fn walk(path: &Path, ids: &mut BTreeSet<u32>) {
    let metadata = path.symlink_metadata().unwrap();
    ids.extend([metadata.uid(), metadata.gid()]);
    if metadata.is_dir() {
        for entry in path.read_dir().unwrap() {
            walk(&entry.unwrap().path(), ids);
        }
    }
}

#[test]
#[ignore = "needs root"]
fn a_scan_of_drawn_trees_finds_what_a_plain_walk_finds() {
    for seed in 0..100 {
        let tops = ["drawn-base", "drawn-app", "drawn-outside"].map(Layer::new);
        plant(
            &mut Dice(seed),
            tops.iter().map(|top| top.0.clone()).collect(),
        );

        // Links can lead to the other layer, or to the third folder, which is in neither.
        let layers = [tops[0].path(), tops[1].path()];
        let mut ids = BTreeSet::new();
        for layer in &layers {
            walk(Path::new(layer), &mut ids);
        }
        assert_eq!(found_in_all(&layers), Vec::from_iter(ids), "seed {seed}");
    }
}
