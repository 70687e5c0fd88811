//! Scans every kind of file that a layer can hold, on a real disk.

mod common;

use common::{found_ids, found_in_all, Layer};
use std::fs;
use std::os::unix::fs::{lchown, symlink};
use std::os::unix::net::UnixListener;
use std::os::unix::prelude::AsRawFd;
use std::path::Path;
use std::process::Command;

#[derive(Clone, Copy, Debug, PartialEq)]
enum Kind {
    Folder,
    File,
    Link,
    Pipe,
    Socket,
    Whiteout,
    CharDevice,
    BlockDevice,
}

const KINDS: [Kind; 8] = [
    Kind::Folder,
    Kind::File,
    Kind::Link,
    Kind::Pipe,
    Kind::Socket,
    Kind::Whiteout,
    Kind::CharDevice,
    Kind::BlockDevice,
];

/// Makes a file of that kind, and gives it to `user` and the group after it.
fn make(kind: Kind, path: &Path, user: u32) {
    match kind {
        Kind::Folder => fs::create_dir(path).unwrap(),
        Kind::File => fs::write(path, "").unwrap(),
        Kind::Link => symlink("nowhere", path).unwrap(),
        Kind::Pipe => mknod(path, &["p"]),
        Kind::Socket => make_socket(path),
        // This is how an overlay marks a file that a later layer removed.
        Kind::Whiteout => mknod(path, &["c", "0", "0"]),
        // Linux gives major 60 to no driver, so these lead to no real device.
        Kind::CharDevice => mknod(path, &["c", "60", "1"]),
        Kind::BlockDevice => mknod(path, &["b", "60", "1"]),
    }
    lchown(path, Some(user), Some(user + 1)).unwrap();
}

fn mknod(path: &Path, args: &[&str]) {
    let status = Command::new("mknod").arg(path).args(args).status().unwrap();
    assert!(status.success(), "mknod {path:?} {args:?}");
}

/// A socket's path may have only 107 bytes, so this binds it by way of its open folder.
fn make_socket(path: &Path) {
    let folder = fs::File::open(path.parent().unwrap()).unwrap();
    let short = Path::new("/proc/self/fd").join(folder.as_raw_fd().to_string());
    UnixListener::bind(short.join(path.file_name().unwrap())).unwrap();
}

#[test]
#[ignore = "needs root"]
fn every_kind_of_file_counts() {
    for kind in KINDS {
        let layer = Layer::new("kind");
        make(kind, &layer.0.join("top"), 10);
        fs::create_dir(layer.0.join("folder")).unwrap();
        make(kind, &layer.0.join("folder/inner"), 20);
        assert_eq!(found_ids(&layer.path()), [0, 10, 11, 20, 21], "{kind:?}");
    }
}

#[test]
#[ignore = "needs root"]
fn a_hard_link_counts_even_if_its_other_name_is_in_no_layer() {
    for kind in KINDS.into_iter().filter(|&kind| kind != Kind::Folder) {
        let (layer, outside) = (Layer::new("linked"), Layer::new("linked-outside"));
        make(kind, &outside.0.join("first"), 10);
        make(kind, &outside.0.join("unlinked"), 666);
        fs::hard_link(outside.0.join("first"), layer.0.join("second")).unwrap();
        assert_eq!(found_ids(&layer.path()), [0, 10, 11], "{kind:?}");
    }
}

#[test]
#[ignore = "needs root"]
fn a_whiteout_counts_and_so_does_what_it_hides() {
    let (base, app) = (Layer::new("hidden"), Layer::new("hiding"));
    base.add_owned("by-device", 10, 11);
    make(Kind::Whiteout, &app.0.join("by-device"), 20);
    // An image's archive marks them by name instead.
    base.add_owned("by-name", 30, 31);
    app.add_owned(".wh.by-name", 40, 41);
    base.add_owned("opaque/file", 50, 51);
    app.add_owned("opaque/.wh..wh..opq", 60, 61);
    base.add_owned("replaced", 70, 71);
    app.add_owned("replaced", 80, 81);

    let ids = [
        0, 10, 11, 20, 21, 30, 31, 40, 41, 50, 51, 60, 61, 70, 71, 80, 81,
    ];
    assert_eq!(found_in_all(&[base.path(), app.path()]), ids);
    assert_eq!(found_in_all(&[app.path(), base.path()]), ids);
}
