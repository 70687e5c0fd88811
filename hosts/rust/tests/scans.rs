//! Scans real folders, for what a fake disk can't show: odd names, very deep or wide trees, threads
//! and cancellation. kinds.rs has the kinds of file.

mod common;

use common::{found_ids, Layer, EVERY_ID};
use std::ffi::OsStr;
use std::fs;
use std::future::Future;
use std::os::unix::ffi::OsStrExt;
use std::os::unix::fs::{lchown, symlink};
use std::path::Path;
use std::task::{Context, Waker};
use std::thread;

use stet_extentmap::fit_layers;

#[test]
#[ignore = "needs root"]
fn a_layers_path_may_hold_private_use_characters() {
    let parent = Layer::new("private-use");
    // Stet's paths use these characters to stand for single bytes.
    for (name, bytes) in [
        ("\u{10feff}", &b"\xff"[..]),
        ("\u{10fec3}\u{10fea9}", "é".as_bytes()),
    ] {
        parent.add_owned(format!("{name}/file"), 1, 2);
        parent.add_owned(Path::new(OsStr::from_bytes(bytes)).join("file"), 666, 666);
        assert_eq!(found_ids(&format!("{}/{name}", parent.path())), [0, 1, 2]);
    }
}

#[test]
#[ignore = "needs root"]
fn links_and_odd_names_count_as_themselves() {
    let (layer, outside) = (Layer::new("odd"), Layer::new("outside"));
    outside.add_owned("secret", 666, 666);
    symlink(&outside.0, layer.0.join("link")).unwrap();
    lchown(layer.0.join("link"), Some(10), Some(20)).unwrap();
    layer.add_owned(OsStr::from_bytes(b"\xff\n/\xfe"), 50, u32::MAX - 1);

    assert_eq!(found_ids(&layer.path()), [0, 10, 20, 50, u32::MAX - 1]);
    assert_eq!(found_ids(&format!("{}/link", layer.path())), [0, 666]);
}

#[test]
#[ignore = "needs root"]
fn a_tree_may_be_deeper_than_the_longest_path() {
    let layer = Layer::new("deep");
    layer.add_owned("inner/file", 7, 8);
    layer.bury("inner", 300, "a-rather-long-folder-name");
    assert_eq!(found_ids(&layer.path()), [0, 7, 8]);
}

#[test]
#[ignore = "needs root"]
fn a_folder_may_hold_more_names_than_one_listing_returns() {
    let layer = Layer::new("wide");
    // Each folder gets about a megabyte of names.
    for id in 1..=10_000 {
        let folder = if id % 2 == 0 { "." } else { "inner" };
        layer.add_owned(format!("{folder}/{id:0200}"), id, 0);
    }
    assert_eq!(found_ids(&layer.path()), Vec::from_iter(0..=10_000));
}

#[test]
#[ignore = "needs root"]
fn scans_at_the_same_time_each_find_their_own_ids() {
    thread::scope(|scope| {
        for first in [10_000, 20_000, 30_000, 40_000] {
            scope.spawn(move || {
                let layer = Layer::new(&format!("thread{first}"));
                let ids: Vec<u32> = (first..first + 6000).step_by(3).collect();
                for &id in &ids {
                    layer.add_owned(format!("{}/{id}", id % 50), id, 0);
                }
                assert_eq!(found_ids(&layer.path())[1..], ids);
            });
        }
    });
}

/// Counts this process's handles on the layer's folder, and on whatever is below it.
fn open_handles(layer: &Layer) -> usize {
    let top = layer.0.canonicalize().unwrap();
    fs::read_dir("/proc/self/fd")
        .unwrap()
        .filter_map(|handle| handle.unwrap().path().read_link().ok())
        .filter(|target| target.starts_with(&top))
        .count()
}

#[test]
fn a_long_scan_gives_way_and_can_be_dropped() {
    let layer = Layer::new("long");
    for name in 0..1000 {
        layer.add(name.to_string());
    }
    let before = found_ids(&layer.path());

    let layers = vec![layer.path(); 200];
    let mut scan = Box::pin(fit_layers(&layers, &EVERY_ID, 1));
    let mut context = Context::from_waker(Waker::noop());
    assert!(scan.as_mut().poll(&mut context).is_pending());
    assert_ne!(open_handles(&layer), 0);
    drop(scan);
    assert_eq!(open_handles(&layer), 0);

    assert_eq!(found_ids(&layer.path()), before);
}
