//! Compares the times of scans, since a layer may come from a stranger who wants to stall one.

mod common;

use common::{found_ids, Layer};
use std::fs;
use std::time::{Duration, Instant};

/// A scan may take this many times what it should, which leaves room for a busy machine.
const SLACK: u32 = 5;

/// The best of three, so that one pause doesn't count.
fn scan_time(layer: &Layer) -> Duration {
    let time = |_| {
        let start = Instant::now();
        found_ids(&layer.path());
        start.elapsed()
    };
    (0..3).map(time).min().unwrap()
}

#[test]
fn files_far_down_are_scanned_as_fast_as_files_at_the_top() {
    let layer = Layer::new("buried");
    for name in 0..20_000 {
        layer.add(format!("inner/{name}"));
    }
    let shallow = scan_time(&layer);

    let (inner, outer) = (layer.0.join("inner"), layer.0.join("outer"));
    for _ in 0..500 {
        fs::create_dir(&outer).unwrap();
        fs::rename(&inner, outer.join("a".repeat(250))).unwrap();
        fs::rename(&outer, &inner).unwrap();
    }
    let deep = scan_time(&layer);
    assert!(deep < shallow * SLACK, "{shallow:?} became {deep:?}");
}
