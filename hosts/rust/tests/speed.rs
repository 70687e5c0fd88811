//! Compares the times of scans, since a layer may come from a stranger who wants to stall one.

mod common;

use common::{found_ids, Layer};
use std::fs;
use std::ops::Range;
use std::os::unix::fs::symlink;
use std::time::{Duration, Instant};

/// A scan may take this many times what it should, which leaves room for a busy machine.
const SLACK: u32 = 5;

/// The best of three, so that one pause doesn't count.
fn scan_time(layer: &Layer) -> Duration {
    let time = |_| {
        let start = Instant::now();
        found_ids(&layer.path());
        start.elapsed()
    };
    (0..3).map(time).min().unwrap()
}

#[derive(Clone, Copy, Debug)]
enum Shape {
    Files,
    Links,
    Folders,
    Tree,
}

/// Adds the entries with those numbers to the layer's folder `inner`.
fn fill(layer: &Layer, shape: Shape, numbers: Range<u32>) {
    for n in numbers {
        match shape {
            Shape::Files => drop(layer.add(format!("inner/{n}"))),
            Shape::Links => symlink("..", layer.0.join(format!("inner/{n}"))).unwrap(),
            Shape::Folders => fs::create_dir(layer.0.join(format!("inner/{n}"))).unwrap(),
            Shape::Tree => drop(layer.add(format!("inner/{}/{}/{n}", n / 100, n / 10))),
        }
    }
}

#[test]
fn a_scans_time_goes_by_the_number_of_entries_and_not_by_where_they_are() {
    for shape in [Shape::Files, Shape::Links, Shape::Folders, Shape::Tree] {
        let layer = Layer::new("timed");
        fs::create_dir(layer.0.join("inner")).unwrap();
        fill(&layer, shape, 0..1000);
        let few = scan_time(&layer);

        fill(&layer, shape, 1000..20_000);
        let many = scan_time(&layer);
        assert!(many < few * 20 * SLACK, "{shape:?}: {few:?}, then {many:?}");

        layer.bury("inner", 500, &"a".repeat(250));
        let deep = scan_time(&layer);
        assert!(deep < many * SLACK, "{shape:?}: {many:?}, buried {deep:?}");
    }
}
