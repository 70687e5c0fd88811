// Each test file uses only some of these helpers.
#![allow(dead_code)]

pub mod acl;

use std::collections::BTreeSet;
use std::fmt::Debug;
use std::fs;
use std::os::unix::fs::{lchown, MetadataExt};
use std::path::{Path, PathBuf};

use stet_extentmap::stet::{block_on, Error, ErrorKind};
use stet_extentmap::{fit_layers, HostRange, MapRequest, Pin};

pub const EVERY_ID: HostRange = HostRange {
    start: 0,
    count: u32::MAX,
};

/// A request with no extra IDs and no pins.
pub fn request(start: u32, count: u32) -> MapRequest {
    MapRequest {
        host: HostRange { start, count },
        extra_ids: BTreeSet::new(),
        pins: Vec::new(),
    }
}

/// A pin of one ID.
pub fn pin(container_start: u32, host_start: u32) -> Pin {
    Pin {
        container_start,
        host_start,
        count: 1,
    }
}

#[track_caller]
pub fn assert_invalid_argument<T: Debug, F: Debug>(result: Result<T, Error<F>>) {
    match result {
        Err(Error::Call(error)) => assert_eq!(error.kind, ErrorKind::InvalidArgument),
        other => panic!("{other:?}"),
    }
}

/// With this many extents no gap is merged, so the map holds just the IDs that were found.
pub fn found_in_all(layers: &[String]) -> Vec<u32> {
    let map = block_on(fit_layers(layers, &EVERY_ID, 1_000_000)).unwrap();
    map.extents
        .iter()
        .flat_map(|e| e.container_start..e.container_start + e.count)
        .collect()
}

pub fn found_ids(layer: &str) -> Vec<u32> {
    found_in_all(&[layer.into()])
}

/// A layer folder that's removed when its test ends.
pub struct Layer(pub PathBuf);

impl Layer {
    pub fn new(name: &str) -> Layer {
        let unique = format!("{name}-{}", std::process::id());
        let path = Path::new(env!("CARGO_TARGET_TMPDIR")).join(unique);
        fs::create_dir(&path).unwrap();
        // The folder above could pass its own group on.
        let user = path.metadata().unwrap().uid();
        if user == 0 {
            lchown(&path, None, Some(0)).unwrap();
        }
        Layer(path)
    }

    /// Makes a layer with a file for each owner and group, which only root can do.
    pub fn with_owners(name: &str, owners: &[(u32, u32)]) -> Layer {
        let layer = Layer::new(name);
        for (at, &(user, group)) in owners.iter().enumerate() {
            layer.add_owned(at.to_string(), user, group);
        }
        layer
    }

    pub fn path(&self) -> String {
        self.0.to_str().unwrap().to_owned()
    }

    /// Adds an empty file, and any missing folders above it.
    pub fn add(&self, name: impl AsRef<Path>) -> PathBuf {
        let path = self.0.join(name);
        fs::create_dir_all(path.parent().unwrap()).unwrap();
        fs::write(&path, "").unwrap();
        path
    }

    /// Adds a file that's given away, which only root can do.
    pub fn add_owned(&self, name: impl AsRef<Path>, user: u32, group: u32) {
        lchown(self.add(name), Some(user), Some(group)).unwrap();
    }

    /// Moves what's in `folder` down that many levels, each called `name`. It works from the top,
    /// so the tree may get deeper than the longest path.
    pub fn bury(&self, folder: &str, levels: usize, name: &str) {
        let (inner, outer) = (self.0.join(folder), self.0.join("outer"));
        for _ in 0..levels {
            fs::create_dir(&outer).unwrap();
            fs::rename(&inner, outer.join(name)).unwrap();
            fs::rename(&outer, &inner).unwrap();
        }
    }
}

impl Drop for Layer {
    fn drop(&mut self) {
        fs::remove_dir_all(&self.0).unwrap();
    }
}
