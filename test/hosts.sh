#!/bin/sh
# Builds the library for Rust, and runs the Rust caller's tests. It runs in the package's folder.
set -eu

# Only root can give a file to another owner, so for anyone else those tests stay ignored.
if [ "$(id -u)" = 0 ]; then set -- --include-ignored; fi

# malloc counts the freed blocks in a thread's cache as in use, so they would look like a leak.
export GLIBC_TUNABLES=glibc.malloc.tcache_count=0

stet build --lib rust extentmap.stet -o dist/rust
cargo test --offline --quiet --manifest-path hosts/rust/Cargo.toml --target-dir dist/target -- "$@"
