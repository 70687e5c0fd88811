//! Runs the built command on real folders.

mod common;

use common::Layer;
use std::process::Command;

/// Returns the exit code, the standard output and the standard error.
fn fit_map(args: &[&str]) -> (i32, String, String) {
    let program = env!("CARGO_BIN_EXE_fit-map");
    let output = Command::new(program).args(args).output().unwrap();
    (
        output.status.code().unwrap(),
        String::from_utf8(output.stdout).unwrap(),
        String::from_utf8(output.stderr).unwrap(),
    )
}

#[test]
#[ignore = "needs root"]
fn prints_the_map_or_how_many_ids_it_needs() {
    let (base, app) = (Layer::new("base"), Layer::new("app"));
    base.add_owned("etc/shadow", 0, 42);
    base.add_owned("var/www/index.html", 33, 33);
    app.add_owned("home/app/.profile", 1000, 1001);
    app.add_owned("tmp/cache", 65534, 65534);

    let map = "0 100000 43\n1000 100043 2\n65534 100045 1\n";
    assert_eq!(
        fit_map(&["100000:65536", "3", &base.path(), &app.path()]),
        (0, map.into(), "host IDs wasted: 40\n".into())
    );

    let refusal = "fit-map: too few host IDs: 1003 needed, 1000 available\n";
    assert_eq!(
        fit_map(&["100000:1000", "2", &base.path(), &app.path()]),
        (1, "".into(), refusal.into())
    );
}

#[test]
fn names_a_missing_layer() {
    let refusal = "fit-map: \"no-such-layer\": no such file or folder\n";
    assert_eq!(
        fit_map(&["1:1", "1", "no-such-layer"]),
        (1, "".into(), refusal.into())
    );
}

#[test]
fn malformed_arguments_get_the_usage() {
    for line in [
        "",
        "1:1 1",
        "1 1 a",
        "-1:1 1 a",
        "1:4294967296 1 a",
        "1:1 x a",
    ] {
        let (code, output, message) = fit_map(&line.split_whitespace().collect::<Vec<_>>());
        assert_eq!((code, output.as_str()), (2, ""), "{line}");
        assert!(message.starts_with("usage: "), "{line}");
    }
}
