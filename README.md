# extentmap

A library for Rust programs that fits a short ID map over the owners and groups in a container image's layers.
