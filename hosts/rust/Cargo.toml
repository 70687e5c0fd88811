[package]
name = "fit-map"
version = "0.1.0"
edition = "2021"

[dependencies]
stet_extentmap = { path = "../../dist/rust" }
