#!/bin/sh
# Builds the library for Rust, and runs the station's tests and its demo.
set -eu

stet build --lib rust compass.stet -o dist/rust
export CARGO_TARGET_DIR=dist/target
cargo test --offline --quiet --manifest-path hosts/rust/Cargo.toml
cargo run --offline --quiet --manifest-path hosts/rust/Cargo.toml
