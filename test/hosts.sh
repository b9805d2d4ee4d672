#!/bin/sh
# Builds the library for Rust, and runs the station's tests, its demo and README.md's example.
set -eu

stet build --lib rust compass.stet -o dist/rust
export CARGO_TARGET_DIR=dist/target
cargo test --offline --quiet --manifest-path hosts/rust/Cargo.toml
cargo run --offline --quiet --manifest-path hosts/rust/Cargo.toml

# The example has to print README.md's first block of text.
awk '/^```text$/ { inside = 1; next } inside && /^```$/ { exit } inside' README.md > dist/shown.txt
cargo run --offline --quiet --manifest-path hosts/rust/Cargo.toml --example one_module > dist/ran.txt
diff dist/shown.txt dist/ran.txt
