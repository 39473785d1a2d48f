#!/bin/sh
# Builds the library for Rust, and runs the Rust tests and the demos.
set -eu

stet build --lib rust fieldbus.stet -o dist/rust
cd hosts/rust
cargo test --offline --quiet

for demo in bus_thread simple; do
  printed=$(cargo run --offline --quiet --bin "$demo")
  echo "$printed"
  [ "$(echo "$printed" | cut -d ' ' -f 2-)" = "valve is Dead
valve is Live" ]
done
