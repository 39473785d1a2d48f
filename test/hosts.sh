#!/bin/sh
# Builds both crates, and runs README.md's examples, the Rust tests and the demos.
set -eu

stet release --lib rust fieldbus.stet -o dist/fieldbus
stet release --lib rust fieldbus_loop.stet -o dist/fieldbus_loop

# Only a lent call is sure to stay off the heap on its way through the binding.
for call in next_poll record request_reading; do
  grep -q "lending of Scheduler.$call" dist/fieldbus/stet_interface.txt
done

sh hosts/rust/readme.sh

cd hosts/rust
cargo test --offline --quiet

for demo in bus_thread simple; do
  printed=$(cargo run --offline --quiet --bin "$demo")
  echo "$printed"
  [ "$(echo "$printed" | cut -d ' ' -f 2-)" = "valve is Dead
valve is Live" ]
done
